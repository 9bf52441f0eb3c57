// Finds the parts that dissipate more than they're rated for.

import ./devices { Reading }

pub data Overload { name: Text, power: F64, rating: F64 }

// A part that's exactly at its rating, as 100 ohms across 5 V is at a quarter watt, mustn't be
// pushed over it by rounding.
const rounding_allowance = 1e-9

pub fn is_over(power: F64, rating: F64) -> Bool {
  // Nothing within its rating is blamed, and nothing that's a millionth over it is let off.
  claim if 0.0 < rating and power <= rating { not result }
  claim if 1e-30 <= rating <= 1e30 and power >= rating * 1.000001 { result }

  power > rating and power - rating > rounding_allowance * rating
}

pub fn overload(reading: Reading) -> Overload? {
  claim (result is not none)
    == (reading.part.rating is some(rating) and is_over(reading.power(), rating))
  claim if result is some(found) { describes(found, reading) }

  rating = try reading.part.rating
  power = reading.power()
  if is_over(power, rating) { Overload { name: reading.part.name, power, rating } } else { none }
}

pub spec fn describes(found: Overload, reading: Reading) -> Bool {
  found.name == reading.part.name
    and identical(found.power, reading.power())
    and reading.part.rating is some(rating)
    and identical(found.rating, rating)
}

// Whether the part is at least a millionth over its rating.
pub spec fn is_clearly_over(reading: Reading) -> Bool {
  reading.part.rating is some(rating)
    and 1e-30 <= rating <= 1e30
    and reading.power() >= rating * 1.000001
}

pub fn overloads(readings: [Reading]) -> List<Overload> {
  // Every part that's a millionth over its rating is listed.
  claim every reading in readings {
    if is_clearly_over(reading) {
      any found in result { describes(found, reading) }
    }
  }

  // All that's listed is a part that's over its rating, with its own power and rating.
  claim every found in result {
    found.power > found.rating and any reading in readings { describes(found, reading) }
  }

  readings.filter_map(overload)
}
