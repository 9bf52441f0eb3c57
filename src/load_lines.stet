// Estimates a transistor's power between the corners, where it can be higher than at any of them.

import ./balance { OperatingPoint }
import ./devices { Reading }
import ./findings { Finding }
import ./ratings { Overload }

// A transistor's Vce and Ic.
data Point { volts: F64, amps: F64 }

fn Point.of(reading: Reading) -> Point {
  Point { volts: reading.voltage_across(), amps: reading.current_through() }
}

// The straight line from the point with the largest Vce to the one with the largest Ic.
data LoadLine { from: Point, to: Point }

// Rounding noise mustn't break a tie, as where a current source gives every corner the same Ic.
fn is_larger(value: F64, largest: F64) -> Bool { value.abs() > largest.abs() * (1.0 + 1e-12) }

// The greatest Vce × Ic on the line.
fn LoadLine.peak(self) -> F64 {
  (volts_change, amps_change) = (@to.volts - @from.volts, @to.amps - @from.amps)
  at_ends = max(@from.volts * @from.amps, @to.volts * @to.amps)
  if volts_change == 0.0 or amps_change == 0.0 { return at_ends }

  // The product is a parabola, which turns halfway between where Vce is zero and where Ic is.
  turn = -(@from.volts / volts_change + @from.amps / amps_change) / 2.0
  if not (0.0 < turn < 1.0) { return at_ends }
  max(at_ends, (@from.volts + turn * volts_change) * (@from.amps + turn * amps_change))
}

// Each rated transistor's line, by its position among the parts.
pub type LoadLines { by_part: Map<Int, LoadLine> }

pub fn LoadLines.of(nominal: OperatingPoint) -> LoadLines {
  var by_part = Map<Int, LoadLine>()
  for at, reading in nominal.readings {
    if reading.part.device is :transistor(_) and reading.part.rating is not none {
      by_part[at] = LoadLine { from: Point.of(reading), to: Point.of(reading) }
    }
  }

  LoadLines { by_part }
}

// The corners have to be taken in in order, since a tie goes to the first.
pub fn LoadLines.take_in(edit self, corner: OperatingPoint) {
  for at, edit line in @by_part {
    point = Point.of(corner.readings[at])
    if is_larger(point.volts, line.from.volts) { line.from = point }
    if is_larger(point.amps, line.to.amps) { line.to = point }
  }
}

// No circuit that was solved need have this power, so it isn't an Overload.
pub data Estimate { name: Text, power: F64, rating: F64 }

// The estimates that are over their ratings, of the transistors that have no overload.
// `at_corners` has an item for each part.
pub fn LoadLines.over_ratings(
  self,
  nominal: OperatingPoint,
  at_corners: [Finding<Overload>?],
) -> List<Estimate> {
  @by_part.filter_map((at, line) => {
    reading = nominal.readings[at]
    if ratings.overload(reading) is not none or at_corners[at] is not none { return none }

    (power, rating) = (line.peak(), try reading.part.rating)
    if not ratings.is_over(power, rating) { return none }
    Estimate { name: reading.part.name, power, rating }
  })
}
