// Which operating region a transistor is in.

import ./devices { Reading, collector_junction, emitter_junction }

pub table Region | label: Str {
  cutoff         | "cutoff"
  active         | "active"
  saturation     | "saturation"
  reverse_active | "reverse-active"
}

// A junction is on once it injects this many amps, which takes about 0.42 V in small-signal
// silicon. A fixed voltage wouldn't suit both germanium and silicon.
const turn_on_current = 100e-9

spec fn is_in(region: Region, emitter_amps: F64, collector_amps: F64) -> Bool {
  match region {
    :cutoff => emitter_amps < 100e-9 and collector_amps < 100e-9
    :active => emitter_amps >= 100e-9 and collector_amps < 100e-9
    :saturation => emitter_amps >= 100e-9 and collector_amps >= 100e-9
    :reverse_active => emitter_amps < 100e-9 and collector_amps >= 100e-9
  }
}

// Takes the current that each junction injects.
fn classify(emitter_amps: F64, collector_amps: F64) -> Region {
  require not emitter_amps.is_nan(), not collector_amps.is_nan()

  // The transistor is in the region that's returned, and in no other.
  claim every region: Region {
    is_in(region, emitter_amps, collector_amps) == (region == result)
  }

  // A collector junction that's reverse-biased never makes a transistor look saturated.
  claim if collector_amps <= 0.0 { result is :cutoff | :active }

  match (emitter_amps >= turn_on_current, collector_amps >= turn_on_current) {
    (false, false) => :cutoff
    (true, false) => :active
    (true, true) => :saturation
    (false, true) => :reverse_active
  }
}

// Returns none for a part that isn't a transistor.
pub fn region_of(reading: Reading) -> Region? {
  claim (result is not none) == (reading.part.device is :transistor(_))
  claim if result is some(found) {
    every region: Region {
      is_in(region, reading.injection(emitter_junction), reading.injection(collector_junction))
        == (region == found)
    }
  }

  if reading.part.device is not :transistor(_) { return none }
  classify(reading.injection(emitter_junction), reading.injection(collector_junction))
}
