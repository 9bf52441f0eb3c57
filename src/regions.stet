// Which operating region a transistor is in.

import ./circuit { Transistor }
import ./devices { Reading, collector_junction, emitter_junction }

pub table Region | label: Str {
  cutoff         | "cutoff"
  active         | "active"
  saturation     | "saturation"
  reverse_active | "reverse-active"
}

// A junction is on once it injects this many amps, which takes about 0.42 V in small-signal
// silicon. A fixed voltage wouldn't suit both germanium and silicon.
const turn_on_current = 100e-9

spec fn is_in(region: Region, model: Transistor, emitter_amps: F64, collector_amps: F64) -> Bool {
  has_a_tenth = collector_amps > 0.0
    and collector_amps / model.reverse_gain >= emitter_amps / model.forward_gain / 10.0
  match region {
    :cutoff => emitter_amps < 100e-9 and collector_amps < 100e-9
    :active => emitter_amps >= 100e-9 and collector_amps < 100e-9 and not has_a_tenth
    :saturation => emitter_amps >= 100e-9 and (collector_amps >= 100e-9 or has_a_tenth)
    :reverse_active => emitter_amps < 100e-9 and collector_amps >= 100e-9
  }
}

// Takes the current that each junction injects.
fn classify(model: Transistor, emitter_amps: F64, collector_amps: F64) -> Region {
  require not emitter_amps.is_nan(), not collector_amps.is_nan()

  // The transistor is in the region that's returned, and in no other.
  claim every region: Region {
    is_in(region, model, emitter_amps, collector_amps) == (region == result)
  }

  // A collector junction that's reverse-biased never makes a transistor look saturated.
  claim if collector_amps <= 0.0 { result is :cutoff | :active }

  match (emitter_amps >= turn_on_current, collector_amps >= turn_on_current) {
    (false, false) => :cutoff
    (true, false) if is_draining_the_base(model, emitter_amps, collector_amps) => :saturation
    (true, false) => :active
    (true, true) => :saturation
    (false, true) => :reverse_active
  }
}

// Whether the collector's junction is forward-biased, and draws at least a tenth as much from the
// base as the emitter's does. A switch at a microamp is hard on long before that's 100 nA.
fn is_draining_the_base(model: Transistor, emitter_amps: F64, collector_amps: F64) -> Bool {
  collector_share = collector_amps / model.reverse_gain
  emitter_share = emitter_amps / model.forward_gain
  collector_amps > 0.0 and collector_share >= emitter_share / 10.0
}

// Returns none for a part that isn't a transistor.
pub fn region_of(reading: Reading) -> Region? {
  claim (result is not none) == (reading.part.device is :transistor(_))
  claim if result is some(found) and reading.part.device is :transistor(model) {
    every region: Region {
      is_in(
        region,
        model,
        reading.injection(emitter_junction),
        reading.injection(collector_junction),
      ) == (region == found)
    }
  }

  claim if result == :saturation { reading.injection(collector_junction) > 0.0 }

  :transistor(model) = reading.part.device else return none
  classify(model, reading.injection(emitter_junction), reading.injection(collector_junction))
}
