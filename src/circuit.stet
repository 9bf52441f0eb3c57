// A circuit as its designer listed it. Values are in volts, amps, ohms and watts.

import ./temperature { Warmth, standard_warmth }

// A position in `Circuit.node_names`.
pub type Node = Int

pub const ground = 0

pub data Diode { saturation_current: F64, emission: F64, warmth: Warmth = standard_warmth }

pub type Polarity = npn | pnp

// An infinite Early voltage means that there's no Early effect.
pub data Transistor {
  polarity: Polarity,
  saturation_current: F64,
  forward_gain: F64,
  reverse_gain: F64,
  early_voltage: F64,
  warmth: Warmth = standard_warmth,
}

// The positions of a transistor's pins.
pub const collector = 0
pub const base = 1
pub const emitter = 2

// A voltage source holds its first pin above its second. A current source drives its current
// through itself from its first pin to its second, as in SPICE. A diode's first pin is its anode.
// A capacitor or an inductor has no size here, so that its size can't change an answer.
pub type Device =
  | resistor(F64)
  | voltage_source(F64)
  | current_source(F64)
  | capacitor
  | inductor
  | diode(Diode)
  | transistor(Transistor)

// The same device with another resistance, voltage, current or forward gain.
pub fn Device.with_value(self, value: F64) -> Device {
  match self {
    :resistor(_) => :resistor(value)
    :voltage_source(_) => :voltage_source(value)
    :current_source(_) => :current_source(value)
    :transistor(transistor) => :transistor(Transistor { ..transistor, forward_gain: value })
    :diode(_) => panic("only the temperature varies a diode")
    :capacitor | :inductor => panic("nothing varies a capacitor or an inductor")
  }
}

// The same device at this temperature, whatever it was at before.
pub fn Device.at_temperature(self, celsius: F64) -> Device {
  match self {
    :diode(diode) => :diode(Diode { ..diode, warmth: Warmth(celsius, diode.emission) })
    :transistor(transistor) =>
      :transistor(Transistor { ..transistor, warmth: Warmth(celsius, 1.0) })
    :resistor(_) | :voltage_source(_) | :current_source(_) | :capacitor | :inductor => self
  }
}

// `rating` is the most power that the part may dissipate.
pub data Part { name: Text, pins: List<Node>, device: Device, rating: F64? = none }
  where pins.size == if device is :transistor(_) { 3 } else { 2 }

// A part is given by its position in `Circuit.parts`.
pub type Subject = part(Int) | temperature

// A part's value or the temperature, as it is at the corners.
pub data Variation { subject: Subject, low: F64, high: F64 }

// The parts are nominal. The variations are in the parts' order, with the temperature last.
pub data Circuit { node_names: List<Text>, parts: List<Part>, variations: List<Variation> = [] }
  where node_names.size > ground and every part in parts {
    every pin in part.pins { 0 <= pin < node_names.size }
  }

// Whether current can find its own way between the pins. A current source or a capacitor fixes its
// current whatever the voltage, so it can't settle a node's voltage.
pub fn Part.conducts(self) -> Bool { @device is not :current_source(_) | :capacitor }

// Whether the part fixes its voltage whatever the current. An inductor does, as a source of 0 V.
pub fn Part.fixes_voltage(self) -> Bool { @device is :voltage_source(_) | :inductor }

// The same circuit with every source turned down to this fraction of its value.
pub fn Circuit.with_supplies_at(self, fraction: F64) -> Circuit {
  parts = @parts.map(part => Part {
    ..part,
    device: match part.device {
      :voltage_source(volts) => :voltage_source(volts * fraction)
      :current_source(amps) => :current_source(amps * fraction)
      :resistor(_) | :capacitor | :inductor | :diode(_) | :transistor(_) => part.device
    },
  })

  Circuit { node_names: @node_names, parts }
}
