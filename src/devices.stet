// The currents that each part passes at given voltages.

import ./circuit { Node, Part, Transistor, base, collector, emitter }
import ./junctions { Junction, leakage, thermal_voltage }
import ./wide { Wide }

// `current` flows from the node into the part. `part_current` is the largest at any of its pins.
pub data Pin { node: Node, voltage: Wide, current: F64, part_current: F64 }

// What meters on a part's pins would show.
pub data Reading { part: Part, pins: List<Pin> } where pins.size == part.pins.size

// `source_current` matters only for a voltage source, whose current its voltage doesn't fix.
pub fn measure(part: Part, voltages: [Wide], source_current: F64) -> Reading {
  currents = match part.device {
    :resistor(ohms) => in_and_out(between(part, 0, 1, voltages) / ohms)
    :voltage_source(_) => in_and_out(source_current)
    :current_source(amps) => in_and_out(amps)
    :diode(_) | :transistor(_) => semiconductor_currents(part, voltages)
  }

  part_current = currents.map(current => current.abs()).max() else panic("a part has pins")
  pins = List.filled_by(part.pins.size, i => Pin {
    node: part.pins[i],
    voltage: voltages[part.pins[i]],
    current: currents[i],
    part_current,
  })

  Reading { part, pins }
}

fn in_and_out(current: F64) -> List<F64> { [current, -current] }

fn semiconductor_currents(part: Part, voltages: [Wide]) -> List<F64> {
  var currents = List.filled(part.pins.size, 0.0)
  for flow in flows(part, biases(part, voltages)) {
    currents[flow.from] += flow.current
    currents[flow.to] -= flow.current
  }

  currents
}

pub fn junctions_of(part: Part) -> List<Junction> {
  match part.device {
    :resistor(_) | :voltage_source(_) | :current_source(_) => []
    :diode(diode) => [
      Junction {
        anode: 0,
        cathode: 1,
        saturation_current: diode.saturation_current,
        scale: diode.emission * thermal_voltage,
      },
    ]
    :transistor(transistor) => [
      base_junction(transistor, emitter),
      base_junction(transistor, collector),
    ]
  }
}

// The positions of a transistor's junctions in `junctions_of`.
pub const emitter_junction = 0
pub const collector_junction = 1

fn base_junction(transistor: Transistor, other_pin: Int) -> Junction {
  (anode, cathode) = oriented(transistor, base, other_pin)
  Junction {
    anode,
    cathode,
    saturation_current: transistor.saturation_current,
    scale: thermal_voltage,
  }
}

// A PNP transistor is an NPN one with every voltage and current turned around.
fn oriented(transistor: Transistor, first: Int, second: Int) -> (Int, Int) {
  match transistor.polarity {
    :npn => (first, second)
    :pnp => (second, first)
  }
}

// The forward voltage on each of the part's junctions.
pub fn biases(part: Part, voltages: [Wide]) -> List<F64> {
  junctions_of(part).map(junction => between(part, junction.anode, junction.cathode, voltages))
}

fn between(part: Part, pin: Int, reference: Int, voltages: [Wide]) -> F64 {
  voltages[part.pins[pin]].minus(voltages[part.pins[reference]]).float()
}

// A current between two of a part's pins, with its derivative by each junction's bias.
pub data Flow { from: Int, to: Int, current: F64, slopes: List<F64> }

// The currents that the part's junctions control, when they have these biases.
pub fn flows(part: Part, bias: [F64]) -> List<Flow> {
  all = junctions_of(part)
  match part.device {
    :resistor(_) | :voltage_source(_) | :current_source(_) => []
    :diode(_) => [flow_across(all, bias, 0, gain: 1.0)]
    :transistor(transistor) => [
      flow_across(all, bias, emitter_junction, transistor.forward_gain),
      flow_across(all, bias, collector_junction, transistor.reverse_gain),
      transport(transistor, all, bias),
    ]
  }
}

// Only one part in `gain` of what a transistor's junction injects flows through the base.
fn flow_across(all: [Junction], bias: [F64], which: Int, gain: F64) -> Flow {
  junction = all[which]
  var slopes = List.filled(all.size, 0.0)
  slopes[which] = junction.slope(bias[which]) / gain + leakage
  current = junction.current(bias[which]) / gain + leakage * bias[which]
  Flow { from: junction.anode, to: junction.cathode, current, slopes }
}

// The current between collector and emitter, by the Ebers-Moll transport model with Early's effect.
fn transport(transistor: Transistor, all: [Junction], bias: [F64]) -> Flow {
  (forward, forward_bias) = (all[emitter_junction], bias[emitter_junction])
  (backward, backward_bias) = (all[collector_junction], bias[collector_junction])
  net = forward.current(forward_bias) - backward.current(backward_bias)
  early = 1.0 - backward_bias / transistor.early_voltage
  (from, to) = oriented(transistor, collector, emitter)
  slopes: List<F64> = [
    forward.slope(forward_bias) * early,
    -backward.slope(backward_bias) * early - net / transistor.early_voltage,
  ]
  Flow { from, to, current: net * early, slopes }
}

// How far one pin is above another.
pub fn Reading.voltage(self, pin: Int, reference: Int) -> F64 {
  @pins[pin].voltage.minus(@pins[reference].voltage).float()
}

// What one of the part's junctions injects, which is negative if it's reverse-biased.
pub fn Reading.injection(self, which: Int) -> F64 {
  junction = junctions_of(@part)[which]
  junction.current(@voltage(junction.anode, junction.cathode))
}

// The power that the part takes in, which is negative if it supplies power.
pub fn Reading.power(self) -> F64 {
  last = @pins.size - 1
  var watts = 0.0
  for pin in 0..last { watts += @voltage(pin, last) * @pins[pin].current }
  watts
}
