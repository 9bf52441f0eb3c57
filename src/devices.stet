// The currents that each part passes at given voltages.

import ./circuit { Node, Part, Transistor, base, collector, emitter }
import ./junctions { Junction, leakage }
import ./wide { Wide }

// `current` flows from the node into the part.
pub data Pin { node: Node, voltage: Wide, current: F64 }

// What meters on a part's pins would show.
pub data Reading { part: Part, pins: List<Pin> } where pins.size == part.pins.size

// Whether each pin is on its node, has that node's voltage, and passes the current that the part's
// law gives for those voltages.
pub spec fn is_taken_at(reading: Reading, voltages: [Wide]) -> Bool {
  is_wired = every i, pin in reading.pins {
    pin.node == reading.part.pins[i]
      and 0 <= pin.node < voltages.size
      and identical(pin.voltage, voltages[pin.node])
  }

  is_wired and obeys_its_law(reading, voltages)
}

spec fn obeys_its_law(reading: Reading, voltages: [Wide]) -> Bool {
  (first, second) = (reading.pins[0].current, reading.pins[1].current)
  match reading.part.device {
    :resistor(ohms) => identical(first, reading.voltage(0, 1) / ohms) and identical(second, -first)
    :voltage_source(_) | :inductor => identical(second, -first)
    :current_source(amps) => identical(first, amps) and identical(second, -amps)
    :capacitor => first == 0.0 and second == 0.0
    :diode(_) | :transistor(_) => identical(
      reading.pins.map(pin => pin.current),
      semiconductor_currents(reading.part, voltages),
    )
  }
}

// `source_current` matters only for a voltage source or an inductor, whose current its voltage
// doesn't fix.
pub fn measure(part: Part, voltages: [Wide], source_current: F64) -> Reading {
  claim identical(result.part, part) and is_taken_at(result, voltages)

  currents = match part.device {
    :resistor(ohms) => in_and_out(between(part, 0, 1, voltages).float() / ohms)
    :voltage_source(_) | :inductor => in_and_out(source_current)
    :current_source(amps) => in_and_out(amps)
    :capacitor => in_and_out(0.0)
    :diode(_) | :transistor(_) => semiconductor_currents(part, voltages)
  }

  pins = List.filled_by(part.pins.size, i => Pin {
    node: part.pins[i],
    voltage: voltages[part.pins[i]],
    current: currents[i],
  })

  Reading { part, pins }
}

fn in_and_out(current: F64) -> List<F64> { [current, -current] }

fn semiconductor_currents(part: Part, voltages: [Wide]) -> List<F64> {
  var currents = List.filled(part.pins.size, wide.zero)
  for flow in flows(part, biases(part, voltages)) {
    currents[flow.from] = currents[flow.from].plus(flow.current)
    currents[flow.to] = currents[flow.to].minus(flow.current)
  }

  currents.map(current => current.float())
}

pub fn junctions_of(part: Part) -> List<Junction> {
  match part.device {
    :resistor(_) | :voltage_source(_) | :current_source(_) | :capacitor | :inductor => []
    :diode(diode) => [
      Junction {
        anode: 0,
        cathode: 1,
        saturation_current: diode.saturation_current * diode.warmth.saturation_factor,
        scale: diode.emission * diode.warmth.thermal_voltage,
      },
    ]
    :transistor(transistor) => [
      base_junction(transistor, emitter, transistor.forward_gain),
      base_junction(transistor, collector, transistor.reverse_gain),
    ]
  }
}

// The positions of a transistor's junctions in `junctions_of`.
pub const emitter_junction = 0
pub const collector_junction = 1

fn base_junction(transistor: Transistor, other_pin: Int, gain: F64) -> Junction {
  (anode, cathode) = oriented(transistor, base, other_pin)
  Junction {
    anode,
    cathode,
    saturation_current: transistor.saturation_current * transistor.warmth.saturation_factor,
    scale: transistor.warmth.thermal_voltage,
    gain,
  }
}

// A PNP transistor is an NPN one with every voltage and current turned around.
fn oriented(transistor: Transistor, first: Int, second: Int) -> (Int, Int) {
  match transistor.polarity {
    :npn => (first, second)
    :pnp => (second, first)
  }
}

// The forward voltage on each of the part's junctions.
pub fn biases(part: Part, voltages: [Wide]) -> List<Wide> {
  junctions_of(part).map(junction => between(part, junction.anode, junction.cathode, voltages))
}

fn between(part: Part, pin: Int, reference: Int, voltages: [Wide]) -> Wide {
  voltages[part.pins[pin]].minus(voltages[part.pins[reference]])
}

// A current between two of a part's pins, with its derivative by each junction's bias.
pub data Flow { from: Int, to: Int, current: Wide, slopes: List<F64> }

// A junction at some bias, with the current that it injects there and that current's derivative.
data Biased { junction: Junction, bias: Wide, current: Wide, slope: F64 }

// The currents that the part's junctions control, when they have these biases.
pub fn flows(part: Part, bias: [Wide]) -> List<Flow> {
  var all = List<Biased>()
  for i, junction in junctions_of(part) {
    (current, slope) = (junction.current(bias[i]), junction.slope(bias[i].float()))
    all.push(Biased { junction, bias: bias[i], current, slope })
  }

  match part.device {
    :resistor(_) | :voltage_source(_) | :current_source(_) | :capacitor | :inductor => []
    :diode(_) => [flow_across(all, 0)]
    :transistor(transistor) => [
      flow_across(all, emitter_junction),
      flow_across(all, collector_junction),
      transport(transistor, all[emitter_junction], all[collector_junction]),
    ]
  }
}

fn flow_across(all: [Biased], which: Int) -> Flow {
  biased = all[which]
  gain = biased.junction.gain
  var slopes = List.filled(all.size, 0.0)
  slopes[which] = biased.slope / gain + leakage
  current = biased.current.over(Wide(gain)).plus(biased.bias.times(Wide(leakage)))
  Flow { from: biased.junction.anode, to: biased.junction.cathode, current, slopes }
}

// The current between collector and emitter, by the Ebers-Moll transport model with Early's effect.
fn transport(transistor: Transistor, forward: Biased, backward: Biased) -> Flow {
  net = forward.current.minus(backward.current)
  loss_per_volt = 1.0 / transistor.early_voltage
  early = Wide(1.0).minus(backward.bias.times(Wide(loss_per_volt)))
  (from, to) = oriented(transistor, collector, emitter)
  slopes: List<F64> = [
    forward.slope * early.float(),
    -backward.slope * early.float() - net.float() * loss_per_volt,
  ]
  Flow { from, to, current: net.times(early), slopes }
}

// How far one pin is above another.
pub fn Reading.voltage(self, pin: Int, reference: Int) -> F64 {
  @pins[pin].voltage.minus(@pins[reference].voltage).float()
}

// The part's own voltage, which for a transistor is Vce.
pub fn Reading.voltage_across(self) -> F64 {
  if @part.device is :transistor(_) { @voltage(collector, emitter) } else { @voltage(0, 1) }
}

// The part's own current, which for a transistor is Ic.
pub fn Reading.current_through(self) -> F64 {
  if @part.device is :transistor(_) { @pins[collector].current } else { @pins[0].current }
}

// What one of the part's junctions injects, which is negative if it's reverse-biased.
pub fn Reading.injection(self, which: Int) -> F64 {
  junction = junctions_of(@part)[which]
  junction.current(Wide(@voltage(junction.anode, junction.cathode))).float()
}

// The power that the part takes in, which is negative if it supplies power.
pub fn Reading.power(self) -> F64 {
  claim if @pins.size == 2 and @pins[0].current == 0.0 and result.is_finite() { result == 0.0 }

  // A large current would otherwise make a power out of the rounding in an inductor's voltage.
  if @part.device is :inductor { return 0.0 }

  last = @pins.size - 1
  var watts = 0.0
  for pin in 0..last { watts += @voltage(pin, last) * @pins[pin].current }
  watts
}
