// Answers that balance, but that a real circuit wouldn't give, or that may come of a slip in
// typing.

import ./balance { OperatingPoint }
import ./circuit { Circuit }
import ./devices { Reading }
import ./lone_nodes { LoneNode }
import ./quantity
import ./stability

// The models have no series resistance and no breakdown, so beyond these they're fiction.
const max_believable_amps = 1e3
const max_believable_reverse_volts = 1e3

// A transistor's emitter junction breaks down far sooner, near 6 V.
const max_emitter_reverse_volts = 5.0

// Sources of 8.3 V and 3.3 V mustn't be pushed over that by rounding.
const rounding_allowance = 1e-9

// One thing that an answer may be warned of. A part is given by its position in `Circuit.parts`.
pub type Hazard = overstressed_junction(part: Int) | emitter_breakdown(part: Int) | instability

// All that this circuit could be warned of, in the order that's used both nominally and at corners.
pub fn hazards(circuit: Circuit) -> List<Hazard> {
  var semiconductors = List<Int>()
  for at, part in circuit.parts {
    if part.device is :diode(_) | :transistor(_) { semiconductors.push(at) }
  }

  semiconductors.map(at => Hazard.overstressed_junction(at))
    + semiconductors.map(at => Hazard.emitter_breakdown(at))
    + [Hazard.instability]
}

// Returns none if the answer is clear of this hazard.
pub fn Hazard.warning(self, circuit: Circuit, point: OperatingPoint) -> Text? {
  match self {
    :overstressed_junction(at) => overstressed_junction(point.readings[at])
    :emitter_breakdown(at) => emitter_breakdown(point.readings[at])
    :instability => instability(circuit, point)
  }
}

// The nominal report's warnings. A lone node isn't a Hazard, since no corner changes the wiring.
pub fn about(circuit: Circuit, point: OperatingPoint) -> List<Text> {
  lone_nodes.find(circuit).map(lone => maybe_misspelled(circuit, lone))
    + hazards(circuit).filter_map(hazard => hazard.warning(circuit, point))
}

fn maybe_misspelled(circuit: Circuit, lone: LoneNode) -> Text {
  (part, node) = (circuit.parts[lone.part].name, circuit.node_names[lone.node])
  "only {part} is connected to node {node}: is a name misspelled?"
}

pub fn overstressed_junction(reading: Reading) -> Text? {
  name = reading.part.name
  for which, junction in devices.junctions_of(reading.part) {
    if reading.injection(which) > max_believable_amps {
      amps = quantity.format(reading.injection(which), :amps)
      return "a junction of {name} carries {amps}: is a series resistor missing?"
    }

    reverse_bias = reading.voltage(junction.cathode, junction.anode)
    if reverse_bias > max_believable_reverse_volts {
      volts = quantity.format(reverse_bias, :volts)
      return "a junction of {name} is reverse-biased by {volts}: breakdown isn't modeled"
    }
  }

  none
}

fn emitter_breakdown(reading: Reading) -> Text? {
  if reading.part.device is not :transistor(_) { return none }

  junction = devices.junctions_of(reading.part)[devices.emitter_junction]
  reverse_bias = reading.voltage(junction.cathode, junction.anode)
  if reverse_bias <= max_emitter_reverse_volts + rounding_allowance { return none }

  (name, volts) = (reading.part.name, quantity.format(reverse_bias, :volts))
  "the emitter junction of {name} is reverse-biased by {volts}: breakdown isn't modeled"
}

fn instability(circuit: Circuit, point: OperatingPoint) -> Text? {
  if not stability.is_unstable(circuit, point) { return none }
  "this balance is unstable: positive feedback would tip the circuit into another state"
}
