// Answers that balance, but that a real circuit wouldn't give, or that may come of a slip in
// typing.

import ./balance { OperatingPoint }
import ./circuit { Circuit }
import ./devices { Reading }
import ./lone_nodes { LoneNode }
import ./newton
import ./quantity

// The models have no series resistance and no breakdown, so beyond these they're fiction.
const max_believable_amps = 1e3
const max_believable_reverse_volts = 1e3

// A transistor's emitter junction breaks down far sooner, near 6 V.
const max_emitter_reverse_volts = 5.0

// Sources of 8.3 V and 3.3 V mustn't be pushed over that by rounding.
const rounding_allowance = 1e-9

pub const instability =
  "this balance is unstable: positive feedback would tip the circuit into another state"

pub fn about(circuit: Circuit, point: OperatingPoint) -> List<Text> {
  var messages = lone_nodes.find(circuit).map(lone => maybe_misspelled(circuit, lone))
  messages.append(beyond_the_models(point.readings))
  messages.append(point.readings.filter_map(emitter_breakdown))
  if newton.is_unstable(circuit, point) { messages.push(instability) }

  messages
}

fn maybe_misspelled(circuit: Circuit, lone: LoneNode) -> Text {
  (part, node) = (circuit.parts[lone.part].name, circuit.node_names[lone.node])
  "only {part} is connected to node {node}: is a name misspelled?"
}

pub fn beyond_the_models(readings: [Reading]) -> List<Text> { readings.filter_map(strain) }

pub fn strain(reading: Reading) -> Text? {
  name = reading.part.name
  for which, junction in devices.junctions_of(reading.part) {
    if reading.injection(which) > max_believable_amps {
      amps = quantity.format(reading.injection(which), :amps)
      return "a junction of {name} carries {amps}: is a series resistor missing?"
    }

    reverse_bias = reading.voltage(junction.cathode, junction.anode)
    if reverse_bias > max_believable_reverse_volts {
      volts = quantity.format(reverse_bias, :volts)
      return "a junction of {name} is reverse-biased by {volts}: breakdown isn't modeled"
    }
  }

  none
}

pub fn emitter_breakdown(reading: Reading) -> Text? {
  if reading.part.device is not :transistor(_) { return none }

  junction = devices.junctions_of(reading.part)[devices.emitter_junction]
  reverse_bias = reading.voltage(junction.cathode, junction.anode)
  if reverse_bias <= max_emitter_reverse_volts + rounding_allowance { return none }

  (name, volts) = (reading.part.name, quantity.format(reverse_bias, :volts))
  "the emitter junction of {name} is reverse-biased by {volts}: breakdown isn't modeled"
}
