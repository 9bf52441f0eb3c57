// Decides whether a guess is a steady state. The solver only proposes, and this check is the only
// way to get an OperatingPoint, which is what a report is made from.

import math
import ./circuit { Circuit, ground }
import ./devices { Pin, Reading }
import ./wide { Wide }

// There's a voltage for each node, and a current for each part, though only those of the voltage
// sources are used.
pub data Guess { voltages: List<Wide>, source_currents: List<Wide> }

pub fn Guess.all_zero(circuit: Circuit) -> Guess {
  Guess {
    voltages: List.filled(circuit.node_names.size, wide.zero),
    source_currents: List.filled(circuit.parts.size, wide.zero),
  }
}

pub type OperatingPoint { pub readonly voltages: List<Wide>, pub readonly readings: List<Reading> }
  // The currents balance at every node, and each voltage source has its voltage.
  claim every node in 0..@voltages.size {
    adds_up(all_pins(@readings).filter(pin => pin.node == node))
  }
  claim every reading in @readings { holds_its_voltage(reading) }

pub fn accept(circuit: Circuit, guess: Guess) -> OperatingPoint? {
  require guess.voltages.size == circuit.node_names.size

  readings = List.filled_by(
    circuit.parts.size,
    at => devices.measure(circuit.parts[at], guess.voltages, guess.source_currents[at].float()),
  )
  if guess.voltages[ground].float() != 0.0 { return none }
  if not readings.all(holds_its_voltage) { return none }
  if not pins_by_node(all_pins(readings), guess.voltages.size).all(adds_up) { return none }
  OperatingPoint { voltages: guess.voltages, readings }
}

// The tolerance is 1 fA, which is the least that's printed, plus a billionth of the largest current
// at the node itself. What a part carries at its other pins mustn't count, since it has no limit.
fn adds_up(pins: [Pin]) -> Bool {
  currents = pins.map(pin => pin.current)
  largest = currents.map(current => current.abs()).max() else 0.0
  currents.all(current => current.is_finite())
    and math.exact_sum(currents).abs() <= 1e-15 + 1e-9 * largest
}

fn holds_its_voltage(reading: Reading) -> Bool {
  :voltage_source(volts) = reading.part.device else return true
  (reading.voltage(0, 1) - volts).abs() <= 1e-12 + 1e-9 * volts.abs()
}

fn all_pins(readings: [Reading]) -> List<Pin> { readings.flat_map(reading => reading.pins) }

fn pins_by_node(pins: [Pin], node_count: Size) -> List<List<Pin>> {
  claim result.size == node_count
  claim every node in 0..node_count {
    identical(result[node], pins.filter(pin => pin.node == node))
  }

  var groups = List.filled(node_count, List<Pin>())
  for placed in pins { groups[placed.node].push(placed) }

  groups
}
