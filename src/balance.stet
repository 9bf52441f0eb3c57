// Decides whether a guess is a steady state. The solver only proposes, and this check is the only
// way to get an OperatingPoint, which is what a report is made from.

import math
import ./circuit { Circuit, ground }
import ./devices { Pin, Reading }
import ./quantity { Unit }
import ./wide { Wide }

// There's a voltage for each node, and a current for each part, though only those of the voltage
// sources and the inductors are used.
pub data Guess { voltages: List<Wide>, source_currents: List<Wide> }

pub fn Guess.all_zero(circuit: Circuit) -> Guess {
  Guess {
    voltages: List.filled(circuit.node_names.size, wide.zero),
    source_currents: List.filled(circuit.parts.size, wide.zero),
  }
}

pub type OperatingPoint { pub readonly voltages: List<Wide>, pub readonly readings: List<Reading> }
  // The currents balance at every node.
  claim every node in 0..@voltages.size {
    is_balanced(currents_at(@readings, node), math.exact_sum(currents_at(@readings, node)))
  }
  // Whatever flows elsewhere, a node whose own currents are under an amp never loses 2 nA.
  claim every node in 0..@voltages.size {
    loses_little(currents_at(@readings, node), math.exact_sum(currents_at(@readings, node)))
  }
  // Ground and each voltage source have their voltages.
  claim @voltages.size > ground and @voltages[ground].float() == 0.0
  claim every reading in @readings {
    if reading.part.device is :voltage_source(volts) {
      (reading.voltage(0, 1) - volts).abs() <= 1e-12 + 1e-9 * volts.abs()
    }
  }
  // A capacitor has no current, an inductor has less voltage than is printed, and neither has
  // power.
  claim every reading in @readings {
    if reading.part.device is :capacitor {
      reading.pins[0].current == 0.0 and reading.power() == 0.0
    }
  }
  claim every reading in @readings {
    if reading.part.device is :inductor {
      reading.voltage(0, 1).abs() < Unit.volts.floor and reading.power() == 0.0
    }
  }
  // Every power is a number, which can be printed and compared with a rating.
  claim every reading in @readings { reading.power().is_finite() }

fn currents_at(readings: [Reading], node: Int) -> List<F64> {
  readings.flat_map(reading => reading.pins).filter(pin => pin.node == node).map(pin => pin.current)
}

// The tolerance as README.md gives it. Keep this apart from `adds_up`, which it's there to check.
spec fn is_balanced(currents: [F64], net: F64) -> Bool {
  all_finite = every current in currents { current.is_finite() }
  is_small = any current in currents { net.abs() <= 1e-15 + 1e-9 * current.abs() }
  all_finite and (is_small or currents.size == 0)
}

spec fn loses_little(currents: [F64], net: F64) -> Bool {
  net.abs() < 2e-9 or any current in currents { current.abs() >= 1.0 }
}

// Whether the point has a voltage for each of this circuit's nodes and a reading for each of its
// parts, which was taken at those voltages, and nothing else.
pub spec fn is_point_of(point: OperatingPoint, circuit: Circuit) -> Bool {
  point.voltages.size == circuit.node_names.size
    and point.readings.size == circuit.parts.size
    and every at, reading in point.readings {
      identical(reading.part, circuit.parts[at]) and devices.is_taken_at(reading, point.voltages)
    }
}

pub fn accept(circuit: Circuit, guess: Guess) -> OperatingPoint? {
  require guess.voltages.size == circuit.node_names.size
  claim if result is some(point) { is_point_of(point, circuit) }

  readings = List.filled_by(
    circuit.parts.size,
    at => devices.measure(circuit.parts[at], guess.voltages, guess.source_currents[at].float()),
  )
  if guess.voltages[ground].float() != 0.0 { return none }
  if not readings.all(holds_its_voltage) { return none }
  if not readings.all(reading => reading.power().is_finite()) { return none }
  currents = currents_by_node(all_pins(readings), guess.voltages.size)
  if not currents.all(adds_up) { return none }

  OperatingPoint { voltages: guess.voltages, readings }
}

// The tolerance is 1 fA, which is the least that's printed, plus a billionth of the largest current
// at the node itself. What a part carries at its other pins mustn't count, since it has no limit.
fn adds_up(currents: [F64]) -> Bool {
  claim if result { is_balanced(currents, math.exact_sum(currents)) }
  claim if result { loses_little(currents, math.exact_sum(currents)) }

  largest = currents.map(current => current.abs()).max() else 0.0
  currents.all(current => current.is_finite())
    and math.exact_sum(currents).abs() <= 1e-15 + 1e-9 * largest
}

fn holds_its_voltage(reading: Reading) -> Bool {
  // A whole picovolt would be printed.
  if reading.part.device is :inductor { return reading.voltage(0, 1).abs() < 1e-12 }

  :voltage_source(volts) = reading.part.device else return true
  (reading.voltage(0, 1) - volts).abs() <= 1e-12 + 1e-9 * volts.abs()
}

fn all_pins(readings: [Reading]) -> List<Pin> { readings.flat_map(reading => reading.pins) }

fn currents_by_node(pins: [Pin], node_count: Size) -> List<List<F64>> {
  claim result.size == node_count
  claim every node in 0..node_count {
    identical(result[node], pins.filter(pin => pin.node == node).map(pin => pin.current))
  }

  var groups = List.filled(node_count, List<F64>())
  for placed in pins { groups[placed.node].push(placed.current) }

  groups
}
