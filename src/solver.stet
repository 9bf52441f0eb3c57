// Finds a circuit's operating point, or says why it can't.

import ./balance { Guess, OperatingPoint }
import ./circuit { Circuit, Node, Part, ground }
import ./devices { Reading }
import ./grounding
import ./newton
import ./source_loops
import ./wide { Wide }

// The wiring leaves the circuit without a single answer. `source_loop` has positions of parts.
pub data BadWiring { floating: List<Node>, source_loop: List<Int>? }

// `reached` is the highest fraction of the supplies at which the circuit did balance, and
// `readings` are from there.
pub data NoBalance { reached: F64, readings: List<Reading> }

pub type Method = direct | ramped(steps: Int) | settled

pub data Solution { point: OperatingPoint, method: Method }

// The ramp's strides, as fractions of the supplies.
const first_stride = 0.1
const smallest_stride = 1e-6

// Neither the ramp nor the settling after it tries more steps than this.
const max_attempts = 500

spec fn is_badly_wired(circuit: Circuit) -> Bool {
  source_loops.has_loop(circuit.parts)
    or any node in 0..circuit.node_names.size { grounding.is_floating(circuit, node) }
}

pub fn solve(circuit: Circuit) -> Solution {
  // Exactly the badly wired circuits are refused, and the refusal names what's at fault.
  claim (fails BadWiring) == is_badly_wired(circuit)
  claim if fails BadWiring(wiring) {
    every node: Int {
      wiring.floating.has(node) == grounding.is_floating(circuit, node)
    }
      and match wiring.source_loop {
        some(sources) => source_loops.form_a_loop(circuit.parts, sources)
        none => not source_loops.has_loop(circuit.parts)
      }
  }

  // The answer is for the circuit as it was listed: at full supplies, and with no tethers.
  claim if succeeds { balance.is_point_of(result.point, circuit) }

  floating = grounding.floating_nodes(circuit)
  source_loop = source_loops.find(circuit)
  if floating.size > 0 or source_loop is not none { fail BadWiring { floating, source_loop } }

  point = newton.solve(circuit, Guess.all_zero(circuit).voltages) else return ramp(circuit)
  Solution { point, method: :direct }
}

// Eases the supplies up from zero, where every voltage is zero, and starts each step from the
// answer to the one before. The stride grows after a success, and shrinks after a failure.
fn ramp(circuit: Circuit) -> Solution {
  claim if succeeds { balance.is_point_of(result.point, circuit) }

  var voltages = Guess.all_zero(circuit).voltages, readings = List<Reading>()
  var reached = 0.0, stride = first_stride, steps = 0
  for _ in 0..max_attempts {
    target = min(reached + stride, 1.0)
    stage = if target == 1.0 { circuit } else { circuit.with_supplies_at(target) }
    if newton.solve(stage, voltages) is some(point) {
      steps += 1
      if target == 1.0 { return Solution { point, method: :ramped(steps) } }
      voltages = point.voltages
      readings = point.readings
      reached = target
      stride *= 2.0
    } else {
      stride = (target - reached) / 4.0
      if stride < smallest_stride { break }
    }
  }

  point = settle(circuit, voltages) else fail NoBalance { reached, readings }
  Solution { point, method: :settled }
}

// A ramp stalls where positive feedback snaps the circuit into another state, as in a latch. This
// follows the snap through time, as if each node had a capacitor to ground. Over one time step,
// that acts as a resistor to the node's previous voltage, and a longer step as a larger one.
fn settle(circuit: Circuit, start: [Wide]) -> OperatingPoint? {
  claim if result is some(point) { balance.is_point_of(point, circuit) }

  var voltages = copy start, ohms = 1.0
  for _ in 0..max_attempts {
    if newton.solve(tethered(circuit, voltages, ohms), voltages) is some(point) {
      voltages = point.voltages
      ohms *= 2.0
    } else {
      ohms /= 8.0
    }

    // By now the tethers conduct far less than a junction leaks, and can come off.
    if ohms > 1e15 { return newton.solve(circuit, voltages) }

    // The capacitors are discharging through a latch, with nothing to limit the current. That's too
    // fast to follow, but it can only end with the latch's transistors saturated.
    if ohms < 1e-9 { return newton.solve_from_saturation(circuit, voltages) }
  }

  none
}

fn tethered(circuit: Circuit, voltages: [Wide], ohms: F64) -> Circuit {
  var parts = circuit.parts
  for node, voltage in voltages {
    if node == ground { continue }
    parts.push(Part { name: "tether", pins: [node, ground], device: :resistor(ohms) })
    parts.push(Part {
      name: "tether",
      pins: [ground, node],
      device: :current_source(voltage.float() / ohms),
    })
  }

  Circuit { node_names: circuit.node_names, parts }
}
