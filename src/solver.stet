// Finds a circuit's operating point, or says why it can't.

import ./balance { Guess, OperatingPoint }
import ./circuit { Circuit, Node }
import ./devices { Reading }
import ./grounding
import ./newton
import ./ramp
import ./settling
import ./shunts
import ./source_loops

// The wiring leaves the circuit without a single answer. `source_loop` has positions of parts.
pub data BadWiring { floating: List<Node>, source_loop: List<Int>? }

// Every method failed. `reached` is the fraction of the supplies at which the ramp stalled, and
// `readings` are from there.
pub data NoBalance { reached: F64, readings: List<Reading> }

pub type Method = direct | ramped(steps: Int) | settled | shunted

pub data Solution { point: OperatingPoint, method: Method }

spec fn is_badly_wired(circuit: Circuit) -> Bool {
  source_loops.has_loop(circuit.parts)
    or any node in 0..circuit.node_names.size { grounding.is_floating(circuit, node) }
}

pub fn solve(circuit: Circuit) -> Solution {
  // Exactly the badly wired circuits are refused, and the refusal names what's at fault.
  claim (fails BadWiring) == is_badly_wired(circuit)
  claim if fails BadWiring(wiring) {
    every node: Int {
      wiring.floating.has(node) == grounding.is_floating(circuit, node)
    }
      and match wiring.source_loop {
        some(sources) => source_loops.form_a_loop(circuit.parts, sources)
        none => not source_loops.has_loop(circuit.parts)
      }
  }

  // The answer is for the circuit as it was listed: at full supplies, and with nothing added.
  claim if succeeds { balance.is_point_of(result.point, circuit) }

  wiring = check_wiring(circuit)
  if wiring.floating.size > 0 or wiring.source_loop is not none { fail wiring }

  try_each_method(circuit)
}

// The order matters. The shunts are often quicker than settling, but if they came first, a circuit
// with several steady states could get a different one.
fn try_each_method(circuit: Circuit) -> Solution {
  claim if succeeds { balance.is_point_of(result.point, circuit) }

  if newton.solve(circuit, Guess.all_zero(circuit).voltages) is some(point) {
    return Solution { point, method: :direct }
  }

  stall = match ramp.ease_up(circuit) {
    :finished(point, steps) => return Solution { point, method: :ramped(steps) }
    :stalled(stalled) => stalled
  }

  if settling.settle(circuit, stall.voltages) is some(point) {
    return Solution { point, method: :settled }
  }

  if shunts.ease_away(circuit) is some(point) { return Solution { point, method: :shunted } }

  fail NoBalance { reached: stall.reached, readings: stall.readings }
}

// Lists nothing if the wiring is sound.
pub fn check_wiring(circuit: Circuit) -> BadWiring {
  BadWiring { floating: grounding.floating_nodes(circuit), source_loop: source_loops.find(circuit) }
}
