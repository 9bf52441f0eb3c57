// Finds a circuit's operating point, or says why it can't.

import ./balance { Guess, OperatingPoint }
import ./circuit { Circuit, Node }
import ./grounding
import ./newton
import ./source_loops

// The wiring leaves the circuit without a single answer. `source_loop` has positions of parts.
pub data BadWiring { floating: List<Node>, source_loop: List<Int>? }

// `reached` is the highest fraction of the supplies at which the circuit did balance.
pub data NoBalance { reached: F64 }

pub type Method = direct | ramped(steps: Int)

pub data Solution { point: OperatingPoint, method: Method }

// The ramp's strides, as fractions of the supplies.
const first_stride = 0.1
const smallest_stride = 1e-6
const max_ramp_attempts = 500

pub fn solve(circuit: Circuit) -> Solution {
  floating = grounding.floating_nodes(circuit)
  source_loop = source_loops.find(circuit)
  if floating.size > 0 or source_loop is not none { fail BadWiring { floating, source_loop } }

  point = newton.solve(circuit, Guess.all_zero(circuit).voltages) else return ramp(circuit)
  Solution { point, method: :direct }
}

// Eases the supplies up from zero, where every voltage is zero, and starts each step from the
// answer to the one before. The stride grows after a success, and shrinks after a failure.
fn ramp(circuit: Circuit) -> Solution {
  var voltages = Guess.all_zero(circuit).voltages
  var reached = 0.0, stride = first_stride, steps = 0
  for _ in 0..max_ramp_attempts {
    target = min(reached + stride, 1.0)
    if newton.solve(circuit.with_supplies_at(target), voltages) is some(point) {
      steps += 1
      if target == 1.0 { return Solution { point, method: :ramped(steps) } }
      voltages = point.voltages
      reached = target
      stride *= 2.0
    } else {
      stride = (target - reached) / 4.0
      if stride < smallest_stride { break }
    }
  }

  fail NoBalance { reached }
}
