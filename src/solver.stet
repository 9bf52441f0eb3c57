// Finds a circuit's operating point, or says why it can't.

import ./balance { Guess, OperatingPoint }
import ./circuit { Circuit, Node }
import ./grounding
import ./newton
import ./source_loops

// The wiring leaves the circuit without a single answer. `source_loop` has positions of parts.
pub data BadWiring { floating: List<Node>, source_loop: List<Int>? }

pub data NoBalance {}

pub fn solve(circuit: Circuit) -> OperatingPoint {
  floating = grounding.floating_nodes(circuit)
  source_loop = source_loops.find(circuit)
  if floating.size > 0 or source_loop is not none { fail BadWiring { floating, source_loop } }

  newton.solve(circuit, Guess.all_zero(circuit).voltages) else fail NoBalance {}
}
