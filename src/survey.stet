// Solves a circuit at every corner, and keeps what the report needs of each.

import ./balance { OperatingPoint }
import ./circuit { Circuit }
import ./corners { Corner }
import ./extremes { Extremes }
import ./solver { NoBalance }

pub data Survey { extremes: Extremes }

pub data UnsolvedCorner { corner: Corner, failure: NoBalance }

// `nominal` is the circuit's own operating point. Returns none if nothing varies.
pub fn of(circuit: Circuit, nominal: OperatingPoint) -> Survey? {
  if circuit.variations.is_empty() { return none }

  var extremes = Extremes.of(nominal)
  for corner in 0..corners.count(circuit) { extremes.take_in(solve_at(circuit, corner)) }

  Survey { extremes }
}

// It would be quicker to start from another corner's answer. But a circuit with several steady
// states could then get a different one than it does when the corner is solved by itself.
fn solve_at(circuit: Circuit, corner: Corner) -> OperatingPoint {
  solution = solver.solve(corners.circuit_at(circuit, corner)) catch NoBalance(failure) {
    fail UnsolvedCorner { corner, failure }
  }

  solution.point
}
