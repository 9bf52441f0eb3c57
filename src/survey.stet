// Solves a circuit at every corner, and keeps what the report needs of each.

import ./balance { OperatingPoint }
import ./circuit { Circuit }
import ./corners { Corner }
import ./extremes { Extremes }
import ./findings { Findings }
import ./solver { NoBalance }

pub data Survey { extremes: Extremes, findings: Findings }

pub data UnsolvedCorner { corner: Corner, failure: NoBalance }

// `nominal` is the circuit's own operating point. Returns none if nothing varies.
pub fn of(circuit: Circuit, nominal: OperatingPoint) -> Survey? {
  if circuit.variations.is_empty() { return none }

  var extremes = Extremes.of(nominal), findings = Findings(circuit.parts.size)
  for corner in 0..corners.count(circuit) {
    varied = corners.circuit_at(circuit, corner)
    point = solve_corner(corner, varied)
    extremes.take_in(point)
    findings.take_in(corner, varied, point)
  }

  findings.drop_nominal(circuit, nominal)
  Survey { extremes, findings }
}

// It would be quicker to start from another corner's answer. But a circuit with several steady
// states could then get a different one than it does when the corner is solved by itself.
fn solve_corner(corner: Corner, varied: Circuit) -> OperatingPoint {
  solution = solver.solve(varied) catch NoBalance(failure) {
    fail UnsolvedCorner { corner, failure }
  }

  solution.point
}
