// Solves a circuit at every corner, and keeps what the report needs of each.

import ./balance { OperatingPoint }
import ./circuit { Circuit }
import ./corners { Corner }
import ./extremes { Extremes, Value, covers, span_of, value_at }
import ./findings { Finding, Findings }
import ./load_lines { Estimate, LoadLines }
import ./ratings { Overload }
import ./solver { NoBalance }

pub data Survey { extremes: Extremes, findings: Findings, estimates: List<Estimate> }

pub data UnsolvedCorner { corner: Corner, failure: NoBalance }

// Whether the nominal circuit gives the value this amount, or one of the first `count` corners does
// when it's solved by itself.
spec fn is_reached(
  circuit: Circuit,
  nominal: OperatingPoint,
  count: Int,
  value: Value,
  amount: F64,
) -> Bool {
  identical(value_at(nominal, value), some(amount)) or any corner in 0..count {
    solver.solve(corners.circuit_at(circuit, corner)) returns solution
      and identical(value_at(solution.point, value), some(amount))
  }
}

// Whether each part that's a millionth over its rating at this point has a finding.
spec fn misses_no_overload(overloads: [Finding<Overload>?], point: OperatingPoint) -> Bool {
  overloads.size == point.readings.size and every at, reading in point.readings {
    if ratings.is_clearly_over(reading) { overloads[at] is not none }
  }
}

// Whether each finding names one of the first `count` corners, at which its part has that power and
// is over its rating.
spec fn are_all_true(overloads: [Finding<Overload>?], circuit: Circuit, count: Int) -> Bool {
  every at, worst in overloads {
    if worst is some(found) {
      0 <= found.corner < count
        and solver.solve(corners.circuit_at(circuit, found.corner)) returns solution
        and solution.point.readings.get(at) is some(reading)
        and ratings.describes(found.what, reading)
        and found.what.power > found.what.rating
    }
  }
}

// `nominal` is the circuit's own operating point. Returns none if nothing varies.
pub fn of(circuit: Circuit, nominal: OperatingPoint) -> Survey? {
  claim if succeeds { (result is none) == circuit.variations.is_empty() }

  // There's a survey only if every corner has a steady state, and it takes in each of those.
  claim if succeeds and result is some(found) {
    every corner in 0..corners.count(circuit) {
      varied = corners.circuit_at(circuit, corner)
      solver.solve(varied) returns solution
        and balance.is_point_of(solution.point, varied)
        and covers(found.extremes, solution.point)
        and misses_no_overload(found.findings.overloads, solution.point)
    }
  }

  claim if succeeds and result is some(found) { covers(found.extremes, nominal) }

  // Nothing in it is made up.
  claim if succeeds and result is some(found) {
    are_all_true(found.findings.overloads, circuit, corners.count(circuit))
  }

  claim if succeeds and result is some(found) {
    every value: Value {
      if span_of(found.extremes, value) is some(span) {
        is_reached(circuit, nominal, corners.count(circuit), value, span.lowest)
          and is_reached(circuit, nominal, corners.count(circuit), value, span.highest)
      }
    }
  }

  if circuit.variations.is_empty() { return none }

  var extremes = Extremes.of(nominal), findings = Findings(circuit)
  var lines = LoadLines.of(nominal)
  for corner in 0..corners.count(circuit) {
    invariant every earlier in 0..corner {
      solver.solve(corners.circuit_at(circuit, earlier)) returns solution
        and covers(extremes, solution.point)
        and misses_no_overload(findings.overloads, solution.point)
    }

    invariant every value: Value {
      if span_of(extremes, value) is some(span) {
        is_reached(circuit, nominal, corner, value, span.lowest)
          and is_reached(circuit, nominal, corner, value, span.highest)
      }
    }

    varied = corners.circuit_at(circuit, corner)
    point = solve_corner(corner, varied)
    extremes.take_in(point)
    findings.take_in(corner, varied, point)
    lines.take_in(point)
  }

  findings.drop_nominal(circuit, nominal)
  estimates = lines.over_ratings(nominal, findings.overloads)
  Survey { extremes, findings, estimates }
}

// It would be quicker to start from another corner's answer. But a circuit with several steady
// states could then get a different one than it does when the corner is solved by itself.
fn solve_corner(corner: Corner, varied: Circuit) -> OperatingPoint {
  solution = solver.solve(varied) catch NoBalance(failure) {
    fail UnsolvedCorner { corner, failure }
  }

  solution.point
}
