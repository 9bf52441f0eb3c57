// Solves random circuits, and checks each answer against the textbook.

import random
import ./textbook { Bipolar, Element }

fn random_ohms(edit rng: random.Rng) -> F64 { 10.0.pow(1.0 + 5.0 * rng.float()).round() }

// Nodes 1 and 2 are the supplies. Every node has a path to ground, and every junction a resistor in
// series, so there's always an answer.
fn random_circuit(edit rng: random.Rng) -> List<Element> {
  var elements: List<Element> = [:supply(1, F64(rng.between(1, 60))), :supply(2, -5.0)]
  main_nodes = rng.between(4, 16)
  for node in 3..main_nodes {
    elements.push(:resistor(node, rng.below(node), random_ohms(edit rng)))
  }

  for inner in main_nodes..main_nodes + rng.between(1, 16) {
    (from, to) = (rng.below(main_nodes), rng.below(main_nodes))
    elements.push(:resistor(inner, rng.below(main_nodes), random_ohms(edit rng)))
    elements.push(match rng.below(8) {
      0 => :pump(from, inner, 1e-4)
      1 => :diode(inner, to)
      2 => :diode(from, inner)
      else => :bipolar(Bipolar {
        c: from,
        b: inner,
        e: to,
        sign: if rng.chance(0.5) { 1.0 } else { -1.0 },
        gain: F64(rng.between(20, 500)),
        early: F64(rng.between(20, 200)),
      })
    })
  }

  elements
}

fn check_circuit(seed: u64) {
  var rng = random.new(seed)
  _ = textbook.solve_and_check(random_circuit(edit rng))
}

test "a random circuit is solved, and obeys the textbook" (seed: u64) { check_circuit(seed) }

test "a transistor with 5 A in its base and 185 uA in its collector" { check_circuit(793502) }
