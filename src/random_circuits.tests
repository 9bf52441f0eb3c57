// Solves random circuits, and checks each answer against the textbook.

import crc
import random
import ./sketches
import ./solver
import ./textbook { Bipolar, Element, npn, pnp }

fn random_ohms(edit rng: random.Rng) -> F64 { 10.0.pow(1.0 + 5.0 * rng.float()).round() }

// Each of the part's junctions has one end at `inner`.
fn random_part(edit rng: random.Rng, from: Int, inner: Int, to: Int) -> Element {
  match rng.below(8) {
    0 => :pump(from, inner, 1e-4)
    1 => :diode(inner, to)
    2 => :diode(from, inner)
    else => :bipolar(Bipolar {
      c: from,
      b: inner,
      e: to,
      sign: if rng.chance(0.5) { npn } else { pnp },
      gain: F64(rng.between(20, 500)),
      early: F64(rng.between(20, 200)),
    })
  }
}

// Nodes 1 and 2 are the supplies. Every node has a path to ground, and every junction a resistor in
// series, so there's always an answer.
fn random_circuit(edit rng: random.Rng) -> List<Element> {
  var elements: List<Element> = [:supply(1, F64(rng.between(1, 60))), :supply(2, -5.0)]
  main_nodes = rng.between(4, 16)
  for node in 3..main_nodes {
    elements.push(:resistor(node, rng.below(node), random_ohms(edit rng)))
  }

  for inner in main_nodes..main_nodes + rng.between(1, 16) {
    (from, to) = (rng.below(main_nodes), rng.below(main_nodes))
    elements.push(:resistor(inner, rng.below(main_nodes), random_ohms(edit rng)))
    elements.push(random_part(edit rng, from, inner, to))
  }

  elements
}

test "a random circuit is solved, and obeys the textbook" (seed: u64) {
  var rng = random.new(seed)
  _ = textbook.solve_and_check(random_circuit(edit rng))
}

type Celsius = Int where -100 <= it <= 200

test "a random circuit obeys the textbook at any temperature" (seed: u64, celsius: Celsius) {
  var rng = random.new(seed)
  _ = textbook.solve_and_check(random_circuit(edit rng), F64(celsius))
}

// Here the junctions go straight between any nodes, with no resistor of their own. If `is_stiff`,
// that includes the supplies' nodes, and otherwise each supply is behind a resistor.
fn bare_circuit(seed: u64, is_stiff: Bool) -> List<Element> {
  var rng = random.new(seed)
  var elements: List<Element> = [:supply(1, F64(rng.between(1, 600)) / 10.0), :supply(2, -5.0)]
  node_count = rng.between(5, 12)
  for node in 3..node_count {
    from = if node <= 4 { node - 2 } else { rng.below(node) }
    elements.push(:resistor(node, from, random_ohms(edit rng) / 100.0))
  }

  nodes = List.filled_by(node_count, node => node).filter(node => is_stiff or node is not 1 | 2)
  for _ in 0..rng.between(1, 8) {
    (a, b, c) = (rng.below(nodes.size), rng.below(nodes.size), rng.below(nodes.size))
    elements.push(random_part(edit rng, nodes[a], nodes[b], nodes[c]))
  }

  elements
}

test "junctions needn't have resistors, if the supplies do" (seed: u64) {
  _ = textbook.solve_and_check(bare_circuit(seed, is_stiff: false))
}

// There may be no answer that a float can hold. But the answers that there are have currents of any
// size, which try the tolerance as no sensible circuit does.
test "with junctions across the supplies, any answer that's printed is right" (seed: u64) {
  _ = textbook.solve_and_check(bare_circuit(seed, is_stiff: true)) catch solver.NoBalance(_) {
    return
  }
}

test "a circuit with capacitors and inductors is solved, and obeys the textbook" (seed: u64) {
  var rng = random.new(seed)
  plain = if rng.chance(0.5) {
    random_circuit(edit rng)
  } else {
    bare_circuit(seed, is_stiff: false)
  }

  _ = textbook.solve_and_check(sketches.with_capacitors_and_inductors(plain, seed))
}

test "an inductor shows no voltage and no power, even with an absurd current" (seed: u64) {
  elements = sketches.with_capacitors_and_inductors(bare_circuit(seed, is_stiff: true), seed)
  _ = textbook.solve_and_check(elements) catch solver.NoBalance(_) { return }
}

// Each seed below stands for a circuit that once failed. A change in the order of the draws would
// quietly put another in its place, so `checksum` is the CRC-32 of its netlist.
fn check_again(elements: [Element], checksum: Int) {
  expect Int(crc.crc32(0, textbook.netlist_lines(elements).join("\n"))) == checksum
  _ = textbook.solve_and_check(elements)
}

test "a transistor with 5 A in its base and 185 uA in its collector" {
  var rng = random.new(793502)
  check_again(random_circuit(edit rng), 0x4580440f)
}

test "a latch with nothing between its transistors is followed to its new state" {
  (seed, checksum) = each(
    (17398, 0xddf11365),
    (149481, 0x8acc0b93),
    (255799, 0x5a2e59cd),
    (255935, 0xc456b408),
    (317137, 0x58f625d5),
    (322805, 0xe577358a),
    (455727, 0x86e425c0),
    (708001, 0x71ded9cf),
    (724345, 0x27c638a3),
  )
  check_again(bare_circuit(u64(seed), is_stiff: false), checksum)
}

test "an inductor to ground has no power, though rounding leaves a trace of a voltage" {
  (seed, checksum) = each((110, 0x04defa5c), (213, 0xdccbe977))
  plain = bare_circuit(u64(seed), is_stiff: true)
  check_again(sketches.with_capacitors_and_inductors(plain, u64(seed)), checksum)
}
