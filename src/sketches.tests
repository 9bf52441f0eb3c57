// What the generators of random circuits share. Some tests use fixed seeds, and would get other
// circuits if anything were drawn in another way or order.

import random
import ./textbook { Bipolar, Element }

// Draws on a log scale, so that each decade is as likely as the next. `rng.between` draws evenly.
pub fn log_between(edit rng: random.Rng, low: F64, high: F64) -> F64 {
  low * (high / low).pow(rng.float())
}

// A circuit that's being drawn. The nodes below `node_count` are taken.
pub data Sketch { rng: random.Rng, node_count: Int, elements: List<Element> = [] }

pub fn Sketch.new_node(edit self) -> Int {
  @node_count += 1
  @node_count - 1
}

// `low` and `high` are in units of `ohms`.
pub fn Sketch.resistor(edit self, from: Int, to: Int, low: F64, high: F64, ohms: F64 = 1.0) {
  factor = log_between(edit @rng, low, high)
  @elements.push(:resistor(from, to, ohms * factor))
}

// The same circuit with inductors in series with some of its parts, and capacitors between any of
// its nodes. It has an answer if the original does.
pub fn with_capacitors_and_inductors(elements: [Element], seed: u64) -> List<Element> {
  var rng = random.new(~seed), dressed = List<Element>(), spare = 0
  for element in elements {
    for node in nodes_of(element) { spare = max(spare, node + 1) }
  }

  for element in elements {
    if rng.chance(0.7) {
      dressed.push(element)
      continue
    }

    (node, henries) = (nodes_of(element)[0], 10.0.pow(-9.0 * rng.float()))
    (from, to) = if rng.chance(0.5) { (node, spare) } else { (spare, node) }
    dressed.append([with_first_pin_on(spare, element), :inductor(from, to, henries)])
    spare += 1
  }

  for _ in 0..rng.between(1, 8) {
    (from, to, farads) = (rng.below(spare), rng.below(spare), 10.0.pow(-12.0 * rng.float()))
    dressed.insert(rng.below(dressed.size), :capacitor(from, to, farads))
  }

  dressed
}

fn nodes_of(element: Element) -> List<Int> {
  match element {
    :supply(node, _) => [node, 0]
    :resistor(a, b, _) | :pump(a, b, _) | :capacitor(a, b, _) | :inductor(a, b, _) => [a, b]
    :diode(a, b) => [a, b]
    :bipolar(q) => [q.c, q.b, q.e]
  }
}

fn with_first_pin_on(node: Int, element: Element) -> Element {
  match element {
    :supply(_, volts) => :supply(node, volts)
    :resistor(_, to, ohms) => :resistor(node, to, ohms)
    :pump(_, to, amps) => :pump(node, to, amps)
    :capacitor(_, to, farads) => :capacitor(node, to, farads)
    :inductor(_, to, henries) => :inductor(node, to, henries)
    :diode(_, to) => :diode(node, to)
    :bipolar(q) => :bipolar(Bipolar { ..q, c: node })
  }
}
