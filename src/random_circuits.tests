// Solves random circuits, and checks each answer against the textbook's equations, which are
// written out here without any of the program's code.

import random
import ./netlist
import ./solver

const thermal = 0.025864925786328753

// `sign` is 1 for an NPN, and -1 for a PNP.
data Bipolar { c: Int, b: Int, e: Int, sign: F64, gain: F64, early: F64 }

type Element =
  | supply(node: Int, volts: F64)
  | resistor(from: Int, to: Int, ohms: F64)
  | pump(from: Int, to: Int, amps: F64)
  | diode(from: Int, to: Int)
  | bipolar(Bipolar)

fn random_ohms(edit rng: random.Rng) -> F64 { 10.0.pow(1.0 + 5.0 * rng.float()).round() }

// Nodes 1 and 2 are the supplies. Every node has a path to ground, and every junction a resistor in
// series, so there's always an answer.
fn random_circuit(edit rng: random.Rng) -> List<Element> {
  var elements: List<Element> = [:supply(1, F64(rng.between(1, 60))), :supply(2, -5.0)]
  main_nodes = rng.between(4, 16)
  for node in 3..main_nodes {
    elements.push(:resistor(node, rng.below(node), random_ohms(edit rng)))
  }

  for inner in main_nodes..main_nodes + rng.between(1, 16) {
    (from, to) = (rng.below(main_nodes), rng.below(main_nodes))
    elements.push(:resistor(inner, rng.below(main_nodes), random_ohms(edit rng)))
    elements.push(match rng.below(8) {
      0 => :pump(from, inner, 1e-4)
      1 => :diode(inner, to)
      2 => :diode(from, inner)
      else => :bipolar(Bipolar {
        c: from,
        b: inner,
        e: to,
        sign: if rng.chance(0.5) { 1.0 } else { -1.0 },
        gain: F64(rng.between(20, 500)),
        early: F64(rng.between(20, 200)),
      })
    })
  }

  elements
}

fn line_for(number: Int, element: Element) -> Text {
  match element {
    :supply(node, volts) => "V{number} {node} 0 {volts}"
    :resistor(from, to, ohms) => "R{number} {from} {to} {ohms}"
    :pump(from, to, amps) => "I{number} {from} {to} {amps}"
    :diode(from, to) => "D{number} {from} {to} is=1p n=1.5"
    :bipolar(q) => {
      polarity = if q.sign > 0.0 { "npn" } else { "pnp" }
      "Q{number} {q.c} {q.b} {q.e} {polarity} is=3f bf={q.gain} br=2 vaf={q.early}"
    }
  }
}

// The current that each pin draws from its node.
fn drawn(element: Element, v: [F64], supply_current: F64) -> List<(Int, F64)> {
  (from, to, amps) = match element {
    :supply(node, _) => (node, 0, supply_current)
    :resistor(a, b, ohms) => (a, b, (v[a] - v[b]) / ohms)
    :pump(a, b, pumped) => (a, b, pumped)
    :diode(a, b) =>
      (a, b, 1e-12 * (((v[a] - v[b]) / (1.5 * thermal)).exp() - 1.0) + 1e-12 * (v[a] - v[b]))
    :bipolar(q) => {
      (vbe, vbc) = (q.sign * (v[q.b] - v[q.e]), q.sign * (v[q.b] - v[q.c]))
      forward = 3e-15 * ((vbe / thermal).exp() - 1.0)
      backward = 3e-15 * ((vbc / thermal).exp() - 1.0)
      ic = (forward - backward) * (1.0 - vbc / q.early) - backward / 2.0 - 1e-12 * vbc
      ib = forward / q.gain + backward / 2.0 + 1e-12 * (vbe + vbc)
      return [(q.c, q.sign * ic), (q.b, q.sign * ib), (q.e, -q.sign * (ic + ib))]
    }
  }

  [(from, amps), (to, -amps)]
}

fn check_circuit(seed: u64) {
  var rng = random.new(seed)
  elements = random_circuit(edit rng)
  read = netlist.parse(List.filled_by(elements.size, i => line_for(i, elements[i])).join("\n"))
  point = solver.solve(read).point

  var voltages = List.filled(read.node_names.size, 0.0)
  for node, name in read.node_names {
    voltages[name.to_int() else panic("nodes are named by number")] = point.voltages[node].float()
  }

  var net = List.filled(voltages.size, 0.0), largest = List.filled(voltages.size, 0.0)
  for at, element in elements {
    if element is :supply(node, volts) { expect (voltages[node] - volts).abs() <= 1e-12 }

    reading = point.readings[at]
    var power = 0.0, scale = 0.0
    pins = drawn(element, voltages, reading.pins[0].current)
    for (node, amps) in pins {
      net[node] += amps
      for (other, _) in pins { largest[other] = max(largest[other], amps.abs()) }
      power += voltages[node] * amps
      scale += voltages[node].abs() * (1e-12 + 1e-9 * amps.abs())
    }

    expect (reading.power() - power).abs() <= scale + 1e-24
  }

  for node in 0..voltages.size { expect net[node].abs() <= 1e-12 + 1e-9 * largest[node] }
}

test "a random circuit is solved, and obeys the textbook" (seed: u64) { check_circuit(seed) }

test "a transistor with 5 A in its base and 185 uA in its collector" { check_circuit(793502) }
