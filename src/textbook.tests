// Checks an answer, and the report that's printed of it, against the textbook's equations, which
// are written out here without any of the program's code.

import ./balance { OperatingPoint }
import ./circuit { Circuit }
import ./netlist
import ./printed_tables { amount, printed_table }
import ./report
import ./solver { Method, Solution }

// Every part is rated for this many watts.
const rating = 0.01

// kT/q at some temperature, and what an `is` is multiplied by there if its n is 1.
data Heat { thermal: F64, growth: F64 }

fn Heat.new(celsius: F64) -> Heat {
  t = celsius + 273.15
  thermal = 0.025864925786328753 * t / 300.15
  Heat { thermal, growth: (t / 300.15).pow(3.0) * ((t / 300.15 - 1.0) * 1.11 / thermal).exp() }
}

pub const npn = 1.0
pub const pnp = -1.0

// `sign` is one of those two.
pub data Bipolar { c: Int, b: Int, e: Int, sign: F64, gain: F64, early: F64 }

pub type Element =
  | supply(node: Int, volts: F64)
  | resistor(from: Int, to: Int, ohms: F64)
  | pump(from: Int, to: Int, amps: F64)
  | capacitor(from: Int, to: Int, farads: F64)
  | inductor(from: Int, to: Int, henries: F64)
  | diode(from: Int, to: Int)
  | bipolar(Bipolar)

fn line_for(number: Int, element: Element) -> Text {
  line = match element {
    :supply(node, volts) => "V{number} {node} 0 {volts}"
    :resistor(from, to, ohms) => "R{number} {from} {to} {ohms}"
    :pump(from, to, amps) => "I{number} {from} {to} {amps}"
    :capacitor(from, to, farads) => "C{number} {from} {to} {farads}"
    :inductor(from, to, henries) => "L{number} {from} {to} {henries}"
    :diode(from, to) => "D{number} {from} {to} is=1p n=1.5"
    :bipolar(q) => {
      polarity = if q.sign > 0.0 { "npn" } else { "pnp" }
      "Q{number} {q.c} {q.b} {q.e} {polarity} is=3f bf={q.gain} br=2 vaf={q.early}"
    }
  }

  "{line} pmax={rating}"
}

pub fn netlist_lines(elements: [Element]) -> List<Text> {
  List.filled_by(elements.size, i => line_for(i, elements[i]))
}

// The current that each pin draws from its node. `found_current` is for a supply or an inductor.
fn drawn(element: Element, v: [F64], found_current: F64, heat: Heat) -> List<(Int, F64)> {
  Heat { thermal, growth } = heat
  (from, to, amps) = match element {
    :supply(node, _) => (node, 0, found_current)
    :resistor(a, b, ohms) => (a, b, (v[a] - v[b]) / ohms)
    :pump(a, b, pumped) => (a, b, pumped)
    :capacitor(a, b, _) => (a, b, 0.0)
    :inductor(a, b, _) => (a, b, found_current)
    :diode(a, b) => {
      saturation = 1e-12 * growth.pow(1.0 / 1.5)
      (a, b, saturation * (((v[a] - v[b]) / (1.5 * thermal)).exp() - 1.0) + 1e-12 * (v[a] - v[b]))
    }
    :bipolar(q) => {
      (vbe, vbc) = (q.sign * (v[q.b] - v[q.e]), q.sign * (v[q.b] - v[q.c]))
      forward = 3e-15 * growth * ((vbe / thermal).exp() - 1.0)
      backward = 3e-15 * growth * ((vbc / thermal).exp() - 1.0)
      ic = (forward - backward) * (1.0 - vbc / q.early) - backward / 2.0 - 1e-12 * vbc
      ib = forward / q.gain + backward / 2.0 + 1e-12 * (vbe + vbc)
      return [(q.c, q.sign * ic), (q.b, q.sign * ib), (q.e, -q.sign * (ic + ib))]
    }
  }

  [(from, amps), (to, -amps)]
}

// `voltages` are by the numbers that the elements give their nodes.
pub data Answer { voltages: List<F64>, method: Method }

// Fails as the solver does if there's no answer.
pub fn solve_and_check(elements: [Element], celsius: F64? = none) -> Answer {
  check_solver(elements, celsius, solver.solve)
}

pub fn check_solver<E>(
  elements: [Element],
  celsius: F64?,
  solve: fn(Circuit) -> Solution fails E,
) -> Answer {
  lines = netlist_lines(elements)
  setting = if celsius is some(degrees) { ".temp {degrees}\n" } else { "" }
  read = netlist.parse(setting + lines.join("\n"))
  solution = solve(read)

  numbers = read.node_names.map(name => name.to_int() else panic("nodes are named by number"))
  var voltages = List.filled(numbers.size, 0.0)
  for node, number in numbers { voltages[number] = solution.point.voltages[node].float() }

  heat = Heat(celsius else 27.0)
  check_equations(elements, voltages, solution.point, heat)
  names = lines.map(line => "{line.cut(' ').0}")
  printed = report.results(read, solution)
  check_report(elements, names, voltages, printed, heat)
  check_lone_nodes(elements, names, voltages, printed, heat)
  Answer { voltages, method: solution.method }
}

fn check_equations(elements: [Element], voltages: [F64], point: OperatingPoint, heat: Heat) {
  // `largest` takes in a part's other pins, since the plain floats here carry their rounding.
  var net = List.filled(voltages.size, 0.0), largest = List.filled(voltages.size, 0.0)
  for at, element in elements {
    if element is :supply(node, volts) { expect (voltages[node] - volts).abs() <= 1e-12 }
    if element is :inductor(a, b, _) { expect (voltages[a] - voltages[b]).abs() <= 1e-12 }

    reading = point.readings[at]
    var power = 0.0, scale = 0.0
    pins = drawn(element, voltages, reading.pins[0].current, heat)
    for (node, amps) in pins {
      net[node] += amps
      for (other, _) in pins { largest[other] = max(largest[other], amps.abs()) }
      power += voltages[node] * amps
      scale += voltages[node].abs() * (1e-12 + 1e-9 * amps.abs())
    }

    if element is :inductor(_, _, _) {
      expect reading.power() == 0.0
    } else {
      expect (reading.power() - power).abs() <= scale + 1e-24
    }
  }

  for node in 0..voltages.size { expect net[node].abs() <= 1e-12 + 1e-9 * largest[node] }
}

fn is_printed_as(exact: F64, printed: F64, slack: F64) -> Bool {
  printed.is_near(exact, 5.1e-6 * exact.abs() + slack)
}

fn check_report(elements: [Element], names: [Text], v: [F64], printed: Str, heat: Heat) {
  nodes = printed_table(printed, "Node")
  expect nodes.size == v.size - 1
  for node in 1..v.size {
    expect is_printed_as(v[node], amount(nodes["{node}"], 0), 1e-12)
  }

  (parts, transistors) = (printed_table(printed, "Part"), printed_table(printed, "Transistor"))
  overloads = printed_table(printed, "Over its rating")
  expect parts.size + transistors.size == elements.size
  expect overloads.all((name, _) => names.has(name))

  var currents = List.filled(v.size, List<F64>())
  for at, element in elements {
    row = if element is :bipolar(_) { transistors[names[at]] } else { parts[names[at]] }
    if element is :bipolar(q) {
      expect row[0] == region(q, v, heat)
      slack = 1e-12 + 1e-15 * v[q.e].abs()
      expect is_printed_as(v[q.b] - v[q.e], amount(row, 1), slack)
      expect is_printed_as(v[q.c] - v[q.e], amount(row, 3), slack)
      for (node, column) in [(q.b, 5), (q.c, 7), (q.e, 9)] {
        currents[node].push(amount(row, column))
      }
    } else {
      pins = drawn(element, v, 0.0, heat)
      (from, to) = (pins[0].0, pins[1].0)
      expect is_printed_as(v[from] - v[to], amount(row, 0), 1e-12 + 1e-15 * v[to].abs())
      currents[from].push(amount(row, 2))
      currents[to].push(-amount(row, 2))
    }

    if element is :capacitor(_, _, _) { expect row[2..] == ["0", "A", "0", "W"] }
    if element is :inductor(_, _, _) { expect row[..2] == ["0", "V"] and row[4..] == ["0", "W"] }

    // Six digits can't tell which side of its rating a power is, if it's printed as just that.
    power = amount(row, row.size - 2)
    if not power.is_near(rating, 1e-9) { expect overloads.has(names[at]) == (power > rating) }
  }

  // Someone who adds up a node's printed currents is left with no more than their rounding.
  for at_node in currents {
    var net = 0.0, rounding = 1e-15
    for amps in at_node {
      net += amps
      rounding += 1e-15 + 5.1e-6 * amps.abs()
    }

    expect net.abs() <= rounding
  }
}

// The warnings begin with those of the lone nodes, in the node table's order.
fn check_lone_nodes(elements: [Element], names: [Text], v: [F64], printed: Str, heat: Heat) {
  var parts_on = Map<Text, Set<Text>>()
  for at, element in elements {
    for (node, _) in drawn(element, v, 0.0, heat) {
      parts_on.get_or_insert("{node}", Set()).add(names[at])
    }
  }

  var expected = ""
  for node, _ in printed_table(printed, "Node") {
    if parts_on[node].keys() is [only] {
      expected.add("Warning: only {only} is connected to node {node}: is a name misspelled?\n")
    }
  }

  expect printed.contains("\n\n{expected}")
  expect printed.count("misspelled") == expected.count("misspelled")
}

fn region(q: Bipolar, v: [F64], heat: Heat) -> Str {
  Heat { thermal, growth } = heat
  threshold = thermal * (100e-9 / (3e-15 * growth) + 1.0).ln()
  (vbe, vbc) = (q.sign * (v[q.b] - v[q.e]), q.sign * (v[q.b] - v[q.c]))
  is_collector_on = vbc >= threshold
  if vbe >= threshold {
    has_a_tenth =
      ((vbc / thermal).exp() - 1.0) / 2.0 >= 0.1 * ((vbe / thermal).exp() - 1.0) / q.gain
    if is_collector_on or has_a_tenth { "saturation" } else { "active" }
  } else {
    if is_collector_on { "reverse-active" } else { "cutoff" }
  }
}
