// Splits a circuit into sections that can't disturb one another, since they share only rails. A
// rail is ground, or a node that voltage sources and inductors alone tie to ground, so that no
// steady current can move it.

import graph { UnionFind }
import ./circuit { Circuit, Node, Part, ground }

// `circuit` is the section as a small disturbance sees it, with ground in place of every rail.
// `positions` says where each of its parts is in the whole circuit.
pub data Section { circuit: Circuit, positions: List<Int> }

// A part with all of its pins on rails is in no section. Nor is a capacitor, which adds nothing to
// the steady equations, and would only let the stages that it couples hide each other's runaways.
pub fn split(whole: Circuit) -> List<Section> {
  is_rail = rails(whole)
  var joined = UnionFind()
  for part in whole.parts {
    if part.device is :capacitor { continue }
    free_pins = part.pins.filter(pin => not is_rail[pin])
    for pin in free_pins { _ = joined.union(free_pins[0], pin) }
  }

  var groups = Map<Node, List<Int>>()
  for at, part in whole.parts {
    if part.device is :capacitor { continue }
    free_pin = part.pins.first_where(pin => not is_rail[pin]) else continue
    groups.get_or_insert(joined.find(free_pin), []).push(at)
  }

  groups.map((_, positions) => cut_out(whole, positions, is_rail))
}

fn rails(whole: Circuit) -> List<Bool> {
  var tied = UnionFind()
  for part in whole.parts {
    if part.fixes_voltage() { _ = tied.union(part.pins[0], part.pins[1]) }
  }

  List.filled_by(whole.node_names.size, node => tied.find(node) == tied.find(ground))
}

fn cut_out(whole: Circuit, positions: [Int], is_rail: [Bool]) -> Section {
  var numbers = Map.of_pairs([(ground, ground)]), parts = List<Part>()
  for at in positions {
    part = whole.parts[at]
    var pins = List<Node>()
    for pin in part.pins {
      pins.push(if is_rail[pin] { ground } else { numbers.get_or_insert(pin, numbers.size) })
    }

    parts.push(Part { ..part, pins })
  }

  node_names = numbers.map((node, _) => whole.node_names[node])
  Section { circuit: Circuit { node_names, parts }, positions }
}
