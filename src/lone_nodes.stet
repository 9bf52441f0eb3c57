// Finds the nodes that only one part is connected to, as a misspelled name would be.

import ./circuit { Circuit, Node, Part, ground }

// `part` is a position in `Circuit.parts`.
pub data LoneNode { node: Node, part: Int }

// Whether the part at `at` has a pin on the node, and no other part does.
spec fn is_only_part_on(parts: [Part], at: Int, node: Int) -> Bool {
  0 <= at < parts.size and every other, part in parts { part.pins.has(node) == (other == at) }
}

pub fn find(circuit: Circuit) -> List<LoneNode> {
  // Every node but ground that one part has to itself is listed with that part, and nothing else
  // is.
  claim every node: Int, at: Int {
    result.has(LoneNode { node, part: at })
      == (node != ground and is_only_part_on(circuit.parts, at, node))
  }

  // Each is listed once, in the nodes' order.
  claim every i in 1..result.size { result[i - 1].node < result[i].node }

  var lone = List<LoneNode>()
  for node, parts in parts_by_node(circuit) {
    invariant every other: Int, at: Int {
      lone.has(LoneNode { node: other, part: at })
        == (ground < other < node and is_only_part_on(circuit.parts, at, other))
    }

    if node != ground and parts.first() is some(part) and parts.all(other => other == part) {
      lone.push(LoneNode { node, part })
    }
  }

  lone
}

// For each node, the positions of the parts on it, once for each pin that they have there.
fn parts_by_node(circuit: Circuit) -> List<List<Int>> {
  claim result.size == circuit.node_names.size
  claim every node in 0..result.size {
    every at: Int {
      result[node].has(at) == (0 <= at < circuit.parts.size and circuit.parts[at].pins.has(node))
    }
  }

  var groups = List.filled(circuit.node_names.size, List<Int>())
  for at, part in circuit.parts {
    for pin in part.pins { groups[pin].push(at) }
  }

  groups
}
