// Finds the nodes that have no conducting path to ground, whose voltages nothing would fix.

part grounding_proofs

import graph
import ./circuit { Circuit, Node, Part, ground }

// Whether one of the parts, other than a current source or a capacitor, has a pin on each node.
spec fn are_joined(parts: [Part], a: Int, b: Int) -> Bool {
  any part in parts {
    part.device is not :current_source(_) | :capacitor and part.pins.has(a) and part.pins.has(b)
  }
}

spec data Route { nodes: List<Int> }

spec fn is_path(parts: [Part], route: Route, end: Int) -> Bool {
  route.nodes.size > 0
    and route.nodes[0] == ground
    and route.nodes[route.nodes.size - 1] == end
    and every i in 1..route.nodes.size { are_joined(parts, route.nodes[i - 1], route.nodes[i]) }
}

spec fn has_path_to_ground(parts: [Part], node: Int) -> Bool {
  any route: Route { is_path(parts, route, node) }
}

pub spec fn is_floating(circuit: Circuit, node: Int) -> Bool {
  0 <= node < circuit.node_names.size and not has_path_to_ground(circuit.parts, node)
}

pub fn floating_nodes(circuit: Circuit) -> List<Node> {
  claim every node: Int { result.has(node) == is_floating(circuit, node) }

  grounded = grounded_nodes(circuit)
  var floating = List<Node>()
  for node in 0..circuit.node_names.size {
    invariant every other: Int {
      floating.has(other) == (0 <= other < node and not grounded.has(other))
    }

    if not grounded.has(node) { floating.push(node) }
  }

  prove every node in 0..circuit.node_names.size {
    grounded.keys().has(node) == has_path_to_ground(circuit.parts, node)
  } by {
    search_finds_exactly_the_paths(circuit.parts, grounded.keys(), node)
  }

  floating
}

fn grounded_nodes(circuit: Circuit) -> Set<Node> {
  claim is_search_order(circuit.parts, result.keys())
  claim is_closed(circuit.parts, result.keys())

  neighbors = neighbors_of(circuit)
  found = graph.reachable<Node>([ground], node => neighbors[node])
  prove every a in found.keys() { 0 <= a < neighbors.size }
  prove every a in found.keys() {
    every b in neighbors[a] { found.keys().has(b) }
  }

  found
}

// For each node, the nodes that it shares a conducting part with.
fn neighbors_of(circuit: Circuit) -> List<List<Node>> {
  claim result.size == circuit.node_names.size
  claim every a in 0..result.size {
    every b: Int { result[a].has(b) == are_joined(circuit.parts, a, b) }
  }

  var neighbors = List.filled(circuit.node_names.size, List<Node>())
  for part in circuit.parts {
    if part.conducts() { join_all(edit neighbors, part.pins) }
  }

  neighbors
}

fn join_all(edit neighbors: [List<Node>], pins: [Node]) {
  claim every a in 0..neighbors.size {
    every b: Int {
      neighbors[a].has(b) == ((old neighbors)[a].has(b) or (pins.has(a) and pins.has(b)))
    }
  }

  for at, pin in pins {
    invariant every a in 0..neighbors.size {
      every b: Int {
        neighbors[a].has(b) == ((old neighbors)[a].has(b) or (pins[..at].has(a) and pins.has(b)))
      }
    }

    neighbors[pin].extend(pins)
  }
}
