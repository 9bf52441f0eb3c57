// Finds a loop of voltage sources, around which any current could flow, or none could.

import ./circuit { Circuit, Node, Part }

// `sources[i]` is the position of the part that leads from `nodes[i]` to the next node.
spec data Loop { sources: List<Int>, nodes: List<Int> }

spec fn is_source_between(parts: [Part], at: Int, a: Int, b: Int) -> Bool {
  0 <= at < parts.size
    and parts[at].device is :voltage_source(_)
    and ((parts[at].pins[0] == a and parts[at].pins[1] == b)
      or (parts[at].pins[0] == b and parts[at].pins[1] == a))
}

spec fn is_loop(parts: [Part], ring: Loop) -> Bool {
  size = ring.nodes.size
  size > 0
    and ring.sources.size == size
    and every i in 0..size {
      every j in 0..i { ring.sources[i] != ring.sources[j] }
    }
    and every i in 0..size {
      is_source_between(
        parts,
        ring.sources[i],
        ring.nodes[i],
        ring.nodes[if i + 1 == size { 0 } else { i + 1 }],
      )
    }
}

// Where a node hangs in a forest that spans the voltage sources. A root has no source.
data Place { depth: Int = 0, source: Int? = none }

// Returns the positions of the sources in one loop, in the order that they were listed.
pub fn find(circuit: Circuit) -> List<Int>? {
  claim if result is none {
    every ring: Loop { not is_loop(circuit.parts, ring) }
  }

  places = span_forest(circuit)
  for at, part in circuit.parts {
    if closes_loop(places, at, part) { return trace_loop(circuit.parts, places, at) }
  }

  prove every ring: Loop { not is_loop(circuit.parts, ring) } by {
    forest_has_no_loop(circuit, places, ring)
  }

  none
}

// Whether the part is a voltage source that the forest leaves out.
fn closes_loop(places: [Place], at: Int, part: Part) -> Bool {
  require every pin in part.pins { 0 <= pin < places.size }

  a = places[part.pins[0]]
  b = places[part.pins[1]]
  is_in_forest = (a.depth > b.depth and a.source == at) or (b.depth > a.depth and b.source == at)
  part.device is :voltage_source(_) and not is_in_forest
}

fn other_end(source: Part, node: Node) -> Node {
  if source.pins[0] == node { source.pins[1] } else { source.pins[0] }
}

fn span_forest(circuit: Circuit) -> List<Place> {
  claim result.size == circuit.node_names.size

  node_count = circuit.node_names.size
  var sources_at = List.filled(node_count, List<Int>())
  for at, part in circuit.parts {
    if part.device is not :voltage_source(_) { continue }
    for pin in part.pins { sources_at[pin].push(at) }
  }

  var places = List.filled(node_count, Place {}), seen = Set<Node>()
  for root in 0..node_count {
    if not seen.add(root) { continue }
    var pending: List<Node> = [root]
    while pending.pop() is some(node) {
      for source in sources_at[node] {
        next = other_end(circuit.parts[source], node)
        if not seen.add(next) { continue }
        places[next] = Place { depth: places[node].depth + 1, source }
        pending.push(next)
      }
    }
  }

  places
}

// Climbs the forest from both ends of the closing source until they meet.
fn trace_loop(parts: [Part], places: [Place], closing: Int) -> List<Int> {
  var sources: List<Int> = [closing]
  var a = parts[closing].pins[0], b = parts[closing].pins[1]
  while a != b {
    if places[a].depth < places[b].depth { swap(edit a, edit b) }
    source = places[a].source else panic("a source's two ends are in the same tree")
    sources.push(source)
    a = other_end(parts[source], a)
  }

  sources.sorted()
}

// A loop's deepest node would have to hang from both of the loop's sources that touch it.
proof fn forest_has_no_loop(circuit: Circuit, places: [Place], ring: Loop) {
  require places.size == circuit.node_names.size
  require every at, part in circuit.parts { not closes_loop(places, at, part) }
  claim not is_loop(circuit.parts, ring)

  if not is_loop(circuit.parts, ring) { return }
  deepest = deepest_of(places, ring.nodes)
  previous = if deepest == 0 { ring.nodes.size - 1 } else { deepest - 1 }

  // These two can't both hold, since a loop's sources are all different.
  prove places[ring.nodes[deepest]].source == ring.sources[deepest]
  prove places[ring.nodes[deepest]].source == ring.sources[previous]
}

spec fn deepest_of(places: [Place], nodes: [Int]) -> Int {
  require nodes.size > 0, every node in nodes { 0 <= node < places.size }
  claim 0 <= result < nodes.size
  claim every node in nodes { places[node].depth <= places[nodes[result]].depth }

  last = nodes.size - 1
  if last == 0 { return 0 }
  before = deepest_of(places, nodes[..last])
  if places[nodes[last]].depth > places[nodes[before]].depth { last } else { before }
}
