// Finds a loop of voltage sources, around which any current could flow, or none could.
// Throughout this module, an inductor is a source of 0 V.

part source_loops_proofs

import ./circuit { Circuit, Node, Part }

// `sources[i]` is the position of the part that leads from `nodes[i]` to the next node.
spec data Loop { sources: List<Int>, nodes: List<Int> }

spec fn is_source_between(parts: [Part], at: Int, a: Int, b: Int) -> Bool {
  0 <= at < parts.size
    and parts[at].device is :voltage_source(_) | :inductor
    and ((parts[at].pins[0] == a and parts[at].pins[1] == b)
      or (parts[at].pins[0] == b and parts[at].pins[1] == a))
}

spec fn is_loop(parts: [Part], ring: Loop) -> Bool {
  size = ring.nodes.size
  size > 0
    and ring.sources.size == size
    and every i in 0..size {
      every j in 0..i { ring.sources[i] != ring.sources[j] }
    }
    and every i in 0..size {
      is_source_between(
        parts,
        ring.sources[i],
        ring.nodes[i],
        ring.nodes[if i + 1 == size { 0 } else { i + 1 }],
      )
    }
}

pub spec fn has_loop(parts: [Part]) -> Bool {
  any ring: Loop { is_loop(parts, ring) }
}

// Whether these sources, in some order, make one loop that visits no node twice.
pub spec fn form_a_loop(parts: [Part], sources: [Int]) -> Bool {
  any ring: Loop {
    is_loop(parts, ring) and has_no_repeats(ring.nodes) and is_permutation(sources, ring.sources)
  }
}

spec fn has_no_repeats(items: [Int]) -> Bool {
  every i in 0..items.size {
    every j in 0..i { items[i] != items[j] }
  }
}

// Where a node hangs in a forest that spans the voltage sources. A root has no source.
data Place { depth: Int = 0, source: Int? = none }

// Returns the positions of the sources in one loop, in the order that they were listed.
pub fn find(circuit: Circuit) -> List<Int>? {
  claim (result is not none) == has_loop(circuit.parts)
  claim if result is some(sources) { form_a_loop(circuit.parts, sources) }

  places = span_forest(circuit)
  for at, part in circuit.parts {
    if closes_loop(places, at, part) { return trace_loop(circuit.parts, places, at) }
  }

  prove every ring: Loop { not is_loop(circuit.parts, ring) } by {
    forest_has_no_loop(circuit, places, ring)
  }

  none
}

// Whether the part is a voltage source that the forest leaves out.
fn closes_loop(places: [Place], at: Int, part: Part) -> Bool {
  require every pin in part.pins { 0 <= pin < places.size }

  a = places[part.pins[0]]
  b = places[part.pins[1]]
  is_in_forest = (a.depth > b.depth and a.source == at) or (b.depth > a.depth and b.source == at)
  part.fixes_voltage() and not is_in_forest
}

fn other_end(source: Part, node: Node) -> Node {
  if source.pins[0] == node { source.pins[1] } else { source.pins[0] }
}

fn span_forest(circuit: Circuit) -> List<Place> {
  claim result.size == circuit.node_names.size
  claim is_forest(circuit.parts, result)

  node_count = circuit.node_names.size
  var sources_at = List.filled(node_count, List<Int>())
  for at, part in circuit.parts {
    invariant are_sources_at_their_nodes(circuit.parts, sources_at)

    if not part.fixes_voltage() { continue }
    for pin in part.pins { sources_at[pin].push(at) }
  }

  var places = List.filled(node_count, Place {}), seen = Set<Node>()
  for root in 0..node_count {
    if not seen.add(root) { continue }
    var pending: List<Node> = [root]
    while pending.pop() is some(node) {
      invariant every waiting in pending { seen.has(waiting) }

      for source in sources_at[node] {
        invariant is_forest(circuit.parts, places) and hangs_within(circuit.parts, places, seen)
        invariant seen.has(node) and every waiting in pending { seen.has(waiting) }

        next = other_end(circuit.parts[source], node)
        if not seen.add(next) { continue }
        places[next] = Place { depth: places[node].depth + 1, source }
        pending.push(next)
      }
    }
  }

  places
}

// Climbs the forest from both ends of the closing source until they meet.
fn trace_loop(parts: [Part], places: [Place], closing: Int) -> List<Int> {
  proved require is_forest(parts, places), is_left_out(parts, places, closing)
  proved require every pin in parts[closing].pins { 0 <= pin < places.size }
  claim form_a_loop(parts, result)

  var sources: List<Int> = [closing]
  var a = parts[closing].pins[0], b = parts[closing].pins[1]
  spec var chain = Chain { nodes: [b, a], sources: [closing] }
  while a != b {
    // The sources so far lead from `b` to `a`, and pass no node twice.
    invariant is_climb(parts, places, chain, a, b)
    invariant is_permutation(sources, chain.sources)

    if places[a].depth < places[b].depth {
      proof turning_keeps_a_climb(parts, places, chain, a, b)
      spec chain = turned(chain)
      swap(edit a, edit b)
    }

    source = places[a].source else panic("a source's two ends are in the same tree")
    proof a_step_up_keeps_a_climb(parts, places, chain, a, b, source)
    sources.push(source)
    a = other_end(parts[source], a)
    spec chain = Chain { nodes: chain.nodes + [a], sources: chain.sources + [source] }
  }

  proof a_climb_that_meets_is_a_loop(parts, places, chain, a, sources.sorted())
  sources.sorted()
}
