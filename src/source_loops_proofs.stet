// Why a forest that leaves no source out has no loop, and why one that it leaves out closes one.

part of source_loops

// A loop's deepest node would have to hang from both of the loop's sources that touch it.
proof fn forest_has_no_loop(circuit: Circuit, places: [Place], ring: Loop) {
  require places.size == circuit.node_names.size
  require every at, part in circuit.parts { not closes_loop(places, at, part) }
  claim not is_loop(circuit.parts, ring)

  if not is_loop(circuit.parts, ring) { return }
  deepest = deepest_of(places, ring.nodes)
  previous = if deepest == 0 { ring.nodes.size - 1 } else { deepest - 1 }

  // These two can't both hold, since a loop's sources are all different.
  prove places[ring.nodes[deepest]].source == ring.sources[deepest]
  prove places[ring.nodes[deepest]].source == ring.sources[previous]
}

spec fn deepest_of(places: [Place], nodes: [Int]) -> Int {
  require nodes.size > 0, every node in nodes { 0 <= node < places.size }
  claim 0 <= result < nodes.size
  claim every node in nodes { places[node].depth <= places[nodes[result]].depth }

  last = nodes.size - 1
  if last == 0 { return 0 }
  before = deepest_of(places, nodes[..last])
  if places[nodes[last]].depth > places[nodes[before]].depth { last } else { before }
}

spec fn are_sources_at_their_nodes(parts: [Part], sources_at: [List<Int>]) -> Bool {
  every node, sources in sources_at {
    every at in sources { touches(parts, at, node) }
  }
}

spec fn touches(parts: [Part], at: Int, node: Int) -> Bool {
  0 <= at < parts.size and is_source_between(parts, at, node, far_end(parts, at, node))
}

spec fn far_end(parts: [Part], at: Int, node: Int) -> Int {
  part = parts.get(at) else return node
  if part.pins[0] == node { part.pins[1] } else { part.pins[0] }
}

// Each node but a root hangs by a voltage source from one that's less deep.
spec fn is_forest(parts: [Part], places: [Place]) -> Bool {
  every node, place in places {
    if place.source is some(at) {
      touches(parts, at, node)
        and 0 <= far_end(parts, at, node) < places.size
        and places[far_end(parts, at, node)].depth < place.depth
    }
  }
}

// Nothing hangs from a node that hasn't been seen, so it can be put anywhere.
spec fn hangs_within(parts: [Part], places: [Place], seen: Set<Node>) -> Bool {
  every node, place in places {
    if place.source is some(at) { seen.has(far_end(parts, at, node)) }
  }
}

spec fn is_left_out(parts: [Part], places: [Place], at: Int) -> Bool {
  0 <= at < parts.size
    and parts[at].device is :voltage_source(_) | :inductor
    and every place in places { place.source != at }
}

// `sources[i]` leads from `nodes[i]` to `nodes[i + 1]`.
spec data Chain { nodes: List<Int>, sources: List<Int> }

spec fn turned(chain: Chain) -> Chain {
  Chain { nodes: chain.nodes.reversed(), sources: chain.sources.reversed() }
}

// The chain leads from `b` to `a`. Only those two may be the same, and neither is deeper than any
// node between them. A chain of one source is the one that the forest leaves out.
spec fn is_climb(parts: [Part], places: [Place], chain: Chain, a: Int, b: Int) -> Bool {
  (nodes, last) = (chain.nodes, chain.sources.size)
  last > 0
    and nodes.size == last + 1
    and nodes[0] == b
    and nodes[last] == a
    and every node in nodes { 0 <= node < places.size }
    and every i in 0..last {
      is_source_between(parts, chain.sources[i], nodes[i], nodes[i + 1])
    }
    and has_no_repeats(chain.sources)
    and every i in 0..=last {
      every j in 0..i { nodes[i] != nodes[j] or (j == 0 and i == last) }
    }
    and every i in 1..last {
      places[nodes[i]].depth >= max(places[a].depth, places[b].depth)
    }
    and (last > 1 or is_left_out(parts, places, chain.sources[0]))
}

proof fn turning_keeps_a_climb(parts: [Part], places: [Place], chain: Chain, a: Int, b: Int) {
  require is_climb(parts, places, chain, a, b)
  claim is_climb(parts, places, turned(chain), b, a)
  claim is_permutation(chain.sources, turned(chain).sources)
}

// The node above `a` is less deep than all that the chain has but `b`, so its source is new too.
proof fn a_step_up_keeps_a_climb(
  parts: [Part],
  places: [Place],
  chain: Chain,
  a: Int,
  b: Int,
  source: Int,
) {
  require is_forest(parts, places), is_climb(parts, places, chain, a, b)
  require a != b, places[a].depth >= places[b].depth, places[a].source == source
  claim is_climb(
    parts,
    places,
    Chain { nodes: chain.nodes + [far_end(parts, source, a)], sources: chain.sources + [source] },
    far_end(parts, source, a),
    b,
  )
}

proof fn a_climb_that_meets_is_a_loop(
  parts: [Part],
  places: [Place],
  chain: Chain,
  top: Int,
  named: [Int],
) {
  require is_climb(parts, places, chain, top, top), is_permutation(named, chain.sources)
  claim form_a_loop(parts, named)

  ring = Loop { sources: chain.sources, nodes: chain.nodes[..chain.sources.size] }
  prove is_loop(parts, ring) and has_no_repeats(ring.nodes)
}
