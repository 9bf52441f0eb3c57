// Why a search from ground finds exactly the nodes that have a path to it.

part of grounding

// Each node is ground, or is joined to one that was found before it.
spec fn is_search_order(parts: [Part], found: [Int]) -> Bool {
  every at, node in found {
    node == ground or any earlier in 0..at { are_joined(parts, found[earlier], node) }
  }
}

// The search began at ground, and no part leads out of what it found.
spec fn is_closed(parts: [Part], found: [Int]) -> Bool {
  found.has(ground) and every a in found {
    every b: Int {
      if are_joined(parts, a, b) { found.has(b) }
    }
  }
}

proof fn search_finds_exactly_the_paths(parts: [Part], found: [Int], node: Int) {
  require is_search_order(parts, found), is_closed(parts, found)
  claim found.has(node) == has_path_to_ground(parts, node)

  // No path can leave a closed set, and each node in it can be traced back to ground.
  if found.find(node) is some(at) { prove is_path(parts, route_to(parts, found, at), node) }
}

spec fn route_to(parts: [Part], found: [Int], at: Int) -> Route {
  require 0 <= at < found.size, is_search_order(parts, found)
  decreases at
  claim is_path(parts, result, found[at])

  earlier = found[..at].find_where(node => are_joined(parts, node, found[at]))
    else return Route { nodes: [ground] }
  Route { nodes: route_to(parts, found, earlier).nodes + [found[at]] }
}
