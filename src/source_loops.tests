import ./netlist

fn loop_names(text: Str) -> Text? {
  read = netlist.parse(text)
  (try find(read)).map(at => read.parts[at].name).join(" ")
}

test "sources in series, or with a resistor between them, are no loop" {
  expect loop_names("V1 a 0 1\nV2 b a 1\nV3 c 0 1\nR1 b c 1\nI1 a 0 1") is none
}

test "a shorted source is a loop, and so are two in parallel that agree" {
  expect loop_names("V1 0 gnd 0") == "V1"
  expect loop_names("V1 a 0 5\nV2 a 0 5") == "V1 V2"
}

test "a source that only leads to a loop isn't named" {
  expect loop_names("Vlead a 0 1\nV1 a b 1\nVspur b x 1\nV2 c b 1\nV3 c a 1") == "V1 V2 V3"
}

type SmallNode = Int where 0 <= it < 6

test "the sources that are named make one ring, with none to spare" (
  ends: List<(SmallNode, SmallNode)>,
) {
  parts = List.filled_by(ends.size, i => Part {
    name: "V{i}",
    pins: [ends[i].0, ends[i].1],
    device: :voltage_source(1.0),
  })

  var unused = find(Circuit { node_names: List.filled(6, "n"), parts }) else return

  // Walking from one source to the next uses them all, and visits no node twice.
  (start, second) = ends[unused.remove(0)]
  var node = second, visited = Set<Int>()
  while node != start {
    expect visited.add(node)
    next = unused.find_where(at => ends[at].0 == node or ends[at].1 == node)
      else panic("the ring is open")
    (a, b) = ends[unused.remove(next)]
    node = if a == node { b } else { a }
  }

  expect unused.is_empty()
}
