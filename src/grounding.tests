import ./netlist

fn floating_names(text: Str) -> Text {
  read = netlist.parse(text)
  floating_nodes(read).map(node => read.node_names[node]).join(" ")
}

test "resistors and voltage sources lead to ground, in any order" {
  expect floating_names("R2 c b 1k\nV1 b a 1\nR1 a 0 1k") == ""
}

test "an island is named in full" {
  expect floating_names("R1 a 0 1k\nV1 x y 1\nR2 y z 1k") == "x y z"
}

test "a current source is no path to ground" {
  expect floating_names("V1 a 0 1\nI1 a b 1m\nR1 b c 1k\nI2 c 0 1m") == "b c"
}

test "every node floats if nothing touches ground" {
  expect floating_names("V1 a b 1\nR1 a b 1k\nR2 c c 1k") == "a b c"
}

test "junctions lead to ground, whichever way they point" {
  expect floating_names("D1 0 a\nD2 b a\nQ1 b c d npn\nQ2 x y z pnp") == "x y z"
}

test "a capacitor is no path to ground" {
  expect floating_names("V1 a 0 1\nC1 a mid 1u\nC2 mid 0 1u\nC3 a out 1u") == "mid out"
  expect floating_names("V1 a 0 1\nC1 a out 1u\nR1 out 0 1meg") == ""
}

test "an inductor leads to ground" {
  expect floating_names("I1 0 a 1m\nL1 a b 1m\nL2 0 b 1m\nL3 x y 1m") == "x y"
}
