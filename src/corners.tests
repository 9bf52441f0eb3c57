import ./netlist

fn names(text: Str) -> List<Text> {
  read = netlist.parse(text)
  List.filled_by(count(read), corner => name(read, corner))
}

// Whether the corners are exactly the circuits that these netlists give, in order.
fn has_corners(text: Str, expected: [Str]) -> Bool {
  read = netlist.parse(text)
  List.filled_by(count(read), corner => circuit_at(read, corner))
    == expected.map(edited => netlist.parse(edited))
}

test "corners are counted through in netlist order, with the temperature last" {
  expect names(".temp 0 27 70\nRc a 0 1k tol=5%\nR2 a 0 1k\nq1 a a 0 npn bfmax=200") == [
    "Rc low, q1 low, temperature low",
    "Rc low, q1 low, temperature high",
    "Rc low, q1 high, temperature low",
    "Rc low, q1 high, temperature high",
    "Rc high, q1 low, temperature low",
    "Rc high, q1 low, temperature high",
    "Rc high, q1 high, temperature low",
    "Rc high, q1 high, temperature high",
  ]
}

test "a circuit in which nothing varies has no corners" {
  expect names(".temp 85\nR1 a 0 1k\n.model unused npn bfmin=50").is_empty()
}

test "a part varies even if its low and high are equal" {
  expect names("V1 a 0 0 tol=5%") == ["V1 low", "V1 high"]
  expect names("Q1 c b e npn {each("bfmin", "bfmax")}=100") == ["Q1 low", "Q1 high"]
}

test "low is nearer to zero, even for a negative value" {
  expect has_corners("R1 a 0 8 tol=25% pmax=1", ["R1 a 0 6 pmax=1", "R1 a 0 10 pmax=1"])
  expect has_corners("V1 a 0 -8 tol=25%", ["V1 a 0 -6", "V1 a 0 -10"])
  expect has_corners("I1 a 0 dc -8 tol=12.5%", ["I1 a 0 -7", "I1 a 0 -9"])
}

test "transistors that share a model vary separately, and a missing limit is the part's own bf" {
  expect has_corners("Q1 c b e m\nQ2 c b e m bf=80 bfmin=70\n.model m pnp bfmin=50", [
    "Q1 c b e pnp bf=50\nQ2 c b e pnp bf=70",
    "Q1 c b e pnp bf=50\nQ2 c b e pnp bf=80",
    "Q1 c b e pnp bf=100\nQ2 c b e pnp bf=70",
    "Q1 c b e pnp bf=100\nQ2 c b e pnp bf=80",
  ])
}

test "a corner's temperature replaces the nominal one, in every junction" {
  expect has_corners("D1 b e n=2\nQ1 c b e npn bfmax=300\n.temp -20 40 85", [
    "D1 b e n=2\nQ1 c b e npn\n.temp -20",
    "D1 b e n=2\nQ1 c b e npn\n.temp 85",
    "D1 b e n=2\nQ1 c b e npn bf=300\n.temp -20",
    "D1 b e n=2\nQ1 c b e npn bf=300\n.temp 85",
  ])
}
