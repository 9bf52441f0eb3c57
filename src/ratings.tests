import ./netlist
import ./solver

fn overloaded(text: Str) -> Text {
  overloads(solver.solve(netlist.parse(text)).point.readings).map(found => found.name).join(" ")
}

test "a part that's exactly at its rating isn't over it" {
  for tenths in 1..=200 {
    at_rating = "V1 a 0 {tenths}e-1\nR1 a 0 100 pmax={tenths * tenths}e-4"
    expect overloaded(at_rating) == ""
  }

  expect overloaded("V1 a 0 5.00001\nR1 a 0 100 pmax=250m") == "R1"
}

test "every kind of part can be overloaded, whichever way round it is" {
  expect overloaded("V1 a 0 -5\nR1 a 0 10 pmax=1\nR2 0 a 10 pmax=1\nR3 a 0 10\nR4 a 0 10 pmax=3")
    == "R1 R2"
  expect overloaded("I1 0 a 1\nD1 a 0 pmax=0.5") == "D1"
  expect overloaded("V1 c 0 20\nI1 0 b 1m\nQ1 c b 0 npn pmax=1.9") == "Q1"
  expect overloaded("V1 c 0 -20\nI1 b 0 1m\nQ1 c b 0 pnp pmax=1.9") == "Q1"
}

test "a transistor's base current heats it too" {
  expect overloaded("I1 0 b 1\nQ1 c b 0 npn pmax=0.5") == "Q1"
}

test "a source dissipates only the power that it takes in" {
  expect overloaded("V1 a 0 12 pmax=1\nR1 a b 1\nVbattery b 0 9 pmax=1") == "Vbattery"
}
