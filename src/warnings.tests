import ./netlist
import ./solver

fn warnings_for(text: Str) -> List<Text> {
  beyond_the_models(solver.solve(netlist.parse(text)).point.readings)
}

test "heavy but believable loads draw no warning" {
  expect warnings_for("I1 0 a 100\nD1 a 0\nV1 b 0 400\nD2 0 b").is_empty()
}

test "a junction that's straight across a supply is named" {
  expect warnings_for("V1 b 0 -1.2\nQ1 b b 0 pnp")
    == ["a junction of Q1 carries 1.40941 MA: is a series resistor missing?"]
}

test "a current that's forced backward through a diode is named" {
  expect warnings_for("I1 0 a 1m\nD1 0 a")
    == ["a junction of D1 is reverse-biased by 1.00000 GV: breakdown isn't modeled"]
}
