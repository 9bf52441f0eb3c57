// Exit code 1, for a netlist that can't be read, is badly wired, or has too many things that vary.

import server/scenarios { run_command }
import ../main { divider, refusal, with_tool }

test "a netlist that can't be read is refused" with scenarios {
  with_tool(() => {
    expect run_command("") == refusal("the netlist has no parts")
    expect run_command("", input: [0xff]) == refusal("the netlist isn't UTF-8 text")
    expect run_command("", input: divider + "R3 out")
      == refusal("line 4: expected Rname NODE NODE OHMS")
  })
}

test "a current that could be in amps or attoamps is refused" with scenarios {
  advice = "is ambiguous: write 1A for an amp, or 1e-18 for an attoamp"
  with_tool(() => {
    expect run_command("", input: "V1 p 0 5\nR1 p a 1k\nD1 a 0 is=100a\n")
      == refusal("line 3: 100a {advice}")
    expect run_command("", input: "I1 0 a 2a\nR1 a 0 1\n") == refusal("line 1: 2a {advice}")
  })
}

test "a tolerance without its percent sign is refused" with scenarios {
  with_tool(() => {
    expect run_command("", input: "V1 a 0 5\nR1 a 0 1k tol=5\n")
      == refusal("line 2: tol has to be a percentage above 0% and below 100%, and 5 isn't")
  })
}

test "a bad capacitor or inductor is refused by its line's number" with scenarios {
  filter = "V1 in 0 5\nL1 in a 1mH\nC1 a 0 10u\nR1 a 0 1k\n"
  with_tool(() => {
    expect run_command("", input: filter + "C2 a 0\n")
      == refusal("line 5: expected Cname NODE NODE FARADS")
    expect run_command("", input: "V1 in 0 5\nR1 in a 1k\nC1 a 0 10u\nL1 a 0 0\n")
      == refusal("line 4: an inductance has to be above zero, and 0 isn't")
    expect run_command("", input: filter + "C2 a 0 10uH\n")
      == refusal("line 5: 10uH isn't a number such as 4.7kF or 1e-3")
    expect run_command("", input: filter + "C2 a 0 10u tol=20%\n")
      == refusal("line 5: tol isn't one of this part's constants (pmax)")
  })
}

test "bad wiring is refused by name, and no voltage is printed" with scenarios {
  with_tool(() => {
    expect run_command("", input: divider + "I1 out Lost 1m")
      == refusal("no conducting path to ground from node Lost")
    expect run_command("", input: divider + "Va out in 1\nVb 0 out 1")
      == refusal("a loop of voltage sources: V1, Va, Vb")
    expect run_command("", input: "V1 a b 1\nV2 a b 1") == refusal(
      "no conducting path to ground from nodes a, b\nbias: a loop of voltage sources: V1, V2"
    )
  })
}

test "neither a capacitor nor a current source is a path to ground" with scenarios {
  input = """
    * The output has no load, and a current source is no path either
    V1 in 0 5
    R1 in a 1k
    R2 a 0 1k
    C1 a out 10u
    I1 a far 1m
    R3 far end 1k
    """
  with_tool(() => {
    expect run_command("", input: input)
      == refusal("no conducting path to ground from nodes out, far, end")
  })
}

test "a loop with an inductor in it is refused by name" with scenarios {
  (added, names) = each(
    ("L1 in 0 1m", "V1, L1"),
    ("L1 in out 1m\nL2 out 0 1m\nL3 out spur 1m", "V1, L1, L2"),
    ("L1 in out 1m\nL2 in out 2m", "L1, L2"),
    ("L1 out out 1m", "L1"),
    ("V2 x 0 0\nL1 x 0 1m", "V2, L1"),
  )
  with_tool(() => {
    expect run_command("", input: divider + added)
      == refusal("a loop of voltage sources or inductors: {names}")
  })
}

test "the parts that only lead to a loop aren't named" with scenarios {
  input = """
    * L3 and V2 only lead to the loop
    V1 in 0 12
    L1 in a 1mH
    R1 a 0 1k
    L3 a spur 1m
    V2 top spur 5
    R2 top 0 1k
    L2 a gnd 10uH
    """
  with_tool(() => {
    expect run_command("", input: input)
      == refusal("a loop of voltage sources or inductors: V1, L1, L2")
  })
}

fn sixteen_varying_parts() -> Text {
  var text = "V1 n0 0 10 tol=1%\n"
  for i in 1..15 { text.add("R{i} n{i - 1} n{i} 1k tol=1%\n") }
  text + "R15 n14 0 1k tol=1%\n"
}

test "over 16 things that vary are too many, whatever else is wrong" with scenarios {
  input = sixteen_varying_parts() + each(".temp 0 27 70\n", "Q1 n0 n1 0 npn bfmin=50\n")
  too_many = "too many things vary: 17, and the limit is 16"
  with_tool(() => {
    expect run_command("", input: input) == refusal(too_many)
    expect run_command("", input: input + "V2 a 0 100\nD1 a 0") == refusal(too_many)
    expect run_command("", input: input + "I1 0 lost 1m")
      == refusal("no conducting path to ground from node lost\nbias: {too_many}")
  })
}
