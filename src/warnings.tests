import ./netlist
import ./samples { flip_flop }
import ./solver

fn warnings_for(text: Str) -> List<Text> {
  read = netlist.parse(text)
  about(read, solver.solve(read).point)
}

test "heavy but believable loads draw no warning" {
  expect warnings_for("I1 0 a 100\nD1 a 0\nV1 b 0 400\nD2 0 b").is_empty()
}

test "a junction that's straight across a supply is named" {
  expect warnings_for("V1 b 0 -1.2\nQ1 b b 0 pnp")
    == ["a junction of Q1 carries 1.40941 MA: is a series resistor missing?"]
}

test "a current that's forced backward through a diode is named" {
  expect warnings_for("I1 0 a 1m\nD1 0 a")
    == ["a junction of D1 is reverse-biased by 1.00000 GV: breakdown isn't modeled"]
}

fn breakdown_of(name: Str, volts: Str) -> Text {
  "the emitter junction of {name} is reverse-biased by {volts}: breakdown isn't modeled"
}

test "an emitter junction may be reverse-biased by 5 V and no more, wherever its emitter is" {
  (polarity, sign) = each(("npn", ""), ("pnp", "-"))
  for tenths in 0..=200 {
    stage = "VB b 0 {sign}{tenths}e-1\nRB b 0 1k\nQ1 e b e {polarity}\nVE e 0 {sign}{tenths + 50}"
    expect warnings_for("{stage}e-1").is_empty()
    expect warnings_for("{stage}.0001e-1") == [breakdown_of("Q1", "5.00001 V")]
  }
}

test "a diode or a collector junction may be reverse-biased by far more" {
  expect warnings_for("V1 a 0 999\nD1 0 a\nQ1 a 0 0 npn\nQ2 0 a a pnp").is_empty()
}

test "emitter warnings come between those of junctions and of instability, and hide none" {
  held_off = "\nV2 a 0 2k\nQ4 0 0 a npn\nQ3 0 a 0 pnp\nD1 0 a"
  too_far = "is reverse-biased by 2.00000 kV: breakdown isn't modeled"
  expect warnings_for(flip_flop("10k") + held_off) == [
    "a junction of Q4 {too_far}",
    "a junction of Q3 {too_far}",
    "a junction of D1 {too_far}",
    breakdown_of("Q4", "2.00000 kV"),
    breakdown_of("Q3", "2.00000 kV"),
    "this balance is unstable: positive feedback would tip the circuit into another state",
  ]
}

test "a flip-flop's midpoint is unstable, unless its loop gain is below one" {
  has_spare = each(false, true)
  spare_source = if has_spare { "\nV2 spare 0 1" } else { "" }
  lone: List<Str> = if has_spare { ["only V2 is connected to node spare"] } else { [] }
  expect warnings_for(flip_flop("90k") + spare_source).map(text => text.cut(':').0)
    == lone + ["this balance is unstable"]
  expect warnings_for(flip_flop("110k") + spare_source).map(text => text.cut(':').0) == lone
}

test "a flip-flop that has been tipped is stable" {
  expect warnings_for(flip_flop("10k") + "\nR5 b1 0 100").is_empty()
}

test "two flip-flops at their midpoints don't hide each other" {
  second = """
    R5 top c3 1k
    R6 top c4 1k
    R7 c3 b4 10k
    R8 c4 b3 10k
    Q3 c3 b3 0 npn
    Q4 c4 b4 0 npn
    """
  coupling = each("", "C1 c1 b3 1u", "C1 c1 b3 1u\nC2 c4 b2 1u\nC3 c1 0 1u")
  expect warnings_for("{flip_flop("10k")}\n{second}\n{coupling}").map(text => text.cut(':').0)
    == ["this balance is unstable"]
}

test "an inductor doesn't change whether a balance is stable" {
  supply = each("L1 raw top 1m", "L1 raw mid 1m\nL2 top mid 1m", "R0 raw mid 1\nL1 mid top 1m")
  for (feedback, count) in [("90k", 1), ("110k", 0)] {
    expect warnings_for(flip_flop(feedback).replace("V1 top 0 5", "V1 raw 0 5\n{supply}")).size
      == count
  }
}

type Rail = top | stacked | choked

// If `has_meter`, there's a source of 0 V in the stage, which touches no rail.
data Stage { is_bistable: Bool, rail: Rail, has_meter: Bool }
type Stages = List<Stage> where it.size <= 6

fn stage_lines(number: Int, stage: Stage) -> Text {
  feedback = if stage.is_bistable { "10k" } else { "200k" }
  var lines = ""
  for (side, other) in [("a{number}", "b{number}"), ("b{number}", "a{number}")] {
    lines.add("Rc{side} {stage.rail.name} c{side} 1k\nRb{side} c{other} b{side} {feedback}\n")
    if stage.has_meter and side < other {
      lines.add("V{side} c{side} m{side} 0\nQ{side} m{side} b{side} 0 npn\n")
    } else {
      lines.add("Q{side} c{side} b{side} 0 npn\n")
    }
  }

  lines
}

test "stages that share only supplies get a warning exactly if one is unstable" (stages: Stages) {
  var text = "V1 top 0 5\nV2 stacked top 4\nR1 stacked 0 1k\nL1 top choked 1m\nC1 choked 0 1u\n"
  for number, stage in stages { text.add(stage_lines(number, stage)) }
  expect warnings_for(text).size == if stages.any(stage => stage.is_bistable) { 1 } else { 0 }
}
