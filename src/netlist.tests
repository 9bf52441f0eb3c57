pub fn complaint(text: Str) -> Text {
  _ = parse(text) catch e {
    return match e {
      :no_parts => "no parts"
      :bad_line(number, message) => "{number}: {message}"
    }
  }

  "accepted"
}

test "resistors and sources are read, whatever their case, spacing and comments" {
  read =
    parse("* A divider\r\n\r\nV1 In 0 DC 12\r\n  r1\tin out 4.7k ; top\nI1 OUT Gnd 1m\n.op\n.END\n")
  expect read.node_names == ["0", "In", "out"]
  expect read.parts == [
    Part { name: "V1", pins: [1, 0], device: :voltage_source(12.0) },
    Part { name: "r1", pins: [1, 2], device: :resistor(4700.0) },
    Part { name: "I1", pins: [2, 0], device: :current_source(0.001) },
  ]
}

test "a line that isn't understood is refused by its number" {
  expect complaint("* nothing\n") == "no parts"
  expect complaint("\n\nR1 a") == "3: expected Rname NODE NODE OHMS"
  expect complaint("R1 a b") == "1: expected Rname NODE NODE OHMS"
  expect complaint("R1 a b 1 k") == "1: expected Rname NODE NODE OHMS"
  expect complaint("V1 a b AC 1") == "1: expected Vname PLUS MINUS VOLTS"
  expect complaint("R1 a b 0") == "1: a resistance has to be above zero, and 0 isn't"
  expect complaint("R1 a b -1k") == "1: a resistance has to be above zero, and -1k isn't"
  expect complaint("R1 a b 1M") == "1: 1M is ambiguous: write meg for mega, or m for milli"
  expect complaint("V1 a 0 1e-999") == "1: 1e-999 is too close to zero to work with"
  expect complaint("V1 a b 5A") == "1: 5A isn't a number such as 4.7kV or 1e-3"
  expect complaint("R1 a b 1\nr1 b 0 1") == "2: there's already a part called r1"
  expect complaint("My amplifier").starts_with("1: My: a part's name begins with R")
  expect complaint(".tran 1u 1m") == "1: .tran isn't a command that's supported"
  expect complaint(".op R1 a b 1") == "1: nothing may follow .op on its line"
  expect complaint("R1 a b 1\n.end\nR2 a b 1") == "3: only comments may follow .end"
}

fn first_device(text: Str) -> Device { parse(text).parts[0].device }

test "a diode's constants are optional" {
  expect first_device("D1 a k") == :diode(Diode { saturation_current: 1e-14, emission: 1.0 })
  expect first_device("D1 a k N = 1.8 is=2nA")
    == :diode(Diode { saturation_current: 2e-9, emission: 1.8 })
}

test "a constant that's unknown, repeated or out of range is refused" {
  expect complaint("D1 a k rs=1").starts_with("1: rs isn't one of this part's constants (is, n")
  expect complaint("D1 a k n=1 N=2") == "1: N is given twice"
  expect complaint("D1 a k is=0") == "1: is has to be above zero, and 0 isn't"
  expect complaint("D1 a k is=") == "1: expected NAME=VALUE at is"
  expect complaint("D1 a k n=1 extra") == "1: expected NAME=VALUE at extra"
  expect complaint("D1 a n=1").starts_with("1: expected Dname ANODE CATHODE")
}

test "a transistor has a polarity, and constants of its own" {
  expect first_device("Q1 c b e PNP bf=250 vaf=80V") == :transistor(Transistor {
    polarity: :pnp,
    saturation_current: 1e-14,
    forward_gain: 250.0,
    reverse_gain: 1.0,
    early_voltage: 80.0,
  })

  expect complaint("Q1 c b e").starts_with("1: expected Qname COLLECTOR BASE EMITTER")
  expect complaint("Q1 c b e npn n=2")
    .starts_with("1: n isn't one of this part's constants (is, bf")
}

test "a part takes its model's constants, apart from those that it gives itself" {
  models = "\n.MODEL Small NPN(IS=2f BF=300 pmax=0.5)\n.model led d is=1e-20 n=2"
  expect parse("Q1 c b e small bf=150" + models).parts
    == parse("Q1 c b e npn is=2f bf=150 pmax=0.5").parts
  expect parse("D1 a k LED pmax=1" + models).parts == parse("D1 a k is=1e-20 n=2 pmax=1").parts

  both = parse("Q1 c b e small pmax=2\nQ2 c b e small" + models).parts
  expect both.map(part => part.rating) == [2.0, 0.5]
}

test "a model that's missing, repeated or of the wrong kind is refused" {
  expect complaint("Q1 c b e bc547") == "1: there's no .model called bc547"
  expect complaint("D1 a k npn") == "1: npn isn't a model of a diode"
  expect complaint(".model a d\n.model A npn") == "2: there's already a model called A"
  expect complaint(".model a nmos") == "1: expected .model NAME D|NPN|PNP"
  expect complaint(".model a d (bf=1)") == "1: bf isn't one of this part's constants (is, n, pmax)"
  expect complaint("D1 a k m\n.end\n.model m d") == "3: only comments may follow .end"
}

test "a model's constants may be in parentheses, however they're spaced" {
  constants = each(" bf=3 br=2", "(bf=3 br=2)", " ( bf = 3 br=2 ) ; (small)", " (bf=3 br=2)")
  expect first_device("Q1 c b e x\n.model x npn{constants}")
    == first_device("Q1 c b e npn bf=3 br=2")
  expect first_device("D1 a k x\n.model x d ()") == first_device("D1 a k")
}

test "parentheses anywhere else in a model are refused" {
  misplaced = each(
    "x npn )) bf=(3",
    "x npn (bf=3",
    "x npn bf=3)",
    "x npn )bf=3(",
    "x npn ((bf=3))",
    "x npn (bf=3) br=2",
    "x npn (bf=3) (br=2)",
    "x npn bf(=)3",
    "(x) npn",
  )
  expect complaint(".model {misplaced}")
    == "1: a model may have one pair of parentheses, around all of its constants"
  expect complaint(each(".model (x npn)", ".model x (npn bf=3)", ".model x npn bf=3 (br=2)"))
    == "1: expected .model NAME D|NPN|PNP"
}

const sample = ".model m npn (bf=50)\nV1 a 0 dc 5\nR1 a b 4.7k pmax=1\nD1 b c n=2\nQ1 a c 0 m\n.end"

test "a damaged netlist is read, or refused by a line that it has" {
  at = each(0..sample.size)
  for stray in ["", " ", "=", "(", "\n", ";", ".", "é"] {
    for damaged in [sample[..at] + stray + sample[at + 1..], sample[..at] + stray] {
      verdict = complaint(damaged)
      if verdict.cut(':').0.to_int() is some(number) { expect 1 <= number <= damaged.lines().size }
    }
  }
}

// Every model here is used, and no constant is overridden or has its default value.
pub const strict_sample = """
  .model m pnp (is=2f bf=50 br=3 vaf=70 pmax=2)
  .model led d n=2 is=3p
  V1 a 0 -5.5 pmax=3
  I1 a b 15m
  R1 b c 4.7k pmax=1
  D1 b c led pmax=4
  Q1 a c 0 m
  Q2 c b a npn bf=25
  R2 a c 33 tol=2.5%
  Q3 c b a npn bfmin=40 bfmax=350
  .temp -15 35 85
  """

fn is_refused_or_different(edited: Str, line_number: Int) -> Bool {
  read = parse(edited) catch e {
    // A part that names a model is at fault too, once that model's name or family has changed.
    return e is :bad_line(number, message) and (number == line_number or message.contains("model"))
  }

  read != parse(strict_sample)
}

test "no stray word or sign is ignored, wherever it stands" {
  at = each(0..=strict_sample.size)
  (before, after) = (strict_sample[..at], strict_sample[at..])
  for stray in [
    "(", ")", "=", ",", "x", "7", "e-999", "é", " x ", " 7 ", " () ", " tc=1 ", " bf=9 ",
  ] {
    expect is_refused_or_different(before + stray + after, before.count("\n") + 1)
  }
}

test "every character counts, so none can be left out unnoticed" {
  at = each(0..strict_sample.size)
  (before, after) = (strict_sample[..at], strict_sample[at + 1..])

  // The space before a parenthesis is optional.
  if after.starts_with("(") { return }
  expect is_refused_or_different(before + after, before.count("\n") + 1)
}

test "an accented name is one node, however the accent was typed" {
  expect parse("R1 entr\u{e9}e 0 2k\nR2 entre\u{301}e 0 1k").node_names == ["0", "entr\u{e9}e"]
}

test "every spelling of a name means the same node, part or model" {
  spellings = ["\u{e9}\u{b5}", "e\u{301}\u{3bc}", "\u{c9}\u{3bc}", "E\u{301}\u{b5}"]
  (one, other) = (spellings[each(0..4)], spellings[each(0..4)])
  expect parse("R1 {one} {other} 1").parts[0].pins == [1, 1]
  expect complaint("R{one} a 0 1\nR{other} a 0 1") == "2: there's already a part called R{other}"
  expect complaint(".model {one} d\nD1 a 0 {other}") == "accepted"
  expect complaint(".model {one} d\n.model {other} d").starts_with("2: there's already a model")
}

// What other simulators multiply a number by. They go by the start of its suffix.
fn spice_scale(suffix: Str) -> F64 {
  scales = [
    ("meg", 1e6),
    ("mil", 25.4e-6),
    ("a", 1e-18),
    ("f", 1e-15),
    ("p", 1e-12),
    ("n", 1e-9),
    ("u", 1e-6),
    ("m", 1e-3),
    ("k", 1e3),
    ("g", 1e9),
    ("t", 1e12),
  ]
  scales.first_where(((start, _)) => suffix.starts_with(start))?.1 else 1.0
}

test "a lower-case suffix means what it does in other simulators, or is refused" {
  // The # stands for a number, in each place that one can go.
  template = each(
    "R1 a 0 #",
    "V1 a 0 #",
    "I1 a 0 #",
    "I1 a 0 dc -#",
    "R1 a 0 1 pmax=#",
    "R1 a 0 1 tol=#%",
    "D1 a 0 is=#",
    "D1 a 0 n=#",
    "Q1 c b 0 npn is=#",
    "Q1 c b 0 npn bf=#",
    "Q1 c b 0 npn bfmin=#",
    "Q1 c b 0 npn bfmax=#",
    "Q1 c b 0 npn br=#",
    "Q1 c b 0 npn vaf=#",
    ".model m d is=#\nD1 a 0 m",
    ".model m pnp (is=#)\nQ1 c b 0 m",
  )
  letters = "abcdefghijklmnopqrstuvwxyz".chars.map(letter => "{letter}")
  for start in letters + ["meg", "mil"] {
    for end in letters + ["", "A", "ohm"] {
      read = parse(template.replace("#", "1{start}{end}")) catch _ { continue }
      expect read == parse(template.replace("#", "{spice_scale(start + end)}"))
    }
  }
}

test "the temperature may be set anywhere, and is 27 otherwise" {
  (diode, transistor) = ("D1 a k n=2\n", "Q1 c b e m\n.model m pnp\n")
  expect parse(diode + ".TEMP 85\n" + transistor) == parse(".temp +8.5e1\n" + diode + transistor)
  expect parse(diode + transistor + ".temp 85") == parse(".temp 85\n" + diode + transistor)
  expect parse(diode + transistor + ".temp 27") == parse(diode + transistor)
  expect first_device(diode + ".temp 85") != first_device(diode)
}

test "a temperature is a plain number from -100 to 200" {
  expect complaint("R1 a 0 1\n.temp {each("-100", "0", "200")}") == "accepted"

  word = each("-100.001", "200.001", "85C", "0.1k", "300m", "5%", "nan", "inf", "1e", "-", "1,5")
  expect complaint("R1 a 0 1\n.temp {word}")
    == "2: a temperature is a plain number from -100 to 200, and {word} isn't"
}

test "a .temp line that's empty, repeated or after the end is refused" {
  expect complaint(each(".temp", ".temp 0 70", ".temp = 27")).starts_with("1: expected .temp ")
  expect complaint(".temp 27\nR1 a 0 1\n.temp 27") == "3: there's already a .temp line"
  expect complaint("R1 a 0 1\n.end\n.temp 27") == "3: only comments may follow .end"
}

test "three temperatures have to rise, and the middle one is nominal" {
  expect first_device("D1 a k\n.temp -100 85 200") == first_device("D1 a k\n.temp 85")
  expect complaint(".temp {each("27 27 70", "0 70 70", "70 27 0", "0 70 27", "-0 0 1")}")
    == "1: each temperature has to be above the last"
  expect complaint(".temp {each("-101 0 1", "0 1 201", "0 1C 2")}")
    .starts_with("1: a temperature is")
  expect complaint(".temp 0 1 2 3") == "1: expected .temp CELSIUS, or .temp LOW NOMINAL HIGH"
}

test "a tolerance is a percentage above 0 and below 100" {
  part = each("R1", "V1", "I1")
  expect complaint("{part} a 0 1 TOL = {each("0.001%", "99.999%")}") == "accepted"

  for word in ["5", "0.05", "0%", "-5%", "100%", "1k%", "%", "5%%", "%5", "5V%", "nan%"] {
    expect complaint("\n{part} a 0 1 tol={word}")
      == "2: tol has to be a percentage above 0% and below 100%, and {word} isn't"
  }
}

test "only resistors and sources have a tolerance, and only transistors a low and a high gain" {
  line = each(
    "D1 a k tol=5%",
    "Q1 c b e npn tol=5%",
    ".model m npn tol=5%",
    "R1 a 0 1 bfmin=1",
    "D1 a k bfmax=1",
    ".model m d bfmin=1",
  )
  expect complaint(line).contains(" isn't one of this part's constants")
  expect complaint(each("R1 a 0 5%", "R1 a 0 1 pmax=5%")).starts_with("1: 5% isn't a number")
}

test "gains that are out of order after a part's overrides are refused on its line" {
  model = ".model m npn bf=200 bfmin=100 bfmax=400\n"
  expect complaint(model + "Q1 c b e m bf=50")
    == "2: bfmin can't be above bf, but they're 100 and 50"
  expect complaint(model + "Q1 c b e m bfmax=199")
    == "2: bfmax can't be below bf, but they're 199 and 200"
  expect complaint(".model m npn bfmin=101\n\nQ1 c b e m").starts_with("3: bfmin can't be above")
  expect complaint(".model m npn bfmin=0\nQ1 c b e m").starts_with("1: bfmin has to be above zero")

  expect complaint(model + "Q1 c b e m bf={each(100, 400)}") == "accepted"
  expect complaint(".model m npn bfmin=150\nQ1 c b e {each("m bf=200", "npn")}") == "accepted"
}

test "a capacitor is the same part, whatever its size and however that's written" {
  size = each("10u", "10uF", "2.2mf", "1e-3", "4.7µF", "1F", "1f", "100fF", "3e-308", "1e308")
  expect parse("c1 a b {size} pmax=1m").parts
    == [Part { name: "c1", pins: [1, 2], device: :capacitor, rating: 1e-3 }]
}

test "a capacitor needs one size above zero, in its own unit, and takes only a rating" {
  expect complaint("\nC1 a {each("", "b", "b pmax=1", "b DC 1u", "b 10u 16V")}")
    == "2: expected Cname NODE NODE FARADS"
  for size in ["0", "-1uF", "0F"] {
    expect complaint("C1 a b {size}") == "1: a capacitance has to be above zero, and {size} isn't"
  }

  for size in ["10uH", "10uV", "F", "1uFF", "4u7", "1e999"] {
    expect complaint("C1 a b {size}").starts_with("1: {size} isn't a number")
  }

  expect complaint("C1 a b 1MF").starts_with("1: 1MF is ambiguous")
  expect complaint("C1 a b 1u tol=20%") == "1: tol isn't one of this part's constants (pmax)"
  expect complaint("C1 a b 1u ic=1") == "1: ic isn't one of this part's constants (pmax)"
}

test "an inductor is the same part, whatever its size and however that's written" {
  size = each("100u", "4.7mH", "1h", "1e-3", "10µH", "1f", "1fH", "3e-308", "1e308")
  expect parse("l1 a b {size} pmax=1m").parts
    == [Part { name: "l1", pins: [1, 2], device: :inductor, rating: 1e-3 }]
}

test "an inductor needs one size above zero, in its own unit, and takes only a rating" {
  expect complaint("\nL1 a {each("", "b", "b pmax=1", "b DC 1m", "b 1m 2A")}")
    == "2: expected Lname NODE NODE HENRIES"
  for size in ["0", "-1mH", "0H"] {
    expect complaint("L1 a b {size}") == "1: an inductance has to be above zero, and {size} isn't"
  }

  for size in ["10uF", "1ohm", "H", "1mHH", "1mHz", "1e999"] {
    expect complaint("L1 a b {size}").starts_with("1: {size} isn't a number")
  }

  expect complaint("L1 a b 1MH").starts_with("1: 1MH is ambiguous")
  expect complaint("L1 a b 1m tol=20%") == "1: tol isn't one of this part's constants (pmax)"
}
