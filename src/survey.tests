// Checks what's printed of the corners against the slow way to find it, which is to edit the
// netlist for each corner, run each by itself, and compare the reports.

import random
import ./netlist
import ./printed_tables { amount, cell, printed_table }
import ./runs { report_of }
import ./sketches { log_between }

// A netlist's line, and the lines to put in its place for the nominal circuit, and for its low and
// its high if it varies.
data Line { name: Text, listed: Text, nominal: Text, ends: List<Text> = [] }

// Ratings are drawn from between `watts`.
type Drawing { rng: random.Rng, lines: List<Line> = [], watts: (F64, F64) = (1e-4, 0.1) }

// Up to five things vary, which keeps a run short.
fn Drawing.may_vary(edit self) -> Bool {
  @lines.count(line => line.ends.size > 0) < 4 and @rng.chance(0.4)
}

// Returns the part's name, and the start of its line.
fn Drawing.start(edit self, letter: Str, pins: [Int]) -> (Text, Text) {
  name = "{letter}{@lines.size}"
  (name, "{name} {pins.map(pin => "{pin}").join(" ")}")
}

fn Drawing.rating(edit self) -> Text { "pmax={log_between(edit @rng, @watts.0, @watts.1)}" }

fn Drawing.linear(edit self, letter: Str, pins: [Int], value: F64) {
  (name, start) = @start(letter, pins)
  rating = @rating()
  nominal = "{start} {value} {rating}"
  if not @may_vary() { return @lines.push(Line { name, listed: nominal, nominal }) }

  percent = log_between(edit @rng, 0.5, 90.0)
  factors: List<F64> = [1.0 - percent / 100.0, 1.0 + percent / 100.0]
  ends = factors.map(factor => "{start} {value * factor} {rating}")
  @lines.push(Line { name, listed: "{nominal} tol={percent}%", nominal, ends })
}

fn Drawing.diode(edit self, pins: [Int]) {
  (name, start) = @start("D", pins)
  nominal = "{start} n={log_between(edit @rng, 1.0, 2.0)} {@rating()}"
  @lines.push(Line { name, listed: nominal, nominal })
}

fn Drawing.transistor(edit self, polarity: Str, pins: [Int]) {
  (name, start) = @start("Q", pins)
  common = "{start} {polarity} {@rating()}"
  nominal = "{common} bf=100"
  if not @may_vary() { return @lines.push(Line { name, listed: nominal, nominal }) }

  (low, high) = (log_between(edit @rng, 10.0, 100.0), log_between(edit @rng, 100.0, 900.0))
  ends: List<Text> = ["{common} bf={low}", "{common} bf={high}"]
  @lines.push(Line { name, listed: "{nominal} bfmin={low} bfmax={high}", nominal, ends })
}

// Two stages on a supply of either sign, which may be coupled as a flip-flop, a diode that may
// be overdriven, and a transistor whose emitter junction may break down.
fn random_lines(seed: u64) -> List<Line> {
  var drawing = Drawing { rng: random.new(seed) }
  (sign, polarity) = if drawing.rng.chance(0.5) { (1.0, "npn") } else { (-1.0, "pnp") }
  drawing.linear("V", [1, 0], sign * log_between(edit drawing.rng, 0.5, 20.0))

  is_coupled = drawing.rng.chance(0.5)
  (load, feed) =
    (log_between(edit drawing.rng, 500.0, 2e3), log_between(edit drawing.rng, 50e3, 200e3))
  for (c, b, other) in [(2, 3, 4), (4, 5, 2)] {
    drawing.linear("R", [1, c], load)
    drawing.linear("R", [if is_coupled { other } else { 1 }, b], feed)
    drawing.transistor(polarity, [c, b, 0])
  }

  if drawing.rng.chance(0.3) {
    drawing.linear("I", [3, 2], log_between(edit drawing.rng, 1e-6, 1e-4))
  }

  drawing.linear(
    "V",
    [6, 0],
    if drawing.rng.chance(0.5) {
      log_between(edit drawing.rng, 0.5, 1.5)
    } else {
      -log_between(edit drawing.rng, 700.0, 1100.0)
    },
  )
  drawing.diode([6, 0])
  drawing.linear("V", [7, 0], sign * log_between(edit drawing.rng, 4.0, 5.5))
  drawing.transistor(polarity, [0, 0, 7])

  (low, middle, high) =
    (drawing.rng.between(-100, 0), drawing.rng.between(10, 90), drawing.rng.between(100, 200))
  drawing.lines.push(Line {
    name: "temperature",
    listed: ".temp {low} {middle} {high}",
    nominal: ".temp {middle}",
    ends: [".temp {low}", ".temp {high}"],
  })

  drawing.lines
}

// One stage, whose transistor is rated near the most that its load lets it take.
fn random_hot_stage(seed: u64) -> List<Line> {
  var drawing = Drawing { rng: random.new(seed) }
  (sign, polarity) = if drawing.rng.chance(0.5) { (1.0, "npn") } else { (-1.0, "pnp") }
  (volts, load) =
    (log_between(edit drawing.rng, 5.0, 30.0), log_between(edit drawing.rng, 500.0, 2e3))
  most = volts * volts / (4.0 * load)
  drawing.watts = (0.85 * most, 1.05 * most)
  drawing.transistor(polarity, [2, 3, 0])
  drawing.linear("V", [1, 0], sign * volts)
  drawing.linear("R", [1, 2], load)
  drawing.linear("R", [1, 3], load * log_between(edit drawing.rng, 100.0, 600.0))
  drawing.lines.push(Line {
    name: "temperature",
    listed: ".temp 0 27 70",
    nominal: ".temp 27",
    ends: [".temp 0", ".temp 70"],
  })

  drawing.lines
}

// Each corner's name and netlist, in order.
fn edited_netlists(lines: [Line]) -> List<(Text, Text)> {
  var all: List<(Text, Text)> = [("", "")]
  for line in lines {
    var longer = List<(Text, Text)>()
    for (name, text) in all {
      if line.ends is [low, high] {
        longer.push(("{name}, {line.name} low", "{text}{low}\n"))
        longer.push(("{name}, {line.name} high", "{text}{high}\n"))
      } else {
        longer.push((name, "{text}{line.nominal}\n"))
      }
    }

    all = longer
  }

  all.map(((name, text)) => ("{name.trim_prefix(", ")}", text))
}

// Each of `columns` has where a value is in a report's row, and whether its highest is wanted.
fn check_table(printed: Str, reports: [Text], title: Str, columns: [(Int, Bool)]) {
  tables = reports.map(text => printed_table(text, title))
  found = printed_table(printed, title)
  expect found.keys() == tables[0].keys()
  for name, row in found {
    expect row.size == 2 * columns.size
    for i, (at, is_highest) in columns {
      amounts = tables.map(rows => amount(rows[name], at))
      expect amount(row, 2 * i) == if is_highest { amounts.max() } else { amounts.min() }
    }
  }
}

fn warning_that_starts(printed: Str, start: Str) -> Str? {
  printed.lines()
    .first_where(line => line.starts_with("Warning: {start}"))
    ?.trim_prefix("Warning: ")
}

// `runs` has each corner's name and report.
fn expected_findings(lines: [Line], nominal: Str, runs: [(Text, Text)]) -> List<Text> {
  var expected = List<Text>()
  for name, row in printed_table(nominal, "Transistor") {
    var seen = Set.of([row[0]])
    for (corner, printed) in runs {
      region = printed_table(printed, "Transistor")[name][0]
      if seen.add(region) { expected.push("At {corner}: {name}'s region is {region}") }
    }
  }

  for line in lines {
    var highest = 0.0, worst = List<Text>()
    for (corner, printed) in runs {
      overloads = printed_table(printed, "Over its rating")
      row = overloads.get(line.name) else continue
      if amount(row, 0) <= highest { continue }
      highest = amount(row, 0)
      worst = [
        "At {corner}: {line.name} dissipates {cell(row, 0)}, over its rating of {cell(row, 2)}",
      ]
    }

    expected.append(worst)
  }

  junctions = lines.map(line => "a junction of {line.name} ")
  emitters = lines.map(line => "the emitter junction of {line.name} ")
  for start in junctions + emitters + ["this balance is unstable"] {
    if warning_that_starts(nominal, start) is not none { continue }
    for (corner, printed) in runs {
      warning = warning_that_starts(printed, start) else continue
      expected.push("At {corner}: {warning}")
      break
    }
  }

  expected
}

// Walks along each transistor's line in small steps. `netlists` begins with the nominal one.
fn check_estimates(printed: [Text], netlists: [Text]) {
  runs = netlists.map(text => solver.solve(netlist.parse(text)).point.readings)
  var expected = List<(Text, F64, F64)>()
  for at, reading in runs[0] {
    rating = reading.part.rating else panic("every part is rated")
    if reading.pins.size < 3 or runs.any(run => run[at].power() > rating) { continue }

    points = runs.map(run => (run[at].voltage(0, 2), run[at].pins[0].current))
    (from, to) = (first_largest(points, point => point.0), first_largest(points, point => point.1))
    var peak = from.0 * from.1
    for step in 1..=2000 {
      t = F64(step) / 2e3
      peak = max(peak, (from.0 + t * (to.0 - from.0)) * (from.1 + t * (to.1 - from.1)))
    }

    if peak > rating { expected.push((reading.part.name, peak, rating)) }
  }

  expect printed.size == expected.size
  for i, (name, peak, rating) in expected {
    words = printed[i].replace(",", "").words().map(word => "{word}")
    expect printed[i].starts_with("Between corners: {name} may dissipate ")
    expect amount(words, 5).is_near(peak, 1e-5 * peak)
    expect amount(words, 11).is_near(rating, 1e-5 * rating)
  }
}

fn first_largest(points: [(F64, F64)], value: fn((F64, F64)) -> F64) -> (F64, F64) {
  largest = points.map(point => value(point).abs()).max() else panic("there's a nominal point")
  points.first_where(point => value(point).abs() >= largest * (1.0 - 1e-12))
    else panic("one of them is the largest")
}

// Returns the findings.
fn check_corners(lines: [Line]) -> List<Text> {
  nominal_netlist = lines.map(line => line.nominal).join("\n")
  nominal = report_of(nominal_netlist)
  runs = edited_netlists(lines).map(((name, text)) => (name, report_of(text)))

  whole = report_of(lines.map(line => line.listed).join("\n"))
  printed = whole.strip_prefix("{nominal}\nOver the nominal circuit and {runs.size} corners:\n\n")
    else panic("the nominal report doesn't come first")

  reports = [nominal] + runs.map(run => run.1)
  check_table(printed, reports, "Node", [(0, false), (0, true)])
  check_table(printed, reports, "Part", [(2, false), (2, true), (4, true)])
  check_table(printed, reports, "Transistor", [
    (3, false),
    (3, true),
    (7, false),
    (7, true),
    (11, true),
  ])

  findings = printed.split_text("\n\n").list()[3..].join("\n").lines().map(line => "{line}")
  expected = expected_findings(lines, nominal, runs)
  expect findings.first_items(expected.size) == expected
  netlists = [nominal_netlist] + edited_netlists(lines).map(corner => corner.1)
  check_estimates(findings[expected.size..], netlists)
  findings
}

test "the corners' report agrees with running each corner's netlist by itself" (seed: u64) {
  set_time_limit(120s)
  _ = check_corners(random_lines(seed))
}

test "a stage's estimate agrees with walking along its line, and many stages get one" {
  set_time_limit(120s)
  found = List.filled_by(200, seed => check_corners(random_hot_stage(u64(seed))))
  expect found.count(lines => lines.any(line => line.starts_with("Between corners: "))) >= 20
}

// If hardly any did, a kind of finding could break unnoticed.
test "the drawn circuits have every kind of finding" {
  set_time_limit(120s)
  found = List.filled_by(40, seed => check_corners(random_lines(u64(seed))).join("\n"))
  for words in [
    "saturation", "active", "cutoff", "dissipates", "carries", "reverse-biased", "emitter",
    "unstable",
  ] {
    expect found.any(text => text.contains(words))
  }
}
