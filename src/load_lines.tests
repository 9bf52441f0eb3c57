import ./netlist
import ./quantity
import ./runs { run_of }
import ./solver

fn estimates_for(text: Str) -> List<Text> {
  surveyed = run_of(text).surveyed else panic("nothing varies")
  surveyed.estimates.map(found => "{found.name} {quantity.format(found.power, :watts)}")
}

test "the peak is the greatest product along the line" (ends: [i8; 4]) {
  [v0, i0, v1, i1] = ends.map(end => F64(end)) else panic("there are four")
  line = LoadLine { from: Point { volts: v0, amps: i0 }, to: Point { volts: v1, amps: i1 } }
  var greatest = v0 * i0
  for step in 1..=1000 {
    t = F64(step) / 1e3
    greatest = max(greatest, (v0 + t * (v1 - v0)) * (i0 + t * (i1 - i0)))
  }

  // The samples can miss the top by 255 × 255 / 2000².
  expect greatest - 1e-9 <= line.peak() <= greatest + 0.017
}

// Q1's power peaks at 36 mW, with a gain of 249.
fn stage(constants: Str) -> Text {
  "VCC vcc 0 12\nRB vcc b 470k\nRC vcc c 1k\nQ1 c b 0 npn {constants}\n"
}

test "only an estimate that's over a rating is given" {
  expect estimates_for(stage("bfmax=450 pmax=35.999m")) == ["Q1 36.0000 mW"]
  expect estimates_for(stage("bfmax=450 {each("pmax=36m", "")}")).is_empty()

  // The line ends before the peak, or begins after it.
  expect estimates_for(stage("{each("bfmax=120", "bf=400 bfmax=450")} pmax=30m")).is_empty()
}

test "there's no estimate for a transistor that's over its rating, nominally or at a corner" {
  expect estimates_for(stage("bf=200 bfmin=50 bfmax=450 pmax=30m")).is_empty()
  expect estimates_for(stage("bf=50 bfmax=350 pmax=30m")).is_empty()
}

test "estimates are in netlist order, and only of transistors" {
  others = "RX vcc x 100\nRY x 0 100 tol=50% pmax=361m\nRB0 vcc b0 470k\nRC0 vcc c0 1k\n"
  text = stage("bfmax=450 pmax=30m") + others + "Q0 c0 b0 0 npn bfmax=450 pmax=25m"
  expect estimates_for(text) == ["Q1 36.0000 mW", "Q0 36.0000 mW"]
}

// Takes Q1's Vce and Ic in the nominal circuit, and then at each corner.
fn line_through(points: [(F64, F64)]) -> LoadLine {
  solved = points.map(((volts, amps)) => {
    text = "Q1 c b 0 npn pmax=1\nV1 c 0 {volts}\nI1 0 b {amps / 100.0}"
    solver.solve(netlist.parse(text)).point
  })

  var lines = LoadLines.of(solved[0])
  for corner in solved[1..] { lines.take_in(corner) }
  lines.by_part[0]
}

test "a tie goes to the first, even if rounding would break it" {
  tied = each(9.0, 9.000000000000002)
  expect line_through([(9.0, 1e-3), (tied, 2e-3), (1.0, 5e-3)]).from.amps.is_near(1e-3, 1e-9)
  expect line_through([(1.0, 5e-3), (9.0, 2e-3), (tied, 1e-3)]).from.amps.is_near(2e-3, 1e-9)
  expect line_through([(9.0, 1e-3), (9.000001, 2e-3)]).from.amps.is_near(2e-3, 1e-9)
}

type Gain = Int where 20 <= it <= 600

test "a stage that overheats at any gain within its limits never looks safe" (
  gains: [Gain; 4],
  is_pnp: Bool,
) {
  [low, one, other, high] = gains.sorted() else panic("there are four")
  (volts, polarity) = if is_pnp { ("-12", "pnp") } else { ("12", "npn") }
  start = "VCC vcc 0 {volts}\nRB vcc b 470k\nRC vcc c 1k\nQ1 c b 0 {polarity}"
  for (nominal, actual) in [(one, other), (other, one)] {
    power = solver.solve(netlist.parse("{start} bf={actual}")).point.readings[3].power()

    // The estimate leaves out the base's 17 uW.
    run = run_of("{start} bf={nominal} bfmin={low} bfmax={high} pmax={power - 20e-6}")
    (point, surveyed) = (run.solution.point, run.surveyed else panic("the gain varies"))
    is_overloaded =
      ratings.overloads(point.readings).size > 0 or surveyed.findings.overloads[3] is not none
    expect surveyed.estimates.size == if is_overloaded { 0 } else { 1 }
  }
}
