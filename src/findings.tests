import ./runs { report_of }
import ./samples { flip_flop }

// The report's lines of findings.
fn found_in(text: Str) -> List<Text> {
  report_of(text).lines().filter(line => line.starts_with("At ")).map(line => "{line}")
}

test "one transistor's regions are in corner order, and the transistors in netlist order" {
  stages = """
    V1 top 0 5
    R1 top c1 1k
    Q1 c1 b1 0 npn
    R2 top c2 1k
    Q2 c2 b2 0 npn
    V2 top b2 4.4 tol=5%
    V3 b1 0 0.6 tol=40%
    """
  expect found_in(stages) == [
    "At V2 low, V3 low: Q1's region is cutoff",
    "At V2 low, V3 high: Q1's region is saturation",
    "At V2 low, V3 low: Q2's region is saturation",
    "At V2 high, V3 low: Q2's region is cutoff",
  ]
}

test "an overload names the corner with the highest power, even if it's over nominally too" {
  expect found_in("V1 a 0 10 tol=10%\nR1 a 0 100 tol=10% pmax=0.5")
    == ["At V1 high, R1 low: R1 dissipates 1.34444 W, over its rating of 500.000 mW"]
}

test "of the corners whose powers print alike, the first is named" {
  expect found_in("V1 a 0 10 tol=1e-5%\nR1 a 0 50 pmax=1")
    == ["At V1 low: R1 dissipates 2.00000 W, over its rating of 1.00000 W"]
}

test "a corner that's within the rating isn't named, though its power prints alike" {
  expect found_in("V1 a 0 10 tol=1e-5%\nR1 a 0 50 pmax=2")
    == ["At V1 high: R1 dissipates 2.00000 W, over its rating of 2.00000 W"]
}

test "a part that only reaches its rating at a corner isn't over it" {
  expect found_in("V1 a 0 10 tol=10%\nR1 a 0 100 pmax=1.21").is_empty()
}

test "a junction warning is skipped only for a part that has one nominally" {
  expect found_in("V1 a 0 1.1k tol=5%\nD1 0 a\nV2 b 0 990 tol=5%\nD2 0 b") == [
    "At V1 low, V2 high: a junction of D2 is reverse-biased by 1.03950 kV: breakdown isn't modeled",
  ]
}

test "an emitter warning is skipped only for a transistor that has one nominally" {
  // Nominally, Q1 has only an emitter warning, and Q2 has only one for its collector's junction.
  stages = "V1 a 0 990 tol=5%\nV2 b 0 4.9 tol=5%\nV3 c 0 2k\nQ2 c 0 b npn\nQ1 0 0 a npn"
  expect found_in(stages).map(line => line.trim_suffix(": breakdown isn't modeled")) == [
    "At V1 high, V2 low: a junction of Q1 is reverse-biased by 1.03950 kV",
    "At V1 low, V2 high: the emitter junction of Q2 is reverse-biased by 5.14500 V",
  ]
}

test "instability comes last, unless the nominal circuit is unstable too" {
  // A base's own resistance falls in the cold, which is enough to tip the first flip-flop.
  rest = "\nV2 a 0 990 tol=5%\nD1 0 a\n.temp -100 150 200"
  reversed = "At V2 high, temperature low: a junction of D1 is reverse-biased by 1.03950 kV: "
    + "breakdown isn't modeled"
  unstable = "At V2 low, temperature low: this balance is unstable: "
    + "positive feedback would tip the circuit into another state"
  expect found_in(flip_flop("98k") + rest) == [reversed, unstable]
  expect found_in(flip_flop(each("50k", "110k")) + rest) == [reversed]
}
