import ./netlist
import ./regions

fn voltage_at(name: Str, text: Str) -> F64 {
  read = netlist.parse(text)
  node = read.node_names.find(name) else panic("no such node")
  solve(read).point.voltages[node].float()
}

fn is_close(found: F64, expected: F64) -> Bool { (found - expected).abs() <= 1e-9 * expected.abs() }

test "a divider divides" {
  expect is_close(voltage_at("b", "V1 a 0 12\nR1 a b 2k\nR2 b 0 1k"), 4.0)
}

test "a current source drives its current into its second node" {
  expect is_close(voltage_at("a", "I1 0 a 2m\nR1 a 0 1k"), 2.0)
}

test "a voltage source needn't touch ground" {
  expect is_close(voltage_at("b", "V1 a b 9\nR1 a 0 2k\nR2 b 0 1k"), -3.0)
}

test "a picoamp balances in a microohm shunt at a kilovolt" {
  expect is_close(
    voltage_at("c", "V1 a 0 1k\nR1 a b 1000t\nR2 b c 1u\nR3 c a 1000t\nI1 c 0 1p"),
    500.0,
  )
}

test "both kinds of bad wiring are reported at once" {
  expect solve(netlist.parse("V1 a 0 1\nV2 a 0 2\nI1 a b 1")) fails BadWiring {
    floating: [2],
    source_loop: some([0, 1]),
  }
}

test "voltages that overflow are no answer" {
  expect solve(netlist.parse("I1 0 a 1e200\nR1 a 0 1e200")) fails NoBalance { .. }
}

// kT/q at 300.15 K, worked out by hand.
const thermal = 0.025864925786328753

test "a diode follows Shockley's equation" {
  found = voltage_at("a", "I1 0 a 1m\nD1 a 0 is=1n n=2")
  expect is_close(found, 2.0 * thermal * (1e-3 / 1e-9 + 1.0).ln())
}

test "a diode behind a resistor agrees with bisection" {
  supply = each(0.1, 0.7, 5.0, 1e4)
  ohms = each(0.01, 1e3, 1e9)
  var low = 0.0, high = 2.0
  for _ in 0..100 {
    middle = (low + high) / 2.0
    drawn = 1e-14 * ((middle / thermal).exp() - 1.0) + 1e-12 * middle
    if drawn > (supply - middle) / ohms { high = middle } else { low = middle }
  }

  expect is_close(voltage_at("b", "V1 a 0 {supply}\nR1 a b {ohms}\nD1 b 0"), low)
}

test "two equal diodes that are off share the voltage" {
  expect is_close(voltage_at("b", "V1 a 0 100\nD1 b a\nR1 b c 1m\nD2 0 c"), 50.0)
}

test "a transistor multiplies its base current by its gain" {
  npn = "V1 top 0 10\nI1 0 b 10u\nR1 top c 1k\nQ1 c b 0 npn bf=200"
  pnp = "V1 top 0 -10\nI1 b 0 10u\nR1 top c 1k\nQ1 c b 0 pnp bf=200"
  expect (voltage_at("c", npn) - 8.0).abs() < 1e-5
  expect is_close(voltage_at("c", pnp), -voltage_at("c", npn))
}

test "the Early effect raises the collector's current with its voltage" {
  stage = "V1 top 0 51\nVb b 0 0.6\nR1 top c 1k\nQ1 c b 0 npn vaf=50"

  // (51 - v) / 1k = injected * (1 + (v - 0.6) / 50), apart from the leakage.
  injected = 1e-14 * (0.6 / thermal).exp()
  expected = (51.0 - 1e3 * injected * (1.0 - 0.6 / 50.0)) / (1.0 + 1e3 * injected / 50.0)
  expect (voltage_at("c", stage) - expected).abs() < 1e-6
}

test "an open collector rests at the saturation voltage that the reverse gain sets" {
  found = voltage_at("c", "I1 0 b 1m\nQ1 c b 0 npn br=4")
  expect (found - thermal * (1.0 + 1.0 / 4.0).ln()).abs() < 1e-9
}

test "the supplies are ramped when a direct solution fails" {
  // Two transistors that feed each other's bases send Newton's method around in circles.
  latch = netlist.parse("""
    V1 top 0 12
    V2 bottom 0 -5
    R1 top a 18.1k
    D1 a b
    R2 b c 45.4k
    R3 b b1 15.5
    R4 c b2 6.09k
    Q1 c b1 top pnp bf=50 vaf=60
    Q2 a b2 bottom npn bf=50 vaf=60
    """)
  expect newton.solve(latch, Guess.all_zero(latch).voltages) is none

  solution = solve(latch)
  expect solution.method is :ramped(_)
  expect is_close(solution.point.voltages[1].float(), 12.0)
  expect is_close(solution.point.voltages[2].float(), -5.0)
}

test "a ramp that stops short is no answer" {
  // This diode's current overflows a float at about 18 V.
  _ = solve(netlist.parse("V1 a 0 100\nD1 a 0")) catch NoBalance(failure) {
    expect 0.17 < failure.reached < 0.19
    return
  }

  expect false
}

const snapping_latch = """
  R1 b cathode 559k
  R2 a cathode 2.45k
  R3 cathode 0 96.2
  R4 b b1 63.5
  R5 a b2 15.7k
  Q1 a b1 top pnp bf=50 vaf=60
  Q2 b b2 cathode npn bf=300
  """

test "a latch that snaps on partway up the ramp is followed to its new state" {
  // About one time in ten, Newton's method wanders across the snap by luck, which the last digit of
  // any number can change. So this tries supplies that are a microvolt apart.
  var settled = 0
  for microvolts in 0..10 {
    latch = netlist.parse("V1 top 0 5.00000{microvolts}\n{snapping_latch}")
    solution = solve(latch)
    if solution.method is :settled { settled += 1 }
    expect solution.point.readings.size == latch.parts.size
    expect solution.point.readings.filter_map(regions.region_of) == [:saturation, :saturation]
  }

  expect settled >= 5
}

test "a thyristor that breaks over is followed, though only its load limits its current" {
  thyristor = """
    V1 top 0 53.2
    R1 top anode 30.7
    R2 top n 0.91
    R3 n p 3.19k
    Q1 p n anode pnp is=3f bf=49 br=2 vaf=190
    Q2 n p 0 npn is=3f bf=352 br=2 vaf=52
    """
  expect 0.5 < voltage_at("anode", thyristor) < 2.0
}

test "two thyristors on one supply both turn on" {
  crowbars = """
    .model n npn is=230f bf=56 br=5.5 vaf=47
    .model p pnp is=58f bf=90 br=5.2 vaf=53
    V1 top 0 57
    R1 top a1 12
    R2 top g1 10k
    R3 g1 0 1k
    R4 a1 n1 310
    Q1 g1 n1 a1 p
    Q2 n1 g1 0 n
    R5 top a2 3k
    R6 top g2 6.3k
    R7 g2 0 120
    Q3 g2 n2 a2 p
    Q4 n2 g2 0 n
    """

  // Each rests here when it has the supply to itself.
  expect voltage_at("a1", crowbars).is_near(0.851346, 1e-6)
  expect voltage_at("a2", crowbars).is_near(0.710612, 1e-6)
}

test "an open collector balances, however hard the base is driven" {
  driven = "V1 e 0 30\nR1 b 0 0.0435\nQ1 c b e pnp bf=50 vaf=60"
  expect (30.0 - voltage_at("c", driven) - thermal * 2.0.ln()).abs() < 1e-3
  expect solve(netlist.parse(driven)).point.readings[2].pins[0].current.abs() <= 1e-15
}

test "a saturated collector passes its load's current, beside a base current of up to 2e19 A" {
  base_volts = each(0.8, 1.3, 1.4, 1.5, 2.0)
  driven = netlist.parse("VCC vcc 0 12\nVB b 0 {base_volts}\nRC vcc c 1k\nQ1 c b 0 npn")
  readings = solve(driven).point.readings
  expect readings[2].pins[0].current.is_near(11.982e-3, 1e-5)
  expect is_close(readings[3].pins[0].current, readings[2].pins[0].current)
}

test "an open collector balances, however low the reverse gain is" {
  (gain, milliamps) = (each("0.1", "0.01", "1e-4", "1e-6"), each(3, 30, 300, 900, 3000))
  driven = netlist.parse("I1 0 b {milliamps}m\nQ1 c b 0 npn is=1e-20 br={gain}")
  solution = solve(driven)
  expect solution.method is :direct
  expect solution.point.readings[1].pins[0].current.abs() <= 1e-15
}
