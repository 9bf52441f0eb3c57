import ./netlist

// The right answer is 10 V at the top and 5 V in the middle, with 5 mA out of the source.
const divider = "V1 top 0 10\nR1 top middle 1k\nR2 middle 0 1k"

fn accepts(text: Str, voltages: [F64], source_current: F64) -> Bool {
  read = netlist.parse(text)
  var guess = Guess { ..Guess.all_zero(read), voltages: voltages.map(volts => Wide(volts)) }
  guess.source_currents[0] = Wide(source_current)
  accept(read, guess) is not none
}

test "the right answer is accepted" { expect accepts(divider, [0.0, 10.0, 5.0], -5e-3) }

test "a node that's out of balance is rejected" {
  expect not accepts(divider, [0.0, 10.0, 5.0000001], -5e-3)
  expect not accepts(divider, [0.0, 10.0, 5.0], each(5e-3, 0.0, -5.0000001e-3))
}

test "balanced currents aren't enough if a source or ground has the wrong voltage" {
  expect not accepts(divider, [0.0, 8.0, 4.0], -4e-3)
  expect not accepts(divider, [1.0, 11.0, 6.0], -5e-3)
}

test "infinities and NaNs never balance" {
  odd = each(F64.nan(), F64.infinity(), -F64.infinity())
  expect not accepts(divider, [0.0, 10.0, odd], -5e-3)
  expect not accepts(divider, [0.0, 10.0, 5.0], odd)
  expect not accepts("R1 a 0 1e-300", [0.0, 1e300], 0.0)
}

test "the tolerance is 1 fA plus a billionth" {
  expect accepts("R1 a 0 1", [0.0, 0.9e-15], 0.0)
  expect not accepts("R1 a 0 1", [0.0, 1.1e-15], 0.0)
  expect accepts("I1 0 a 1\nR1 a 0 1", [0.0, 1.0 + 0.9e-9], 0.0)
  expect not accepts("I1 0 a 1\nR1 a 0 1", [0.0, 1.0 + 1.1e-9], 0.0)
}

test "a huge current at a transistor's other pins excuses nothing at its collector" {
  read = netlist.parse("VB b 0 1.5\nRC c 0 1k\nQ1 c b 0 npn")

  // Here the collector passes next to nothing, so nothing feeds the 18 uA in RC.
  voltages: List<Wide> = [wide.zero, Wide(1.5), Wide(0.025864925786328753 * 2.0.ln())]
  pins = devices.measure(read.parts[2], voltages, 0.0).pins
  expect pins[0].current.abs() < 1e-12 * pins[1].current

  source_currents: List<Wide> = [Wide(-pins[1].current), wide.zero, wide.zero]
  expect accept(read, Guess { voltages, source_currents }) is none
}

test "an inductor may not have a voltage that would be printed" {
  shorted = "L1 a 0 1m\nI1 0 a 1"
  expect accepts(shorted, [0.0, 0.9e-12], 1.0)
  expect not accepts(shorted, [0.0, each(1e-12, -1e-12, 1.0, F64.nan())], 1.0)
  expect not accepts(shorted, [0.0, 0.0], each(0.0, -1.0, F64.infinity()))
}

test "rounding in an inductor's voltage gives it no power, however large its current" {
  read = netlist.parse("L1 a 0 1m")
  expect devices.measure(read.parts[0], [wide.zero, Wide(1e-13)], 1e15).power() == 0.0
}
