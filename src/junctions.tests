import ./temperature

const thermal_voltage = temperature.standard_warmth.thermal_voltage
const silicon = Junction { anode: 0, cathode: 1, saturation_current: 1e-14, scale: thermal_voltage }

fn amps_at(volts: F64) -> F64 { silicon.current(Wide(volts)).float() }

test "a silicon junction passes a milliamp at 655 mV" {
  expect (amps_at(0.655118) - 1e-3).abs() < 1e-8
  expect amps_at(0.0) == 0.0
  expect amps_at(-100.0) == -1e-14
}

test "small steps and steps down are taken in full" {
  expect silicon.limit_step(0.0, 0.6) == 0.6
  expect silicon.limit_step(0.75, 0.78) == 0.78
  expect silicon.limit_step(0.8, -50.0) == -50.0
}

test "a large rise stops where the junction passes the predicted current" {
  predicted = amps_at(0.6) + silicon.slope(0.6) * (12.0 - 0.6)
  expect (amps_at(silicon.limit_step(0.6, 12.0)) / predicted - 1.0).abs() < 1e-9
}

test "a rise is never reversed or enlarged" (millivolts: i16, rise: u32) {
  previous = F64(millivolts) / 1e3
  proposed = previous + F64(rise) / 1e3
  expect previous <= silicon.limit_step(previous, proposed) <= proposed
}

test "a tangent is trusted until the slope of a forward bias has changed e-fold" {
  expect silicon.trusted_fraction(-3.0, each(-1e3, 0.0, 3.0)) == 1.0
  expect silicon.trusted_fraction(0.6, each(-0.02, 0.0, 0.02)) == 1.0
  expect silicon.trusted_fraction(0.6, each(-10.0, 10.0)) == thermal_voltage / 10.0
  expect silicon.trusted_fraction(-3.0, 10.0) == (3.0 + thermal_voltage) / 10.0
}

test "a current is right to a fifth of a femtoamp, however large it is" (step: u16) {
  junction = Junction { ..silicon, saturation_current: each(1e-25, 1e-14, 1e-6) }
  volts = Wide(F64(step)).over(Wide(4e4))
  exact = volts.over(Wide(thermal_voltage)).expm1().times(Wide(junction.saturation_current))
  expect junction.current(volts).minus(exact).float().abs() <= 0.2e-15
}
