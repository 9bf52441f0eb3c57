// What temperature does to a junction. Temperatures are in °C.

// SPICE's nominal temperature, which is the one that a part's constants are given for.
pub const standard = 27.0

const absolute_zero = -273.15

// Silicon's, in electronvolts.
const band_gap = 1.11

// `thermal_voltage` is kT/q, and `saturation_factor` multiplies the saturation current.
pub data Warmth { thermal_voltage: F64, saturation_factor: F64 }

pub const standard_warmth: Warmth = Warmth(standard, 1.0)

// `emission` is the junction's emission coefficient.
pub fn Warmth.new(celsius: F64, emission: F64) -> Warmth {
  kelvin = celsius - absolute_zero
  ratio = kelvin / (standard - absolute_zero)
  thermal_voltage = 1.380649e-23 * kelvin / 1.602176634e-19
  growth = ratio.powi(3) * ((ratio - 1.0) * band_gap / thermal_voltage).exp()
  Warmth { thermal_voltage, saturation_factor: growth.pow(1.0 / emission) }
}

test "at 27 °C, a junction has exactly the constants that were given" {
  expect Warmth(27.0, each(3e-308, 1.0, 1.8, 1e308))
    == Warmth { thermal_voltage: 1.380649e-23 * 300.15 / 1.602176634e-19, saturation_factor: 1.0 }
}

test "the factor agrees with 40-digit decimal arithmetic" {
  (celsius, emission, factor) = each(
    (-100.0, 1.0, 4.1018198703359404e-15),
    (0.0, 2.0, 0.10409933972906406),
    (85.0, 1.8, 63.78201340447385),
    (200.0, 1.0, 25563933.154015),
  )
  expect Warmth(celsius, emission).saturation_factor.is_near(factor, 1e-13 * factor)
}
