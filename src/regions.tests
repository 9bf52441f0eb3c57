import ./circuit { Polarity }
import ./netlist
import ./wide { Wide }

// The region at these voltages above the emitter, which is the same for a PNP's mirror image.
fn region_at(base: F64, collector: F64, constants: Str = "") -> Region? {
  region_of(reading_at(each(Polarity.all), base, collector, constants))
}

fn reading_at(polarity: Polarity, base: F64, collector: F64, constants: Str) -> Reading {
  sign = if polarity == :npn { 1.0 } else { -1.0 }
  part = netlist.parse("Q1 c b 0 {polarity.name} {constants}").parts[0]
  devices.measure(part, [wide.zero, Wide(sign * collector), Wide(sign * base)], 0.0)
}

test "each of the four regions" {
  expect region_at(0.0, 5.0) == :cutoff
  expect region_at(0.65, 5.0) == :active
  expect region_at(0.7, 0.1) == :saturation
  expect region_at(-4.35, -5.0) == :reverse_active
}

test "a transistor with no supply is cut off, and one wired as a diode is active" {
  expect region_at(0.0, 0.0) == :cutoff
  expect region_at(0.65, 0.65) == :active
}

test "silicon turns on near 0.42 V, and germanium much sooner" {
  expect region_at(0.41, 5.0) == :cutoff
  expect region_at(0.42, 5.0) == :active
  expect region_at(0.65, 0.24) == :active
  expect region_at(0.65, 0.23) == :saturation
  expect region_at(0.2, 5.0, "is=100n") == :active
}

test "at low currents, saturation begins below a Vce of about 179 mV" {
  base = each(0.42, 0.5, 0.58)
  expect region_at(base, 0.178) == :saturation
  expect region_at(base, 0.179) == :active
}

test "the collector's share doesn't count while the emitter's junction is off" {
  expect region_at(0.41, each(0.05, 0.0)) == :cutoff
  expect region_at(0.41, -0.05) == :reverse_active
}

const model = Transistor {
  polarity: :npn,
  saturation_current: 1e-14,
  forward_gain: 100.0,
  reverse_gain: 1.0,
  early_voltage: F64.infinity(),
}

expect classify(model, 100e-9, 100e-9) == :saturation

type ForwardGain = Int where 20 <= it <= 500
type ReverseTenths = Int where 1 <= it <= 100

test "a transistor that's called active has most of its gain" (bf: ForwardGain, br: ReverseTenths) {
  polarity = each(Polarity.all)
  for base in 400..800 by 20 {
    for collector in 0..400 by 10 {
      reading = reading_at(polarity, F64(base) / 1e3, F64(collector) / 1e3, "bf={bf} br={br}e-1")
      gain = reading.pins[circuit.collector].current / reading.pins[circuit.base].current
      if region_of(reading) == :active { expect gain >= 0.8 * F64(bf) }
    }
  }
}

test "without forward bias on its collector, no transistor is saturated, whatever its constants" {
  (bf, br) = (each("3e-308", "1", "1.7e308"), each("3e-308", "1", "1.7e308"))
  constants = "bf={bf} br={br} is={each("1e-30", "1e-14", "1")}"
  base = each(0.0, 0.42, 0.7, 2.0)
  expect region_at(base, base + each(0.0, 1e-15, 0.1, 1e3), constants) is some(:cutoff | :active)
}
