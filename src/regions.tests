import ./netlist
import ./wide { Wide }

// The region at these voltages above the emitter, which is the same for a PNP's mirror image.
fn region_at(base: F64, collector: F64, constants: Str = "") -> Region? {
  (polarity, sign) = each(("npn", 1.0), ("pnp", -1.0))
  part = netlist.parse("Q1 c b 0 {polarity} {constants}").parts[0]
  region_of(devices.measure(part, [wide.zero, Wide(sign * collector), Wide(sign * base)], 0.0))
}

test "each of the four regions" {
  expect region_at(0.0, 5.0) == :cutoff
  expect region_at(0.65, 5.0) == :active
  expect region_at(0.7, 0.1) == :saturation
  expect region_at(-4.35, -5.0) == :reverse_active
}

test "a transistor with no supply is cut off, and one wired as a diode is active" {
  expect region_at(0.0, 0.0) == :cutoff
  expect region_at(0.65, 0.65) == :active
}

test "silicon turns on near 0.42 V, and germanium much sooner" {
  expect region_at(0.41, 5.0) == :cutoff
  expect region_at(0.42, 5.0) == :active
  expect region_at(0.65, 0.24) == :active
  expect region_at(0.65, 0.23) == :saturation
  expect region_at(0.2, 5.0, "is=100n") == :active
}

expect classify(100e-9, 100e-9) == :saturation
