// The p-n junction, which diodes and transistors are made of.

import ./wide { Wide }

// Every junction leaks this many siemens, like SPICE's GMIN. Without it, nothing would fix the
// voltage between two junctions that are both off.
pub const leakage = 1e-12

// `anode` and `cathode` are positions among a part's pins. The current grows e-fold for each
// `scale` volts between them. Only one part in `gain` of what a transistor's junction injects flows
// through the base.
pub data Junction { anode: Int, cathode: Int, saturation_current: F64, scale: F64, gain: F64 = 1.0 }

// Shockley's equation. It's in wide numbers because a saturated transistor's collector current is
// the small difference of what its two junctions inject.
pub fn Junction.current(self, volts: Wide) -> Wide {
  // A plain float is much quicker, and below 10 mA its rounding is well under the tolerance's 1 fA.
  // A gain below one magnifies that rounding.
  estimate = @saturation_current * (volts.float() / @scale).expm1()
  if estimate.abs() < 10e-3 * min(@gain, 1.0) { return Wide(estimate) }

  volts.over(Wide(@scale)).expm1().times(Wide(@saturation_current))
}

pub fn Junction.slope(self, volts: F64) -> F64 {
  @saturation_current * (volts / @scale).exp() / @scale
}

// Where to take the next tangent, when the last was at `previous` and led to `proposed`. A tangent
// badly overshoots an exponential, so a large rise is cut back to the voltage at which the junction
// passes the current that the tangent predicted.
pub fn Junction.limit_step(self, previous: F64, proposed: F64) -> F64 {
  // The curve bends most sharply here, and below it the current is too small to do harm.
  knee = @scale * (@scale / (2.0.sqrt() * @saturation_current)).ln()
  start = max(previous, 0.0)
  if proposed <= knee or proposed - start <= 2.0 * @scale { return proposed }
  start + @scale * ((proposed - start) / @scale).log1p()
}

// How much of a change in bias the tangent is good for, as a fraction of up to one. That's any
// amount of reverse bias, and `scale` volts of forward bias, whether it's gained or lost.
pub fn Junction.trusted_fraction(self, bias: F64, change: F64) -> F64 {
  if max(bias, bias + change) <= 0.0 { return 1.0 }
  min((max(-bias, 0.0) + @scale) / change.abs(), 1.0)
}
