// Numbers of about 32 digits, each kept as the sum of two floats ("double-double").
//
// A circuit may put a milliohm shunt beside a junction that leaks a picosiemens. One float can't
// hold the sum of those conductances, or the voltage across the shunt as a difference of two nodes.

pub type Wide { high: F64, low: F64 }

pub const zero = Wide { high: 0.0, low: 0.0 }

pub fn Wide.new(value: F64) -> Wide { Wide { high: value, low: 0.0 } }

// The nearest float.
pub fn Wide.float(self) -> F64 { @high }

pub fn Wide.negated(self) -> Wide { Wide { high: -@high, low: -@low } }

pub fn Wide.plus(self, other: Wide) -> Wide {
  highs = exact_sum(@high, other.high)
  lows = exact_sum(@low, other.low)
  partial = exact_sum(highs.high, highs.low + lows.high)
  exact_sum(partial.high, partial.low + lows.low)
}

pub fn Wide.minus(self, other: Wide) -> Wide { @plus(other.negated()) }

pub fn Wide.times(self, other: Wide) -> Wide {
  product = @high * other.high
  rounding = @high.mul_add(other.high, -product)
  exact_sum(product, rounding + (@high * other.low + @low * other.high))
}

pub fn Wide.over(self, divisor: Wide) -> Wide {
  estimate = @high / divisor.high
  remainder = @minus(divisor.times(Wide(estimate)))
  exact_sum(estimate, remainder.high / divisor.high)
}

// Knuth's two-sum: the rounded sum, and exactly what the rounding lost.
fn exact_sum(a: F64, b: F64) -> Wide {
  high = a + b
  from_b = high - a
  Wide { high, low: (a - (high - from_b)) + (b - from_b) }
}

test "a small addend survives beside a large one" {
  expect Wide(1e3).plus(Wide(1e-20)).minus(Wide(1e3)).float() == 1e-20
}

test "multiplying undoes dividing, to 30 digits" (a: i32, b: u32) {
  dividend = Wide(F64(a))
  divisor = Wide(F64(b) + 0.1)
  error = dividend.over(divisor).times(divisor).minus(dividend).float()
  expect error.abs() <= 1e-30 * F64(a).abs()
}
