// Numbers of about 32 digits, each kept as the sum of two floats ("double-double").
//
// A circuit may put a milliohm shunt beside a junction that leaks a picosiemens. One float can't
// hold the sum of those conductances, or the voltage across the shunt as a difference of two nodes.

pub type Wide { high: F64, low: F64 }

pub const zero = Wide { high: 0.0, low: 0.0 }

pub fn Wide.new(value: F64) -> Wide { Wide { high: value, low: 0.0 } }

// The nearest float.
pub fn Wide.float(self) -> F64 { @high }

pub fn Wide.negated(self) -> Wide { Wide { high: -@high, low: -@low } }

pub fn Wide.plus(self, other: Wide) -> Wide {
  highs = exact_sum(@high, other.high)
  lows = exact_sum(@low, other.low)
  partial = exact_sum(highs.high, highs.low + lows.high)
  exact_sum(partial.high, partial.low + lows.low)
}

pub fn Wide.minus(self, other: Wide) -> Wide { @plus(other.negated()) }

pub fn Wide.times(self, other: Wide) -> Wide {
  product = @high * other.high
  rounding = @high.mul_add(other.high, -product)
  exact_sum(product, rounding + (@high * other.low + @low * other.high))
}

pub fn Wide.over(self, divisor: Wide) -> Wide {
  estimate = @high / divisor.high
  remainder = @minus(divisor.times(Wide(estimate)))
  exact_sum(estimate, remainder.high / divisor.high)
}

const ln_2 = Wide { high: 0.6931471805599453, low: 2.3190468138462996e-17 }

// The terms of e^x's series that matter for an x below 1/64 of `ln_2`, from 1/1! to 1/12!.
const inverse_factorials: List<Wide> = List.filled_by(12, i => inverse_factorial(i + 1))

fn inverse_factorial(n: Int) -> Wide {
  var inverse = Wide(1.0)
  for factor in 2..=n { inverse = inverse.over(Wide(F64(factor))) }
  inverse
}

// e to this power, less one. It isn't finite if it overflows.
pub fn Wide.expm1(self) -> Wide {
  if @high < -80.0 { return Wide(-1.0) }
  doublings = (@high / ln_2.high).round().to_int(-1024, 1024) else return Wide(@high.exp())

  // The series is quick for a 32nd of what's left, and five squarings make up for that.
  small = @minus(ln_2.times(Wide(F64(doublings)))).times(Wide(1.0 / 32.0))
  var excess = zero
  for _, coefficient in reverse inverse_factorials {
    excess = excess.plus(coefficient).times(small)
  }

  for _ in 0..5 { excess = excess.times(excess.plus(Wide(2.0))) }
  if doublings == 0 { return excess }

  power = excess.plus(Wide(1.0))
  Wide { high: power.high.ldexp(doublings), low: power.low.ldexp(doublings) }.minus(Wide(1.0))
}

// Knuth's two-sum: the rounded sum, and exactly what the rounding lost.
fn exact_sum(a: F64, b: F64) -> Wide {
  high = a + b
  from_b = high - a
  Wide { high, low: (a - (high - from_b)) + (b - from_b) }
}

test "a small addend survives beside a large one" {
  expect Wide(1e3).plus(Wide(1e-20)).minus(Wide(1e3)).float() == 1e-20
}

test "multiplying undoes dividing, to 30 digits" (a: i32, b: u32) {
  dividend = Wide(F64(a))
  divisor = Wide(F64(b) + 0.1)
  error = dividend.over(divisor).times(divisor).minus(dividend).float()
  expect error.abs() <= 1e-30 * F64(a).abs()
}

test "exponentials agree with 60-digit decimal arithmetic" {
  (power, high, low) = each(
    (1e-10, 1.00000000005e-10, 3.3900133221217734e-27),
    (0.25, 0.2840254166877415, -2.133257464457841e-17),
    (-0.34, -0.2882296772373903, -1.074958450001746e-17),
    (1.0, 1.7182818284590453, -7.747991575210629e-17),
    (-30.0, -0.9999999999999064, -1.557128749895031e-17),
    (25.5, 118716009131.16965, 3.7484041480402334e-06),
    (77.25, 3.542001387882855e33, -4.038032725309268e16),
    (700.0, 1.0142320547350045e304, 1.6666571920734673e287),
  )
  error = Wide(power).expm1().minus(Wide { high, low }).float()
  expect error.abs() <= 1e-31 * (1.0 + power.abs()) * high.abs()
}

test "adding powers multiplies their exponentials, to 28 digits" (a: u16, b: u16) {
  (first, second) = (Wide(F64(a)).over(Wide(700.0)), Wide(F64(b)).over(Wide(900.0)))
  one = Wide(1.0)
  product = first.expm1().plus(one).times(second.expm1().plus(one))
  error = first.plus(second).expm1().plus(one).minus(product).float()
  expect error.abs() <= 1e-28 * product.float()
}

test "an exponential that's out of range is -1, or isn't finite" {
  expect Wide(each(-81.0, -1e300, -F64.infinity())).expm1() == Wide(-1.0)
  expect not Wide(each(709.9, 1e300, F64.infinity(), F64.nan())).expm1().float().is_finite()
}
