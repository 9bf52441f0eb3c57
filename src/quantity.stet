// Reads and writes numbers as engineers do, such as 4.7k and 12.5 mA.

import printf

// `floor` is the smallest amount worth printing. Anything less is rounding noise.
pub table Unit | symbol: Str | floor: F64 {
  volts        | "V"         | 1e-12
  amps         | "A"         | 1e-15
  ohms         | "ohm"       | 1e-15
  farads       | "F"         | 1e-15
  henries      | "H"         | 1e-15
  watts        | "W"         | 1e-15
  ratio        | ""          | 1e-15
}

pub type BadNumber = not_a_number | ambiguous_m | ambiguous_a | too_small

// SPICE's multipliers, in lower case, with their powers of ten.
table multiplier_power(multiplier: Str) -> Int? {
  "f"        => -15
  "p"        => -12
  "n"        => -9
  "u" or "µ" => -6
  "m"        => -3
  ""         => 0
  "k"        => 3
  "meg"      => 6
  "g"        => 9
  "t"        => 12
  else       => none
}

const prefixes: List<Text> = ["f", "p", "n", "u", "m", "", "k", "M", "G", "T"]
const lowest_prefix_power = -15
const decimal_characters = ascii_set("0123456789+-.eE")
const zero_characters = ascii_set("0+-.")

// Reads a decimal, then an optional multiplier, then optionally the unit's symbol. So a lone f is
// the symbol in a capacitance, and femto elsewhere.
pub fn parse(word: Str, unit: Unit) -> F64 {
  end = word.skip(0, decimal_characters)
  number = word[..end].to_float() else fail BadNumber.not_a_number

  // Other simulators read a as atto, and people may mean amps.
  if unit == :amps and word.get(end) is some('a') { fail BadNumber.ambiguous_a }

  suffix = word[end..].lower_ascii()
  power =
    multiplier_power(suffix.trim_suffix(unit.symbol.lower_ascii())) else fail BadNumber.not_a_number

  // SPICE reads M as milli, and people mean mega. A wrong guess would be off by a billion.
  if power == -3 and word[end] == 'M' { fail BadNumber.ambiguous_m }

  // Shifting the decimal digits rounds only once, so that 4.7k is exactly 4700.
  (digits, exponent) = number.decimal_digits() else fail BadNumber.not_a_number
  value = F64.from_decimal(digits, exponent + power)
  if not value.is_finite() { fail BadNumber.not_a_number }
  if is_written_as_zero(word) { return 0.0 }

  // Anything smaller has lost some or all of its digits.
  if min(number.abs(), value.abs()) < F64.smallest_normal() { fail BadNumber.too_small }
  value
}

// Whether the word has nothing after its decimal, such as a multiplier or a unit.
pub fn is_plain(word: Str) -> Bool { word.skip(0, decimal_characters) == word.size }

fn is_written_as_zero(word: Str) -> Bool {
  not (word.get(word.skip(0, zero_characters)) is some('1'..='9'))
}

// Writes six significant digits, with an SI prefix if there's one for the size.
pub fn format(value: F64, unit: Unit) -> Text {
  if value.abs() < unit.floor { return "0 {unit.symbol}" }

  // Rounding comes first, so that 999.9999 mV is written as 1.00000 V.
  scientific = printf.format_double(value.abs(), 'e', 5)
  sign = if value < 0.0 { "-" } else { "" }
  (mantissa, exponent) = scientific.cut('e')
  if exponent?.to_int() is some(power)
      and prefixes.get((power - lowest_prefix_power).floor_div(3)) is some(prefix) {
    digits = mantissa.replace(".", "")
    point = power.floor_mod(3) + 1
    return "{sign}{digits[..point]}.{digits[point..]} {prefix}{unit.symbol}"
  }

  "{sign}{scientific} {unit.symbol}"
}
