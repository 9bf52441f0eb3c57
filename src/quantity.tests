test "multipliers and units are read exactly" {
  expect parse("4.7k", :ohms) == 4700.0
  expect parse("4.7KOhm", :ohms) == 4700.0
  expect parse("2.2MEG", :ohms) == 2.2e6
  expect parse("-12V", :volts) == -12.0
  expect parse(".5", :volts) == 0.5
  expect parse("250mW", :watts) == 0.25
  expect parse("10uA", :amps) == 1e-5
  expect parse("10µA", :amps) == 1e-5
  expect parse("6.7f", :amps) == 6.7e-15
  expect parse("1E-14", :amps) == 1e-14
  expect parse("1e3k", :ratio) == 1e6
}

test "what isn't a number of the right unit is refused" {
  word = each("", "k", "4k7", "1,5", "1.2.3", "5A", "1e", "nan", "inf", "1e999", "1e308k", "1kk")
  expect parse(word, :volts) fails :not_a_number
}

test "a number that would be rounded to zero, or lose digits, is refused" {
  word = each("1e-999", "-0.001e-999", "1e-99999999999999999999", "1e-300f", "1.2345e-322t")
  expect parse(word, :volts) fails :too_small
  expect parse("0.{"0".repeat(400)}1", :volts) fails :too_small
}

test "zero is zero however it's written, and the smallest numbers are kept" {
  expect parse(each("0", "-0.0", "+.0mV", "00e-999", "0e5k"), :volts) == 0.0
  expect parse("3e-308", :volts) == 3e-308
  expect parse("3e-293f", :volts) == 3e-308
}

test "a capital M is refused, since it could be milli or mega" {
  expect parse(each("1M", "1Mohm"), :ohms) fails :ambiguous_m
}

test "a lower-case a straight after a current's number is refused, as it could be amps or atto" {
  word = each("100a", "-2.5a", "2.a", "0a", "1e-14a", "100aA")
  expect parse(word, :amps) fails :ambiguous_a
  expect parse(word, each(Unit.volts, :ohms, :watts, :ratio)) fails :not_a_number
  expect parse(each("2ma", "2mA", "2e-3A"), :amps) == 2e-3
}

test "six digits are written, with a prefix" {
  expect format(12.0, :volts) == "12.0000 V"
  expect format(-0.00123456789, :amps) == "-1.23457 mA"
  expect format(0.9999999, :volts) == "1.00000 V"
  expect format(0.25, :watts) == "250.000 mW"
  expect format(1e-15, :amps) == "1.00000 fA"
  expect format(2e15, :amps) == "2.00000e+15 A"
  expect format(each(0.0, -0.0, -1e-14), :volts) == "0 V"
}

test "what's written reads back to six digits" (digits: i32, shift: u8) {
  value = F64.from_decimal(digits, Int(shift % 40) - 15)
  written = format(value, :amps).replace(" ", "").replace("M", "meg")
  expect (parse(written, :amps) - value).abs() <= 5.1e-6 * value.abs()
}
