fn parsed(text: Str) -> Number { Number.parse(text) else panic("{text} is a number") }

test "a number is read in each way that it can be written" {
  expect parsed("12").text() == "12"
  expect parsed("100").text() == "100"
  expect parsed("+010.50").text() == "10.5"
  expect parsed("-.05").text() == "-0.05"
  expect parsed("5.").text() == "5"
  expect parsed("-0.0").text() == "0"
  expect parsed("1.25E+01").text() == "12.5"
  expect parsed("1.5e3").text() == "1500"
  expect parsed("-25e-4").text() == "-0.0025"
  expect parsed("10.100000000000000000000001").text() == "10.100000000000000000000001"
}

test "a text that isn't just a decimal number is refused" {
  text =
    each("", "-", ".", "+-1", "-+1", ".-1", "1.2.3", "1,5", "1 5", "5mm", "e5", "1e", "NaN", "inf")
  expect Number.parse(text) is none
}

test "a number is read up to the limits on its exponent and its digits" {
  expect parsed("1e999").text() == "1" + "0".repeat(999)
  expect parsed("1e-999").places == 999
  expect Number.parse(each("1e1000", "1e-1000", "1e-9223372036854775808")) is none
  expect parsed("7".repeat(5000)).text() == "7".repeat(5000)
  expect Number.parse("7".repeat(5001)) is none
}

test "sums are exact, and quotients are rounded" {
  expect parsed("0.1").add(parsed("0.2")).text() == "0.3"
  expect parsed("1e2").add(parsed("-0.001")).text() == "99.999"
  expect parsed("-2").div(3, 2).text() == "-0.67"
}

type Divisor = Int where 1 <= it <= 1000

test "an exact quotient has the right value, and one form however it was reached" (
  units: Int,
  places: u8,
  divisor: Divisor,
  factor: Divisor,
) {
  number = Number { units: big.Integer.from_int(units), places }
  quotient = number.div_exact(divisor)
  expect quotient.numerator.mul(power_of_ten(places)).mul_int(divisor)
    == number.units.mul(quotient.denominator)

  multiple = Number { units: number.units.mul_int(100 * factor), places: number.places + 2 }
  expect multiple.div_exact(divisor * factor) == quotient
}

test "a number's text reads back as the same value" (units: Int, places: u8) {
  number = Number { units: big.Integer.from_int(units), places }
  expect parsed(number.text()).units_at(places) == number.units
}

type Exponent = Int where -12 <= it <= 12
type Places = Int where 0 <= it <= 12

test "the sign, the point and the exponent work together" (
  units: i32,
  places: Places,
  exponent: Exponent,
) {
  digits = Int(units).abs().zero_pad(places)
  point = digits.size - places
  sign = if units < 0 { "-" } else { each("", "+") }
  number = parsed("{sign}{digits[..point]}.{digits[point..]}{each("e", "E")}{exponent}")
  expect number.units_at(24)
    == big.Integer.parse_decimal("{units}" + "0".repeat(24 - places + exponent))
}
