// Exact decimal numbers. Floats won't do, since 10.3 has to be exactly 10 + 3 × 0.1.
import big

// The value is `units` divided by 10 to the power `places`.
pub data Number { units: big.Integer, places: Size }

// The number's value times 10 to the power `places`, which is whole if it has no more places than
// that. Claims compare and add numbers this way.
pub spec fn Number.scaled(self, places: Int) -> Int {
  @units.value() * big.power(10, places - @places)
}

// Each further place multiplies a scaled number by ten.
pub proof fn rescale(number: Number, from: Int, to: Int) {
  require number.places <= from <= to
  claim number.scaled(to) == number.scaled(from) * big.power(10, to - from)

  big.exponents_add(10, from - number.places, to - from)
}

// This covers any float that a controller can print. Without a limit, a few bytes such as
// 1e9999999999 would take gigabytes.
const max_exponent = 999

// Reads a number such as 12, -0.5, .5 or 1.25E+01.
pub fn Number.parse(text: Str) -> Number? {
  lower = text.lower_ascii()
  (mantissa, exponent_text) = lower.cut('e')
  exponent = try (exponent_text else "0").to_int()
  if not (-max_exponent <= exponent <= max_exponent) { return none }

  is_negative = mantissa.starts_with("-")
  unsigned = mantissa.strip_prefix(if is_negative { "-" } else { "+" }) else mantissa
  (whole, after_point) = unsigned.cut('.')
  fraction = after_point else ""
  magnitude = try big.Nat.parse_decimal("{whole}{fraction}")
  units = big.Integer.from_sign_and_magnitude(is_negative, magnitude)

  places = fraction.size - exponent
  if places < 0 {
    return Number { units: units.mul(power_of_ten(-places)), places: 0 }
  }

  Number { units, places }
}

fn power_of_ten(exponent: Size) -> big.Integer { big.Integer.from_int(10).pow(exponent) }

// Returns the value as a whole number of units that have this many decimal places.
pub fn Number.units_at(self, places: Size) -> big.Integer {
  require places >= @places
  claim result.value() == @scaled(places)

  @units.mul(power_of_ten(places - @places))
}

pub fn Number.add(self, other: Number) -> Number {
  // Nothing is rounded.
  claim result.places == max(@places, other.places)
  claim every finer: Size {
    if finer >= result.places { result.scaled(finer) == @scaled(finer) + other.scaled(finer) }
  }

  places = max(@places, other.places)
  prove every finer: Size {
    if finer >= places {
      (@scaled(places) + other.scaled(places)) * big.power(10, finer - places)
        == @scaled(finer) + other.scaled(finer)
    }
  } by {
    rescale(self, places, finer)
    rescale(other, places, finer)
  }

  Number { units: @units_at(places).add(other.units_at(places)), places }
}

// Returns the quotient, rounded to `places`.
pub fn Number.div(self, divisor: Int, places: Size) -> Number {
  require divisor > 0 and places >= @places

  units = @units_at(places).div_rounded(big.Integer.from_int(divisor), :half_even)
    else panic("the divisor isn't zero")
  Number { units, places }
}

// A fraction in its lowest terms, so that `==` compares values.
pub data Fraction { numerator: big.Integer, denominator: big.Integer }

// Returns the quotient, with nothing rounded.
pub fn Number.div_exact(self, divisor: Int) -> Fraction {
  require divisor > 0

  denominator = power_of_ten(@places).mul_int(divisor)
  common = @units.magnitude.gcd(denominator.magnitude).to_integer()
  Fraction {
    numerator: without_factor(@units, common),
    denominator: without_factor(denominator, common),
  }
}

fn without_factor(number: big.Integer, factor: big.Integer) -> big.Integer {
  number.div_rem_truncated(factor)?.quotient else panic("a factor isn't zero")
}

// Returns the number with no exponent, and no zeros at the end of its fraction.
pub fn Number.text(self) -> Text {
  sign = if @units.negative { "-" } else { "" }
  digits = @units.magnitude.decimal().pad_start(@places + 1, '0')
  point = digits.size - @places
  if @places == 0 { return "{sign}{digits}" }
  "{sign}{digits[..point]}.{digits[point..]}".without_trailing_zeros()
}
