// Real numbers, as the compiler holds them: whole multiples of 10^-200, called grains.
//
// Every number that a user writes is exact in grains, and so is every step of a fixed-point value.
// So the analysis needs no floats, and where it has to round, it rounds in the safe direction.
import big { Integer }

pub const places = 200

pub const zero: Integer = Integer.from_int(0)

// The number 1, in grains.
pub const one: Integer = Integer.from_int(10).pow(places)

// No value may be larger than this, which stops a few powers from using up the memory.
pub const max_exponent = 100
pub const largest: Integer = Integer.from_int(10).pow(places + max_exponent)

pub fn is_at_most(a: Integer, b: Integer) -> Bool {
  claim result == (a.value() <= b.value())

  a.compare(b) <= 0
}

pub fn lesser(a: Integer, b: Integer) -> Integer {
  claim result.value() == min(a.value(), b.value())

  if is_at_most(a, b) { a } else { b }
}

pub fn greater(a: Integer, b: Integer) -> Integer {
  claim result.value() == max(a.value(), b.value())

  if is_at_most(a, b) { b } else { a }
}

pub fn divide(dividend: Integer, divisor: Integer, rounding: Round) -> Integer {
  claim if divisor.value() > 0 {
    big.is_rounded_quotient(result.value(), dividend.value(), divisor.value(), rounding)
  }

  dividend.div_rounded(divisor, rounding) else panic("callers rule out a divisor of zero")
}

fn power_of_ten(exponent: Size) -> Integer { Integer.from_int(10).pow(exponent) }

pub table LiteralError | message: Str {
  malformed            | "isn't a number"
  too_precise          | "has more than 200 decimal places"
  too_large            | "is larger than 1e100"
}

// Reads a number with no sign, such as 12, 0.35 or 1.5e-3, and returns it in grains.
pub fn parse(text: Str) -> Integer {
  lowered = text.lower_ascii()
  (mantissa, exponent_text) = lowered.cut('e')
  (whole, fraction_text) = mantissa.cut('.')
  fraction = fraction_text else "0"
  written_exponent = Integer.parse_decimal(exponent_text else "0") else fail LiteralError.malformed
  if not is_digits(whole) or not is_digits(fraction) { fail LiteralError.malformed }

  all_digits = "{whole}{fraction}"
  significant = all_digits.trim_chars("0")
  if significant.is_empty() { return zero }

  // The number is `significant` grains, followed by this many zeros.
  trailing_zeros = all_digits.size - all_digits.skip(0, "0") - significant.size
  zeros = written_exponent.add_int(places + trailing_zeros - fraction.size)
  if zeros.negative { fail LiteralError.too_precise }

  count = zeros.to_int() else fail LiteralError.too_large
  if count > places + max_exponent + 1 - significant.size { fail LiteralError.too_large }
  digits = Integer.parse_decimal(significant) else panic("these are at most 301 digits")
  grains = digits.mul(power_of_ten(count))
  if not is_at_most(grains, largest) { fail LiteralError.too_large }
  grains
}

fn is_digits(text: Str) -> Bool {
  not text.is_empty() and text.bytes.all(byte => byte.is_digit())
}

// Keeps only the first `digits` significant digits.
fn shorten(grains: Integer, digits: Size, rounding: Round) -> Integer {
  unit = power_of_ten(max(grains.magnitude.decimal().size - digits, 0))
  divide(grains, unit, rounding).mul(unit)
}

// Returns the nearest number of at most `digits` significant digits that's no less than this one.
pub fn round_up(grains: Integer, digits: Size) -> Integer {
  claim result.value() >= grains.value()

  shorten(grains, digits, :ceiling)
}

// The same, but no greater.
pub fn round_down(grains: Integer, digits: Size) -> Integer {
  claim result.value() <= grains.value()

  shorten(grains, digits, :floor)
}

// Writes the number exactly, with an exponent if it's very large or very small.
pub fn text(grains: Integer) -> Text {
  if grains.is_zero() { return "0" }
  sign = if grains.negative { "-" } else { "" }
  all_digits = grains.magnitude.decimal()
  digits = all_digits.trim_chars("0")
  exponent = all_digits.size - 1 - places

  if not -6 <= exponent <= 11 { return "{sign}{with_point(digits, 1)}e{exponent}" }
  if exponent < 0 { return "{sign}0.{"0".repeat(-exponent - 1)}{digits}" }
  "{sign}{with_point(digits, exponent + 1)}"
}

fn with_point(digits: Str, whole_digits: Size) -> Text {
  if digits.size <= whole_digits { return digits.pad_end(whole_digits, '0') }
  "{digits[..whole_digits]}.{digits[whole_digits..]}"
}
