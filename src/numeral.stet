// Reading and writing exact numbers, in decimal, as C's hexadecimal floats and as fractions.
part proofs/numeral

import big { Integer, Nat }
import system
import ./grid { Step, Whole, divide, divides, gcd, is_multiple, twos_in }
import ./number { Number, Radix, Unit, log2_of_5 }
import ./powers { power_of_5, product }
import ./search

// This is far outside every format, and keeps a mistyped exponent from filling the memory.
pub const max_typed_exponent = 200_000

// A number with more decimal digits than this is written in hexadecimal, if that's shorter.
const readable_digits = 36

// Reads a number such as 12, -0.5, 1e-30, 0x1.8p3 or -1/3. The result depends only on its value.
pub fn parse(text: Str) -> Number? {
  if text.strip_prefix("-") is some(rest) { return (try parse_unsigned(rest)).negated() }
  parse_unsigned(text.trim_prefix("+"))
}

fn parse_unsigned(text: Str) -> Number? {
  if text.cut('/') is (top, some(bottom)) { return parse_fraction(top, bottom) }
  in_standard_form(try parse_digits(text))
}

fn parse_digits(text: Str) -> Number? {
  lower = text.lower_ascii()
  is_hex = lower.starts_with("0x")
  (mantissa, exponent_text) = if is_hex { lower[2..].cut('p') } else { lower.cut('e') }
  exponent = try (exponent_text else "0").to_int()
  if not (-max_typed_exponent <= exponent <= max_typed_exponent) { return none }

  (whole, after_point) = mantissa.cut('.')
  fraction = after_point else ""
  count = try Nat.parse_radix(whole + fraction, if is_hex { 16 } else { 10 }, system.no_limit)
  unit = if is_hex {
    Radix.binary.power(exponent - 4 * fraction.size)
  } else {
    Radix.decimal.power(exponent - fraction.size)
  }

  unit.times(count.to_integer())
}

fn parse_fraction(top_digits: Str, bottom_digits: Str) -> Number? {
  top = (try Nat.parse_radix(top_digits, 10, system.no_limit)).to_integer()
  bottom = (try Nat.parse_radix(bottom_digits, 10, system.no_limit)).to_integer()
  if bottom.is_zero() { return none }
  if top.is_zero() { return Number.of(0) }

  (one, common) = (Radix.decimal.power(0), gcd(top, bottom))
  count = divide(top, common).quotient
  divisor: Step = divide(bottom, common).quotient
  factors = Reduced.of(one.times(divisor)).number
  if factors.count.to_int() != 1 {
    return Number { count, unit: one, divisor: Frozen.of(divisor) }
  }

  in_standard_form(Unit { twos: -factors.unit.twos, fives: -factors.unit.fives }.times(count))
}

// Gives a number the unit of the last digit that the report shows for it, however it was typed.
// Otherwise 0.05 and 0.050 could get different reports, since a unit steers the searches. It sets
// how far inside a stretch a witness lies, and what a comparison costs of the work limit. It also
// changes the last bits of `log2`, which can decide whether two rows are near enough to join.
fn in_standard_form(x: Number) -> Number {
  if x.is_zero() { return Number.of(0) }

  // One that couldn't be typed as it's shown is taken as a fraction in lowest terms.
  reduced = Reduced.of(x)
  unit = reduced.last_shown_unit() else reduced.number.unit.gcd(Radix.decimal.power(0))
  unit.times(reduced.number.round_index(unit, :down))
}

// Writes the number exactly. `parse` reads that back, unless its exponent is past the limit on what
// can be typed.
pub fn exact(x: Number) -> Text {
  if x.is_zero() { return "0" }
  if x.is_negative() { return "-" + exact(x.negated()) }
  if x.divisor is some(divisor) { return over(x, divisor) }

  reduced = Reduced.of(x)
  reduced.shorter_hexadecimal() else Digits.of(reduced.number).written()
}

// Writes the number in decimal, rounded to this many digits.
pub fn rounded(x: Number, digit_count: Int) -> Text {
  if x.is_zero() { return "0" }
  if x.is_negative() { return "-" + rounded(x.negated(), digit_count) }

  unit = Radix.decimal.power(x.exponent(:decimal) + 1 - digit_count)
  Digits.of(unit.times(x.round_index(unit, :half_even))).written()
}

// Counts the digits from the first that isn't 0 to the last, without writing them out. They have
// to have an end in that radix.
pub fn significant_digits(x: Number, radix: Radix) -> Int {
  require not x.is_zero(), not x.is_endless()
  claim result >= 1 and radix.has_digits(x.atoms(), result)

  // The library's count of trailing zeros isn't proved, so the reduced form is checked.
  reduced = Reduced.of(x.abs())
  size = reduced.number
  is_reduced = size.equals(x.abs())
    and size.count.magnitude.is_odd()
    and not divides(power_of_5(1), size.count)
  if not is_reduced {
    panic("reducing takes out every 2 and 5, and keeps the value")
  }

  if radix is :binary and size.unit.fives < 0 { panic("the bits have an end") }

  (first, last) = (size.exponent(radix), reduced.last_digit(radix))
  proof counting_digits(size, radix, first, last, x.atoms())
  first + 1 - last
}

// A positive number whose count has no factor of 2 or 5, so that its unit says where it ends.
data Reduced { number: Number }

fn Reduced.of(x: Number) -> Reduced {
  twos = twos_in(x.count)
  odd_part = x.count.shr(twos)
  fives = fives_in(odd_part)
  unit = Unit { twos: x.unit.twos + twos, fives: x.unit.fives + fives }
  Reduced { number: unit.times(divide(odd_part, power_of_5(fives)).quotient) }
}

// A long count is nearly always a short one times a high power, so those are tried first.
fn fives_in(count: Step) -> Int {
  if not divides(power_of_5(1), count) { return 0 }
  most = (F64(count.magnitude.bit_length()) / log2_of_5).ceil().to_int() else panic("it's finite")
  fewer = search.least(most, n => divides(power_of_5(most - n), count))
  most - (fewer else panic("1 divides every count"))
}

// The exponent of the last digit that isn't 0.
fn Reduced.last_digit(self, radix: Radix) -> Int {
  if radix is :decimal { min(@number.unit.twos, @number.unit.fives) } else { @number.unit.twos }
}

// The number in hexadecimal, if that's how it's shown. One that's short in one radix can have
// thousands of digits in the other. So the two are measured first, and one that's far longer is
// never written out.
fn Reduced.shorter_hexadecimal(self) -> Text? {
  if not @has_more_digits_than(max(try @hex_places(), readable_digits)) { return none }
  hex = hexadecimal(@number)
  if @has_more_digits_than(hex.size) { hex } else { none }
}

// The unit of the last digit that `exact` writes, or none if its exponent couldn't be typed.
fn Reduced.last_shown_unit(self) -> Unit? {
  radix: Radix = if @shorter_hexadecimal() is none { :decimal } else { :binary }
  (first, last) = (@number.exponent(radix), @last_digit(radix))
  if first.abs() > max_typed_exponent { return none }

  radix.power(match radix {
    :binary => first - (first - last).round_up(4)
    :decimal => if shows_exponent(first) { last } else { min(last, 0) }
  })
}

// This counts significant decimal digits.
fn Reduced.has_more_digits_than(self, digit_count: Int) -> Bool {
  @number.compare(Radix.decimal.power(@last_digit(:decimal) + digit_count).number()) >= 0
}

// The places after the point in hexadecimal, give or take one, or none if they have no end.
fn Reduced.hex_places(self) -> Int? {
  if @number.unit.fives < 0 { return none }
  ((@number.log2() - F64(@number.unit.twos)) / 4.0).to_int() else panic("it's finite")
}

// A positive number's significant decimal digits, and the power of ten of the first.
data Digits { text: Text, exponent: Int }

fn Digits.of(x: Number) -> Digits {
  last = min(x.unit.twos, x.unit.fives)
  all = x.round_index(Radix.decimal.power(last), :down).decimal()
  Digits { text: without_trailing_zeros(all), exponent: last + all.size - 1 }
}

// Whether a decimal number is written as 1.2e16 is, and not out in full as 0.00001 and 1200 are.
fn shows_exponent(exponent: Int) -> Bool { not (-5 <= exponent <= 15) }

fn Digits.written(self) -> Text {
  if shows_exponent(@exponent) { return "{with_point(@text, 1)}e{@exponent}" }
  if @exponent < 0 { return "0." + "0".repeat(-@exponent - 1) + @text }
  with_point(@text.pad_end(@exponent + 1, '0'), @exponent + 1)
}

fn hexadecimal(x: Number) -> Text {
  require x.unit.fives >= 0

  exponent = x.exponent(:binary)
  places = max(exponent - x.unit.twos, 0).ceil_div(4)
  unit = Radix.binary.power(exponent - 4 * places)
  count = x.round_index(unit, :down)
  "0x{with_point(without_trailing_zeros(count.to_radix(16)), 1)}p{exponent}"
}

fn over(x: Number, divisor: Step) -> Text {
  one = Radix.decimal.power(0)
  common = x.unit.gcd(one)
  (top, bottom) = (x.count.mul(x.unit.count_of(common)), divisor.mul(one.count_of(common)))
  "{top.decimal()}/{bottom.decimal()}"
}

fn with_point(digits: Str, at: Int) -> Text {
  if at == digits.size { digits } else { "{digits[..at]}.{digits[at..]}" }
}

fn without_trailing_zeros(digits: Str) -> Str {
  last = digits.bytes.find_last_where(digit => digit != '0') else panic("the number isn't zero")
  digits[..last + 1]
}
