// Reading and writing exact numbers, in decimal and as C's hexadecimal floats.
import big { Integer, Nat }
import system
import ./number { Number, Radix }

// This is far outside every format, and keeps a mistyped exponent from filling the memory.
pub const max_exponent = 200_000

// A number with more decimal digits than this is written in hexadecimal, if that's shorter.
const readable_digits = 36

// Reads a number such as 12, -0.5, 1e-30 or 0x1.8p3.
pub fn parse(text: Str) -> Number? {
  if text.strip_prefix("-") is some(rest) { return (try parse_unsigned(rest)).negated() }
  parse_unsigned(text.trim_prefix("+"))
}

fn parse_unsigned(text: Str) -> Number? {
  lower = text.lower_ascii()
  is_hex = lower.starts_with("0x")
  (mantissa, exponent_text) = if is_hex { lower[2..].cut('p') } else { lower.cut('e') }
  exponent = try (exponent_text else "0").to_int()
  if not (-max_exponent <= exponent <= max_exponent) { return none }

  (whole, after_point) = mantissa.cut('.')
  fraction = after_point else ""
  count = try Nat.parse_radix(whole + fraction, if is_hex { 16 } else { 10 }, system.no_limit)
  unit = if is_hex {
    Radix.binary.power(exponent - 4 * fraction.size)
  } else {
    Radix.decimal.power(exponent - fraction.size)
  }

  unit.times(count.to_integer())
}

// Writes the number exactly, in a form that `parse` reads back.
pub fn exact(x: Number) -> Text {
  if x.is_zero() { return "0" }
  if x.is_negative() { return "-" + exact(x.negated()) }

  digits = Digits.of(x)
  if digits.text.size > readable_digits and hexadecimal(x) is some(hex) {
    if hex.size < digits.text.size { return hex }
  }

  digits.written()
}

// Writes the number in decimal, rounded to this many digits.
pub fn rounded(x: Number, digit_count: Int) -> Text {
  if x.is_zero() { return "0" }
  if x.is_negative() { return "-" + rounded(x.negated(), digit_count) }

  unit = Radix.decimal.power(x.exponent(:decimal) + 1 - digit_count)
  Digits.of(unit.times(x.round_index(unit, :half_even))).written()
}

// A positive number's significant decimal digits, and the power of ten of the first.
data Digits { text: Text, exponent: Int }

fn Digits.of(x: Number) -> Digits {
  last = min(x.unit.twos, x.unit.fives)
  all = x.round_index(Radix.decimal.power(last), :down).decimal()
  Digits { text: without_trailing_zeros(all), exponent: last + all.size - 1 }
}

fn Digits.written(self) -> Text {
  if not (-5 <= @exponent <= 15) { return "{with_point(@text, 1)}e{@exponent}" }
  if @exponent < 0 { return "0." + "0".repeat(-@exponent - 1) + @text }
  with_point(@text.pad_end(@exponent + 1, '0'), @exponent + 1)
}

// Returns none if the positive number has no end in binary.
fn hexadecimal(x: Number) -> Text? {
  exponent = x.exponent(:binary)
  places = max(exponent - x.unit.twos, 0).ceil_div(4)
  unit = Radix.binary.power(exponent - 4 * places)
  count = x.round_index(unit, :down)
  if not unit.times(count).equals(x) { return none }
  "0x{with_point(without_trailing_zeros(count.to_radix(16)), 1)}p{exponent}"
}

fn with_point(digits: Str, at: Int) -> Text {
  if at == digits.size { digits } else { "{digits[..at]}.{digits[at..]}" }
}

fn without_trailing_zeros(digits: Str) -> Str {
  last = digits.bytes.find_last_where(digit => digit != '0') else panic("the number isn't zero")
  digits[..last + 1]
}
