import ./number { Unit }

fn rewritten(text: Str) -> Text? { exact(try parse(text)) }

test rewritten {
  "0"             => "0"
  "-0.0"          => "0"
  "+1200"         => "1200"
  "-.50"          => "-0.5"
  "5."            => "5"
  "0.00001"       => "0.00001"
  "0.0000012"     => "1.2e-6"
  "1E+16"         => "1e16"
  "0X1.8P3"       => "12"
  "0xe"           => "14"
  "0x1p-1074"     => "0x1p-1074"
  "0x1.99999ap-4" => "0.100000001490116119384765625"
  "0.1000000000000000055511151231257827021181583404541015625" => "0x1.999999999999ap-4"
  "0.1000000000000000055511151231257827021181583404541015626" =>
    "0.1000000000000000055511151231257827021181583404541015626"
  "1e-200000"     => "1e-200000"
}

test "a fraction is shown by its value, in lowest terms if its digits have no end" {
  (typed, shown) = each(
    ("1/8", "0.125"),
    ("2/16", "0.125"),
    ("+003/024", "0.125"),
    ("-147/60", "-2.45"),
    ("-0/7", "0"),
    ("3600/3", "1200"),
    ("1/30000000000000000000000", "1/30000000000000000000000"),
    ("3/30000000000000000000000", "1e-22"),
    ("-14/6", "-7/3"),
    ("50/60", "5/6"),
  )
  expect rewritten(typed) == shown
}

test "a fraction is read just as what's shown for it is, whatever its terms" (
  top: i32,
  bottom: u8,
  twos: u8,
  fives: u8,
  factor: u32,
) {
  a = Integer.from_int(top)
  b = Integer.from_int(each(1, Int(bottom) + 1)).mul(power_of_5(each(0, fives))).shl(twos)
  times = Int(factor) + 1
  x = parse("{a.mul_int(times).decimal()}/{b.mul_int(times).decimal()}")
    else panic("it's a fraction")
  expect parse(exact(x)) == x and parse("{a.decimal()}/{b.decimal()}") == x
  expect x.equals(Number { ..Number.of(top), divisor: Frozen.of<Step>(b) })
}

test "what isn't a number is refused" {
  text = each(
    "",
    "-",
    ".",
    "e5",
    "1e",
    "1e1.5",
    "--1",
    "+-1",
    "-+1",
    "1.2.3",
    "0x",
    "1p3",
    "inf",
    " 1",
    "1_000",
    "1e200001",
    "1e99999999999999999999",
    "é",
  )
  expect parse(text) is none
}

type Power = Int where -400 <= it <= 400

// The fraction for count * radix^exponent.
fn as_fraction(count: Integer, radix: Radix, exponent: Int) -> Text {
  scale = radix.power(exponent.abs()).count_of(radix.power(0))
  if exponent < 0 { return "{count.decimal()}/{scale.decimal()}" }
  "{count.mul(scale).decimal()}/1"
}

// The rest of the program sees only what `parse` returns, so `==` means that the reports are equal.
test "every spelling of a number is read into the same form as its fraction" (
  n: i128,
  exponent: Power,
  zero_count: u8,
) {
  (count, zeros) = (Integer.from_i128(n), "0".repeat(zero_count))
  sign = if n < 0 { "-" } else { "+" }
  (digits, hex) = (count.abs().decimal(), count.abs().to_radix(16))
  (radix, spelling) = each(
    (Radix.decimal, "{sign}{zeros}{digits}.{zeros}e{exponent}"),
    (Radix.decimal, "{sign}.{digits}{zeros}E{exponent + digits.size}"),
    (Radix.binary, "{sign}0x{hex}{zeros}p{exponent - 4 * zeros.size}"),
  )
  expect parse(spelling) is some(x) and parse(as_fraction(count, radix, exponent)) == x
}

test "so is a number that's shown with an exponent past the limit" {
  (spelling, radix, exponent) = each(
    ("0x30p200000", Radix.binary, 200_004),
    ("0x.300p-200000", Radix.binary, -200_004),
    ("30e200000", Radix.decimal, 200_001),
    ("0.300e-200000", Radix.decimal, -200_001),
  )
  expect parse(spelling) is some(x)
    and parse(as_fraction(Integer.from_int(3), radix, exponent)) == x
}

// Writes the number out, and reads its digits as they stand.
fn plainly_standard(x: Number) -> Number? { parse_digits(exact(x)) }

test "a number's standard unit is that of the last digit that's shown" (
  count: u64,
  twos: Power,
  fives: Power,
) {
  unit = Unit { twos: twos / each(1, 5, 20), fives: each(0, fives, fives / 20, twos) }
  x = unit.times(Integer.from_i128(count))
  expect in_standard_form(x) == plainly_standard(x)
}

test "so it is up to the limit on exponents, and past that it's the unit of a fraction" {
  (radix, sign) = (each(Radix.all), each(-1, 1))
  (at_limit, beyond) = (radix.power(sign * 200_000), radix.power(sign * 200_001))
  expect in_standard_form(at_limit.number()) == plainly_standard(at_limit.number())
  expect in_standard_form(beyond.number()).unit == if sign < 0 { beyond } else { radix.power(0) }
}

test "what's written reads back as the same number" (count: i128, twos: Power, fives: Power) {
  x = Unit { twos, fives: each(0, fives) }.times(Integer.from_i128(count))
  expect parse(exact(x)) is some(back) and back.equals(x)
}

fn digits_in(text: Str, radix: Radix) -> Int? { significant_digits(try parse(text), radix) }

test digits_in {
  "1200", :decimal      => 2
  "-0.00100", :decimal  => 1
  "1.001e-9", :decimal  => 4
  "0x1p-1074", :decimal => 751
  "0x1p10", :decimal    => 4
  "1200", :binary       => 7
  "-0.625", :binary     => 3
  "0x1p-1074", :binary  => 1
}

test "rounding for display" {
  expect rounded(parse("0x1p-1074") else panic("it's a number"), 5) == "4.9407e-324"
  expect rounded(Number.of(-99_996), 4) == "-100000"
}

test "a number whose digits have no end is written as a fraction, and can be rounded for display" {
  third = Number { ..Number.of(1), divisor: Frozen.of<Step>(Integer.from_int(3)) }
  expect exact(third) == "1/3" and exact(third.negated()) == "-1/3"
  expect exact(Number { ..third, unit: Unit { twos: 3, fives: -2 } }) == "8/75"
  expect rounded(third.negated(), 5) == "-0.33333"
}

// Writes the number out in full in both radixes, and then chooses.
fn plainly_exact(x: Number) -> Text {
  digits = Digits.of(x)
  whole = Radix.binary.power(x.unit.twos)
  in_binary = whole.times(x.round_index(whole, :down))
  if digits.text.size <= 36 or not in_binary.equals(x) { return digits.written() }

  hex = hexadecimal(in_binary)
  if hex.size < digits.text.size { hex } else { digits.written() }
}

test "a long number is written in the shorter radix, whatever unit it's counted in" (
  count: u64,
  twos: Power,
  fives: Power,
  finer_by: (u8, u8),
) {
  unit = Unit { twos: twos / each(1, 5), fives: each(0, fives, fives / 10, twos) }
  finer = Unit { twos: unit.twos - Int(finer_by.0), fives: unit.fives - Int(finer_by.1) }
  x = finer.times(unit.count_of(finer).mul(Integer.from_i128(i128(count) + 1)))
  expect exact(x) == plainly_exact(x)
}

test "the radix changes at just the right length" {
  x = Unit { twos: each(-130..130), fives: each(0, 9, 30) }.times(Integer.from_int(each(1, 999)))
  expect exact(x) == plainly_exact(x)
}
