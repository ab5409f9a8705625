type Power = Int where -12 <= it <= 12
data Sample { count: i16, twos: Power, fives: Power }

fn Sample.number(self) -> Number {
  Unit { twos: @twos, fives: @fives }.times(Integer.from_int(@count))
}

// The sample's value times 10^12.
fn Sample.scaled(self) -> i128 { i128(@count) * 2.pow(@twos + 12) * 5.pow(@fives + 12) }

test "numbers compare by their values" (a: Sample, b: Sample) {
  expected = if a.scaled() < b.scaled() { -1 } else if a.scaled() > b.scaled() { 1 } else { 0 }
  expect a.number().compare(b.number()) == expected
}

test "two forms of one value are equal" {
  expect Radix.decimal.power(-3)
    .times(Integer.from_int(125))
    .equals(Radix.binary.power(-3).number())
  expect Radix.decimal.power(400).times(Integer.from_int(0)).equals(Number.of(0))
}

test "rounding down gives the floor of the quotient" (a: Sample, twos: Power, fives: Power) {
  step = Sample { count: 1, twos, fives }.scaled()
  index = a.number().round_index(Unit { twos, fives }, :down).to_i128() else panic("it's small")
  expect index * step <= a.scaled() < (index + 1) * step
}

test "the exponent changes exactly at each power" {
  radix = each(Radix.all)
  exponent = each(-4966, -324, -1, 0, 1, 22, 4932)
  power = radix.power(exponent).number()
  fine = Unit { twos: exponent.abs() * -4 - 80, fives: exponent.abs() * -1 - 3 }
  count = power.round_index(fine, :down)
  expect fine.times(count).exponent(radix) == exponent
  expect fine.times(count.add_int(1)).exponent(radix) == exponent
  expect fine.times(count.sub_int(1)).exponent(radix) == exponent - 1
}

test "numbers that are too close for their logarithms to tell apart are compared exactly" {
  power = Radix.decimal.power(each(-40_000, -4966, -27, 28, 4932)).number()
  unit = Radix.binary.power(power.exponent(:binary) - each(1, 7, 8, 9, 10, 64, 200))
  below = power.round_index(unit, :up).sub_int(1)
  expect unit.times(below).compare(power) == -1 and power.compare(unit.times(below)) == 1
  expect unit.times(below.add_int(2)).negated().compare(power.negated()) == -1
}
