type Power = Int where -12 <= it <= 12
type Divisor = Int where 1 <= it <= 999
data Sample { count: i16, twos: Power, fives: Power, divisor: Divisor? = none }

fn Sample.number(self) -> Number {
  Number {
    count: Integer.from_int(@count),
    unit: Unit { twos: @twos, fives: @fives },
    divisor: @divisor.map(n => Frozen.of<Step>(Integer.from_int(n))),
  }
}

// The sample's value times 10^12, and times its own divisor and the other's.
fn Sample.scaled(self, other: Sample) -> i128 {
  i128(@count) * 2.pow(@twos + 12) * 5.pow(@fives + 12) * (other.divisor else 1)
}

test "numbers compare by their values" (a: Sample, b: Sample) {
  expected = if a.scaled(b) < b.scaled(a) { -1 } else if a.scaled(b) > b.scaled(a) { 1 } else { 0 }
  expect a.number().compare(b.number()) == expected
}

test "two forms of one value are equal" {
  expect Radix.decimal.power(-3)
    .times(Integer.from_int(125))
    .equals(Radix.binary.power(-3).number())
  expect Radix.decimal.power(400).times(Integer.from_int(0)).equals(Number.of(0))
}

test "rounding down gives the floor of the quotient" (a: Sample, twos: Power, fives: Power) {
  unit = Sample { count: 1, twos, fives }
  step = unit.scaled(a)
  index = a.number().round_index(Unit { twos, fives }, :down).to_i128() else panic("it's small")
  expect index * step <= a.scaled(unit) < (index + 1) * step
}

test "the exponent changes exactly at each power" {
  radix = each(Radix.all)
  exponent = each(-4966, -324, -1, 0, 1, 22, 4932)
  power = radix.power(exponent).number()
  fine = Unit { twos: exponent.abs() * -4 - 80, fives: exponent.abs() * -1 - 3 }
  count = power.round_index(fine, :down)
  expect fine.times(count).exponent(radix) == exponent
  expect fine.times(count.add_int(1)).exponent(radix) == exponent
  expect fine.times(count.sub_int(1)).exponent(radix) == exponent - 1
}

test "numbers that are too close for their logarithms to tell apart are compared exactly" {
  power = Radix.decimal.power(each(-40_000, -4966, -27, 28, 4932)).number()
  unit = Radix.binary.power(power.exponent(:binary) - each(1, 7, 8, 9, 10, 64, 200))
  below = power.round_index(unit, :up).sub_int(1)
  expect unit.times(below).compare(power) == -1 and power.compare(unit.times(below)) == 1
  expect unit.times(below.add_int(2)).negated().compare(power.negated()) == -1
}

test "a fraction lies between its two neighbors, however close they are" (a: Sample) {
  (x, radix) = (a.number(), each(Radix.all))
  unit = radix.power(-each(0, 2, 3, 9, 20, 64, 200))
  below = x.round_index(unit, :down)
  expect unit.times(below).compare(x) <= 0 and x.compare(unit.times(below.add_int(1))) == -1
  expect x.negated().compare(unit.times(below.add_int(1)).negated()) == 1
}

test "a divisor counts in a number's exponent, and in comparing numbers of one unit" {
  third = Sample { count: 1, twos: 0, fives: 0, divisor: 3 }.number()
  expect third.exponent(:binary) == -2 and third.exponent(:decimal) == -1
  expect (third.log2() + 1.585).abs() < 0.001
  expect third.compare(Number.of(1)) == -1 and Number.of(1).compare(third) == 1
  expect third.negated().abs().equals(Sample { count: 7, twos: 0, fives: 0, divisor: 21 }.number())
}
