// Exact numbers. Every value of a binary or decimal format, and every boundary between two of them,
// is a whole number times a power of 2 and a power of 5. Keeping those powers as exponents means
// that a long fraction is only multiplied out when two radixes meet.
import big { Integer }
import ./grid { Grid, Rule }

pub type Radix = binary | decimal

// 2^twos * 5^fives.
pub data Unit { twos: Int, fives: Int }

pub fn Radix.power(self, exponent: Int) -> Unit {
  Unit { twos: exponent, fives: if self is :decimal { exponent } else { 0 } }
}

// The largest unit that both are multiples of.
pub fn Unit.gcd(self, other: Unit) -> Unit {
  Unit { twos: min(@twos, other.twos), fives: min(@fives, other.fives) }
}

// This unit times 2^bits.
pub fn Unit.shifted(self, bits: Int) -> Unit { Unit { ..self, twos: @twos + bits } }

// How many of `part` make this unit.
pub fn Unit.count_of(self, part: Unit) -> Integer {
  require part.twos <= @twos, part.fives <= @fives

  power_of_5(@fives - part.fives).shl(@twos - part.twos)
}

// 5^27 is the highest power that fits in an Int. The table reaches past binary128's exponents.
const fives_per_word = 27

const powers_of_5: List<Integer> =
  List.filled_by(192, at => Integer.from_int(5).pow(at * fives_per_word))

fn power_of_5(exponent: Size) -> Integer {
  words = powers_of_5.get(exponent / fives_per_word) else return Integer.from_int(5).pow(exponent)
  words.mul_int(5.pow(exponent % fives_per_word))
}

// `count` times `unit`. A value has many such forms, so use `compare` or `equals`, and never `==`.
pub data Number { count: Integer, unit: Unit }

pub fn Number.of(n: Int) -> Number { Unit { twos: 0, fives: 0 }.times(Integer.from_int(n)) }
pub fn Unit.times(self, take count: Integer) -> Number { Number { count, unit: self } }
pub fn Unit.number(self) -> Number { @times(Integer.from_int(1)) }

pub fn Number.is_zero(self) -> Bool { @count.is_zero() }
pub fn Number.is_negative(self) -> Bool { @count.negative }
pub fn Number.negated(self) -> Number { @unit.times(@count.neg()) }
pub fn Number.abs(self) -> Number { @unit.times(@count.abs()) }

// How many of `part` make this number. `part` has to divide the number's own unit.
fn Number.count_of(self, part: Unit) -> Integer {
  if @unit.fives == part.fives { return @count.shl(@unit.twos - part.twos) }
  @count.mul(@unit.count_of(part))
}

// Returns how many of `unit` this number is rounded to.
pub fn Number.round_index(self, unit: Unit, rule: Rule) -> Integer {
  common = @unit.gcd(unit)
  Grid { step: unit.count_of(common), rule }.round_index(@count_of(common))
}

const log2_of_5 = 2.321928094887362

pub fn Radix.bits_per_digit(self) -> F64 {
  if self is :decimal { 1.0 + log2_of_5 } else { 1.0 }
}

// `log2` is off by far less than this, for any exponent that can be typed.
const log2_doubt = 1e-6

// Estimates the base-2 logarithm of the magnitude. It's minus infinity for zero.
pub fn Number.log2(self) -> F64 {
  limbs = @count.magnitude.limbs
  dropped = max(limbs.size - 2, 0)
  var top = 0.0
  for limb in reverse limbs[dropped..] { top = top * 18_446_744_073_709_551_616.0 + F64(limb) }
  top.log2() + F64(64 * dropped + @unit.twos) + F64(@unit.fives) * log2_of_5
}

// Returns -1, 0 or 1, as this number is less than, equal to or greater than `other`.
pub fn Number.compare(self, other: Number) -> Int {
  sign = @count.sign()
  if sign != other.count.sign() or sign == 0 { return (sign - other.count.sign()).sign() }

  gap = @log2() - other.log2()
  if gap.abs() > log2_doubt {
    return if gap > 0.0 { sign } else { -sign }
  }

  common = @unit.gcd(other.unit)
  @count_of(common).compare(other.count_of(common))
}

pub fn Number.equals(self, other: Number) -> Bool { @compare(other) == 0 }

// Returns the e for which radix^e <= this number < radix^(e + 1).
pub fn Number.exponent(self, radix: Radix) -> Int {
  require @count.sign() > 0

  if radix is :binary and @unit.fives == 0 { return @count.magnitude.bit_length() - 1 + @unit.twos }

  highest = ((@log2() + log2_doubt) / radix.bits_per_digit()).floor()
  var exponent = highest.to_int() else panic("an exponent fits in an Int")
  while @compare(radix.power(exponent).number()) < 0 { exponent -= 1 }
  exponent
}
