// Exact numbers. Every value of a binary or decimal format, and every boundary between two of them,
// is a whole number times a power of 2 and a power of 5. Keeping those powers as exponents means
// that a long fraction is only multiplied out when two radixes meet. A number that's typed, such as
// 1/3, may need a divisor as well.
part proofs/number

import big { Integer }
import ./grid { Grid, Rule, Step, Whole, is_multiple, rounded_index }
import ./powers { Bounds, fives_per_word, power_of_5, product, ticks_per_bit }

pub type Radix = binary | decimal

// 2^twos * 5^fives.
pub data Unit { twos: Int, fives: Int }

// Claims measure numbers in atoms. An atom is 10^-(2^64) over `all_divisors`, so every Number is a
// whole, even count of them, whatever its exponents and its divisor. An odd count stands for the
// real numbers between two even ones.
pub spec fn atoms_in(twos: Int, fives: Int) -> Int {
  opaque

  claim result > 0

  product(twos + (1 << 64), fives + (1 << 64)) * all_divisors()
}

// The product of the numbers from 1 to 2^(2^62). No Integer is larger than those.
pub spec fn all_divisors() -> Int {
  opaque

  claim result > 0

  factorial(product(1 << 62, 0))
}

spec fn factorial(n: Int) -> Int {
  claim result > 0

  if n <= 1 { 1 } else { n * factorial(n - 1) }
}

pub spec fn Unit.atoms(self) -> Int { atoms_in(@twos, @fives) }

pub spec fn Radix.base(self) -> Int {
  if self is :decimal { 10 } else { 2 }
}

// The size of radix^exponent.
pub spec fn Radix.atoms(self, exponent: Int) -> Int {
  atoms_in(exponent, if self is :decimal { exponent } else { 0 })
}

// The number can be written with this many significant digits, or fewer.
pub spec fn Radix.can_write(self, x: Int, digits: Int) -> Bool {
  opaque

  claim if result { digits >= 1 }

  digits >= 1 and any last in -(1 << 64)..1 << 64 {
    is_multiple(x.abs(), @atoms(last)) and x.abs() < @atoms(last + digits)
  }
}

// It takes just this many.
pub spec fn Radix.has_digits(self, x: Int, count: Int) -> Bool {
  opaque

  every digits: Whole { @can_write(x, digits.n) == (digits.n >= count) }
}

// `x` takes fewer significant digits than `y`.
pub spec fn Radix.is_shorter(self, x: Int, y: Int) -> Bool {
  opaque

  any digits: Whole { @can_write(x, digits.n) and not @can_write(y, digits.n) }
}

pub fn Radix.power(self, exponent: Int) -> Unit {
  Unit { twos: exponent, fives: if self is :decimal { exponent } else { 0 } }
}

// The largest unit that both are multiples of.
pub fn Unit.gcd(self, other: Unit) -> Unit {
  Unit { twos: min(@twos, other.twos), fives: min(@fives, other.fives) }
}

// This unit times 2^bits.
pub fn Unit.shifted(self, bits: Int) -> Unit { Unit { ..self, twos: @twos + bits } }

// How many of `part` make this unit.
pub fn Unit.count_of(self, part: Unit) -> Integer {
  require part.twos <= @twos, part.fives <= @fives
  claim result.value() > 0 and result.value() * part.atoms() == @atoms()

  proof counted_in(self, part)
  power = power_of_5(@fives - part.fives)
  if @twos == part.twos { power } else { power.shl(@twos - part.twos) }
}

// `count` times `unit`, over any `divisor`. A value has many such forms, so use `compare` or
// `equals`, and never `==`. Only a number whose digits have no end is given a divisor.
pub data Number { count: Integer, unit: Unit, divisor: Frozen<Step>? = none }

pub spec fn Number.atoms(self) -> Int {
  opaque

  claim result.sign() == @count.value().sign() by { dividing(@unit, @divisor) }
  claim result.floor_mod(2) == 0 and result.abs() + 1 < infinity() by { number_is_finite(self) }

  @count.value() * if @divisor is none { @unit.atoms() } else { @unit.atoms() / bottom(@divisor) }
}

spec fn bottom(divisor: Frozen<Step>?) -> Int {
  claim result > 0

  if divisor is some(n) { n.value() } else { 1 }
}

// A count of atoms that's above every Number, and every format's values.
pub spec fn infinity() -> Int {
  opaque

  claim result > 0

  atoms_in(1 << 65, 1 << 65)
}

pub fn Number.of(n: Int) -> Number { Unit { twos: 0, fives: 0 }.times(Integer.from_int(n)) }

pub fn Unit.times(self, take count: Integer) -> Number {
  claim result.atoms() == count.value() * @atoms()

  Number { count, unit: self }
}

pub fn Unit.number(self) -> Number { @times(Integer.from_int(1)) }

pub fn Number.is_zero(self) -> Bool { @count.is_zero() }

// Whether its decimal digits go on for ever, as those of 1/3 do.
pub fn Number.is_endless(self) -> Bool { @divisor is not none }

pub fn Number.is_negative(self) -> Bool {
  claim result == (@atoms() < 0) by { @count.magnitude.equals_by_value(big.Nat { limbs: [] }) }

  @count.negative
}

pub fn Number.negated(self) -> Number {
  claim result.atoms() == -@atoms()

  Number { count: @count.neg(), unit: @unit, divisor: @divisor }
}

pub fn Number.abs(self) -> Number {
  claim result.atoms() == @atoms().abs()

  Number { count: @count.abs(), unit: @unit, divisor: @divisor }
}

fn Number.times_divisor(self, take n: Integer) -> Integer {
  claim result.value() == (old n).value() * bottom(@divisor)

  if @divisor is some(divisor) { n.mul(divisor) } else { n }
}

// How many of `part` make this number times its divisor. `part` has to divide its own unit.
fn Number.count_of(self, part: Unit) -> Integer {
  proved require part.twos <= @unit.twos, part.fives <= @unit.fives
  claim result.value() * part.atoms() == @atoms() * bottom(@divisor)

  proof counted_in(@unit, part)
  proof undividing(self)
  if @unit.fives == part.fives { return @count.shl(@unit.twos - part.twos) }
  count = @count.mul(power_of_5(@unit.fives - part.fives))
  if @unit.twos == part.twos { count } else { count.shl(@unit.twos - part.twos) }
}

// Returns how many of `unit` this number is rounded to.
pub fn Number.round_index(self, unit: Unit, rule: Rule) -> Integer {
  claim result.value() == rounded_index(@atoms(), unit.atoms(), rule)

  common = @unit.gcd(unit)
  (count, step) = (@count_of(common), @times_divisor(unit.count_of(common)))
  proof grid.rounding_scales(count.value(), step.value(), rule, common.atoms())
  proof grid.rounding_scales(@atoms(), unit.atoms(), rule, bottom(@divisor))
  Grid { step, rule }.round_index(count)
}

pub const log2_of_5 = 2.321928094887362

pub fn Radix.bits_per_digit(self) -> F64 {
  if self is :decimal { 1.0 + log2_of_5 } else { 1.0 }
}

// Estimates the base-2 logarithm of the magnitude. It's minus infinity for zero. No verdict depends
// on how good the estimate is.
pub fn Number.log2(self) -> F64 {
  undivided = shifted_log2(@count, @unit.twos) + F64(@unit.fives) * log2_of_5
  if @divisor is some(divisor) { undivided - shifted_log2(divisor, 0) } else { undivided }
}

fn shifted_log2(n: Integer, twos: Int) -> F64 {
  limbs = n.magnitude.limbs
  dropped = max(limbs.size - 2, 0)
  var top = 0.0
  for limb in reverse limbs[dropped..] { top = top * 18_446_744_073_709_551_616.0 + F64(limb) }
  top.log2() + F64(64 * dropped + twos)
}

// Returns -1, 0 or 1, as this number is less than, equal to or greater than `other`.
pub fn Number.compare(self, other: Number) -> Int {
  claim result == (@atoms() - other.atoms()).sign()

  if @unit == other.unit and @divisor == other.divisor { return @count.compare(other.count) }

  sign = @count.sign()
  if sign != other.count.sign() or sign == 0 { return (sign - other.count.sign()).sign() }

  // Each count is multiplied by the other number's divisor.
  (mine, theirs) = (other.log_bounds_times_divisor(@count), @log_bounds_times_divisor(other.count))
  proof cross_multiplying(self, other)
  if @is_far_below(mine, other, theirs) { return -sign }
  if other.is_far_below(theirs, self, mine) { return sign }

  common = @unit.gcd(other.unit)
  (count, other_count) = (@count_of(common), other.count_of(common))
  proof in_common_unit(self, count.value(), other, other_count.value(), common.atoms())
  other.times_divisor(count).compare(@times_divisor(other_count))
}

fn Number.log_bounds_times_divisor(self, n: Integer) -> Bounds {
  proved require n.value() != 0
  claim result.hold_for(n.magnitude.value() * bottom(@divisor))

  bounds = powers.log_bounds(n.magnitude)
  divisor = @divisor else return bounds
  more = powers.log_bounds(divisor.magnitude)
  proof powers.bounds_add(bounds, n.magnitude.value(), more, divisor.magnitude.value())
  Bounds { low: bounds.low + more.low, high: bounds.high + more.high }
}

// A step's comparisons take as long as the rest of it if each multiplies this many pairs of limbs.
const products_per_step = 5000

// Roughly what `compare` costs in steps of the work limit. It has to multiply out numbers that are
// within a few ticks of each other, and a few more if there's a divisor.
pub fn Number.cost_to_compare(self, other: Number) -> Size {
  fives = (@unit.fives - other.unit.fives).abs()
  var cost = powers.cost_of_power(fives), ticks = 8.0
  if other.divisor is some(divisor) {
    limbs = other.count.magnitude.limbs.size + divisor.magnitude.limbs.size
    scale_limbs = 2 + fives / fives_per_word + max(@unit.twos - other.unit.twos, 0) / 64
    cost += limbs * (@count.magnitude.limbs.size + scale_limbs) / products_per_step
    ticks = 11.0
  }

  if cost > 0 and (@log2() - other.log2()).abs() < ticks / F64(ticks_per_bit) { cost } else { 0 }
}

// Whether the bounds on the two counts' logarithms show that this magnitude is the smaller.
fn Number.is_far_below(self, mine: Bounds, other: Number, theirs: Bounds) -> Bool {
  spec size = @count.magnitude.value() * bottom(other.divisor)
  spec other_size = other.count.magnitude.value() * bottom(@divisor)

  proved require mine.hold_for(size), theirs.hold_for(other_size)
  claim if result { size * @unit.atoms() < other_size * other.unit.atoms() }

  cover = powers.twos_to_cover((@unit.fives - other.unit.fives) * ticks_per_bit)
  is_below = mine.high + cover <= theirs.low + (other.unit.twos - @unit.twos) * ticks_per_bit
  proof if is_below {
    powers.less_by_logarithms(
      size,
      @unit.twos + (1 << 64),
      @unit.fives + (1 << 64),
      mine.high,
      other_size,
      other.unit.twos + (1 << 64),
      other.unit.fives + (1 << 64),
      theirs.low,
      ticks_per_bit,
      cover,
    )
    unfold atoms_in(@unit.twos, @unit.fives)
    unfold atoms_in(other.unit.twos, other.unit.fives)
  }

  is_below
}

pub fn Number.equals(self, other: Number) -> Bool { @compare(other) == 0 }

// Returns the e for which radix^e <= this number < radix^(e + 1).
pub fn Number.exponent(self, radix: Radix) -> Int {
  require @count.sign() > 0
  claim radix.atoms(result) <= @atoms() < radix.atoms(result + 1)

  if radix is :binary and @unit.fives == 0 and not @is_endless() {
    bits = @count.magnitude.bit_length()
    proof shifting(@unit.twos, 0, bits - 1)
    proof shifting(@unit.twos, 0, bits)
    return bits - 1 + @unit.twos
  }

  estimate = (@log2() / radix.bits_per_digit()).floor()
  var exponent = estimate.to_int() else panic("an exponent fits in an Int")
  while @compare(radix.power(exponent + 1).number()) >= 0 { exponent += 1 }
  while @compare(radix.power(exponent).number()) < 0 { exponent -= 1 }

  exponent
}
