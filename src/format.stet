// Number formats, and rounding into them, forward and backward. Everything here works on
// magnitudes. A negative number is rounded as its magnitude is in the mirrored mode.
part proofs/format

import big { Integer }
import ./cut { Cut, atoms_of, position_decides, position_of, start_of }
import ./grid { Grid, Rule, is_multiple, rounded_index }
import ./number { Number, Radix, Unit, infinity }

// The numbers n * radix^e, where n has at most `precision` digits and e is from `min_unit` to
// `max_unit`. That's a float with subnormals, or a fixed-point field if there's only one e.
pub data Format { radix: Radix, precision: Int, min_unit: Int, max_unit: Int }
  where precision >= 1 and min_unit <= max_unit

pub fn Format.is_float(self) -> Bool { @min_unit < @max_unit }

// The size of the largest value.
pub spec fn Format.limit(self) -> Int {
  @radix.atoms(@max_unit + @precision) - @radix.atoms(@max_unit)
}

// The least e that leaves a magnitude at most `precision` digits, or `highest` if none below it
// does.
spec fn Format.exponent_up_to(self, size: Int, highest: Int) -> Int {
  decreases highest - @min_unit

  if highest <= @min_unit { return @min_unit }
  if size >= @radix.atoms(highest - 1 + @precision) {
    highest
  } else {
    @exponent_up_to(size, highest - 1)
  }
}

// The gap between the values around a magnitude.
pub spec fn Format.step_at(self, size: Int) -> Int {
  opaque

  claim result > 0

  @radix.atoms(@exponent_up_to(size, @max_unit))
}

// Whether a number of either sign is one of the format's values.
pub spec fn Format.has(self, x: Int) -> Bool {
  x.abs() <= @limit() and is_multiple(x.abs(), @step_at(x.abs()))
}

pub table Mode | word: Str   | rule: Rule {
  even         | "even"      | :half_even
  half_away    | "half-away" | :half_up
  half_zero    | "half-zero" | :half_down
  zero         | "zero"      | :down
  away         | "away"      | :up
  up           | "up"        | :up
  down         | "down"      | :down
  odd          | "odd"       | :odd
}

// How a mode rounds the magnitude of a number that has this sign.
spec fn Mode.rule_for(self, is_negative: Bool) -> Rule {
  match self {
    :even => :half_even
    :half_away => :half_up
    :half_zero => :half_down
    :zero => :down
    :away => :up
    :up => if is_negative { :down } else { :up }
    :down => if is_negative { :up } else { :down }
    :odd => :odd
  }
}

// The mode that treats a positive number as this one treats its negative.
pub fn Mode.mirrored(self) -> Mode {
  match self {
    :up => :down
    :down => :up
    :even | :half_away | :half_zero | :zero | :away | :odd => self
  }
}

// What a format can hold.
pub type Value = finite(Number) | infinity

pub spec fn Value.atoms(self) -> Int {
  if self is :finite(x) { x.atoms() } else { infinity() }
}

pub fn Value.compare(self, other: Value) -> Int {
  claim result == (@atoms() - other.atoms()).sign()

  match (self, other) {
    (:finite(a), :finite(b)) => a.compare(b)
    (:finite(_), :infinity) => -1
    (:infinity, :finite(_)) => 1
    (:infinity, :infinity) => 0
  }
}

pub fn Format.largest(self) -> Number {
  claim result.atoms() == @limit() and result.unit.atoms() == @step_at(@limit())
  claim result.divisor is none

  proof limit_is_last(self)
  proof number.more_digits(@radix, 0, @precision)
  proof number.more_digits(@radix, @max_unit, @precision)
  count = @radix.power(@precision).count_of(@radix.power(0)).sub_int(1)
  prove count.value() == big.power(@radix.base(), @precision) - 1
  @radix.power(@max_unit).times(count)
}

// The exponent of the last digit of the values around `x`, or none if `x` is a whole step or more
// above the largest value.
fn Format.last_digit_at(self, x: Number) -> Int? {
  require not x.is_negative()
  claim (result is none) == (x.atoms() >= @radix.atoms(@max_unit + @precision))
  claim if result is some(exponent) { @is_exponent_at(x.atoms(), exponent) }

  if x.is_zero() { return @min_unit }
  first_digit = x.exponent(@radix)
  proof exponent_from_first_digit(self, x.atoms(), first_digit)
  exponent = max(first_digit + 1 - @precision, @min_unit)
  if exponent <= @max_unit { exponent } else { none }
}

// `value` is the greatest value below `bound`, and its unit is the gap to the next one.
pub spec fn Format.is_last_below(self, bound: Int, value: Number) -> Bool {
  (size, step) = (value.atoms(), value.unit.atoms())
  0 <= size < bound
    and value.divisor is none
    and @has(size)
    and step == @step_at(size)
    and (size == @limit() or bound <= size + step)
}

pub proof fn none_after_last(format: Format, bound: Int, value: Number) {
  require format.is_last_below(bound, value)
  claim every x in value.atoms() + 1..bound { not format.has(x) } by {
    next_point(format, value.atoms(), x)
  }
}

// The greatest value that isn't above `x`, counted in steps of the gap to the next value.
fn Format.floor(self, x: Number) -> Number {
  require not x.is_negative()
  claim @is_last_below(x.atoms() + 1, result)

  proof neighbors(self, x.atoms())
  proof limit_is_last(self)
  proof next_point(self, @limit(), @point_below(x.atoms()))
  exponent = @last_digit_at(x) else return @largest()
  proof step_at_exponent(self, x.atoms(), exponent)
  unit = @radix.power(exponent)
  unit.times(x.round_index(unit, :down))
}

pub fn Format.holds(self, x: Number) -> Bool {
  require not x.is_negative()
  claim result == @has(x.atoms())

  below = @floor(x)
  proof next_point(self, below.atoms(), x.atoms())
  below.equals(x)
}

// The greatest value below the cut, counted as `floor` counts it.
pub fn Format.last_before(self, cut: Cut) -> Number? {
  require not cut.value.is_negative()
  claim if result is some(value) { @is_last_below(cut.atoms(), value) } else { cut.atoms() == 0 }

  below = @floor(cut.value)
  if cut.is_after or not below.equals(cut.value) { return below }
  if below.is_zero() { return none }

  // Below a power of the radix the steps are finer, but none is under a sixteenth of this one.
  sixteenth = below.unit.shifted(-4)
  inside = sixteenth.times(below.count.shl(4).sub_int(1))
  proof number.halving(below.unit)
  prove inside.atoms() == below.atoms() - sixteenth.atoms()
  proof previous_step(self, below.atoms(), sixteenth.atoms())
  previous = @floor(inside)
  proof next_point(self, previous.atoms(), inside.atoms())
  previous
}

// The least value above the cut.
pub fn Format.first_after(self, cut: Cut) -> Number? {
  require not cut.value.is_negative()
  claim if result is some(value) { value.atoms() >= cut.atoms() and @has(value.atoms()) }
  claim every x in cut.atoms()..infinity() {
    if @has(x) { result is some(value) and value.atoms() <= x }
  } by {
    rounding_gives_a_neighbor(Stage { format: self, mode: :up }, cut.atoms(), x)
  }

  upward = Stage { format: self, mode: :up }
  proof rounding_gives_a_neighbor(upward, cut.atoms(), 0)
  :finite(value) = upward.round_after(cut) else return none
  value
}

// How many values are above zero and not above this magnitude. So neighbors' ranks are 1 apart.
pub spec fn Format.rank(self, size: Int) -> Int {
  decreases size
  claim 0 <= result <= max(size, 0)

  if size <= 0 { return 0 }
  @rank(size - 1) + if @has(size) { 1 } else { 0 }
}

// The least count that has all of the format's digits, and how many such counts there are. Each
// exponent above the lowest adds that many values.
fn Format.full_counts(self) -> (Integer, Integer) {
  claim result.0.value() == @least_count() and result.1.value() == @counts_per_exponent()

  proof number.more_digits(@radix, 0, @precision - 1)
  least = @radix.power(@precision - 1).count_of(@radix.power(0))
  (least, least.mul_int(if @radix is :decimal { 9 } else { 1 }))
}

pub fn Format.rank_of(self, value: Number) -> Integer {
  proved require value.atoms() >= 0, @has(value.atoms())
  claim result.value() == @rank(value.atoms())

  exponent = @last_digit_at(value) else panic("a value isn't above the largest")
  proof step_at_exponent(self, value.atoms(), exponent)
  proof rank_below(self, value.atoms())
  (_, per_exponent) = @full_counts()
  value.round_index(@radix.power(exponent), :down).add(per_exponent.mul_int(exponent - @min_unit))
}

// The value that has this rank, or none if the largest has a lower one.
pub fn Format.value_at(self, rank: Integer) -> Number? {
  require not rank.negative
  claim if result is some(value) {
    value.atoms() >= 0 and @has(value.atoms()) and @rank(value.atoms()) == rank.value()
  } else {
    @rank(@limit()) < rank.value()
  }

  (least, per_exponent) = @full_counts()
  if rank.compare(least) < 0 {
    proof count_bounds(self, rank.value(), @min_unit)
    return @radix.power(@min_unit).times(rank)
  }

  proof largest_rank(self)
  above = grid.divide(rank.sub(least), per_exponent)
  if above.quotient.compare(Integer.from_int(@max_unit - @min_unit)) > 0 { return none }
  exponents = above.quotient.to_int() else panic("it's no more than the format has")

  // This count has all of the digits, so its rank is itself plus what the exponents below it add.
  count = least.add(above.remainder)
  proof count_bounds(self, count.value(), @min_unit + exponents)
  proof rank_of_count(self, count.value(), @min_unit + exponents)
  @radix.power(@min_unit + exponents).times(count)
}

// A stretch in which a format's values are evenly spaced, `unit` apart.
pub data Band { unit: Unit, end: Cut }

pub spec fn Format.has_band(self, start: Int, band: Band) -> Bool {
  0 <= start
    and band.end.atoms() <= @limit() + 1
    and every x in start..band.end.atoms() { @step_at(x) == band.unit.atoms() }
}

// Within a band, a format is an even grid.
pub proof fn band_is_grid(stage: Stage, start: Int, band: Band, x: Int) {
  spec step = band.unit.atoms()

  require stage.format.has_band(start, band), start <= x < band.end.atoms()

  claim stage.rounded(x) == rounded_index(x, step, stage.mode.rule) * step

  rounding_a_magnitude(stage, x)
}

// The band that the numbers right after the cut are in, or none if they're above the largest value.
pub fn Format.band_after(self, cut: Cut) -> Band? {
  require not cut.value.is_negative()
  claim if result is some(band) {
    cut.atoms() < band.end.atoms() and @has_band(cut.atoms(), band)
  }

  exponent = try @last_digit_at(cut.value)
  end = if exponent == @max_unit {
    Cut.after(@largest())
  } else {
    Cut.before(@radix.power(exponent + @precision).number())
  }

  proof limit_is_last(self)
  proof powers_rise(@radix, exponent + @precision, @max_unit - 1 + @precision)
  prove every x in cut.atoms()..end.atoms() { @step_at(x) == @radix.atoms(exponent) } by {
    step_at_exponent(self, x, exponent)
  }

  if cut.is_below(end) { Band { unit: @radix.power(exponent), end } } else { none }
}

// One rounding in a chain.
pub data Stage { format: Format, mode: Mode }

// What a number of either sign is rounded to, as IEEE 754 defines it: round as if the values went
// on for ever, and then see whether that's too large.
pub spec fn Stage.rounded(self, x: Int) -> Int {
  opaque

  (size, rule) = (x.abs(), @mode.rule_for(x < 0))
  if size >= infinity() { return x.sign() * infinity() }

  step = @format.step_at(size)
  unlimited = rounded_index(size, step, rule) * step
  overflowed = if rule is :down | :odd { @format.limit() } else { infinity() }
  x.sign() * if unlimited <= @format.limit() { unlimited } else { overflowed }
}

// Whether a number of either sign would be rounded to above the largest value, if the values went
// on for ever. However far apart they'd be up there, the first is a step above the largest.
pub spec fn Stage.is_too_large(self, x: Int) -> Bool {
  opaque

  step = @format.step_at(x.abs())
  rounded_index(x.abs(), step, @mode.rule_for(x < 0)) * step > @format.limit()
}

// As in IEEE 754, a mode that doesn't round the largest value's neighbors up stays at that value.
fn Stage.can_overflow(self) -> Bool { @mode.rule is not :down | :odd }

fn Stage.overflowed(self) -> Value {
  if @can_overflow() { :infinity } else { :finite(@format.largest()) }
}

pub fn Stage.round(self, take value: Value) -> Value {
  claim result.atoms() == @rounded((old value).atoms()) and result.atoms() >= 0

  :finite(x) = take value else return :infinity
  @round_after(Cut.before(x))
}

// What the numbers right after the cut are rounded to.
pub fn Stage.round_after(self, cut: Cut) -> Value {
  require not cut.value.is_negative()
  claim result.atoms() == @rounded(cut.atoms()) and result.atoms() >= 0

  proof rounding_a_magnitude(self, cut.atoms())
  proof same_exponent(@format, cut.value.atoms(), cut.atoms())
  exponent = @format.last_digit_at(cut.value) else return @overflowed()
  unit = @format.radix.power(exponent)
  proof step_at_exponent(@format, cut.atoms(), exponent)
  proof number.halving(unit)
  proof position_decides(cut.atoms(), number.atoms_in(unit.twos - 1, unit.fives), 1, @mode.rule)
  rounded = unit.times(@quarters().round_index(cut.position(unit.shifted(-1))))
  if exponent == @format.max_unit and @format.last_digit_at(rounded) is none {
    return @overflowed()
  }

  :finite(rounded)
}

// Rounds backward: the numbers above the result are just those that are rounded to above `cut`.
// None is the cut between the finite numbers and infinity.
pub fn Stage.pull_back(self, cut: Cut?) -> Cut? {
  claim every x in 0..=infinity() { (@rounded(x) >= atoms_of(cut)) == (x >= atoms_of(result)) } by {
    threshold_splits(self, atoms_of(cut), atoms_of(result), x)
  }

  claim atoms_of(result) >= 0

  proof limit_is_last(@format)
  below = if cut is some(finite) {
    @format.last_before(finite) else return Cut.before(Number.of(0))
  } else {
    @format.largest()
  }

  prove @format.is_last_below(atoms_of(cut), below)
  next = below.count.add_int(1)
  prove next.value() * below.unit.atoms() == below.atoms() + below.unit.atoms()

  proof next_point(@format, below.atoms(), @format.limit())
  proof never_overflows(self)
  if not @can_overflow() and @format.last_digit_at(below.unit.times(next)) is none { return none }

  position = @quarters().threshold(next.shl(2))
  half = below.unit.shifted(-1)
  proof number.halving(below.unit)
  proof threshold_in_step(next.value(), half.atoms(), @mode.rule, position.value())
  proof threshold_above(
    self,
    below.atoms(),
    atoms_of(cut),
    start_of(position.value(), half.atoms()),
  )
  Cut.at_position(position, half)
}

// The magnitudes above this cut are too large. In a mode that never reaches infinity, they start a
// whole step above the largest value.
pub fn Stage.too_large_from(self) -> Cut {
  claim every x in 0..infinity() { @is_too_large(x) == (x >= result.atoms()) } by {
    too_large_magnitude(self, x)
  }

  claim result.atoms() > 0

  @pull_back(none)
    else Cut.before(@format.radix.power(@format.max_unit + @format.precision).number())
}

// A step has four positions: its value, the numbers below the midpoint, the midpoint and the rest.
fn Stage.quarters(self) -> Grid { Grid { step: Integer.from_int(4), rule: @mode.rule } }

// What follows is claimed of the definition, so that a slip in it wouldn't go unnoticed.

// A format's values are just the numbers that its declaration describes.
pub proof fn values_are_short_numbers(format: Format, x: Int, digits: Int, exponent: Int) {
  spec base = format.radix.base()

  claim if format.min_unit <= exponent <= format.max_unit
      and 0 <= digits < big.power(base, format.precision)
      and x.abs() == digits * format.radix.atoms(exponent) {
    format.has(x)
  } by {
    short_number_is_value(format, digits, exponent)
  }

  claim if format.has(x) {
    any e in format.min_unit..=format.max_unit {
      is_multiple(x.abs(), format.radix.atoms(e))
        and x.abs() < big.power(base, format.precision) * format.radix.atoms(e)
    }
  } by {
    value_is_short_number(format, x.abs())
  }
}

// A number is rounded to a value or an infinity, and never past a value. So a value stays as it is,
// and only a number beyond the largest value can overflow.
pub proof fn rounding_gives_a_neighbor(stage: Stage, x: Int, value: Int) {
  spec rounded = stage.rounded(x)

  claim stage.format.has(rounded) or rounded.abs() == infinity()
  claim if stage.format.has(value) {
    (value > x or value <= rounded) and (value < x or value >= rounded)
  }

  signed_rounding(stage, x, value)
}

// The directed modes go the way that they're named, whatever the sign.
pub proof fn rounding_goes_its_way(stage: Stage, x: Int) {
  spec rounded = stage.rounded(x)

  require x.abs() < infinity()

  claim if stage.mode is :up { rounded >= x }
  claim if stage.mode is :down { rounded <= x }
  claim if stage.mode is :away { rounded.abs() >= x.abs() }
  claim if stage.mode is :zero { rounded.abs() <= x.abs() }

  signed_rounding(stage, x, 0)
}

// The modes to nearest pass over no nearer value, and overflow from half a step above the largest.
pub proof fn rounding_is_nearest(stage: Stage, x: Int, value: Int) {
  spec rounded = stage.rounded(x)
  spec excess =
    2 * (x.abs() - stage.format.limit()) - stage.format.radix.atoms(stage.format.max_unit)

  require stage.mode is :even | :half_away | :half_zero, stage.format.has(value)

  claim if rounded.abs() == infinity() {
    excess >= 0
  } else {
    excess <= 0 and (rounded - x).abs() <= (value - x).abs()
  }

  claim if rounded.abs() < infinity() and (rounded - x).abs() == (value - x).abs() {
    (stage.mode is not :half_away or rounded.abs() >= value.abs())
      and (stage.mode is not :half_zero or rounded.abs() <= value.abs())
  }

  signed_rounding(stage, x, value)
  next_point(stage.format, stage.format.limit(), x.abs())
}

// No number that fits is called too large, and none that becomes an infinity or loses a whole step
// at the top escapes that.
pub proof fn too_large_is_overflow(stage: Stage, x: Int) {
  spec excess = x.abs() - stage.format.limit()

  require x.abs() < infinity()

  claim if excess <= 0 { not stage.is_too_large(x) }
  claim if stage.rounded(x).abs() == infinity() { stage.is_too_large(x) }
  claim if excess >= stage.format.radix.atoms(stage.format.max_unit) { stage.is_too_large(x) }

  signed_rounding(stage, x, 0)
  next_point(stage.format, stage.format.limit(), x.abs())
  no_point_between(
    stage.format,
    x.abs(),
    stage.format.limit() + stage.format.radix.atoms(stage.format.max_unit),
  )
}

// A larger magnitude is never rounded to less, even where the spacing changes.
pub proof fn rounding_keeps_order(stage: Stage, x: Int, y: Int) {
  require 0 <= x <= y
  claim 0 <= stage.rounded(x) <= stage.rounded(y) <= infinity()

  signed_rounding(stage, x, 0)
  unlimited_keeps_order(stage.format, x, y, stage.mode.rule_for(false))
}

// The value after this one has the next rank, also across a change of exponent.
pub proof fn neighbors_are_one_apart(format: Format, value: Int) {
  spec next = value + format.step_at(value)

  require 0 <= value < format.limit(), format.has(value)

  claim format.has(next) and format.rank(next) == format.rank(value) + 1

  limit_is_last(format)
  next_point(format, value, format.limit())
  rank_in_step(format, value, next - 1)
}

// No two values have the same rank.
pub proof fn ranks_rise(format: Format, low: Int, high: Int) {
  require 0 <= low <= high
  decreases high - low
  claim format.rank(low) <= format.rank(high)
  claim if low < high and format.has(high) { format.rank(low) < format.rank(high) }

  if low < high { ranks_rise(format, low, high - 1) }
}

// Rounding a negative number's magnitude in the mirrored mode, as the code does, is right.
pub proof fn mirroring(stage: Stage, mirror: Stage, x: Int) {
  require mirror.format == stage.format, mirror.mode == stage.mode.mirrored()
  claim stage.rounded(-x) == -mirror.rounded(x)
}

// A format with fewer digits, and the same least step and top, has only values of the full one.
pub proof fn fewer_digits(short: Format, full: Format, x: Int) {
  require short.radix == full.radix,
    short.min_unit == full.min_unit,
    short.precision <= full.precision
  require short.max_unit + short.precision == full.max_unit + full.precision, short.has(x)
  claim full.has(x)

  spec (coarse, fine) = (short.exponent_at(x.abs()), full.exponent_at(x.abs()))
  powers_rise(full.radix, full.max_unit, short.max_unit)
  powers_rise(full.radix, coarse + short.precision, fine - 1 + full.precision)
  power_divides(full.radix, fine, coarse)
}

// A number with few enough digits is a value if it's below the top, and either normal or a whole
// count of the least step.
pub proof fn short_enough(format: Format, x: Int, digits: Int) {
  spec radix = format.radix

  require radix.can_write(x, digits), digits <= format.precision
  require x.abs() < radix.atoms(format.max_unit + format.precision)
  require x.abs() >= radix.atoms(format.min_unit + format.precision - 1)
    or is_multiple(x.abs(), radix.atoms(format.min_unit))

  claim format.has(x)

  spec exponent = format.exponent_at(x.abs())
  prove every last in -(1 << 64)..1 << 64 {
    if is_multiple(x.abs(), radix.atoms(last)) and x.abs() < radix.atoms(last + digits) {
      format.is_point(x.abs())
    }
  } by {
    powers_rise(radix, last + digits, exponent - 1 + format.precision)
    if exponent <= last { power_divides(radix, exponent, last) }
  }

  limit_is_last(format)
  next_point(format, format.limit(), x.abs())
}

// Every value is a whole count of the least step.
pub proof fn values_are_whole_steps(format: Format, x: Int) {
  require format.has(x)
  claim is_multiple(x.abs(), format.radix.atoms(format.min_unit))

  power_divides(format.radix, format.min_unit, format.exponent_at(x.abs()))
}

// Only a Number can be a value, and not what lies between two of them.
pub proof fn values_are_even(format: Format, x: Int) {
  require format.has(x)
  claim x.floor_mod(2) == 0

  power_is_even(format.radix, format.exponent_at(x.abs()))
}
