// Number formats, and rounding into them, forward and backward. Everything here works on
// magnitudes. A negative number is rounded as its magnitude is in the mirrored mode.
import big { Integer }
import ./cut { Cut }
import ./grid { Grid, Rule }
import ./number { Number, Radix, Unit }

// The numbers n * radix^e, where n has at most `precision` digits and e is from `min_unit` to
// `max_unit`. That's a float with subnormals, or a fixed-point field if there's only one e.
pub data Format { radix: Radix, precision: Int, min_unit: Int, max_unit: Int }
  where precision >= 1 and min_unit <= max_unit

pub table Mode | word: Str   | rule: Rule {
  even         | "even"      | :half_even
  half_away    | "half-away" | :half_up
  half_zero    | "half-zero" | :half_down
  zero         | "zero"      | :down
  away         | "away"      | :up
  up           | "up"        | :up
  down         | "down"      | :down
  odd          | "odd"       | :odd
}

// The mode that treats a positive number as this one treats its negative.
pub fn Mode.mirrored(self) -> Mode {
  match self {
    :up => :down
    :down => :up
    :even | :half_away | :half_zero | :zero | :away | :odd => self
  }
}

// What a format can hold.
pub type Value = finite(Number) | infinity

pub fn Value.compare(self, other: Value) -> Int {
  match (self, other) {
    (:finite(a), :finite(b)) => a.compare(b)
    (:finite(_), :infinity) => -1
    (:infinity, :finite(_)) => 1
    (:infinity, :infinity) => 0
  }
}

pub fn Format.largest(self) -> Number {
  count = @radix.power(@precision).count_of(@radix.power(0)).sub_int(1)
  @radix.power(@max_unit).times(count)
}

// The exponent of the last digit of the values around `x`, or none if `x` is a whole step or more
// above the largest value.
fn Format.last_digit_at(self, x: Number) -> Int? {
  if x.is_zero() { return @min_unit }
  exponent = max(x.exponent(@radix) + 1 - @precision, @min_unit)
  if exponent <= @max_unit { exponent } else { none }
}

// The greatest value that isn't above `x`, counted in steps of the gap to the next value.
fn Format.floor(self, x: Number) -> Number {
  unit = @radix.power(@last_digit_at(x) else return @largest())
  unit.times(x.round_index(unit, :down))
}

pub fn Format.holds(self, x: Number) -> Bool { @floor(x).equals(x) }

// The greatest value below the cut, counted as `floor` counts it.
pub fn Format.last_before(self, cut: Cut) -> Number? {
  below = @floor(cut.value)
  if cut.is_after or not below.equals(cut.value) { return below }
  if below.is_zero() { return none }

  // Below a power of the radix the steps are finer, but none is under a sixteenth of this one.
  @floor(below.unit.shifted(-4).times(below.count.shl(4).sub_int(1)))
}

// The least value above the cut.
pub fn Format.first_after(self, cut: Cut) -> Number? {
  :finite(value) = Stage { format: self, mode: :up }.round_after(cut) else return none
  value
}

// A stretch in which a format's values are evenly spaced, `unit` apart.
pub data Band { unit: Unit, end: Cut }

// The band that the numbers right after the cut are in, or none if they're above the largest value.
pub fn Format.band_after(self, cut: Cut) -> Band? {
  exponent = try @last_digit_at(cut.value)
  end = if exponent == @max_unit {
    Cut.after(@largest())
  } else {
    Cut.before(@radix.power(exponent + @precision).number())
  }

  if cut.is_below(end) { Band { unit: @radix.power(exponent), end } } else { none }
}

// One rounding in a chain.
pub data Stage { format: Format, mode: Mode }

// As in IEEE 754, a mode that doesn't round the largest value's neighbors up stays at that value.
fn Stage.can_overflow(self) -> Bool { @mode.rule is not :down | :odd }

fn Stage.overflowed(self) -> Value {
  if @can_overflow() { :infinity } else { :finite(@format.largest()) }
}

pub fn Stage.round(self, take value: Value) -> Value {
  :finite(x) = take value else return :infinity
  @round_after(Cut.before(x))
}

// What the numbers right after the cut are rounded to.
pub fn Stage.round_after(self, cut: Cut) -> Value {
  exponent = @format.last_digit_at(cut.value) else return @overflowed()
  unit = @format.radix.power(exponent)
  rounded = unit.times(@quarters().round_index(cut.position(unit.shifted(-1))))
  if exponent == @format.max_unit and @format.last_digit_at(rounded) is none {
    return @overflowed()
  }

  :finite(rounded)
}

// Rounds backward: the numbers above the result are just those that are rounded to above `cut`.
// None is the cut between the finite numbers and infinity.
pub fn Stage.pull_back(self, cut: Cut?) -> Cut? {
  below = if cut is some(finite) {
    @format.last_before(finite) else return Cut.before(Number.of(0))
  } else {
    @format.largest()
  }

  next = below.count.add_int(1)
  if not @can_overflow() and @format.last_digit_at(below.unit.times(next)) is none { return none }
  Cut.at_position(@quarters().threshold(next.shl(2)), below.unit.shifted(-1))
}

// A step has four positions: its value, the numbers below the midpoint, the midpoint and the rest.
fn Stage.quarters(self) -> Grid { Grid { step: Integer.from_int(4), rule: @mode.rule } }
