part of format

spec fn Format.is_exponent_at(self, size: Int, exponent: Int) -> Bool {
  @min_unit <= exponent <= @max_unit
    and (exponent == @min_unit or size >= @radix.atoms(exponent - 1 + @precision))
    and (exponent == @max_unit or size < @radix.atoms(exponent + @precision))
}

proof fn exponent_exists(format: Format, size: Int, highest: Int) {
  spec exponent = format.exponent_up_to(size, highest)

  require format.min_unit <= highest <= format.max_unit
  require highest == format.max_unit or size < format.radix.atoms(highest + format.precision)
  decreases highest - format.min_unit

  claim format.is_exponent_at(size, exponent)

  if highest > format.min_unit and size < format.radix.atoms(highest - 1 + format.precision) {
    exponent_exists(format, size, highest - 1)
  }
}

spec fn Format.exponent_at(self, size: Int) -> Int {
  opaque

  claim @is_exponent_at(size, result) and @step_at(size) == @radix.atoms(result) by {
    exponent_exists(self, size, @max_unit)
  }

  @exponent_up_to(size, @max_unit)
}

proof fn powers_rise(radix: Radix, low: Int, high: Int) {
  require low >= -(1 << 64), high >= -(1 << 64)
  claim if low <= high { radix.atoms(low) <= radix.atoms(high) }
  claim if low < high { 2 * radix.atoms(low) <= radix.atoms(high) }

  if low <= high { number.more_digits(radix, low, high - low) }
}

proof fn step_at_exponent(format: Format, size: Int, exponent: Int) {
  require format.is_exponent_at(size, exponent)
  claim format.exponent_at(size) == exponent
    and format.step_at(size) == format.radix.atoms(exponent)

  spec other = format.exponent_at(size)
  powers_rise(format.radix, other + format.precision, exponent - 1 + format.precision)
  powers_rise(format.radix, exponent + format.precision, other - 1 + format.precision)
}

proof fn exponent_from_first_digit(format: Format, size: Int, first: Int) {
  spec exponent = max(first + 1 - format.precision, format.min_unit)

  require first >= -(1 << 64), format.radix.atoms(first) <= size < format.radix.atoms(first + 1)

  claim (exponent > format.max_unit)
    == (size >= format.radix.atoms(format.max_unit + format.precision))
  claim if exponent <= format.max_unit { format.is_exponent_at(size, exponent) }

  powers_rise(format.radix, format.max_unit + format.precision, first)
  powers_rise(format.radix, first + 1, format.max_unit + format.precision)
  powers_rise(format.radix, first + 1, exponent + format.precision)
}

proof fn power_is_even(radix: Radix, exponent: Int) {
  require exponent > -(1 << 64)
  claim radix.atoms(exponent).floor_mod(2) == 0
}

// No band ends between a Number and the numbers right after it.
proof fn same_exponent(format: Format, value: Int, after: Int) {
  spec top = format.radix.atoms(format.max_unit + format.precision)

  require value.floor_mod(2) == 0, value <= after <= value + 1

  claim (value >= top) == (after >= top)
  claim every exponent in format.min_unit..=format.max_unit {
    if format.is_exponent_at(value, exponent) { format.is_exponent_at(after, exponent) }
  }
}

// A magnitude that would be a value, if the top band went on for ever.
spec fn Format.is_point(self, size: Int) -> Bool { size >= 0 and is_multiple(size, @step_at(size)) }

spec fn Format.point_below(self, size: Int) -> Int {
  size.floor_div(@step_at(size)) * @step_at(size)
}

proof fn power_divides(radix: Radix, low: Int, high: Int) {
  require -(1 << 64) <= low <= high
  claim is_multiple(radix.atoms(high), radix.atoms(low))

  number.more_digits(radix, low, high - low)
}

proof fn multiples_are_apart(a: Int, b: Int, step: Int) {
  require is_multiple(a, step), is_multiple(b, step)
  claim a >= b or a + step <= b
  claim is_multiple(a + step, step) and is_multiple(a - step, step)
}

// A point's step takes it to the next point, and the numbers on the way have the same step.
proof fn next_point(format: Format, point: Int, size: Int) {
  spec step = format.step_at(point)

  require format.is_point(point)

  claim format.is_point(point + step)
  claim if point <= size < point + step {
    format.step_at(size) == step
      and format.point_below(size) == point
      and format.is_point(size) == (size == point)
  }

  spec exponent = format.exponent_at(point)
  spec end = format.radix.atoms(exponent + format.precision)
  power_divides(format.radix, exponent, exponent + format.precision)
  multiples_are_apart(point, end, step)
  if point <= size < point + step {
    step_at_exponent(format, size, exponent)
    prove size.floor_div(step) == point.floor_div(step)
  }

  if exponent < format.max_unit and point + step == end {
    step_at_exponent(format, end, exponent + 1)
    power_divides(format.radix, exponent + 1, exponent + format.precision)
  } else {
    step_at_exponent(format, point + step, exponent)
  }
}

// Every magnitude lies in the step that starts at some point.
proof fn neighbors(format: Format, size: Int) {
  spec step = format.step_at(size)
  spec below = format.point_below(size)

  require size >= 0

  claim below <= size < below + step and format.step_at(below) == step
  claim format.is_point(below) and format.is_point(below + step)

  spec exponent = format.exponent_at(size)
  power_divides(format.radix, exponent, exponent - 1 + format.precision)
  step_at_exponent(format, below, exponent)
  next_point(format, below, size)
}

proof fn limit_is_last(format: Format) {
  spec step = format.radix.atoms(format.max_unit)

  claim format.step_at(format.limit()) == step and format.is_point(format.limit())
  claim 0 < format.limit() and format.limit() + step < infinity()
  claim format.limit() >= format.radix.atoms(format.max_unit - 1 + format.precision)

  spec top = format.max_unit + format.precision
  powers_rise(format.radix, format.max_unit, top - 1)
  power_divides(format.radix, format.max_unit, top)
  number.below_infinity(top, if format.radix is :decimal { top } else { 0 })
}

// No point lies strictly between a magnitude's two neighbors.
proof fn no_point_between(format: Format, size: Int, point: Int) {
  require size >= 0, format.is_point(point)
  claim point <= format.point_below(size)
    or point >= format.point_below(size) + format.step_at(size)

  neighbors(format, size)
  next_point(format, format.point_below(size), point)
}

spec fn Format.unlimited(self, size: Int, rule: Rule) -> Int {
  rounded_index(size, @step_at(size), rule) * @step_at(size)
}

// All that the code and the other lemmas need of the definition of rounding.
proof fn rounding_a_magnitude(stage: Stage, size: Int) {
  spec format = stage.format
  spec unlimited = format.unlimited(size, stage.mode.rule)
  spec below = format.point_below(size)
  spec top = format.radix.atoms(format.max_unit + format.precision)

  require 0 <= size < infinity()

  claim unlimited == below or (size > below and unlimited == below + format.step_at(size))
  claim stage.rounded(size)
    == if unlimited <= format.limit() {
      unlimited
    } else if stage.mode.rule is :down | :odd {
      format.limit()
    } else {
      infinity()
    }

  claim format.is_point(unlimited) and (unlimited > format.limit()) == (unlimited >= top)
  claim if size >= top { unlimited >= top }
  claim if size <= format.limit() or format.exponent_at(size) < format.max_unit {
    unlimited <= format.limit()
  }

  neighbors(format, size)
  limit_is_last(format)
  next_point(format, format.limit(), unlimited)
  no_point_between(format, size, format.limit())
}

proof fn short_number_is_value(format: Format, digits: Int, exponent: Int) {
  spec size = digits * format.radix.atoms(exponent)

  require format.min_unit <= exponent <= format.max_unit
  require 0 <= digits < big.power(format.radix.base(), format.precision)

  claim format.has(size)

  spec least = format.exponent_at(size)
  number.more_digits(format.radix, exponent, format.precision)
  prove 0 <= size < format.radix.atoms(exponent + format.precision)
  powers_rise(format.radix, exponent + format.precision, least - 1 + format.precision)
  power_divides(format.radix, least, exponent)
  grid.multiple_of_multiple(size, format.radix.atoms(exponent), format.radix.atoms(least))
  limit_is_last(format)
}

proof fn value_is_short_number(format: Format, size: Int) {
  require size >= 0, format.has(size)
  claim size
    < big.power(format.radix.base(), format.precision)
      * format.radix.atoms(format.exponent_at(size))

  number.more_digits(format.radix, format.exponent_at(size), format.precision)
}

proof fn signed_rounding(stage: Stage, x: Int, value: Int) {
  spec format = stage.format
  spec rule = stage.mode.rule_for(x < 0)
  spec unlimited = format.unlimited(x.abs(), rule)
  spec below = format.point_below(x.abs())
  spec above = below + format.step_at(x.abs())
  spec size = if x.abs() >= infinity() {
    infinity()
  } else if unlimited <= format.limit() {
    unlimited
  } else if rule is :down | :odd {
    format.limit()
  } else {
    infinity()
  }

  claim stage.rounded(x) == if x < 0 { -size } else { size }
  claim 0 <= below <= x.abs() < above
    and (unlimited == below or (x.abs() > below and unlimited == above))
  claim (rule is not :up or unlimited >= x.abs()) and (rule is not :down or unlimited == below)
  claim format.is_point(unlimited)
    and format.has(format.limit())
    and 0 < format.limit() < infinity()
  claim format.limit() <= below or format.limit() >= above
  claim format.step_at(format.limit()) == format.radix.atoms(format.max_unit)
  claim format.limit() + format.radix.atoms(format.max_unit) < infinity()
  claim if format.has(value) { value.abs() <= below or value.abs() >= above }

  neighbors(format, x.abs())
  limit_is_last(format)
  if format.has(value) { no_point_between(format, x.abs(), value.abs()) }
}

proof fn unlimited_keeps_order(format: Format, x: Int, y: Int, rule: Rule) {
  require 0 <= x <= y
  claim format.unlimited(x, rule) <= format.unlimited(y, rule)

  neighbors(format, x)
  neighbors(format, y)
  next_point(format, format.point_below(x), y)
  no_point_between(format, y, format.point_below(x) + format.step_at(x))
}

// The step that ends at a point is longer than a sixteenth of the one that starts there.
proof fn previous_step(format: Format, point: Int, sixteenth: Int) {
  spec inside = point - sixteenth

  require format.is_point(point), point > 0, format.step_at(point) == 16 * sixteenth

  claim inside >= 0 and format.point_below(inside) + format.step_at(inside) >= point

  spec exponent = format.exponent_at(point)
  spec start = format.radix.atoms(exponent - 1 + format.precision)
  number.next_digit(format.radix, exponent - 1)
  if exponent == format.min_unit or inside >= start {
    step_at_exponent(format, inside, exponent)
  } else {
    step_at_exponent(format, inside, exponent - 1)
  }

  multiples_are_apart(
    format.point_below(inside) + format.step_at(inside),
    point,
    format.step_at(inside),
  )
}

// `least` is the least magnitude that's rounded to `target` or above.
spec fn Stage.has_threshold(self, target: Int, least: Int) -> Bool {
  0 <= least <= infinity()
    and @rounded(least) >= target
    and (least == 0 or @rounded(least - 1) < target)
}

proof fn threshold_splits(stage: Stage, target: Int, least: Int, x: Int) {
  require stage.has_threshold(target, least), x >= 0
  claim (stage.rounded(x) >= target) == (x >= least)

  if x >= least {
    rounding_keeps_order(stage, least, x)
  } else {
    rounding_keeps_order(stage, x, least - 1)
  }
}

proof fn never_overflows(stage: Stage) {
  claim stage.rounded(infinity()) == infinity()
  claim if stage.mode.rule is :down | :odd { stage.rounded(infinity() - 1) <= stage.format.limit() }
}

// A threshold among a step's four positions is a threshold among its numbers.
proof fn threshold_in_step(index: Int, half: Int, rule: Rule, position: Int) {
  spec least = start_of(position, half)

  require half > 1,
    rounded_index(position - 1, 4, rule) < index,
    rounded_index(position, 4, rule) >= index

  claim (index - 1) * (2 * half) < least <= index * (2 * half)
  claim rounded_index(least, 2 * half, rule) * (2 * half) >= index * (2 * half)
  claim rounded_index(least - 1, 2 * half, rule) * (2 * half) < index * (2 * half)

  cut.position_order(least, position, half)
  cut.position_order(least - 1, position, half)
  position_decides(least, half, 1, rule)
  position_decides(least - 1, half, 1, rule)
  prove 4 * index - 4 < position <= 4 * index
}

proof fn threshold_above(stage: Stage, below: Int, target: Int, least: Int) {
  spec format = stage.format
  spec step = format.step_at(below)

  require 0 <= below < target <= infinity(), format.has(below), below < least <= below + step
  require if below == format.limit() {
    stage.mode.rule is not :down | :odd
  } else {
    target <= below + step
  }

  require rounded_index(least, step, stage.mode.rule) * step >= below + step
  require rounded_index(least - 1, step, stage.mode.rule) * step < below + step

  claim stage.has_threshold(target, least)

  limit_is_last(format)
  next_point(format, below, least)
  next_point(format, below, least - 1)
  rounding_a_magnitude(stage, least)
  rounding_a_magnitude(stage, least - 1)
}

// The largest value's last digit is odd, so rounding to odd stays there for a whole step.
proof fn too_large_magnitude(stage: Stage, size: Int) {
  spec format = stage.format

  require 0 <= size < infinity()

  claim stage.is_too_large(size)
    == if stage.mode.rule is :down | :odd {
      size >= format.radix.atoms(format.max_unit + format.precision)
    } else {
      stage.rounded(size) == infinity()
    }

  spec count = big.power(format.radix.base(), format.precision) - 1
  rounding_a_magnitude(stage, size)
  limit_is_last(format)
  next_point(format, format.limit(), size)
  number.more_digits(format.radix, format.max_unit, format.precision)
  prove count.floor_mod(2) == 1
  prove format.limit() == count * format.radix.atoms(format.max_unit)
}

spec fn Format.least_count(self) -> Int { big.power(@radix.base(), @precision - 1) }

spec fn Format.counts_per_exponent(self) -> Int { (@radix.base() - 1) * @least_count() }

// A value is written in just one such way: with all of its digits, or at the lowest exponent.
spec fn Format.is_count(self, count: Int, exponent: Int) -> Bool {
  @min_unit <= exponent <= @max_unit
    and 0 <= count < @radix.base() * @least_count()
    and (exponent == @min_unit or count >= @least_count())
}

proof fn count_bounds(format: Format, count: Int, exponent: Int) {
  spec step = format.radix.atoms(exponent)
  spec size = count * step

  require format.min_unit <= exponent <= format.max_unit

  claim format.is_count(count, exponent)
    == (0 <= size < format.radix.atoms(exponent + format.precision)
      and format.is_exponent_at(size, exponent))
  claim if format.is_count(count, exponent) { format.has(size) and format.step_at(size) == step }

  number.more_digits(format.radix, exponent, format.precision)
  if format.is_count(count, exponent) {
    short_number_is_value(format, count, exponent)
    step_at_exponent(format, size, exponent)
  }
}

proof fn rank_in_step(format: Format, point: Int, size: Int) {
  require format.is_point(point), point <= size < point + format.step_at(point)
  decreases size - point
  claim format.rank(size) == format.rank(point)

  next_point(format, point, size)
  if size > point { rank_in_step(format, point, size - 1) }
}

proof fn rank_of_count(format: Format, count: Int, exponent: Int) {
  spec step = format.radix.atoms(exponent)

  require format.is_count(count, exponent)
  decreases count + (exponent - format.min_unit) * format.counts_per_exponent()

  claim format.rank(count * step)
    == count + (exponent - format.min_unit) * format.counts_per_exponent()

  if exponent > format.min_unit and count == format.least_count() {
    spec (last, finer) = (format.radix.base() * count - 1, format.radix.atoms(exponent - 1))
    rank_of_count(format, last, exponent - 1)
    count_bounds(format, last, exponent - 1)
    count_bounds(format, count, exponent)
    number.next_digit(format.radix, exponent - 1)
    neighbors_are_one_apart(format, last * finer)
  } else if count > 0 {
    rank_of_count(format, count - 1, exponent)
    count_bounds(format, count - 1, exponent)
    count_bounds(format, count, exponent)
  }
}

// The rank of the value that's at or just below a magnitude.
proof fn rank_below(format: Format, size: Int) {
  spec exponent = format.exponent_at(size)
  spec count = size.floor_div(format.step_at(size))

  require 0 <= size <= format.limit()

  claim format.is_count(count, exponent)
  claim format.rank(format.point_below(size))
    == count + (exponent - format.min_unit) * format.counts_per_exponent()

  neighbors(format, size)
  same_step(format, size, format.point_below(size))
  count_bounds(format, count, exponent)
  rank_of_count(format, count, exponent)
}

proof fn same_step(format: Format, x: Int, y: Int) {
  require format.step_at(x) == format.step_at(y)
  claim format.exponent_at(x) == format.exponent_at(y)

  powers_rise(format.radix, format.exponent_at(x), format.exponent_at(y))
  powers_rise(format.radix, format.exponent_at(y), format.exponent_at(x))
}

proof fn rank_of_rounded(stage: Stage, size: Int) {
  spec format = stage.format
  spec index = rounded_index(size, format.step_at(size), stage.mode.rule)

  require 0 <= size <= format.limit()

  claim 0 <= stage.rounded(size) < infinity()
    and stage.rounded(size) == index * format.step_at(size)
  claim format.rank(stage.rounded(size))
    == index + (format.exponent_at(size) - format.min_unit) * format.counts_per_exponent()

  limit_is_last(format)
  rounding_a_magnitude(stage, size)
  neighbors(format, size)
  rank_below(format, size)
  if size > format.point_below(size) { neighbors_are_one_apart(format, format.point_below(size)) }
}

// Where two magnitudes have the same step, their results' ranks count that step.
pub proof fn ranks_count_steps(stage: Stage, x: Int, y: Int) {
  spec format = stage.format

  require 0 <= x <= format.limit(), 0 <= y <= format.limit(), format.step_at(x) == format.step_at(y)

  claim 0 <= stage.rounded(x) < infinity() and 0 <= stage.rounded(y) < infinity()
  claim (format.rank(stage.rounded(x)) - format.rank(stage.rounded(y))) * format.step_at(x)
    == stage.rounded(x) - stage.rounded(y)

  same_step(format, x, y)
  rank_of_rounded(stage, x)
  rank_of_rounded(stage, y)
}

proof fn largest_rank(format: Format) {
  claim format.rank(format.limit())
    < format.least_count() + (format.max_unit - format.min_unit + 1) * format.counts_per_exponent()

  limit_is_last(format)
  rank_below(format, format.limit())
}
