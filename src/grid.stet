// Rounding whole numbers to evenly spaced points. Every format is such a grid between two powers of
// its radix, so all the rounding in this program comes down to `round_index` and `threshold`.
part proofs/grid

import big { Integer }

// Which of its two neighbors a number goes to. "Up" is toward the larger one.
pub type Rule = half_even | half_up | half_down | up | down | odd

pub type Step = Integer where not it.negative and not it.is_zero()

// The multiples of `step`, and the rule for the numbers between them.
pub data Grid { step: Step, rule: Rule }

// For claims about every whole number, however large.
pub spec data Whole { n: Int }

// The index of the point that `x` is rounded to, as the rules are defined.
pub spec fn rounded_index(x: Int, step: Int, rule: Rule) -> Int {
  if step <= 0 { return 0 }
  below = x.floor_div(step)
  rest = x - below * step
  goes_up = match rule {
    :half_even => 2 * rest > step or (2 * rest == step and below.floor_mod(2) == 1)
    :half_up => 2 * rest >= step
    :half_down => 2 * rest > step
    :up => rest > 0
    :down => false
    :odd => rest > 0 and below.floor_mod(2) == 0
  }

  if goes_up { below + 1 } else { below }
}

pub spec fn Grid.rounded(self, x: Int) -> Int {
  rounded_index(x, @step.value(), @rule) * @step.value()
}

// What `x` becomes after each grid in turn.
pub spec fn through(grids: [Grid], x: Int) -> Int {
  if grids.size == 0 {
    x
  } else {
    grids[grids.size - 1].rounded(through(grids[..grids.size - 1], x))
  }
}

// A chain in whole numbers. Its inputs are the multiples of `input_step`, and its results may be
// up to `slack` apart.
pub data Grids {
  input_step: Step,
  stages: List<Grid>,
  once: Grid,
  slack: Integer = Integer.from_int(0),
} where not slack.negative

pub spec fn Grids.differs_at(self, x: Int) -> Bool {
  x.floor_mod(@input_step.value()) == 0
    and (through(@stages, x) - @once.rounded(x)).abs() > @slack.value()
}

pub spec fn is_multiple(x: Int, step: Int) -> Bool { step > 0 and x.floor_mod(step) == 0 }

// Divides, and rounds the quotient down.
pub fn divide(x: Integer, divisor: Integer) -> big.Division {
  require not divisor.negative and not divisor.is_zero()
  claim result.quotient.value() * divisor.value() + result.remainder.value() == x.value()
  claim 0 <= result.remainder.value() < divisor.value()

  x.div_rem_floor(divisor) else panic("the divisor is positive")
}

pub fn divides(part: Step, whole: Step) -> Bool {
  claim result == is_multiple(whole.value(), part.value())

  divide(whole, part).remainder.is_zero()
}

// A grid's step is a power of 2 times a power of 5, so with the 2s taken out, one division settles
// this for two of those.
pub fn gcd(a: Step, b: Step) -> Step {
  claim is_multiple(a.value(), result.value()) and is_multiple(b.value(), result.value())

  (a_twos, b_twos) = (twos_in(a), twos_in(b))
  odd_part = a.magnitude.shr(a_twos).gcd(b.magnitude.shr(b_twos))
  common: Step = odd_part.shl(min(a_twos, b_twos)).to_integer()

  // The library's gcd isn't proved, and a wrong one could hide a mismatch.
  if not divides(common, a) or not divides(common, b) { panic("a gcd divides both numbers") }
  common
}

pub fn twos_in(step: Step) -> Int {
  step.magnitude.trailing_zeros() else panic("a step isn't zero")
}

// A grid repeats after two steps, since some rules treat an even point and an odd one differently.
pub fn Grid.cycle(self) -> Step { @step.mul_int(2) }

// Two inputs that are this far apart both differ, or both agree.
pub fn Grids.period(self) -> Step {
  claim every x: Whole { @differs_at(x.n + result.value()) == @differs_at(x.n) } by {
    grids_repeat(self, result.value(), x.n)
  }

  var period = lcm(@input_step, @once.cycle())
  for at, stage in @stages {
    spec shorter = period.value()
    period = lcm(period, stage.cycle())
    proof still_common(self, at, shorter, period.value())
  }

  period
}

fn lcm(a: Step, b: Step) -> Step {
  claim is_multiple(result.value(), a.value()) and is_multiple(result.value(), b.value())

  common = gcd(a, b)
  times = divide(a, common).quotient
  prove times.value() * b.value() == b.value().floor_div(common.value()) * a.value()
  times.mul(b)
}

// Returns the index of the point that `x` is rounded to.
pub fn Grid.round_index(self, x: Integer) -> Integer {
  claim result.value() == rounded_index(x.value(), @step.value(), @rule)

  big.Division { quotient: below, remainder: rest } = take divide(x, @step)
  if rest.compare(@turning_point(below.magnitude.is_odd())) >= 0 { below.add_int(1) } else { below }
}

// Rounds backward: returns the least number that's rounded to `target` or above.
pub fn Grid.threshold(self, target: Integer) -> Integer {
  claim @rounded(result.value()) >= target.value()
  claim @rounded(result.value() - 1) < target.value()

  below = divide(target.sub_int(1), @step).quotient
  below.mul(@step).add(@turning_point(below.magnitude.is_odd()))
}

// No number that's less than this far above a point is rounded up.
pub spec fn Grid.earliest_turn(self) -> Int {
  match @rule {
    :half_even | :half_up => (@step.value() + 1) / 2
    :half_down => @step.value() / 2 + 1
    :up | :odd => 1
    :down => @step.value()
  }
}

// Every number that's at least this far above a point is rounded up.
pub spec fn Grid.latest_turn(self) -> Int {
  match @rule {
    :half_up => (@step.value() + 1) / 2
    :half_even | :half_down => @step.value() / 2 + 1
    :up => 1
    :down | :odd => @step.value()
  }
}

// The lower and the higher of the turning points after an even index and an odd one.
pub fn Grid.turning_points(self) -> (Integer, Integer) {
  claim result.0.value() == @earliest_turn() and result.1.value() == @latest_turn()

  (even, odd) = (@turning_point(false), @turning_point(true))
  if even.compare(odd) <= 0 { (even, odd) } else { (odd, even) }
}

// How far a number has to be above a point to be rounded to the next one. `is_odd` is about the
// lower point's index.
fn Grid.turning_point(self, is_odd: Bool) -> Integer {
  match @rule {
    :half_even => @step.add_int(if is_odd { 1 } else { 2 }).shr(1)
    :half_up => @step.add_int(1).shr(1)
    :half_down => @step.add_int(2).shr(1)
    :up => Integer.from_int(1)
    :down => @step
    :odd => if is_odd { @step } else { Integer.from_int(1) }
  }
}

// A larger number is never rounded to less. The whole search rests on this.
pub proof fn rounding_keeps_order(grid: Grid, x: Int, y: Int) {
  require x <= y
  claim grid.rounded(x) <= grid.rounded(y)
}

// Rounding moves a number by less than a step, and leaves the grid's own points alone.
pub proof fn rounding_stays_near(grid: Grid, x: Int) {
  claim x - grid.step.value() < grid.rounded(x) < x + grid.step.value()
  claim if x.floor_mod(grid.step.value()) == 0 { grid.rounded(x) == x }
}
