// Narrows a region down to the inputs that could differ. Each final boundary is pulled back through
// the stages, to bound how far the chain can move it. Only an input in that margin can differ. The
// margins repeat, so the next input that's in one is found without visiting those between.
import big { Integer }
import ./grid { Grid, Grids, Step, divide }
import ./residue

// The `width` numbers from `start`, and those a whole number of cycles away.
pub data Margin { start: Integer, width: Step }

// Every input that differs is in one of these.
pub fn margins(grids: Grids) -> List<Margin> {
  once = grids.once
  var found = List<Margin>()
  for point in [Integer.from_int(0), once.step] {
    // These should reach the point, but the chain may leave them below it.
    add_margin(edit found, once.threshold(point), pull_back(grids, point, :highest))

    // These should stay at the point, but the chain may carry them above it.
    above = point.add_int(1)
    add_margin(edit found, pull_back(grids, above, :lowest), once.threshold(above))
  }

  found
}

fn add_margin(edit found: List<Margin>, start: Integer, end: Integer) {
  if start.compare(end) < 0 { found.push(Margin { start, width: end.sub(start) }) }
}

type Bound = lowest | highest

// Bounds the least input that the chain takes to `target` or above. The bound also holds when both
// are moved by any number of cycles. It's exact if the cycle is a multiple of every stage's.
fn pull_back(grids: Grids, target: Integer, bound: Bound) -> Integer {
  var pulled = target
  for stage in reverse grids.stages {
    spacing = grid.gcd(grids.once.cycle(), stage.cycle())
    pulled = pulled.add(extreme_shift(stage, pulled, spacing, bound))
  }

  pulled
}

// The extreme of threshold(y) - y, over the y that are a multiple of `spacing` away from `target`.
// The threshold only changes just above a point of the grid, so the highest is at the first y above
// a point, and the lowest at the last y that isn't.
fn extreme_shift(stage: Grid, target: Integer, spacing: Step, bound: Bound) -> Integer {
  even = shift_beside(stage, Integer.from_int(0), target, spacing, bound)
  odd = shift_beside(stage, stage.step, target, spacing, bound)
  if (even.compare(odd) < 0) == (bound is :lowest) { even } else { odd }
}

fn shift_beside(
  stage: Grid,
  point: Integer,
  target: Integer,
  spacing: Step,
  bound: Bound,
) -> Integer {
  last_not_above = point.sub(divide(point.sub(target), spacing).remainder)
  y = if bound is :lowest { last_not_above } else { last_not_above.add(spacing) }
  stage.threshold(y).sub(y)
}

// The suspects in a stretch of a region, in order.
pub type Suspects { input_step: Step, cycle: Step, last: Integer, leads: List<Lead> }

// A margin, and the next input that's in it, once that's been looked for.
data Lead { margin: Margin, next: Integer? }

// There's no need to look beyond `last`.
pub fn Suspects.new(grids: Grids, take last: Integer) -> Suspects {
  leads = margins(grids).map(margin => Lead { margin, next: none })
  Suspects { input_step: grids.input_step, cycle: grids.once.cycle(), last, leads }
}

// Returns the first suspect at or after the input `from`, which mustn't be below an earlier call's.
pub fn Suspects.next(edit self, from: Integer) -> Integer? {
  var first: Integer? = none
  for at in reverse 0..@leads.size {
    if @leads[at].next is not some(known) or known.compare(from) < 0 {
      @leads[at].next = @first_in(@leads[at].margin, from)
    }

    if @leads[at].next is some(input) {
      if first is not some(least) or input.compare(least) < 0 { first = input }
    } else {
      _ = @leads.swap_remove(at)
    }
  }

  first
}

fn Suspects.first_in(self, margin: Margin, from: Integer) -> Integer? {
  limit = divide(@last.sub(from), @input_step).quotient
  count = try residue.first_hit(from.sub(margin.start), @input_step, @cycle, margin.width, limit)
  from.add(count.mul(@input_step))
}
