// Narrows a region down to the inputs that could differ. Each final boundary is pulled back through
// the stages, to bound how far the chain can move it. Only an input in that margin can differ. The
// margins repeat, so the next input that's in one is found without visiting those between.
part proofs/suspects

import big { Integer }
import ./drift { Drift }
import ./grid { Grid, Grids, Step, Whole, divide, is_multiple, through }
import ./residue

// The `width` numbers from `start`, and those a whole number of cycles away.
pub data Margin { start: Integer, width: Step }

pub spec fn Margin.has(self, x: Int, once: Grid) -> Bool {
  (x - @start.value()).floor_mod(2 * once.step.value()) < @width.value()
}

pub fn margins(grids: Grids) -> List<Margin> {
  // Every input that differs is in one of them.
  claim every x: Whole {
    if grids.differs_at(x.n) {
      any margin in result { margin.has(x.n, grids.once) }
    }
  } by {
    result_is_even_or_odd(grids.once, x.n)
  }

  margins_around(grids, Integer.from_int(0)) + margins_around(grids, grids.once.step)
}

// The margins on each side of the inputs that one rounding takes to `point`.
fn margins_around(grids: Grids, point: Integer) -> List<Margin> {
  claim every x: Whole {
    if grids.differs_at(x.n)
        and grids.once.rounded(x.n) == cycle_start(grids.once, x.n) + point.value() {
      any margin in result { margin.has(x.n, grids.once) }
    }
  }

  above = point.add_int(1)
  (first, end) = (grids.once.threshold(point), grids.once.threshold(above))
  (all_reach, none_pass) = (
    pull_back(grids, point.sub(grids.slack), :highest),
    pull_back(grids, above.add(grids.slack), :lowest),
  )
  proof all_in_margins(
    grids,
    point.value(),
    first.value(),
    all_reach.value(),
    none_pass.value(),
    end.value(),
  )

  // The chain may leave the lowest of these inputs too far below the point, or carry the highest
  // too far above it.
  var found = List<Margin>()
  if first.compare(all_reach) < 0 {
    found.push(Margin { start: first, width: all_reach.sub(first) })
  }

  if none_pass.compare(end) < 0 {
    found.push(Margin { start: none_pass, width: end.sub(none_pass) })
  }

  found
}

type Bound = lowest | highest

// Bounds the least input that the chain takes to `target` or above. The bound also holds when both
// are moved by any number of cycles. It's exact if the cycle is a multiple of every stage's.
fn pull_back(grids: Grids, target: Integer, bound: Bound) -> Integer {
  claim every x: Whole {
    is_bound(grids, 0, target.value(), result.value(), bound, x.n)
  }

  var pulled = target
  for at, stage in reverse grids.stages {
    // `pulled` is the same kind of bound, for what reaches the stages that have been passed.
    invariant every x: Whole {
      is_bound(grids, at, target.value(), pulled.value(), bound, x.n)
    }

    spacing = grid.gcd(grids.once.cycle(), stage.cycle())
    shift = extreme_shift(stage, pulled, spacing, bound)
    prove every x: Whole {
      is_bound(grids, at, target.value(), pulled.value() + shift.value(), bound, x.n)
    } by {
      one_stage_back(
        grids,
        at,
        target.value(),
        pulled.value(),
        spacing.value(),
        shift.value(),
        bound,
        x.n,
      )
    }

    pulled = pulled.add(shift)
  }

  pulled
}

// The extreme of threshold(y) - y, over the y that are a multiple of `spacing` away from `target`.
// The threshold only changes just above a point of the grid, so the highest is at the first y above
// a point, and the lowest at the last y that isn't.
fn extreme_shift(stage: Grid, target: Integer, spacing: Step, bound: Bound) -> Integer {
  claim bounds_beside(stage, 0, target.value(), spacing.value(), result.value(), bound)
  claim bounds_beside(
    stage,
    stage.step.value(),
    target.value(),
    spacing.value(),
    result.value(),
    bound,
  )

  even = shift_beside(stage, Integer.from_int(0), target, spacing, bound)
  odd = shift_beside(stage, stage.step, target, spacing, bound)
  proof looser_shift(stage, 0, target.value(), spacing.value(), even.value(), odd.value(), bound)
  proof looser_shift(
    stage,
    stage.step.value(),
    target.value(),
    spacing.value(),
    odd.value(),
    even.value(),
    bound,
  )
  if (even.compare(odd) < 0) == (bound is :lowest) { even } else { odd }
}

fn shift_beside(
  stage: Grid,
  point: Integer,
  target: Integer,
  spacing: Step,
  bound: Bound,
) -> Integer {
  claim bounds_beside(stage, point.value(), target.value(), spacing.value(), result.value(), bound)

  last_not_above = point.sub(divide(point.sub(target), spacing).remainder)
  y = if bound is :lowest { last_not_above } else { last_not_above.add(spacing) }
  stage.threshold(y).sub(y)
}

// The suspects in a stretch of a region, in order. `from` is where the latest search began.
pub type Suspects {
  pub readonly grids: ProofOnly<Grids>,
  pub readonly from: ProofOnly<Integer>,
  pub readonly last: Integer,
  input_step: Step,
  cycle: Step,
  leads: List<Lead>,
  drifts: List<Drift>?,  // one for each side that can differ, if there's slack
}
  claim @input_step == @grids.input_step and @cycle.value() == 2 * @grids.once.step.value()
  claim every x in @from.value()..=@last.value() {
    if @grids.differs_at(x) {
      any lead in @leads { lead.is_open_to(x, @grids.once) }
    }
  }
  claim @drifts is not some(sides) or every x: Whole {
    if @grids.differs_at(x.n) {
      any side in sides { side.has(x.n) }
    }
  }

// A margin, and the next input that's in it, once that's been looked for.
data Lead { margin: Margin, next: Integer? }

spec fn Lead.is_open_to(self, x: Int, once: Grid) -> Bool {
  @margin.has(x, once) and (@next is not some(input) or input.value() <= x)
}

// There's no need to look beyond `last`.
pub fn Suspects.new(grids: Grids, take last: Integer) -> Suspects {
  claim result.grids == grids and result.from.value() == 0 and result.last == old last

  leads = margins(grids).map(margin => Lead { margin, next: none })
  Suspects {
    grids: proof_only(grids),
    from: proof_only(Integer.from_int(0)),
    last,
    input_step: grids.input_step,
    cycle: grids.once.cycle(),
    leads,
    drifts: if grids.slack.is_zero() { none } else { drift.drifts(grids) },
  }
}

// Roughly how many times as much a call of `next` costs as it does with no slack.
pub fn Suspects.cost(self) -> Size {
  drifts = @drifts else return 1
  1 + drifts.sum(side => side.searches()) / 4
}

// Returns the first suspect at or after the input `from`, which mustn't be below an earlier call's.
pub fn Suspects.next(edit self, from: Integer) -> Integer? {
  proved require is_multiple(from.value(), @grids.input_step.value()), from.value() >= @from.value()
  claim @grids == old @grids and @last == old @last and @from == from

  // No mismatch is passed over.
  claim every x in from.value()..=@last.value() {
    if @grids.differs_at(x) { result is some(first) and first.value() <= x }
  }

  in_margin = try @next_in_margin(from)
  drifts = @drifts else return in_margin
  drift.next(drifts, in_margin, @last)
}

fn Suspects.next_in_margin(edit self, from: Integer) -> Integer? {
  proved require is_multiple(from.value(), @grids.input_step.value()), from.value() >= @from.value()
  claim @grids == old @grids and @last == old @last and @from == from
  claim every x in from.value()..=@last.value() {
    if @grids.differs_at(x) { result is some(first) and first.value() <= x }
  }

  @from = proof_only(from)
  var first: Integer? = none
  for at in reverse 0..@leads.size {
    invariant every x in from.value()..=@last.value() {
      if @grids.differs_at(x) {
        any lead in @leads { lead.is_open_to(x, @grids.once) }
      }
    }

    invariant every i in at..@leads.size {
      @leads[i].next is some(input) and first is some(least) and least.value() <= input.value()
    }

    if @leads[at].next is not some(known) or known.compare(from) < 0 {
      @leads[at].next = @first_in(@leads[at].margin, from)
    }

    if @leads[at].next is some(input) {
      if first is not some(least) or input.compare(least) < 0 { first = input }
    } else {
      _ = @leads.swap_remove(at)
    }
  }

  first
}

fn Suspects.first_in(self, margin: Margin, from: Integer) -> Integer? {
  proved require is_multiple(from.value(), @input_step.value())
  claim every x in from.value()..=@last.value() {
    if is_multiple(x, @input_step.value()) and margin.has(x, @grids.once) {
      result is some(first) and first.value() <= x
    }
  } by {
    spec step = @input_step.value()
    spec n = (x - from.value()).floor_div(step)
    spec terms = residue.Terms {
      start: from.value() - margin.start.value(),
      step,
      modulus: @cycle.value(),
      width: margin.width.value(),
    }

    if is_multiple(x, step) and margin.has(x, @grids.once) {
      term_number(from.value(), x, step)
      prove terms.is_hit(n) and 0 <= n and n * step <= @last.value() - from.value()
    }
  }

  limit = divide(@last.sub(from), @input_step).quotient
  count = try residue.first_hit(from.sub(margin.start), @input_step, @cycle, margin.width, limit)
  from.add(count.mul(@input_step))
}
