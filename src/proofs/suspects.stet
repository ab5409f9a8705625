part of suspects

// The start of the cycle that rounding once takes `x` into.
spec fn cycle_start(once: Grid, x: Int) -> Int {
  claim is_multiple(result, 2 * once.step.value())

  once.rounded(x).floor_div(2 * once.step.value()) * (2 * once.step.value())
}

proof fn result_is_even_or_odd(once: Grid, x: Int) {
  claim once.rounded(x) == cycle_start(once, x)
    or once.rounded(x) == cycle_start(once, x) + once.step.value()

  spec (step, index) = (once.step.value(), grid.rounded_index(x, once.step.value(), once.rule))
  prove (index * step).floor_div(2 * step) == index.floor_div(2)
}

// For the highest bound, `x` ends at `target` or above if it's at `pulled` or above after `at`
// stages. For the lowest, it ends below if it's below. Both are counted from the start of x's
// cycle.
spec fn is_bound(grids: Grids, at: Int, target: Int, pulled: Int, bound: Bound, x: Int) -> Bool {
  if not (0 <= at <= grids.stages.size) { return false }
  base = cycle_start(grids.once, x)
  (partway, last) = (through(grids.stages[..at], x) - base, through(grids.stages, x) - base)
  if bound is :highest {
    partway < pulled or last >= target
  } else {
    partway >= pulled or last < target
  }
}

spec fn bounds_at(stage: Grid, y: Int, shift: Int, bound: Bound) -> Bool {
  if bound is :highest { stage.rounded(y + shift) >= y } else { stage.rounded(y + shift - 1) < y }
}

spec fn beside(point: Int, target: Int, spacing: Int, bound: Bound) -> Int {
  if spacing <= 0 { return point }
  point - (point - target).floor_mod(spacing) + if bound is :highest { spacing } else { 0 }
}

spec fn bounds_beside(
  stage: Grid,
  point: Int,
  target: Int,
  spacing: Int,
  shift: Int,
  bound: Bound,
) -> Bool {
  bounds_at(stage, beside(point, target, spacing, bound), shift, bound)
}

proof fn looser_shift(
  stage: Grid,
  point: Int,
  target: Int,
  spacing: Int,
  shift: Int,
  other: Int,
  bound: Bound,
) {
  require bounds_beside(stage, point, target, spacing, shift, bound)
  claim if (bound is :highest and other >= shift) or (bound is :lowest and other <= shift) {
    bounds_beside(stage, point, target, spacing, other, bound)
  }

  spec y = beside(point, target, spacing, bound)
  if other >= shift { grid.rounding_keeps_order(stage, y + shift, y + other) }
  if other <= shift {
    grid.rounding_keeps_order(stage, y + other - 1, y + shift - 1)
  }
}

// A shift that does for the y nearest to a point does for every y in the step on that side of it.
proof fn bounds_in_step(
  stage: Grid,
  index: Int,
  target: Int,
  spacing: Int,
  shift: Int,
  bound: Bound,
  y: Int,
) {
  spec (step, point) = (stage.step.value(), index * stage.step.value())

  require bounds_beside(stage, point, target, spacing, shift, bound),
    is_multiple(y - target, spacing)
  require if bound is :highest { point < y <= point + step } else { point - step < y <= point }

  claim bounds_at(stage, y, shift, bound)

  spec nearest = beside(point, target, spacing, bound)
  if bound is :highest {
    grid.rounding_keeps_order(stage, nearest + shift, y + shift)
  } else {
    grid.rounding_keeps_order(stage, y + shift - 1, nearest + shift - 1)
  }
}

proof fn bounds_everywhere(
  stage: Grid,
  target: Int,
  spacing: Int,
  shift: Int,
  bound: Bound,
  y: Int,
) {
  spec step = stage.step.value()

  require bounds_beside(stage, 0, target, spacing, shift, bound),
    bounds_beside(stage, step, target, spacing, shift, bound)
  require is_multiple(y - target, spacing), is_multiple(2 * step, spacing)

  claim bounds_at(stage, y, shift, bound)

  spec lowest = if bound is :highest { 1 } else { 1 - step }
  spec cycles = (y - lowest).floor_div(2 * step) * (2 * step)
  bounds_in_step(
    stage,
    if y - cycles < lowest + step { 0 } else { 1 },
    target,
    spacing,
    shift,
    bound,
    y - cycles,
  )
  grid.rounding_repeats(stage, cycles, y - cycles + shift)
  grid.rounding_repeats(stage, cycles, y - cycles + shift - 1)
}

proof fn one_stage_back(
  grids: Grids,
  at: Int,
  target: Int,
  pulled: Int,
  spacing: Int,
  shift: Int,
  bound: Bound,
  x: Int,
) {
  require 0 <= at < grids.stages.size, is_bound(grids, at + 1, target, pulled, bound, x)

  spec stage = grids.stages[at]

  require is_multiple(2 * grids.once.step.value(), spacing),
    is_multiple(2 * stage.step.value(), spacing)
  require bounds_beside(stage, 0, pulled, spacing, shift, bound),
    bounds_beside(stage, stage.step.value(), pulled, spacing, shift, bound)

  claim is_bound(grids, at, target, pulled + shift, bound, x)

  spec (base, partway) = (cycle_start(grids.once, x), through(grids.stages[..at], x))
  bounds_everywhere(stage, pulled, spacing, shift, bound, base + pulled)
  if partway >= base + pulled + shift {
    grid.rounding_keeps_order(stage, base + pulled + shift, partway)
  } else {
    grid.rounding_keeps_order(stage, partway, base + pulled + shift - 1)
  }
}

spec fn is_between(x: Int, start: Int, end: Int, cycle: Int) -> Bool {
  start < end and cycle > 0 and (x - start).floor_mod(cycle) < end - start
}

proof fn between_in_cycle(x: Int, start: Int, end: Int, cycle: Int, base: Int) {
  require is_multiple(base, cycle), start <= x - base < end
  claim is_between(x, start, end, cycle)
}

proof fn in_margin(
  grids: Grids,
  point: Int,
  first: Int,
  all_reach: Int,
  none_pass: Int,
  end: Int,
  x: Int,
) {
  spec (once, base, cycle) = (grids.once, cycle_start(grids.once, x), 2 * grids.once.step.value())

  require once.rounded(first - 1) < point, once.rounded(end) >= point + 1
  require is_bound(grids, 0, point - grids.slack.value(), all_reach, :highest, x),
    is_bound(grids, 0, point + 1 + grids.slack.value(), none_pass, :lowest, x)

  claim if grids.differs_at(x) and once.rounded(x) == base + point {
    is_between(x, first, all_reach, cycle) or is_between(x, none_pass, end, cycle)
  }

  grid.rounding_repeats(once, base, x - base)
  if x - base < first { grid.rounding_keeps_order(once, x - base, first - 1) }
  if x - base >= end { grid.rounding_keeps_order(once, end, x - base) }
  if first <= x - base < all_reach { between_in_cycle(x, first, all_reach, cycle, base) }
}

proof fn all_in_margins(
  grids: Grids,
  point: Int,
  first: Int,
  all_reach: Int,
  none_pass: Int,
  end: Int,
) {
  spec (once, cycle) = (grids.once, 2 * grids.once.step.value())

  require once.rounded(first - 1) < point, once.rounded(end) >= point + 1
  require every x: Whole {
    is_bound(grids, 0, point - grids.slack.value(), all_reach, :highest, x.n)
  }

  require every x: Whole {
    is_bound(grids, 0, point + 1 + grids.slack.value(), none_pass, :lowest, x.n)
  }

  claim every x: Whole {
    if grids.differs_at(x.n) and once.rounded(x.n) == cycle_start(once, x.n) + point {
      is_between(x.n, first, all_reach, cycle) or is_between(x.n, none_pass, end, cycle)
    }
  } by {
    in_margin(grids, point, first, all_reach, none_pass, end, x.n)
  }
}

proof fn term_number(from: Int, x: Int, step: Int) {
  require is_multiple(from, step), is_multiple(x, step)
  claim x == from + (x - from).floor_div(step) * step
}
