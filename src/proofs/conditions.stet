part of conditions

proof fn through_joined(front: [Grid], back: [Grid], x: Int) {
  claim through(front + back, x) == through(back, through(front, x))

  if back.size > 0 { through_joined(front, back[..back.size - 1], x) }
}

// Some stages can be replaced by others that treat what reaches them in the same way.
proof fn replacing(front: [Grid], these: [Grid], those: [Grid], back: [Grid], x: Int) {
  require through(these, through(front, x)) == through(those, through(front, x))
  claim through(front + these + back, x) == through(front + those + back, x)

  through_joined(front, these, x)
}

spec fn most_rise(stages: [Grid]) -> Int {
  stages.sum(stage => stage.step.value() - stage.earliest_turn())
}

spec fn most_fall(stages: [Grid]) -> Int { stages.sum(stage => stage.latest_turn() - 1) }

pub proof fn one_drift(stage: Grid, x: Int) {
  claim x - (stage.latest_turn() - 1)
    <= stage.rounded(x)
    <= x + stage.step.value() - stage.earliest_turn()
  claim is_multiple(stage.rounded(x), stage.step.value())
}

proof fn drift(stages: [Grid], x: Int) {
  claim x - most_fall(stages) <= through(stages, x) <= x + most_rise(stages)

  if stages.size > 0 {
    drift(stages[..stages.size - 1], x)
    one_drift(stages[stages.size - 1], through(stages[..stages.size - 1], x))
  }
}

proof fn reach(stage: Grid, point: Int, x: Int) {
  require is_multiple(point, stage.step.value())
  require point - stage.step.value() + stage.latest_turn() <= x < point + stage.earliest_turn()
  claim stage.rounded(x) == point
}

spec fn is_round_trip(incoming: Int, stages: [Grid]) -> Bool {
  if stages.size == 0 { return false }
  (before, last) = (stages[..stages.size - 1], stages[stages.size - 1])
  is_multiple(incoming, last.step.value())
    and most_rise(before) < last.earliest_turn()
    and most_fall(before) + last.latest_turn() <= last.step.value()
}

spec fn has_round_trip(input_step: Int, stages: [Grid], first: Int, last: Int) -> Bool {
  0 <= first <= last < stages.size
    and is_round_trip(
      if first == 0 { input_step } else { stages[first - 1].step.value() },
      stages[first..last + 1],
    )
}

proof fn round_trip_returns(incoming: Int, stages: [Grid], x: Int) {
  require is_round_trip(incoming, stages), is_multiple(x, incoming)
  claim through(stages, x) == x

  spec (before, last) = (stages[..stages.size - 1], stages[stages.size - 1])
  drift(before, x)
  reach(last, x, through(before, x))
}

proof fn dropping_round_trip_at(input_step: Int, stages: [Grid], first: Int, last: Int, x: Int) {
  require has_round_trip(input_step, stages, first, last), is_multiple(x, input_step)
  claim through(stages, x) == through(stages[..first] + stages[last + 1..], x)

  spec (front, trip, back) = (stages[..first], stages[first..last + 1], stages[last + 1..])
  round_trip_returns(
    if first == 0 { input_step } else { stages[first - 1].step.value() },
    trip,
    through(front, x),
  )
  replacing(front, trip, [], back, x)
}

proof fn dropping_round_trip(input_step: Int, stages: [Grid], first: Int, last: Int) {
  require has_round_trip(input_step, stages, first, last)
  claim has_same_results(input_step, stages, stages[..first] + stages[last + 1..])
  prove every x: Whole {
    if is_multiple(x.n, input_step) {
      through(stages, x.n) == through(stages[..first] + stages[last + 1..], x.n)
    }
  } by {
    dropping_round_trip_at(input_step, stages, first, last, x.n)
  }
}

spec fn absorbs(first: Grid, second: Grid) -> Bool {
  spare_factor(first.rule, second.rule) is some(factor)
    and is_multiple(second.step.value(), first.step.value() * factor)
}

// Rounding doesn't carry a number across one of the grid's own points. Rounding to odd doesn't
// even carry it onto an even one, and rounding one way doesn't carry it onto one the other way.
proof fn stays_on_its_side(stage: Grid, index: Int, x: Int) {
  spec point = index * stage.step.value()
  claim (x > point or stage.rounded(x) <= point) and (x < point or stage.rounded(x) >= point)
  claim if stage.rule is :odd and index.floor_mod(2) == 0 and x != point {
    stage.rounded(x) != point
  }

  claim if stage.rule is :down { stage.rounded(x) <= x }
  claim if stage.rule is :up { stage.rounded(x) >= x }
}

// Which point a number goes to depends only on where it is among three of them and two midpoints.
proof fn in_step(stage: Grid, index: Int, x: Int) {
  spec step = stage.step.value()

  require index * step <= x < index * step + step

  claim x.floor_div(step) == index
}

proof fn absorbed(first: Grid, second: Grid, x: Int) {
  require absorbs(first, second)
  claim second.rounded(first.rounded(x)) == second.rounded(x)

  spec (fine, coarse, y) = (first.step.value(), second.step.value(), first.rounded(x))
  spec factor = spare_factor(first.rule, second.rule) else 1
  spec times = coarse.floor_div(fine * factor)
  spec index = x.floor_div(coarse)
  spec low = index * times * factor
  prove low * fine == index * coarse and (low + times * factor) * fine == index * coarse + coarse
  stays_on_its_side(first, low, x)
  stays_on_its_side(first, low + times * factor, x)
  if factor > 1 {
    prove 2 * ((low + times * (factor / 2)) * fine) == 2 * index * coarse + coarse
    stays_on_its_side(first, low + times * (factor / 2), x)
  }

  if y < index * coarse + coarse {
    in_step(second, index, y)
  } else {
    in_step(second, index + 1, y)
  }
}

proof fn dropping_absorbed_at(stages: [Grid], at: Int, x: Int) {
  require 0 <= at < stages.size - 1, absorbs(stages[at], stages[at + 1])
  claim through(stages, x) == through(stages.without(at), x)

  spec (front, first, second, back) = (stages[..at], stages[at], stages[at + 1], stages[at + 2..])
  absorbed(first, second, through(front, x))
  replacing(front, [first, second], [second], back, x)
}

proof fn dropping_absorbed(input_step: Int, stages: [Grid], at: Int) {
  require 0 <= at < stages.size - 1, absorbs(stages[at], stages[at + 1])
  claim has_same_results(input_step, stages, stages.without(at))
  prove every x: Whole { through(stages, x.n) == through(stages.without(at), x.n) } by {
    dropping_absorbed_at(stages, at, x.n)
  }
}

proof fn single_rounding_is_safe(grids: Grids) {
  claim if grids.stages == [grids.once] {
    every x: Whole { not grids.differs_at(x.n) }
  }

  claim if grids.stages.size == 0
      and is_multiple(grids.input_step.value(), grids.once.step.value()) {
    every x: Whole { not grids.differs_at(x.n) }
  }

  if is_multiple(grids.input_step.value(), grids.once.step.value()) {
    prove every x: Whole {
      if is_multiple(x.n, grids.input_step.value()) { grids.once.rounded(x.n) == x.n }
    } by {
      grid.multiple_of_multiple(x.n, grids.input_step.value(), grids.once.step.value())
    }
  }
}
