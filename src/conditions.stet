// The known safe-width conditions. Each shows that some stages can't affect the result, so they're
// dropped. If only the last rounding is left, the whole region is safe.
part proofs/conditions

import big { Integer }
import ./grid { Grid, Grids, Rule, Step, Whole, divide, divides, is_multiple, through }
import ./ledger { Reason }

pub spec fn has_same_results(input_step: Int, these: [Grid], those: [Grid]) -> Bool {
  every x: Whole {
    if is_multiple(x.n, input_step) { through(these, x.n) == through(those, x.n) }
  }
}

// Drops the stages that a condition covers, and returns the conditions that were used.
pub fn simplify(edit grids: Grids) -> List<Reason> {
  // Every input comes out of the stages that are left just as it came out of them all.
  claim grids.input_step == old grids.input_step and grids.once == old grids.once
  claim grids.slack == old grids.slack
  claim has_same_results(grids.input_step.value(), old grids.stages, grids.stages)

  var reasons = List<Reason>()
  loop {
    if find_round_trip(grids.input_step, grids.stages) is some((first, last)) {
      reasons.push_unique(if first == last { :exact } else { :round_trip })
      proof dropping_round_trip(grids.input_step.value(), grids.stages, first, last)
      grids.stages.remove_range(first, last + 1)
    } else if find_absorbed(grids.stages) is some(at) {
      reasons.push_unique(if grids.stages[at].rule is :odd { :round_to_odd } else { :one_way })
      proof dropping_absorbed(grids.input_step.value(), grids.stages, at)
      grids.stages.remove(at)
    } else {
      return reasons
    }
  }
}

// Whether the stages are just the one rounding, or neither side rounds at all.
pub fn is_single_rounding(grids: Grids) -> Bool {
  claim if result {
    every x: Whole { not grids.differs_at(x.n) }
  } by {
    single_rounding_is_safe(grids)
  }

  match grids.stages {
    [] => divides(grids.once.step, grids.input_step)
    [only] => only == grids.once
    else => false
  }
}

// Finds the first and last of some stages that give back the number that went into them.
fn find_round_trip(input_step: Step, stages: [Grid]) -> (Int, Int)? {
  claim if result is some((first, last)) { has_round_trip(input_step.value(), stages, first, last) }

  for first in 0..stages.size {
    incoming = if first == 0 { input_step } else { stages[first - 1].step }
    if round_trip_size(incoming, stages[first..]) is some(size) { return (first, first + size - 1) }
  }

  none
}

// A multiple of `incoming` comes back from the first grid that holds it, if the stages before that
// can't have moved it out of its own reach. With none before, the stage is simply exact. This is
// the reason that 9 decimal digits keep a binary32, and that a binary64 keeps 15.
fn round_trip_size(incoming: Step, stages: [Grid]) -> Int? {
  claim if result is some(size) {
    1 <= size <= stages.size and is_round_trip(incoming.value(), stages[..size])
  }

  var rise = Integer.from_int(0), fall = Integer.from_int(0)
  for at, stage in stages {
    invariant rise.value() == most_rise(stages[..at]) and fall.value() == most_fall(stages[..at])

    (earliest, latest) = stage.turning_points()
    is_in_reach = rise.compare(earliest) < 0 and fall.add(latest).compare(stage.step) <= 0
    if is_in_reach and divides(stage.step, incoming) { return at + 1 }

    rise = rise.add(stage.step.sub(earliest))
    fall = fall.add(latest.sub_int(1))
  }

  none
}

// Finds a stage that never carries a number across a boundary of the next one.
fn find_absorbed(stages: [Grid]) -> Int? {
  claim if result is some(at) {
    0 <= at < stages.size - 1 and absorbs(stages[at], stages[at + 1])
  }

  for at in 1..stages.size {
    if is_absorbed(stages[at - 1], stages[at]) { return at - 1 }
  }

  none
}

fn is_absorbed(first: Grid, second: Grid) -> Bool {
  claim result == absorbs(first, second)

  factor = spare_factor(first.rule, second.rule) else return false
  divides(first.step.mul_int(factor), second.step)
}

// The second step has to be a multiple of this many first steps. Rounding to odd needs two spare
// bits before rounding to nearest. Rounding one way needs the next stage's boundaries on its grid,
// and each boundary itself on the side that it rounds from.
table spare_factor(first: Rule, second: Rule) -> Int? {
  :odd  | :half_even or :half_up or :half_down => 4
  :odd  | :up or :down or :odd                 => 2
  :down | :down                                => 1
  :down | :half_up                             => 2
  :up   | :up                                  => 1
  :up   | :half_down                           => 2
  _     | _                                    => none
}
