import random
import ./plain_grids

test "dropping stages changes no result, and what's left alone never differs" (seed: u32) {
  var rng = random.new(seed)
  for _ in 0..10 {
    original = plain_grids.small_grids(edit rng)
    var simpler = copy original
    _ = simplify(edit simpler)
    for x in plain_grids.inputs(original) {
      expect plain_grids.chained(simpler, x) == plain_grids.chained(original, x)
      if is_single_rounding(simpler) { expect not plain_grids.differs(original, x) }
    }
  }
}

// The conditions that settle a chain of two grids, or none if they don't.
fn settled_by(input_step: Int, first: (Int, Rule), last: (Int, Rule)) -> List<Reason>? {
  once = Grid { step: Integer.from_int(last.0), rule: last.1 }
  stages: List<Grid> = [Grid { step: Integer.from_int(first.0), rule: first.1 }, once]
  var grids = Grids { input_step: Integer.from_int(input_step), stages, once }
  reasons = simplify(edit grids)
  if is_single_rounding(grids) { reasons } else { none }
}

test settled_by {
  8, (4, :half_even), (100, :half_even)     => [:exact]
  1, (4, :odd), (16, :half_even)            => [:round_to_odd]
  1, (4, :odd), (8, :half_even)             => none
  1, (4, :down), (20, :down)                => [:one_way]
  1, (4, :down), (40, :half_up)             => [:one_way]
  1, (4, :down), (40, :half_even)           => none
  128, (100, :half_even), (128, :half_even) => [:round_trip]
  64, (100, :half_even), (64, :half_even)   => none
  128, (100, :up), (128, :down)             => [:round_trip]
}
