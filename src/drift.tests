import random
import ./plain_grids { small }

test "from any place, no input that differs on a side is skipped" (seed: u32) {
  var rng = random.new(seed)
  side = each(Side.all)
  for _ in 0..4 {
    grids = plain_grids.slack_grids(edit rng)
    drift = Drift.of(grids, side)
    for x in plain_grids.inputs(grids) {
      gap = plain_grids.chained(grids, x) - plain_grids.rounded(grids.once, x)
      if (if side is :above { gap } else { -gap }) <= small(grids.slack) { continue }

      from = Integer.from_int(rng.below(x + 1))
      expect drift is some(found)
        and found.next(from, Integer.from_int(x)) is some(at)
        and small(from) <= small(at) <= x
    }
  }
}

test "the inputs that are far from a coarse stage's midpoints are skipped" {
  once = Grid { step: Integer.from_int(4), rule: :half_even }
  coarse = Grid { step: Integer.from_int(40_000), rule: :half_even }
  grids = Grids {
    input_step: Integer.from_int(7000),
    stages: [coarse, once],
    once,
    slack: Integer.from_int(19_996),
  }

  drift = Drift.of(grids, :above) else panic("a tie can go up")
  expect drift.next(Integer.from_int(0), Integer.from_int(1_000_000)) is some(at)
    and small(at).round_up(7000) == 140_000
  expect Drift.of(Grids { ..grids, slack: Integer.from_int(20_000) }, each(Side.all)) is none
}
