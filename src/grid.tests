import random
import ./plain_grids

fn indexes(rule: Rule, numbers: [Int]) -> List<Int> {
  grid = Grid { step: Integer.from_int(10), rule }
  numbers.map(x => grid.round_index(Integer.from_int(x)).to_int() else panic("it's small"))
}

test "each rule, at the points, the ties and beside them" {
  numbers = [-15, 0, 1, 4, 5, 6, 10, 11, 15, 19]
  expect indexes(:half_even, numbers) == [-2, 0, 0, 0, 0, 1, 1, 1, 2, 2]
  expect indexes(:half_up, numbers) == [-1, 0, 0, 0, 1, 1, 1, 1, 2, 2]
  expect indexes(:half_down, numbers) == [-2, 0, 0, 0, 0, 1, 1, 1, 1, 2]
  expect indexes(:up, numbers) == [-1, 0, 1, 1, 1, 1, 1, 2, 2, 2]
  expect indexes(:down, numbers) == [-2, 0, 0, 0, 0, 0, 1, 1, 1, 1]
  expect indexes(:odd, numbers) == [-1, 0, 1, 1, 1, 1, 1, 1, 1, 1]
}

test "a threshold is the least number that reaches its target" {
  grid = Grid { step: Integer.from_int(each(1..=6)), rule: each(Rule.all) }
  for n in -13..=13 {
    target = Integer.from_int(n)
    least = grid.threshold(target)
    expect grid.round_index(least).mul(grid.step).compare(target) >= 0
    expect grid.round_index(least.sub_int(1)).mul(grid.step).compare(target) < 0
  }
}

test "a chain of grids repeats after its period" (seed: u32, x: u16) {
  var rng = random.new(seed)
  grids = plain_grids.small_grids(edit rng)
  period = plain_grids.small(grids.period())
  expect period % plain_grids.small(grids.input_step) == 0
  expect plain_grids.chained(grids, x + period) == plain_grids.chained(grids, x) + period
  expect plain_grids.rounded(grids.once, x + period) == plain_grids.rounded(grids.once, x) + period
}
