// A slow and obvious model of a chain of small grids.
import big { Integer }
import random { Rng }
import ./grid { Grid, Grids, Rule }

// Every step divides half of this, so all the grids repeat after it.
pub const period = 2400
const steps = [1, 2, 3, 4, 5, 8, 10, 15, 16, 20, 25, 40, 48, 50, 80, 100, 200, 400]

pub fn small(x: Integer) -> Int { x.to_int() else panic("it's small") }

pub fn small_grids(edit rng: Rng) -> Grids {
  once = small_grid(edit rng, steps.size)
  input_step = if rng.chance(0.3) { once.step } else { small_grid(edit rng, steps.size).step }
  var stages = List<Grid>()
  for _ in 0..rng.between(1, 3) {
    stages.push(small_grid(edit rng, if rng.chance(0.7) { 8 } else { steps.size }))
  }

  // Next to a power of the radix, the last stage can be in another band than the input is.
  stages.push(
    if rng.chance(0.9) {
      once
    } else {
      Grid { ..small_grid(edit rng, steps.size), rule: once.rule }
    }
  )
  Grids { input_step, stages, once }
}

// Such grids, with some slack and often a first stage that's coarse enough to need it.
pub fn slack_grids(edit rng: Rng) -> Grids {
  var grids = small_grids(edit rng)
  grids.slack = grids.once.step.mul_int(1 + rng.below(1 << rng.below(6)))
  if rng.chance(0.7) { grids.stages[0] = small_grid(edit rng, steps.size) }
  grids
}

fn small_grid(edit rng: Rng, choices: Int) -> Grid {
  Grid {
    step: Integer.from_int(steps[rng.below(choices)]),
    rule: Rule.all[rng.below(Rule.all.size)],
  }
}

pub fn rounded(grid: Grid, x: Int) -> Int {
  step = small(grid.step)
  below = x / step * step
  if x == below { return x }

  above = below + step
  (even, odd) = if below / step % 2 == 0 { (below, above) } else { (above, below) }
  nearest = if x - below < above - x {
    some(below)
  } else if x - below > above - x {
    some(above)
  } else {
    none
  }

  match grid.rule {
    :half_even => nearest else even
    :half_up => nearest else above
    :half_down => nearest else below
    :up => above
    :down => below
    :odd => odd
  }
}

pub fn chained(grids: Grids, x: Int) -> Int {
  var value = x
  for stage in grids.stages { value = rounded(stage, value) }
  value
}

// The inputs in one period.
pub fn inputs(grids: Grids) -> List<Int> {
  step = small(grids.input_step)
  List.filled_by(period / step, at => at * step)
}

pub fn differs(grids: Grids, x: Int) -> Bool {
  (chained(grids, x) - rounded(grids.once, x)).abs() > small(grids.slack)
}
