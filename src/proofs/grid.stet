part of grid

pub proof fn multiple_of_multiple(x: Int, step: Int, part: Int) {
  require is_multiple(x, step), is_multiple(step, part)
  claim is_multiple(x, part)
}

pub proof fn rounding_repeats(grid: Grid, shift: Int, x: Int) {
  require is_multiple(shift, 2 * grid.step.value())
  claim grid.rounded(x + shift) == grid.rounded(x) + shift

  spec (step, cycles) = (grid.step.value(), shift.floor_div(2 * grid.step.value()))
  prove (x + shift).floor_div(step) == x.floor_div(step) + 2 * cycles
}

proof fn stages_repeat(stages: [Grid], shift: Int, x: Int) {
  require every stage in stages { is_multiple(shift, 2 * stage.step.value()) }
  claim through(stages, x + shift) == through(stages, x) + shift

  if stages.size > 0 {
    stages_repeat(stages[..stages.size - 1], shift, x)
    rounding_repeats(stages[stages.size - 1], shift, through(stages[..stages.size - 1], x))
  }
}

// The inputs, the single rounding and the first `count` stages all repeat after `shift`.
spec fn is_common_cycle(grids: Grids, count: Int, shift: Int) -> Bool {
  0 <= count <= grids.stages.size
    and is_multiple(shift, grids.input_step.value())
    and is_multiple(shift, 2 * grids.once.step.value())
    and every stage in grids.stages[..count] { is_multiple(shift, 2 * stage.step.value()) }
}

proof fn still_common(grids: Grids, count: Int, shift: Int, longer: Int) {
  require is_common_cycle(grids, count, shift), is_multiple(longer, shift)
  claim is_common_cycle(grids, count, longer)
}

proof fn grids_repeat(grids: Grids, shift: Int, x: Int) {
  require is_common_cycle(grids, grids.stages.size, shift)
  claim grids.differs_at(x + shift) == grids.differs_at(x)

  stages_repeat(grids.stages, shift, x)
  rounding_repeats(grids.once, shift, x)
}

// The unit that a number and a step are counted in makes no difference.
pub proof fn rounding_scales(x: Int, step: Int, rule: Rule, unit: Int) {
  require step > 0, unit > 0
  claim rounded_index(x * unit, step * unit, rule) == rounded_index(x, step, rule)

  spec (below, rest) = (x.floor_div(step), x.floor_mod(step))
  prove (x * unit).floor_div(step * unit) == below
}
