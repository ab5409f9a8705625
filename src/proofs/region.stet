part of region

// Each band is the one that `start` is in when it reaches that stage.
spec fn are_bands(stages: [Stage], start: Int, bands: [Band]) -> Bool {
  bands.size <= stages.size and every at, band in bands {
    stages[at].format.has_band(through(stages[..at], start), band)
  }
}

// A number that's below `end` as it reaches stage `first` stays below the later bands' ends.
spec fn ends_in_bands(stages: [Stage], bands: [Band], first: Int, end: Int) -> Bool {
  0 <= first < bands.size and bands.size == stages.size and every x in 0..infinity() {
    if through(stages[..first], x) < end { is_below_ends(stages, bands, first, x) }
  }
}

spec fn is_below_ends(stages: [Stage], bands: [Band], first: Int, x: Int) -> Bool {
  0 <= first
    and bands.size == stages.size
    and every at in first..bands.size { through(stages[..at], x) < bands[at].end.atoms() }
}

proof fn one_band_back(stages: [Stage], bands: [Band], at: Int, later_end: Int, end: Int) {
  require at >= 0, ends_in_bands(stages, bands, at + 1, later_end), end <= bands[at].end.atoms()
  require every y in 0..end { stages[at].rounded(y) < later_end }
  claim ends_in_bands(stages, bands, at, end)

  prove every x in 0..infinity() {
    if through(stages[..at], x) < end { is_below_ends(stages, bands, at, x) }
  } by {
    stages_keep_order(stages[..at], x, x)
  }
}

spec fn is_part(part: Unit, unit: Unit) -> Bool {
  part.twos <= unit.twos and part.fives <= unit.fives
}

spec fn half_of(common: Unit) -> Int { number.atoms_in(common.twos - 1, common.fives) }

// A step is the band's unit, counted in quarters of the common unit.
spec fn is_step_of(step: Int, band: Band, common: Unit) -> Bool {
  is_part(common, band.unit)
    and step * number.atoms_in(common.twos - 2, common.fives) == band.unit.atoms()
}

proof fn step_in_halves(step: Int, band: Band, common: Unit) {
  require is_step_of(step, band, common)
  claim step > 0 and step == 4 * (step / 4) and half_of(common) > 1
  claim band.unit.atoms() == 2 * (step / 4) * half_of(common)

  spec times =
    big.power(5, band.unit.fives - common.fives) * big.power(2, band.unit.twos - common.twos)
  number.halving(common)
  number.counted_in(band.unit, common)
  prove step == 4 * times
}

spec fn is_grid_of(grid: Grid, stage: Stage, band: Band, common: Unit) -> Bool {
  grid.rule == stage.mode.rule and is_step_of(grid.step.value(), band, common)
}

proof fn same_rounding(stage: Stage, start: Int, band: Band, grid: Grid, common: Unit, x: Int) {
  spec unit = half_of(common)
  spec position = grid.rounded(position_of(x, unit))

  require stage.format.has_band(start, band), start <= x < band.end.atoms()
  require is_grid_of(grid, stage, band, common)

  claim position_of(stage.rounded(x), unit) == position and 2 * stage.rounded(x) == position * unit

  spec to_middle = grid.step.value() / 4
  spec index = rounded_index(x, band.unit.atoms(), grid.rule)
  step_in_halves(grid.step.value(), band, common)
  format.band_is_grid(stage, start, band, x)
  position_decides(x, unit, to_middle, grid.rule)
  prove stage.rounded(x) == 2 * index * to_middle * unit and position == 4 * index * to_middle
}

spec fn are_grids_of(grids: [Grid], stages: [Stage], bands: [Band], common: Unit) -> Bool {
  grids.size == stages.size
    and bands.size == stages.size
    and every at, grid in grids { is_grid_of(grid, stages[at], bands[at], common) }
}

proof fn same_stages(
  stages: [Stage],
  start: Int,
  bands: [Band],
  grids: [Grid],
  common: Unit,
  count: Int,
  x: Int,
) {
  spec unit = half_of(common)

  require 0 <= start <= x < infinity(),
    0 <= count <= stages.size,
    are_grids_of(grids, stages, bands, common)
  require are_bands(stages, start, bands), is_below_ends(stages, bands, 0, x)

  claim position_of(through(stages[..count], x), unit)
    == grid.through(grids[..count], position_of(x, unit))
  claim count == 0
    or 2 * through(stages[..count], x) == grid.through(grids[..count], position_of(x, unit)) * unit

  if count > 0 {
    spec at = count - 1
    same_stages(stages, start, bands, grids, common, at, x)
    stages_keep_order(stages[..at], start, x)
    same_rounding(
      stages[at],
      through(stages[..at], start),
      bands[at],
      grids[at],
      common,
      through(stages[..at], x),
    )
  }
}

proof fn same_mismatches(
  chain: Chain,
  start: Int,
  bands: [Band],
  once: Band,
  grids: Grids,
  common: Unit,
  x: Int,
) {
  spec position = position_of(x, half_of(common))

  require are_grids_of(grids.stages, chain.stages, bands, common),
    is_grid_of(grids.once, chain.last(), once, common)
  require are_bands(chain.stages, start, bands), is_below_ends(chain.stages, bands, 0, x)
  require chain.last().format.has_band(start, once), start <= x < once.end.atoms()

  require grids.slack.value() == grids.once.step.value() * chain.tolerance.value()
  require chain.tolerance.value() == 0 or once.unit == bands[bands.size - 1].unit

  claim chain.differs_at(x)
    == ((grid.through(grids.stages, position) - grids.once.rounded(position)).abs()
      > grids.slack.value())

  same_stages(chain.stages, start, bands, grids.stages, common, chain.stages.size, x)
  same_rounding(chain.last(), start, once, grids.once, common, x)
  chain_keeps_order(chain, x, x)

  spec last = chain.stages.size - 1
  spec (chained, direct) = (through(chain.stages, x), chain.last().rounded(x))
  distance.steps_up(chain.last().format, min(chained, direct), max(chained, direct))
  if chain.tolerance.value() > 0 {
    spec reaching = through(chain.stages[..last], x)
    stages_keep_order(chain.stages[..last], start, x)
    format.ranks_count_steps(chain.last(), x, reaching)
    step_in_halves(grids.once.step.value(), once, common)
    counting_steps(
      chain.last().format.rank(direct) - chain.last().format.rank(chained),
      grids.once.step.value(),
      half_of(common),
      grids.once.rounded(position) - grid.through(grids.stages, position),
      chain.tolerance.value(),
    )
  }
}

proof fn counting_steps(steps: Int, step: Int, unit: Int, gap: Int, tolerance: Int) {
  require step > 0, unit > 0, steps * step * unit == gap * unit
  claim (steps.abs() > tolerance) == (gap.abs() > step * tolerance)
}

proof fn same_inputs(source: Format, start: Int, band: Band, step: Int, common: Unit, x: Int) {
  spec unit = half_of(common)

  require source.has_band(start, band),
    start <= x < band.end.atoms(),
    is_step_of(step, band, common)

  claim source.has(x) == is_multiple(position_of(x, unit), step)

  step_in_halves(step, band, common)
  position_decides(x, unit, step / 4, :up)
  position_decides(x, unit, step / 4, :down)
}
