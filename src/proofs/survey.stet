part of survey

// An account, except that an undecided stretch needn't begin or end with an input.
spec fn is_draft(chain: Chain, stretches: [Stretch], range: Span) -> Bool {
  covers(chain, stretches, range.start.atoms(), range.end.atoms()) and every stretch in stretches {
    stretch.status is :undecided or (stretch.is_tight(chain) and stretch.is_true(chain))
  }
}

spec fn is_reflection(stretch: Stretch, magnitudes: Stretch) -> Bool {
  stretch.status == magnitudes.status
    and stretch.span.start.atoms() == 1 - magnitudes.span.end.atoms()
    and stretch.span.end.atoms() == 1 - magnitudes.span.start.atoms()
}

proof fn reflecting_gap(chain: Chain, mirror: Chain, low: Int, high: Int) {
  require is_mirror(chain, mirror), is_gap(mirror, 1 - high, 1 - low)
  claim is_gap(chain, low, high)

  prove every x in low..high { not chain.has_input(x) } by { mirroring(chain, mirror, -x) }
}

proof fn reflecting_stretch(chain: Chain, mirror: Chain, magnitudes: Stretch, stretch: Stretch) {
  require is_mirror(chain, mirror),
    is_reflection(stretch, magnitudes),
    stretch.span.end.atoms() <= 1
  require magnitudes.is_tight(mirror), magnitudes.is_true(mirror)
  claim stretch.is_tight(chain) and stretch.is_true(chain)

  zero_is_safe(mirror)
  prove every x in stretch.span.start.atoms()..stretch.span.end.atoms() {
    chain.has_input(x) == mirror.has_input(-x) and chain.differs_at(x) == mirror.differs_at(-x)
  } by {
    mirroring(chain, mirror, -x)
  }
}

proof fn reflecting(
  chain: Chain,
  mirror: Chain,
  magnitudes: [Stretch],
  stretches: [Stretch],
  low: Int,
  high: Int,
) {
  spec count = stretches.size

  require is_mirror(chain, mirror),
    accounts_for(mirror, magnitudes, 1 - high, 1 - low),
    magnitudes.size == count,
    high <= 1
  require every at, stretch in stretches { is_reflection(stretch, magnitudes[count - 1 - at]) }

  claim accounts_for(chain, stretches, low, high)

  ledger.in_order(mirror, magnitudes, 1 - high, 1 - low)
  prove every at, stretch in stretches { stretch.is_tight(chain) and stretch.is_true(chain) } by {
    reflecting_stretch(chain, mirror, magnitudes[count - 1 - at], stretch)
  }

  reflecting_gap(chain, mirror, end_of(stretches, count, low), high)
  prove every at, stretch in stretches {
    is_gap(chain, end_of(stretches, at, low), stretch.span.start.atoms())
  }
}

// Dropping stages that change no result leaves a region as good as it was.
proof fn still_stands_for(region: Region, whole: Region, chain: Chain, start: Int) {
  require whole.stands_for(chain, start), region.end == whole.end, region.unit == whole.unit
  require region.grids.input_step == whole.grids.input_step, region.grids.once == whole.grids.once
  require region.grids.slack == whole.grids.slack
  require conditions.has_same_results(
    whole.grids.input_step.value(),
    whole.grids.stages,
    region.grids.stages,
  )
  claim region.stands_for(chain, start)
}

proof fn positions_rise(region: Region, x: Int, y: Int) {
  require x <= y
  claim region.position(x) <= region.position(y)
}

spec fn repeats(grids: Grids, period: Int) -> Bool {
  period > 0 and every x: Whole { grids.differs_at(x.n + period) == grids.differs_at(x.n) }
}

// If the inputs from `start` to `reached` are safe and span a period, no later position differs.
proof fn safe_by_period(
  region: Region,
  chain: Chain,
  start: Int,
  reached: Int,
  period: Int,
  position: Int,
) {
  require region.stands_for(chain, start),
    start <= reached < region.end.atoms(),
    chain.is_safe_between(start, reached)
  require repeats(region.grids, period), region.position(start) + period <= region.position(reached)
  require position >= region.position(start)
  decreases position - region.position(start)
  claim not region.grids.differs_at(position)

  if position >= region.position(start) + period {
    spec earlier = Whole { n: position - period }
    safe_by_period(region, chain, start, reached, period, earlier.n)
  } else {
    spec unit = region.unit.atoms()
    spec x = max(start, cut.start_of(position, unit))
    cut.position_order(x, position + 1, unit)
  }
}

proof fn all_safe(account: Account) {
  spec (low, high) = (account.range.start.atoms(), account.range.end.atoms())

  require every stretch in account.stretches { stretch.status == :safe }

  claim account.chain.is_safe_between(low, high)

  prove every x in low..high { not account.chain.is_mismatch(x) } by {
    if account.chain.has_input(x) { ledger.each_input_once(account, x) }
  }
}

// What's safe stays safe with a wider tolerance.
proof fn loosening(account: Account, wider: Chain, stretches: [Stretch]) {
  spec chain = account.chain

  require wider.source == chain.source, wider.stages == chain.stages
  require wider.tolerance.value() >= chain.tolerance.value(),
    stretches.size == account.stretches.size
  require every at, stretch in stretches {
    stretch.span == account.stretches[at].span
      and (stretch.status is :undecided
        or (stretch.status is :safe and account.stretches[at].status is :safe))
  }

  claim is_draft(wider, stretches, account.range)

  prove every x: Whole {
    wider.has_input(x.n) == chain.has_input(x.n)
      and (chain.differs_at(x.n) or not wider.differs_at(x.n))
  }
}
