part of survey

// An account, except that an undecided stretch needn't begin or end with an input.
spec fn is_draft(chain: Chain, stretches: [Stretch], range: Span) -> Bool {
  covers(chain, stretches, range.start.atoms(), range.end.atoms())
    and every stretch in stretches { stretch.status is :undecided or stretch.is_tight(chain) }
}

spec fn is_reflection(stretch: Stretch, magnitudes: Stretch) -> Bool {
  stretch.status == magnitudes.status
    and stretch.span.start.atoms() == 1 - magnitudes.span.end.atoms()
    and stretch.span.end.atoms() == 1 - magnitudes.span.start.atoms()
}

proof fn reflecting_gap(chain: Chain, mirror: Chain, low: Int, high: Int) {
  require is_mirror(chain, mirror), is_gap(mirror, 1 - high, 1 - low)
  claim is_gap(chain, low, high)

  prove every x in low..high { not chain.has_input(x) } by { mirroring(chain, mirror, -x) }
}

proof fn reflecting(
  chain: Chain,
  mirror: Chain,
  magnitudes: [Stretch],
  stretches: [Stretch],
  low: Int,
  high: Int,
) {
  spec count = stretches.size

  require is_mirror(chain, mirror),
    accounts_for(mirror, magnitudes, 1 - high, 1 - low),
    magnitudes.size == count
  require every at, stretch in stretches { is_reflection(stretch, magnitudes[count - 1 - at]) }

  claim accounts_for(chain, stretches, low, high)

  reflecting_gap(chain, mirror, end_of(stretches, count, low), high)
  prove every at, stretch in stretches {
    is_gap(chain, end_of(stretches, at, low), stretch.span.start.atoms())
  } by {
    reflecting_gap(chain, mirror, end_of(stretches, at, low), stretch.span.start.atoms())
  }
}
