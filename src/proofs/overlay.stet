part of overlay

// The stretch at `at`, if there is one, has begun before `reached`, and may hold a mismatch
// anywhere.
spec fn is_open(stretches: [Stretch], at: Int, reached: Int) -> Bool {
  stretches.get(at) is some(stretch)
    and stretch.status is :some_differ
    and stretch.span.start.atoms() < reached
}

// `combined` covers all that's before `mine[i]` or `theirs[j]`. Below zero, a `some_differ` stretch
// has its known mismatch at its end, so the last one may not be true until that's reached.
spec fn is_combined(
  chain: Chain,
  mine: [Stretch],
  i: Int,
  theirs: [Stretch],
  j: Int,
  combined: [Stretch],
  low: Int,
) -> Bool {
  reached = end_of(combined, combined.size, low)
  has_open = is_open(mine, i, reached) or is_open(theirs, j, reached)
  0 <= i <= mine.size
    and 0 <= j <= theirs.size
    and reached == max(end_of(mine, i, low), end_of(theirs, j, low))
    and (i == mine.size or reached < mine[i].span.end.atoms())
    and (j == theirs.size or reached < theirs[j].span.end.atoms())
    and covers(chain, combined, low, reached)
    and (not has_open or (combined.last() is some(last) and last.status is :some_differ))
    and every at, stretch in combined {
      stretch.is_tight(chain)
        and (stretch.is_true(chain) or (at == combined.size - 1 and has_open and reached <= 0))
    }
}

proof fn combining(
  chain: Chain,
  mine: [Stretch],
  i: Int,
  theirs: [Stretch],
  j: Int,
  before: [Stretch],
  next: Stretch,
  after: [Stretch],
  low: Int,
  high: Int,
) {
  require ledger.accounts_for(chain, mine, low, high), ledger.accounts_for(chain, theirs, low, high)
  require is_combined(chain, mine, i, theirs, j, before, low), i < mine.size, j < theirs.size
  require next.span.start.atoms() == max(mine[i].span.start.atoms(), theirs[j].span.start.atoms())
  require next.span.end.atoms() == min(mine[i].span.end.atoms(), theirs[j].span.end.atoms())
  require next.status
    == if rank(theirs[j].status) > rank(mine[i].status) { theirs[j].status } else { mine[i].status }
  require ledger.is_appended(before, next.span, next.status, after)
  require loses_nothing(chain, mine, before), loses_nothing(chain, theirs, before)

  claim is_combined(
    chain,
    mine,
    if mine[i].span.end.atoms() == next.span.end.atoms() { i + 1 } else { i },
    theirs,
    if theirs[j].span.end.atoms() == next.span.end.atoms() { j + 1 } else { j },
    after,
    low,
  )
  claim loses_nothing(chain, mine, after) and loses_nothing(chain, theirs, after)

  spec (start, end) = (next.span.start.atoms(), next.span.end.atoms())
  spec last = after[after.size - 1]
  spec stays_open = (mine[i].status is :some_differ and end < mine[i].span.end.atoms())
    or (theirs[j].status is :some_differ and end < theirs[j].span.end.atoms())

  spec reached = end_of(before, before.size, low)

  zero_is_safe(chain)
  prove mine[i].is_tight(chain) and mine[i].is_true(chain)
  prove theirs[j].is_tight(chain) and theirs[j].is_true(chain)
  prove next.is_tight(chain) and is_gap(chain, reached, start)
  prove last.is_tight(chain) and covers(chain, after, low, end)
  prove next.status is :some_differ or next.is_true(chain)
  prove if next.status is :some_differ and start < 0 {
    end <= 0 and (stays_open or chain.is_mismatch(end - 1))
  }

  prove if next.status is :some_differ and start >= 0 {
    last.span.start.atoms() >= 0 and chain.is_mismatch(last.span.start.atoms())
  }

  prove last.is_true(chain) or (stays_open and end <= 0)
  prove every at in 0..after.size - 1 { after[at].is_tight(chain) and after[at].is_true(chain) }
}

proof fn finishing(
  chain: Chain,
  mine: [Stretch],
  i: Int,
  theirs: [Stretch],
  j: Int,
  combined: [Stretch],
  low: Int,
  high: Int,
) {
  require ledger.accounts_for(chain, mine, low, high), ledger.accounts_for(chain, theirs, low, high)
  require is_combined(chain, mine, i, theirs, j, combined, low), i == mine.size or j == theirs.size
  claim ledger.accounts_for(chain, combined, low, high)

  ledger.in_order(chain, mine, low, high)
  ledger.in_order(chain, theirs, low, high)
}
