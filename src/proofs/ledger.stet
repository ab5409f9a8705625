part of ledger

pub proof fn covers_prefix(chain: Chain, stretches: [Stretch], low: Int, high: Int, count: Int) {
  require covers(chain, stretches, low, high), 0 <= count < stretches.size
  claim covers(chain, stretches[..count], low, stretches[count].span.start.atoms())
}

pub proof fn in_order(chain: Chain, stretches: [Stretch], low: Int, high: Int) {
  require covers(chain, stretches, low, high)
  claim low <= end_of(stretches, stretches.size, low) <= high
  claim every stretch in stretches {
    low <= stretch.span.start.atoms() and stretch.span.end.atoms() <= high
  }

  if stretches.size > 0 {
    spec last = stretches.size - 1
    in_order(chain, stretches[..last], low, stretches[last].span.start.atoms())
  }
}

pub proof fn counting_holders(chain: Chain, stretches: [Stretch], low: Int, high: Int, x: Int) {
  require covers(chain, stretches, low, high), chain.has_input(x)
  claim stretches.count(stretch => stretch.span.has(x)) == if low <= x < high { 1 } else { 0 }

  in_order(chain, stretches, low, high)
  if stretches.size > 0 {
    spec last = stretches.size - 1
    counting_holders(chain, stretches[..last], low, stretches[last].span.start.atoms(), x)
  }
}

// `after` ends with a stretch that takes in `span`, along with the last one of `before` if that
// has the same status.
pub spec fn is_appended(before: [Stretch], span: Span, status: Status, after: [Stretch]) -> Bool {
  last = after.last() else return false
  at = after.size - 1
  at <= before.size <= at + 1
    and after[..at] == before[..at]
    and last.status == status
    and last.span.end == span.end
    and if at == before.size {
      last.span.start == span.start and (at == 0 or before[at - 1].status != status)
    } else {
      last.span.start == before[at].span.start and before[at].status == status
    }
}

pub proof fn appending(
  chain: Chain,
  before: [Stretch],
  span: Span,
  status: Status,
  after: [Stretch],
  low: Int,
) {
  require is_appended(before, span, status, after), span.start.atoms() < span.end.atoms()
  require covers(chain, before, low, span.start.atoms())
  require every stretch in before { stretch.is_true(chain) }
  require status.is_true(chain, span.start.atoms(), span.end.atoms())
  claim covers(chain, after, low, span.end.atoms())
  claim every stretch in after { stretch.is_true(chain) }

  zero_is_safe(chain)
}

pub proof fn extending(chain: Chain, before: [Stretch], next: Stretch, after: [Stretch], low: Int) {
  require is_appended(before, next.span, next.status, after),
    next.is_tight(chain),
    next.is_true(chain)
  require accounts_for(chain, before, low, next.span.start.atoms())
  claim accounts_for(chain, after, low, next.span.end.atoms())

  appending(chain, before, next.span, next.status, after, low)
}

pub proof fn concatenating(
  chain: Chain,
  lower: [Stretch],
  upper: [Stretch],
  low: Int,
  middle: Int,
  high: Int,
) {
  require accounts_for(chain, lower, low, middle), accounts_for(chain, upper, middle, high)
  claim accounts_for(chain, lower + upper, low, high)
}

spec fn is_trimmed(chain: Chain, stretch: Stretch, trimmed: Stretch) -> Bool {
  trimmed.status == stretch.status
    and trimmed.span.start == stretch.span.start
    and trimmed.is_tight(chain)
    and is_gap(chain, trimmed.span.end.atoms(), stretch.span.end.atoms())
}

proof fn trimming(chain: Chain, stretches: [Stretch], trimmed: [Stretch], low: Int, high: Int) {
  require covers(chain, stretches, low, high), trimmed.size == stretches.size
  require every at, stretch in stretches { is_trimmed(chain, stretch, trimmed[at]) }
  claim covers(chain, trimmed, low, high)
}
