// What's known about each stretch of a range.
part proofs/ledger

import ./chain { Chain, zero_is_safe }
import ./cut { Cut, Span, atoms_of }
import ./format { Format, none_after_last }

pub type Status = safe | all_differ | some_differ | undecided

pub fn Status.differs(self) -> Bool { self is :all_differ | :some_differ }

// What each status says about the inputs from `low` up to `high`.
pub spec fn Status.is_true(self, chain: Chain, low: Int, high: Int) -> Bool {
  // Inputs that differ are on one side of zero, and the nearest to it is known to be one of them.
  has_example = if low < 0 {
    high <= 0 and chain.is_mismatch(high - 1)
  } else {
    chain.is_mismatch(low)
  }

  match self {
    :safe => chain.is_safe_between(low, high)
    :all_differ => has_example
      and every x in low..high { not chain.has_input(x) or chain.differs_at(x) }
    :some_differ => has_example
    :undecided => true
  }
}

// Why inputs are safe.
pub table Reason | words: Str {
  exact          | "exact widening"
  round_trip     | "round-trip width"
  round_to_odd   | "spare bits to odd"
  one_way        | "one-way rounding"
  margin         | "error bounds"
  period         | "one full period"
  checked        | "boundary checks"
}

// With a source format, `span` runs from the stretch's first input to its last.
pub data Stretch { span: Span, status: Status, reasons: List<Reason> = [] }

pub fn Stretch.differs(self) -> Bool { @status.differs() }
pub fn Stretch.is_undecided(self) -> Bool { @status is :undecided }

pub spec fn Stretch.is_true(self, chain: Chain) -> Bool {
  @status.is_true(chain, @span.start.atoms(), @span.end.atoms())
}

// The stretch begins and ends with an input.
pub spec fn Stretch.is_tight(self, chain: Chain) -> Bool {
  (start, end) = (@span.start.atoms(), @span.end.atoms())
  start < end and chain.has_input(start) and chain.has_input(end - 1)
}

pub spec fn is_gap(chain: Chain, low: Int, high: Int) -> Bool {
  low <= high and every x in low..high { not chain.has_input(x) }
}

// Where the first `count` stretches end, if they begin at `low`.
pub spec fn end_of(stretches: [Stretch], count: Int, low: Int) -> Int {
  if 1 <= count <= stretches.size { stretches[count - 1].span.end.atoms() } else { low }
}

// The stretches run in order from `low` to `high`, with no input before, between or after them.
pub spec fn covers(chain: Chain, stretches: [Stretch], low: Int, high: Int) -> Bool {
  is_gap(chain, end_of(stretches, stretches.size, low), high) and every at, stretch in stretches {
    is_gap(chain, end_of(stretches, at, low), stretch.span.start.atoms())
      and stretch.span.start.atoms() < stretch.span.end.atoms()
  }
}

pub spec fn accounts_for(chain: Chain, stretches: [Stretch], low: Int, high: Int) -> Bool {
  covers(chain, stretches, low, high)
    and every stretch in stretches { stretch.is_tight(chain) and stretch.is_true(chain) }
}

pub spec fn is_account(chain: Chain, stretches: [Stretch], range: Span) -> Bool {
  accounts_for(chain, stretches, range.start.atoms(), range.end.atoms())
}

pub spec fn shows_mismatch(stretches: [Stretch]) -> Bool {
  any stretch in stretches { stretch.status is :all_differ | :some_differ }
}

pub spec fn is_decided(stretches: [Stretch]) -> Bool {
  every stretch in stretches { stretch.status is not :undecided }
}

// No undecided stretch reaches into the span.
pub spec fn is_decided_in(stretches: [Stretch], span: Span) -> Bool {
  every stretch in stretches {
    stretch.status is not :undecided or not stretch.span.meets(span)
  }
}

pub fn any_differs(stretches: [Stretch]) -> Bool {
  claim result == shows_mismatch(stretches)

  stretches.any(stretch => stretch.differs())
}

pub fn any_undecided(stretches: [Stretch]) -> Bool {
  claim result == not is_decided(stretches)

  stretches.any(stretch => stretch.is_undecided())
}

// Stretches that hold all of a range's inputs, and say only what's true of them. A verdict or a
// report takes one of these, so neither can be given a list that's short or has gaps.
pub type Account {
  pub readonly chain: Chain,
  pub readonly range: Span,
  pub readonly stretches: List<Stretch>,
}
  claim is_account(@chain, @stretches, @range)
  claim every stretch in @stretches { stretch.span.is_part_of(@range) }

pub fn Account.new(take chain: Chain, take range: Span, take stretches: List<Stretch>) -> Account {
  proved require is_account(chain, stretches, range)

  proof in_order(chain, stretches, range.start.atoms(), range.end.atoms())
  Account { chain, range, stretches }
}

pub fn Account.has_mismatch(self) -> Bool { any_differs(@stretches) }
pub fn Account.has_undecided(self) -> Bool { any_undecided(@stretches) }

pub fn Account.differing(self) -> List<Stretch> { @stretches.filter(stretch => stretch.differs()) }

// From the range's first input to its last.
pub fn Account.extent(self) -> Span {
  require not @stretches.is_empty()

  Span { start: @stretches[0].span.start, end: @stretches[@stretches.size - 1].span.end }
}

pub fn Account.is_undecided_in(self, span: Span) -> Bool {
  claim result == not is_decided_in(@stretches, span)

  @stretches.any(stretch => stretch.is_undecided() and stretch.span.overlaps(span))
}

// What an account means to a reader: an input is in just one stretch if it's in the range, or else
// in none. If it differs, that stretch isn't called safe.
pub proof fn each_input_once(account: Account, x: Int) {
  spec holders = account.stretches.count(stretch => stretch.span.has(x))

  require account.chain.has_input(x)

  claim holders == if account.range.has(x) { 1 } else { 0 }
  claim every stretch in account.stretches {
    if stretch.span.has(x) and account.chain.differs_at(x) { stretch.status is not :safe }
  }

  counting_holders(
    account.chain,
    account.stretches,
    account.range.start.atoms(),
    account.range.end.atoms(),
    x,
  )
}

// Adds a stretch that follows on from the last one, and joins the two if they say the same.
pub fn append(edit stretches: List<Stretch>, take next: Stretch) {
  claim is_appended(old stretches, (old next).span, (old next).status, stretches)

  if edit stretches.last() is some(last) and last.status == next.status {
    last.span.end = next.span.end
    for reason in next.reasons { last.reasons.push_unique(reason) }
    return
  }

  stretches.push(next)
}

// Accounts for a span of magnitudes from its start upward. The only way to move on is to give the
// inputs that are passed a status, so none can be left out or listed twice.
pub type Ledger {
  pub readonly chain: ProofOnly<Chain>,
  pub readonly start: ProofOnly<Cut>,
  pub readonly at: Cut,  // just before the first input that has no status yet
  pub readonly end: Cut,
  source: Format?,
  stretches: List<Stretch> = [],
}
  claim @source == @chain.source and 0 <= @start.atoms() <= @at.atoms() <= @end.atoms()
  claim @at.atoms() == @end.atoms() or @chain.has_input(@at.atoms())
  claim covers(@chain, @stretches, @start.atoms(), @at.atoms())
  claim every stretch in @stretches {
    @chain.has_input(stretch.span.start.atoms()) and stretch.is_true(@chain)
  }
  claim every method { @is_same_task(old self) }

pub spec fn Ledger.is_same_task(self, earlier: Ledger) -> Bool {
  @chain == earlier.chain and @start == earlier.start and @end == earlier.end
}

pub fn Ledger.new(chain: Chain, span: Span) -> Ledger {
  require not span.is_empty(), not span.start.value.is_negative()
  claim result.chain == chain and result.start == span.start and result.end == span.end

  Ledger {
    chain: proof_only(chain),
    start: proof_only(span.start),
    at: before_input(chain.source, span.start, span.end),
    end: span.end,
    source: chain.source,
  }
}

pub fn Ledger.is_done(self) -> Bool { not @at.is_below(@end) }

pub fn Ledger.has_mismatch(self) -> Bool { any_differs(@stretches) }

pub spec fn Ledger.may_mark(self, up_to: Cut?, status: Status) -> Bool {
  end = min(@end.atoms(), atoms_of(up_to))
  end <= @at.atoms() or status.is_true(@chain, @at.atoms(), end)
}

// The ledger is at the first input that's neither before the cut nor before where it was.
pub spec fn Ledger.has_moved(self, earlier: Ledger, up_to: Cut?) -> Bool {
  is_gap(@chain, max(earlier.at.atoms(), min(@end.atoms(), atoms_of(up_to))), @at.atoms())
}

// Gives a status to the inputs up to a cut, or to all the rest if that's none.
pub fn Ledger.mark(edit self, up_to: Cut?, status: Status) {
  proved require @may_mark(up_to, status)
  claim @has_moved(old self, up_to)

  @record(up_to, status, [])
}

pub fn Ledger.mark_safe(edit self, up_to: Cut?, reasons: [Reason]) {
  proved require @may_mark(up_to, :safe)
  claim @has_moved(old self, up_to)

  @record(up_to, :safe, reasons)
}

fn Ledger.record(edit self, up_to: Cut?, status: Status, reasons: [Reason]) {
  proved require @may_mark(up_to, status)
  claim @has_moved(old self, up_to)

  end = @end.lower(up_to)
  if not @at.is_below(end) { return }

  spec before = @stretches
  next = before_input(@source, end, @end)
  stretch = Stretch { span: Span { start: replace(edit @at, next), end }, status, reasons }
  spec span = stretch.span
  append(edit @stretches, stretch)
  proof appending(@chain, before, span, status, @stretches, @start.atoms())
}

// Moves a cut up to the next input, but not past `end`.
fn before_input(source: Format?, cut: Cut, end: Cut) -> Cut {
  claim if cut.atoms() <= end.atoms() { cut.atoms() <= result.atoms() <= end.atoms() }
  claim if source is some(format) {
    (result.atoms() == end.atoms() or format.has(result.atoms()))
      and every x in cut.atoms()..result.atoms() { not format.has(x) }
  } else {
    result.atoms() == cut.atoms()
  }

  format = source else return cut
  end.lower(format.first_after(cut).map(input => Cut.before(input)))
}

// Whatever has no status by now is undecided.
pub fn Ledger.finish(take self) -> List<Stretch> {
  spec chain = (old self).chain
  claim accounts_for(chain, result, (old self).start.atoms(), (old self).end.atoms())

  @mark(none, :undecided)
  Ledger { source, stretches, .. } = take self
  format = source else return stretches
  var trimmed = stretches
  spec untrimmed = trimmed
  for at, edit stretch in trimmed {
    // Each stretch so far has lost only what came after its last input.
    invariant every i in 0..at { is_trimmed(chain, untrimmed[i], trimmed[i]) }

    last = format.last_before(stretch.span.end) else panic("a stretch starts at an input")
    proof none_after_last(format, stretch.span.end.atoms(), last)
    stretch.span.end = Cut.after(last)
  }

  proof trimming(chain, untrimmed, trimmed, (old self).start.atoms(), (old self).end.atoms())
  trimmed
}
