// Decides, for every input in a range, whether a chain differs from rounding once.
part proofs/survey

import big { Integer }
import ./chain { Chain, Run, is_mirror, mirroring, zero_is_safe }
import ./conditions
import ./cut { Cut, Span, atoms_of }
import ./distance { Ulps }
import ./grid { Grids, Whole }
import ./ledger {
  Account, Ledger, Stretch, accounts_for, covers, end_of, is_account, is_decided, is_gap,
}
import ./number { Number }
import ./region { Region }
import ./suspects { Suspects }
import ./work { Work }

pub type Verdict = safe | differs | undecided

pub fn verdict(account: Account) -> Verdict {
  spec is_safe =
    account.chain.is_safe_between(account.range.start.atoms(), account.range.end.atoms())

  // A chain is called safe only if every stretch is, and a mismatch that was found is never hidden.
  claim (result == :safe) == every stretch in account.stretches { stretch.status == :safe }
  claim (result == :differs)
    == any stretch in account.stretches { stretch.status is :all_differ | :some_differ }

  // Neither answer is ever wrong about the range.
  claim if result == :safe { is_safe } by { all_safe(account) }
  claim if result == :differs { not is_safe }

  if account.has_mismatch() { return :differs }
  if account.has_undecided() { :undecided } else { :safe }
}

// How much to find out about the inputs that differ.
pub type Detail =
  | every_run
  | runs_per_region(Int)  // If a region has more, the rest of it is marked `some_differ`.
  | first_mismatch        // What comes after it may be left undecided.
  | first_per_region      // Once there's one, the hard regions may be left undecided.

fn Detail.lists_another(self, runs_found: Int) -> Bool {
  match self {
    :every_run => true
    :runs_per_region(most) => runs_found < most
    :first_mismatch | :first_per_region => false
  }
}

fn Detail.is_met_by(self, stretches: [Stretch]) -> Bool {
  self is :first_mismatch | :first_per_region and ledger.any_differs(stretches)
}

// Each region gets at most `allowance` checks in a pass.
data Pass { detail: Detail, allowance: Int }

// Nearly every region takes far fewer checks than this.
const first_allowance = 64

// A period is costly to work out, and most regions are settled sooner than this.
const checks_before_period = 8

// Divides the range's inputs into stretches, in order. There are none if it holds no input.
// allow(slow-guard): comparing the range's ends costs less than one step of the survey.
pub fn survey(chain: Chain, range: Span, detail: Detail, edit work: Work) -> Account {
  require not range.is_empty()
  claim result.chain == chain and result.range == range

  // It doesn't give up while there's work left, unless a mismatch was all that was asked for.
  claim work.left == 0 or is_decided(result.stretches) or detail.is_met_by(result.stretches)

  settle(chain, range, [Stretch { span: range, status: :undecided }], detail, edit work)
}

// Calls all of a span's inputs undecided. A survey with no work does just that, and still trims the
// span to its first and last inputs.
pub fn unchecked(chain: Chain, span: Span) -> List<Stretch> {
  proved require span.start.atoms() <= span.end.atoms()
  claim is_account(chain, result, span)

  if span.is_empty() { return [] }
  var no_work = Work(0)
  survey(chain, span, :every_run, edit no_work).stretches
}

// Surveys an account's range again with a wider tolerance, apart from what's already safe.
pub fn loosen(account: Account, tolerance: Ulps, edit work: Work) -> Account {
  proved require tolerance.value() >= account.chain.tolerance.value()
  claim result.chain == account.chain.within(tolerance) and result.range == account.range

  stretches = account.stretches.map(stretch => Stretch {
    span: stretch.span,
    status: if stretch.status is :safe { :safe } else { :undecided },
  })

  wider = account.chain.within(tolerance)
  proof loosening(account, wider, stretches)
  settle(wider, account.range, stretches, :first_per_region, edit work)
}

// Looks for one mismatch, and leaves a hard region undecided however much work is left.
// allow(slow-guard): as in `survey`.
pub fn glance(chain: Chain, range: Span, edit work: Work) -> Account {
  require not range.is_empty()
  claim result.chain == chain and result.range == range

  whole: List<Stretch> = [Stretch { span: range, status: :undecided }]
  pass = Pass { detail: :first_mismatch, allowance: first_allowance }
  Account(chain, range, revisit(chain, proof_only(range), whole, pass, edit work))
}

// A hard region mustn't use up the work before the easy ones behind it are reached. So each pass
// goes over what's still undecided, and gives a region more checks than the last pass did.
fn settle(
  chain: Chain,
  range: Span,
  take draft: List<Stretch>,
  detail: Detail,
  edit work: Work,
) -> Account {
  proved require is_draft(chain, draft, range)
  claim result.chain == chain and result.range == range
  claim work.left == 0 or is_decided(result.stretches) or detail.is_met_by(result.stretches)

  var stretches = draft, pass = Pass { detail, allowance: first_allowance }
  loop {
    stretches = revisit(chain, proof_only(range), stretches, pass, edit work)
    if work.left == 0 or not ledger.any_undecided(stretches) { break }
    if detail.is_met_by(stretches) { break }
    pass.allowance *= 8
  }

  Account(chain, copy range, stretches)
}

fn revisit(
  chain: Chain,
  range: ProofOnly<Span>,
  take stretches: List<Stretch>,
  pass: Pass,
  edit work: Work,
) -> List<Stretch> {
  spec low = range.start.atoms()

  proved require is_draft(chain, stretches, range)
  claim is_account(chain, result, range)

  var revised = List<Stretch>()
  for at, stretch in take stretches {
    invariant accounts_for(chain, revised, low, end_of(old stretches, at, low))

    if not stretch.is_undecided() {
      spec (before, added) = (revised, stretch)
      ledger.append(edit revised, stretch)
      proof ledger.extending(chain, before, added, revised, low)
      continue
    }

    sides = split_at_zero(stretch.span)
    for done, side in sides {
      invariant accounts_for(
        chain,
        revised,
        low,
        if done == 0 { stretch.span.start.atoms() } else { sides[done - 1].end.atoms() },
      )

      parts = survey_side(chain, side, pass, edit work)
      spec all_parts = parts
      for count, part in take parts {
        invariant accounts_for(chain, revised, low, end_of(all_parts, count, side.start.atoms()))

        spec (before, added) = (revised, part)
        ledger.append(edit revised, part)
        proof ledger.extending(chain, before, added, revised, low)
      }
    }
  }

  revised
}

fn split_at_zero(range: Span) -> List<Span> {
  zero = Cut.before(Number.of(0))
  if not (range.start.is_below(zero) and zero.is_below(range.end)) { return [range] }
  [Span { start: range.start, end: zero }, Span { start: zero, end: range.end }]
}

// Surveys a span that's all negative, or has nothing negative.
fn survey_side(chain: Chain, span: Span, pass: Pass, edit work: Work) -> List<Stretch> {
  claim is_account(chain, result, span)

  if not span.start.value.is_negative() { return walk(chain, span, pass, edit work) }

  mirror = chain.mirrored()
  magnitudes = walk(mirror, span.negated(), pass, edit work)
  stretches =
    magnitudes.reversed().map(stretch => Stretch { ..stretch, span: stretch.span.negated() })
  proof reflecting(chain, mirror, magnitudes, stretches, span.start.atoms(), span.end.atoms())
  stretches
}

fn walk(chain: Chain, span: Span, pass: Pass, edit work: Work) -> List<Stretch> {
  claim is_account(chain, result, span)

  var book = Ledger(chain, span)

  // A run comes before each region, since it can pass over many: all those that underflow to zero,
  // all that overflow, or the slivers beside a power of the radix.
  while not book.is_done() and work.spend(chain.cost_near(book.at.value)) {
    record(edit book, chain.run_from(book.at))
    if not book.is_done() and Region.starting_at(chain, book.at) is some(region) {
      scan(chain, region, pass, edit book, edit work)
    }

    if pass.detail is :first_mismatch and book.has_mismatch() { break }
  }

  book.finish()
}

fn record(edit book: Ledger, run: Run) {
  proved require every x in book.at.atoms()..atoms_of(run.end) {
    book.chain.differs_at(x) == run.differs
  }

  claim book.is_same_task(old book) and book.has_moved(old book, run.end)

  if run.differs { book.mark(run.end, :all_differ) } else { book.mark_safe(run.end, [:checked]) }
}

// Decides the region that the ledger has reached, by checking a run at each suspect.
fn scan(chain: Chain, take region: Region, pass: Pass, edit book: Ledger, edit work: Work) {
  spec start = (old book).at.atoms()

  proved require book.chain == chain, region.stands_for(chain, book.at.atoms())
  claim book.is_same_task(old book)

  end = book.end.lower(copy region.end)
  conditions_used = conditions.simplify(edit region.grids)
  proof still_stands_for(region, old region, chain, start)
  if conditions.is_single_rounding(region.grids) {
    book.mark_safe(end, conditions_used)
    return
  }

  var suspects = Suspects(region.grids, end.position(region.unit)), runs_found = 0
  cost = chain.cost_near(book.at.value) * suspects.cost()
  var period_end: Integer? = none
  spec var period = 0
  for checks in 0..pass.allowance {
    // The ledger only moves forward.
    invariant book.is_same_task(old book) and book.at.atoms() >= start and runs_found >= 0
    invariant suspects.grids == region.grids
      and suspects.last.value() == region.position(end.atoms())
    invariant suspects.from.value() <= region.position(book.at.atoms())

    // Until a run differs, all that's been passed is safe, so a period of it settles the rest.
    invariant if runs_found == 0 { chain.is_safe_between(start, book.at.atoms()) }
    invariant if period_end is some(last) {
      repeats(region.grids, period) and last.value() >= region.position(start) + period
    }

    // Each check is compared with the range's end, which may be a fraction or in the other radix.
    steps = cost + book.at.value.cost_to_compare(book.end.value)
    if not book.at.is_below(end) or not work.spend(steps) { break }

    position = book.at.position(region.unit)
    spec reached = book.at.atoms()
    proof positions_rise(region, start, reached)
    if checks == checks_before_period {
      length = region.grids.period()
      spec period = length.value()
      period_end = position.add(length)
    }

    if runs_found == 0 and period_end is some(last) and position.compare(last) >= 0 {
      prove every x in reached..end.atoms() { not chain.is_mismatch(x) } by {
        positions_rise(region, start, x)
        safe_by_period(region, chain, start, reached, period, region.position(x))
      }

      book.mark_safe(end, [:period])
      return
    }

    suspect = suspects.next(position)
    safe_end = end.lower(suspect.map(at => Cut.at_position(at, region.unit)))
    prove every x in reached..safe_end.atoms() { not chain.is_mismatch(x) } by {
      positions_rise(region, reached, x)
      positions_rise(region, x, end.atoms())
      number.halving(region.unit)
      if suspect is some(at) { cut.position_order(x, at.value(), region.unit.atoms()) }
    }

    book.mark_safe(safe_end, [:margin])
    if not book.at.is_below(end) { return }

    run = chain.run_from(book.at)
    if run.differs and not pass.detail.lists_another(runs_found) {
      book.mark(end, :some_differ)
      return
    }

    record(edit book, run)
    runs_found += Int(run.differs)
    proof positions_rise(region, reached, book.at.atoms())
  }

  book.mark(end, :undecided)
}
