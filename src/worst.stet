// Finds the input that's furthest off. A survey with a tolerance says whether any input is further
// off than that, so the tolerance is raised to each new record until the whole range is safe.
import big { Integer }
import ./chain { Chain, Trace, at_most_infinite }
import ./cut { Span }
import ./distance { Distance, Ulps }
import ./examples
import ./ledger { Account, Stretch, shows_mismatch }
import ./number { Number, infinity }
import ./survey
import ./witness
import ./work { Work }

// There's no trace if no input was found to be off. `is_cut_short` is true if the work limit left
// room for one that's further off.
pub data Worst { trace: Trace?, is_cut_short: Bool }

pub spec fn Worst.distance(self, chain: Chain) -> Int {
  if @trace is some(trace) { chain.distance_at(trace.input.atoms()) } else { 0 }
}

// The trace is exact, its input is one of the range's and is off, and no other is further off
// unless that's said to be unchecked.
pub spec fn is_worst(worst: Worst, chain: Chain, range: Span) -> Bool {
  (worst.trace is not some(trace)
      or (chain.has_trace(trace)
        and is_input(trace.input, chain, range)
        and worst.distance(chain) > 0))
    and if worst.is_cut_short {
      worst.distance(chain) < infinity()
    } else {
      is_limit(worst.distance(chain), chain, range)
    }
}

spec fn is_input(x: Number, chain: Chain, range: Span) -> Bool {
  range.has(x.atoms()) and chain.has_input(x.atoms())
}

spec fn is_limit(distance: Int, chain: Chain, range: Span) -> Bool {
  every x in range.start.atoms()..range.end.atoms() {
    not chain.has_input(x) or chain.distance_at(x) <= distance
  }
}

// The input that's furthest off so far.
type Record {
  chain: Chain,
  range: Span,
  input: Number? = none,
  distance: Distance = :ulps(Integer.from_int(0)),
}
  claim if @input is some(x) {
    is_input(x, @chain, @range) and @distance.steps() == @chain.distance_at(x.atoms()) > 0
  } else {
    @distance.steps() == 0
  }
  claim every method { @is_raised(old self) }

spec fn Record.is_raised(self, earlier: Record) -> Bool {
  @chain == earlier.chain
    and @range == earlier.range
    and @distance.steps() >= earlier.distance.steps()
}

// The chain's own tolerance makes no difference, and nor do the `shown` examples unless the work
// runs out.
pub fn find(chain: Chain, range: Span, shown: [Trace], work_limit: Size) -> Worst {
  proved require every example in shown { is_input(example.input, chain, range) }
  claim is_worst(result, chain, range)
  claim every example in shown {
    chain.distance_at(example.input.atoms()) <= result.distance(chain)
  }

  var record = Record { chain, range }, work = Work(work_limit)
  is_settled = record.find_distance(edit work)
  shortest = record.find_shortest(edit work)
  spec found = record
  for done, example in shown {
    invariant record.is_raised(found)
    invariant every earlier in shown[..done] {
      chain.distance_at(earlier.input.atoms()) <= record.distance.steps()
    }

    record.offer(example.input, prefers_short: true)
  }

  if shortest is some(input) { record.offer(input, prefers_short: true) }

  prove is_limit(infinity(), chain, range) by {
    prove every x in range.start.atoms()..range.end.atoms() {
      chain.distance_at(x) <= infinity()
    } by {
      at_most_infinite(chain, x)
    }
  }

  proof if record.distance is :ulps(count) { distance.count_is_finite(count) }
  Worst {
    trace: record.input.map(input => chain.trace(input)),
    is_cut_short: not is_settled and record.distance is not :infinity,
  }
}

// Takes an input that's further off, or with `prefers_short`, one that's as far off and no longer.
fn Record.offer(edit self, input: Number, prefers_short: Bool = false) {
  proved require is_input(input, @chain, @range)
  claim @distance.steps() >= @chain.distance_at(input.atoms())

  off_by = @chain.distance_in(@chain.trace(input))
  order = off_by.compare(@distance)
  is_neater = order == 0
    and prefers_short
    and @input is some(held)
    and not input.is_endless()
    and examples.digits_in(@chain, input) <= examples.digits_in(@chain, held)
  if order > 0 or is_neater {
    @input = input
    @distance = off_by
  }
}

// Offers the known mismatch of each stretch that differs, and returns those stretches.
fn Record.offer_all(edit self, account: Account) -> List<Stretch> {
  proved require account.chain.source == @chain.source, account.chain.stages == @chain.stages
  proved require account.range.is_part_of(@range)
  claim result.is_empty() or @distance.steps() > account.chain.tolerance.value()
  claim result.is_empty() == not shows_mismatch(account.stretches)
  claim every stretch in result { stretch.span.is_part_of(@range) }

  differing = account.differing()
  for done, stretch in differing {
    invariant done == 0 or @distance.steps() > account.chain.tolerance.value()

    @offer(witness.nearest_to_zero(account.chain, stretch))
  }

  differing
}

// Raises the record as far as it goes, and returns true if it has ruled out any input that's
// further off.
fn Record.find_distance(edit self, edit work: Work) -> Bool {
  claim if result { is_limit(@distance.steps(), @chain, @range) }

  var account =
    survey.survey(@chain.within(Integer.from_int(0)), @range, :first_mismatch, edit work)

  // An infinite distance takes only a few steps to find, and ends the search.
  if account.has_mismatch() { _ = @probe(copy @range, @most_ulps(), edit work) }

  while account.has_mismatch() {
    invariant @is_raised(old self) and account.range == @range
    invariant account.chain.source == @chain.source and account.chain.stages == @chain.stages
    invariant account.chain.tolerance.value() <= @distance.steps()

    // Distances tend to rise or fall along a range, so the middle stretch's greatest should settle
    // half of the others.
    differing = @offer_all(account)
    @climb(differing[differing.size / 2].span, edit work)
    :ulps(reached) = @distance else break
    account = survey.loosen(account, reached, edit work)
  }

  survey.verdict(account) is :safe
}

// Raises the record toward the greatest distance in a span, by doubling and then by bisection.
fn Record.climb(edit self, span: Span, edit work: Work) {
  proved require span.is_part_of(@range)

  var ceiling: Ulps? = none
  while work.left > 0 and @distance is :ulps(reached) {
    if ceiling is some(top) and top.compare(reached) <= 0 { return }
    goal = if ceiling is some(top) { top.add(reached).shr(1) } else { reached.shl(1) }
    if not @probe(span, goal, edit work) { ceiling = goal }
  }
}

// Takes a quick look for an input that's more than `goal` off, and returns whether it found one.
fn Record.probe(edit self, span: Span, goal: Ulps, edit work: Work) -> Bool {
  proved require span.is_part_of(@range)

  not @offer_all(survey.glance(@chain.within(goal), span, edit work)).is_empty()
}

// No finite distance is greater than this.
fn Record.most_ulps(self) -> Ulps {
  format = @chain.last().format
  format.rank_of(format.largest())
}

// The inputs that are as far off as the record are the mismatches at a tolerance just below it.
fn Record.find_shortest(self, edit work: Work) -> Number? {
  claim if result is some(input) { is_input(input, @chain, @range) }

  if @input is none { return none }
  chain = @chain.within(if @distance is :ulps(reached) { reached.sub_int(1) } else { @most_ulps() })
  account =
    work.with_half((edit half) => survey.survey(chain, @range, :runs_per_region(0), edit half))
  examples.find(account, 1, work.left).traces.first().map(trace => trace.input)
}
