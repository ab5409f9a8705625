// Chooses short inputs that show a mismatch. The inputs with at most n digits are the values of a
// format, so the survey itself can say whether any of them differs.
part proofs/examples

import big
import ./chain { Chain, Trace }
import ./cut { Cut, Span }
import ./format { Format, fewer_digits }
import ./ledger { Account, Stretch, shows_mismatch }
import ./notation
import ./number { Number, Radix, infinity }
import ./numeral
import ./search
import ./summary
import ./survey { Detail }
import ./witness { is_mismatch_in }
import ./work { Work }

// How much longer than the shortest example it's worth looking for more.
const extra_digits = 3

// The search is confined to about this many spans around the known mismatches.
const spans_to_search = 20

// An input that differs, with its significant digits and the most that its search allowed.
data Candidate { digits: Int, allowed: Int, input: Number }

fn Candidate.new(chain: Chain, allowed: Int, take input: Number) -> Candidate {
  claim result.input == old input and is_counted(result, chain)

  Candidate { digits: digits_in(chain, input), allowed, input }
}

pub fn digits_in(chain: Chain, input: Number) -> Int {
  claim result >= 1 and input_radix(chain).has_digits(input.atoms(), result)

  numeral.significant_digits(input, input_radix(chain))
}

// Real numbers are written in decimal.
fn input_radix(chain: Chain) -> Radix { chain.source?.radix else :decimal }

// No input in the spans that were searched differs, if it has `ruled_out` digits or fewer.
data Findings { candidates: List<Candidate> = [], ruled_out: Int = 0 }

fn Findings.add(edit self, more: Findings) {
  @candidates.extend(more.candidates)
  @ruled_out = max(@ruled_out, more.ruled_out)
}

// `is_cut_short` is true if the work limit left room for a mismatch that's shorter than the first.
pub data Examples { traces: List<Trace> = [], is_cut_short: Bool = false }

// The trace is exact, and its input is one of the range's and differs.
pub spec fn is_example(trace: Trace, chain: Chain, range: Span) -> Bool {
  range.has(trace.input.atoms())
    and chain.is_mismatch(trace.input.atoms())
    and chain.has_trace(trace)
}

spec fn is_shorter(chain: Chain, x: Number, y: Number) -> Bool {
  input_radix(chain).is_shorter(x.atoms(), y.atoms())
}

// No example is longer than one after it.
pub spec fn are_in_order(traces: [Trace], chain: Chain) -> Bool {
  every at, trace in traces {
    every earlier in traces[..at] { not is_shorter(chain, trace.input, earlier.input) }
  }
}

// No input in the range that differs is shorter than this one.
pub spec fn is_shortest(input: Number, chain: Chain, range: Span) -> Bool {
  every x in range.start.atoms()..range.end.atoms() {
    not (chain.is_mismatch(x) and input_radix(chain).is_shorter(x, input.atoms()))
  }
}

// They're all examples, in order, and the first is a shortest unless that's said to be unchecked.
pub spec fn are_fit_to_show(shown: Examples, chain: Chain, range: Span) -> Bool {
  (every trace in shown.traces { is_example(trace, chain, range) })
    and are_in_order(shown.traces, chain)
    and (shown.is_cut_short
      or shown.traces.first() is not some(first)
      or is_shortest(first.input, chain, range))
}

// Returns up to `count` examples from a survey's stretches, the shortest first. If any stretch
// differs there's at least one, however little work is allowed.
pub fn find(account: Account, count: Size, work_limit: Size) -> Examples {
  claim every trace in result.traces { is_example(trace, account.chain, account.range) }
  claim result.traces.size <= count and are_in_order(result.traces, account.chain)
  claim if result.traces.first() is some(first) {
    result.is_cut_short or is_shortest(first.input, account.chain, account.range)
  } else {
    not result.is_cut_short
  }

  claim result.traces.is_empty() == (count == 0 or not shows_mismatch(account.stretches))

  if count == 0 { return Examples {} }
  first = account.stretches.first_where(stretch => stretch.differs()) else return Examples {}
  known = witness.nearest_to_zero(account.chain, first)
  if is_one_endless_number(account.range) {
    return Examples { traces: [checked_trace(account, known)] }
  }

  search_for_shortest(account, most_digits(account.chain, known), count, work_limit)
}

// A range such as 1/3..1/3 can't be searched by digits, and needn't be, as it has just one input.
fn is_one_endless_number(range: Span) -> Bool {
  range.start.value.is_endless() and range.start.value.equals(range.end.value)
}

// Searches the rows that differ for inputs of up to `most` digits, and traces the shortest.
fn search_for_shortest(account: Account, most: Int, count: Size, work_limit: Size) -> Examples {
  proved require count > 0, shows_mismatch(account.stretches)
  claim 0 < result.traces.size <= count and are_fit_to_show(result, account.chain, account.range)

  chain = account.chain
  rows = summary.condense(account, spans_to_search).stretches
  spans = rows.filter(row => row.differs()).map(row => row.span)
  var work = Work(work_limit)
  findings = short_candidates(chain, spans, most, count, edit work)

  // Witnesses fill any places left. A real one can be very long, so it's only a last resort.
  var candidates = findings.candidates
  if chain.source is not none or candidates.is_empty() {
    candidates.append(first_witnesses(account, most, count))
  }

  sort_for_listing(edit candidates)
  proof sorted_by_count(candidates, chain)

  traces = first_traces(account, candidates, count)
  is_cut_short = may_have_shorter(chain, rows, candidates[0].digits, findings.ruled_out)
  proof if not is_cut_short { none_is_shorter(chain, rows, account.range, candidates[0]) }
  Examples { traces, is_cut_short }
}

// An input from each of the first `count` stretches that differ, which takes no work to find.
fn first_witnesses(account: Account, allowed: Int, count: Size) -> List<Candidate> {
  proved require count > 0, shows_mismatch(account.stretches)
  claim not result.is_empty() and are_in_range(result, account.chain, account.range)

  chain = account.chain
  var found = List<Candidate>()
  for stretch in account.stretches {
    if found.size == count { break }
    if stretch.differs() {
      found.push(Candidate(chain, allowed, witness.nearest_to_zero(chain, stretch)))
    }
  }

  found
}

// The shortest come first. Equally short numbers go by their searches, then by how near they are to
// 1, which is the most familiar, and then by sign. Any ties stay in the order they were found in.
fn sort_for_listing(edit candidates: List<Candidate>) {
  candidates.sort_by(candidate => {
    // The prover can't follow a key with a float in it, and a magnitude's bits sort as it does.
    distance_from_one = candidate.input.log2().abs().bits()
    (candidate.digits, candidate.allowed, distance_from_one, candidate.input.is_negative())
  })
}

// Traces up to `count` of the candidates, and skips any that's a repeat.
fn first_traces(account: Account, candidates: [Candidate], count: Size) -> List<Trace> {
  proved require are_in_range(candidates, account.chain, account.range),
    are_sorted(candidates, account.chain)
  proved require count > 0, not candidates.is_empty()
  claim every trace in result { is_example(trace, account.chain, account.range) }
  claim 0 < result.size <= count and result[0].input == candidates[0].input
  claim are_in_order(result, account.chain)

  spec chain = account.chain
  var traces = List<Trace>(), seen = Set<Text>()
  for done, candidate in candidates {
    invariant if done == 0 {
      seen.is_empty() and traces.is_empty()
    } else {
      traces.size > 0 and traces[0].input == candidates[0].input
    }

    invariant every trace in traces {
      every later in candidates[done..] { not is_shorter(chain, later.input, trace.input) }
    }

    if traces.size == count { break }
    if seen.add(numeral.exact(candidate.input)) {
      traces.push(checked_trace(account, candidate.input))
    }
  }

  traces
}

// The search worked backward, so running the input forward checks it.
fn checked_trace(account: Account, input: Number) -> Trace {
  proved require is_mismatch_in(input, account.chain, account.range)
  claim result.input == input and is_example(result, account.chain, account.range)

  chain = account.chain
  trace = chain.trace(input)
  is_sound = chain.differs_in(trace) and chain.takes(input) and account.range.holds(input)

  // The claim above would hold if this always panicked, so it's also proved that it never does.
  prove is_sound
  if not is_sound { panic("an example doesn't reproduce") }

  trace
}

// Whether an input with fewer than `digits` digits is in a row that's undecided, or in one that
// differs and wasn't searched that far. A search with no work settles just the rows that have none.
fn may_have_shorter(chain: Chain, rows: [Stretch], digits: Int, ruled_out: Int) -> Bool {
  proved require every row in rows {
    not row.status.differs() or has_none_with(chain, row.span, ruled_out)
  }

  claim result or every row in rows {
    row.status is :safe or has_none_with(chain, row.span, digits - 1)
  }

  claim digits != 1 or not result

  fewer = digits - 1
  if fewer == 0 { return false }

  unsettled = rows.filter(row => row.is_undecided() or (row.differs() and ruled_out < fewer))
  spans = unsettled.map(row => row.span)
  var no_work = Work(0)
  candidates_with(fewer, chain, spans, :first_mismatch, edit no_work).ruled_out < fewer
}

fn short_candidates(
  chain: Chain,
  spans: [Span],
  most: Int,
  count: Int,
  edit work: Work,
) -> Findings {
  claim result.are_true(chain, spans)

  var findings = Findings {}
  least_extra = search.least(most - 1, extra => {
    invariant findings.are_true(chain, spans)

    found = candidates_with(1 + extra, chain, spans, :first_mismatch, edit work)
    findings.add(found)
    not found.candidates.is_empty()
  })

  fewest = 1 + (least_extra else return findings)
  for digits in fewest..=min(fewest + extra_digits, most) {
    found = candidates_with(digits, chain, spans, :runs_per_region(count), edit work)
    findings.add(found)
    if found.candidates.size >= count { break }
  }

  findings
}

// Looks for inputs of at most `digits` digits that differ.
fn candidates_with(
  digits: Int,
  chain: Chain,
  spans: [Span],
  detail: Detail,
  edit work: Work,
) -> Findings {
  claim result.are_true(chain, spans)

  var narrowed = chain, found = List<Candidate>(), is_clear = true
  for done, span in spans {
    // What's found is in the spans, and only the chain's inputs are narrowed.
    invariant are_in_spans(found, chain, spans) and is_narrowed(narrowed, chain)
    invariant not is_clear
      or every earlier in spans[..done] { has_none_with(chain, earlier, digits) }
    invariant not is_clear or found.is_empty()

    inputs = short_inputs(chain, digits, span)
    narrowed.source = inputs
    account = survey.survey(narrowed, span, detail, edit work)
    is_clear = is_clear
      and survey.verdict(account) is :safe
      and (chain.source is not none or is_normal_in(inputs, span))
    proof if is_clear { clearing(chain, narrowed, inputs, span) }

    for stretch in account.stretches {
      if not stretch.differs() { continue }
      for input in witness.known_inputs(narrowed, stretch) {
        proof same_stages(narrowed, chain, input.atoms())
        prove span.has(input.atoms()) and chain.is_mismatch(input.atoms())
        found.push(Candidate(chain, digits, input))
      }
    }

    if detail is :first_mismatch and not found.is_empty() { break }
    if work.left == 0 and not is_clear { break }
  }

  Findings { candidates: found, ruled_out: if is_clear { digits } else { 0 } }
}

// Whether a float has all of its digits throughout the span.
fn is_normal_in(format: Format, span: Span) -> Bool {
  claim if result { is_normal_throughout(format, span) }

  sizes = if span.start.value.is_negative() { span.negated() } else { span }
  low = format.radix.power(format.min_unit + format.precision - 1).number()
  high = format.radix.power(format.max_unit + format.precision).number()
  not sizes.start.is_below(Cut.before(low)) and not Cut.before(high).is_below(sizes.end)
}

// How far the search goes. Past the widest precision, it's only for something shorter than `known`.
fn most_digits(chain: Chain, known: Number) -> Int {
  chain.source?.precision
    else max(notation.max_precision, numeral.significant_digits(known, :decimal) - 1)
}

// The chain's inputs that have at most this many digits, for a search of `span`.
fn short_inputs(chain: Chain, digits: Int, span: Span) -> Format {
  require chain.source is not some(source) or digits <= source.precision
  claim result.precision == digits and is_cut_from(result, chain)
  claim every x in -infinity()..infinity() {
    if result.has(x) { chain.has_input(x) }
  } by {
    if chain.source is some(source) and result.has(x) { fewer_digits(result, source, x) }
  }

  source = chain.source else return short_decimals(digits, span)

  // With fewer digits, it takes a higher last unit to reach the same top.
  Format { ..source, precision: digits, max_unit: source.max_unit + source.precision - digits }
}

// Decimal numbers with at most this many digits. Their exponents are those that can be typed, and
// go further only to reach the span. Out there all numbers are rounded alike, so a span that goes
// further still differs at a power of ten.
fn short_decimals(digits: Int, span: Span) -> Format {
  ends = [span.start.value, span.end.value].filter(end => not end.is_zero())
  decades = ends.map(end => end.abs().exponent(:decimal))
  (lowest, highest) = (decades.min() else 0, decades.max() else 0)

  // The values stop below 10^top, which leaves room for the decade after the span's lowest.
  top = max(numeral.max_typed_exponent, lowest + 2)

  // The least unit is fine enough for all the digits, in the span's highest decade below the top.
  finest_needed = min(highest, top - 1) + 1 - digits
  Format {
    radix: :decimal,
    precision: digits,
    min_unit: min(-numeral.max_typed_exponent, finest_needed),
    max_unit: top - digits,
  }
}
