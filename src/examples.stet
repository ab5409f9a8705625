// Chooses short inputs that show a mismatch. The inputs with at most n digits are the values of a
// format, so the survey itself can say whether any of them differs.
import ./chain { Chain, Trace }
import ./cut { Span }
import ./format { Format }
import ./ledger { Account, Stretch }
import ./notation
import ./number { Number }
import ./numeral
import ./search
import ./summary
import ./survey { Detail }
import ./work { Work }

// How much longer than the shortest example it's worth looking for more.
const extra_digits = 3

// The search is confined to about this many spans around the known mismatches.
const spans_to_search = 20

// An input that differs, and has at most this many significant digits.
data Candidate { digits: Int, input: Number }

// Returns up to `count` examples from a survey's stretches, the shortest first. If any stretch
// differs there's at least one, however little work is allowed.
pub fn find(account: Account, count: Size, work_limit: Size) -> List<Trace> {
  claim every trace in result { trace.differs() }

  if count == 0 or survey.verdict(account) is not :differs { return [] }

  chain = account.chain
  spans = summary.condense(account, spans_to_search).stretches
    .filter(row => row.status.differs())
    .map(row => row.span)
  var work = Work(work_limit)
  var candidates = short_candidates(chain, spans, count, edit work)

  // The survey's own mismatches fill any places left. A real one can be very long, so it's only a
  // last resort.
  if chain.source is not none or candidates.is_empty() {
    wanted = candidates.size + count
    for stretch in account.stretches {
      if candidates.size >= wanted { break }
      if not stretch.status.differs() { continue }
      candidates.push(Candidate {
        digits: most_digits(chain),
        input: first_mismatch(chain, stretch),
      })
    }
  }

  // Among equally short numbers, those near 1 are the most familiar.
  candidates.sort_by(
    candidate => (candidate.digits, candidate.input.log2().abs(), candidate.input.is_negative())
  )

  var traces = List<Trace>(), seen = Set<Text>()
  for candidate in candidates {
    if traces.size == count { break }
    if not seen.add(numeral.exact(candidate.input)) { continue }

    // The search worked backward, so running the input forward checks it.
    trace = chain.trace(candidate.input)
    if not trace.differs() or not chain.takes(candidate.input) {
      panic("an example doesn't reproduce")
    }

    traces.push(trace)
  }

  traces
}

fn short_candidates(chain: Chain, spans: [Span], count: Int, edit work: Work) -> List<Candidate> {
  var candidates = List<Candidate>()
  least_extra = search.least(most_digits(chain) - 1, extra => {
    found = candidates_with(1 + extra, chain, spans, :first_mismatch, edit work)
    candidates.extend(found)
    not found.is_empty()
  })

  fewest = 1 + (least_extra else return candidates)
  for digits in fewest..=min(fewest + extra_digits, most_digits(chain)) {
    found = candidates_with(digits, chain, spans, :runs_per_region(count), edit work)
    candidates.extend(found)
    if found.size >= count { break }
  }

  candidates
}

// Inputs of at most `digits` digits that differ.
fn candidates_with(
  digits: Int,
  chain: Chain,
  spans: [Span],
  detail: Detail,
  edit work: Work,
) -> List<Candidate> {
  narrowed = Chain { ..chain, source: short_inputs(chain, digits) }
  var found = List<Candidate>()
  for span in spans {
    for stretch in survey.survey(narrowed, span, detail, edit work).stretches {
      if not stretch.status.differs() { continue }
      for input in known_inputs(narrowed, stretch) { found.push(Candidate { digits, input }) }
    }

    if detail is :first_mismatch and not found.is_empty() { break }
  }

  found
}

fn most_digits(chain: Chain) -> Int { chain.source?.precision else notation.max_precision }

// The chain's inputs that have at most this many digits. Real numbers are written in decimal.
fn short_inputs(chain: Chain, digits: Int) -> Format {
  if chain.source is some(source) {
    return Format {
      ..source,
      precision: digits,
      max_unit: source.max_unit + source.precision - digits,
    }
  }

  Format {
    radix: :decimal,
    precision: digits,
    min_unit: -numeral.max_exponent,
    max_unit: numeral.max_exponent - digits,
  }
}

// Inputs that are known to differ, from a stretch of a format's values.
fn known_inputs(chain: Chain, stretch: Stretch) -> List<Number> {
  (low, high) = (stretch.span.start.value, stretch.span.end.value)
  if stretch.status is :all_differ and not low.equals(high) { return [low, high] }
  [first_mismatch(chain, stretch)]
}

// A stretch that differs does so at its end that's nearer to zero.
fn first_mismatch(chain: Chain, stretch: Stretch) -> Number {
  span = stretch.span
  if not span.start.value.is_negative() { return first_inside(chain, span) }
  first_inside(chain.mirrored(), span.negated()).negated()
}

fn first_inside(chain: Chain, span: Span) -> Number {
  if not span.start.is_after { return span.start.value }

  // Both ends of the run are multiples of `unit`, so half a unit from the start is inside it.
  end = span.end.lower(chain.run_from(span.start).end)
  unit = span.start.value.unit.gcd(end.value.unit)
  unit.shifted(-1).times(span.start.position(unit))
}
