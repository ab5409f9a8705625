// Picks inputs that differ out of a stretch that's known to, with no search.
import ./chain { Chain, mirroring }
import ./cut { Span }
import ./format { values_are_even }
import ./ledger { Stretch }
import ./number { Number }

pub spec fn is_mismatch_in(input: Number, chain: Chain, span: Span) -> Bool {
  span.has(input.atoms()) and chain.is_mismatch(input.atoms())
}

pub spec fn is_known_to_differ(stretch: Stretch, chain: Chain) -> Bool {
  stretch.status.differs() and stretch.is_tight(chain) and stretch.is_true(chain)
}

// A stretch that differs does so at its end that's nearer to zero. The result's digits have an end,
// unless it's the stretch's only number.
pub fn nearest_to_zero(chain: Chain, stretch: Stretch) -> Number {
  proved require is_known_to_differ(stretch, chain)
  claim is_mismatch_in(result, chain, stretch.span)

  span = stretch.span
  if not span.start.value.is_negative() { return first_inside(chain, span) }

  mirror = chain.mirrored()
  magnitudes = span.negated()
  proof mirroring(chain, mirror, magnitudes.start.atoms())
  magnitude = first_inside(mirror, magnitudes)
  proof mirroring(chain, mirror, magnitude.atoms())
  magnitude.negated()
}

fn first_inside(chain: Chain, span: Span) -> Number {
  proved require span.start.atoms() < span.end.atoms(), chain.is_mismatch(span.start.atoms())
  claim is_mismatch_in(result, chain, span)

  proof if chain.source is some(source) { values_are_even(source, span.start.atoms()) }
  start = span.start.value
  if chain.source is not none or not (span.start.is_after or start.is_endless()) { return start }

  end = span.end.lower(chain.run_from(span.start).end).value
  if start.equals(end) { start } else { just_above(start, end) }
}

// A number between the two whose digits have an end. Unless one has a divisor, both are multiples
// of `common`, so the first try is between them.
fn just_above(low: Number, high: Number) -> Number {
  proved require low.atoms() < high.atoms()
  claim low.atoms() < result.atoms() < high.atoms()

  common = low.unit.gcd(high.unit)
  var bits = 1
  loop {
    unit = common.shifted(-bits)
    next = unit.times(low.round_index(unit, :down).add_int(1))
    if next.compare(high) < 0 { return next }
    bits *= 2
  }
}

// Inputs that are known to differ, from a stretch of a format's values.
pub fn known_inputs(chain: Chain, stretch: Stretch) -> List<Number> {
  proved require chain.source is not none, is_known_to_differ(stretch, chain)
  claim every input in result { is_mismatch_in(input, chain, stretch.span) }

  proof if chain.source is some(source) {
    values_are_even(source, stretch.span.start.atoms())
    values_are_even(source, stretch.span.end.atoms() - 1)
  }

  (low, high) = (stretch.span.start.value, stretch.span.end.value)
  if stretch.status is :all_differ and not low.equals(high) { return [low, high] }
  [nearest_to_zero(chain, stretch)]
}
