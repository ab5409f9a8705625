// Finds the inputs that are too large for a chain's last stage. They start at one cut on each side
// of zero, so this needs no search and no work limit.
import ./chain { Chain }
import ./cut { Span }
import ./format

pub spec fn is_too_large(chain: Chain, range: Span, x: Int) -> Bool {
  range.has(x) and chain.has_input(x) and chain.last().is_too_large(x)
}

// The span's first and last numbers are such inputs, and so is every input between them.
spec fn is_all_too_large(chain: Chain, range: Span, span: Span) -> Bool {
  (start, end) = (span.start.atoms(), span.end.atoms())
  start < end
    and chain.has_input(start)
    and chain.has_input(end - 1)
    and every x in start..end { not chain.has_input(x) or is_too_large(chain, range, x) }
}

// Returns a span for each sign that has such inputs in the range, the negative first. Like a row,
// each runs from its first input to its last.
pub fn find(chain: Chain, range: Span) -> List<Span> {
  claim every span in result { is_all_too_large(chain, range, span) }
  claim every x in range.start.atoms()..range.end.atoms() {
    if is_too_large(chain, range, x) {
      any span in result { span.has(x) }
    }
  }

  claim result.size <= 1
    or (result.size == 2 and result[0].end.atoms() <= 0 < result[1].start.atoms())

  mirror = chain.mirrored()
  prove every x in range.start.atoms()..range.end.atoms() {
    chain.last().is_too_large(x) == mirror.last().is_too_large(-x)
  }

  var spans = List<Span>()
  if positive_span(mirror, range.negated()) is some(magnitudes) { spans.push(magnitudes.negated()) }

  if positive_span(chain, range) is some(span) { spans.push(span) }
  spans
}

fn positive_span(chain: Chain, range: Span) -> Span? {
  claim if result is some(span) {
    span.start.atoms() > 0 and is_all_too_large(chain, range, span)
  }

  claim every x in 0..range.end.atoms() {
    if is_too_large(chain, range, x) { result is some(span) and span.has(x) }
  }

  too_large = Span { start: chain.last().too_large_from(), end: range.end }.common(range)
  if too_large.is_empty() { return none }
  source = chain.source else return too_large

  last = try source.last_before(too_large.end)
  proof format.none_after_last(source, too_large.end.atoms(), last)
  span = Span.closed(try source.first_after(too_large.start), last)
  if span.is_empty() { none } else { span }
}
