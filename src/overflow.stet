// Finds the inputs that are too large for a chain's last stage. They start at one cut on each side
// of zero, so this needs no search and no work limit.
import ./chain { Chain }
import ./cut { Cut, Span }

// Returns a span for each sign that has such inputs in the range, the negative first. Like a row,
// each runs from its first input to its last.
pub fn find(chain: Chain, range: Span) -> List<Span> {
  var spans = List<Span>()
  if positive_span(chain.mirrored(), range.negated()) is some(magnitudes) {
    spans.push(magnitudes.negated())
  }

  if positive_span(chain, range) is some(span) { spans.push(span) }
  spans
}

fn positive_span(chain: Chain, range: Span) -> Span? {
  threshold = chain.last().too_large_from()
  start = if threshold.is_below(range.start) { range.start } else { threshold }
  if not start.is_below(range.end) { return none }
  source = chain.source else return Span { start, end: range.end }

  span = Span.closed(try source.first_after(start), try source.last_before(range.end))
  if span.is_empty() { none } else { span }
}
