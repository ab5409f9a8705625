import random
import ./plain { Listed }

test "the spans hold just the inputs that the model finds too large" (seed: u32) {
  var rng = random.new(seed)
  chain = plain.small_chain(edit rng)
  last = Listed.of(chain.last().format)

  // Half of the ranges end at the largest value, or half a step or a step above it.
  probes = last.probes()
  edges = probes.last_items(7).filter(x => x % 2 == 0)
  (low, high) = if rng.chance(0.5) {
    plain.small_range(edit rng)
  } else {
    (-edges[rng.below(edges.size)], edges[rng.below(edges.size)])
  }

  inputs = plain.outcomes(chain, low, high).map(((x, _)) => x)
  spans = find(chain, plain.closed(low, high))
  expected = [-1, 1].filter_map(sign => {
    too_large = inputs.filter(x => x.sign() == sign and last.is_too_large(x, chain.last().mode))
    (try too_large.first(), (try too_large.last()) + 1)
  })

  expect spans.map(span => (plain.cut_count(span.start), plain.cut_count(span.end))) == expected
}
