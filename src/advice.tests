import random
import ./plain

test "every safer chain keeps the inputs and the last stage, and no input differs in it" (
  seed: u32,
) {
  var rng = random.new(seed)
  chain = plain.small_chain(edit rng)
  (low, high) = plain.small_range(edit rng)
  limit = each(10, 2000)
  advice = find(chain, plain.closed(low, high), [], limit)
  expect limit == 10 or not advice.choices.is_empty()

  // The offered formats are too wide for the model to list, so the inputs are traced.
  inputs = plain.outcomes(chain, low, high).map(((x, _)) => plain.number(x))
  for choice in advice.choices {
    expect choice.chain.source == chain.source and choice.chain.last() == chain.last()
    expect inputs.all(x => not choice.chain.trace(x).differs())
  }
}
