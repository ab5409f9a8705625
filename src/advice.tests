import big { Integer }
import random
import ./number
import ./plain
import ./trial { Trial, survey_once }

test "every safer chain keeps the inputs and the last stage, and no input differs in it" (
  seed: u32,
) {
  trial = Trial(seed)
  chain = trial.chain
  limit = each(10, 2000)
  advice = find(chain, trial.range(), [], limit)
  expect limit == 10 or not advice.choices.is_empty()

  // The offered formats are too wide for the model to list, so the inputs are traced.
  inputs = trial.outcomes().map(((x, _)) => plain.number(x))
  for choice in advice.choices {
    expect choice.chain.source == chain.source and choice.chain.last() == chain.last()
    expect choice.chain.tolerance == chain.tolerance
    expect inputs.all(x => not choice.chain.differs_in(choice.chain.trace(x)))
  }
}

// A range whose ends may be anywhere that can be typed, far outside every format.
fn any_range(edit rng: random.Rng) -> Span {
  (a, b) = (any_end(edit rng), any_end(edit rng))
  if a.compare(b) <= 0 { Span.closed(a, b) } else { Span.closed(b, a) }
}

fn any_end(edit rng: random.Rng) -> Number {
  reach = [3, 300, 5000, 200_000][rng.below(4)]
  unit = number.Radix.decimal.power(rng.between(-reach, reach))
  unit.times(Integer.from_int(rng.between(-9, 9)))
}

test "whatever the range, two spare digits rounded to odd are offered" (seed: u32) {
  var rng = random.new(seed)
  chain = plain.each_chain(edit rng)
  choices = find(chain, any_range(edit rng), [], 2000).choices
  expect choices.any(
    choice => choice.chain.stages is [spare, last]
      and spare.mode is :odd
      and spare.format.precision == last.format.precision + 2
  )
}

// Whether what the report says of a choice is true of it.
fn is_described(choice: Choice, chain: Chain) -> Bool {
  (before, after) = (chain.stages, choice.chain.stages)
  if choice.change is :replacement { return after is [spare, _] and spare.mode is :odd }
  if choice.change is :removal { return after.size == before.size - 1 }

  pairs = List.filled_by(before.size, at => (before[at], after[at]))
  changed = pairs.filter(((was, now)) => was != now)
  if choice.change is :mode { return changed.all(((was, now)) => was.format == now.format) }

  [(was, now)] = changed else return false
  if was.mode != now.mode { return false }
  if choice.change is not :exponents { return now.format.precision > was.format.precision }

  now.format.precision == was.format.precision
    and now.format.min_unit <= was.format.min_unit
    and now.format.max_unit >= was.format.max_unit
}

test "the words beside a safer chain say what was changed" (seed: u32) {
  var rng = random.new(seed)
  chain = plain.each_chain(edit rng)
  range = any_range(edit rng)
  if survey_once(chain, range, :first_mismatch, 2000).has_mismatch() {
    expect find(chain, range, [], 2000).choices.all(choice => is_described(choice, chain))
  }
}
