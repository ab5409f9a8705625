import random
import ./plain

test "with enough work, every input gets the model's answer" (seed: u32) {
  var rng = random.new(seed), work = Work(1_000_000)
  chain = plain.small_chain(edit rng)
  (low, high) = plain.small_range(edit rng)
  stretches = survey(chain, plain.closed(low, high), :every_run, edit work)
  expect plain.fault_in(stretches, plain.outcomes(chain, low, high)) == none
  expect stretches.all(stretch => stretch.status is :safe | :all_differ)
}

test "wherever the work runs out, what's said is true and nothing is left out" (seed: u32) {
  var rng = random.new(seed)
  chain = plain.small_chain(edit rng)
  (low, high) = plain.small_range(edit rng)
  outcomes = plain.outcomes(chain, low, high)
  for limit in 0..24 {
    var work = Work(limit)
    expect plain.fault_in(
      survey(chain, plain.closed(low, high), :runs_per_region(limit % 3), edit work),
      outcomes,
    ) == none
  }
}
