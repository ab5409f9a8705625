import random
import ./plain
import ./trial { Trial }

fn is_undecided_at(account: Account, x: Int) -> Bool {
  account.stretches.any(
    stretch => stretch.status is :undecided
      and plain.cut_count(stretch.span.start) <= x < plain.cut_count(stretch.span.end)
  )
}

test "two accounts make a true one, which decides all that either does" (
  seed: u32,
  limits: (u8, u8),
) {
  var rng = random.new(seed)
  trial = Trial.draw(edit rng)
  first = trial.account(:runs_per_region(rng.below(4)), limits.0)
  second = trial.account(:runs_per_region(rng.below(4)), limits.1)
  both = combine(first, second)
  outcomes = trial.outcomes()
  expect plain.fault_in(both.stretches, outcomes) == none
  for (x, _) in outcomes {
    expect is_undecided_at(both, x) == (is_undecided_at(first, x) and is_undecided_at(second, x))
  }
}
