import random
import ./plain
import ./survey
import ./work { Work }

fn is_undecided_at(account: Account, x: Int) -> Bool {
  account.stretches.any(
    stretch => stretch.status is :undecided
      and plain.cut_count(stretch.span.start) <= x < plain.cut_count(stretch.span.end)
  )
}

test "two accounts make a true one, which decides all that either does" (
  seed: u32,
  limits: (u8, u8),
) {
  var rng = random.new(seed), work = Work(limits.0), other_work = Work(limits.1)
  chain = plain.each_chain(edit rng)
  (low, high) = plain.small_range(edit rng)
  range = plain.closed(low, high)
  first = survey.survey(chain, range, :runs_per_region(rng.below(4)), edit work)
  second = survey.survey(chain, range, :runs_per_region(rng.below(4)), edit other_work)
  both = combine(first, second)
  outcomes = plain.outcomes(chain, low, high)
  expect plain.fault_in(both.stretches, outcomes) == none
  for (x, _) in outcomes {
    expect is_undecided_at(both, x) == (is_undecided_at(first, x) and is_undecided_at(second, x))
  }
}
