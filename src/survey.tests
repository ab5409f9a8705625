import ./plain
import ./trial { Trial }
import ./typed

test "with enough work, every input gets the model's answer" (seed: u32) {
  trial = Trial(seed)
  stretches = trial.account(:every_run).stretches
  expect plain.fault_in(stretches, trial.outcomes()) == none
  expect stretches.all(stretch => stretch.status is :safe | :all_differ)
}

test "wherever the work runs out, what's said is true and nothing is left out" (seed: u32) {
  trial = Trial(seed)
  outcomes = trial.outcomes()
  for limit in 0..24 {
    stretches = trial.account(:runs_per_region(limit % 3), limit).stretches
    expect plain.fault_in(stretches, outcomes) == none
  }
}

test "an unchecked span has all of its inputs, and decides none" (seed: u32) {
  trial = Trial(seed)
  stretches = unchecked(trial.chain, trial.range())
  expect plain.fault_in(stretches, trial.outcomes()) == none
  expect stretches.all(stretch => stretch.status is :undecided)
}

// Random chains seldom get as far as a period. These do, and have mismatches in other regions.
test "what's settled by a period gets the model's answer" {
  (from, names) = each(
    ("digits=4,0,5", "bits=11,2,13:odd bits=9,0,11:half-away digits=4,0,5:odd bits=11,2,13:odd"),
    ("bits=5,-4,7", "digits=3,-1,4:odd bits=5,-4,7:odd digits=3,-1,4"),
    ("bits=7,-2,9", "digits=4,0,5:half-away bits=7,-2,9:odd digits=3,-1,4:down"),
    ("digits=2,-2,3", "bits=8,-1,10:down digits=2,-2,3:odd bits=8,-1,10:half-away"),
    ("bits=8,-1,10", "digits=3,-1,4 bits=8,-1,10:odd digits=3,-1,4:odd"),
  )
  trial = Trial { chain: typed.chain(names, from), low: 0, high: plain.count(Number.of(1000)) }
  stretches = trial.account(:every_run).stretches
  expect stretches.any(stretch => stretch.reasons.has(:period))
  expect plain.fault_in(stretches, trial.outcomes()) == none
}
