import ./plain
import ./trial { Trial }
import ./typed

test "a trace differs just when the model does" (seed: u32) {
  trial = Trial(seed)
  for (x, differs) in trial.outcomes() {
    expect trial.chain.differs_in(trial.chain.trace(plain.number(x))) == differs
  }
}

test "every number in a run has the run's answer" (seed: u32) {
  chain = Trial.with_real_inputs(seed).chain
  var run = chain.run_from(Cut.before(Number.of(0)))
  for (x, differs) in plain.outcomes(chain, 0, 1 << 50) {
    while run.end is some(end) and plain.cut_count(end) <= x { run = chain.run_from(end) }
    expect run.differs == differs
  }
}

test "long fractions cost more of the work limit" {
  (mixed, huge) = (typed.chain("decimal128 double"), typed.number("1e4000"))
  expect mixed.cost_near(Number.of(each(0, 1, 1000))) == 1
  expect typed.chain("double double").cost_near(huge) == 1
  expect mixed.cost_near(huge) > 5
}
