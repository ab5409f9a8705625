import random
import ./plain

test "a trace differs just when the model does" (seed: u32) {
  var rng = random.new(seed)
  chain = plain.small_chain(edit rng)
  (low, high) = plain.small_range(edit rng)
  for (x, differs) in plain.outcomes(chain, low, high) {
    expect chain.trace(plain.number(x)).differs() == differs
  }
}

test "every number in a run has the run's answer" (seed: u32) {
  var rng = random.new(seed)
  chain = Chain { ..plain.small_chain(edit rng), source: none }
  var run = chain.run_from(Cut.before(Number.of(0)))
  for (x, differs) in plain.outcomes(chain, 0, 1 << 50) {
    while run.end is some(end) and plain.cut_count(end) <= x { run = chain.run_from(end) }
    expect run.differs == differs
  }
}
