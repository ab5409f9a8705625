import random
import ./notation
import ./numeral
import ./plain

test "a trace differs just when the model does" (seed: u32) {
  var rng = random.new(seed)
  chain = plain.each_chain(edit rng)
  (low, high) = plain.small_range(edit rng)
  for (x, differs) in plain.outcomes(chain, low, high) {
    expect chain.differs_in(chain.trace(plain.number(x))) == differs
  }
}

test "every number in a run has the run's answer" (seed: u32) {
  var rng = random.new(seed)
  chain = Chain { ..plain.each_chain(edit rng), source: none }
  var run = chain.run_from(Cut.before(Number.of(0)))
  for (x, differs) in plain.outcomes(chain, 0, 1 << 50) {
    while run.end is some(end) and plain.cut_count(end) <= x { run = chain.run_from(end) }
    expect run.differs == differs
  }
}

test "long fractions cost more of the work limit" {
  (double, decimal) = (notation.parse_stage("double"), notation.parse_stage("decimal128"))
  huge = numeral.parse("1e4000") else panic("it's a number")
  expect Chain { source: none, stages: [decimal, double] }.cost_near(Number.of(each(0, 1, 1000)))
    == 1
  expect Chain { source: none, stages: [double, double] }.cost_near(huge) == 1
  expect Chain { source: none, stages: [decimal, double] }.cost_near(huge) > 5
}
