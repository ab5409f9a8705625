import big { Integer }
import random
import ./plain
import ./trial { Trial, ample, survey_once }
import ./typed

test "every example is a different input in the range, and the model rounds it the same way" (
  seed: u32,
) {
  trial = Trial.with_source(seed)
  mismatches = trial.mismatches()
  account = trial.account(:runs_per_region(2))
  for limit in [0, 5, ample] {
    inputs = find(account, 3, limit).traces.map(trace => plain.count(trace.input))
    expect inputs.is_empty() == mismatches.is_empty()
    expect inputs.size <= 3 and Set.of(inputs).size == inputs.size
    expect inputs.all(x => mismatches.has(x))
    if limit == ample {
      expect inputs.first().map(x => trial.digits_in(x))
        == mismatches.map(x => trial.digits_in(x)).min()
    }
  }
}

test "a real input is found inside the range, even with no work allowed" (seed: u32) {
  trial = Trial.with_real_inputs(seed)
  traces = find(trial.account(:runs_per_region(0)), 2, each(0, 1000)).traces
  expect traces.is_empty() == trial.mismatches().is_empty()
  for trace in traces {
    expect trace.input.compare(plain.number(trial.low)) >= 0
      and trace.input.compare(plain.number(trial.high)) <= 0
  }
}

// An input's significant digits, counted by writing it out.
fn written_digits(x: Number, chain: Chain) -> Int {
  if chain.source is some(source) { return plain.digits_in(plain.count(x), source) }

  last = min(x.unit.twos, x.unit.fives)
  scale = Integer.from_int(5).pow(x.unit.fives - last).shl(x.unit.twos - last)
  x.count.abs().mul(scale).decimal().trim_chars("0").size
}

test "no example is longer than one after it, wherever the work runs out" (seed: u32) {
  trial = Trial(seed)
  account = trial.account(:runs_per_region(4))
  for limit in [0, 1, 2, 3, 5, 8, 13, 21, 34, 1000] {
    expect find(account, 4, limit).traces
      .map(trace => written_digits(trace.input, trial.chain))
      .is_sorted()
  }
}

// Every number differs in these ranges, which end at whole counts of some power of ten. So a whole
// count is a shortest input, and those can be listed.
test "with work to spare, the first real example is a shortest one, at any length or magnitude" (
  seed: u32,
) {
  var rng = random.new(seed)
  (names, exponent, whole) = match rng.below(3) {
    0 => ("digits=9 float:away", rng.between(-200_010, -199_990), Integer.from_int(0))
    1 => ("half float:zero", rng.between(199_990, 200_010), Integer.from_int(0))
    else => {
      places = rng.between(4090, 4105)
      ("double float:away", -places, Integer.from_int(10).pow(places))
    }
  }

  chain = typed.chain(names)
  first = rng.between(1, 1100)
  inputs = List.filled_by(rng.between(1, 30), n => {
    Radix.decimal.power(exponent).times(whole.add_int(first + n))
  })

  range = Span.closed(inputs[0], inputs[inputs.size - 1])
  account = survey_once(chain, if rng.chance(0.5) { range } else { range.negated() }, :every_run)
  found = find(account, 1, 1 << 40)
  expect not found.is_cut_short
  expect written_digits(found.traces[0].input, chain)
    == inputs.map(x => written_digits(x, chain)).min()
}

test "wherever either search runs out, the first example is a shortest one or says that it may not be" (
  seed: u32,
) {
  trial = Trial.with_source(seed)
  fewest = trial.mismatches().map(x => trial.digits_in(x)).min()
  limits = [0, 1, 2, 3, 5, 8, 13, ample]
  for range_limit in limits {
    var work = Work(range_limit)
    account = survey.survey(trial.chain, trial.range(), :runs_per_region(1), edit work)
    for limit in limits {
      found = find(account, 2, limit)
      digits = found.traces.first().map(trace => written_digits(trace.input, trial.chain))
      if found.is_cut_short {
        expect digits is some(count) and count > 1
        expect work.left == 0 or limit < ample
      } else {
        expect digits is none or digits == fewest
      }
    }
  }
}

test "with work to spare, no shorter real input is left unchecked" (seed: u32) {
  account = Trial.with_real_inputs(seed).account(:runs_per_region(4))
  expect not find(account, 1, ample).is_cut_short
}

test "a range whose ends have endless digits gets examples that have an end, with or without work" (
  seed: u32,
) {
  trial = Trial.with_real_inputs(seed)
  odd = Trial { ..trial, low: trial.low + 1, high: each(trial.low, trial.high) + 1 }
  range = Span.closed(plain.beside(odd.low, each(-2, -1)), plain.beside(odd.high, 1))
  account = survey_once(odd.chain, range, :runs_per_region(1))
  is_safe = odd.mismatches().is_empty()
  for limit in [0, ample] {
    found = find(account, 2, limit)
    expect found.traces.is_empty() == is_safe and (limit == 0 or not found.is_cut_short)
    expect found.traces.all(trace => range.holds(trace.input) and not trace.input.is_endless())
  }
}
