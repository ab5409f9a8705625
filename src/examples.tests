import big { Integer }
import random
import ./plain
import ./typed

test "every example is a different input in the range, and the model rounds it the same way" (
  seed: u32,
) {
  var rng = random.new(seed), work = Work(1_000_000)
  chain = Chain { ..plain.each_chain(edit rng), source: plain.small_format(edit rng) }
  (low, high) = plain.small_range(edit rng)
  mismatches = plain.outcomes(chain, low, high).filter(((_, differs)) => differs).map(((x, _)) => x)
  account = survey.survey(chain, plain.closed(low, high), :runs_per_region(2), edit work)
  for limit in [0, 5, 1_000_000] {
    inputs = find(account, 3, limit).traces.map(trace => plain.count(trace.input))
    expect inputs.is_empty() == mismatches.is_empty()
    expect inputs.size <= 3 and Set.of(inputs).size == inputs.size
    expect inputs.all(x => mismatches.has(x))
    if limit == 1_000_000 and chain.source is some(source) {
      expect inputs.first().map(x => plain.digits_in(x, source))
        == mismatches.map(x => plain.digits_in(x, source)).min()
    }
  }
}

test "a real input is found inside the range, even with no work allowed" (seed: u32) {
  var rng = random.new(seed), work = Work(1_000_000)
  chain = Chain { ..plain.each_chain(edit rng), source: none }
  (low, high) = plain.small_range(edit rng)
  account = survey.survey(chain, plain.closed(low, high), :runs_per_region(0), edit work)
  traces = find(account, 2, each(0, 1000)).traces
  expect traces.is_empty() == plain.outcomes(chain, low, high).all(((_, differs)) => not differs)
  for trace in traces {
    expect trace.input.compare(plain.number(low)) >= 0
      and trace.input.compare(plain.number(high)) <= 0
  }
}

// An input's significant digits, counted by writing it out.
fn written_digits(x: Number, chain: Chain) -> Int {
  if chain.source is some(source) { return plain.digits_in(plain.count(x), source) }

  last = min(x.unit.twos, x.unit.fives)
  scale = Integer.from_int(5).pow(x.unit.fives - last).shl(x.unit.twos - last)
  x.count.abs().mul(scale).decimal().trim_chars("0").size
}

test "no example is longer than one after it, wherever the work runs out" (seed: u32) {
  var rng = random.new(seed), work = Work(1_000_000)
  chain = plain.each_chain(edit rng)
  (low, high) = plain.small_range(edit rng)
  account = survey.survey(chain, plain.closed(low, high), :runs_per_region(4), edit work)
  for limit in [0, 1, 2, 3, 5, 8, 13, 21, 34, 1000] {
    expect find(account, 4, limit).traces
      .map(trace => written_digits(trace.input, chain))
      .is_sorted()
  }
}

// Every number differs in these ranges, which end at whole counts of some power of ten. So a whole
// count is a shortest input, and those can be listed.
test "with work to spare, the first real example is a shortest one, at any length or magnitude" (
  seed: u32,
) {
  var rng = random.new(seed), work = Work(1_000_000)
  (names, exponent, whole) = match rng.below(3) {
    0 => ("digits=9 float:away", rng.between(-200_010, -199_990), Integer.from_int(0))
    1 => ("half float:zero", rng.between(199_990, 200_010), Integer.from_int(0))
    else => {
      places = rng.between(4090, 4105)
      ("double float:away", -places, Integer.from_int(10).pow(places))
    }
  }

  chain = typed.chain(names)
  first = rng.between(1, 1100)
  inputs = List.filled_by(rng.between(1, 30), n => {
    Radix.decimal.power(exponent).times(whole.add_int(first + n))
  })

  range = Span.closed(inputs[0], inputs[inputs.size - 1])
  account = survey.survey(
    chain,
    if rng.chance(0.5) { range } else { range.negated() },
    :every_run,
    edit work,
  )
  found = find(account, 1, 1 << 40)
  expect not found.is_cut_short
  expect written_digits(found.traces[0].input, chain)
    == inputs.map(x => written_digits(x, chain)).min()
}

test "wherever either search runs out, the first example is a shortest one or says that it may not be" (
  seed: u32,
) {
  var rng = random.new(seed)
  source = plain.small_format(edit rng)
  chain = Chain { ..plain.each_chain(edit rng), source }
  (low, high) = plain.small_range(edit rng)
  outcomes = plain.outcomes(chain, low, high)
  fewest =
    outcomes.filter(((_, differs)) => differs).map(((x, _)) => plain.digits_in(x, source)).min()
  limits = [0, 1, 2, 3, 5, 8, 13, 1_000_000]
  for range_limit in limits {
    var work = Work(range_limit)
    account = survey.survey(chain, plain.closed(low, high), :runs_per_region(1), edit work)
    for limit in limits {
      found = find(account, 2, limit)
      digits = found.traces.first().map(trace => written_digits(trace.input, chain))
      if found.is_cut_short {
        expect digits is some(count) and count > 1
        expect work.left == 0 or limit < 1_000_000
      } else {
        expect digits is none or digits == fewest
      }
    }
  }
}

test "with work to spare, no shorter real input is left unchecked" (seed: u32) {
  var rng = random.new(seed), work = Work(1_000_000)
  chain = Chain { ..plain.each_chain(edit rng), source: none }
  (low, high) = plain.small_range(edit rng)
  account = survey.survey(chain, plain.closed(low, high), :runs_per_region(4), edit work)
  expect not find(account, 1, 1_000_000).is_cut_short
}

test "a range whose ends have endless digits gets examples that have an end, with or without work" (
  seed: u32,
) {
  var rng = random.new(seed), work = Work(1_000_000)
  chain = Chain { ..plain.each_chain(edit rng), source: none }
  (from, to) = plain.small_range(edit rng)
  (low, high) = (from + 1, each(from, to) + 1)
  range = Span.closed(plain.beside(low, each(-2, -1)), plain.beside(high, 1))
  account = survey.survey(chain, range, :runs_per_region(1), edit work)
  is_safe = plain.outcomes(chain, low, high).all(((_, differs)) => not differs)
  for limit in [0, 1_000_000] {
    found = find(account, 2, limit)
    expect found.traces.is_empty() == is_safe and (limit == 0 or not found.is_cut_short)
    expect found.traces.all(trace => range.holds(trace.input) and not trace.input.is_endless())
  }
}
