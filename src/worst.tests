import random
import ./plain

// How far off the model says that the worst case is, which has to be one of its inputs.
fn model_distance(worst: Worst, distances: [(Int, Int)]) -> Int {
  trace = worst.trace else return 0
  (_, distance) = distances.first_where(((x, _)) => x == plain.count(trace.input))
    else panic("the worst case is an input in the range")
  distance
}

test "the worst case is as far off as any input in the model, and is a shortest such input" (
  seed: u32,
) {
  var rng = random.new(seed)
  source = plain.small_format(edit rng)
  chain = Chain { ..plain.each_chain(edit rng), source }
  (low, high) = plain.small_range(edit rng)
  distances = plain.distances(chain, low, high)
  greatest = distances.map(((_, distance)) => distance).max() else 0
  worst = find(chain, plain.closed(low, high), [], 1_000_000)
  expect not worst.is_cut_short and model_distance(worst, distances) == greatest
  expect (worst.trace is none) == (greatest == 0)
  if worst.trace is some(trace) {
    furthest = distances.filter(((_, distance)) => distance == greatest)
    expect plain.digits_in(plain.count(trace.input), source)
      == furthest.map(((x, _)) => plain.digits_in(x, source)).min()
  }
}

fn traced_distance(chain: Chain, trace: Trace?) -> Int {
  trace.map(found => plain.distance_count(chain.distance_in(found))) else 0
}

test "wherever the work runs out, the worst case is the worst or says so, and no example is worse" (
  seed: u32,
) {
  var rng = random.new(seed), work = Work(1_000_000)
  chain = plain.each_chain(edit rng)
  (low, high) = plain.small_range(edit rng)
  range = plain.closed(low, high)
  greatest = plain.distances(chain, low, high).map(((_, distance)) => distance).max() else 0
  shown = examples.find(survey.survey(chain, range, :runs_per_region(2), edit work), 3, 100).traces
  for limit in [0, 1, 2, 3, 5, 8, 13, 34, 89, 1_000_000] {
    worst = find(chain, range, shown, limit)
    found = traced_distance(chain, worst.trace)
    expect worst.trace is not some(trace) or (range.holds(trace.input) and found > 0)
    expect shown.all(example => traced_distance(chain, example) <= found)
    if worst.is_cut_short {
      expect found <= greatest and found < plain.infinity and limit < 1_000_000
    } else {
      expect found == greatest
    }
  }
}

test "the example and the worst case have endless digits only if that number is the whole range" (
  seed: u32,
) {
  var rng = random.new(seed), work = Work(1_000_000)
  chain = Chain { ..plain.each_chain(edit rng), source: none }
  (from, to) = plain.small_range(edit rng)
  (low, high, thirds) = each((from + 1, from + 1, -1), (from + 1, to + 1, 1))
  range = Span.closed(plain.beside(low, -1), plain.beside(high, thirds))
  is_one_number = thirds == -1
  greatest = plain.distances(chain, low, high).map(((_, distance)) => distance).max() else 0
  shown = examples.find(survey.survey(chain, range, :every_run, edit work), 3, 1_000_000)
  worst = find(chain, range, shown.traces, 1_000_000)
  expect not shown.is_cut_short and not worst.is_cut_short
  expect traced_distance(chain, worst.trace) == greatest
  expect worst.trace is not some(trace) or trace.input.is_endless() == is_one_number
  if is_one_number {
    expect shown.traces.size == Int(plain.outcomes(chain, low, high)[0].1)
  }
}
