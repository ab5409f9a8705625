import ./plain
import ./trial { Trial, ample, survey_once }

// How far off the model says that the worst case is, which has to be one of its inputs.
fn model_distance(worst: Worst, distances: [(Int, Int)]) -> Int {
  trace = worst.trace else return 0
  (_, distance) = distances.first_where(((x, _)) => x == plain.count(trace.input))
    else panic("the worst case is an input in the range")
  distance
}

test "the worst case is as far off as any input in the model, and is a shortest such input" (
  seed: u32,
) {
  trial = Trial.with_source(seed)
  (distances, greatest) = (trial.distances(), trial.greatest_distance())
  worst = find(trial.chain, trial.range(), [], ample)
  expect not worst.is_cut_short and model_distance(worst, distances) == greatest
  expect (worst.trace is none) == (greatest == 0)
  if worst.trace is some(trace) {
    furthest = distances.filter(((_, distance)) => distance == greatest)
    expect trial.digits_in(plain.count(trace.input))
      == furthest.map(((x, _)) => trial.digits_in(x)).min()
  }
}

fn traced_distance(chain: Chain, trace: Trace?) -> Int {
  trace.map(found => plain.distance_count(chain.distance_in(found))) else 0
}

test "wherever the work runs out, the worst case is the worst or says so, and no example is worse" (
  seed: u32,
) {
  trial = Trial(seed)
  (chain, range, greatest) = (trial.chain, trial.range(), trial.greatest_distance())
  shown = examples.find(trial.account(:runs_per_region(2)), 3, 100).traces
  for limit in [0, 1, 2, 3, 5, 8, 13, 34, 89, ample] {
    worst = find(chain, range, shown, limit)
    found = traced_distance(chain, worst.trace)
    expect worst.trace is not some(trace) or (range.holds(trace.input) and found > 0)
    expect shown.all(example => traced_distance(chain, example) <= found)
    if worst.is_cut_short {
      expect found <= greatest and found < plain.infinity and limit < ample
    } else {
      expect found == greatest
    }
  }
}

test "the example and the worst case have endless digits only if that number is the whole range" (
  seed: u32,
) {
  trial = Trial.with_real_inputs(seed)
  (high, thirds) = each((trial.low, -1), (trial.high, 1))
  odd = Trial { ..trial, low: trial.low + 1, high: high + 1 }
  range = Span.closed(plain.beside(odd.low, -1), plain.beside(odd.high, thirds))
  is_one_number = thirds == -1
  shown = examples.find(survey_once(odd.chain, range, :every_run), 3, ample)
  worst = find(odd.chain, range, shown.traces, ample)
  expect not shown.is_cut_short and not worst.is_cut_short
  expect traced_distance(odd.chain, worst.trace) == odd.greatest_distance()
  expect worst.trace is not some(trace) or trace.input.is_endless() == is_one_number
  if is_one_number { expect shown.traces.size == Int(odd.outcomes()[0].1) }
}
