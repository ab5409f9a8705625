// A slow and obvious model of rounding, for formats small enough to list. It takes the program's
// types as data, and calls none of its arithmetic. Numbers are Ints that count 1/`scale`.
import big { Integer }
import random { Rng }
import ./chain { Chain }
import ./cut { Cut, Span }
import ./distance { Distance }
import ./format { Format, Mode, Stage, Value }
import ./grid { Step }
import ./ledger { Stretch }
import ./number { Number, Radix, Unit }

// Every value and midpoint of a small format is an even count, so an odd one lies between them.
const scale = 1024 * 125
pub const infinity = 1 << 60

pub fn small_format(edit rng: Rng) -> Format {
  if rng.chance(0.6) {
    min_unit = rng.between(-8, 0)
    max_unit = min_unit + rng.below(8)
    return Format { radix: :binary, precision: rng.between(1, 7), min_unit, max_unit }
  }

  min_unit = rng.between(-3, 0)
  Format {
    radix: :decimal,
    precision: rng.between(1, 2),
    min_unit,
    max_unit: min_unit + rng.below(4),
  }
}

pub fn small_stage(edit rng: Rng) -> Stage {
  mode = if rng.chance(0.3) { Mode.even } else { Mode.all[rng.below(Mode.all.size)] }
  Stage { format: small_format(edit rng), mode }
}

pub fn number(x: Int) -> Number { Unit { twos: -10, fives: -3 }.times(Integer.from_int(x)) }

pub fn count(x: Number) -> Int {
  if x.is_endless() { panic("the model can't hold this number") }

  var n = (x.count.to_i128() else panic("it's small")) * scale
  n = n * 2.pow(max(x.unit.twos, 0)) * 5.pow(max(x.unit.fives, 0))
  divisor = i128(2.pow(max(-x.unit.twos, 0))) * 5.pow(max(-x.unit.fives, 0))
  if n % divisor != 0 { panic("the model can't hold this number") }
  Int(n / divisor)
}

pub fn value_count(value: Value) -> Int {
  if value is :finite(x) { count(x) } else { infinity }
}

// The first count above the cut.
pub fn cut_count(cut: Cut) -> Int { count(cut.value) + Int(cut.is_after) }

// A format's values from 0 up, each with the gap to the next.
pub data Listed { values: List<(Int, Int)> }

pub fn Listed.of(format: Format) -> Listed {
  radix = if format.radix is :binary { 2 } else { 10 }
  var values = List<(Int, Int)>()
  for exponent in format.min_unit..=format.max_unit {
    gap = scale * radix.pow(max(exponent, 0)) / radix.pow(max(-exponent, 0))
    first = if exponent == format.min_unit { 0 } else { radix.pow(format.precision - 1) }
    for n in first..radix.pow(format.precision) { values.push((n * gap, gap)) }
  }

  Listed { values }
}

// Each value and midpoint, and the numbers beside them, which between them meet every case.
pub fn Listed.probes(self) -> List<Int> {
  var probes = List<Int>()
  for (value, gap) in @values {
    middle = value + gap / 2
    probes.extend([value, value + 1, middle - 1, middle, middle + 1, value + gap - 1, value + gap])
  }

  probes
}

pub fn Listed.round(self, x: Int, mode: Mode) -> Int {
  size = x.abs()
  if size == infinity { return x }

  at = @values.partition_point(((value, _)) => value <= size) - 1
  (inner, gap) = @values[at]
  if size == inner { return x }

  outer = if at == @values.size - 1 { infinity } else { inner + gap }
  past_middle = 2 * (size - inner) - gap
  is_odd = inner / gap % 2 == 1
  goes_out = match mode {
    :even => past_middle > 0 or (past_middle == 0 and is_odd)
    :half_away => past_middle >= 0
    :half_zero => past_middle > 0
    :zero => false
    :away => true
    :up => x > 0
    :down => x < 0
    :odd => not is_odd
  }

  x.sign() * if goes_out { outer } else { inner }
}

// How many steps along the list it is from one result to another.
pub fn Listed.distance(self, a: Int, b: Int) -> Int {
  if a == b { return 0 }
  if a.abs() == infinity or b.abs() == infinity { return infinity }
  (@place(a) - @place(b)).abs()
}

fn Listed.place(self, x: Int) -> Int {
  x.sign() * @values.partition_point(((value, _)) => value < x.abs())
}

pub fn distance_count(distance: Distance) -> Int {
  if distance is :ulps(n) { n.to_int() else panic("it's small") } else { infinity }
}

// Whether `x` would be rounded to above the largest value, if the values went on.
pub fn Listed.is_too_large(self, x: Int, mode: Mode) -> Bool {
  (largest, gap) = @values[@values.size - 1]
  Listed { values: [(0, gap), (largest, gap), (largest + gap, gap)] }.round(x, mode).abs() > largest
}

// The number of significant digits in a value of the format.
pub fn digits_in(x: Int, format: Format) -> Int {
  radix = if format.radix is :binary { 2 } else { 10 }
  var n = x.abs() / Listed.of(format).values[1].0
  while n % radix == 0 { n /= radix }
  n.to_radix(radix, 1).size
}

// Unrelated formats nearly always differ, so most stages here are an earlier format or a wider one.
pub fn small_chain(edit rng: Rng) -> Chain {
  last = small_stage(edit rng)
  source = match rng.below(5) {
    0 | 1 => none
    2 => some(last.format)
    else => some(small_format(edit rng))
  }

  var stages = List<Stage>()
  for _ in 0..rng.between(1, 3) {
    var stage = small_stage(edit rng)
    if rng.chance(0.7) {
      like = if rng.chance(0.5) { source else last.format } else { last.format }
      stage.format =
        wider(like, rng.below(4), if rng.chance(0.7) { like.radix } else { stage.format.radix })
    }

    if rng.chance(0.4) {
      stage.mode = if rng.chance(0.5) { last.mode } else { :odd }
    }

    stages.push(stage)
  }

  Chain { source, stages: stages + [last] }
}

// A test that calls this runs twice: on such a chain, and on one with a tolerance, which often has
// a finer last stage as well.
pub fn each_chain(edit rng: Rng) -> Chain {
  var chain = small_chain(edit rng)
  if each(true, false) { return chain }

  chain.tolerance = Integer.from_int(1 + rng.below(1 << rng.below(7)))
  if rng.chance(0.6) {
    edit last = chain.stages[chain.stages.size - 1]
    last.format = wider(last.format, rng.below(4), small_format(edit rng).radix)
  }

  chain
}

fn wider(format: Format, extra: Int, radix: Radix) -> Format {
  if radix is :decimal {
    return Format { radix, precision: 2 + extra / 2, min_unit: -3, max_unit: 2 }
  }

  if format.radix is :decimal {
    return Format { radix, precision: 6 + extra, min_unit: -8, max_unit: 6 }
  }

  Format {
    ..format,
    precision: format.precision + extra,
    min_unit: max(format.min_unit - extra, -8),
  }
}

// A range whose ends may be of either sign, and are seldom values of a format.
pub fn small_range(edit rng: Rng) -> (Int, Int) {
  a = range_end(edit rng)
  b = range_end(edit rng)
  (min(a, b), max(a, b))
}

fn range_end(edit rng: Rng) -> Int {
  size = if rng.chance(0.5) { rng.below(9) * scale / 4 } else { 2 * rng.below(1 << rng.below(32)) }
  if rng.chance(0.3) { -size } else { size }
}

pub fn closed(low: Int, high: Int) -> Span { Span.closed(number(low), number(high)) }

// A number whose digits have no end, which is `thirds` thirds of a count from `x`. If x is odd,
// every small format treats the two alike.
pub fn beside(x: Int, thirds: Int) -> Number {
  Number { ..number(3 * x + thirds), divisor: Frozen.of<Step>(Integer.from_int(3)) }
}

// Inputs from `low` to `high` in order, each with whether it differs. They're all of the source's
// values, or for real inputs, at least one from each run of numbers that every format treats alike.
pub fn outcomes(chain: Chain, low: Int, high: Int) -> List<(Int, Bool)> {
  tolerance = distance_count(:ulps(chain.tolerance))
  distances(chain, low, high).map(((x, distance)) => (x, distance > tolerance))
}

// The same inputs, each with how far off it is.
pub fn distances(chain: Chain, low: Int, high: Int) -> List<(Int, Int)> {
  lists = chain.stages.map(stage => Listed.of(stage.format))
  sizes = if chain.source is some(source) {
    Listed.of(source).values.map(((value, _)) => value)
  } else {
    lists[0].probes() + lists[lists.size - 1].probes() + [low.abs(), high.abs()]
  }

  var inputs = (sizes + sizes.map(size => -size)).filter(x => low <= x <= high).sorted()
  inputs.dedup()
  inputs.map(x => {
    var chained = x
    for at, list in lists { chained = list.round(chained, chain.stages[at].mode) }
    last = lists[lists.size - 1]
    (x, last.distance(chained, last.round(x, chain.stages[lists.size - 1].mode)))
  })
}

// Returns what's untrue in an account of the inputs, if anything is.
pub fn fault_in(stretches: [Stretch], outcomes: [(Int, Bool)]) -> Text? {
  var next = 0
  for at, stretch in stretches {
    start = cut_count(stretch.span.start)
    end = cut_count(stretch.span.end)
    var agree = 0, differ = 0
    while outcomes.get(next) is some((x, differs)) and x < end {
      if x < start { return "{x} is in no stretch" }
      if differs { differ += 1 } else { agree += 1 }
      next += 1
    }

    if at > 0 and start < cut_count(stretches[at - 1].span.end) {
      return "{start} is in two stretches"
    }

    is_true = match stretch.status {
      :safe => differ == 0
      :all_differ => differ > 0 and agree == 0
      :some_differ => differ > 0
      :undecided => true
    }

    if not is_true {
      return "{start}..{end} is {stretch.status}, but {differ} differ and {agree} agree"
    }
  }

  outcomes.get(next).map(((x, _)) => "{x} is in no stretch")
}
