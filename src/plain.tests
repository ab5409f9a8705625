// A slow and obvious model of rounding, for formats small enough to list. It takes the program's
// types as data, and calls none of its arithmetic. Numbers are Ints that count 1/`scale`.
import big { Integer }
import random { Rng }
import ./cut { Cut }
import ./format { Format, Mode, Stage, Value }
import ./number { Number, Unit }

// Every value and midpoint of a small format is an even count, so an odd one lies between them.
const scale = 1024 * 125
pub const infinity = 1 << 60

pub fn small_format(edit rng: Rng) -> Format {
  if rng.chance(0.6) {
    min_unit = rng.between(-8, 0)
    max_unit = min_unit + rng.below(8)
    return Format { radix: :binary, precision: rng.between(1, 7), min_unit, max_unit }
  }

  min_unit = rng.between(-3, 0)
  Format {
    radix: :decimal,
    precision: rng.between(1, 2),
    min_unit,
    max_unit: min_unit + rng.below(4),
  }
}

pub fn small_stage(edit rng: Rng) -> Stage {
  mode = if rng.chance(0.3) { Mode.even } else { Mode.all[rng.below(Mode.all.size)] }
  Stage { format: small_format(edit rng), mode }
}

pub fn number(x: Int) -> Number { Unit { twos: -10, fives: -3 }.times(Integer.from_int(x)) }

pub fn count(x: Number) -> Int {
  var n = (x.count.to_i128() else panic("it's small")) * scale
  n = n * 2.pow(max(x.unit.twos, 0)) * 5.pow(max(x.unit.fives, 0))
  divisor = i128(2.pow(max(-x.unit.twos, 0))) * 5.pow(max(-x.unit.fives, 0))
  if n % divisor != 0 { panic("the model can't hold this number") }
  Int(n / divisor)
}

pub fn value_count(value: Value) -> Int {
  if value is :finite(x) { count(x) } else { infinity }
}

// The first count above the cut.
pub fn cut_count(cut: Cut) -> Int { count(cut.value) + Int(cut.is_after) }

// A format's values from 0 up, each with the gap to the next.
pub data Listed { values: List<(Int, Int)> }

pub fn Listed.of(format: Format) -> Listed {
  radix = if format.radix is :binary { 2 } else { 10 }
  var values = List<(Int, Int)>()
  for exponent in format.min_unit..=format.max_unit {
    gap = scale * radix.pow(max(exponent, 0)) / radix.pow(max(-exponent, 0))
    first = if exponent == format.min_unit { 0 } else { radix.pow(format.precision - 1) }
    for n in first..radix.pow(format.precision) { values.push((n * gap, gap)) }
  }

  Listed { values }
}

// Each value and midpoint, and the numbers beside them, which between them meet every case.
pub fn Listed.probes(self) -> List<Int> {
  var probes = List<Int>()
  for (value, gap) in @values {
    middle = value + gap / 2
    probes.extend([value, value + 1, middle - 1, middle, middle + 1, value + gap - 1, value + gap])
  }

  probes
}

pub fn Listed.round(self, x: Int, mode: Mode) -> Int {
  size = x.abs()
  if size == infinity { return x }

  at = @values.partition_point(((value, _)) => value <= size) - 1
  (inner, gap) = @values[at]
  if size == inner { return x }

  outer = if at == @values.size - 1 { infinity } else { inner + gap }
  past_middle = 2 * (size - inner) - gap
  is_odd = inner / gap % 2 == 1
  goes_out = match mode {
    :even => past_middle > 0 or (past_middle == 0 and is_odd)
    :half_away => past_middle >= 0
    :half_zero => past_middle > 0
    :zero => false
    :away => true
    :up => x > 0
    :down => x < 0
    :odd => not is_odd
  }

  x.sign() * if goes_out { outer } else { inner }
}
