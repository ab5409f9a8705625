// A chain of roundings, and how it compares with rounding once. Like a Stage, it works on
// magnitudes.
import ./cut { Cut }
import ./format { Format, Stage, Value }
import ./number { Number }

// The inputs are the values of `source`, or all real numbers if there's none.
pub data Chain { source: Format?, stages: List<Stage> } where stages.size >= 1

// Rounding once is rounding straight into this stage.
pub fn Chain.last(self) -> Stage { @stages[@stages.size - 1] }

// The chain that treats a positive number as this one treats its negative.
pub fn Chain.mirrored(self) -> Chain {
  Chain {
    source: @source,
    stages: @stages.map(stage => Stage { ..stage, mode: stage.mode.mirrored() }),
  }
}

// Whether `x`, or its magnitude, is one of the chain's inputs.
pub fn Chain.takes(self, x: Number) -> Bool { @source is not some(source) or source.holds(x.abs()) }

// What happens to one input. The values are magnitudes, with the input's sign.
pub data Trace { input: Number, values: List<Value>, once: Value }

pub fn Trace.differs(self) -> Bool { @values[@values.size - 1].compare(@once) != 0 }

// Runs an input of either sign forward through the chain.
pub fn Chain.trace(self, input: Number) -> Trace {
  chain = if input.is_negative() { @mirrored() } else { self }
  magnitude = Value.finite(input.abs())
  var values = List<Value>()
  for stage in chain.stages { values.push(stage.round(values.last() else magnitude)) }
  Trace { input, values, once: chain.last().round(magnitude) }
}

// A stretch of numbers that all differ from rounding once, or all agree. With no end, it goes on
// for ever.
pub data Run { end: Cut?, differs: Bool }

// Decides the numbers right after `start`, and works backward from a final value to find how far
// that answer has to hold. Both roundings keep numbers in order, so if they agree, that lasts until
// either leaves the value. If they differ, that lasts until the lower one reaches the higher.
pub fn Chain.run_from(self, start: Cut) -> Run {
  once = @last().round_after(start)
  var chained = @stages[0].round_after(start)
  for stage in @stages[1..] { chained = stage.round(chained) }

  order = chained.compare(once)
  if order < 0 {
    return Run { end: @pull_back(cut_before(once)), differs: true }
  }

  if order > 0 {
    return Run { end: @last().pull_back(cut_before(chained)), differs: true }
  }

  :finite(value) = once else return Run { end: none, differs: false }
  above = Cut.after(value)
  once_end = @last().pull_back(above) else return Run { end: @pull_back(above), differs: false }
  Run { end: once_end.lower(@pull_back(above)), differs: false }
}

fn Chain.pull_back(self, cut: Cut?) -> Cut? {
  var pulled = cut
  for stage in reverse @stages { pulled = stage.pull_back(pulled) }
  pulled
}

fn cut_before(value: Value) -> Cut? {
  if value is :finite(x) { Cut.before(x) } else { none }
}

// Roughly what it costs to check a run near `x`, where a short chain of everyday numbers costs 1.
// The fractions grow with the precision, and also with the exponent if both radixes are in use. The
// continued fractions grow with the precision too.
pub fn Chain.cost_near(self, x: Number) -> Size {
  var formats = @stages.map(stage => stage.format)
  if @source is some(source) { formats.push(source) }

  var bits = 0.0
  for format in formats {
    bits = max(bits, F64(format.precision) * format.radix.bits_per_digit())
  }

  is_mixed = formats.any(format => format.radix != formats[0].radix)
  length = bits + if is_mixed and not x.is_zero() { x.log2().abs() } else { 0.0 }
  cost = (1.0 + length / 1500.0) * max(bits / 150.0, 1.0) * max(F64(@stages.size) / 3.0, 1.0)
  cost.to_int() else panic("formats and numbers are limited")
}
