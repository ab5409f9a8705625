// A chain of roundings, and how it compares with rounding once. Like a Stage, it works on
// magnitudes.
part proofs/chain

import big { Integer }
import ./cut { Cut, atoms_of }
import ./distance { Distance, Ulps, are_apart, is_result, lower_reach, steps_between, upper_reach }
import ./format { Format, Stage, Value }
import ./number { Number, infinity }

// The inputs are the values of `source`, or all real numbers if there's none. One of them
// differs if it ends more than `tolerance` from where rounding once takes it.
pub data Chain { source: Format?, stages: List<Stage>, tolerance: Ulps = Integer.from_int(0) }
  where stages.size >= 1

// Rounding once is rounding straight into this stage.
pub fn Chain.last(self) -> Stage { @stages[@stages.size - 1] }

pub fn Chain.within(self, take tolerance: Ulps) -> Chain { Chain { ..copy self, tolerance } }

// What a number of either sign becomes after each stage in turn.
pub spec fn through(stages: [Stage], x: Int) -> Int {
  if stages.size == 0 {
    x
  } else {
    stages[stages.size - 1].rounded(through(stages[..stages.size - 1], x))
  }
}

// How many ulp off a number is.
pub spec fn Chain.distance_at(self, x: Int) -> Int {
  opaque

  last = @stages[@stages.size - 1]
  steps_between(last.format, through(@stages, x), last.rounded(x))
}

// The question that the program answers, for one number.
pub spec fn Chain.differs_at(self, x: Int) -> Bool {
  opaque

  @distance_at(x) > @tolerance.value()
}

pub spec fn Chain.has_input(self, x: Int) -> Bool { @source is not some(source) or source.has(x) }

pub spec fn Chain.is_mismatch(self, x: Int) -> Bool { @has_input(x) and @differs_at(x) }

// No input from `low` up to `high` differs.
pub spec fn Chain.is_safe_between(self, low: Int, high: Int) -> Bool {
  every x in low..high { not @is_mismatch(x) }
}

// With no tolerance, any two results differ unless they're equal. And no tolerance accepts an
// infinity in place of a number, or a number in place of an infinity.
pub proof fn what_is_accepted(chain: Chain, x: Int) {
  spec (chained, once) = (through(chain.stages, x), chain.last().rounded(x))

  claim if chain.tolerance.value() == 0 { chain.differs_at(x) == (chained != once) }
  claim if (chained.abs() == infinity()) != (once.abs() == infinity()) { chain.differs_at(x) }

  spec last = chain.last()
  distance.count_is_finite(chain.tolerance)
  format.rounding_gives_a_neighbor(last, x, 0)
  format.rounding_gives_a_neighbor(last, through(chain.stages[..chain.stages.size - 1], x), 0)
  format.ranks_rise(last.format, min(chained.abs(), once.abs()), max(chained.abs(), once.abs()))
  format.ranks_rise(last.format, 0, chained.abs())
  format.ranks_rise(last.format, 0, once.abs())
}

// The chain that treats a positive number as this one treats its negative.
pub fn Chain.mirrored(self) -> Chain {
  claim is_mirror(self, result)

  Chain { ..self, stages: @stages.map(stage => Stage { ..stage, mode: stage.mode.mirrored() }) }
}

// Whether `x`, or its magnitude, is one of the chain's inputs.
pub fn Chain.takes(self, x: Number) -> Bool {
  claim result == @has_input(x.atoms())

  @source is not some(source) or source.holds(x.abs())
}

// What happens to one input. The values are magnitudes, with the input's sign.
pub data Trace { input: Number, values: List<Value>, once: Value }

// The number that a trace's magnitude stands for.
pub spec fn Trace.signed(self, magnitude: Value) -> Int {
  if @input.atoms() < 0 { -magnitude.atoms() } else { magnitude.atoms() }
}

// Each number in the trace is just what the chain, or rounding once, makes of its input.
pub spec fn Chain.has_trace(self, trace: Trace) -> Bool {
  x = trace.input.atoms()
  trace.values.size == @stages.size
    and trace.once.atoms() >= 0
    and trace.signed(trace.once) == @stages[@stages.size - 1].rounded(x)
    and every at, value in trace.values {
      value.atoms() >= 0 and trace.signed(value) == through(@stages[..at + 1], x)
    }
}

pub fn Chain.distance_in(self, trace: Trace) -> Distance {
  proved require @has_trace(trace)
  claim result.steps() == @distance_at(trace.input.atoms())

  proof traced_distance(self, trace)
  Distance.between(@last().format, trace.values[trace.values.size - 1], trace.once)
}

pub fn Chain.differs_in(self, trace: Trace) -> Bool {
  proved require @has_trace(trace)
  claim result == @differs_at(trace.input.atoms())

  proof traced_distance(self, trace)
  are_apart(@last().format, trace.values[trace.values.size - 1], trace.once, @tolerance)
}

// Runs an input of either sign forward through the chain.
pub fn Chain.trace(self, input: Number) -> Trace {
  claim result.input == input and @has_trace(result)

  chain = if input.is_negative() { @mirrored() } else { self }
  magnitude = Value.finite(input.abs())
  var values = List<Value>()
  for done, stage in chain.stages {
    invariant values.size == done
    invariant every at, value in values {
      value.atoms() == through(chain.stages[..at + 1], magnitude.atoms())
    }

    values.push(stage.round(values.last() else magnitude))
  }

  proof if input.is_negative() {
    format.mirroring(@last(), chain.last(), magnitude.atoms())
    prove every at in 0..@stages.size {
      through(@stages[..at + 1], input.atoms())
        == -through(chain.stages[..at + 1], magnitude.atoms())
    } by {
      stages_mirror(self, chain, at + 1, magnitude.atoms())
    }
  }

  Trace { input, values, once: chain.last().round(magnitude) }
}

// A stretch of numbers that all differ from rounding once, or all agree. With no end, it goes on
// for ever.
pub data Run { end: Cut?, differs: Bool }

// Decides the numbers right after `start`, and works backward from a final value to find how far
// that answer has to hold. Both roundings keep numbers in order, so if they agree, that lasts until
// either leaves the other's reach. If they differ, that lasts until the lower one comes within
// reach of the higher.
pub fn Chain.run_from(self, start: Cut) -> Run {
  require not start.value.is_negative()
  claim start.atoms() < atoms_of(result.end)
  claim every x in start.atoms()..atoms_of(result.end) { @differs_at(x) == result.differs } by {
    same_answer(self, start.atoms(), x)
  }

  last = @last()
  once = last.round_after(start)
  var chained = @stages[0].round_after(start)
  for done, stage in @stages[1..] {
    invariant chained.atoms() == through(@stages[..done + 1], start.atoms())

    chained = stage.round(chained)
  }

  prove chained.atoms() == through(@stages, start.atoms())
  proof chain_keeps_order(self, start.atoms(), start.atoms())
  proof distance.steps_up(
    last.format,
    min(chained.atoms(), once.atoms()),
    max(chained.atoms(), once.atoms()),
  )
  if are_apart(last.format, chained, once, @tolerance) {
    end = if chained.compare(once) < 0 {
      @pull_back(lower_reach(last.format, once, @tolerance))
    } else {
      last.pull_back(lower_reach(last.format, chained, @tolerance))
    }

    return Run { end, differs: true }
  }

  :finite(chained_value) = take chained else return Run { end: none, differs: false }
  :finite(once_value) = take once else return Run { end: none, differs: false }
  chained_end = @pull_back(upper_reach(last.format, once_value, @tolerance))
  once_end = last.pull_back(upper_reach(last.format, chained_value, @tolerance))
    else return Run { end: chained_end, differs: false }
  Run { end: once_end.lower(chained_end), differs: false }
}

fn Chain.pull_back(self, cut: Cut?) -> Cut? {
  claim every x in 0..infinity() {
    (through(@stages, x) >= atoms_of(cut)) == (x >= atoms_of(result))
  }

  var pulled = cut
  for at, stage in reverse @stages {
    // `pulled` is the same cut, for what reaches the stages that have been passed.
    invariant every x in 0..infinity() {
      (through(@stages, x) >= atoms_of(cut)) == (through(@stages[..at], x) >= atoms_of(pulled))
    }

    pulled = stage.pull_back(pulled)
    prove every x in 0..infinity() {
      (through(@stages, x) >= atoms_of(cut)) == (through(@stages[..at], x) >= atoms_of(pulled))
    } by {
      stages_keep_order(@stages[..at], x, x)
    }
  }

  pulled
}

// Roughly what it costs to check a run near `x`, where a short chain of standard formats costs 1
// if x is near 1. The fractions grow with the precision, and also with the exponent if both radixes
// are in use. The continued fractions grow with the precision too.
pub fn Chain.cost_near(self, x: Number) -> Size {
  var formats = @stages.map(stage => stage.format)
  if @source is some(source) { formats.push(source) }

  var bits = 0.0
  for format in formats {
    bits = max(bits, F64(format.precision) * format.radix.bits_per_digit())
  }

  is_mixed = formats.any(format => format.radix != formats[0].radix)
  length = bits + if is_mixed and not x.is_zero() { x.log2().abs() } else { 0.0 }
  cost = (1.0 + length / 1500.0) * max(bits / 150.0, 1.0) * max(F64(@stages.size) / 3.0, 1.0)
  cost.to_int() else panic("formats and numbers are limited")
}
