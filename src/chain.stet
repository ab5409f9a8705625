// A chain of roundings, and how it compares with rounding once. Like a Stage, it works on
// magnitudes.
import ./format { Format, Stage, Value }
import ./number { Number }

// The inputs are the values of `source`, or all real numbers if there's none.
pub data Chain { source: Format?, stages: List<Stage> } where stages.size >= 1

// Rounding once is rounding straight into this stage.
pub fn Chain.last(self) -> Stage { @stages[@stages.size - 1] }

// The chain that treats a positive number as this one treats its negative.
pub fn Chain.mirrored(self) -> Chain {
  Chain {
    source: @source,
    stages: @stages.map(stage => Stage { ..stage, mode: stage.mode.mirrored() }),
  }
}

// Whether `x`, or its magnitude, is one of the chain's inputs.
pub fn Chain.takes(self, x: Number) -> Bool { @source is not some(source) or source.holds(x.abs()) }

// What happens to one input. The values are magnitudes, with the input's sign.
pub data Trace { input: Number, values: List<Value>, once: Value }

pub fn Trace.differs(self) -> Bool { @values[@values.size - 1].compare(@once) != 0 }

// Runs an input of either sign forward through the chain.
pub fn Chain.trace(self, input: Number) -> Trace {
  chain = if input.is_negative() { @mirrored() } else { self }
  magnitude = Value.finite(input.abs())
  var values = List<Value>()
  for stage in chain.stages { values.push(stage.round(values.last() else magnitude)) }
  Trace { input, values, once: chain.last().round(magnitude) }
}
