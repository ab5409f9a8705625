// Builds numbers, ranges and chains for tests, from the words that a user would type.
import ./chain { Chain }
import ./cut { Span }
import ./format { Format, Stage }
import ./notation
import ./number { Number }
import ./numeral

pub fn number(text: Str) -> Number { numeral.parse(text) else panic("it's a number") }

pub fn range(low: Str, high: Str) -> Span { Span.closed(number(low), number(high)) }

// `names` has the stages, with spaces between them. With no `from`, the inputs are real numbers.
pub fn chain(names: Str, from: Str? = none) -> Chain {
  var source: Format? = none, stages = List<Stage>()
  if from is some(name) { source = notation.parse_format(name) }
  for name in names.words() { stages.push(notation.parse_stage(name)) }

  Chain { source, stages }
}
