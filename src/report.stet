// The text that the command prints.
import unicode
import ./chain { Chain, Trace }
import ./format { Value }
import ./notation
import ./number { Number }
import ./numeral

// Enough to tell any two binary64 values apart.
const hint_digits = 17

// Shows what each stage makes of an input, and what rounding once makes of it.
pub fn trace(chain: Chain, trace: Trace) -> Text {
  var rows: List<List<Text>> = [["input", with_hint(trace.input)]]
  for at, value in trace.values {
    rows.push(["-> {notation.stage_name(chain.stages[at])}", signed(value, trace.input)])
  }

  rows.push(["rounded once", signed(trace.once, trace.input)])
  indented_table(rows)
}

fn signed(magnitude: Value, input: Number) -> Text {
  match magnitude {
    :finite(x) => with_hint(if input.is_negative() { x.negated() } else { x })
    :infinity => if input.is_negative() { "-infinity" } else { "infinity" }
  }
}

fn with_hint(x: Number) -> Text {
  text = numeral.exact(x)
  if text.contains("0x") { "{text} (about {numeral.rounded(x, hint_digits)})" } else { text }
}

fn indented_table(rows: [List<Text>]) -> Text {
  unicode.format_table(rows, []).lines().map(line => "  {line}\n").join("")
}
