// The text that the command prints.
import unicode
import ./advice { Advice, is_safer }
import ./chain { Chain, Trace }
import ./cut { Span }
import ./distance { Distance, Ulps }
import ./examples { Examples, are_fit_to_show }
import ./format { Value }
import ./ledger { Account, Reason, Status, Stretch }
import ./notation
import ./number { Number }
import ./numeral
import ./overflow
import ./survey { Verdict }
import ./worst { Worst, is_worst }

// Enough to tell any two binary64 values apart.
const hint_digits = 17

table exact_headline(verdict: Verdict) -> Str {
  :safe      => "SAFE: every input is rounded as it would be in one step."
  :differs   => "DIFFERS: some inputs aren't rounded as they would be in one step."
  :undecided => "UNDECIDED: no mismatch was found, but the work limit left some inputs unchecked."
}

fn headline(verdict: Verdict, tolerance: Ulps) -> Text {
  if tolerance.is_zero() { return exact_headline(verdict) }

  limit = ulps(tolerance)
  match verdict {
    :safe => "SAFE: every input is within {limit} of rounding once."
    :differs => "DIFFERS: some inputs are more than {limit} from rounding once."
    :undecided => "UNDECIDED: no input was found more than {limit} off, but the work limit left some inputs unchecked."
  }
}

// The verdict on one input.
pub fn input_headline(differs: Bool, tolerance: Ulps) -> Text {
  match (differs, tolerance.is_zero()) {
    (false, true) => "The same as rounding once.\n"
    (true, true) => "DIFFERS from rounding once.\n"
    (false, false) => "Within {ulps(tolerance)} of rounding once.\n"
    (true, false) => "DIFFERS from rounding once by more than {ulps(tolerance)}.\n"
  }
}

fn ulps(count: Ulps) -> Text { "{count.decimal()} ulp" }

table label(status: Status) -> Str {
  :safe        => "safe"
  :all_differ  => "all differ"
  :some_differ => "some differ"
  :undecided   => "undecided"
}

// The verdict, and the question that it answers.
pub fn heading(account: Account, verdict: Verdict) -> Text {
  (chain, range) = (account.chain, account.range)
  inputs = if chain.source is some(source) {
    "{notation.format_name(source)} values"
  } else {
    "real numbers"
  }

  "{headline(verdict, chain.tolerance)}\n"
    + indented_table([["chain", chain_name(chain)], ["inputs", "{inputs} in {interval(range)}"]])
}

fn chain_name(chain: Chain) -> Text {
  chain.stages.map(stage => notation.stage_name(stage)).join(" ")
}

// With --all there can be millions of rows, so they're written straight out and not through a
// table.
pub fn stretches(account: Account) -> Text {
  stretches = account.stretches
  var text = "\nWhere:\n", width = 0
  for stretch in stretches { width = max(width, label(stretch.status).size) }
  for stretch in stretches {
    why = if account.chain.tolerance.is_zero() { grounds(stretch) } else { "" }
    text.add("  {label(stretch.status).pad_end(width)}  {interval(stretch.span)}{why}\n")
  }

  if account.has_undecided() {
    text.add("  To decide more, raise --work or narrow the range.\n")
  }

  text
}

fn grounds(stretch: Stretch) -> Text {
  if stretch.status is not :safe { return "" }
  words = Reason.all.filter(reason => stretch.reasons.has(reason)).map(reason => reason.words)
  "  by {words.join(", ")}"
}

fn interval(span: Span) -> Text {
  low = numeral.exact(span.start.value)
  if span.start.value.equals(span.end.value) { return "[{low}]" }

  opening = if span.start.is_after { "(" } else { "[" }
  closing = if span.end.is_after { "]" } else { ")" }
  "{opening}{low}, {numeral.exact(span.end.value)}{closing}"
}

// Warns of the inputs that the last stage can't hold, if there are any.
pub fn too_large(chain: Chain, range: Span) -> Text {
  spans = overflow.find(chain, range)
  if spans.is_empty() { return "" }

  "\nToo large for {notation.stage_name(chain.last())}, even when rounded once:\n"
    + spans.map(span => "  {interval(span)}\n").join("")
}

pub fn worst_case(chain: Chain, range: ProofOnly<Span>, worst: Worst) -> Text {
  proved require is_worst(worst, chain, range)

  var text = "\nWorst case:\n"
  if worst.trace is some(furthest) { text.add(trace(chain, furthest, shows_distance: true)) }
  if worst.is_cut_short {
    text.add("  The work limit left worse cases unchecked.\n")
  } else if worst.trace is none {
    text.add("  No input is off.\n")
  }

  text
}

pub fn examples(account: Account, shown: Examples, shows_distance: Bool) -> Text {
  proved require are_fit_to_show(shown, account.chain, account.range)

  var text = ""
  for at, example in shown.traces {
    text.add("\nExample {at + 1}:\n{trace(account.chain, example, shows_distance)}")
  }

  if shown.is_cut_short {
    text.add("\nThe work limit left shorter examples unchecked.\n")
  }

  text
}

pub fn advice(account: Account, advice: Advice) -> Text {
  proved require every choice in advice.choices {
    is_safer(choice.chain, account.chain, account.range)
  }

  var rows = List<List<Text>>()
  for choice in advice.choices { rows.push([chain_name(choice.chain), choice.change.words]) }

  tolerance = account.chain.tolerance
  promise = if tolerance.is_zero() { "safe" } else { "within {ulps(tolerance)}" }
  var text = "\nSafer chains, each one {promise} over the whole range:\n"
  text += if rows.is_empty() { "  None was found.\n" } else { indented_table(rows) }
  if advice.is_cut_short { text += "  The work limit left some others undecided.\n" }
  text
}

// Shows what each stage makes of an input, and what rounding once makes of it.
pub fn trace(chain: Chain, trace: Trace, shows_distance: Bool) -> Text {
  proved require chain.has_trace(trace)

  var rows: List<List<Text>> = [["input", with_hint(trace.input)]]
  for at, value in trace.values {
    rows.push(["-> {notation.stage_name(chain.stages[at])}", signed(value, trace.input)])
  }

  rows.push(["rounded once", signed(trace.once, trace.input)])
  if shows_distance {
    rows.push(["off by", distance_text(chain.distance_in(trace))])
  }

  indented_table(rows)
}

fn distance_text(distance: Distance) -> Text {
  match distance {
    :ulps(count) => ulps(count)
    :infinity => "infinity"
  }
}

fn signed(magnitude: Value, input: Number) -> Text {
  match magnitude {
    :finite(x) => with_hint(if input.is_negative() { x.negated() } else { x })
    :infinity => if input.is_negative() { "-infinity" } else { "infinity" }
  }
}

fn with_hint(x: Number) -> Text {
  text = numeral.exact(x)
  if x.is_endless() or text.contains("0x") {
    "{text} (about {numeral.rounded(x, hint_digits)})"
  } else {
    text
  }
}

fn indented_table(rows: [List<Text>]) -> Text {
  unicode.format_table(rows, []).lines().map(line => "  {line}\n").join("")
}
