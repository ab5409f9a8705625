// The command line: reads a chain, and prints how it compares with rounding once.
import big { Nat }
import cli
import io
import system
import ./advice
import ./chain { Chain }
import ./cut { Span }
import ./everyday
import ./examples
import ./format { Format, Stage }
import ./ledger
import ./notation
import ./number { Number }
import ./numeral
import ./report
import ./summary
import ./survey { Verdict }
import ./work { Work }
import ./worst

// Finds the inputs that a chain of formats rounds differently from its last format alone.
//
// Each STAGE is FORMAT or FORMAT:MODE, in the order that a number passes through them.
//
// Formats:
//   binary16 (half), binary32 (float), binary64 (double), binary128 (quad), x87 (extended),
//   bfloat16 (bf16), tf32, e5m2, decimal32, decimal64, decimal128
//   bits=P, digits=P      a float with P significant bits or decimal digits
//   bits=P,EMIN,EMAX      the same with its own exponents, and likewise digits=P,EMIN,EMAX
//   field=P,S, fixed=P,S  P decimal digits or bits in all, S of them after the point
//
// Modes:
//   even (the default), half-away, half-zero   to the nearest, with that rule for ties
//   zero, away, up, down                       always in that direction
//   odd                                        to the neighbor whose last digit is odd
//
// Numbers, for --input and the ends of --range:
//   0.25, -1e-9, 0x1.8p3   in decimal or hexadecimal
//   32767/32768, -1/3      a fraction A/B of whole decimal numbers, where only A may have a sign
//
// An input is D ulp off if the chain and rounding once end D steps apart in the last format.
//
// Exit codes: 0 safe, 1 differs, 2 bad command line, 3 undecided, 4 output was lost.
//
data Options {
  stages: List<Text>,
  range: cli.AnyText?,  // the inputs to decide, including both ends
  input: cli.AnyText?,  // in place of a range, show what happens to this one number
  from: Text?,  // the format that the inputs start in, if they aren't just any real numbers
  within: Text = "0",  // accept the inputs that are at most this many ulp off
  worst: Bool,  // show an input that's furthest off, and how far
  examples: Size = 3,  // the most examples to show
  all: Bool,  // list every run of inputs that differ, however many there are
  work: Size = 2_000_000,  // the most steps for each search, where long numbers count for more
} where stages.size >= 2, "a chain needs at least two formats"

Options is cli.Cli {
  stages as "STAGE"
  range as "-r --range LOW..HIGH"
  input as "-i --input NUMBER"
  from as "-f --from FORMAT"
  within as "--within N"
  worst as "--worst"
  examples as "-n --examples N"
  all as "-a --all"
  work as "-w --work STEPS"
}

const option_names =
  "-r --range -i --input -f --from --within --worst -n --examples -a --all -w --work -h --help"

table exit_code(verdict: Verdict) -> u8 {
  :safe      => 0
  :differs   => 1
  :undecided => 3
}

// A region with no more runs of mismatches than this has them all listed.
const runs_to_list = 4
const rows_to_show = 21

type Refusal { message: Text }

fn read_chain(options: Options) -> Chain {
  var source: Format? = none, stages = List<Stage>()
  if options.from is some(name) {
    source = notation.parse_format(name) catch e {
      fail Refusal { message: "--from {name}: {e.message}" }
    }
  }

  for name in options.stages {
    stages.push(notation.parse_stage(name) catch e {
      fail Refusal { message: "{name}: {e.message}" }
    })
  }

  tolerance = Nat.parse_radix(options.within, 10, system.no_limit) else fail Refusal {
    message: "--within {options.within}: expected a whole number, such as 0 or 3",
  }

  Chain { source, stages, tolerance: tolerance.to_integer() }
}

fn read_number(text: Str) -> Number {
  numeral.parse(text) else fail Refusal {
    message: "'{text}' isn't a number such as 0.25, -1e-9 or 0x1.8p3, with an exponent within {numeral.max_exponent} of 0, or a fraction such as -1/3, of whole decimal numbers whose second is above 0 and has no sign",
  }
}

fn read_range(text: Str) -> Span {
  (low, some(high)) = text.cut_text("..")
    else fail Refusal { message: "a range is written LOW..HIGH" }

  // "1...5" could end at 5 or at .5. The third dot may also be a fraction's, and those are quoted.
  if high.starts_with(".") {
    quote = if text.contains("/") { "'{text}': " } else { "" }
    fail Refusal { message: "{quote}a range has just two dots, as in 0..0.5" }
  }

  range = Span.closed(read_number(low), read_number(high))
  if range.is_empty() { fail Refusal { message: "the range starts above its end" } }
  range
}

// Whether each trace ends with how far off its input is.
fn shows_distance(chain: Chain, options: Options) -> Bool {
  options.worst or not chain.tolerance.is_zero()
}

fn trace_input(chain: Chain, input: Number, text: Str, options: Options) -> (Verdict, Text) {
  claim succeeds == chain.has_input(input.atoms())
  claim if succeeds {
    result.0 == if chain.differs_at(input.atoms()) { Verdict.differs } else { :safe }
  }

  claim before report.too_large(about, inputs) {
    about == chain and inputs.start.atoms() == input.atoms() == inputs.end.atoms() - 1
  }

  if not chain.takes(input) {
    fail Refusal { message: "{text} isn't a value of the --from format" }
  }

  trace = chain.trace(input)
  differs = chain.differs_in(trace)
  details = report.trace(chain, trace, shows_distance(chain, options))
    + report.too_large(chain, Span.closed(input, input))
  (
    if differs { :differs } else { :safe },
    report.input_headline(differs, chain.tolerance) + details,
  )
}

fn decide_range(chain: Chain, range: Span, options: Options) -> (Verdict, Text) {
  spec low = range.start.atoms()
  spec high = range.end.atoms()

  // A range is refused just when it holds no input, and the verdict is about the whole of it.
  claim fails == ledger.is_gap(chain, low, high)
  claim if succeeds and result.0 is not :undecided {
    (result.0 is :safe) == chain.is_safe_between(low, high)
  }

  // It never denies a mismatch that the report traces, whichever search found it.
  claim if succeeds and result.0 is not :differs {
    every report.trace(_, shown, _) returned _ { not chain.differs_at(shown.input.atoms()) }
  }

  claim if succeeds {
    every report.heading(_, stated) returned _ { stated == result.0 }
  }

  // Each part of the report is about the whole range, and a row that differs comes with an example.
  claim before report.heading(about, _) { about.chain == chain and about.range == range }
  claim before report.stretches(about) { about.chain == chain and about.range == range }
  claim before report.too_large(about, inputs) { about == chain and inputs == range }
  claim if succeeds { report.too_large returned _ }
  claim before report.examples(about, shown, _) {
    about.chain == chain
      and about.range == range
      and (options.examples == 0
        or not shown.traces.is_empty()
        or survey.verdict(about) is not :differs)
  }

  // If a sign's everyday inputs were all decided, the report doesn't call any of them undecided.
  claim before report.stretches(rows) {
    any everyday.catch_up(_, _, _) returned decided {
      summary.spares(decided.stretches, rows.stretches, everyday.spans())
    }
  }

  // The worst case is about the whole range too, and is compared with the examples that are shown.
  claim before report.worst_case(about, inputs, _) { about == chain and inputs == range }
  claim before report.examples(_, listed, _) {
    not options.worst or worst.find(shown: listed.traces) returned _
  }

  var work = Work(options.work)
  detail: survey.Detail = if options.all { :every_run } else { :runs_per_region(runs_to_list) }
  account = everyday.catch_up(survey.survey(chain, range, detail, edit work), detail, options.work)
  stretches = account.stretches
  proof ledger.in_order(chain, stretches, low, high)
  if stretches.is_empty() {
    fail Refusal { message: "the range holds no value of the --from format" }
  }

  found = examples.find(account, options.examples, options.work)
  furthest = if options.worst {
    some(worst.find(chain, range, found.traces, options.work))
  } else {
    none
  }

  // The worst case has its own work, so it can find a mismatch in a row that's undecided.
  worst_differs = furthest?.trace is some(trace) and chain.differs_in(trace)
  verdict = if worst_differs { Verdict.differs } else { survey.verdict(account) }
  var text = report.heading(account, verdict)
  if options.all {
    text += report.stretches(account)
  } else {
    text += report.stretches(summary.condense(account, rows_to_show, everyday.spans()))
  }

  text += report.too_large(chain, range)
  if furthest is some(shown) { text += report.worst_case(chain, proof_only(range), shown) }
  text += report.examples(account, found, shows_distance(chain, options))
  if survey.verdict(account) is :differs {
    inputs = Span { start: stretches[0].span.start, end: stretches[stretches.size - 1].span.end }
    text += report.advice(
      account,
      advice.find(chain, inputs, found.traces.map(trace => trace.input), options.work),
    )
  }

  (verdict, text)
}

fn run(options: Options) -> (Verdict, Text) {
  chain = read_chain(options)
  match (options.range, options.input) {
    (some(range), none) => decide_range(chain, read_range(range.text()), options)
    (none, some(input)) => trace_input(chain, read_number(input.text()), input.text(), options)
    else => fail Refusal { message: "give either --range or --input" }
  }
}

// --range and --input take the next word even if it starts with a dash, so that a bad number such
// as -inf is quoted. If that word is an option's name, they're refused as if the line ended there.
fn read_options() -> Options {
  words = Env.args()
  for at, word in words {
    if not option_names.words().has(word) { continue }
    _ = cli.parse<Options>("reround", words[..at].map(earlier => earlier[..])) catch e {
      if e.reason is :missing_value and "{e.name}" is "--range" | "--input" { fail e }
    }
  }

  cli.read<Options>("reround", reject_repeats: true)
}

fn main() -> u8 {
  options = read_options() catch e { return cli.report(e) }
  (verdict, text) = run(options) catch e {
    return io.report(2, "reround: {system.unquoted_line(e.message)}")
  }

  io.with_stdout(add => add(text)) catch e { return io.report(4, "reround: output was lost: {e}") }
  exit_code(verdict)
}
