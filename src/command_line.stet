// Reads the command line into a chain and its inputs.
import big { Nat }
import cli
import system
import ./chain { Chain }
import ./cut { Span }
import ./format { Format, Stage }
import ./notation
import ./number { Number }
import ./numeral
import ./refusal { Refusal }

// Finds the inputs that a chain of formats rounds differently from its last format alone.
//
// Each STAGE is FORMAT or FORMAT:MODE, in the order that a number passes through them.
//
// Formats:
//   binary16 (half), binary32 (float), binary64 (double), binary128 (quad), x87 (extended),
//   bfloat16 (bf16), tf32, e5m2, decimal32, decimal64, decimal128
//   bits=P, digits=P      a float with P significant bits or decimal digits
//   bits=P,EMIN,EMAX      the same with its own exponents, and likewise digits=P,EMIN,EMAX
//   field=P,S, fixed=P,S  P decimal digits or bits in all, S of them after the point
//
// Modes:
//   even (the default), half-away, half-zero   to the nearest, with that rule for ties
//   zero, away, up, down                       always in that direction
//   odd                                        to the neighbor whose last digit is odd
//
// Numbers, for --input and the ends of --range:
//   0.25, -1e-9, 0x1.8p3   in decimal or hexadecimal
//   32767/32768, -1/3      a fraction A/B of whole decimal numbers, where only A may have a sign
//
// An input is D ulp off if the chain and rounding once end D steps apart in the last format.
//
// Exit codes: 0 safe, 1 differs, 2 bad command line, 3 undecided, 4 output was lost.
//
pub data Options {
  stages: List<Text>,
  range: cli.AnyText?,  // the inputs to decide, including both ends
  input: cli.AnyText?,  // in place of a range, show what happens to this one number
  from: Text?,  // the format that the inputs start in, if they aren't just any real numbers
  within: Text = "0",  // accept the inputs that are at most this many ulp off
  worst: Bool,  // show an input that's furthest off, and how far
  examples: Size = 3,  // the most examples to show
  all: Bool,  // list every run of inputs that differ, however many there are
  work: Size = 2_000_000,  // the most steps for each search, where long numbers count for more
} where stages.size >= 2, "a chain needs at least two formats"

pub Options is cli.Cli {
  stages as "STAGE"
  range as "-r --range LOW..HIGH"
  input as "-i --input NUMBER"
  from as "-f --from FORMAT"
  within as "--within N"
  worst as "--worst"
  examples as "-n --examples N"
  all as "-a --all"
  work as "-w --work STEPS"
}

const option_names = names_in_help()

// What the chain is asked about. `typed` is for messages.
pub type Inputs = range(Span) | one(input: Number, typed: Text)

// --range and --input take the next word even if it starts with a dash, so that a bad number such
// as -inf is quoted. If that word is an option's name, they're refused as if the line ended there.
pub fn read_options() -> Options {
  arguments = Env.args()
  words = arguments.map(argument => argument[..])
  if find_name_as_value(words) is some(at) and missing_number(words[..at]) is some(error) {
    fail error
  }

  cli.read<Options>("reround", reject_repeats: true)
}

// Finds the first option's name that stands where the value of --range or --input belongs. The
// parser is asked about each word alone, as a run of letters such as -ar can also want that value.
fn find_name_as_value(words: [Str]) -> Int? {
  var is_value = false
  for at, word in words {
    if is_value and option_names.has(word) { return at }
    is_value = not is_value and word.starts_with("-") and missing_number([word]) is not none
  }

  none
}

// The parser's complaint, if it's that the words end before the value of --range or --input.
fn missing_number(words: [Str]) -> cli.Error? {
  _ = cli.parse<Options>("reround", words) catch e {
    if e.reason is :missing_value and "{e.name}" is "--range" | "--input" { return e }
  }

  none
}

// The parser lists its options only in the help.
fn names_in_help() -> List<Text> {
  _ = cli.parse<Options>("reround", ["--help"]) catch e {
    return e.help.flat_map(line => names_in_line("{line}"))
  }

  panic("--help stops the parser")
}

// An option's line of the help looks like "  -w, --work STEPS  the most steps".
fn names_in_line(line: Str) -> List<Text> {
  if not line.starts_with("  -") { return [] }
  (usage, _) = line.trim().cut_text("  ")
  usage.words().filter(word => word.starts_with("-")).map(name => Text(name.trim_suffix(",")))
}

pub fn read_chain(options: Options) -> Chain {
  var source: Format? = none, stages = List<Stage>()
  if options.from is some(name) {
    source = notation.parse_format(name) catch e { fail Refusal.bad_source(name, e) }
  }

  for name in options.stages {
    stages.push(notation.parse_stage(name) catch e { fail Refusal.bad_stage(name, e) })
  }

  tolerance = Nat.parse_radix(options.within, 10, system.no_limit)
    else fail Refusal.bad_tolerance(options.within)

  Chain { source, stages, tolerance: tolerance.to_integer() }
}

pub fn read_inputs(options: Options) -> Inputs {
  match (options.range, options.input) {
    (some(range), none) => :range(read_range(range.text()))
    (none, some(input)) => :one(read_number(input.text()), input.text())
    else => fail Refusal.needs_range_or_input
  }
}

fn read_number(text: Str) -> Number { numeral.parse(text) else fail Refusal.not_a_number(text) }

fn read_range(text: Str) -> Span {
  (low, some(high)) = text.cut_text("..") else fail Refusal.no_dots
  if high.starts_with(".") { fail third_dot(text) }

  range = Span.closed(read_number(low), read_number(high))
  if range.is_empty() { fail Refusal.backward_range }
  range
}

// "1...5" could end at 5 or at .5, so it's refused. In "1...5/2" the third dot could also be a
// point in the fraction, and a fraction that can't be read is always quoted.
fn third_dot(range: Str) -> Refusal {
  if range.contains("/") { :third_dot_or_bad_fraction(range) } else { :third_dot }
}
