// The command line: reads a chain, and prints how it compares with rounding once.
import cli
import io
import system
import ./chain { Chain }
import ./format { Format, Stage }
import ./notation
import ./number { Number }
import ./numeral
import ./report

// Finds the inputs that a chain of formats rounds differently from its last format alone.
//
// Each STAGE is FORMAT or FORMAT:MODE, in the order that a number passes through them.
//
// Formats:
//   binary16 (half), binary32 (float), binary64 (double), binary128 (quad), x87 (extended),
//   bfloat16 (bf16), tf32, e5m2, decimal32, decimal64, decimal128
//   bits=P, digits=P      a float with P significant bits or decimal digits
//   bits=P,EMIN,EMAX      the same with its own exponents, and likewise digits=P,EMIN,EMAX
//   field=P,S, fixed=P,S  P decimal digits or bits in all, S of them after the point
//
// Modes:
//   even (the default), half-away, half-zero   to the nearest, with that rule for ties
//   zero, away, up, down                       always in that direction
//   odd                                        to the neighbor whose last digit is odd
data Options {
  stages: List<Text>,
  input: Text,  // show what happens to this one number
  from: Text?,  // the format that the inputs start in, if they aren't just any real numbers
} where stages.size >= 2, "a chain needs at least two formats"

Options is cli.Cli {
  stages as "STAGE", input as "-i --input NUMBER", from as "-f --from FORMAT"
}

table Outcome | exit_code: u8 {
  safe        | 0
  differs     | 1
}

type Refusal { message: Text }

fn read_chain(options: Options) -> Chain {
  var source: Format? = none, stages = List<Stage>()
  if options.from is some(name) {
    source = notation.parse_format(name) catch e {
      fail Refusal { message: "--from {name}: {e.message}" }
    }
  }

  for name in options.stages {
    stages.push(notation.parse_stage(name) catch e {
      fail Refusal { message: "{name}: {e.message}" }
    })
  }

  Chain { source, stages }
}

fn read_number(text: Str) -> Number {
  numeral.parse(text) else fail Refusal {
    message: "'{text}' isn't a number such as 0.25, -1e-9 or 0x1.8p3, with an exponent within {numeral.max_exponent} of 0",
  }
}

fn trace_input(chain: Chain, text: Str) -> (Outcome, Text) {
  input = read_number(text)
  if not chain.takes(input) {
    fail Refusal { message: "{text} isn't a value of the --from format" }
  }

  trace = chain.trace(input)
  if trace.differs() {
    (:differs, "DIFFERS from rounding once.\n" + report.trace(chain, trace))
  } else {
    (:safe, "The same as rounding once.\n" + report.trace(chain, trace))
  }
}

fn main() -> u8 {
  options = cli.read<Options>("reround") catch e { return cli.report(e) }
  (outcome, text) = trace_input(read_chain(options), options.input) catch e {
    return io.report(2, "reround: {system.unquoted_line(e.message)}")
  }

  io.with_stdout(add => add(text)) catch e { return io.report(4, "reround: output was lost: {e}") }
  outcome.exit_code
}
