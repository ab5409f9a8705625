// The command: reads a question about a chain, prints the answer and exits with its verdict.
import cli
import io
import system
import ./answer
import ./command_line { Options }
import ./survey { Verdict }

table exit_code(verdict: Verdict) -> u8 {
  :safe      => 0
  :differs   => 1
  :undecided => 3
}

fn run(options: Options) -> (Verdict, Text) {
  chain = command_line.read_chain(options)
  match command_line.read_inputs(options) {
    :range(range) => answer.decide_range(chain, range, options)
    :one(input, typed) => answer.trace_input(chain, input, typed, options)
  }
}

fn main() -> u8 {
  options = command_line.read_options() catch e { return cli.report(e) }
  (verdict, text) = run(options) catch e {
    return io.report(2, "reround: {system.unquoted_line(e.message())}")
  }

  io.with_stdout(add => add(text)) catch e { return io.report(4, "reround: output was lost: {e}") }
  exit_code(verdict)
}
