// These tests run the real main on a simulated machine.
import server/scenarios { CommandResult, run_command }

fn with_tool(scene: fn()) { scenarios.run(main, autostart: false, scene) }

fn refused(message: Str) -> CommandResult {
  CommandResult { exit_code: 2, stderr: "reround: {message}\n" }
}

test "one input is followed through the chain" with scenarios {
  with_tool(() => {
    expect run_command("--input 7.038531e-26 double float") == CommandResult {
      exit_code: 1,
      stdout: """
        DIFFERS from rounding once.
          input         7.038531e-26
          -> binary64   0x1.5c87fbp-84 (about 7.0385310000000002e-26)
          -> binary32   0x1.5c87fcp-84 (about 7.0385313081487913e-26)
          rounded once  0x1.5c87fap-84 (about 7.0385306918512091e-26)

        """,
    }

    expect run_command("--input -65520 float:down half:down") == CommandResult {
      stdout: """
        The same as rounding once.
          input             -65520
          -> binary32:down  -65520
          -> binary16:down  -infinity
          rounded once      -infinity

        """,
    }
  })
}

test "a bad command line is refused, with its reason" with scenarios {
  with_tool(() => {
    expect run_command("-i 1 double flaot") == refused("flaot: no such format (--help lists them)")
    expect run_command("-i 1 -f bits=0 double float")
      == refused("--from bits=0: the precision has to be from 1 to 4096")
    expect run_command("-i 0.1 -f double float half")
      == refused("0.1 isn't a value of the --from format")
    expect run_command("-i one double float").stderr.starts_with("reround: 'one' isn't a number")
    expect run_command("-i 1 float").stderr.contains("a chain needs at least two formats")
  })
}
