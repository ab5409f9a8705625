// The examples, and the warning that shorter ones may have been missed.
import server/scenarios { CommandResult, run_command }
import ../main { misled_trace, with_tool }

// The input of each example in a report.
fn example_inputs(report: Str) -> List<Text> {
  report.lines()
    .filter(line => line.starts_with("  input "))
    .map(line => { Text(line.words().get(1) else panic("an input is shown")) })
}

fn warns_of_shorter(arguments: Str) -> Bool {
  run_command(arguments).stdout
    .contains("\n\nThe work limit left shorter examples unchecked.\n\nSafer")
}

test "the shortest real number that a double misleads is the first example" with scenarios {
  with_tool(() => {
    expect run_command("--range 0..1e39 --examples 1 double float").stdout.contains("""

      Example 1:
      {misled_trace}

      """)
    expect not run_command("--range 1..2 --examples 0 double float").stdout.contains("Example")
  })
}

test "examples are listed by their real digits when the work limit cuts their search short"
    with scenarios {
  with_tool(() => {
    expect example_inputs(run_command("--range 0..1e308 --work 3 x87 double").stdout) == [
      "2.470328229206232721e-324",
      "2.4703282292062327209e-324",
      "2.47032822920623272088285e-324",
    ]
  })
}

test "the first example is a shortest one at the farthest exponents, and past 4,096 digits"
    with scenarios {
  with_tool(() => {
    (arguments, shortest) = each(
      ("-r 1.15e-200000..1.25e-200000 digits=9 float:up", "1.2e-200000"),
      ("-r 9.5e199999..1e200000 half float:zero", "1e200000"),
      ("-r 1..2 digits=4096 digits=4096:up", "1.{"0".repeat(4095)}1"),
    )
    expect example_inputs(run_command(arguments).stdout)[0] == shortest
  })
}

test "a range that's one endless fraction has it as its example and its worst case" with scenarios {
  with_tool(() => {
    expect run_command("--range 22/150..11/75 --worst field=3,2 field=2,1") == CommandResult {
      exit_code: 1,
      stdout: """
        DIFFERS: some inputs aren't rounded as they would be in one step.
          chain   field=3,2 field=2,1
          inputs  real numbers in [11/75]

        Where:
          all differ  [11/75]

        Worst case:
          input         11/75 (about 0.14666666666666667)
          -> field=3,2  0.15
          -> field=2,1  0.2
          rounded once  0.1
          off by        1 ulp

        Example 1:
          input         11/75 (about 0.14666666666666667)
          -> field=3,2  0.15
          -> field=2,1  0.2
          rounded once  0.1
          off by        1 ulp

        Safer chains, each one safe over the whole range:
          field=3,2:zero field=2,1  another rounding mode
          decimal32 field=2,1       a wider standard format
          field=4,3 field=2,1       more digits
          field=4,3:odd field=2,1   two spare digits, rounded to odd

        """,
    }
  })
}

test "of two equally short examples, the one that's nearer to 1 in size is first" with scenarios {
  with_tool(() => {
    expect run_command(
      "--range -2.6..-2.3 --from field=4,3 --examples 2 field=3,2:down field=2,1:up field=1,0"
    )
      == CommandResult {
        exit_code: 1,
        stdout: """
          DIFFERS: some inputs aren't rounded as they would be in one step.
            chain   field=3,2:down field=2,1:up field=1,0
            inputs  field=4,3 values in [-2.6, -2.3]

          Where:
            safe        [-2.6, -2.591]  by error bounds
            all differ  [-2.59, -2.501]
            safe        [-2.5, -2.3]  by boundary checks

          Example 1:
            input              -2.51
            -> field=3,2:down  -2.51
            -> field=2,1:up    -2.5
            -> field=1,0       -2
            rounded once       -3

          Example 2:
            input              -2.59
            -> field=3,2:down  -2.59
            -> field=2,1:up    -2.5
            -> field=1,0       -2
            rounded once       -3

          Safer chains, each one safe over the whole range:
            field=3,2:down field=2,1:away field=1,0  another rounding mode
            field=3,2:away field=2,1:away field=1,0  another rounding mode
            field=3,2:down field=1,0                 one stage fewer
            field=3,2:down decimal32:up field=1,0    a wider standard format
            field=3,2:down field=3,2:up field=1,0    more digits
            field=3,2:odd field=1,0                  two spare digits, rounded to odd

          """,
      }
  })
}

test "a shorter example may lie in an undecided row, and the report says so" with scenarios {
  with_tool(() => {
    expect run_command("--range 7e-26..1 --from digits=7 --work 2 double float") == CommandResult {
      exit_code: 1,
      stdout: """
        DIFFERS: some inputs aren't rounded as they would be in one step.
          chain   binary64 binary32
          inputs  digits=7 values in [7e-26, 1]

        Where:
          safe        [7e-26, 7.03853e-26]  by error bounds, boundary checks
          all differ  [7.038531e-26]
          undecided   [7.038532e-26, 1]
          To decide more, raise --work or narrow the range.

        Example 1:
        {misled_trace}

        The work limit left shorter examples unchecked.

        Safer chains, each one safe over the whole range:
          None was found.
          The work limit left some others undecided.

        """,
    }
  })
}

test "the report says when more work could find a shorter example" with scenarios {
  with_tool(() => {
    expect warns_of_shorter("--range 0..1 --work 1000 double float")
    expect warns_of_shorter("-r 7.038531e-26..7.03854e-26 -w 1 -f digits=7 double float")
    expect not warns_of_shorter("--range 0..1 double float")
    expect not warns_of_shorter("--range 0..1 --work 1000 --examples 0 double float")
  })
}

test "the work limit isn't blamed if nothing that it left could be shorter" with scenarios {
  with_tool(() => {
    // The first example has one digit, or else the undecided inputs are all as long as it is.
    arguments = each(
      "-r 0.1..100 -w 1 -f digits=7 half double",
      "-r 7.038531e-26..7.038539e-26 -w 1 -f digits=7 double float",
    )
    report = run_command(arguments).stdout
    expect report.contains("  undecided ") and report.contains("Example 1")
    expect not warns_of_shorter(arguments)
  })
}
