// --worst, and what it does to the rest of a report.
import server/scenarios { CommandResult, run_command }
import ../main { misled_trace, with_tool }

// The lines of a report's worst case.
fn worst_block(report: Str) -> Text {
  (_, some(rest)) = report.cut_text("\nWorst case:\n") else panic("there's a worst case")
  rest.cut_text("\n\n").0.trim_end()
}

test "the worst case is shown beside a chain that's within the tolerance" with scenarios {
  with_tool(() => {
    expect run_command(
      "--range 0..537000000 --from field=12,2 --within 3200 --worst double float field=12,2"
    )
      == CommandResult {
        stdout: """
          SAFE: every input is within 3200 ulp of rounding once.
            chain   binary64 binary32 field=12,2
            inputs  field=12,2 values in [0, 537000000]

          Where:
            safe  [0, 537000000]

          Worst case:
            input          536900000
            -> binary64    536900000
            -> binary32    536899968
            -> field=12,2  536899968
            rounded once   536900000
            off by         3200 ulp

          """,
      }
  })
}

test "the worst case comes between the inputs that are too large and the examples" with scenarios {
  with_tool(() => {
    expect run_command("--range 0..1e39 --from digits=7 --worst double float") == CommandResult {
      exit_code: 1,
      stdout: """
        DIFFERS: some inputs aren't rounded as they would be in one step.
          chain   binary64 binary32
          inputs  digits=7 values in [0, 1e39]

        Where:
          safe        [0, 7.03853e-26]  by error bounds, boundary checks
          all differ  [7.038531e-26]
          safe        [7.038532e-26, 1e39]  by exact widening, error bounds, boundary checks

        Too large for binary32, even when rounded once:
          [3.402824e38, 1e39]

        Worst case:
        {misled_trace}
          off by        1 ulp

        Example 1:
        {misled_trace}
          off by        1 ulp

        Safer chains, each one safe over the whole range:
          binary64:odd binary32  another rounding mode
          x87 binary32           a wider standard format
          bits=55 binary32       more digits
          bits=26:odd binary32   two spare digits, rounded to odd

        """,
    }
  })
}

test "the worst case is a shortest one, whatever the tolerance and the examples" with scenarios {
  with_tool(() => {
    expect run_command("--range 0..1e38 --within 1 --worst --examples 0 double float")
      == CommandResult {
        stdout: """
          SAFE: every input is within 1 ulp of rounding once.
            chain   binary64 binary32
            inputs  real numbers in [0, 1e38]

          Where:
            safe  [0, 1e38]

          Worst case:
          {misled_trace}
            off by        1 ulp

          """,
      }
  })
}

test "a safe chain has no worst case" with scenarios {
  with_tool(() => {
    expect run_command("--range 0..1e39 --within 0 --worst double:odd float") == CommandResult {
      stdout: """
        SAFE: every input is rounded as it would be in one step.
          chain   binary64:odd binary32
          inputs  real numbers in [0, 1e39]

        Where:
          safe  [0, 1e39]  by spare bits to odd, boundary checks

        Too large for binary32, even when rounded once:
          [0x1.ffffffp127, 1e39]

        Worst case:
          No input is off.

        """,
    }
  })
}

test "the worst case says when the work limit cut it short" with scenarios {
  with_tool(() => {
    expect run_command("--range 0..1000 --within 2 --worst --work 0 double:odd float")
      == CommandResult {
        exit_code: 3,
        stdout: """
          UNDECIDED: no input was found more than 2 ulp off, but the work limit left some inputs unchecked.
            chain   binary64:odd binary32
            inputs  real numbers in [0, 1000]

          Where:
            undecided  [0, 1000]
            To decide more, raise --work or narrow the range.

          Worst case:
            The work limit left worse cases unchecked.

          """,
      }
  })
}

test "nothing is worse than an infinite distance, however little work is left" with scenarios {
  with_tool(() => {
    expect worst_block(run_command("-r 1..1e5 --worst float half").stdout) == """
        input         65519.999
        -> binary32   65520
        -> binary16   infinity
        rounded once  65504
        off by        infinity
      """
    expect worst_block(run_command("-r 65519.999..1e5 --worst -w 1 float half").stdout)
      .ends_with("off by        infinity")
    expect worst_block(run_command("-r 1..1e4 --worst -w 2 float half").stdout)
      .ends_with("off by        1 ulp\n  The work limit left worse cases unchecked.")
  })
}

test "the worst case of a typical chain is settled with work to spare" with scenarios {
  with_tool(() => {
    (command, distance) = each(
      ("--range 0..1e9 --from field=12,2 double float field=12,2", 3200),
      ("--range -1000..1000 field=9,3:half-away double half", 4121),
      ("--range 0.001..1000 --from field=18,6 float double", 268_418_276),
      ("--range 1..1000 --from digits=15 double quad", 576_460_752_208_976_158),
      ("--range 1..2 digits=17 double quad", 836_075_595_226_386_976),
    )
    expect worst_block(run_command("{command} --worst -n 0 --work 20000").stdout)
      .ends_with(" {distance} ulp")
  })
}

test "the worst case changes nothing else in a report, apart from each trace's last row"
    with scenarios {
  with_tool(() => {
    command = each("-r 0..1e9 -f field=12,2 double float field=12,2", "-r 1..1e5 -w 9 float half")
    (plain, with_worst) = (run_command(command), run_command("{command} --worst"))
    rest = with_worst.stdout.replace("\nWorst case:\n{worst_block(with_worst.stdout)}\n", "")
    expect rest.lines().filter(line => not line.starts_with("  off by")) == plain.stdout.lines()
    expect with_worst.exit_code == plain.exit_code
    expect run_command("-i 0.1 --worst double float").stdout
      == run_command("-i 0.1 double float").stdout + "  off by        0 ulp\n"
  })
}

test "a worst case that's past the tolerance makes the verdict DIFFERS, whatever the rows say"
    with scenarios {
  with_tool(() => {
    expect run_command("--range 1..1e38 --within 1 --worst --work 5 double fixed=63,32")
      == CommandResult {
        exit_code: 1,
        stdout: """
          DIFFERS: some inputs are more than 1 ulp from rounding once.
            chain   binary64 fixed=63,32
            inputs  real numbers in [1, 1e38]

          Where:
            safe       [1, 0x1.000000005ffff8p2)
            undecided  [0x1.000000005ffff8p2, 1e38]
            To decide more, raise --work or narrow the range.

          Too large for fixed=63,32, even when rounded once:
            [0x1.fffffffffffffffep30, 1e38]

          Worst case:
            input           2147483647.99999988079071044921875
            -> binary64     2147483648
            -> fixed=63,32  infinity
            rounded once    2147483647.99999988079071044921875
            off by          infinity

          """,
      }

    result = run_command("--range 0..1e38 --within 1 --worst --work 30 double fixed=63,32")
    expect result.exit_code == 1 and result.stdout.starts_with("DIFFERS: some inputs are more than")
  })
}

test "a worst case that's within the tolerance changes no verdict" with scenarios {
  with_tool(() => {
    expect run_command("--range 1..1e38 --within 1 --worst --work 2 double fixed=63,32")
      == CommandResult {
        exit_code: 3,
        stdout: """
          UNDECIDED: no input was found more than 1 ulp off, but the work limit left some inputs unchecked.
            chain   binary64 fixed=63,32
            inputs  real numbers in [1, 1e38]

          Where:
            safe       [1, 2)
            undecided  [2, 1e38]
            To decide more, raise --work or narrow the range.

          Too large for fixed=63,32, even when rounded once:
            [0x1.fffffffffffffffep30, 1e38]

          Worst case:
            input           0x1.00000000800004p0 (about 1.0000000001164154)
            -> binary64     1.000000000116415321826934814453125
            -> fixed=63,32  1
            rounded once    1.00000000023283064365386962890625
            off by          1 ulp
            The work limit left worse cases unchecked.

          """,
      }
  })
}
