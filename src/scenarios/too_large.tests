// The block of inputs that are too large for the last stage.
import server/scenarios { CommandResult, run_command }
import ../main { misled_trace, with_tool }

test "a safe chain warns of the inputs that are too large for its last stage" with scenarios {
  with_tool(() => {
    expect run_command("--range 0..1e6 --from field=10,2 double field=4,2") == CommandResult {
      stdout: """
        SAFE: every input is rounded as it would be in one step.
          chain   binary64 field=4,2
          inputs  field=10,2 values in [0, 1000000]

        Where:
          safe  [0, 1000000]  by round-trip width, boundary checks

        Too large for field=4,2, even when rounded once:
          [100, 1000000]

        """,
    }
  })
}

test "what's too large depends on the sign and the mode, with each tie on its own side"
    with scenarios {
  with_tool(() => {
    expect run_command("--range -1000..1000 field=9,4:odd field=4,2") == CommandResult {
      stdout: """
        SAFE: every input is rounded as it would be in one step.
          chain   field=9,4:odd field=4,2
          inputs  real numbers in [-1000, 1000]

        Where:
          safe  [-1000, 1000]  by spare bits to odd, boundary checks

        Too large for field=4,2, even when rounded once:
          [-1000, -99.995]
          [99.995, 1000]

        """,
    }

    expect run_command("--range -1000..1000 field=9,4:up field=4,2:up") == CommandResult {
      stdout: """
        SAFE: every input is rounded as it would be in one step.
          chain   field=9,4:up field=4,2:up
          inputs  real numbers in [-1000, 1000]

        Where:
          safe  [-1000, 1000]  by one-way rounding, boundary checks

        Too large for field=4,2:up, even when rounded once:
          [-1000, -100]
          (99.99, 1000]

        """,
    }

    expect run_command("--range 0..99.995 field=9,4:odd field=4,2:half-zero") == CommandResult {
      stdout: """
        SAFE: every input is rounded as it would be in one step.
          chain   field=9,4:odd field=4,2:half-zero
          inputs  real numbers in [0, 99.995]

        Where:
          safe  [0, 99.995]  by spare bits to odd, boundary checks

        """,
    }
  })
}

test "inputs that are too large are listed even with no work allowed" with scenarios {
  with_tool(() => {
    expect run_command("--range 0..99.995 --work 0 field=9,4:odd field=4,2") == CommandResult {
      exit_code: 3,
      stdout: """
        UNDECIDED: no mismatch was found, but the work limit left some inputs unchecked.
          chain   field=9,4:odd field=4,2
          inputs  real numbers in [0, 99.995]

        Where:
          undecided  [0, 99.995]
          To decide more, raise --work or narrow the range.

        Too large for field=4,2, even when rounded once:
          [99.995]

        """,
    }
  })
}

test "inputs that are too large come between the rows and the examples" with scenarios {
  with_tool(() => {
    expect run_command("--range 0..1e39 --from digits=7 double float") == CommandResult {
      exit_code: 1,
      stdout: """
        DIFFERS: some inputs aren't rounded as they would be in one step.
          chain   binary64 binary32
          inputs  digits=7 values in [0, 1e39]

        Where:
          safe        [0, 7.03853e-26]  by error bounds, boundary checks
          all differ  [7.038531e-26]
          safe        [7.038532e-26, 1e39]  by exact widening, error bounds, boundary checks

        Too large for binary32, even when rounded once:
          [3.402824e38, 1e39]

        Example 1:
        {misled_trace}

        Safer chains, each one safe over the whole range:
          binary64:odd binary32  another rounding mode
          x87 binary32           a wider standard format
          bits=55 binary32       more digits
          bits=26:odd binary32   two spare digits, rounded to odd

        """,
    }
  })
}

test "one input is too large even if its mode stays at the largest value" with scenarios {
  with_tool(() => {
    expect run_command("--input 1000 double field=4,2:zero") == CommandResult {
      stdout: """
        The same as rounding once.
          input              1000
          -> binary64        1000
          -> field=4,2:zero  99.99
          rounded once       99.99

        Too large for field=4,2:zero, even when rounded once:
          [1000]

        """,
    }
  })
}

test "only the last stage makes an input too large, and --all lists the same ones" with scenarios {
  with_tool(() => {
    expect not run_command(each("-r 0..1e6 half float", "-i 1e6 half float")).stdout.contains("Too")
    expect not run_command("-i 99.994 field=5,3:up field=4,2").stdout.contains("Too large")
    expect run_command("-r -1e6..1e6 -f half --all float field=4,2:odd").stdout.ends_with("""

      Too large for field=4,2:odd, even when rounded once:
        [-65504, -100]
        [100, 65504]

      """)
  })
}

test "a tolerance leaves the inputs that are too large as they are" with scenarios {
  with_tool(() => {
    expect run_command("-r 1..1e5 --within 5 -n 0 float half").stdout.contains("""
      Where:
        safe        [1, 65519.998046875)
        all differ  [65519.998046875, 65520)
        safe        [65520, 100000]

      Too large for binary16, even when rounded once:
        [65520, 100000]

      """)
  })
}
