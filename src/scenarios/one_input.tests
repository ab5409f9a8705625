// --input, which follows one number through the chain.
import server/scenarios { CommandResult, run_command }
import ../main { misled_trace, with_tool }

test "one input is followed through the chain" with scenarios {
  with_tool(() => {
    expect run_command("--input 7.038531e-26 double float") == CommandResult {
      exit_code: 1,
      stdout: """
        DIFFERS from rounding once.
        {misled_trace}

        """,
    }

    expect run_command("--input -65520 float:down half:down") == CommandResult {
      stdout: """
        The same as rounding once.
          input             -65520
          -> binary32:down  -65520
          -> binary16:down  -infinity
          rounded once      -infinity

        Too large for binary16:down, even when rounded once:
          [-65520]

        """,
    }
  })
}

test "an input can be a fraction" with scenarios {
  with_tool(() => {
    expect run_command("--input 4113/4096 half bfloat16") == CommandResult {
      exit_code: 1,
      stdout: """
        DIFFERS from rounding once.
          input         1.004150390625
          -> binary16   1.00390625
          -> bfloat16   1
          rounded once  1.0078125

        """,
    }

    expect run_command("--input -147/60 --worst field=2,1:half-away field=1,0:half-away")
      == CommandResult {
        exit_code: 1,
        stdout: """
          DIFFERS from rounding once.
            input                   -2.45
            -> field=2,1:half-away  -2.5
            -> field=1,0:half-away  -3
            rounded once            -2
            off by                  1 ulp

          """,
      }
  })
}

test "a fraction whose digits have no end gets a hint and a distance" with scenarios {
  with_tool(() => {
    expect run_command("--input -2/6 --within 1 field=3,2 float") == CommandResult {
      exit_code: 1,
      stdout: """
        DIFFERS from rounding once by more than 1 ulp.
          input         -1/3 (about -0.33333333333333333)
          -> field=3,2  -0.33
          -> binary32   -0.3300000131130218505859375
          rounded once  -0.3333333432674407958984375
          off by        111848 ulp

        """,
    }
  })
}
