// Ranges that end at fractions, and other spellings of the same number.
import server/scenarios { CommandResult, run_command }
import ../main { with_tool }

test "a range can end at fractions" with scenarios {
  with_tool(() => {
    expect run_command("--range 0..32767/32768 --from fixed=15,15 --examples 1 half fixed=15,15")
      == CommandResult {
        exit_code: 1,
        stdout: """
          DIFFERS: some inputs aren't rounded as they would be in one step.
            chain   binary16 fixed=15,15
            inputs  fixed=15,15 values in [0, 0.999969482421875]

          Where:
            safe         [0, 0.0625]  by exact widening, boundary checks
            some differ  [0.062530517578125, 0.999969482421875]

          Example 1:
            input           0.999755859375
            -> binary16     1
            -> fixed=15,15  infinity
            rounded once    0.999755859375

          Safer chains, each one safe over the whole range:
            binary32 fixed=15,15         a wider standard format
            bits=15 fixed=15,15          more digits
            fixed=17,17:odd fixed=15,15  two spare digits, rounded to odd

          """,
      }

    expect run_command("--range -1/8..0.003 double:odd float") == CommandResult {
      stdout: """
        SAFE: every input is rounded as it would be in one step.
          chain   binary64:odd binary32
          inputs  real numbers in [-0.125, 0.003]

        Where:
          safe  [-0.125, 0.003]  by spare bits to odd, boundary checks

        """,
    }

    expect run_command(
      "--range 0/7..18446744073709551615/18446744073709551616 --within 1 x87 double"
    )
      == CommandResult {
        stdout: """
          SAFE: every input is within 1 ulp of rounding once.
            chain   x87 binary64
            inputs  real numbers in [0, 0x1.fffffffffffffffep-1]

          Where:
            safe  [0, 0x1.fffffffffffffffep-1]

          """,
      }
  })
}

test "a fraction whose digits have no end is taken exactly, and shown in lowest terms"
    with scenarios {
  with_tool(() => {
    expect run_command("--input -400000/6 float half") == CommandResult {
      stdout: """
        The same as rounding once.
          input         -200000/3 (about -66666.666666666667)
          -> binary32   -66666.6640625
          -> binary16   -infinity
          rounded once  -infinity

        Too large for binary16, even when rounded once:
          [-200000/3]

        """,
    }

    expect run_command("--range 22/150..1/6 -n 1 field=3,2 field=2,1").stdout.starts_with("""
      DIFFERS: some inputs aren't rounded as they would be in one step.
        chain   field=3,2 field=2,1
        inputs  real numbers in [11/75, 1/6]

      Where:
        all differ  [11/75, 0.15)
        safe        [0.15, 1/6]  by error bounds

      Example 1:
        input         0.149

      """)

    expect run_command("--range 1/3..2/3 --from field=3,2 double field=3,2").stdout
      .contains("field=3,2 values in [1/3, 2/3]\n\nWhere:\n  safe  [0.34, 0.66]")

    // These are a third of 1e-30 from the tie at 0.145, on either side.
    (nines, zeros) = ("9".repeat(27), "0".repeat(26))
    expect run_command("-i 434{nines}/3000{zeros}0 field=3,2 field=2,1").exit_code == 0
    expect run_command("-i 435{zeros}1/3000{zeros}0 field=3,2 field=2,1").exit_code == 1
  })
}

test "a fraction gets the report of the same number in decimal or hexadecimal" with scenarios {
  with_tool(() => {
    rest = each(
      "field=3,2 field=2,1",
      "--worst --within 1 bits=4:up fixed=7,7",
      "--all -f fixed=9,9 digits=2 bits=3",
    )
    report = run_command("-r -6/16..3069/3072 {rest}")
    expect report.exit_code == 1
    for range in [
      "-3/8..1023/1024", "-0.375..0.9990234375", "-0x.6..0x1.ff8p-1", "-3750e-4..1023/1024",
    ] {
      expect run_command("-r {range} {rest}") == report
    }
  })
}

test "trailing zeros don't change a report" with scenarios {
  with_tool(() => {
    expect run_command("--range 0.050..1 field=6,1:down field=10,2:away") == CommandResult {
      exit_code: 1,
      stdout: """
        DIFFERS: some inputs aren't rounded as they would be in one step.
          chain   field=6,1:down field=10,2:away
          inputs  real numbers in [0.05, 1]

        Where:
          some differ  [0.05, 1]

        Example 1:
          input               0.09
          -> field=6,1:down   0
          -> field=10,2:away  0
          rounded once        0.09

        Example 2:
          input               0.05
          -> field=6,1:down   0
          -> field=10,2:away  0
          rounded once        0.05

        Example 3:
          input               0.41
          -> field=6,1:down   0.4
          -> field=10,2:away  0.4
          rounded once        0.41

        Safer chains, each one safe over the whole range:
          field=12,4:odd field=10,2:away  two spare digits, rounded to odd

        """,
    }

    expect run_command("--range 0x1.8000000000000p-5..1 --examples 1 field=6,1 fixed=7,7:down")
      == CommandResult {
        exit_code: 1,
        stdout: """
          DIFFERS: some inputs aren't rounded as they would be in one step.
            chain   field=6,1 fixed=7,7:down
            inputs  real numbers in [0.046875, 1]

          Where:
            some differ  [0.046875, 0.9921875)
            safe         [0.9921875, 1]  by boundary checks

          Too large for fixed=7,7:down, even when rounded once:
            [1]

          Example 1:
            input              0.09
            -> field=6,1       0.1
            -> fixed=7,7:down  0.09375
            rounded once       0.0859375

          Safer chains, each one safe over the whole range:
            fixed=9,9:odd fixed=7,7:down  two spare digits, rounded to odd

          """,
      }

    long = "1.{"0".repeat(4200)}1"
    expect run_command("-r 1..{long}000 double float:away")
      == run_command("-r 1..{long} double float:away")
  })
}
