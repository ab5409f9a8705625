// The verdict on a range, and the rows that say where it's safe.
import server/scenarios { CommandResult, run_command }
import ../main { with_tool }

test "a range is mapped, with each tie on its own side" with scenarios {
  with_tool(() => {
    result = run_command("--range -0.05..0.16 field=3,2 field=2,1")
    expect result.exit_code == 1
    expect result.stdout.starts_with("""
      DIFFERS: some inputs aren't rounded as they would be in one step.
        chain   field=3,2 field=2,1
        inputs  real numbers in [-0.05, 0.16]

      Where:
        safe        [-0.05, 0.05]  by boundary checks
        all differ  (0.05, 0.055)
        safe        [0.055, 0.145]  by error bounds
        all differ  (0.145, 0.15)
        safe        [0.15, 0.16]  by error bounds

      """)
  })
}

test "a safe chain gets one row, and no examples or advice" with scenarios {
  with_tool(() => {
    expect run_command("--range -1..1e39 double:odd float") == CommandResult {
      stdout: """
        SAFE: every input is rounded as it would be in one step.
          chain   binary64:odd binary32
          inputs  real numbers in [-1, 1e39]

        Where:
          safe  [-1, 1e39]  by spare bits to odd, boundary checks

        Too large for binary32, even when rounded once:
          [0x1.ffffffp127, 1e39]

        """,
    }
  })
}

test "what the work limit leaves is undecided, and the chain isn't called safe" with scenarios {
  with_tool(() => {
    expect run_command("--range 1..4 --from half float e5m2").exit_code == 0
    expect run_command("--range 1..4 --from half float e5m2 --work 1") == CommandResult {
      exit_code: 3,
      stdout: """
        UNDECIDED: no mismatch was found, but the work limit left some inputs unchecked.
          chain   binary32 e5m2
          inputs  binary16 values in [1, 4]

        Where:
          safe       [1, 1.9990234375]  by exact widening, boundary checks
          undecided  [2, 4]
          To decide more, raise --work or narrow the range.

        """,
    }
  })
}

test "the known safe widths settle a whole format in a few steps for each power of two"
    with scenarios {
  with_tool(() => {
    (chain, reason) = each(
      ("double:odd float", "spare bits to odd"),
      ("double:zero float:zero", "one-way rounding"),
      ("--from float digits=9 double float", "round-trip width"),
      ("--from half float bf16", "exact widening"),
    )
    result = run_command("--range 0..1e39 --work 1000 {chain}")
    expect result.exit_code == 0 and result.stdout.contains(reason)
  })
}

test "the one 7-digit number near 7e-26 that a double misleads is found among millions"
    with scenarios {
  with_tool(() => {
    result = run_command("--from digits=7 --range 1e-26..1e-25 --work 50 double float")
    expect result.exit_code == 1
    expect result.stdout.contains("""
      Where:
        safe        [1e-26, 7.03853e-26]  by error bounds, boundary checks
        all differ  [7.038531e-26]
        safe        [7.038532e-26, 1e-25]  by error bounds, boundary checks

      """)
  })
}

test "only --all lists every run of a crowded region" with scenarios {
  with_tool(() => {
    expect run_command("--range 1..1000 half bf16").stdout.contains("""
      Where:
        safe         [1, 1.00390625]  by boundary checks
        some differ  (1.00390625, 1000]

      """)
    expect run_command("--range 1..2 half bf16 --all").stdout.count("all differ") == 128
  })
}

test "with --all, each run has its own row, and so does each gap" with scenarios {
  with_tool(() => {
    expect run_command("--range 1..1.03 --all --examples 0 half bf16") == CommandResult {
      exit_code: 1,
      stdout: """
        DIFFERS: some inputs aren't rounded as they would be in one step.
          chain   binary16 bfloat16
          inputs  real numbers in [1, 1.03]

        Where:
          safe        [1, 1.00390625]  by boundary checks
          all differ  (1.00390625, 1.00439453125]
          safe        (1.00439453125, 1.01123046875)  by error bounds
          all differ  [1.01123046875, 1.01171875)
          safe        [1.01171875, 1.01953125]  by error bounds
          all differ  (1.01953125, 1.02001953125]
          safe        (1.02001953125, 1.02685546875)  by error bounds
          all differ  [1.02685546875, 1.02734375)
          safe        [1.02734375, 1.03]  by error bounds

        Safer chains, each one safe over the whole range:
          binary16:odd bfloat16  another rounding mode
          bits=10:odd bfloat16   two spare digits, rounded to odd

        """,
    }
  })
}

test "a region whose suspects are all innocent is settled after one period" with scenarios {
  with_tool(() => {
    result =
      run_command("-r 10..100 --work 20000 --from double digits=27:odd quad:odd digits=27:odd")
    expect result.exit_code == 0 and result.stdout.contains("one full period")
  })
}

test "a hard region doesn't keep the work from those behind it" with scenarios {
  with_tool(() => {
    // Every input from 1000 up is a suspect, and hardly any differ, until the first stage
    // overflows.
    result =
      run_command("-r 1000..1e5 -w 2000 -f double digits=16,0,3:up bits=114:down decimal64:down")
    expect result.exit_code == 1
    expect result.stdout.contains("undecided   [")
    expect result.stdout.lines().last_where(line => line.ends_with(", 100000]")) is some(line)
      and line.contains("all differ")
  })
}
