// --within, and the distances that a report shows.
import server/scenarios { CommandResult, run_command }
import ../main { with_tool }

test "with a tolerance, only the inputs that are further off differ" with scenarios {
  with_tool(() => {
    expect run_command("--range 0..262144.2 --from field=10,2 --within 1 double float field=10,2")
      == CommandResult {
        exit_code: 1,
        stdout: """
          DIFFERS: some inputs are more than 1 ulp from rounding once.
            chain   binary64 binary32 field=10,2
            inputs  field=10,2 values in [0, 262144.2]

          Where:
            safe        [0, 262144.13]
            all differ  [262144.14]
            safe        [262144.15, 262144.2]

          Example 1:
            input          262144.14
            -> binary64    0x1.000008f5c28f6p18 (about 262144.14000000001)
            -> binary32    262144.125
            -> field=10,2  262144.12
            rounded once   262144.14
            off by         2 ulp

          Safer chains, each one within 1 ulp over the whole range:
            binary64 field=10,2           one stage fewer
            binary64 binary64 field=10,2  a wider standard format
            binary64 bits=25 field=10,2   more digits
            field=12,4:odd field=10,2     two spare digits, rounded to odd

          """,
      }
  })
}

test "no tolerance accepts an infinity that rounding once doesn't give" with scenarios {
  with_tool(() => {
    expect run_command("--input 65519.999 --within 1000000 float half") == CommandResult {
      exit_code: 1,
      stdout: """
        DIFFERS from rounding once by more than 1000000 ulp.
          input         65519.999
          -> binary32   65520
          -> binary16   infinity
          rounded once  65504
          off by        infinity

        """,
    }
  })
}

test "a tolerance can be of any size, and a distance is printed in full" with scenarios {
  with_tool(() => {
    expect run_command(
      "--input -0.0004 --within 85006406633388151740630809274518765725 field=9,3 quad"
    )
      == CommandResult {
        stdout: """
          Within 85006406633388151740630809274518765725 ulp of rounding once.
            input         -0.0004
            -> field=9,3  0
            -> binary128  0
            rounded once  -0x1.a36e2eb1c432ca57a786c226809dp-12 (about -0.0004)
            off by        85006406633388151740630809274518765725 ulp

          """,
      }

    expect run_command(
      "-i -0.0004 --within 85006406633388151740630809274518765724 field=9,3 quad"
    ).exit_code == 1
    expect run_command("-r 0..65519 --within {"9".repeat(6000)} bf16:zero half").exit_code == 0
  })
}

test "a tolerance's leading zeros are dropped, and 0 changes nothing" with scenarios {
  with_tool(() => {
    expect run_command("-i 1 --within 007 double float").stdout.starts_with("Within 7 ulp of")
    for command in ["-r 0..1e39 -f digits=7 double float", "-i 7.038531e-26 double float"] {
      expect run_command("{command} --within 00") == run_command(command)
    }
  })
}

test "wide ranges are within a small tolerance, in a few steps for each power of two"
    with scenarios {
  with_tool(() => {
    command = each(
      "--range 0..1e6 --from field=10,2 --within 3 double float field=10,2",
      "--range 0..1e300 --within 1 x87 double",
    )
    expect run_command("{command} --work 10000").exit_code == 0
  })
}
