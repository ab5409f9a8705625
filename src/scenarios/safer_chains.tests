// The safer chains that are offered.
import server/scenarios { run_command }
import ../main { with_tool }

test "the advice finds the 9 digits that a float needs, and the 17 for a double" with scenarios {
  with_tool(() => {
    expect run_command("-r 1..1e6 -f float digits=6 float").stdout.contains("digits=9 binary32  ")
    expect run_command("-r 1..1e6 -f double digits=15 double").stdout
      .contains("digits=17 binary64  ")
    expect not run_command("-r 1..1e6 -f double digits=17 double").stdout.contains("Safer")
  })
}

test "a field that's too short is widened to hold the range, on either side of zero"
    with scenarios {
  with_tool(() => {
    range = each("-5000..1", "-1..5000")
    expect run_command("-r {range} -f field=6,2 field=4,2 double").stdout
      .contains("  field=7,2 binary64  ")
  })
}

test "a format that couldn't be typed isn't offered" with scenarios {
  with_tool(() => {
    expect run_command("-r 1..2 -n 1 float bits=4096").stdout
      .ends_with("range:\n  None was found.\n")
    expect run_command("-r 1..2 float bits=30,-20000,9").stdout.contains("  bits=32,-20000,9:odd ")
  })
}

test "a safer chain that the work limit leaves undecided isn't offered, and the report says so"
    with scenarios {
  with_tool(() => {
    command = "-r 1..1e6 -f float digits=6 float"
    expect run_command("{command} --work 4").stdout
      .ends_with("range:\n  None was found.\n  The work limit left some others undecided.\n")
    expect not run_command(command).stdout.contains("work limit")
  })
}

test "a chain that ends in a field gets advice, however far the range runs past it" with scenarios {
  with_tool(() => {
    top = each("1e308", "1e4932")
    expect run_command("-r 0..{top} double field=10,2").stdout
      .contains("  field=12,4:odd field=10,2  two spare digits")
  })
}

test "a stage that only overflows is said to need exponents, and not digits" with scenarios {
  with_tool(() => {
    expect run_command("-r 0..1e10 -f bf16 half float").stdout
      .contains("  bits=11 binary32      a wider range of exponents\n")
  })
}
