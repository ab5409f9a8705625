// The work that everyday inputs get to themselves.
import random { Rng }
import server/scenarios { CommandResult, run_command }
import ../cut { Cut, Span }
import ../main { with_tool }
import ../typed

// Whether any of the report's undecided rows reaches into the range.
fn leaves_undecided(report: Str, range: Span) -> Bool {
  for line in report.lines() {
    row = line.strip_prefix("  undecided")?.trim() else continue
    (low, high) = row[1..row.size - 1].cut_text(", ")
    start = Cut { value: typed.number(low), is_after: row.starts_with("(") }
    end = Cut { value: typed.number(high else low), is_after: row.ends_with("]") }
    if Span { start, end }.overlaps(range) { return true }
  }

  false
}

fn one_of(words: Str, edit rng: Rng) -> Text {
  choices = words.words().list()
  choices[rng.below(choices.size)]
}

test "tiny and negative inputs don't take the work that everyday ones need" with scenarios {
  with_tool(() => {
    expect run_command("--range -1e6..1e6 --work 4000 x87 digits=15").stdout.contains("""
        undecided    [0, 1e-40)
        safe         [1e-40, 0x1.16c26277757b4dddp-133]  by boundary checks
        some differ  (0x1.16c26277757b4dddp-133, 0x1.e847ffffffffffffp19)
        safe         [0x1.e847ffffffffffffp19, 1000000]  by boundary checks

      """)
  })
}

test "the everyday inputs of each sign are decided, and only tiny ones are left" with scenarios {
  with_tool(() => {
    expect run_command("--range -1e6..1e6 --work 4000 --examples 0 x87 digits=15")
      == CommandResult {
        exit_code: 1,
        stdout: """
          DIFFERS: some inputs aren't rounded as they would be in one step.
            chain   x87 digits=15
            inputs  real numbers in [-1000000, 1000000]

          Where:
            safe         [-1000000, -0x1.e847ffffffffffffp19]  by boundary checks
            some differ  (-0x1.e847ffffffffffffp19, -0x1.16c26277757b4dddp-133)
            safe         [-0x1.16c26277757b4dddp-133, -1e-40]  by boundary checks
            undecided    (-1e-40, -1.000000000000025e-4927)
            some differ  [-1.000000000000025e-4927, -3.645199531882475e-4951]
            safe         (-3.645199531882475e-4951, -3.645199531882465e-4951)  by boundary checks
            all differ   [-3.645199531882465e-4951, -5e-6158)
            safe         [-5e-6158, 0)  by boundary checks
            undecided    [0, 1e-40)
            safe         [1e-40, 0x1.16c26277757b4dddp-133]  by boundary checks
            some differ  (0x1.16c26277757b4dddp-133, 0x1.e847ffffffffffffp19)
            safe         [0x1.e847ffffffffffffp19, 1000000]  by boundary checks
            To decide more, raise --work or narrow the range.

          Safer chains, each one safe over the whole range:
            None was found.
            The work limit left some others undecided.

          """,
      }
  })
}

test "a report that the work limit doesn't cut short has no seam at 1e-40" with scenarios {
  with_tool(() => {
    expect run_command("--range -1e6..1e6 --examples 0 quad decimal64") == CommandResult {
      exit_code: 1,
      stdout: """
        DIFFERS: some inputs aren't rounded as they would be in one step.
          chain   binary128 decimal64
          inputs  real numbers in [-1000000, 1000000]

        Where:
          safe         [-1000000, -0x1.e847ffffffffffffffffffffffff8p19]  by boundary checks
          some differ  (-0x1.e847ffffffffffffffffffffffff8p19, -2.5e-398)
          safe         [-2.5e-398, -1.5e-398]  by boundary checks
          all differ   (-1.5e-398, -0x1.5f8c77623f609c3a760c87fd8abc8p-1322)
          safe         [-0x1.5f8c77623f609c3a760c87fd8abc8p-1322, -5e-399)  by boundary checks
          all differ   [-5e-399, -0x1.d4bb49d85480d04df2bb5ffcb8fb8p-1324]
          safe         (-0x1.d4bb49d85480d04df2bb5ffcb8fb8p-1324, 0x1.d4bb49d85480d04df2bb5ffcb8fb8p-1324)  by boundary checks
          all differ   [0x1.d4bb49d85480d04df2bb5ffcb8fb8p-1324, 5e-399]
          safe         (5e-399, 0x1.5f8c77623f609c3a760c87fd8abc8p-1322]  by boundary checks
          all differ   (0x1.5f8c77623f609c3a760c87fd8abc8p-1322, 1.5e-398)
          safe         [1.5e-398, 2.5e-398]  by boundary checks
          some differ  (2.5e-398, 0x1.e847ffffffffffffffffffffffff8p19)
          safe         [0x1.e847ffffffffffffffffffffffff8p19, 1000000]  by boundary checks

        Safer chains, each one safe over the whole range:
          digits=18:odd decimal64  two spare digits, rounded to odd

        """,
    }
  })
}

test "everyday inputs that are decided alone with half the work are decided in any range" (
  seed: u32,
) with scenarios {
  var rng = random.new(seed)
  formats = "float double x87 quad decimal64 decimal128 digits=15 digits=17 bits=30 field=20,9"
  modes = "even even odd zero up"
  var rest = "--examples 0 {one_of("--within=0 --within=0 --within=1 --all", edit rng)}"
  if rng.chance(0.5) { rest += " --from {one_of(formats, edit rng)}" }
  for _ in 0..rng.between(2, 3) {
    rest += " {one_of(formats, edit rng)}:{one_of(modes, edit rng)}"
  }

  (low, high) = (rng.between(-45, 60), rng.between(-45, 60))
  half = 1 << rng.below(12)
  with_tool(() => {
    report = run_command("-r -1e{low}..1e{high} --work {2 * half} {rest}").stdout
    for (start, end) in [("-1e{min(low, 40)}", "-1e-40"), ("1e-40", "1e{min(high, 40)}")] {
      alone = run_command("-r {start}..{end} --work {half} {rest}")
      if alone.exit_code == 2 or alone.stdout.contains("\n  undecided") { continue }
      expect not leaves_undecided(report, typed.range(start, end))
    }
  })
}

test "a long report's undecided rows aren't joined over everyday inputs" with scenarios {
  set_time_limit(120s)
  with_tool(() => {
    report = run_command("-r -1e4900..1e4900 -n 0 -w 200000 -f digits=13 quad x87").stdout
    expect report.contains("  [0, 9.999999999999e-41]\n")
    expect not leaves_undecided(report, typed.range("1e-40", "1e40"))
    expect not leaves_undecided(report, typed.range("-1e40", "-1e-40"))
  })
}
