# Reviews

## 2027-01-09, of f42af86

I found one bug. I saw no wrong verdict, row, example or distance, and no panic.

### Bug: a fraction's report can differ from that of the same number typed with a trailing zero

    reround --range 1/20..1  field=6,1:down field=10,2:away
    reround --range 0.050..1 field=6,1:down field=10,2:away

**The right answer** is one report for both. The ticket says "The report goes by the value, and not by
how I typed it", and makes that a "must hold" rule (NOTES.md, rule 12). The work limit isn't reached:
`--work 1000000000000` changes nothing. NOTES.md's one exception takes over 4,096 digits, and isn't this.

**What it did:** both exit with 1, and each report is true, but their rows and examples differ.

| | `1/20..1` | `0.050..1` |
|-|-|-|
| Rows | `some differ [0.05, 1]` | `all differ [0.05, 0.1)`, `safe [0.1]`, `some differ (0.1, 1]` |
| Example 3 | 0.41 | 0.51 |

These also get different rows:

| A fraction | The same range | Chain |
|-|-|-|
| `1/2000..1000` | `0.00050..1000` | `field=9,3 double` |
| `1/200..100` | `0.0050..100` | `field=4,2:down half` |
| `3/64..1` | `0x1.8000000000000p-5..1` | `field=6,1 fixed=7,7:down` |

It showed in 17 of 84,000 ranges with round ends, none of the 17 with `--from`. `0.05` and `0.050`
disagree with each other too, so a cure will change some report that has no fraction in it, which the
ticket's other "must hold" rule forbids. The owner may want to say which gives way.

### Known gaps, for the owner to decide

- **The headline can deny what the worst case shows.** `--range 0..1e38 --within 1 --worst --work 30
  double fixed=63,32` says "no input was found more than 1 ulp off" and exits with 3, and then traces an
  input that's off by infinity. NOTES.md says that `--worst` changes no verdict. I saw it only with a very
  low `--work`. Should such a report say DIFFERS?
- **The worst case can be long, with no warning.** `--range 1e-30..1e30 --within 10 --worst --work 1000
  double x87` shows 0x1.4484bfeebc2a07ffp-100, and the default work shows 5e22, which is as far off.
  README.md says that this can happen. Should it be warned of, as it is for examples?
- **`fixed=15,15` isn't quite a 16-bit sample,** though README.md uses it as one. It has a sign and 15
  bits, so it lacks the sample -32768/32768. `--range -1..32767/32768 --from fixed=15,15` never checks -1,
  and `--input -32767/32768 half fixed=15,15` ends at -infinity, where a real sample would hold -1.
  Is a two's complement format wanted?
- **A very long hexadecimal end isn't counted by the work limit.** `--range 1..0x1.001 --all digits=30
  digits=20` took 19 s, and 197 s with 130,000 zeros and a 1 added to that end. Nobody is likely to type it.
- **An example can be too small to replay.** `--range 0..1e-200000 half:away float` lists 1e-200002, whose
  exponent `--input` refuses.
- **The spelling exception in NOTES.md is still there.** With 4,200 zeros, `--range 1..1.00…01 double
  float:away` lists one example, as its fraction does, and three with `000` added.

### What I tried

- 11,300 random chains of small formats, with fractions for ends, against a new brute-force model. It
  checked verdicts, rows, `--all`, `--within`, that examples are distinct, that Example 1 and the worst case
  are shortest, and that the work limit isn't blamed without cause. All agreed. About one report in nine
  listed fewer examples than were asked for and exist, which "the most examples to show" allows.
- 84,000 ranges, each typed as fractions, in decimal with and without trailing zeros, and in hexadecimal
  where that's exact. That found the bug.
- 12,000 random commands with everyday formats at the default work. The slowest took 25 s, 51 had an
  undecided row, and none had the verdict UNDECIDED. test/oracle.py also passed with a new seed.
- About 70 odd or malformed numbers and ranges, fractions of 130,000 digits, chains of 100 stages, the
  largest `--work` and `--examples`, and a closed or full output.
