# Reviews

## 2027-01-09, of f42af86

I found one bug. I saw no wrong verdict, row, example or distance, and no panic.

### Bug: a fraction's report can differ from that of the same number typed with a trailing zero

    reround --range 1/20..1  field=6,1:down field=10,2:away
    reround --range 0.050..1 field=6,1:down field=10,2:away

**The right answer** is one report for both. The ticket says "The report goes by the value, and not by
how I typed it", and makes that a "must hold" rule (NOTES.md, rule 12). The work limit isn't reached:
`--work 1000000000000` changes nothing. NOTES.md's one exception takes over 4,096 digits, and isn't this.

**What it did:** both exit with 1, and each report is true, but their rows and examples differ.

| | `1/20..1` | `0.050..1` |
|-|-|-|
| Rows | `some differ [0.05, 1]` | `all differ [0.05, 0.1)`, `safe [0.1]`, `some differ (0.1, 1]` |
| Example 3 | 0.41 | 0.51 |

These also get different rows:

| A fraction | The same range | Chain |
|-|-|-|
| `1/2000..1000` | `0.00050..1000` | `field=9,3 double` |
| `1/200..100` | `0.0050..100` | `field=4,2:down half` |
| `3/64..1` | `0x1.8000000000000p-5..1` | `field=6,1 fixed=7,7:down` |

It showed in 17 of 84,000 ranges with round ends, none of the 17 with `--from`. `0.05` and `0.050`
disagree with each other too, so a cure will change some report that has no fraction in it, which the
ticket's other "must hold" rule forbids. The owner may want to say which gives way.

### Known gaps, for the owner to decide

- **The headline can deny what the worst case shows.** `--range 0..1e38 --within 1 --worst --work 30
  double fixed=63,32` says "no input was found more than 1 ulp off" and exits with 3, and then traces an
  input that's off by infinity. NOTES.md says that `--worst` changes no verdict. I saw it only with a very
  low `--work`. Should such a report say DIFFERS?
- **The worst case can be long, with no warning.** `--range 1e-30..1e30 --within 10 --worst --work 1000
  double x87` shows 0x1.4484bfeebc2a07ffp-100, and the default work shows 5e22, which is as far off.
  README.md says that this can happen. Should it be warned of, as it is for examples?
- **`fixed=15,15` isn't quite a 16-bit sample,** though README.md uses it as one. It has a sign and 15
  bits, so it lacks the sample -32768/32768. `--range -1..32767/32768 --from fixed=15,15` never checks -1,
  and `--input -32767/32768 half fixed=15,15` ends at -infinity, where a real sample would hold -1.
  Is a two's complement format wanted?
- **A very long hexadecimal end isn't counted by the work limit.** `--range 1..0x1.001 --all digits=30
  digits=20` took 19 s, and 197 s with 130,000 zeros and a 1 added to that end. Nobody is likely to type it.
- **An example can be too small to replay.** `--range 0..1e-200000 half:away float` lists 1e-200002, whose
  exponent `--input` refuses.
- **The spelling exception in NOTES.md is still there.** With 4,200 zeros, `--range 1..1.00…01 double
  float:away` lists one example, as its fraction does, and three with `000` added.

### What I tried

- 11,300 random chains of small formats, with fractions for ends, against a new brute-force model. It
  checked verdicts, rows, `--all`, `--within`, that examples are distinct, that Example 1 and the worst case
  are shortest, and that the work limit isn't blamed without cause. All agreed. About one report in nine
  listed fewer examples than were asked for and exist, which "the most examples to show" allows.
- 84,000 ranges, each typed as fractions, in decimal with and without trailing zeros, and in hexadecimal
  where that's exact. That found the bug.
- 12,000 random commands with everyday formats at the default work. The slowest took 25 s, 51 had an
  undecided row, and none had the verdict UNDECIDED. test/oracle.py also passed with a new seed.
- About 70 odd or malformed numbers and ranges, fractions of 130,000 digits, chains of 100 stages, the
  largest `--work` and `--examples`, and a closed or full output.

## 2027-01-09, of 12f021f, where the first review didn't look

The code is the same as above, and the bug above is still there. I found two slight bugs, both in how a
failure is reported. I saw no wrong verdict, row, example, distance or safer chain, and no panic.

### Slight bugs

| Input | The right answer | What it did |
|-|-|-|
| `reround --help > /dev/full` | Exit code 4. README.md gives that "if the output was lost", and a lost report gets it. | It exits with 101, which README.md doesn't list. |
| `reround --input -./2 double float`, or `--range -./2..1e9` | A message that quotes `-./2`, as the ticket asks for a point in either part. `-/2` and `-.5/2` are quoted. | It exits with 2, but says that the option "needs a value after it", and quotes nothing. The likelier `--range -inf..inf` gets that message too. |

### Known gaps, for the owner to decide

- **The worst case can be long at the default work, with no warning.** The first review saw this only with
  a low `--work`. `--range -1e-6..1e9 --worst digits=1:up x87` has no word of the work limit anywhere, and
  shows -0x1.ad7f29abcaf48577p-23, which has 81 decimal digits. With `--work 20000000` it shows
  -1.9999999999999999999e-9, which has 20 and is as far off. `--range -1..1e5 --worst quad digits=5 bits=20`
  shows 318 digits where 6 will do. I saw it in 4 of 3,556 commands. Should it be warned of?
- **A second `--range` or `--from` replaces the first, with no warning.** `--range 0..1 --range 1..1e39
  --from digits=7 double float` says SAFE and exits with 0, though 7.038531e-26 differs. The report names
  the range that it checked, but a script that reads only the exit code is misled. Should it be refused?
- **The work can all go on negative and tiny numbers, and leave everyday ones undecided.** `--range
  -1e6..1e6 x87 digits=15` leaves all from 0x1.5316d7447c530e23p-10604 to 1000000 undecided, though
  `1..1e6` alone takes under 0.1 s. Of 2,448 plain two-stage commands, 47 had an undecided row.
- **An everyday report can be thousands of lines long,** as NOTES.md allows. `--range -1e6..1e6 --from
  digits=17 quad decimal128` stops after 4 s with 3,215 lines, and 807 of them are undecided rows. With
  `--work 20000000` it takes 9 s and has 33 lines. Should undecided rows be summed up?

### What I tried

- 27,500 commands with full-size formats, up to six stages and a `--work` of 1 to 20,000. A new exact model
  checked the printed traces and their "about" values, and checked the rows, the worst case and the
  `Too large` block at sampled inputs. Each Example 1 was replayed by `--input`. All 19,060 safer chains
  were typed back in, were SAFE, and fit the words beside them. `--worst` changed no other answer.
- The ticket's second "must hold" rule, against a build of 041e3a9. The half of those commands that were
  drawn without fractions gave the same bytes. Nine heavy commands took 0.82 to 1.09 times as long.
- 2,351 examples against gcc's conversions among half, float, double, x87 and quad, in four modes, near 1,
  the subnormals and overflow. All agreed.
- 3,556 worst cases at the default work. Each distance D held: `--within D` was SAFE where D is finite,
  and one less differed.
- 104,000 commands with extreme precisions and exponents at `--work 20000`, and 7,400 everyday ones at the
  default work. The slowest took 33 s. Also 50 repeated round trips, a million examples, and 90 odd numbers.
