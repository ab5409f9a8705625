# reround

Decides whether passing numbers through intermediate formats can change their final rounding. If it
can, reround says where, builds short exact examples and offers chains that are safe.

    stet build -o tmp/reround

Name the formats in the order that a number passes through them. Does a 7-digit decimal that's read
as a double and then narrowed always give the right float? All but one do:

    $ tmp/reround --range 0..1e39 --from digits=7 double float
    DIFFERS: some inputs aren't rounded as they would be in one step.
      chain   binary64 binary32
      inputs  digits=7 values in [0, 1e39]

    Where:
      safe        [0, 7.03853e-26]  by error bounds, boundary checks
      all differ  [7.038531e-26]
      safe        [7.038532e-26, 1e39]  by exact widening, error bounds, boundary checks

    Too large for binary32, even when rounded once:
      [3.402824e38, 1e39]

    Example 1:
      input         7.038531e-26
      -> binary64   0x1.5c87fbp-84 (about 7.0385310000000002e-26)
      -> binary32   0x1.5c87fcp-84 (about 7.0385313081487913e-26)
      rounded once  0x1.5c87fap-84 (about 7.0385306918512091e-26)

    Safer chains, each one safe over the whole range:
      binary64:odd binary32  another rounding mode
      x87 binary32           a wider standard format
      bits=55 binary32       more digits
      bits=26:odd binary32   two spare digits, rounded to odd

Some more to try:

    tmp/reround --range 0..1e6 --from field=10,2 double float field=10,2   # cents are lost above 131072
    tmp/reround --range -1000..1000 field=9,3:half-away double half        # any real measurement
    tmp/reround --range 0..1e39 double:odd float                           # safe
    tmp/reround --range 0..1e9 --from field=12,2 --worst double float field=12,2   # up to 3200 cents off
    tmp/reround --range 0..1e300 --within 1 x87 double                     # never more than 1 ulp off
    tmp/reround --range 0..32767/32768 --from fixed=15,15 half fixed=15,15  # 16-bit samples
    tmp/reround --input 7.038531e-26 double float                          # replays one example

## The command line

Each stage is `FORMAT` or `FORMAT:MODE`. The chain is compared with rounding straight to its last stage.

| Format | |
|-|-|
| `binary16` `binary32` `binary64` `binary128` | IEEE 754 floats, also called `half` `float` `double` `quad` |
| `x87` `bfloat16` `tf32` `e5m2` `decimal32` `decimal64` `decimal128` | other common floats |
| `bits=P` `digits=P` | P significant bits or digits, with binary128's or decimal128's exponents |
| `bits=P,EMIN,EMAX` `digits=P,EMIN,EMAX` | the same with its own exponents, so `bits=24,-126,127` is binary32 |
| `field=P,S` `fixed=P,S` | a sign and P digits or bits, S of them after the point, like SQL's `NUMERIC(P,S)` |

The modes to nearest are `even` (the default), `half-away` and `half-zero`. The others are `zero`,
`away`, `up`, `down` and `odd`. Numbers are written as `0.25`, `-1e-9` or `0x1.8p3`.

`--input` and either end of `--range` can also be a fraction, such as `32767/32768` or `-1/3`. Both
parts are whole numbers in decimal digits, of any length. Only the first may have a sign, and the
second can't be 0. One whose digits have no end is still taken exactly, and is shown in lowest terms, so
`2/6` is shown as `1/3`. The report goes by a number's value, so `1/8`, `2/16`, `0.1250` and `0x1p-3` all
get the same one.

| Option | |
|-|-|
| `--range LOW..HIGH` | the inputs to decide, including both ends |
| `--from FORMAT` | only this format's values are inputs. Without it, every real number is |
| `--input NUMBER` | follows one number through the chain, in place of a range |
| `--within N` | accepts the inputs that are at most N ulp off (0). N is a whole number of any size |
| `--worst` | traces an input that's furthest off |
| `--examples N` | the most examples to show (3) |
| `--all` | lists every run of mismatches. A crowded range then fills the work limit, at about 1 KB of memory a step |
| `--work STEPS` | the limit for each search: the range, its everyday inputs, the worst case, the examples and the safer chains (2,000,000, or 5 to 10 seconds) |

No option may be given twice, by either of its names, even with the same value. The word after
`--range` or `--input` is its value even if it starts with a dash, unless it's exactly an option's name.

It exits with 0 for safe, 1 for differs, 2 for a bad command line, 3 for undecided and 4 if the
output was lost. A `some differ` row holds mismatches that aren't listed, among inputs that may be
fine. An `undecided` row is what the work limit left, and it can appear beside mismatches too.

Tiny and huge inputs don't starve the *everyday* ones, whose magnitudes are from 1e-40 to 1e40. If the
work runs out, and the range holds other inputs too, the everyday ones get one more work limit, half of it
for each sign. So your positive everyday inputs are in no undecided row if, asked about alone with half of
`--work` (1,000,000 by default), they get no such row. The same goes for the negative ones.

The `Too large` block lists the inputs that overflow the last stage even when they're rounded once,
whether that gives infinity or the largest value. It's a warning, and a chain can be safe beside it.

Examples are listed by their significant digits, fewest first. Those are bits if `--from` is binary, and
otherwise decimal digits. Example 1 is a shortest mismatch in the range, unless they're followed by
`The work limit left shorter examples unchecked.` More `--work` may then find a shorter one.

An input is D ulp off if the chain and rounding once end D steps apart along the last format's values.
If just one of them is infinite, it's off by `infinity`. An input *differs* if it's more than `--within`
off, and the verdict, the rows, the examples and the safer chains all follow that. With a tolerance,
safe rows give no reasons. With a tolerance or `--worst`, each trace ends with an `off by` row.

`--worst` adds a `Worst case:` block, which traces a shortest input that's furthest off, or says `No input
is off.` If it ends with `The work limit left worse cases unchecked.`, it has only the worst that was
found. The work limit can also leave it with an input that isn't the shortest, and there's no warning of
that. It changes nothing else about the answer, with one exception. If the worst case differs, the verdict
is DIFFERS and the exit code is 1. If every row is safe or undecided, the worst case serves as the example.

## How it decides

The range is cut into regions in which no format changes its spacing, so that the chain is a chain
of grids over whole numbers (src/region.stet). A region is skipped if a known safe-width condition
covers it (src/conditions.stet). Otherwise the final boundaries are pulled back through the stages,
which leaves narrow margins that hold any mismatch (src/suspects.stet). A continued fraction finds
the next input in a margin (src/residue.stet), and that one is checked exactly (src/chain.stet).

A tolerance moves those boundaries apart. To pass one, an input may need every rounding to go nearly as
far as it can, and more continued fractions skip to where that can happen (src/drift.stet). The worst
case comes from raising the tolerance to each new record until the range is safe (src/worst.stet).

If everyday inputs are left undecided, they're surveyed again by themselves (src/everyday.stet), and what
the two surveys found is put together (src/overlay.stet).

The first example above takes 0.01 s. All 17-digit decimals through x87 to double take 0.7 s, and so
does showing that every binary128 survives 36 digits. All positive 18-digit decimals through
binary128 to x87, which differ almost everywhere in a range of 10,000 decades, take 20 s.

## What's proved, and what's tested

**Proved,** for every chain, range, tolerance and work limit, with both signs, subnormals, overflow and
numbers such as 1/3:
- If the verdict is SAFE, no input in the range differs. If it's DIFFERS, one does. A range is refused
  as empty if it holds no input, and only then (`decide_range` in src/answer.stet).
- If a report traces an input that differs, its verdict is DIFFERS (`decide_range` and `trace_input` there).
- Every input in the range is in exactly one row, and no row reaches outside the range. No input in a
  `safe` row differs, every input in an `all differ` row does, and a row that's said to differ holds
  an input that does (`Account` in src/ledger.stet).
- A search of the whole range leaves nothing undecided while it has steps left (`survey` in
  src/survey.stet). That the command asks for such a search, and gives it all of `--work`, is only tested.
- The everyday inputs' second survey leaves no input undecided that the first decided (`catch_up` in
  src/everyday.stet).
- Joining rows to shorten the report makes no new safe row, and what was undecided is still called
  undecided. If a sign's everyday inputs were all decided, it puts none of them in an undecided row
  (`condense` in src/summary.stet).
- A row that differs comes with an example, unless you asked for none. Each example is an input in the range
  that differs, and its values are exactly what each stage and rounding once give. `--input` gives
  those exact values too, and the right verdict (`is_example` in src/examples.stet).
- No example is longer than one listed after it. Unless shorter examples are said to be unchecked, no
  input in the range that differs is shorter than Example 1 (`are_in_order` and `is_shortest` there).
- The `Too large` block has every input in the range that's too large for the last stage, and no other.
  It has one interval for each sign that has any, the negative first. With `--from`, each begins and
  ends with such an input (`find` in src/overflow.stet).
- Each safer chain keeps the inputs and the last stage, and no input in the range differs in it
  (`is_safer` in src/advice.stet).
- The worst case is an input in the range that's off, its values are exact, and no example in the report
  is further off (`is_worst` and `find` in src/worst.stet).
- Unless worse cases are said to be unchecked, no input in the range is further off than the worst case,
  and if there's no worst case, no input is off. They're never said to be unchecked after a distance of
  infinity.
- The distance that's worked out for an `off by` row is exact (`Chain.distance_in` in src/chain.stet).

The code is proved to follow short definitions of rounding, "too large", distance and "shorter". To catch
a slip in a definition, these are proved too:
- Rounding gives a value of the format or an infinity, and never skips over a value. A directed mode goes
  the way that it's named, and a mode to nearest picks a nearest value (`Stage.rounded` in src/format.stet,
  with `rounded_index` in src/grid.stet).
- "Too large" takes in whatever is rounded to infinity, and nothing up to the largest value
  (`Stage.is_too_large` in src/format.stet).
- A distance counts the format's values one by one, so neighbors are 1 apart (`steps_between` in
  src/distance.stet). A tolerance of 0 accepts only equal results, and no tolerance accepts just one result
  being infinite (`what_is_accepted` in src/chain.stet).

"Shorter" means fewer significant digits (`Radix.is_shorter` in src/number.stet). That those are bits if
`--from` is binary, and otherwise decimal digits, is only tested.

**Where the proofs stop:**
- They begin once the command line has been read, and end with the values that are handed to
  src/report.stet. Nothing is proved about text.
- They cover runs that finish. It isn't proved that the program never panics or that it ends, though
  the check of an example, below, is proved to pass.
- They model the real numbers by a very fine grid, which holds every number or fraction that can be typed,
  and every value and midpoint of a format. The numbers between two neighboring points are all rounded
  alike, so the proofs treat them as one (src/number.stet).
- They take the claims of Stet's `big` library as given.

**Checked on every run:** each greatest common divisor is checked to divide both numbers, as the
library's isn't proved. For the same reason, a number whose digits are counted is checked to have kept
its value and lost all its trailing zeros. Each example is run forward again before it's printed, and
must be an input in the range that differs.

**Only tested:**
- Reading numbers, fractions, formats and modes, the sizes of the standard formats, printing, and exit
  codes.
- That all spellings of a number get the same report.
- That a number such as 1/3 is only an example or the worst case if it's the whole range.
- That the definition of rounding is IEEE 754's, including which neighbor is the even or the odd one.
- That shorter examples are only said to be unchecked if a search reached the work limit and Example 1
  has more than one digit.
- That the worst case is a shortest such input, and that worse cases are only said to be unchecked if
  its search reached the work limit.
- That the examples are distinct, that any safer chain is found, the words beside it, and the reasons
  that a safe row gives.
- That everyday inputs are those from 1e-40 to 1e40, and get as far in any range as they do alone.
- How much gets decided within the work limit, how long that takes, and that `--all` lists every run.

The tests compare whole surveys with a model that lists every value of small formats. test/oracle.py
spot-checks reports on full-size formats against Python's exact fractions. test/references.py compares
single inputs with other people's rounding and overflow: Python's `decimal` in every mode but `odd`,
and its doubles, floats and halves in the default mode. test/pace.py checks that the work limit bounds
a run's time in either radix, at any magnitude.
