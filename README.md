# reround

Rounding a number twice can give another answer than rounding it once. For example, 0.149 rounds to 0.1,
but if it's first stored with two places it becomes 0.15, and that rounds to 0.2. The same can happen
whenever a measurement passes through a decimal field, a double and a float before anyone reads it.

reround is a command that finds out whether this can happen to your numbers. You give it a *chain* of
formats and a range of inputs. It says where the chain *differs* from rounding straight to the last format,
shows short exact examples, and offers chains that are safe.

## Running it

Build the program from the project's top folder:

    stet build -o tmp/reround

Give it a range, and name the formats in the order that a number passes through them. `--from` says what
format the inputs start in. So this asks whether a 7-digit decimal that's read as a double and then narrowed
always gives the right float. All but one do.

    $ tmp/reround --range 0..1e39 --from digits=7 double float
    DIFFERS: some inputs aren't rounded as they would be in one step.
      chain   binary64 binary32
      inputs  digits=7 values in [0, 1e39]

    Where:
      safe        [0, 7.03853e-26]  by error bounds, boundary checks
      all differ  [7.038531e-26]
      safe        [7.038532e-26, 1e39]  by exact widening, error bounds, boundary checks

    Too large for binary32, even when rounded once:
      [3.402824e38, 1e39]

    Example 1:
      input         7.038531e-26
      -> binary64   0x1.5c87fbp-84 (about 7.0385310000000002e-26)
      -> binary32   0x1.5c87fcp-84 (about 7.0385313081487913e-26)
      rounded once  0x1.5c87fap-84 (about 7.0385306918512091e-26)

    Safer chains, each one safe over the whole range:
      binary64:odd binary32  another rounding mode
      x87 binary32           a wider standard format
      bits=55 binary32       more digits
      bits=26:odd binary32   two spare digits, rounded to odd

Here are some more questions to try.

    tmp/reround --range 0..1e6 --from field=10,2 double float field=10,2   # Cents are lost above 131072.
    tmp/reround --range -1000..1000 field=9,3:half-away double half        # Any real number is an input.
    tmp/reround --range 0..1e39 double:odd float                           # This chain is safe.
    tmp/reround --range 0..32767/32768 --from fixed=15,15 half fixed=15,15 # A range can end at a fraction.
    tmp/reround --input 7.038531e-26 double float                          # This replays one example.

### Asking how far off a chain is

An *ulp*, or unit in the last place, is one step from a value of the last format to the next. An input is
D ulp off if the chain and rounding once end D steps apart. If just one of the two is infinite, the input is
off by `infinity`, which is more than any number.

Normally an input differs if it's off at all. `--within N` sets a *tolerance*, so that an input differs only
if it's more than N ulp off. The verdict, the rows, the examples and the safer chains all follow that.
`--worst` finds an input that's furthest off.

    tmp/reround --range 0..1e300 --within 1 x87 double                           # It's at most 1 ulp off.
    tmp/reround --range 0..1e9 --from field=12,2 --worst double float field=12,2 # It's up to 3200 cents off.

## Reading a report

A report on a range has these parts, in this order, and the first two are always there. A report on one
`--input` has just a verdict, a trace like an example's, and any `Too large` block.

1. **The verdict** is SAFE if no input differs, and DIFFERS if one was found that does. It's UNDECIDED if
   none was found but the work limit left some inputs unchecked. The chain and the inputs follow it.
2. **`Where`** divides the range into rows. A square bracket includes its end, and a round one doesn't.
   - No input in a `safe` row differs. The row says how that's known, unless `--within` is above 0.
   - Every input in an `all differ` row differs.
   - A `some differ` row holds inputs that differ, among others that may be fine.
   - An `undecided` row is what the work limit left. It can appear beside rows that differ too.
3. **`Too large`** lists the inputs that overflow the last format even when they're rounded once, whether
   that gives infinity or the largest value. It's only a warning, so a chain can be safe beside it, and it's
   the same with any tolerance.
4. **`Worst case`** appears with `--worst`. It traces a shortest input that's furthest off, or says `No input
   is off.` If it ends with `The work limit left worse cases unchecked.`, it has only the worst that was
   found. It changes no row, example or safer chain. But if the worst case differs, the verdict is DIFFERS,
   even when every row is safe or undecided, and the worst case then serves as the example.
5. **The examples** each trace one input that differs, by showing what each stage makes of it and what
   rounding once gives. With `--worst`, or `--within` above 0, each trace ends with an `off by` row.
   The shortest come first, where length is counted in significant digits. Those are bits if `--from` is
   binary, and otherwise decimal digits. Example 1 is a shortest input in the range that differs, unless
   the report says `The work limit left shorter examples unchecked.` More `--work` may then find one.
6. **`Safer chains`** lists changes to the earlier stages that make the whole range safe. The inputs and
   the last stage stay as they are.

The exit code is 0 for SAFE, 1 for DIFFERS and 3 for UNDECIDED. It's 2 for a bad command line, and 4 if the
report couldn't be written.

## The command line

### Stages

A chain has two or more stages, and each is written `FORMAT` or `FORMAT:MODE`.

| Format | Meaning |
|-|-|
| `binary16` `binary32` `binary64` `binary128` | IEEE 754 floats, also called `half` `float` `double` `quad` |
| `x87` `bfloat16` `tf32` `e5m2` `decimal32` `decimal64` `decimal128` | other common floats |
| `bits=P` `digits=P` | P significant bits or digits, with binary128's or decimal128's exponents |
| `bits=P,EMIN,EMAX` `digits=P,EMIN,EMAX` | the same with its own exponents, so `bits=24,-126,127` is binary32 |
| `field=P,S` `fixed=P,S` | a sign and P digits or bits, S of them after the point, like SQL's `NUMERIC(P,S)` |

The modes that round to the nearest value are `even` (the default), `half-away` and `half-zero`, which are
named for where a tie goes. `zero`, `away`, `up` and `down` always round in that direction, and `odd` picks
the neighbor whose last digit is odd.

### Numbers

A number is written in decimal or hexadecimal, as in `0.25`, `-1e-9` or `0x1.8p3`. It can also be a fraction,
such as `32767/32768` or `-1/3`. Both parts of a fraction are whole numbers in decimal digits, of any length.
Only the first may have a sign, and the second can't be 0.

A fraction whose digits have no end is still taken exactly, and is shown in lowest terms, so `2/6` is shown
as `1/3`. The report goes by a number's value, so `1/8`, `2/16`, `0.1250` and `0x1p-3` all get the same one.

### Options

| Option | What it does |
|-|-|
| `-r`, `--range LOW..HIGH` | It gives the inputs to decide, including both ends. |
| `-i`, `--input NUMBER` | It follows one number through the chain, in place of a range. |
| `-f`, `--from FORMAT` | It makes only this format's values inputs, and a range that holds none is refused. Without it, every real number is an input. |
| `--within N` | It accepts the inputs that are at most N ulp off. N is a whole number of any size, and 0 by default. |
| `--worst` | It traces an input that's furthest off. |
| `-n`, `--examples N` | It sets the most examples to show, which is 3 by default. |
| `-a`, `--all` | It lists every run of inputs that differ. A crowded range then fills the work limit, at about 1 KB of memory a step. |
| `-w`, `--work STEPS` | It sets the work limit, which is 2,000,000 steps by default. |

No option may be given twice, by either of its names, even with the same value. The word after `--range` or
`--input` is its value even if it starts with a dash, unless it's exactly an option's name.

### The work limit

The rows, the worst case, the examples and the safer chains each have a search of their own, and each
search may take `--work` steps.

Tiny and huge inputs don't starve the *everyday* ones, whose magnitudes are from 1e-40 to 1e40. If the work
runs out, and the range holds other inputs too, the everyday ones get one more work limit, half of it for
each sign. So your positive everyday inputs are in no undecided row if they get no such row when you ask
about them alone with half of `--work`. The same goes for the negative ones.

## Limits

- **The work limit bounds time only roughly.** The first example above takes about 0.01 s, and a search that
  uses all of the default work often takes 5 to 10 seconds, but that's no promise.
  `-r -1e300..1e300 --all digits=20 double` has taken 21 s, and a range that ends at a hexadecimal number
  with over 100,000 digits can take minutes.
- **Undecided rows can make a report thousands of lines long,** since they're never joined with rows that
  differ. `-r -1e6..1e6 --from digits=17 quad decimal128` prints over 3,000 lines.
- **The worst case can be long with no warning,** even at the default work. The work can run out after the
  greatest distance is known, but before a shortest input that's that far off is found.
- **The examples may still be tiny numbers** when everyday inputs differ too, because the everyday inputs'
  own work goes only to the rows. `-r -1e6..1e6 x87 digits=15` shows 6e-4937 first.
- **An example's exponent can pass 200,000,** and `--input` refuses such a number, so it can't be replayed.
  `-r 0..1e-200000 half:away float` lists 1e-200002.
- **`fixed=15,15` isn't quite a 16-bit sample.** It has a sign and 15 bits, so it lacks -1.
- **`--help` exits with 101 if its output is lost,** where a report would exit with 4.

NOTES.md has the finer rules, such as the limits on precisions and exponents.

## What's proved, and what's only tested

In short, the verdict and the values that a report is written from are proved to be right. Reading the
command line and writing the report are only tested, and so is how much gets decided within the work limit.

### What's proved

These hold for every chain, range, tolerance and work limit, with both signs, subnormals, overflow and
numbers such as 1/3. The names in parentheses say where to find the claims.

**The verdict is right** (`decide_range` and `trace_input` in src/answer.stet).
- If it's SAFE, no input in the range differs. If it's DIFFERS, one does.
- If a report traces an input that differs, its verdict is DIFFERS. `--input` gets the right verdict too.
- A range is refused as empty if it holds no input, and only then.

**The rows are true, and leave nothing out** (`Account` in src/ledger.stet).
- Every input in the range is in exactly one row, and no row reaches outside the range.
- No input in a `safe` row differs, every input in an `all differ` row does, and a row that's said to differ
  holds an input that does.
- A search of the whole range leaves nothing undecided while it has steps left (`survey` in src/survey.stet).
- The everyday inputs' second search leaves no input undecided that the first decided (`catch_up` in
  src/everyday.stet).
- Joining rows to shorten the report makes no new safe row, and what was undecided is still called
  undecided. If a sign's everyday inputs were all decided, it puts none of them in an undecided row
  (`condense` in src/summary.stet).

**The `Too large` block is exact** (`find` in src/overflow.stet).
- It has every input in the range that's too large for the last stage, and no other.
- It has one interval for each sign that has any, the negative first. With `--from`, each begins and ends
  with such an input.

**The worst case is the worst** (`is_worst` and `find` in src/worst.stet).
- It's an input in the range that's off, and no example in the report is further off.
- Unless worse cases are said to be unchecked, no input in the range is further off, and if there's no worst
  case, no input is off. They're never said to be unchecked after a distance of infinity.

**The examples are real, and the shortest is first** (`find` in src/examples.stet).
- A row that differs comes with an example, unless you asked for none.
- Each example is an input in the range that differs, and none is longer than one listed after it.
- Unless shorter examples are said to be unchecked, no input in the range that differs is shorter than
  Example 1.

**Every trace is exact** (`Chain.trace` and `Chain.distance_in` in src/chain.stet).
- For an example, the worst case or `--input`, the values are just what each stage and rounding once give.
- The distance that's worked out for an `off by` row is exact too.

**The safer chains are safe** (`is_safer` in src/advice.stet).
- Each keeps the inputs and the last stage, and no input in the range differs in it.

### What the proofs rest on

The code is proved to follow short definitions of rounding, "too large", distance and "shorter". To catch
a slip in a definition, these are proved too:
- Rounding gives a value of the format or an infinity, and never skips over a value. A directed mode goes
  the way that it's named, and a mode to nearest picks a nearest value (`Stage.rounded` in src/format.stet,
  with `rounded_index` in src/grid.stet).
- "Too large" takes in whatever is rounded to infinity, and nothing up to the largest value
  (`Stage.is_too_large` in src/format.stet).
- A distance counts the format's values one by one, so neighbors are 1 apart (`steps_between` in
  src/distance.stet). A tolerance of 0 accepts only equal results, and no tolerance accepts just one result
  being infinite (`what_is_accepted` in src/chain.stet).

"Shorter" means fewer significant digits (`Radix.is_shorter` in src/number.stet). That those are bits if
`--from` is binary, and otherwise decimal digits, is only tested.

The proofs stop short in four ways.
- They begin once the command line has been read, and end with the values that are handed to
  src/report.stet. Nothing is proved about text.
- They cover runs that finish. It isn't proved that the program never panics or that it ends, though
  the check of an example, below, is proved to pass.
- They model the real numbers by a very fine grid, which holds every number or fraction that can be typed,
  and every value and midpoint of a format. The numbers between two neighboring points are all rounded
  alike, so the proofs treat them as one (src/number.stet).
- They take the claims of Stet's `big` library as given.

### What's checked on every run

Each greatest common divisor is checked to divide both numbers, as the library's isn't proved. For the same
reason, a number whose digits are counted is checked to have kept its value and lost all its trailing zeros.
Each example is run forward again before it's printed, and must be an input in the range that differs.

### What's only tested

- **Text is only tested.** That covers reading numbers, fractions, formats and modes, the sizes of the
  standard formats, printing and exit codes, and that all spellings of a number get the same report.
- **So is the match with IEEE 754.** Tests check that the definition of rounding is the standard's, including
  which neighbor is the even or the odd one.
- **So is the use of the work limit.** Tests check how much gets decided within it and how long that takes.
  They check that the command searches the whole range with all of `--work`, and that `--all` lists every
  run. They check that everyday inputs are those from 1e-40 to 1e40, and get as far in any range as they do
  alone.
- **So is the lack of false alarms.** Shorter examples are only said to be unchecked if a search reached the
  work limit and Example 1 has more than one digit. Worse cases are only said to be unchecked if their search
  reached the limit.
- **So are some choices of what to show.** The examples are distinct, the worst case is a shortest input
  that's that far off, and a number such as 1/3 is only traced for a range if it's the whole range. That any
  safer chain is found, the words beside it and the reasons in a safe row are only tested too.

## Working on the code

### How it decides

src/command_line.stet reads the question, src/answer.stet runs the searches, and src/report.stet writes the
text.

A *survey* (src/survey.stet) cuts the range into regions in which no format changes its spacing, so that the
chain is a chain of grids over whole numbers (src/region.stet). A region is skipped if a known safe-width
condition covers it (src/conditions.stet). Otherwise the final boundaries are pulled back through the
stages, which leaves narrow margins that hold any mismatch (src/suspects.stet). A continued fraction finds
the next input in a margin (src/residue.stet), and that one is checked exactly (src/chain.stet).

A tolerance moves those boundaries apart. To pass one, an input may need every rounding to go nearly as
far as it can, and more continued fractions skip to where that can happen (src/drift.stet). The worst
case comes from raising the tolerance to each new record until the range is safe (src/worst.stet).

A row that differs yields one example with no search (src/witness.stet). The numbers with at most
n digits are a format too, so more surveys find the shortest examples (src/examples.stet).

If everyday inputs are left undecided, they're surveyed again by themselves (src/everyday.stet), and what
the two surveys found is put together (src/overlay.stet).

### Checking a change

    stet prove --thorough
    stet test --thorough --scripts

Each module's tests are beside it, and many compare it with a model that lists every value of small formats
(src/plain.tests), on random chains and ranges (src/trial.tests). The tests in src/scenarios/ run the whole
command, with a file for each feature.

The scripts in test/ run the built program. test/oracle.py spot-checks reports on full-size formats against
Python's exact fractions. test/references.py compares single inputs with other people's rounding and
overflow: Python's `decimal` in every mode but `odd`, and its doubles, floats and halves in the default mode.
test/pace.py checks that the same work takes a like time in either radix and at any magnitude, and
test/largest.sh tries the largest inputs.
