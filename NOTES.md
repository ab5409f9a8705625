# Notes

## Open questions about the spec
None.

## Rules that must always hold
An input "differs" if it's more than `--within` ulp off, which is 0 unless I say otherwise.

1. Every example really differs: it's an input in my range, and the numbers printed for it are
   exactly what the chain and rounding once give.
2. If a chain or a stretch of the range is called safe, no input in it differs.
3. Every input in my range is in exactly one reported stretch. What the work limit leaves is called
   undecided, and never safe.
4. A stretch that's said to differ holds an input that differs.
5. A chain that's offered as safer is safe over my whole range.
6. A number that I type is read exactly, and a number that's printed is exact unless it says "about".
7. The `Too large` block lists every input in my range that's too large for the last stage, and no
   other input.
8. Unless the report says that shorter examples were left unchecked, no input in my range that
   differs is shorter than Example 1.
9. No example is longer than one listed after it.
10. Unless the report says that worse cases were left unchecked, no input in my range is further off
    than the worst case. No example in the same report ever is.
11. The worst case is an input in my range, and every `off by` is exact.
12. Unless the work limit is reached, all spellings of a number give the same report and exit code.
13. If a report traces an input that differs, it says DIFFERS and exits with 1. It says DIFFERS only if
    some input of mine differs.

## Other rules that a user would notice
- Floats have subnormals. The two zeros are equal, and infinities and NaNs are never inputs.
- Every format overflows as IEEE 754 says, even a full field: to infinity, or to its largest value in
  a mode that never rounds up. If the chain and rounding once overflow alike, they agree.
- A distance counts steps along the last format's values, and the two zeros are one value. Equal
  infinities are 0 apart. If just one result is infinite, so is the distance, and no `--within` accepts it.
- `--within` takes only decimal digits, as many as I like, and the report drops its leading zeros.
  Above 0, safe rows give no reasons. It doesn't change the `Too large` block.
- `--worst` changes no row, example or safer chain, even where it makes the verdict DIFFERS. It has one
  work limit of its own, which goes first to finding the greatest distance, and then to finding a shortest
  input that's that far off. Only the first of those is warned of if the work runs out, and never after a
  distance of infinity.
- An input is too large if rounding it once, as if the last format had no top, gives a magnitude above
  that format's largest value. That's so in every mode, and earlier stages don't count. The block that
  lists such inputs changes no verdict, row or exit code, and takes none of the work limit.
- An example is short in significant digits: bits if `--from` is binary, and otherwise decimal digits.
  A number whose digits have no end is longer than any other, so it's only an example or the worst case
  if it's the whole range, as in `1/3..1/3`.
- Of equally short inputs that are furthest off, any one may be the worst case.
- The report says that shorter examples were left unchecked if an input that's shorter than Example 1
  is in an undecided row, or in a row that differs and whose search ran out of work. So it never says
  that without an example, beside one of a single digit, or if no search reached the limit.
- A number with over 36 decimal digits is printed as a hexadecimal float, if that's exact and shorter.
- A number whose decimal digits have no end is printed as a fraction in lowest terms, and a trace adds
  "about" and 17 digits. No format has such a value, so `--from` refuses it as an `--input`.
- In a fraction, only the top may have a sign, `+` or `-`, and either part may have leading zeros.
  `--within`, `--examples`, `--work` and the sizes in a format take no fractions.
- Without `--all`, a region lists at most four runs of mismatches, and nearby rows are joined until
  there are about 20, or only undecided rows keep the rest apart. A joined row can include safe
  inputs, but a safe row never grows. Undecided rows are never joined with rows that differ, even if
  the report gets long, and joining never stretches one into the everyday inputs.
- Zero isn't an everyday input. Whether a range has only everyday inputs goes by the values of `--from`,
  and not by its ends. The everyday inputs' own work goes to the rows alone, and not to the worst case,
  the examples or the safer chains. It never makes a decided input undecided.
- Safer chains are offered only if a row differs. They never change the inputs or the last stage.
  "More digits" gives a low number that's safe, which isn't always the least. The stage with two
  spare digits needn't hold the whole range, as what overflows it overflows the last stage too.
- A step on long numbers counts as several steps of the work limit, and so does one beside a huge or
  tiny end of the range that's shown in the other radix, or beside one that's a long fraction. The limit
  never depends on time.
- A precision is at most 4,096, a format's exponents are within 40,000 of 0, and a typed number's
  exponent is within 200,000. These bound the size of the fractions. A typed fraction's parts have no limit.
- A range that holds no value of the `--from` format is refused, and not called safe.
