# Notes

## Rules that must always hold
An input "differs" if it's more than `--within` ulp off, which is 0 unless I say otherwise.

1. **Every verdict is true.** If a stretch of my range is called safe, no input in it differs. If a chain
   is called safe, or is offered as safer, no input in my whole range differs in it. A stretch or a report
   that's said to differ holds an input that does, and a report that traces such an input says DIFFERS and
   exits with 1.
2. **Every number is exact.** A number that I type is read exactly, and one that's printed is exact unless
   it says "about". Each example is an input in my range that differs, and the worst case is an input in my
   range too. Their values are just what the chain and rounding once give, and so is every `off by`.
3. **No input is left out.** Every input in my range is in exactly one reported stretch. What the work
   limit leaves is called undecided, and never safe.
4. **The `Too large` block is complete.** It lists every input in my range that's too large for the last
   stage, and no other input.
5. **The shortest example comes first.** No example is longer than one listed after it. Unless the report
   says that shorter examples were left unchecked, no input in my range that differs is shorter than
   Example 1.
6. **The worst case is the worst.** Unless the report says that worse cases were left unchecked, no input
   in my range is further off. No example in the same report ever is.
7. **Spelling doesn't matter.** Unless the work limit is reached, all spellings of a number give the same
   report and exit code.

## Other rules that a user would notice
- Floats have subnormals. The two zeros are one value, and infinities and NaNs are never inputs.
- Every format overflows as IEEE 754 says, even a full field: to infinity, or to its largest value in
  a mode that never rounds up. If the chain and rounding once overflow alike, they're 0 ulp apart.
- An input is too large if rounding it once, as if the last format had no top, gives a magnitude above
  that format's largest value. That's so in every mode, and earlier stages don't count. Finding such
  inputs takes none of the work limit.
- `--within` takes only decimal digits, and the report drops its leading zeros.
- The worst case's work goes first to finding the greatest distance, and then to finding a shortest input
  that's that far off. If several are equally short, any one may be shown.
- A number whose digits have no end is longer than any other, so it's only an example or the worst case
  if it's the whole range, as in `1/3..1/3`. A trace follows it with "about" and 17 digits. No format has
  such a value, so `--from` refuses it as an `--input`.
- The report says that shorter examples were left unchecked if an input that's shorter than Example 1
  is in an undecided row, or in a row that differs and whose search ran out of work. So it never says
  that without an example, beside one of a single digit, or if no search reached the limit.
- A number with over 36 decimal digits is printed as a hexadecimal float, if that's exact and shorter.
- A fraction's sign may be `+` or `-`, and either part may have leading zeros.
- A range with three dots is refused, and the message quotes it only if it has a `/`.
- Without `--all`, a region lists at most four runs of mismatches, and nearby rows are joined until
  there are about 20, or only undecided rows keep the rest apart. A joined row can include safe
  inputs, but a safe row never grows.
- Whether a range has only everyday inputs goes by the values of `--from`, and not by its ends. Zero
  isn't an everyday input.
- Safer chains are offered only if a row differs. "More digits" gives a low number that's safe, which
  isn't always the least. The stage with two spare digits needn't hold the whole range, as what overflows
  it overflows the last stage too.
- A step on long numbers counts as several steps of the work limit, and so does one beside a huge or
  tiny end of the range that's shown in the other radix, or beside one that's a long fraction. The limit
  never depends on time.
- A precision is at most 4,096, a format's exponents are within 40,000 of 0, and a typed number's
  exponent is within 200,000. These bound the size of the fractions.
