# Notes

## Open questions about the spec
- **Which inputs does a range hold?** The spec doesn't say. It holds every real number between its
  ends, unless `--from` names the format that the measurements start in.
- **What is "rounding once"?** It's taken to be rounding the input straight to the chain's last
  format, in that format's mode.
- **What does a full decimal field do?** A database would refuse the number. Here every format
  overflows as IEEE 754 says: to infinity, or to its largest value in a mode that never rounds up.
  So `-r 0..1e6 -f field=10,2 double field=4,2` is SAFE, with no warning that nearly all of it
  overflows. The alternative is to report the inputs that overflow in rows of their own.
- **Should the report say when the search for short examples was cut short?** It doesn't, and the
  examples may then be longer than they need be, and out of order. `-r 0..1e4932 quad x87` shows 16
  digits and then 15, where ten times the work finds 12.
- **May undecided rows be joined with rows that differ?** They aren't, since the spec wants what's
  undecided listed. Where the two alternate that makes a long report, such as the 2,500 rows of
  `-r -1e308..1e308 -f quad quad decimal128 quad`. The alternative is a new kind of row for both.

## Rules that must always hold
1. Every example really differs: it's an input in my range, and the numbers printed for it are
   exactly what the chain and rounding once give.
2. If a chain or a stretch of the range is called safe, no input in it differs.
3. Every input in my range is in exactly one reported stretch. What the work limit leaves is called
   undecided, and never safe.
4. A stretch that's said to differ holds an input that differs.
5. A chain that's offered as safer is safe over my whole range.
6. A number that I type is read exactly, and a number that's printed is exact unless it says "about".

## Other rules that a user would notice
- Floats have subnormals. The two zeros are equal, and infinities and NaNs are never inputs.
- If the chain and rounding once both overflow to infinity, they agree.
- An example is short in significant digits: bits if `--from` is binary, and otherwise decimal digits.
  The first is a shortest one, unless the work limit cut a search short.
- A number with over 36 decimal digits is printed as a hexadecimal float, if that's exact and shorter.
- Without `--all`, a region lists at most four runs of mismatches, and nearby rows are joined until
  there are about 20, or only undecided rows keep the rest apart. A joined row can include safe
  inputs, but a safe row never grows.
- Safer chains are offered only if a mismatch was found. They never change the inputs or the last stage.
  "More digits" gives a low number that's safe, which isn't always the least. The stage with two
  spare digits needn't hold the whole range, as what overflows it overflows the last stage too.
- A step on long numbers counts as several steps of the work limit, and so does one beside a huge or
  tiny end of the range that's typed in the other radix. The limit never depends on time.
- A precision is at most 4,096, a format's exponents are within 40,000 of 0, and a typed number's
  exponent is within 200,000. These bound the size of the fractions.
- A range that holds no value of the `--from` format is refused, and not called safe.
