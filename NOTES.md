# Notes

## Open questions about the spec
- **Which inputs does a range hold?** The spec doesn't say. It holds every real number between its
  ends, unless `--from` names the format that the measurements start in.
- **What is "rounding once"?** It's taken to be rounding the input straight to the chain's last
  format, in that format's mode.
- **What does a full decimal field do?** A database would refuse the number. Here every format
  overflows as IEEE 754 says: to infinity, or to its largest value in a mode that never rounds up.

## Rules that must always hold
1. Every example really differs: it's an input in my range, and the numbers printed for it are
   exactly what the chain and rounding once give.
2. If a chain or a stretch of the range is called safe, no input in it differs.
3. Every input in my range is in exactly one reported stretch. What the work limit leaves is called
   undecided, and never safe.
4. A stretch that's said to differ holds an input that differs.
5. A chain that's offered as safer is safe over my whole range.
6. A number that I type is read exactly, and a number that's printed is exact unless it says "about".
