#!/bin/sh
# Runs the built program, $PROGRAM, on whole formats and at each limit on what can be typed.
set -eu
. "$(dirname "$0")/expect.sh"

# Every binary128 survives 36 decimal digits, and some don't survive 35.
expect_exit 0 --range -2e4932..2e4932 --from quad digits=36 quad
expect_exit 1 --range 0..2e4932 --from quad digits=35 quad --examples 1 --work 200000
expect_count 1 '^Example'

# Nine numbers of up to 8 digits reach the wrong float by way of a double.
expect_exit 1 --range 0..1e39 --from digits=8 double float --all
expect_count 9 '  all differ'
expect_count 0 '  undecided'

# The widest formats and range. The work limit ends this, and the report says what's left.
widest=4096,-40000,40000
expect_exit 1 --range -1e200000..1e200000 --from "digits=$widest" "bits=$widest" \
  digits=1200,-40000,40000 bits=2000,-40000,40000
grep -q '^  undecided' out
expect_count 1 '^Too large for bits=2000,-40000,40000,'
expect_count 2 '^  \[.*\]$'
expect_exit 1 --range 1e-200000..1e-199999 digits=9 float:up

# These numbers are short in hexadecimal, and have 11,000 digits in decimal. Listing them takes about
# a second of the processor's time.
(ulimit -t 20; expect_exit 1 --range 0..1e4932 quad x87 --all --work 100000)

# The search for short examples runs out here, even at the default work.
expect_exit 1 --range 0..1e4932 quad x87
[ "$(awk '$1 == "input" { printf "%s ", $2 }' out)" = "1.82259976594124e-4951 1.822599765941238e-4951 " ]
expect_count 1 '^The work limit left shorter examples unchecked.$'

# With a tolerance or the worst case, typical chains and whole formats are settled at the default work.
expect_settled() {
  expect_exit "$@"
  expect_count 0 'undecided\|unchecked'
}

expect_settled 0 --range 0..1e6 --from field=10,2 --within 3 double float field=10,2
expect_settled 1 --range 0..1e9 --from field=12,2 --worst double float field=12,2
expect_settled 0 --range 0..1e300 --within 1 --worst x87 double
expect_settled 1 --range -1000..1000 --worst field=9,3:half-away double half
expect_settled 0 --range -1e308..1e308 --from double --within 45 --worst digits=15 double
expect_count 1 '^  off by  *45 ulp$'

# The work runs out among tiny numbers, and the everyday ones of both signs are still decided.
for stage in x87 quad; do
  expect_exit 1 --range -1e6..1e6 --examples 0 "$stage" digits=15
  expect_count 1 '^  undecided'
  expect_count 1 '^  undecided  *[[(]0x[^ ]*, 1e-40)$'
done

# A tolerance that's nearly as long as an argument can be, and the worst case of the widest formats.
expect_exit 0 --range 1e-9000..1e9000 --within "$(printf '%0100000d' 0 | tr 0 9)" \
  bits=3,-40000,40000 "digits=$widest"
expect_exit 1 --range -1e200000..1e200000 --from "digits=$widest" --within 1 --worst \
  "bits=$widest" digits=1200,-40000,40000 bits=2000,-40000,40000
expect_count 1 '^Worst case:$'
expect_count 1 '^  off by  *infinity$'
expect_count 0 '^  all differ\|^  some differ\|^Example'

# Fractions that are nearly as long as an argument can be, with digits that end and that don't.
threes=$(printf '%032000d' 0 | tr 0 3)
expect_exit 0 --input "${threes}${threes}/${threes}${threes}0" --from digits=1 quad double
expect_count 1 '^  input  *0.1$'
expect_exit 0 --input "-1/${threes}${threes}${threes}${threes}" double float
expect_count 1 '^  input  *-1/3*3 (about -3e-128000)$'
expect_settled 1 --range "${threes}4/${threes}3..${threes}5/${threes}3" --worst double float:away
expect_count 1 '^  all differ  \[3*4/3*, 3*5/3*\]$'
expect_settled 1 --range "0..${threes}${threes}/${threes}${threes}1" --from digits=17 x87 double

# A report that can't be written isn't mistaken for a verdict.
code=0
"$PROGRAM" --range 1..2 double:odd float > /dev/full 2> err || code=$?
[ "$code" = 4 ]
