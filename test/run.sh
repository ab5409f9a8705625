#!/bin/sh
# Tests the output and exit codes of the built program, $PROGRAM. It runs in an empty folder.
set -eu
. "$(dirname "$0")/expect.sh"

expect_exit 1 --input 7.038531e-26 double float
expect_text out 'rounded once  0x1.5c87fap-84'
expect_exit 0 --input 0.1 double float

expect_exit 2 --input 1 double flaot
expect_text err 'no such format'

expect_exit 0 --help
expect_text out 'field=P,S'
expect_text out '--within N'
expect_text out '--worst'
expect_text out 'a fraction A/B'
