#!/bin/sh
# Runs the built program, $PROGRAM, on doors that have to be answered in about ten seconds.
set -eu
. "$(dirname "$0")/helpers.sh"

expect_no_long_wait 100 100 13
expect_no_long_wait 100 20 1
expect_no_long_wait 100 3 4
expect_no_long_wait 40 40 14
expect_no_long_wait 20 12 37

# slow/waits.sh draws many more of these.
expect_no_long_wait 100 4 1 pairs
expect_no_long_wait 100 100 2 split
expect_no_long_wait 100 30 1 lone
expect_no_long_wait 100 85 3 prime
