#!/bin/sh
# Runs the built program, $PROGRAM, on doors that have to be answered in about ten seconds.
set -eu
. "$(dirname "$0")/helpers.sh"

expect_no_long_wait 100 100 13
expect_no_long_wait 100 20 1
expect_no_long_wait 100 3 4
expect_no_long_wait 40 40 14
expect_no_long_wait 20 12 37
