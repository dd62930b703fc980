#!/bin/sh
# Runs the built program, $PROGRAM, on doors whose dials are as large as they can be.
set -eu
. "$(dirname "$0")/helpers.sh"

# 100 dials of the largest size. Each button moves one step from the next dial to its own, by turns
# that go almost all the way round. The first dial has to end on its last position, and the last
# dial on $1.
chain() {
  awk -v last="$1" 'BEGIN {
    most = "9223372036854775806"
    for (i = 0; i < 100; i++) {
      goal = i == 0 ? most : i == 99 ? last : 0
      print "dial d" i " size 9223372036854775807 start 0 goal " goal
      if (i < 99) print "button b" i " d" i "-" most " d" (i + 1) "+" most
    }
  }'
}

# The only way is to press each of the 99 buttons 2^63 - 2 times.
chain 1 | expect_exit 0
expect_text "It opens in 913,113,831,648,622,804,794 presses"
expect_text "b98 ×9,223,372,036,854,775,806"
expect_text "That's the shortest"
expect_text "1 position in 9,223,372,036,854,775,807 can be reached"
expect_text "Only full cycles change nothing"

# No button alters the sum of the dials, and 7 is the smallest factor of their size.
chain 2 | expect_exit 1
expect_text "Divide this total of the dials' positions by 7:"
expect_text "  d0 + d1 + d2 + "
expect_text "To rescue it, rewire b0"
expect_text "No smaller change to one wire would do"

chain 2 | expect_exit 1 $(keep_first 98)
expect_text "To rescue it, rewire b98:"
expect_text "The rewired door opens"

chain 2 | expect_exit 1 $(keep_first 99)
expect_text "Every button is kept"
