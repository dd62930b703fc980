#!/bin/sh
# Runs the built program, $PROGRAM, on the studio doors that take longest to explain and rescue.
set -eu
. "$(dirname "$0")/helpers.sh"

# Runs a studio door, which may take a few seconds. The limit leaves room for a slow machine.
expect_studio_answer() {
  within 20 expect_exit 1 "$@" door
  expect_text "No change to fewer wires of one button would do"
}

# The largest studio door, on which the most sets have to be tried. Its 16 buttons turn 12 dials of
# 59 by the powers of their numbers up to the 4th, and its goals are the 5th powers. A polynomial
# of degree 5 has at most 5 roots, so any 5 dials can be put on their goals, and no 6. So a total
# needs 6 dials, and a rescue needs a wire for each of the other 7.
awk 'BEGIN {
  for (i = 1; i <= 12; i++) print "dial d" i " size 59 start 0 goal " i ^ 5 % 59
  for (j = 0; j < 16; j++) {
    line = "button b" j
    for (i = 1; i <= 12; i++) line = line " d" i "+" i ^ (j % 5)
    print line
  }
}' > door
expect_studio_answer
expect_count 6 "going round"
expect_count 7 "instead of"

# With a button kept, the sets are tried once more, in case that one would do with fewer wires.
expect_studio_answer --keep b0
expect_text "To rescue it, rewire b1:"
expect_count 7 "instead of"

expect_studio_answer $(keep_first 15)
expect_text "To rescue it, rewire b15:"
expect_count 7 "instead of"

# Here each button does what no other can, for one of the three primes in 60.
drawing_awk 'BEGIN {
  split("12 15 20", factors)
  for (i = 0; i < 12; i++) print "dial d" i " size 60 start 0 goal " draw(60)
  for (j = 0; j < 16; j++) {
    line = "button b" j
    for (i = 0; i < 12; i++) line = line " d" i "+" draw(60) * factors[j % 3 + 1]
    print line
  }
}' > door
expect_studio_answer
expect_text "The rewired door opens"
