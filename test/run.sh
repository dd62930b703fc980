#!/bin/sh
# Runs the built program, $PROGRAM, on large doors and with output that can't be written.
set -eu
. "$(dirname "$0")/helpers.sh"

# These figures are well known for Lights Out.
lights_out 5 all | expect_exit 0
expect_text "It opens in 15 presses"
expect_text "That's the shortest"
expect_text "1 position in 4 can be reached (8,388,608 of 33,554,432)"
expect_text "3 combinations change nothing"

lights_out 5 corner | expect_exit 1
expect_text "It can't be opened"
expect_text "No smaller change to one wire would do"

# With the first row of buttons kept, one step on another still does.
lights_out 5 corner | expect_exit 1 $(keep_first 5)
expect_count 0 "rewire b[0-4]:"
expect_text "No smaller change to one wire would do"

lights_out 20 all > door
expect_exit 0 door
expect_text "It opens in 224 presses"
expect_text "That's the shortest"

# 100 dials of the largest size. Each button moves one step from the next dial to its own, by turns
# that go almost all the way round. The first dial has to end on its last position, and the last
# dial on $1.
chain() {
  awk -v last="$1" 'BEGIN {
    most = "9223372036854775806"
    for (i = 0; i < 100; i++) {
      goal = i == 0 ? most : i == 99 ? last : 0
      print "dial d" i " size 9223372036854775807 start 0 goal " goal
      if (i < 99) print "button b" i " d" i "-" most " d" (i + 1) "+" most
    }
  }'
}

# The only way is to press each of the 99 buttons 2^63 - 2 times.
chain 1 | expect_exit 0
expect_text "It opens in 913,113,831,648,622,804,794 presses"
expect_text "b98 ×9,223,372,036,854,775,806"
expect_text "That's the shortest"
expect_text "1 position in 9,223,372,036,854,775,807 can be reached"
expect_text "Only full cycles change nothing"

# No button alters the sum of the dials, and 7 is the smallest factor of their size.
chain 2 | expect_exit 1
expect_text "Divide this total of the dials' positions by 7:"
expect_text "  d0 + d1 + d2 + "
expect_text "To rescue it, rewire b0"
expect_text "No smaller change to one wire would do"

chain 2 | expect_exit 1 $(keep_first 98)
expect_text "To rescue it, rewire b98:"
expect_text "The rewired door opens"

chain 2 | expect_exit 1 $(keep_first 99)
expect_text "Every button is kept"

# 300 dials, and 295 buttons that each turn nearly all of them. No one wire can rescue it. This
# takes seconds, but minutes if the equations are solved again for each dial in turn.
drawing_awk 'BEGIN {
  for (i = 0; i < 300; i++) print "dial d" i " size 13 start 0 goal " draw(13)
  for (j = 0; j < 295; j++) {
    line = "button b" j
    for (i = 0; i < 300; i++) line = line " d" i "+" draw(13)
    print line
  }
}' > door
within 60 expect_exit 1 door
expect_text "1 position in 371,293 can be reached"
expect_text "The rewired door opens"

# Runs a studio door, which may take a few seconds. The limit leaves room for a slow machine.
expect_studio_answer() {
  within 20 expect_exit 1 "$@" door
  expect_text "No change to fewer wires of one button would do"
}

# The largest studio door, on which the most sets have to be tried. Its 16 buttons turn 12 dials of
# 59 by the powers of their numbers up to the 4th, and its goals are the 5th powers. A polynomial
# of degree 5 has at most 5 roots, so any 5 dials can be put on their goals, and no 6. So a total
# needs 6 dials, and a rescue needs a wire for each of the other 7.
awk 'BEGIN {
  for (i = 1; i <= 12; i++) print "dial d" i " size 59 start 0 goal " i ^ 5 % 59
  for (j = 0; j < 16; j++) {
    line = "button b" j
    for (i = 1; i <= 12; i++) line = line " d" i "+" i ^ (j % 5)
    print line
  }
}' > door
expect_studio_answer
expect_count 6 "going round"
expect_count 7 "instead of"

# With a button kept, the sets are tried once more, in case that one would do with fewer wires.
expect_studio_answer --keep b0
expect_text "To rescue it, rewire b1:"
expect_count 7 "instead of"

expect_studio_answer $(keep_first 15)
expect_text "To rescue it, rewire b15:"
expect_count 7 "instead of"

# Here each button does what no other can, for one of the three primes in 60.
drawing_awk 'BEGIN {
  split("12 15 20", factors)
  for (i = 0; i < 12; i++) print "dial d" i " size 60 start 0 goal " draw(60)
  for (j = 0; j < 16; j++) {
    line = "button b" j
    for (i = 0; i < 12; i++) line = line " d" i "+" draw(60) * factors[j % 3 + 1]
    print line
  }
}' > door
expect_studio_answer
expect_text "The rewired door opens"

# This one is too large for the default search, which has to stop by itself and say so.
cat > door <<'END'
dial wheel size 1000000000 start 0 goal 700000000
button forward wheel+1
button back wheel-1
END
expect_exit 0 door
expect_text "back ×300,000,000"
expect_text "There may be a shorter way"

if [ -w /dev/full ]; then
  code=0
  "$PROGRAM" --search 0 door > /dev/full 2> err || code=$?
  [ "$code" = 3 ] || { echo "lost output exited with $code, not 3"; exit 1; }
fi
