#!/bin/sh
# Runs the built program, $PROGRAM, with --difficulty and --scramble on large doors.
set -eu
. "$(dirname "$0")/helpers.sh"

# Runs a studio door with both options, which may take ten seconds, or more on a slow machine.
expect_studio_rows() {
  within 30 expect_exit 0 --difficulty --scramble "$1" door
}

# 12 dials of $1 and 16 buttons, with the goal a few presses of each away. Only the first $2 dials
# are free, and the others copy them.
drawn_studio_door() {
  drawing_awk 'BEGIN {
    for (j = 0; j < 16; j++) {
      line = "button b" j
      times = draw(size)
      for (i = 0; i < 12; i++) {
        if (i < free) turn[i] = draw(size)
        line = line " d" i "+" turn[i % free]
        goal[i] += times * turn[i % free]
      }
      print line
    }
    for (i = 0; i < 12; i++) print "dial d" i " size " size " start 0 goal " goal[i] % size
  }' -v size="$1" -v free="$2"
}

# Exactly a million starts can open this one, so the default limit just counts them all.
drawn_studio_door 10 6 > door
expect_studio_rows hardest
expect_text "(1,000,000 of 1,000,000,000,000)"
expect_text "The hardest start takes"
expect_text "The scrambled door opens"

# Here the search and the rows both run to their limits.
drawn_studio_door 60 12 > door
expect_studio_rows 7
expect_text "There may be a shorter way"
expect_text "  more  "
expect_text "The scrambled door opens in 7 presses"

# With one button, each of a million rows has one start.
awk 'BEGIN {
  split("59 53 47 43 41 37 31 29 23 19 17 13", sizes)
  for (i = 1; i <= 12; i++) {
    print "dial d" i " size " sizes[i] " start 1 goal 0"
    line = line " d" i "+1"
  }
  print "button tick" line
}' > door
expect_studio_rows 999999
expect_count 1000000 "^  [0-9,]* press[es]*  *1$"
expect_text "tick ×999,999"

# The search runs out on this door, but the rows hold its start.
cat > door <<'END'
dial wheel size 1000000 start 0 goal 700001
button a wheel+5
button b wheel+1
button c wheel-2
button d wheel-3
END
for options in "--scramble 1" --difficulty; do
  expect_exit 0 $options door
  expect_text "It opens in 100,000 presses"
  expect_count 1 "^  c ×1, d ×99,999$"
  expect_count 0 "There may be a shorter way"
done
expect_text "The hardest start takes 125,001 presses"

# A door with 400 dials counts fewer rows, but its own solution still makes it easier.
lights_out 20 all | expect_exit 0 --difficulty --scramble 100
expect_text "The hardest start wasn't found"
expect_text "The scrambled door opens in 100 presses"

# The hardest Lights Out of side 4 is well known to take 7 presses.
lights_out 4 all | expect_exit 0 --difficulty
expect_text "The hardest start takes 7 presses"
