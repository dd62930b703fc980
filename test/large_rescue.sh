#!/bin/sh
# Runs the built program, $PROGRAM, on an impossible door with hundreds of dials and buttons.
set -eu
. "$(dirname "$0")/helpers.sh"

# 300 dials, and 295 buttons that each turn nearly all of them. No one wire can rescue it. This
# takes seconds, but minutes if the equations are solved again for each dial in turn.
drawing_awk 'BEGIN {
  for (i = 0; i < 300; i++) print "dial d" i " size 13 start 0 goal " draw(13)
  for (j = 0; j < 295; j++) {
    line = "button b" j
    for (i = 0; i < 300; i++) line = line " d" i "+" draw(13)
    print line
  }
}' > door
within 60 expect_exit 1 door
expect_text "1 position in 371,293 can be reached"
expect_text "The rewired door opens"
