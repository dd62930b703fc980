#!/bin/sh
# Runs the built program, $PROGRAM, on doors that have to be answered in about ten seconds. The
# limits leave room for a slow machine.
set -eu
. "$(dirname "$0")/helpers.sh"

within 30 expect_drawn_door_opens 100 100 13
within 30 expect_drawn_door_opens 100 20 1
within 30 expect_drawn_door_opens 100 3 4
within 30 expect_drawn_door_opens 40 40 14
within 30 expect_drawn_door_opens 20 12 37

# slow/waits.sh draws many more of these.
within 30 expect_drawn_door_opens 100 4 1 pairs
within 30 expect_drawn_door_opens 100 100 2 split
within 30 expect_drawn_door_opens 100 30 1 lone
within 30 expect_drawn_door_opens 100 85 3 prime
