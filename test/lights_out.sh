#!/bin/sh
# Runs the built program, $PROGRAM, on Lights Out, with up to 400 dials.
set -eu
. "$(dirname "$0")/helpers.sh"

# These figures are well known for Lights Out.
lights_out 5 all | expect_exit 0
expect_text "It opens in 15 presses"
expect_text "That's the shortest"
expect_text "1 position in 4 can be reached (8,388,608 of 33,554,432)"
expect_text "3 combinations change nothing"

lights_out 5 corner | expect_exit 1
expect_text "It can't be opened"
expect_text "No smaller change to one wire would do"

# With the first row of buttons kept, one step on another still does.
lights_out 5 corner | expect_exit 1 $(keep_first 5)
expect_count 0 "rewire b[0-4]:"
expect_text "No smaller change to one wire would do"

lights_out 20 all > door
expect_exit 0 door
expect_text "It opens in 224 presses"
expect_text "That's the shortest"
