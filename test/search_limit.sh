#!/bin/sh
# Runs the built program, $PROGRAM, on a door that's too large for the default search. That has to
# stop by itself, and say so.
set -eu
. "$(dirname "$0")/helpers.sh"

cat > door <<'END'
dial wheel size 1000000000 start 0 goal 700000000
button forward wheel+1
button back wheel-1
END
expect_exit 0 door
expect_text "back ×300,000,000"
expect_text "There may be a shorter way"
