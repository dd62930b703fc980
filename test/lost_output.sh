#!/bin/sh
# Runs the built program, $PROGRAM, with output that can't be written.
set -eu

[ -w /dev/full ] || { echo "there's no /dev/full" > "$SKIP_FILE"; exit 0; }

cat > door <<'END'
dial wheel size 1000000000 start 0 goal 700000000
button forward wheel+1
button back wheel-1
END
code=0
"$PROGRAM" --search 0 door > /dev/full 2> err || code=$?
[ "$code" = 3 ] || { echo "lost output exited with $code, not 3"; exit 1; }
