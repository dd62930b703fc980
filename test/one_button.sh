#!/bin/sh
# Runs the built program, $PROGRAM, on a studio door that one button opens. The whole default search
# doesn't get that far.
set -eu
. "$(dirname "$0")/helpers.sh"

cat > door <<'END'
dial d0 size 37 start 0 goal 20
dial d1 size 6 start 0 goal 3
dial d2 size 24 start 0 goal 12
dial d3 size 40 start 0 goal 5
dial d4 size 56 start 0 goal 43
dial d5 size 40 start 0 goal 30
dial d6 size 20 start 0 goal 5
dial d7 size 7 start 0 goal 5
dial d8 size 34 start 0 goal 33
dial d9 size 24 start 0 goal 6
dial d10 size 27 start 0 goal 21
dial d11 size 28 start 0 goal 13
button b0 d0+1 d2+3 d3+28 d4+41 d5+14 d6+11 d8+31 d9+10 d10+19 d11+17
button b1 d0+26 d1+5 d2+6 d3+28 d4+10 d5+14 d6+13 d7+6 d8+26 d9+21 d10+25 d11+21
button b2 d0+36 d1+4 d2+6 d3+34 d4+43 d5+27 d6+9 d7+2 d8+32 d9+7 d10+26 d11+13
button b3 d0+30 d1+4 d2+4 d3+19 d4+48 d5+19 d6+18 d7+5 d8+30 d9+12 d10+26 d11+19
button b4 d0+6 d1+5 d2+11 d3+8 d4+16 d5+9 d6+10 d7+6 d8+4 d9+17 d10+12 d11+5
button b5 d0+26 d1+5 d2+20 d3+27 d4+29 d5+18 d6+19 d7+5 d8+9 d9+10 d10+23 d11+27
button b6 d0+13 d1+5 d2+8 d4+48 d5+1 d6+12 d7+3 d8+8 d9+13 d10+4 d11+9
button b7 d2+23 d3+2 d4+48 d5+19 d6+3 d8+33 d9+1 d10+1 d11+16
button b8 d1+1 d2+5 d3+28 d4+23 d5+14 d6+2 d8+12 d9+8 d10+15
button b9 d0+8 d1+1 d2+3 d3+10 d4+54 d5+2 d6+12 d7+6 d8+14 d9+6 d10+6 d11+20
button b10 d0+34 d1+1 d2+10 d3+14 d4+52 d6+19 d8+16 d9+10 d10+7 d11+21
button b11 d0+26 d2+10 d3+26 d4+18 d5+36 d6+5 d7+2 d8+26 d9+21 d10+3 d11+13
button b12 d0+3 d1+3 d2+13 d3+31 d4+50 d5+1 d6+10 d7+3 d8+8 d9+4 d10+5 d11+11
button b13 d0+30 d1+3 d2+20 d3+32 d4+5 d5+20 d6+6 d7+3 d8+2 d9+14 d10+26 d11+7
button b14 d0+14 d1+3 d2+5 d3+32 d4+41 d5+21 d6+5 d7+1 d8+2 d9+20 d10+14 d11+1
button b15 d0+35 d1+5 d2+14 d3+19 d4+3 d5+6 d6+9 d7+1 d8+20 d9+7 d10+3 d11+6
END
expect_exit 0 door
expect_text "It opens in 15 presses:"
expect_count 1 "^  b5 ×15$"
expect_text "That's the shortest"
