# Linked Dial Puzzle Workshop

`dials` solves puzzles in which each button turns several dials of different sizes.
