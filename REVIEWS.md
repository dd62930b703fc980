# Reviews

## 2027-01-09, at 8293234
I found one bug, which is a long wait. I saw no wrong answer and no crash.

### Bug: some doors take many minutes, where others like them take seconds
    draw() {  # dials, buttons, seed. The sizes are from 2 to 10,000.
      awk -v n=$1 -v m=$2 -v seed=$3 '
      function draw(k) { seed = seed * 48271 % 2147483647; return seed % k }
      BEGIN {
        for (i = 0; i < n; i++) size[i] = 2 + draw(9999)
        for (i = 0; i < n; i++) print "dial d" i " size " size[i] " start 0 goal " draw(size[i])
        for (j = 0; j < m; j++) {
          line = "button b" j
          for (i = 0; i < n; i++) line = line " d" i "+" draw(size[i])
          print line
        }
      }'
    }
    draw 100 100 13 | tmp/main

**The right answer** is a report within about 10 seconds. README.md says that "a door with 100 dials
and 100 buttons takes up to about 10 seconds if its sizes are up to 10,000". The owner accepts long
waits only so long as README.md warns of them (NOTES.md).

**The program** had printed nothing when I stopped it after 570 seconds. With `--search 0`, I
stopped it after 60. Smaller doors do it too:

| Slow door         | Time       | A door like it    | Time |
|-------------------|------------|-------------------|------|
| `draw 100 100 13` | over 570 s | `draw 100 100 12` | 4 s  |
| `draw 100 20 1`   | 417 s      | `draw 100 20 2`   | 2 s  |
| `draw 40 40 14`   | 45 s       | `draw 40 40 13`   | 2 s  |

Of seeds 1 to 16 for these three shapes, 6 doors in 48 took over 10 seconds with `--search 0`. No
studio door that I tried was slow.

### For the owner to decide
- **Should a `#` inside a word be refused?** It starts a comment, so `button red#1 sun+1` is read
  without warning as a button `red` that turns nothing. With `dial sun size 4 start 0 goal 1`, the
  door is then called impossible. NOTES.md rules `#` out of names, but a `+` in one gets an error.
- **Should a larger door's rescue say that fewer wires may do?** Take 13 dials of 7 and one button,
  where 5 presses miss the goal on just two dials. The rescue changed all 13 wires, though 2 would
  do, and with 12 dials it changed 2. README.md warns of this, but the report doesn't.
- **Should the report say when a kept button would give a smaller rescue?** Take `sun` and `moon` of
  size 4, which start at 0 with goals 0 and 1, `button red sun+2 moon+2` and `button blue`. With
  `--keep blue`, two of red's wires are changed, where one of blue's would do. The only sign is a
  missing sentence. This is the open question in NOTES.md.

### What I tried
- 8,000 small doors against a separate brute force, with `--keep`, `--search`, `--difficulty` and
  `--scramble` together. It checked the solutions, totals, shares, combinations, rescues, rows and
  scrambles. All matched.
- About 2,900 studio doors with `--keep`, none of which took over 4 seconds, and 43,000 more with 12
  large dials and `--search 0`.
- About 1,400 doors of up to 20 dials and 40 buttons, many with sizes and turns near 2^63. Every
  solution opened its door, and no kept button was rewired. Six took from 9 to 59 seconds.
- About 190 doors of up to 500 dials and 500 buttons, against README.md's times and memory.
- Buttons named `--help`, `--`, `a=b` or with emoji, odd `--keep` arguments, a byte order mark, text
  that isn't UTF-8, an empty file, a door given twice, a report piped back in, and lost output.
