# Reviews

## 2027-01-09, at 8293234
I found one bug, which is a long wait. I saw no wrong answer and no crash.

### Bug: some doors take many minutes, where others like them take seconds
    draw() {  # dials, buttons, seed. The sizes are from 2 to 10,000.
      awk -v n=$1 -v m=$2 -v seed=$3 '
      function draw(k) { seed = seed * 48271 % 2147483647; return seed % k }
      BEGIN {
        for (i = 0; i < n; i++) size[i] = 2 + draw(9999)
        for (i = 0; i < n; i++) print "dial d" i " size " size[i] " start 0 goal " draw(size[i])
        for (j = 0; j < m; j++) {
          line = "button b" j
          for (i = 0; i < n; i++) line = line " d" i "+" draw(size[i])
          print line
        }
      }'
    }
    draw 100 100 13 | tmp/main

**The right answer** is a report within about 10 seconds. README.md says that "a door with 100 dials
and 100 buttons takes up to about 10 seconds if its sizes are up to 10,000". The owner accepts long
waits only so long as README.md warns of them (NOTES.md).

**The program** had printed nothing when I stopped it after 570 seconds. With `--search 0`, I
stopped it after 60. Smaller doors do it too:

| Slow door         | Time       | A door like it    | Time |
|-------------------|------------|-------------------|------|
| `draw 100 100 13` | over 570 s | `draw 100 100 12` | 4 s  |
| `draw 100 20 1`   | 417 s      | `draw 100 20 2`   | 2 s  |
| `draw 40 40 14`   | 45 s       | `draw 40 40 13`   | 2 s  |

Of seeds 1 to 16 for these three shapes, 6 doors in 48 took over 10 seconds with `--search 0`. No
studio door that I tried was slow.

### For the owner to decide
- **Should a `#` inside a word be refused?** It starts a comment, so `button red#1 sun+1` is read
  without warning as a button `red` that turns nothing. With `dial sun size 4 start 0 goal 1`, the
  door is then called impossible. NOTES.md rules `#` out of names, but a `+` in one gets an error.
- **Should a larger door's rescue say that fewer wires may do?** Take 13 dials of 7 and one button,
  where 5 presses miss the goal on just two dials. The rescue changed all 13 wires, though 2 would
  do, and with 12 dials it changed 2. README.md warns of this, but the report doesn't.
- **Should the report say when a kept button would give a smaller rescue?** Take `sun` and `moon` of
  size 4, which start at 0 with goals 0 and 1, `button red sun+2 moon+2` and `button blue`. With
  `--keep blue`, two of red's wires are changed, where one of blue's would do. The only sign is a
  missing sentence. This is the open question in NOTES.md.

### What I tried
- 8,000 small doors against a separate brute force, with `--keep`, `--search`, `--difficulty` and
  `--scramble` together. It checked the solutions, totals, shares, combinations, rescues, rows and
  scrambles. All matched.
- About 2,900 studio doors with `--keep`, none of which took over 4 seconds, and 43,000 more with 12
  large dials and `--search 0`.
- About 1,400 doors of up to 20 dials and 40 buttons, many with sizes and turns near 2^63. Every
  solution opened its door, and no kept button was rewired. Six took from 9 to 59 seconds.
- About 190 doors of up to 500 dials and 500 buttons, against README.md's times and memory.
- Buttons named `--help`, `--`, `a=b` or with emoji, odd `--keep` arguments, a byte order mark, text
  that isn't UTF-8, an empty file, a door given twice, a report piped back in, and lost output.

## 2027-01-09, a second look, at d672d2f
I found no new bug, and saw no wrong answer and no crash. The bug above is still open, and reaches
much smaller doors than were listed.

### More cases of the open bug: three buttons are enough
These use `draw` from above. The right answer is again a report within about 10 seconds, which
README.md promises for 100 dials of these sizes even with 100 buttons.

| Slow door       | Time  | A door like it | Time |
|-----------------|-------|----------------|------|
| `draw 100 4 1`  | 159 s | `draw 100 4 2` | 4 s  |
| `draw 100 3 11` | 107 s | `draw 100 3 5` | 6 s  |
| `draw 100 3 4`  | 93 s  | `draw 100 3 5` | 6 s  |

Of seeds 1 to 16 with 100 dials and 3, 4, 6 or 10 buttons, 12 doors in 64 took 25 seconds or more
with `--search 0`. So did `draw 50 4 20`, and `draw 20 12 37` took 16. I ran up to four at a time.

### For the owner to decide
Both follow from the settled rule that the best solution found and an honest bound are enough, and
every figure in them is true. So I don't count them as bugs.

- **Is it acceptable that a studio door's solution can be eight times too long?** README.md only
  warns of that "on a door with dozens of buttons". Here 15 presses of one button open the door:

      studio() {  # seed. There are 12 dials of up to 60 positions, and 16 buttons.
        awk -v seed=$1 '
        function draw(k) { seed = seed * 48271 % 2147483647; return seed % k }
        BEGIN {
          for (i = 0; i < 12; i++) size[i] = 2 + draw(59)
          for (j = 0; j < 16; j++) {
            line = "button b" j
            for (i = 0; i < 12; i++) line = line " d" i "+" (turn[j, i] = draw(size[i]))
            print line
          }
          for (i = 0; i < 12; i++)
            print "dial d" i " size " size[i] " start 0 goal " turn[0, i] * 15 % size[i]
        }'
      }
      studio 34 | tmp/main

  The report gives 123 presses of 15 different buttons, and says that there may be a shorter way of
  at least 12. Of seeds 1 to 100, 25 got from 51 to 123 presses. A designer could miss that a player
  opens such a door by leaning on one button. `--search 20000000` finds `b0 ×15`, in 25 seconds.
- **Should the door's own solution be shortened when the counted rows hold a shorter one?**

      dial wheel size 1000000 start 0 goal 700000
      button a wheel+5
      button b wheel+1
      button c wheel-2
      button d wheel-3

  With `--difficulty --scramble 100000`, one report says "It opens in 130,681 presses" and "There
  may be a shorter way", then "The hardest start takes 125,001 presses". It ends by giving the same
  start back as the scramble, opened by `d ×100,000`. A studio door with dials of 60, 60, 60 and 4
  likewise got 42 presses, above a hardest start of 25. The ticket for those options did ask for the
  rest of the report to stay unchanged.

### What I tried
- 5,000 doors of up to 25 dials and 10 buttons, some with sizes near 2^63, with all the options
  together. Separate arithmetic checked the verdicts, totals, shares, cycles, combinations, rescues'
  lines, replays, rows and scrambles, including those past the counted rows. All matched.
- 12,400 doors built from a known solution, to compare lengths. 12,000 of them had `--search 0`, and
  the worst of those were run again without it.
- About 470 doors with `--difficulty`, most of them near the limit of a million starts. No studio
  door took over 5 seconds. Six dials of 10 with 100 buttons took 24.
- About 128,000 studio doors with `--search 0`, each a small change to the slowest so far, in case
  one had the open bug. The slowest took about 4 seconds with the full search and the rows.
- About 100 chains, rings and densely wired doors of 100 to 500 dials of one size, which all met
  README.md's times. Doors with up to 2,000 dials and few buttons took at most 623 MB.
- Odd numbers and signs, names such as `a-1` beside `a`, joined and accented letters, other Unicode
  line breaks, repeated and extreme options, a link, a folder, and closed input or output.
