# Notes

## Open questions about the spec
- Is the promise of about 10 seconds meant to cover `--difficulty` and `--scramble` too? It's taken
  to be for a plain run. Counting a million starts with 100 buttons can add over 20 seconds, and
  counting fewer would change the table. README.md warns of it.

The owner has settled these:
- A press can't be undone. Buttons only go forward, and a solution's length is its presses.
- The search for a change to one wire stops at 1,000 steps, even if more steps would do.
- When the search for a shortest solution runs out, the best one found and an honest bound are
  enough. Long solutions and long waits on doors with hundreds of dials or buttons are accepted, so
  long as README.md warns of them.
- The report lists a few combinations that change nothing, from which all the others are built.
- Where a kept button would do with fewer steps or wires, the sentence that says none would is just
  left out.

## Rules that must always hold
1. Replaying a solution leaves every dial on its goal.
2. A door is only called impossible with a weighted dial total whose remainder no button can alter,
   and which differs between the start and the goal.
3. A solution is only called shortest when no way to open the door has fewer presses.
4. Every combination that's said to change nothing changes nothing, and none is left out.
5. The share of positions that can be reached is exact.
6. A suggested wiring change really makes the door open.
7. A change to one wire is only called the smallest when no change of fewer steps would do.
8. A studio door is never explained with more dials than it needs. A studio door has at most 12
   dials and 16 buttons, and no dial of more than 60 positions.
9. When the report says that no change to fewer wires of one button would do, none would.
10. A start that's said to take N presses opens the door in N, and in no fewer.
11. Every row's count in the difficulty table is exact, and the rows add up to the number of
    positions that can be reached.
12. When the report says what the hardest start takes, no start that can open the door takes more.
13. A kept button is never rewired.
14. Unless every button is kept, an impossible door gets a rewiring that opens it.
15. A name is never silently cut short.
16. A solution is never longer than a way that presses just one button.
17. A start in a counted row is reported with just that row's number of presses.

## Other rules
- A door needs a dial and a button. A dial may have one position, and a button may turn nothing.
- Lines may come in any order. A name is one word with no `+`, `#` or control character. No two
  dials share a name, and no two buttons do. A button names a dial at most once.
- A `#` is refused in a wire's dial too, as in `sun#+1`. But `sun-1#` is a turn and a comment if
  there's a dial sun, even if there's also a dial `sun-1`.
- Any Unicode space separates words, and a line ends with LF, CR LF or CR.
- A button's name can't read as a turn of one of the door's dials, as `sun-1` does if there's a dial
  sun. That's taken as a forgotten name.
- The same door and options always give the same report. When the search runs out, shortening a
  solution stops after a fixed amount of arithmetic, and never by the clock.
- A way that presses just one button replaces the solution that was found only if it's shorter.
  Ties go to the earliest button.
- Of the totals that diagonalizing gives for an impossible door, the one with the fewest dials is
  shown. On a larger door than a studio door, another total may have fewer still.
- If a studio door has a total with fewer dials than that one, the fewest are shown. Ties go to the
  earliest dials, compared in file order as in a dictionary.
- In a total, a name that doesn't begin with a letter, or that has a `×`, is written as `(dial 2)`.
- `--keep` takes the next argument as a button's exact name, even if it begins with a dash. Each
  name that the door doesn't have gets a line on standard error.
- A rescue is chosen as below, from the buttons that aren't kept. Kept ones still count toward a
  studio door's 16, and in rules 7 and 9. One that only ties with the rescue doesn't break those.
- A change to one wire is looked for up to 1,000 steps either way. Ties go to the earliest dial,
  then the earliest button, then forward.
- Steps are counted round the dial, and a changed turn is written without whole laps. So +13 on a
  dial of 4 becomes +2 after one step forward.
- If one wire won't do, one of the first 32 buttons that aren't kept is rewired so that a single
  press of it finishes the door. That always works. On a larger door than a studio door, fewer wires
  may do. The report says so if three or more change, whether or not buttons are kept.
- If fewer wires than that would rescue a studio door, the fewest are changed, over all the buttons
  that aren't kept and any number of presses. Adding or removing a wire counts as changing it. Ties
  go to the earliest button, then the earliest dials. Then each wire in turn takes the fewest steps
  that still allow a rescue, forward on a tie.
- For an impossible door, the share and the combinations are those of the door before its rescue,
  and the exit code is 1 even though the rescue opens it.
- The difficulty table and a scramble use the door's own goal and wiring, before any rescue. The
  exit code still speaks of the door in the file.
- Rows are counted whole, from 0 presses up, and stop before the first that would take their sum
  past the limit. Row 0 is always counted. A scramble counts them even without `--difficulty`.
- If the door's own start is in a counted row, a solution that already has that row's presses stays.
  Otherwise it may get any of its shortest solutions. A rewired door doesn't use the rows.
- In a counted row, a scramble keeps the door's own start if that takes N. Otherwise it chooses the
  start with the fewest dials on their goals. Ties go to the lowest positions, compared in file
  order as in a dictionary.
- Past the counted rows, a scramble is only found if the door's own solution is called shortest and
  has N presses or more. It's the start that leaves that solution's last N presses to make.
- If a scramble keeps the door's own start, and the door's own solution has N presses, that solution
  is repeated. Otherwise the scrambled door may get any of its shortest solutions.
