# Notes

## Rules that must always hold
1. Replaying a solution leaves every dial on its goal.
2. A solution is only called shortest when no way to open the door has fewer presses.
3. A solution is never longer than a way that presses just one button.
4. A door is only called impossible with a weighted dial total whose remainder no button can alter,
   and which differs between the start and the goal. On a studio door, which README.md defines, that
   total never has more dials than it needs.
5. Every combination that's said to change nothing changes nothing, and none is left out.
6. The share of positions that can be reached is exact.
7. Unless every button is kept, an impossible door gets a rewiring, which really makes it open. A
   kept button is never rewired.
8. When the report says that no smaller change to one wire would do, or no change to fewer wires of
   one button, none would, even on a kept button.
9. A start that's said to take N presses opens the door in N, and in no fewer. A start in a counted
   row is reported with just that row's number of presses.
10. Every row's count in the difficulty table is exact, and the rows add up to the number of
    positions that can be reached.
11. When the report says what the hardest start takes, no start that can open the door takes more.
12. A name is never silently cut short.

## Other rules

### The file and the options
- A door needs a dial and a button. A dial may have one position, and a button may turn nothing.
- Lines may come in any order. A name is one word with no `+` or control character. No two dials
  share a name, and no two buttons do. A button names a dial at most once.
- A `#` is refused in a wire's dial too, as in `sun#+1`. But `sun-1#` is a turn and a comment if
  there's a dial sun, even if there's also a dial `sun-1`.
- Any Unicode space separates words, and a line ends with LF, CR LF or CR.
- A button's name can't read as a turn of one of the door's dials, as `sun-1` does if there's a dial
  sun. That's taken as a forgotten name.
- `--keep` takes the next argument as a button's exact name, even if it begins with a dash. Each
  name that the door doesn't have gets a line on standard error.

### Solutions
- A press can't be undone. Buttons only go forward, and a solution's length is its presses.
- The same door and options always give the same report. When the search runs out, shortening a
  solution stops after a fixed amount of arithmetic, and never by the clock.
- A way that presses just one button replaces the solution that was found only if it's shorter.
  Ties go to the earliest button.
- Long solutions and long waits on doors with hundreds of dials or buttons are only accepted so long
  as README.md warns of them.

### Totals
- Of the totals that diagonalizing gives for an impossible door, the one with the fewest dials is
  shown, unless a studio door has another with fewer still. Ties among those others go to the
  earliest dials, compared in file order as in a dictionary.
- In a total, a name that doesn't begin with a letter, or that has a `×`, is written as `(dial 2)`.

### Rescues
- Kept buttons count toward a studio door's 16. One that only ties with the rescue doesn't take away
  a sentence of rule 8.
- The search for a change to one wire stops at 1,000 steps either way, even if more would do. Ties
  go to the earliest dial, then the earliest button, then forward.
- Steps are counted round the dial, and a changed turn is written without whole laps. So +13 on a
  dial of 4 becomes +2 after one step forward.
- If one wire won't do, one of the first 32 buttons that aren't kept is rewired so that a single
  press of it finishes the door. That always works.
- If fewer wires than that would rescue a studio door, the fewest are changed, over all the buttons
  that aren't kept and any number of presses. Adding or removing a wire counts as changing it. Ties
  go to the earliest button, then the earliest dials. Then each wire in turn takes the fewest steps
  that still allow a rescue, forward on a tie.
- An impossible door's share and combinations are those of the door before its rescue. The rewired
  door's solution doesn't use the rows.

### Rows and scrambles
- Rows are counted from 0 presses up, and stop before the first that would take their sum past the
  limit. Row 0 is always counted.
- In a counted row, a scramble keeps the door's own start if that takes N. Otherwise it chooses the
  start with the fewest dials on their goals. Ties go to the lowest positions, compared in file
  order as in a dictionary.
- Past the counted rows, a scramble is the start that leaves the last N presses of the door's own
  solution to make.
- When the rows or a scramble call for a shortest solution from the door's own start, the solution
  that was already found stays if it's that short. In any other case, any shortest one may be shown.
