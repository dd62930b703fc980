# Linked Dial Puzzle Workshop

`dials` is a command for designers of puzzle doors on which each button turns several dials of
different sizes. You describe a door, and it finds a short way to open it. It also says what share
of the positions can be reached, and which combinations of presses change nothing.

If the door is impossible, the report explains why, and suggests a small wiring change that rescues
it. If you ask, it shows how hard the door can be, and finds a start that's as hard as you want.

## Solving a door
A door's file has a line for each dial and each button. A dial has a size, a start and a goal. A
button lists its **wires**, which say how far one press turns each dial. These commands build the
program as tmp/main, write a door and solve it:

    stet build
    cat > tmp/observatory <<'END'
    dial sun size 4 start 0 goal 1    # its positions are 0 to 3
    dial moon size 6 start 0 goal 3
    button red sun+1 moon+1           # sun-1 would turn it backward
    button blue moon+2
    END
    tmp/main tmp/observatory

The last command prints this report:

    The door has 2 dials and 2 buttons.

    It opens in 2 presses, in any order:
      red ×1, blue ×1
    That's the shortest: every way with fewer presses has been ruled out.

    1 position in 2 can be reached (12 of 24).

    Each button changes nothing after a full cycle:
      red ×12, blue ×3
    Full cycles aside, 2 combinations change nothing. Repeat and add up these lines to get them all:
      red ×4, blue ×1

A `#` starts a comment, even straight after a number. But one that's inside or at the end of a
dial's or button's name, as in `F#` or `red#1`, is refused.

### When it's impossible
With no file, the program reads standard input. Moving the moon's goal to 2 makes this door
impossible:

    sed 's/goal 3/goal 2/' tmp/observatory | tmp/main

The report then gives a weighted **total** of the dials, whose remainder no button can alter:

    It can't be opened. Divide this total of the dials' positions by 2:
      sun + moon
    No button can alter the remainder, and the goal needs a different one:
                        total  remainder
      at the start          0          0
      at the goal           3          1
      pressing red         +2          0
      pressing blue        +2          0
      sun going round      -4          0
      moon going round     -6          0

Further down it gives a **rescue**, which rewires one button, and then it solves the rewired door:

    To rescue it, rewire blue:
      turn sun by +1 instead of 0
    No smaller change to one wire would do. Its line becomes:
      button blue sun+1 moon+2

## Options

### `--replay`
This shows where the dials point after each button's presses.

### `--search N`
This sets how many positions the search for a shortest solution may keep, and how many starts
`--difficulty` and `--scramble` may count. The defaults are under [Limits](#limits).

### `--keep BUTTON`
This says that a button is already built, and mustn't be rewired. Give it once for each such button.

    sed 's/goal 3/goal 2/' tmp/observatory | tmp/main --keep blue

The rescue is then chosen in the same way from the other buttons:

    To rescue it, rewire red:
      turn moon by +2 instead of +1
    No smaller change to one wire would do. Its line becomes:
      button red sun+1 moon+2

Players can still press a kept button, and the rest of the report doesn't change. The sentences "No
smaller change" and "No change to fewer wires" still speak of every button, so they're left out if a
kept button would do with fewer steps or wires. If an impossible door's buttons are all kept, the
report says "Every button is kept, so no rewiring is suggested."

### `--difficulty` and `--scramble N`
These help you to choose a start, alone or together. Both use the door's own goal and wiring, so
they can also save an impossible door without touching a wire. A start **takes** N presses if its
shortest solution has N, and the starts that take as many as each other make a **row**.

    tmp/main --difficulty --scramble 4 tmp/observatory

`--difficulty` adds a table of the rows:

    The starts that can open it, by their shortest solution:
                 starts
      0 presses       1
      1 press         2
      2 presses       3
      3 presses       3
      4 presses       2
      5 presses       1
    The hardest start takes 5 presses.

`--scramble N` ends the report with a start that takes N presses, or the most if N is `hardest`:

    To make it take 4 presses without rewiring, use these lines:
      dial sun size 4 start 2 goal 1
      dial moon size 6 start 4 goal 3

    The scrambled door opens in 4 presses, in any order:
      red ×3, blue ×1
    That's the shortest: every way with fewer presses has been ruled out.

Both options count the rows. If the door's own start is in a counted row, its solution and replay
are of a shortest way, even if the search alone would have run out.

## Exit codes
| Code | What it means |
|-|-|
| 0 | The door opens. |
| 1 | The door is impossible. |
| 2 | The file or an option is wrong. That includes keeping a button that the door doesn't have. |
| 3 | Some of the output was lost. |

The code speaks of the door in the file, so it's 1 even if a rescue or a scramble opens that door.

## Limits
**Numbers.** Sizes and turns go up to 2^63 - 1, and the N of `--scramble` is a whole number from 0
to 2^63 - 1. A solution's counts have no limit.

**Totals and rescues.** A **studio door** has at most 12 dials and 16 buttons, and no dial of more
than 60 positions. Its total has as few dials as possible. If one wire can't rescue it, as few wires
of one button as possible are changed, and the report says "No change to fewer wires of one button
would do", unless a kept button makes that false. A larger door may get more dials and more wires
than it needs. If its rescue changes three or more wires, the report says "A change to fewer wires
may do."

**The search.** By default it keeps a few seconds' worth of positions, in about 500 MB. If it runs
out, the report gives the best solution that it could find, and a length that none is below. If the
shortest way takes several buttons, even a studio door's solution can then be far longer than the
shortest. With hundreds of buttons, it can be about 10^40 presses where 3 would do.

**The rows.** Whole rows are counted, up to 1,000,000 starts by default. On a door with more than 20
dials the default is 30,000,000 ÷ (dials + 10), to keep to about 500 MB. If starts are left over, a
last row, `more`, gives their number, and the hardest start isn't found. Nor is a scramble past the
counted rows, unless the door's own solution is called shortest and has N presses or more. A door
with few buttons can have as many rows as starts, so its table can have a million lines.

**Time.** These times are for a plain run, without `--difficulty` or `--scramble`.

| The door | How long it takes |
|-|-|
| A studio door | A few seconds at most, even with `--keep` |
| 100 dials and 100 buttons, with sizes up to 10,000 | Up to about 10 seconds |
| 500 dials and 500 buttons, with sizes up to 100 | About a minute |

The slowest doors can run a little over. Some with 100 dials have taken about 12 seconds, or 17 on a
slower machine. With larger sizes, such doors can take minutes or longer. Hundreds of buttons or
more are slow even with few dials. `--keep` needs a second search, so a large door's rescue can take
a few times as long. With `--difficulty` and `--scramble`, a studio door takes less than about ten
seconds, but with 100 buttons either option can add about half a minute.

## How far you can trust a report
The proofs begin with the door that was read from the file, and end with the figures that are handed
over to be worded. They don't show that the program finishes.

### What's proved
- Each check in the next list is enough for any door and any number of presses, and no answer
  reaches the report without it. Each paragraph is about your own door, its rescue or its scramble.
- A kept button is never rewired. An impossible door's report has a rescue unless all are kept.
- "That's the shortest", "No smaller change" and "No change to fewer wires" are only picked when
  they're true, given those checks. The last two are then true of every button, kept or not.
- With no button kept, a rescue says "No smaller change" whenever up to 1,000 steps on one wire
  would do, and a studio door's rescue always says that or "No change to fewer wires".
- "A change to fewer wires may do" is picked just for a larger door's rescue of three or more wires.
- Each row's count is exact. So are `more` and the hardest start, given the share, which is checked.
  The rows and `more` add up to the number of positions that can be reached.
- If the door's own start is in a counted row, it's given just that row's presses, as the shortest.
- A scrambled door differs only in its starts, and can't be opened in fewer presses than were asked
  for. A scramble is found in every counted row, and past them as [Limits](#limits) says.
- A count is written with the right digits.

### What's checked on every run
The solver isn't proved, so its answers are checked before anything is printed. If a check failed,
the program would crash and not answer. So if there's a report, these are true of its figures:

- Replaying a solution, in any order, leaves every dial on its goal. One for a scramble or a counted
  row has just the presses that its start is said to take.
- Nothing opens the door in fewer presses than a solution that's called shortest, or otherwise than
  the bound that's given. No solution is longer than a way that presses just one button.
- No presses open a door that's called impossible. Its total keeps the start's remainder after any
  presses, and has a different one at the goal. On a studio door, no total with fewer dials does so.
- The share of positions is exact.
- The full cycles and the listed combinations change nothing. Full cycles aside, any presses that
  change nothing are a sum of the listed ones, and their number is exact.
- A rewired door opens, with the same dials, starts and goals, and only one button changed.
- Among the buttons that aren't kept, the rescue is the smallest change to one wire, with ties as in
  NOTES.md, if up to 1,000 steps would do. Otherwise a studio door's has as few wires as possible.

### What's only tested
- The program finishes, and its answers and rescues pass the checks, so it doesn't crash. Tests draw
  doors of up to 20 dials and 20 buttons, or up to 4 with the largest sizes and turns. Scripts run a
  few doors of up to 400 dials, and two with 100 dials of the largest size.
- The printed lines and tables say what was found. Tests read reports back, and do what they say.
- The file and the options are read rightly, including where a `#` is refused, and the exit codes
  and the test for a studio door are right.
- The times hold. test/waits.sh times a few doors of up to 100 dials and 100 buttons, and
  slow/waits.sh many more.
- A full cycle is the fewest presses of its button that change nothing.
- The search finishes on small doors. A solution that isn't called shortest is a best effort.
- The other choices follow NOTES.md: which of two tied solutions is shown, which total, which rescue
  of several wires, where the rows stop and which start a scramble picks. Models that try every
  choice check totals on up to 7 dials, rescues on up to 6, and rows on up to 3.
- `--keep` changes nothing but the rescue, and only leaves a sentence out when it would be false.

## Finding your way in the code
NOTES.md has the rules that must always hold, and the finer rules that aren't given here. These
files are in src/, and the lemmas for their claims are in src/proofs/.

| Files | What they do |
|-|-|
| main.stet, door_file.stet | They read the options and the door. |
| analysis.stet, workshop.stet, report.stet | They gather the answers, order them and word them. |
| door.stet, diagonal.stet | They say what presses do, and diagonalize the door's equations. |
| verdict.stet | It has each answer checked, by door.stet, totals.stet or plan.stet. |
| search.stet, shorten.stet, one_button.stet | They look for a shortest solution, or else a short one. |
| explain.stet | It picks the total for an impossible door. |
| idle.stet, share.stet | They check the combinations, and count the positions. |
| rescue.stet, rewiring.stet | They choose a rescue, and apply it. |
| one_wire.stet, few_wires.stet, others.stet | They rule out smaller rescues. |
| difficulty.stet, scramble.stet | They count the rows, and choose a start. |

A module's tests are beside it, and those that run the whole command are in src/command/. The tests'
models are src/model.tests, which tries every press, and src/large_model.tests, which does plain
arithmetic. The scripts in test/ run the built program on large doors. To check a change, run
`stet prove --thorough`, and then `stet test --thorough --scripts`.
