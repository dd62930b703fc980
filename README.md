# Linked Dial Puzzle Workshop

`dials` solves doors on which each button turns several dials of different sizes. It diagonalizes
the door's whole-number equations, and reports:

- a short solution, and whether it's the shortest
- the share of positions that can be reached
- the combinations of presses that change nothing
- for an impossible door, a weighted total of the dials whose remainder no button can alter, and a
  small wiring change that rescues it
- if you ask, how hard the door can be, and a start that's as hard as you want

## Running it
Build it with `stet build`, which writes tmp/main. Then describe a door:

    cat > /tmp/observatory <<'END'
    dial sun size 4 start 0 goal 1    # its positions are 0 to 3
    dial moon size 6 start 0 goal 3
    button red sun+1 moon+1           # sun-1 would turn it backward
    button blue moon+2
    END
    tmp/main /tmp/observatory

It prints:

    The door has 2 dials and 2 buttons.

    It opens in 2 presses, in any order:
      red ×1, blue ×1
    That's the shortest: every way with fewer presses has been ruled out.

    1 position in 2 can be reached (12 of 24).

    Each button changes nothing after a full cycle:
      red ×12, blue ×3
    Full cycles aside, 2 combinations change nothing. Repeat and add up these lines to get them all:
      red ×4, blue ×1

A `#` inside or at the end of a dial's or button's name, as in `F#` or `red#1`, is refused. Any
other `#` starts a comment, even straight after a number.

With no file it reads standard input. Moving the moon's goal to 2 makes the door impossible:

    sed 's/goal 3/goal 2/' /tmp/observatory | tmp/main

The report then includes:

    It can't be opened. Divide this total of the dials' positions by 2:
      sun + moon
    No button can alter the remainder, and the goal needs a different one:
                        total  remainder
      at the start          0          0
      at the goal           3          1
      pressing red         +2          0
      pressing blue        +2          0
      sun going round      -4          0
      moon going round     -6          0

    To rescue it, rewire blue:
      turn sun by +1 instead of 0
    No smaller change to one wire would do. Its line becomes:
      button blue sun+1 moon+2

A **studio door** has at most 12 dials and 16 buttons, and no dial of more than 60 positions. It's
answered within a few seconds. If it's impossible, its total has as few dials as possible. If one
wire can't rescue it, as few wires of one button as possible are changed, and the report says "No
change to fewer wires of one button would do." (`--keep`, below, can change that.) A larger door may
get more dials and more wires than it needs. If its rescue changes three or more wires, the report
says "A change to fewer wires may do."

`--replay` shows where the dials point after each button's presses. `--search N` sets how many
positions the search for a shortest solution may keep. By default that's a few seconds' worth, and
about 500 MB. If it runs out, the report gives the best solution that it could find, and a length
that none is below. That solution is never longer than a way that presses just one button. But if
the shortest way takes several buttons, even a studio door's solution can be far longer than the
shortest. With hundreds of buttons, it can be about 10^40 presses where 3 would do.

It exits with 0 if the door opens, 1 if it's impossible, 2 for wrong input and 3 if output was lost.

Sizes and turns go up to 2^63 - 1, and counts have no limit. A door with 100 dials and 100 buttons
takes up to about 10 seconds if its sizes are up to 10,000, and one with 500 of each about a minute
if they're up to 100. With larger sizes, such doors can take minutes or longer. Hundreds of
buttons or more are slow even with few dials. Those times are for a plain run, without
`--difficulty` or `--scramble`, and the slowest doors can run a little over. With 100 buttons,
either option can add about half a minute.

## Keeping buttons that are already built
`--keep BUTTON` says that a button mustn't be rewired. Give it once for each such button:

    sed 's/goal 3/goal 2/' /tmp/observatory | tmp/main --keep blue

The rescue is then chosen in the same way from the other buttons:

    To rescue it, rewire red:
      turn moon by +2 instead of +1
    No smaller change to one wire would do. Its line becomes:
      button red sun+1 moon+2

"No smaller change" and "No change to fewer wires" still speak of every button. So the sentence is
left out if a kept button would do with fewer steps or wires. Finding that out takes a second
search, so a large door's rescue can take a few times as long. A studio door still takes a few
seconds at most.

Players can still press a kept button, and the rest of the report doesn't change. If an impossible
door's buttons are all kept, the report says "Every button is kept, so no rewiring is suggested." A
name that isn't one of the door's buttons exits with 2, even if the door opens.

## Choosing how hard it is
A start **takes** N presses if its shortest solution has N. Two options help to choose one, alone or
together. Both use the door's own goal and wiring, so they can also save an impossible door without
touching a wire. The exit code still speaks of the door in the file.

    tmp/main --difficulty --scramble 4 /tmp/observatory

`--difficulty` adds a table:

    The starts that can open it, by their shortest solution:
                 starts
      0 presses       1
      1 press         2
      2 presses       3
      3 presses       3
      4 presses       2
      5 presses       1
    The hardest start takes 5 presses.

`--scramble N` ends the report with a start that takes N presses. N is a whole number from 0 to
2^63 - 1, or `hardest`.

    To make it take 4 presses without rewiring, use these lines:
      dial sun size 4 start 2 goal 1
      dial moon size 6 start 4 goal 3

    The scrambled door opens in 4 presses, in any order:
      red ×3, blue ×1
    That's the shortest: every way with fewer presses has been ruled out.

Both count whole rows, up to a **limit of 1,000,000 starts**, or the number given to `--search`. On
a door with more than 20 dials the default is 30,000,000 ÷ (dials + 10), to keep to about 500 MB.
A studio door takes less than about ten seconds with both options.

With either option, if the door's own start is in a counted row, its solution and replay are of a
shortest way, even if the search alone would have run out.

If starts are left over, a last row, `more`, gives their number, and the hardest start isn't found.
Nor is one past the counted rows, unless the door's own solution is called shortest and has N
presses or more. A door with few buttons can have as many rows as starts, so a million lines.

## What's proved and what's tested
The solver isn't proved. Instead its answers are **checked on every run**, before anything is
printed, and each check is **proved** to be enough for any door and any number of presses, against a
definition that presses one button at a time. If a check failed, the program would crash and not
answer. So if there's a report, this is true of the figures that it was written from:

- Replaying a solution, in any order, leaves every dial on its goal.
- If a door is called impossible, no presses open it. Its total has the same remainder after any
  presses as at the start, and a different one at the goal.
- On a studio door, no total with fewer dials does that.
- If a solution is called shortest, nothing opens the door in fewer presses. Otherwise nothing
  opens it in fewer than the length that the report gives as a bound.
- No solution is longer than a way that presses just one button. That includes a rewired door's.
- The share is exact: just that many different positions can be reached, out of that many.
- Each full cycle changes nothing, and nor does each combination that's listed after them.
- None is left out: full cycles aside, any presses that change nothing are a sum of the listed
  ones. The number of them is exact too.
- A rescued door opens, with the same dials, starts and goals, and only one button changed.
- If changing one wire by up to 1,000 steps would do, the rescue is the smallest such change, with
  ties as in NOTES.md. Otherwise a studio door's rescue changes as few wires as possible. Only the
  buttons that aren't kept are compared.
- When the report says "No smaller change to one wire would do" or "No change to fewer wires of one
  button would do", that's true of every button, kept or not.
- With no button kept, a rescue says "No smaller change" whenever up to 1,000 steps on one wire
  would do, and a studio door's rescue always has one of the two sentences.
- A rescue says "A change to fewer wires may do" just when it changes three or more wires and the
  door isn't a studio door.

It's **proved** that a kept button is never rewired. It's also proved that an impossible door's
report has a rescue unless every button is kept. That a working rescue is always found, so that
there's a report and not a crash, is only tested.

Counting the rows is **proved** too. `more` and the hardest start also rely on the share, which is
checked on every run.

- Each row's count is exactly the number of starts that take that many presses, and `more` is
  exactly the number of other starts that can open the door. They add up to the number of positions
  that can be reached.
- When the report says what the hardest start takes, some start takes that, and no start that can
  open the door takes more.
- If the door's own start is in a counted row, its solution has just that row's presses, and is
  called the shortest. That the solution opens it in that many is checked on every run.
- A scrambled door differs only in its starts, and nothing opens it in fewer than the presses that
  were asked for. That its solution opens it in just that many is checked on every run.
- `--scramble N` never answers without a start if N is a counted row, or if the door's own solution
  is called shortest and has N presses or more.

The proofs begin with the door that was read from the file, and **stop at the wording**. It's proved
that the solution, total, share, combinations and rescue that are handed over to be worded have
passed their checks, for that door or its rewiring, and that the rows and the scramble are that
door's too. It's proved that "That's the shortest", "No smaller change" and "No change to fewer
wires" are only picked when they're true, and that a count is written with the right digits.
Putting those pieces together into lines and tables is only tested.

These are **only tested**:

- The program finishes, and the solver's answers pass the checks, so it doesn't crash. The drawn
  doors have up to 20 dials and 20 buttons, or up to 4 with sizes and turns at and near the largest.
  A script runs a few fixed doors of up to 400 dials, and two with 100 dials of the largest size.
- The printed report says what was found. Tests read drawn doors' reports back, replay the presses,
  work the tables out again and paste the new button line into the file. On small doors they compare
  "That's the shortest" with a player who tries everything.
- Reading the file, including where a `#` is refused, and the options and the exit codes.
- A full cycle is the fewest presses of that button that change nothing.
- The search finishes on small doors. A solution that isn't called shortest is a best effort.
- Which solution is shown when a way with one button ties with another way.
- Which doors count as studio doors, and how long any door takes. test/waits.sh times a few drawn
  doors of up to 100 dials and 100 buttons, and slow/waits.sh many more.
- Which of the totals with the fewest dials is shown, and which of the rescues with the fewest
  wires. Tests compare them with a model that tries every choice, on doors of up to 7 dials for
  totals and 6 for rescues.
- Which total and which rescue of several wires a larger door gets.
- With `--keep`, "No smaller change" and "No change to fewer wires" are only left out when they'd be
  false, and nothing but the rescue changes.
- Where counting the rows stops, and which start of a row is chosen. Tests compare them with a model
  that tries every start, on doors of up to 3 dials.

## The code
src/door.stet says what presses do, and src/diagonal.stet solves the equations. src/verdict.stet
puts each answer through its check, which is in door.stet, totals.stet or plan.stet. src/idle.stet
checks the combinations and counts the positions, and src/one_wire.stet rules out smaller changes.
For a studio door, src/explain.stet looks for the fewest dials, and src/few_wires.stet for the
fewest wires, with src/others.stet to rule out each set of them. src/difficulty.stet counts the
rows, and src/scramble.stet chooses a start. When src/search.stet runs out, src/shorten.stet and
src/one_button.stet find what they can. The lemmas are in src/proofs/. The tests' models are
src/model.tests, which tries every press, and src/large_model.tests, which does plain arithmetic.
