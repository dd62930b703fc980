// The option --keep.
import server/scenarios { CommandResult, run_command }
import ../main { with_tool }
import ./observatory {
  cycles, heading, impossible_observatory, observatory, report_of, rescue, share, solution, total,
}

test "--keep moves the rescue to another button" with scenarios {
  red_rewired = """
    To rescue it, rewire red:
      turn moon by +2 instead of +1
    No smaller change to one wire would do. Its line becomes:
      button red sun+1 moon+2

    The rewired door opens in 1 press:
      red ×1
    That's the shortest: every way with fewer presses has been ruled out.
    """
  expected = report_of([heading, total, share, cycles, red_rewired])
  with_tool(() => {
    expect run_command("--keep blue", input: impossible_observatory)
      == CommandResult { exit_code: 1, stdout: expected }
  })
}

test "a kept button can still be pressed in the rewired door's solution" with scenarios {
  door = """
    dial sun size 8 start 0 goal 3
    dial moon size 6 start 0 goal 2
    dial star size 12 start 0 goal 7
    dial comet size 4 start 0 goal 1
    button red sun+1 moon+1
    button blue moon+1 star+1
    button green star+1 comet+1
    button gold sun-1 comet+1
    """
  expected = """
    The door has 4 dials and 4 buttons.

    It can't be opened. Divide this total of the dials' positions by 2:
      sun + moon + star + comet
    No button can alter the remainder, and the goal needs a different one:
                         total  remainder
      at the start           0          0
      at the goal           13          1
      pressing red          +2          0
      pressing blue         +2          0
      pressing green        +2          0
      pressing gold         +0          0
      sun going round       -8          0
      moon going round      -6          0
      star going round     -12          0
      comet going round     -4          0

    1 position in 2 can be reached (1,152 of 2,304).

    Each button changes nothing after a full cycle:
      red ×24, blue ×12, green ×12, gold ×8
    Full cycles aside, 23 combinations change nothing. Repeat and add up these lines to get them all:
      red ×1, blue ×5, green ×7, gold ×1

    To rescue it, rewire green:
      turn sun by +1 instead of 0
    No smaller change to one wire would do. Its line becomes:
      button green sun+1 star+1 comet+1

    The rewired door opens in 9 presses, in any order:
      red ×2, blue ×6, green ×1
    That's the shortest: every way with fewer presses has been ruled out.

                sun  moon  star  comet
      start       0     0     0      0
      red ×2      2     2     0      0
      blue ×6     2     2     6      0
      green ×1    3     2     7      1
      goal        3     2     7      1

    """
  with_tool(() => {
    expect run_command("--keep blue --keep red --replay", input: door)
      == CommandResult { exit_code: 1, stdout: expected }
  })
}

test "a rescue of several wires leaves a kept button alone too" with scenarios {
  door = """
    dial sun size 3 start 0 goal 0
    dial moon size 3 start 0 goal 2
    dial star size 3 start 0 goal 0
    dial comet size 3 start 0 goal 0
    button red sun-1 moon+1 comet+1
    button blue sun+1 star-1
    """
  expected = """
    The door has 4 dials and 2 buttons.

    It can't be opened. Divide this total of the dials' positions by 3:
      moon - comet
    No button can alter the remainder, and the goal needs a different one:
                         total  remainder
      at the start           0          0
      at the goal            2          2
      pressing red          +0          0
      pressing blue         +0          0
      moon going round      -3          0
      comet going round     +3          0

    1 position in 9 can be reached (9 of 81).

    Each button changes nothing after a full cycle:
      red ×3, blue ×3
    Only full cycles change nothing.

    To rescue it, rewire blue:
      turn star by 0 instead of -1
      turn comet by -1 instead of 0
    No change to fewer wires of one button would do. Its line becomes:
      button blue sun+1 comet-1

    The rewired door opens in 4 presses, in any order:
      red ×2, blue ×2
    That's the shortest: every way with fewer presses has been ruled out.

    """
  with_tool(() => {
    expect run_command("--keep red", input: door)
      == CommandResult { exit_code: 1, stdout: expected }
  })
}

test "naming a kept button twice is harmless" with scenarios {
  expected = report_of([heading, total, share, cycles, rescue])
  with_tool(() => {
    expect run_command("--keep red --keep red", input: impossible_observatory)
      == CommandResult { exit_code: 1, stdout: expected }
  })
}

test "with every button kept, there's no rescue, but a scramble still follows" with scenarios {
  ending = """
    Every button is kept, so no rewiring is suggested.

    To make it take 4 presses without rewiring, use these lines:
      dial sun size 4 start 2 goal 1
      dial moon size 6 start 3 goal 2

    The scrambled door opens in 4 presses, in any order:
      red ×3, blue ×1
    That's the shortest: every way with fewer presses has been ruled out.
    """
  expected = report_of([heading, total, share, cycles, ending])
  with_tool(() => {
    expect run_command("--keep red --keep blue --scramble 4", input: impossible_observatory)
      == CommandResult { exit_code: 1, stdout: expected }
  })
}

test "--keep makes no difference to a door that opens" with scenarios {
  expected = report_of([heading, solution, share, cycles])
  with_tool(() => {
    expect run_command("--keep red --keep blue", input: observatory)
      == CommandResult { stdout: expected }
  })
}

test "--keep refuses each name that isn't a button's, even if the door opens" with scenarios {
  with_tool(() => {
    for door in [copy observatory, impossible_observatory] {
      for wrong in ["purple", "sun", "Red", "red,blue", "-x", ""] {
        expect run_command("--keep '{wrong}'", input: door)
          == CommandResult { exit_code: 2, stderr: "dials: --keep: there's no button {wrong}\n" }
      }
    }

    expect run_command("--keep pink --keep red --keep gray", input: observatory) == CommandResult {
      exit_code: 2,
      stderr: "dials: --keep: there's no button pink\ndials: --keep: there's no button gray\n",
    }

    // This stands for a byte that isn't UTF-8, which no button's name can have.
    expect run_command("--keep \u{10feff}", input: observatory)
      == CommandResult { exit_code: 2, stderr: "dials: --keep: there's no button \\x\{ff}\n" }
    expect run_command("--keep", input: observatory).exit_code == 2
  })
}

test "any button can be kept, whatever it's called" with scenarios {
  with_tool(() => {
    for name in ["-x", "--help", "--", "1", "a,b", "a=b", "月"] {
      door = "dial sun size 4 start 0 goal 1\nbutton {name} sun+2"
      expect run_command("--replay --keep '{name}'", input: door).stdout
        .ends_with("change nothing.\n\nEvery button is kept, so no rewiring is suggested.\n")
    }
  })
}

test "--help shows --keep" with scenarios {
  with_tool(() => {
    expect run_command("--help").stdout.contains("  --keep BUTTON  ")
  })
}

test "a rescue isn't said to have the fewest wires if a kept button needs fewer" with scenarios {
  door = """
    dial sun size 4 start 0 goal 0
    dial moon size 4 start 0 goal 1
    button red sun+2 moon+2
    button blue
    """
  expected = """
    The door has 2 dials and 2 buttons.

    It can't be opened. Divide this total of the dials' positions by 2:
      moon
    No button can alter the remainder, and the goal needs a different one:
                        total  remainder
      at the start          0          0
      at the goal           1          1
      pressing red         +2          0
      pressing blue        +0          0
      moon going round     -4          0

    1 position in 8 can be reached (2 of 16).

    Each button changes nothing after a full cycle:
      red ×2, blue ×1
    Only full cycles change nothing.

    To rescue it, rewire red:
      turn sun by 0 instead of +2
      turn moon by +1 instead of +2
    Its line becomes:
      button red moon+1

    The rewired door opens in 1 press:
      red ×1
    That's the shortest: every way with fewer presses has been ruled out.

    """
  with_tool(() => {
    expect run_command("--keep blue", input: door)
      == CommandResult { exit_code: 1, stdout: expected }
  })
}

test "a rescue isn't called the smallest if a kept button needs fewer steps" with scenarios {
  door = """
    dial sun size 4 start 0 goal 1
    dial moon size 4 start 0 goal 2
    button red
    button blue sun+1
    """
  expected = """
    The door has 2 dials and 2 buttons.

    It can't be opened. Divide this total of the dials' positions by 4:
      moon
    No button can alter the remainder, and the goal needs a different one:
                        total  remainder
      at the start          0          0
      at the goal           2          2
      pressing red         +0          0
      pressing blue        +0          0
      moon going round     -4          0

    1 position in 4 can be reached (4 of 16).

    Each button changes nothing after a full cycle:
      red ×1, blue ×4
    Only full cycles change nothing.

    To rescue it, rewire blue:
      turn moon by +2 instead of 0
    Its line becomes:
      button blue sun+1 moon+2

    The rewired door opens in 1 press:
      blue ×1
    That's the shortest: every way with fewer presses has been ruled out.

    """
  with_tool(() => {
    expect run_command("--keep red", input: door)
      == CommandResult { exit_code: 1, stdout: expected }
  })
}
