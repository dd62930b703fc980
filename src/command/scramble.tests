// The option --scramble.
import server/scenarios { CommandResult, run_command }
import ../main { with_tool }
import ./observatory {
  cycles, heading, impossible_observatory, observatory, report_of, rescue, rows, share, solution,
  total,
}

const orrery = """
  dial sun size 4 start 2 goal 0
  dial moon size 6 start 0 goal 2
  dial star size 3 start 0 goal 0
  button red sun+1 moon+1
  button blue moon+1 star+1
  button green sun+1 star-1
  """

test "--scramble gives a start that takes that many presses" with scenarios {
  expected = """
    The door has 3 dials and 3 buttons.

    It opens in 2 presses:
      red ×2
    That's the shortest: every way with fewer presses has been ruled out.

              sun  moon  star
      start     2     0     0
      red ×2    0     2     0
      goal      0     2     0

    Every position can be reached (72 in all).

    Each button changes nothing after a full cycle:
      red ×12, blue ×6, green ×12
    Full cycles aside, 11 combinations change nothing. Repeat and add up these lines to get them all:
      red ×1, blue ×5, green ×11

    To make it take 4 presses without rewiring, use these lines:
      dial sun size 4 start 1 goal 0
      dial moon size 6 start 4 goal 2
      dial star size 3 start 2 goal 0

    The scrambled door opens in 4 presses, in any order:
      red ×3, blue ×1
    That's the shortest: every way with fewer presses has been ruled out.

               sun  moon  star
      start      1     4     2
      red ×3     0     1     2
      blue ×1    0     2     0
      goal       0     2     0

    """
  with_tool(() => {
    expect run_command("--scramble 4 --replay", input: orrery) == CommandResult { stdout: expected }
  })
}

test "--scramble keeps a start that already takes that many" with scenarios {
  expected = """
    The door has 3 dials and 3 buttons.

    It opens in 2 presses:
      red ×2
    That's the shortest: every way with fewer presses has been ruled out.

    Every position can be reached (72 in all).

    Each button changes nothing after a full cycle:
      red ×12, blue ×6, green ×12
    Full cycles aside, 11 combinations change nothing. Repeat and add up these lines to get them all:
      red ×1, blue ×5, green ×11

    To make it take 2 presses without rewiring, use these lines:
      dial sun size 4 start 2 goal 0
      dial moon size 6 start 0 goal 2
      dial star size 3 start 0 goal 0

    The scrambled door opens in 2 presses:
      red ×2
    That's the shortest: every way with fewer presses has been ruled out.

    """
  with_tool(() => {
    expect run_command("--scramble 2", input: orrery) == CommandResult { stdout: expected }
  })
}

test "--scramble 0 puts every dial on its goal" with scenarios {
  with_tool(() => {
    expect run_command("--scramble 0", input: observatory).stdout.ends_with("""

      To make it take 0 presses without rewiring, use these lines:
        dial sun size 4 start 1 goal 1
        dial moon size 6 start 3 goal 3

      The scrambled door is already open: every dial starts on its goal.

      """)
  })
}

test "scrambling saves an impossible door, which still exits with 1" with scenarios {
  ending = """
    To make it take 5 presses without rewiring, use these lines:
      dial sun size 4 start 2 goal 1
      dial moon size 6 start 1 goal 2

    The scrambled door opens in 5 presses, in any order:
      red ×3, blue ×2
    That's the shortest: every way with fewer presses has been ruled out.
    """
  expected = report_of([heading, total, share, rows, cycles, rescue, ending])
  with_tool(() => {
    expect run_command("--difficulty --scramble hardest", input: impossible_observatory)
      == CommandResult { exit_code: 1, stdout: expected }
  })
}

test "a big door can be made easier, past the counted rows" with scenarios {
  door = """
    dial hour size 24 start 0 goal 7
    dial minute size 59 start 0 goal 30
    button tick hour+1 minute+1
    """
  expected = """
    The door has 2 dials and 1 button.

    It opens in 679 presses:
      tick ×679
    That's the shortest: every way with fewer presses has been ruled out.

    Every position can be reached (1,416 in all).

    The starts that can open it, by their shortest solution:
                 starts
      0 presses       1
      1 press         1
      2 presses       1
      3 presses       1
      more        1,412
    The hardest start wasn't found. A larger --search looks further.

    Each button changes nothing after a full cycle:
      tick ×1,416
    Only full cycles change nothing.

    To make it take 500 presses without rewiring, use these lines:
      dial hour size 24 start 11 goal 7
      dial minute size 59 start 2 goal 30

    The scrambled door opens in 500 presses:
      tick ×500
    That's the shortest: every way with fewer presses has been ruled out.

    """
  with_tool(() => {
    expect run_command("--difficulty --scramble 500 --search 4", input: door)
      == CommandResult { stdout: expected }
  })
}

test "--scramble says when no start takes that many" with scenarios {
  ending = "No start takes 6 presses: the hardest takes 5."
  expected = report_of([heading, solution, share, cycles, ending])
  with_tool(() => {
    expect run_command("--scramble 6 --search 12", input: observatory)
      == CommandResult { stdout: expected }
  })
}

test "the hardest start isn't given while starts are left over" with scenarios {
  first_rows = """
    The starts that can open it, by their shortest solution:
                 starts
      0 presses       1
      1 press         2
      2 presses       3
      3 presses       3
      more            3
    The hardest start wasn't found. A larger --search looks further.
    """
  ending = "The hardest start wasn't found. A larger --search looks further."
  expected = report_of([heading, solution, share, first_rows, cycles, ending])
  with_tool(() => {
    expect run_command("--difficulty --scramble hardest --search 10", input: observatory)
      == CommandResult { stdout: expected }
  })
}

test "a scramble's numbers have commas, but for those in its dial lines" with scenarios {
  clock = "dial hand size 2000 start 1000 goal 1001\nbutton tick hand+1"
  with_tool(() => {
    expect run_command("--scramble hardest", input: clock).stdout.contains("""
      To make it take 1,999 presses without rewiring, use these lines:
        dial hand size 2000 start 1002 goal 1001

      """)

    expect run_command("--scramble 9223372036854775807", input: clock).stdout
      .ends_with("\nNo start takes 9,223,372,036,854,775,807 presses: the hardest takes 1,999.\n")
    expect run_command("--scramble 1000 --search 9", input: clock).stdout.ends_with(
      "\nNo start that takes 1,000 presses was found. A larger --search looks further.\n"
    )

    expect run_command("--scramble 1", input: clock.replace("+1", "+0")).stdout
      .ends_with("\nNo start takes 1 press: the hardest takes 0.\n")
  })
}

test "--scramble takes only a whole number or hardest" with scenarios {
  with_tool(() => {
    for wrong in ["soon", "-1", "1.5", "1,000", "9223372036854775808", "Hardest", ""] {
      refused = run_command("--scramble={wrong}", input: observatory)
      expect refused.exit_code == 2 and refused.stdout == "" and refused.stderr.contains("scramble")
    }

    expect run_command("--scramble", input: observatory).exit_code == 2
  })
}

test "past the counted rows, a solution that isn't called shortest gives no start" with scenarios {
  unsure = """
    It opens in 2 presses, in any order:
      red ×1, blue ×1
    There may be a shorter way, but it takes at least 1 press. A larger --search looks further.
    """
  ending = "No start that takes 4 presses was found. A larger --search looks further."
  expected = report_of([heading, unsure, share, cycles, ending])
  with_tool(() => {
    expect run_command("--scramble 4 --search 2", input: observatory)
      == CommandResult { stdout: expected }
  })
}
