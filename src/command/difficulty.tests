// The option --difficulty.
import server/scenarios { CommandResult, run_command }
import ../main { with_tool }
import ./observatory { cycles, heading, observatory, report_of, rows, share, solution }

test "--difficulty counts the starts by their shortest solution" with scenarios {
  expected = report_of([heading, solution, share, rows, cycles])
  with_tool(() => {
    expect run_command("--difficulty", input: observatory) == CommandResult { stdout: expected }
  })
}

test "--difficulty gives the exact number of starts that are left over" with scenarios {
  with_tool(() => {
    clock = "dial hand size 1000000000 start 0 goal 1\nbutton tick hand+1"
    expect run_command("--difficulty --search 1001", input: clock).stdout.contains("""
        999 presses              1
        1,000 presses            1
        more           999,998,999
      The hardest start wasn't found. A larger --search looks further.

      Each button
      """)
  })
}

test "the hardest start may take one press, or none" with scenarios {
  with_tool(() => {
    flip = "dial coin size 2 start 0 goal 1\nbutton flip coin+1"
    expect run_command("--difficulty", input: flip).stdout
      .contains("  1 press         1\nThe hardest start takes 1 press.\n")
    expect run_command("--difficulty --search 0", input: flip.replace("+1", "+2")).stdout
      .contains("  0 presses       1\nThe hardest start takes 0 presses.\n")
  })
}

test "a start in a counted row gets a shortest solution, and its replay" with scenarios {
  door = """
    dial sun size 10 start 0 goal 3
    dial moon size 8 start 0 goal 6
    button red sun-1 moon+1
    button blue sun-2 moon-1
    button green sun+1
    button gold sun-3 moon+3
    """
  expected = """
    The door has 2 dials and 4 buttons.

    It opens in 4 presses, in any order:
      red ×1, blue ×3
    That's the shortest: every way with fewer presses has been ruled out.

               sun  moon
      start      0     0
      red ×1     9     1
      blue ×3    3     6
      goal       3     6

    Every position can be reached (80 in all).

    The starts that can open it, by their shortest solution:
                 starts
      0 presses       1
      1 press         4
      2 presses      10
      3 presses      18
      4 presses      22
      more           25
    The hardest start wasn't found. A larger --search looks further.

    Each button changes nothing after a full cycle:
      red ×40, blue ×40, green ×10, gold ×40
    Full cycles aside, 7,999 combinations change nothing. Repeat and add up these lines to get them all:
      red ×1, gold ×13
      blue ×1, green ×1, gold ×3
      green ×2, gold ×24

    """
  with_tool(() => {
    expect run_command("--difficulty --search 55 --replay", input: door)
      == CommandResult { stdout: expected }
  })
}
