// These tests run the real main on a simulated machine.
import server/scenarios { CommandResult, run_command, write_file }

fn with_tool(scene: fn()) { scenarios.run(main, autostart: false, scene) }

const observatory = """
  dial sun size 4 start 0 goal 1
  dial moon size 6 start 0 goal 3
  button red sun+1 moon+1
  button blue moon+2
  """

test "reads a file or standard input" with scenarios {
  with_tool(() => {
    write_file("door", observatory)
    expected = run_command("door")
    expect expected.exit_code == 0
    expect expected.stdout.starts_with("The door has 2 dials and 2 buttons.\n")
    expect run_command("", input: observatory) == expected
    expect run_command("-", input: observatory) == expected
  })
}

test "input that can't be used exits with 2" with scenarios {
  with_tool(() => {
    expect run_command("x")
      == CommandResult { exit_code: 2, stderr: "dials: \"x\": no such file or folder\n" }
    expect run_command("", input: "{observatory}\nbutton green star+1")
      == CommandResult { exit_code: 2, stderr: "dials: line 5: there's no dial star\n" }
    expect run_command("", input: "")
      == CommandResult { exit_code: 2, stderr: "dials: the door has no dials\n" }

    write_file("binary", [0xff])
    expect run_command("binary")
      == CommandResult { exit_code: 2, stderr: "dials: the input isn't UTF-8 text\n" }
  })
}

test "a door that opens gets a solution" with scenarios {
  expected = """
    The door has 2 dials and 2 buttons.

    It opens in 2 presses, in any order:
      red ×1, blue ×1
    That's the shortest: every way with fewer presses has been ruled out.

    1 position in 2 can be reached (12 of 24).

    Each button changes nothing after a full cycle:
      red ×12, blue ×3
    Full cycles aside, 2 combinations change nothing. Repeat and add up these lines to get them all:
      red ×4, blue ×1

    """
  with_tool(() => {
    expect run_command("", input: observatory) == CommandResult { stdout: expected }
  })
}

test "an impossible door gets an explanation and a rescue, and exits with 1" with scenarios {
  expected = """
    The door has 2 dials and 2 buttons.

    It can't be opened. Divide this total of the dials' positions by 2:
      sun + moon
    No button can alter the remainder, and the goal needs a different one:
                        total  remainder
      at the start          0          0
      at the goal           3          1
      pressing red         +2          0
      pressing blue        +2          0
      sun going round      -4          0
      moon going round     -6          0

    1 position in 2 can be reached (12 of 24).

    Each button changes nothing after a full cycle:
      red ×12, blue ×3
    Full cycles aside, 2 combinations change nothing. Repeat and add up these lines to get them all:
      red ×4, blue ×1

    To rescue it, rewire blue:
      turn sun by +1 instead of 0
    No smaller change to one wire would do. Its line becomes:
      button blue sun+1 moon+2

    The rewired door opens in 1 press:
      blue ×1
    That's the shortest: every way with fewer presses has been ruled out.

    """
  with_tool(() => {
    expect run_command("", input: observatory.replace("goal 3", "goal 2"))
      == CommandResult { exit_code: 1, stdout: expected }
  })
}

test "a door can start open" with scenarios {
  with_tool(() => {
    report = run_command("", input: "dial sun size 4 start 2 goal 2\nbutton red sun+1").stdout
    expect report.contains("It is already open: every dial starts on its goal.\n")
    expect report.contains("Every position can be reached (4 in all).\n")
    expect report.ends_with("  red ×4\nOnly full cycles change nothing.\n")
  })
}

test "a solution isn't called shortest if the search was cut short" with scenarios {
  with_tool(() => {
    report = run_command("--search 2", input: observatory).stdout
    expect report.contains("There may be a shorter way, but it takes at least 1 press.")
    expect not report.contains("shortest")
    expect run_command("--search -1", input: observatory).exit_code == 2
  })
}

test "a rescue of several wires is only said to have the fewest on a studio door" with scenarios {
  door = """
    dial sun size 4 start 0 goal 1
    dial moon size 6 start 0 goal 1
    button red sun+2
    button blue moon+2
    """
  with_tool(() => {
    expect run_command("", input: door).stdout.contains("""
      To rescue it, rewire red:
        turn sun by +1 instead of +2
        turn moon by +1 instead of 0
      No change to fewer wires of one button would do. Its line becomes:
        button red sun+1 moon+1
      """)

    expect run_command("", input: "{door}\ndial comet size 61 start 0 goal 0").stdout.contains("""
      To rescue it, rewire red:
        turn sun by +1 instead of +2
        turn moon by +1 instead of 0
      Its line becomes:
        button red sun+1 moon+1
      """)
  })
}

test "--replay shows the dials ending on their goals" with scenarios {
  with_tool(() => {
    expect run_command("--replay", input: observatory).stdout.contains("""
      ruled out.

                 sun  moon
        start      0     0
        red ×1     1     1
        blue ×1    1     3
        goal       1     3

      """)
  })
}

test "a total leaves out the dials that don't matter" with scenarios {
  door = """
    dial sun size 8 start 0 goal 3
    dial moon size 6 start 0 goal 1
    dial star size 4 start 0 goal 1
    dial comet size 4 start 0 goal 1
    button red sun+1 star+1
    button blue sun+2 moon+2 comet+1
    """
  expected = """
    The door has 4 dials and 2 buttons.

    It can't be opened. Divide this total of the dials' positions by 2:
      moon
    No button can alter the remainder, and the goal needs a different one:
                        total  remainder
      at the start          0          0
      at the goal           1          1
      pressing red         +0          0
      pressing blue        +2          0
      moon going round     -6          0

    1 position in 8 can be reached (96 of 768).

    Each button changes nothing after a full cycle:
      red ×8, blue ×12
    Only full cycles change nothing.

    To rescue it, rewire red:
      turn moon by +1 instead of 0
    No smaller change to one wire would do. Its line becomes:
      button red sun+1 moon+1 star+1

    The rewired door opens in 10 presses, in any order:
      red ×1, blue ×9
    That's the shortest: every way with fewer presses has been ruled out.

    """
  with_tool(() => {
    expect run_command("", input: door) == CommandResult { exit_code: 1, stdout: expected }
  })
}

test "a total has two dials where two will do" with scenarios {
  door = """
    dial sun size 6 start 0 goal 2
    dial moon size 4 start 0 goal 1
    dial star size 8 start 0 goal 1
    dial comet size 6 start 0 goal 1
    button red moon+2 comet+2
    button blue sun-1 comet-1
    button green moon+1 star-1
    """
  expected = """
    The door has 4 dials and 3 buttons.

    It can't be opened. Divide this total of the dials' positions by 2:
      sun + comet
    No button can alter the remainder, and the goal needs a different one:
                         total  remainder
      at the start           0          0
      at the goal            3          1
      pressing red          +2          0
      pressing blue         -2          0
      pressing green        +0          0
      sun going round       -6          0
      comet going round     -6          0

    1 position in 4 can be reached (288 of 1,152).

    Each button changes nothing after a full cycle:
      red ×6, blue ×6, green ×8
    Only full cycles change nothing.

    To rescue it, rewire red:
      turn sun by +1 instead of 0
    No smaller change to one wire would do. Its line becomes:
      button red sun+1 moon+2 comet+2

    The rewired door opens in 15 presses, in any order:
      red ×5, blue ×3, green ×7
    That's the shortest: every way with fewer presses has been ruled out.

    """
  with_tool(() => {
    expect run_command("", input: door) == CommandResult { exit_code: 1, stdout: expected }
  })
}

test "a rescue changes two wires of ten where two will do" with scenarios {
  door = """
    dial a size 7 start 0 goal 5
    dial b size 7 start 0 goal 3
    dial c size 7 start 0 goal 6
    dial d size 7 start 0 goal 6
    dial e size 7 start 0 goal 4
    dial f size 7 start 0 goal 2
    dial g size 7 start 0 goal 5
    dial h size 7 start 0 goal 5
    dial i size 7 start 0 goal 1
    dial j size 7 start 0 goal 6
    button red a+1 b+2 c+3 d+4 e+5 f+6 g+1 h+2 i+3 j+4
    """
  expected = """
    The door has 10 dials and 1 button.

    It can't be opened. Divide this total of the dials' positions by 7:
      a + 2×c
    No button can alter the remainder, and the goal needs a different one:
                     total  remainder
      at the start       0          0
      at the goal       17          3
      pressing red      +7          0
      a going round     -7          0
      c going round    -14          0

    1 position in 40,353,607 can be reached (7 of 282,475,249).

    Each button changes nothing after a full cycle:
      red ×7
    Only full cycles change nothing.

    To rescue it, rewire red:
      turn c by +4 instead of +3
      turn h by +1 instead of +2
    No change to fewer wires of one button would do. Its line becomes:
      button red a+1 b+2 c+4 d+4 e+5 f+6 g+1 h+1 i+3 j+4

    The rewired door opens in 5 presses:
      red ×5
    That's the shortest: every way with fewer presses has been ruled out.

    """
  with_tool(() => {
    expect run_command("", input: door) == CommandResult { exit_code: 1, stdout: expected }
  })
}

test "a small door's rescue changes the fewest wires too" with scenarios {
  door = """
    dial sun size 8 start 0 goal 1
    dial moon size 4 start 0 goal 3
    dial star size 3 start 0 goal 0
    dial comet size 8 start 0 goal 0
    button red moon+2 star+1
    button blue moon+2 comet+2
    button green sun+2 comet+1
    """
  expected = """
    The door has 4 dials and 3 buttons.

    It can't be opened. Divide this total of the dials' positions by 2:
      moon
    No button can alter the remainder, and the goal needs a different one:
                        total  remainder
      at the start          0          0
      at the goal           3          1
      pressing red         +2          0
      pressing blue        +2          0
      pressing green       +0          0
      moon going round     -4          0

    1 position in 8 can be reached (96 of 768).

    Each button changes nothing after a full cycle:
      red ×6, blue ×4, green ×8
    Full cycles aside, 1 combination changes nothing:
      blue ×2, green ×4

    To rescue it, rewire red:
      turn sun by +1 instead of 0
      turn moon by +3 instead of +2
    No change to fewer wires of one button would do. Its line becomes:
      button red sun+1 moon+3 star+1

    The rewired door opens in 9 presses:
      red ×9
    That's the shortest: every way with fewer presses has been ruled out.

    """
  with_tool(() => {
    expect run_command("", input: door) == CommandResult { exit_code: 1, stdout: expected }
  })
}

test "a rescue that already has the fewest wires stays, and says so" with scenarios {
  door = """
    dial sun size 4 start 0 goal 0
    dial moon size 4 start 0 goal 1
    button red sun+2 moon+2
    """
  expected = """
    The door has 2 dials and 1 button.

    It can't be opened. Divide this total of the dials' positions by 2:
      moon
    No button can alter the remainder, and the goal needs a different one:
                        total  remainder
      at the start          0          0
      at the goal           1          1
      pressing red         +2          0
      moon going round     -4          0

    1 position in 8 can be reached (2 of 16).

    Each button changes nothing after a full cycle:
      red ×2
    Only full cycles change nothing.

    To rescue it, rewire red:
      turn sun by 0 instead of +2
      turn moon by +1 instead of +2
    No change to fewer wires of one button would do. Its line becomes:
      button red moon+1

    The rewired door opens in 1 press:
      red ×1
    That's the shortest: every way with fewer presses has been ruled out.

    """
  with_tool(() => {
    expect run_command("", input: door) == CommandResult { exit_code: 1, stdout: expected }
  })
}

test "twelve dials of 60 are rescued with the fewest wires" with scenarios {
  door = """
    dial a size 60 start 0 goal 7
    dial b size 60 start 0 goal 49
    dial c size 60 start 0 goal 14
    dial d size 60 start 0 goal 17
    dial e size 60 start 0 goal 21
    dial f size 60 start 0 goal 31
    dial g size 60 start 0 goal 28
    dial h size 60 start 0 goal 59
    dial i size 60 start 0 goal 35
    dial j size 60 start 0 goal 13
    dial k size 60 start 0 goal 49
    dial l size 60 start 0 goal 49
    button red a+1 b+7 c+2 d+11 e+3 f+13 g+4 h+17 i+5 j+19 k+6 l+8
    """
  expected = """
    The door has 12 dials and 1 button.

    It can't be opened. Divide this total of the dials' positions by 2:
      k
    No button can alter the remainder, and the goal needs a different one:
                     total  remainder
      at the start       0          0
      at the goal       49          1
      pressing red      +6          0
      k going round    -60          0

    1 position in 36,279,705,600,000,000,000 can be reached (60 of 2,176,782,336,000,000,000,000).

    Each button changes nothing after a full cycle:
      red ×60
    Only full cycles change nothing.

    To rescue it, rewire red:
      turn k by +7 instead of +6
      turn l by +7 instead of +8
    No change to fewer wires of one button would do. Its line becomes:
      button red a+1 b+7 c+2 d+11 e+3 f+13 g+4 h+17 i+5 j+19 k+7 l+7

    The rewired door opens in 7 presses:
      red ×7
    That's the shortest: every way with fewer presses has been ruled out.

    """
  with_tool(() => {
    expect run_command("", input: door) == CommandResult { exit_code: 1, stdout: expected }
  })
}

test "--difficulty counts the starts by their shortest solution" with scenarios {
  expected = """
    The door has 2 dials and 2 buttons.

    It opens in 2 presses, in any order:
      red ×1, blue ×1
    That's the shortest: every way with fewer presses has been ruled out.

    1 position in 2 can be reached (12 of 24).

    The starts that can open it, by their shortest solution:
                 starts
      0 presses       1
      1 press         2
      2 presses       3
      3 presses       3
      4 presses       2
      5 presses       1
    The hardest start takes 5 presses.

    Each button changes nothing after a full cycle:
      red ×12, blue ×3
    Full cycles aside, 2 combinations change nothing. Repeat and add up these lines to get them all:
      red ×4, blue ×1

    """
  with_tool(() => {
    expect run_command("--difficulty", input: observatory) == CommandResult { stdout: expected }
  })
}

test "--difficulty gives the exact number of starts that are left over" with scenarios {
  with_tool(() => {
    clock = "dial hand size 1000000000 start 0 goal 1\nbutton tick hand+1"
    expect run_command("--difficulty --search 1001", input: clock).stdout.contains("""
        999 presses              1
        1,000 presses            1
        more           999,998,999
      The hardest start wasn't found. A larger --search looks further.

      Each button
      """)
  })
}

test "the hardest start may take one press, or none" with scenarios {
  with_tool(() => {
    flip = "dial coin size 2 start 0 goal 1\nbutton flip coin+1"
    expect run_command("--difficulty", input: flip).stdout
      .contains("  1 press         1\nThe hardest start takes 1 press.\n")
    expect run_command("--difficulty --search 0", input: flip.replace("+1", "+2")).stdout
      .contains("  0 presses       1\nThe hardest start takes 0 presses.\n")
  })
}

const orrery = """
  dial sun size 4 start 2 goal 0
  dial moon size 6 start 0 goal 2
  dial star size 3 start 0 goal 0
  button red sun+1 moon+1
  button blue moon+1 star+1
  button green sun+1 star-1
  """

test "--scramble gives a start that takes that many presses" with scenarios {
  expected = """
    The door has 3 dials and 3 buttons.

    It opens in 2 presses:
      red ×2
    That's the shortest: every way with fewer presses has been ruled out.

              sun  moon  star
      start     2     0     0
      red ×2    0     2     0
      goal      0     2     0

    Every position can be reached (72 in all).

    Each button changes nothing after a full cycle:
      red ×12, blue ×6, green ×12
    Full cycles aside, 11 combinations change nothing. Repeat and add up these lines to get them all:
      red ×1, blue ×5, green ×11

    To make it take 4 presses without rewiring, use these lines:
      dial sun size 4 start 1 goal 0
      dial moon size 6 start 4 goal 2
      dial star size 3 start 2 goal 0

    The scrambled door opens in 4 presses, in any order:
      red ×3, blue ×1
    That's the shortest: every way with fewer presses has been ruled out.

               sun  moon  star
      start      1     4     2
      red ×3     0     1     2
      blue ×1    0     2     0
      goal       0     2     0

    """
  with_tool(() => {
    expect run_command("--scramble 4 --replay", input: orrery) == CommandResult { stdout: expected }
  })
}

test "--scramble keeps a start that already takes that many" with scenarios {
  expected = """
    The door has 3 dials and 3 buttons.

    It opens in 2 presses:
      red ×2
    That's the shortest: every way with fewer presses has been ruled out.

    Every position can be reached (72 in all).

    Each button changes nothing after a full cycle:
      red ×12, blue ×6, green ×12
    Full cycles aside, 11 combinations change nothing. Repeat and add up these lines to get them all:
      red ×1, blue ×5, green ×11

    To make it take 2 presses without rewiring, use these lines:
      dial sun size 4 start 2 goal 0
      dial moon size 6 start 0 goal 2
      dial star size 3 start 0 goal 0

    The scrambled door opens in 2 presses:
      red ×2
    That's the shortest: every way with fewer presses has been ruled out.

    """
  with_tool(() => {
    expect run_command("--scramble 2", input: orrery) == CommandResult { stdout: expected }
  })
}

test "scrambling saves an impossible door, which still exits with 1" with scenarios {
  expected = """
    The door has 2 dials and 2 buttons.

    It can't be opened. Divide this total of the dials' positions by 2:
      sun + moon
    No button can alter the remainder, and the goal needs a different one:
                        total  remainder
      at the start          0          0
      at the goal           3          1
      pressing red         +2          0
      pressing blue        +2          0
      sun going round      -4          0
      moon going round     -6          0

    1 position in 2 can be reached (12 of 24).

    The starts that can open it, by their shortest solution:
                 starts
      0 presses       1
      1 press         2
      2 presses       3
      3 presses       3
      4 presses       2
      5 presses       1
    The hardest start takes 5 presses.

    Each button changes nothing after a full cycle:
      red ×12, blue ×3
    Full cycles aside, 2 combinations change nothing. Repeat and add up these lines to get them all:
      red ×4, blue ×1

    To rescue it, rewire blue:
      turn sun by +1 instead of 0
    No smaller change to one wire would do. Its line becomes:
      button blue sun+1 moon+2

    The rewired door opens in 1 press:
      blue ×1
    That's the shortest: every way with fewer presses has been ruled out.

    To make it take 5 presses without rewiring, use these lines:
      dial sun size 4 start 2 goal 1
      dial moon size 6 start 1 goal 2

    The scrambled door opens in 5 presses, in any order:
      red ×3, blue ×2
    That's the shortest: every way with fewer presses has been ruled out.

    """
  with_tool(() => {
    expect run_command(
      "--difficulty --scramble hardest",
      input: observatory.replace("goal 3", "goal 2"),
    ) == CommandResult { exit_code: 1, stdout: expected }
  })
}

test "--scramble says when no start takes that many" with scenarios {
  expected = """
    The door has 2 dials and 2 buttons.

    It opens in 2 presses, in any order:
      red ×1, blue ×1
    That's the shortest: every way with fewer presses has been ruled out.

    1 position in 2 can be reached (12 of 24).

    Each button changes nothing after a full cycle:
      red ×12, blue ×3
    Full cycles aside, 2 combinations change nothing. Repeat and add up these lines to get them all:
      red ×4, blue ×1

    No start takes 6 presses: the hardest takes 5.

    """
  with_tool(() => {
    expect run_command("--scramble 6 --search 12", input: observatory)
      == CommandResult { stdout: expected }
  })
}

test "the hardest start isn't given while starts are left over" with scenarios {
  expected = """
    The door has 2 dials and 2 buttons.

    It opens in 2 presses, in any order:
      red ×1, blue ×1
    That's the shortest: every way with fewer presses has been ruled out.

    1 position in 2 can be reached (12 of 24).

    The starts that can open it, by their shortest solution:
                 starts
      0 presses       1
      1 press         2
      2 presses       3
      3 presses       3
      more            3
    The hardest start wasn't found. A larger --search looks further.

    Each button changes nothing after a full cycle:
      red ×12, blue ×3
    Full cycles aside, 2 combinations change nothing. Repeat and add up these lines to get them all:
      red ×4, blue ×1

    The hardest start wasn't found. A larger --search looks further.

    """
  with_tool(() => {
    expect run_command("--difficulty --scramble hardest --search 10", input: observatory)
      == CommandResult { stdout: expected }
  })
}

test "--scramble 0 puts every dial on its goal" with scenarios {
  with_tool(() => {
    expect run_command("--scramble 0", input: observatory).stdout.ends_with("""

      To make it take 0 presses without rewiring, use these lines:
        dial sun size 4 start 1 goal 1
        dial moon size 6 start 3 goal 3

      The scrambled door is already open: every dial starts on its goal.

      """)
  })
}

test "a scramble's numbers have commas, but for those in its dial lines" with scenarios {
  clock = "dial hand size 2000 start 1000 goal 1001\nbutton tick hand+1"
  with_tool(() => {
    expect run_command("--scramble hardest", input: clock).stdout.contains("""
      To make it take 1,999 presses without rewiring, use these lines:
        dial hand size 2000 start 1002 goal 1001

      """)

    expect run_command("--scramble 9223372036854775807", input: clock).stdout
      .ends_with("\nNo start takes 9,223,372,036,854,775,807 presses: the hardest takes 1,999.\n")
    expect run_command("--scramble 1000 --search 9", input: clock).stdout.ends_with(
      "\nNo start that takes 1,000 presses was found. A larger --search looks further.\n"
    )

    expect run_command("--scramble 1", input: clock.replace("+1", "+0")).stdout
      .ends_with("\nNo start takes 1 press: the hardest takes 0.\n")
  })
}

test "--scramble takes only a whole number or hardest" with scenarios {
  with_tool(() => {
    for wrong in ["soon", "-1", "1.5", "1,000", "9223372036854775808", "Hardest", ""] {
      refused = run_command("--scramble={wrong}", input: observatory)
      expect refused.exit_code == 2 and refused.stdout == "" and refused.stderr.contains("scramble")
    }

    expect run_command("--scramble", input: observatory).exit_code == 2
  })
}

test "a big door can be made easier, past the counted rows" with scenarios {
  door = """
    dial hour size 24 start 0 goal 7
    dial minute size 59 start 0 goal 30
    button tick hour+1 minute+1
    """
  expected = """
    The door has 2 dials and 1 button.

    It opens in 679 presses:
      tick ×679
    That's the shortest: every way with fewer presses has been ruled out.

    Every position can be reached (1,416 in all).

    The starts that can open it, by their shortest solution:
                 starts
      0 presses       1
      1 press         1
      2 presses       1
      3 presses       1
      more        1,412
    The hardest start wasn't found. A larger --search looks further.

    Each button changes nothing after a full cycle:
      tick ×1,416
    Only full cycles change nothing.

    To make it take 500 presses without rewiring, use these lines:
      dial hour size 24 start 11 goal 7
      dial minute size 59 start 2 goal 30

    The scrambled door opens in 500 presses:
      tick ×500
    That's the shortest: every way with fewer presses has been ruled out.

    """
  with_tool(() => {
    expect run_command("--difficulty --scramble 500 --search 4", input: door)
      == CommandResult { stdout: expected }
  })
}

test "--keep moves the rescue to another button" with scenarios {
  expected = """
    The door has 2 dials and 2 buttons.

    It can't be opened. Divide this total of the dials' positions by 2:
      sun + moon
    No button can alter the remainder, and the goal needs a different one:
                        total  remainder
      at the start          0          0
      at the goal           3          1
      pressing red         +2          0
      pressing blue        +2          0
      sun going round      -4          0
      moon going round     -6          0

    1 position in 2 can be reached (12 of 24).

    Each button changes nothing after a full cycle:
      red ×12, blue ×3
    Full cycles aside, 2 combinations change nothing. Repeat and add up these lines to get them all:
      red ×4, blue ×1

    To rescue it, rewire red:
      turn moon by +2 instead of +1
    No smaller change to one wire would do. Its line becomes:
      button red sun+1 moon+2

    The rewired door opens in 1 press:
      red ×1
    That's the shortest: every way with fewer presses has been ruled out.

    """
  with_tool(() => {
    expect run_command("--keep blue", input: observatory.replace("goal 3", "goal 2"))
      == CommandResult { exit_code: 1, stdout: expected }
  })
}

test "a kept button can still be pressed in the rewired door's solution" with scenarios {
  door = """
    dial sun size 8 start 0 goal 3
    dial moon size 6 start 0 goal 2
    dial star size 12 start 0 goal 7
    dial comet size 4 start 0 goal 1
    button red sun+1 moon+1
    button blue moon+1 star+1
    button green star+1 comet+1
    button gold sun-1 comet+1
    """
  expected = """
    The door has 4 dials and 4 buttons.

    It can't be opened. Divide this total of the dials' positions by 2:
      sun + moon + star + comet
    No button can alter the remainder, and the goal needs a different one:
                         total  remainder
      at the start           0          0
      at the goal           13          1
      pressing red          +2          0
      pressing blue         +2          0
      pressing green        +2          0
      pressing gold         +0          0
      sun going round       -8          0
      moon going round      -6          0
      star going round     -12          0
      comet going round     -4          0

    1 position in 2 can be reached (1,152 of 2,304).

    Each button changes nothing after a full cycle:
      red ×24, blue ×12, green ×12, gold ×8
    Full cycles aside, 23 combinations change nothing. Repeat and add up these lines to get them all:
      red ×1, blue ×5, green ×7, gold ×1

    To rescue it, rewire green:
      turn sun by +1 instead of 0
    No smaller change to one wire would do. Its line becomes:
      button green sun+1 star+1 comet+1

    The rewired door opens in 9 presses, in any order:
      red ×2, blue ×6, green ×1
    That's the shortest: every way with fewer presses has been ruled out.

                sun  moon  star  comet
      start       0     0     0      0
      red ×2      2     2     0      0
      blue ×6     2     2     6      0
      green ×1    3     2     7      1
      goal        3     2     7      1

    """
  with_tool(() => {
    expect run_command("--keep blue --keep red --replay", input: door)
      == CommandResult { exit_code: 1, stdout: expected }
  })
}

test "a rescue of several wires leaves a kept button alone too" with scenarios {
  door = """
    dial sun size 3 start 0 goal 0
    dial moon size 3 start 0 goal 2
    dial star size 3 start 0 goal 0
    dial comet size 3 start 0 goal 0
    button red sun-1 moon+1 comet+1
    button blue sun+1 star-1
    """
  expected = """
    The door has 4 dials and 2 buttons.

    It can't be opened. Divide this total of the dials' positions by 3:
      moon - comet
    No button can alter the remainder, and the goal needs a different one:
                         total  remainder
      at the start           0          0
      at the goal            2          2
      pressing red          +0          0
      pressing blue         +0          0
      moon going round      -3          0
      comet going round     +3          0

    1 position in 9 can be reached (9 of 81).

    Each button changes nothing after a full cycle:
      red ×3, blue ×3
    Only full cycles change nothing.

    To rescue it, rewire blue:
      turn star by 0 instead of -1
      turn comet by -1 instead of 0
    No change to fewer wires of one button would do. Its line becomes:
      button blue sun+1 comet-1

    The rewired door opens in 4 presses, in any order:
      red ×2, blue ×2
    That's the shortest: every way with fewer presses has been ruled out.

    """
  with_tool(() => {
    expect run_command("--keep red", input: door)
      == CommandResult { exit_code: 1, stdout: expected }
  })
}

test "naming a kept button twice is harmless" with scenarios {
  expected = """
    The door has 2 dials and 2 buttons.

    It can't be opened. Divide this total of the dials' positions by 2:
      sun + moon
    No button can alter the remainder, and the goal needs a different one:
                        total  remainder
      at the start          0          0
      at the goal           3          1
      pressing red         +2          0
      pressing blue        +2          0
      sun going round      -4          0
      moon going round     -6          0

    1 position in 2 can be reached (12 of 24).

    Each button changes nothing after a full cycle:
      red ×12, blue ×3
    Full cycles aside, 2 combinations change nothing. Repeat and add up these lines to get them all:
      red ×4, blue ×1

    To rescue it, rewire blue:
      turn sun by +1 instead of 0
    No smaller change to one wire would do. Its line becomes:
      button blue sun+1 moon+2

    The rewired door opens in 1 press:
      blue ×1
    That's the shortest: every way with fewer presses has been ruled out.

    """
  with_tool(() => {
    expect run_command("--keep red --keep red", input: observatory.replace("goal 3", "goal 2"))
      == CommandResult { exit_code: 1, stdout: expected }
  })
}

test "with every button kept, there's no rescue, but a scramble still follows" with scenarios {
  expected = """
    The door has 2 dials and 2 buttons.

    It can't be opened. Divide this total of the dials' positions by 2:
      sun + moon
    No button can alter the remainder, and the goal needs a different one:
                        total  remainder
      at the start          0          0
      at the goal           3          1
      pressing red         +2          0
      pressing blue        +2          0
      sun going round      -4          0
      moon going round     -6          0

    1 position in 2 can be reached (12 of 24).

    Each button changes nothing after a full cycle:
      red ×12, blue ×3
    Full cycles aside, 2 combinations change nothing. Repeat and add up these lines to get them all:
      red ×4, blue ×1

    Every button is kept, so no rewiring is suggested.

    To make it take 4 presses without rewiring, use these lines:
      dial sun size 4 start 2 goal 1
      dial moon size 6 start 3 goal 2

    The scrambled door opens in 4 presses, in any order:
      red ×3, blue ×1
    That's the shortest: every way with fewer presses has been ruled out.

    """
  with_tool(() => {
    expect run_command(
      "--keep red --keep blue --scramble 4",
      input: observatory.replace("goal 3", "goal 2"),
    ) == CommandResult { exit_code: 1, stdout: expected }
  })
}

test "--keep makes no difference to a door that opens" with scenarios {
  expected = """
    The door has 2 dials and 2 buttons.

    It opens in 2 presses, in any order:
      red ×1, blue ×1
    That's the shortest: every way with fewer presses has been ruled out.

    1 position in 2 can be reached (12 of 24).

    Each button changes nothing after a full cycle:
      red ×12, blue ×3
    Full cycles aside, 2 combinations change nothing. Repeat and add up these lines to get them all:
      red ×4, blue ×1

    """
  with_tool(() => {
    expect run_command("--keep red --keep blue", input: observatory)
      == CommandResult { stdout: expected }
  })
}

test "--keep refuses each name that isn't a button's, even if the door opens" with scenarios {
  with_tool(() => {
    for door in [copy observatory, observatory.replace("goal 3", "goal 2")] {
      for wrong in ["purple", "sun", "Red", "red,blue", "-x", ""] {
        expect run_command("--keep '{wrong}'", input: door)
          == CommandResult { exit_code: 2, stderr: "dials: --keep: there's no button {wrong}\n" }
      }
    }

    expect run_command("--keep pink --keep red --keep gray", input: observatory) == CommandResult {
      exit_code: 2,
      stderr: "dials: --keep: there's no button pink\ndials: --keep: there's no button gray\n",
    }

    // This stands for a byte that isn't UTF-8, which no button's name can have.
    expect run_command("--keep \u{10feff}", input: observatory)
      == CommandResult { exit_code: 2, stderr: "dials: --keep: there's no button \\x\{ff}\n" }
    expect run_command("--keep", input: observatory).exit_code == 2
  })
}

test "any button can be kept, whatever it's called" with scenarios {
  with_tool(() => {
    for name in ["-x", "--help", "--", "1", "a,b", "a=b", "月"] {
      door = "dial sun size 4 start 0 goal 1\nbutton {name} sun+2"
      expect run_command("--replay --keep '{name}'", input: door).stdout
        .ends_with("change nothing.\n\nEvery button is kept, so no rewiring is suggested.\n")
    }
  })
}

test "--help shows --keep" with scenarios {
  with_tool(() => {
    expect run_command("--help").stdout.contains("  --keep BUTTON  ")
  })
}

test "a # in a name is refused, and doesn't drop the button's wires" with scenarios {
  with_tool(() => {
    expect run_command("", input: observatory.replace("red", "C").replace("blue", "F#"))
      == CommandResult {
        exit_code: 2,
        stderr: "dials: line 4: `F#` can't be a name, since it has a #\n",
      }

    expect run_command("", input: "dial sun size 4 start 0 goal 1\nbutton red#1 sun+1")
      == CommandResult {
        exit_code: 2,
        stderr: "dials: line 2: `red#1` can't be a name, since it has a #\n",
      }
  })
}

test "any other # starts a comment, even straight after a number" with scenarios {
  door = """
    #The notes F# and C#
    dial sun size 4 start 0 goal 1# small
    dial moon size 6 start 0 goal 3 #large
    button red sun+1 moon+1#both
    button blue moon+2 # was blue#2
    button spare #1 sun+2
    """
  expected = """
    The door has 2 dials and 3 buttons.

    It opens in 2 presses, in any order:
      red ×1, blue ×1
    That's the shortest: every way with fewer presses has been ruled out.

    1 position in 2 can be reached (12 of 24).

    Each button changes nothing after a full cycle:
      red ×12, blue ×3, spare ×1
    Full cycles aside, 2 combinations change nothing. Repeat and add up these lines to get them all:
      red ×4, blue ×1

    """
  with_tool(() => {
    expect run_command("", input: door) == CommandResult { stdout: expected }
  })
}

test "a rewired door that one button opens is reported so" with scenarios {
  door = """
    dial sun size 4 start 0 goal 1
    dial moon size 12 start 0 goal 0
    dial star size 10 start 0 goal 3
    button red sun-1 star-2
    button blue sun+2 moon+1
    button green sun+2 moon+3 star-2
    button gold sun+2 moon-2
    """
  expected = """
    The door has 3 dials and 4 buttons.

    It can't be opened. Divide this total of the dials' positions by 2:
      star
    No button can alter the remainder, and the goal needs a different one:
                        total  remainder
      at the start          0          0
      at the goal           3          1
      pressing red         -2          0
      pressing blue        +0          0
      pressing green       -2          0
      pressing gold        +0          0
      star going round    -10          0

    1 position in 2 can be reached (240 of 480).

    Each button changes nothing after a full cycle:
      red ×20, blue ×12, green ×20, gold ×6
    Full cycles aside, 119 combinations change nothing. Repeat and add up these lines to get them all:
      red ×2, green ×18, gold ×3
      blue ×1, green ×5, gold ×2

    To rescue it, rewire red:
      turn star by -1 instead of -2
    No smaller change to one wire would do. Its line becomes:
      button red sun-1 star-1

    The rewired door opens in 7 presses:
      red ×7
    That's the shortest: every way with fewer presses has been ruled out.

    """
  with_tool(() => {
    expect run_command("--search 30", input: door)
      == CommandResult { exit_code: 1, stdout: expected }
  })
}

test "a start in a counted row gets a shortest solution, and its replay" with scenarios {
  door = """
    dial sun size 10 start 0 goal 3
    dial moon size 8 start 0 goal 6
    button red sun-1 moon+1
    button blue sun-2 moon-1
    button green sun+1
    button gold sun-3 moon+3
    """
  expected = """
    The door has 2 dials and 4 buttons.

    It opens in 4 presses, in any order:
      red ×1, blue ×3
    That's the shortest: every way with fewer presses has been ruled out.

               sun  moon
      start      0     0
      red ×1     9     1
      blue ×3    3     6
      goal       3     6

    Every position can be reached (80 in all).

    The starts that can open it, by their shortest solution:
                 starts
      0 presses       1
      1 press         4
      2 presses      10
      3 presses      18
      4 presses      22
      more           25
    The hardest start wasn't found. A larger --search looks further.

    Each button changes nothing after a full cycle:
      red ×40, blue ×40, green ×10, gold ×40
    Full cycles aside, 7,999 combinations change nothing. Repeat and add up these lines to get them all:
      red ×1, gold ×13
      blue ×1, green ×1, gold ×3
      green ×2, gold ×24

    """
  with_tool(() => {
    expect run_command("--difficulty --search 55 --replay", input: door)
      == CommandResult { stdout: expected }
  })
}

test "a larger door's rescue of many wires says that fewer may do" with scenarios {
  door = """
    dial d0 size 7 start 0 goal 5
    dial d1 size 7 start 0 goal 3
    dial d2 size 7 start 0 goal 2
    dial d3 size 7 start 0 goal 6
    dial d4 size 7 start 0 goal 4
    dial d5 size 7 start 0 goal 2
    dial d6 size 7 start 0 goal 5
    dial d7 size 7 start 0 goal 4
    dial d8 size 7 start 0 goal 1
    dial d9 size 7 start 0 goal 6
    dial d10 size 7 start 0 goal 4
    dial d11 size 7 start 0 goal 2
    dial d12 size 7 start 0 goal 5
    button red d0+1 d1+2 d2+3 d3+4 d4+5 d5+6 d6+1 d7+2 d8+3 d9+4 d10+5 d11+6 d12+1
    """
  expected = """
    The door has 13 dials and 1 button.

    It can't be opened. Divide this total of the dials' positions by 7:
      d0 + 2×d2
    No button can alter the remainder, and the goal needs a different one:
                      total  remainder
      at the start        0          0
      at the goal         9          2
      pressing red       +7          0
      d0 going round     -7          0
      d2 going round    -14          0

    1 position in 13,841,287,201 can be reached (7 of 96,889,010,407).

    Each button changes nothing after a full cycle:
      red ×7
    Only full cycles change nothing.

    To rescue it, rewire red:
      turn d0 by -2 instead of +1
      turn d1 by +3 instead of +2
      turn d2 by +2 instead of +3
      turn d3 by +6 instead of +4
      turn d4 by +4 instead of +5
      turn d5 by +2 instead of +6
      turn d6 by -2 instead of +1
      turn d7 by +4 instead of +2
      turn d8 by +1 instead of +3
      turn d9 by +6 instead of +4
      turn d10 by +4 instead of +5
      turn d11 by +2 instead of +6
      turn d12 by -2 instead of +1
    A change to fewer wires may do. Its line becomes:
      button red d0-2 d1+3 d2+2 d3+6 d4+4 d5+2 d6-2 d7+4 d8+1 d9+6 d10+4 d11+2 d12-2

    The rewired door opens in 1 press:
      red ×1
    That's the shortest: every way with fewer presses has been ruled out.

    """
  with_tool(() => {
    expect run_command("", input: door) == CommandResult { exit_code: 1, stdout: expected }
  })
}

test "a larger door's rescue of two wires has no warning" with scenarios {
  door = """
    dial d0 size 7 start 0 goal 1
    dial d1 size 7 start 0 goal 2
    dial d2 size 7 start 0 goal 4
    dial d3 size 7 start 0 goal 4
    dial d4 size 7 start 0 goal 5
    dial d5 size 7 start 0 goal 6
    dial d6 size 7 start 0 goal 1
    dial d7 size 7 start 0 goal 3
    dial d8 size 7 start 0 goal 3
    dial d9 size 7 start 0 goal 4
    dial d10 size 7 start 0 goal 5
    dial d11 size 7 start 0 goal 6
    dial d12 size 7 start 0 goal 1
    button red d0+1 d1+2 d2+3 d3+4 d4+5 d5+6 d6+1 d7+2 d8+3 d9+4 d10+5 d11+6 d12+1
    """
  expected = """
    The door has 13 dials and 1 button.

    It can't be opened. Divide this total of the dials' positions by 7:
      d0 + 2×d2
    No button can alter the remainder, and the goal needs a different one:
                      total  remainder
      at the start        0          0
      at the goal         9          2
      pressing red       +7          0
      d0 going round     -7          0
      d2 going round    -14          0

    1 position in 13,841,287,201 can be reached (7 of 96,889,010,407).

    Each button changes nothing after a full cycle:
      red ×7
    Only full cycles change nothing.

    To rescue it, rewire red:
      turn d2 by +4 instead of +3
      turn d7 by +3 instead of +2
    Its line becomes:
      button red d0+1 d1+2 d2+4 d3+4 d4+5 d5+6 d6+1 d7+3 d8+3 d9+4 d10+5 d11+6 d12+1

    The rewired door opens in 1 press:
      red ×1
    That's the shortest: every way with fewer presses has been ruled out.

    """
  with_tool(() => {
    expect run_command("", input: door) == CommandResult { exit_code: 1, stdout: expected }
  })
}
