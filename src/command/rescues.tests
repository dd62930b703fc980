// Which rescue an impossible door gets, and what's said of it.
import server/scenarios { CommandResult, run_command }
import ../main { with_tool }

test "a rewired door that one button opens is reported so" with scenarios {
  door = """
    dial sun size 4 start 0 goal 1
    dial moon size 12 start 0 goal 0
    dial star size 10 start 0 goal 3
    button red sun-1 star-2
    button blue sun+2 moon+1
    button green sun+2 moon+3 star-2
    button gold sun+2 moon-2
    """
  expected = """
    The door has 3 dials and 4 buttons.

    It can't be opened. Divide this total of the dials' positions by 2:
      star
    No button can alter the remainder, and the goal needs a different one:
                        total  remainder
      at the start          0          0
      at the goal           3          1
      pressing red         -2          0
      pressing blue        +0          0
      pressing green       -2          0
      pressing gold        +0          0
      star going round    -10          0

    1 position in 2 can be reached (240 of 480).

    Each button changes nothing after a full cycle:
      red ×20, blue ×12, green ×20, gold ×6
    Full cycles aside, 119 combinations change nothing. Repeat and add up these lines to get them all:
      red ×2, green ×18, gold ×3
      blue ×1, green ×5, gold ×2

    To rescue it, rewire red:
      turn star by -1 instead of -2
    No smaller change to one wire would do. Its line becomes:
      button red sun-1 star-1

    The rewired door opens in 7 presses:
      red ×7
    That's the shortest: every way with fewer presses has been ruled out.

    """
  with_tool(() => {
    expect run_command("--search 30", input: door)
      == CommandResult { exit_code: 1, stdout: expected }
  })
}

test "a rescue that already has the fewest wires stays, and says so" with scenarios {
  door = """
    dial sun size 4 start 0 goal 0
    dial moon size 4 start 0 goal 1
    button red sun+2 moon+2
    """
  expected = """
    The door has 2 dials and 1 button.

    It can't be opened. Divide this total of the dials' positions by 2:
      moon
    No button can alter the remainder, and the goal needs a different one:
                        total  remainder
      at the start          0          0
      at the goal           1          1
      pressing red         +2          0
      moon going round     -4          0

    1 position in 8 can be reached (2 of 16).

    Each button changes nothing after a full cycle:
      red ×2
    Only full cycles change nothing.

    To rescue it, rewire red:
      turn sun by 0 instead of +2
      turn moon by +1 instead of +2
    No change to fewer wires of one button would do. Its line becomes:
      button red moon+1

    The rewired door opens in 1 press:
      red ×1
    That's the shortest: every way with fewer presses has been ruled out.

    """
  with_tool(() => {
    expect run_command("", input: door) == CommandResult { exit_code: 1, stdout: expected }
  })
}

test "a small door's rescue changes the fewest wires too" with scenarios {
  door = """
    dial sun size 8 start 0 goal 1
    dial moon size 4 start 0 goal 3
    dial star size 3 start 0 goal 0
    dial comet size 8 start 0 goal 0
    button red moon+2 star+1
    button blue moon+2 comet+2
    button green sun+2 comet+1
    """
  expected = """
    The door has 4 dials and 3 buttons.

    It can't be opened. Divide this total of the dials' positions by 2:
      moon
    No button can alter the remainder, and the goal needs a different one:
                        total  remainder
      at the start          0          0
      at the goal           3          1
      pressing red         +2          0
      pressing blue        +2          0
      pressing green       +0          0
      moon going round     -4          0

    1 position in 8 can be reached (96 of 768).

    Each button changes nothing after a full cycle:
      red ×6, blue ×4, green ×8
    Full cycles aside, 1 combination changes nothing:
      blue ×2, green ×4

    To rescue it, rewire red:
      turn sun by +1 instead of 0
      turn moon by +3 instead of +2
    No change to fewer wires of one button would do. Its line becomes:
      button red sun+1 moon+3 star+1

    The rewired door opens in 9 presses:
      red ×9
    That's the shortest: every way with fewer presses has been ruled out.

    """
  with_tool(() => {
    expect run_command("", input: door) == CommandResult { exit_code: 1, stdout: expected }
  })
}

test "a rescue changes two wires of ten where two will do" with scenarios {
  door = """
    dial a size 7 start 0 goal 5
    dial b size 7 start 0 goal 3
    dial c size 7 start 0 goal 6
    dial d size 7 start 0 goal 6
    dial e size 7 start 0 goal 4
    dial f size 7 start 0 goal 2
    dial g size 7 start 0 goal 5
    dial h size 7 start 0 goal 5
    dial i size 7 start 0 goal 1
    dial j size 7 start 0 goal 6
    button red a+1 b+2 c+3 d+4 e+5 f+6 g+1 h+2 i+3 j+4
    """
  expected = """
    The door has 10 dials and 1 button.

    It can't be opened. Divide this total of the dials' positions by 7:
      a + 2×c
    No button can alter the remainder, and the goal needs a different one:
                     total  remainder
      at the start       0          0
      at the goal       17          3
      pressing red      +7          0
      a going round     -7          0
      c going round    -14          0

    1 position in 40,353,607 can be reached (7 of 282,475,249).

    Each button changes nothing after a full cycle:
      red ×7
    Only full cycles change nothing.

    To rescue it, rewire red:
      turn c by +4 instead of +3
      turn h by +1 instead of +2
    No change to fewer wires of one button would do. Its line becomes:
      button red a+1 b+2 c+4 d+4 e+5 f+6 g+1 h+1 i+3 j+4

    The rewired door opens in 5 presses:
      red ×5
    That's the shortest: every way with fewer presses has been ruled out.

    """
  with_tool(() => {
    expect run_command("", input: door) == CommandResult { exit_code: 1, stdout: expected }
  })
}

test "twelve dials of 60 are rescued with the fewest wires" with scenarios {
  door = """
    dial a size 60 start 0 goal 7
    dial b size 60 start 0 goal 49
    dial c size 60 start 0 goal 14
    dial d size 60 start 0 goal 17
    dial e size 60 start 0 goal 21
    dial f size 60 start 0 goal 31
    dial g size 60 start 0 goal 28
    dial h size 60 start 0 goal 59
    dial i size 60 start 0 goal 35
    dial j size 60 start 0 goal 13
    dial k size 60 start 0 goal 49
    dial l size 60 start 0 goal 49
    button red a+1 b+7 c+2 d+11 e+3 f+13 g+4 h+17 i+5 j+19 k+6 l+8
    """
  expected = """
    The door has 12 dials and 1 button.

    It can't be opened. Divide this total of the dials' positions by 2:
      k
    No button can alter the remainder, and the goal needs a different one:
                     total  remainder
      at the start       0          0
      at the goal       49          1
      pressing red      +6          0
      k going round    -60          0

    1 position in 36,279,705,600,000,000,000 can be reached (60 of 2,176,782,336,000,000,000,000).

    Each button changes nothing after a full cycle:
      red ×60
    Only full cycles change nothing.

    To rescue it, rewire red:
      turn k by +7 instead of +6
      turn l by +7 instead of +8
    No change to fewer wires of one button would do. Its line becomes:
      button red a+1 b+7 c+2 d+11 e+3 f+13 g+4 h+17 i+5 j+19 k+7 l+7

    The rewired door opens in 7 presses:
      red ×7
    That's the shortest: every way with fewer presses has been ruled out.

    """
  with_tool(() => {
    expect run_command("", input: door) == CommandResult { exit_code: 1, stdout: expected }
  })
}

test "a rescue of several wires is only said to have the fewest on a studio door" with scenarios {
  door = """
    dial sun size 4 start 0 goal 1
    dial moon size 6 start 0 goal 1
    button red sun+2
    button blue moon+2
    """
  with_tool(() => {
    expect run_command("", input: door).stdout.contains("""
      To rescue it, rewire red:
        turn sun by +1 instead of +2
        turn moon by +1 instead of 0
      No change to fewer wires of one button would do. Its line becomes:
        button red sun+1 moon+1
      """)

    expect run_command("", input: "{door}\ndial comet size 61 start 0 goal 0").stdout.contains("""
      To rescue it, rewire red:
        turn sun by +1 instead of +2
        turn moon by +1 instead of 0
      Its line becomes:
        button red sun+1 moon+1
      """)
  })
}

test "a larger door's rescue of two wires has no warning" with scenarios {
  door = """
    dial d0 size 7 start 0 goal 1
    dial d1 size 7 start 0 goal 2
    dial d2 size 7 start 0 goal 4
    dial d3 size 7 start 0 goal 4
    dial d4 size 7 start 0 goal 5
    dial d5 size 7 start 0 goal 6
    dial d6 size 7 start 0 goal 1
    dial d7 size 7 start 0 goal 3
    dial d8 size 7 start 0 goal 3
    dial d9 size 7 start 0 goal 4
    dial d10 size 7 start 0 goal 5
    dial d11 size 7 start 0 goal 6
    dial d12 size 7 start 0 goal 1
    button red d0+1 d1+2 d2+3 d3+4 d4+5 d5+6 d6+1 d7+2 d8+3 d9+4 d10+5 d11+6 d12+1
    """
  expected = """
    The door has 13 dials and 1 button.

    It can't be opened. Divide this total of the dials' positions by 7:
      d0 + 2×d2
    No button can alter the remainder, and the goal needs a different one:
                      total  remainder
      at the start        0          0
      at the goal         9          2
      pressing red       +7          0
      d0 going round     -7          0
      d2 going round    -14          0

    1 position in 13,841,287,201 can be reached (7 of 96,889,010,407).

    Each button changes nothing after a full cycle:
      red ×7
    Only full cycles change nothing.

    To rescue it, rewire red:
      turn d2 by +4 instead of +3
      turn d7 by +3 instead of +2
    Its line becomes:
      button red d0+1 d1+2 d2+4 d3+4 d4+5 d5+6 d6+1 d7+3 d8+3 d9+4 d10+5 d11+6 d12+1

    The rewired door opens in 1 press:
      red ×1
    That's the shortest: every way with fewer presses has been ruled out.

    """
  with_tool(() => {
    expect run_command("", input: door) == CommandResult { exit_code: 1, stdout: expected }
  })
}

test "a larger door's rescue of many wires says that fewer may do" with scenarios {
  door = """
    dial d0 size 7 start 0 goal 5
    dial d1 size 7 start 0 goal 3
    dial d2 size 7 start 0 goal 2
    dial d3 size 7 start 0 goal 6
    dial d4 size 7 start 0 goal 4
    dial d5 size 7 start 0 goal 2
    dial d6 size 7 start 0 goal 5
    dial d7 size 7 start 0 goal 4
    dial d8 size 7 start 0 goal 1
    dial d9 size 7 start 0 goal 6
    dial d10 size 7 start 0 goal 4
    dial d11 size 7 start 0 goal 2
    dial d12 size 7 start 0 goal 5
    button red d0+1 d1+2 d2+3 d3+4 d4+5 d5+6 d6+1 d7+2 d8+3 d9+4 d10+5 d11+6 d12+1
    """
  expected = """
    The door has 13 dials and 1 button.

    It can't be opened. Divide this total of the dials' positions by 7:
      d0 + 2×d2
    No button can alter the remainder, and the goal needs a different one:
                      total  remainder
      at the start        0          0
      at the goal         9          2
      pressing red       +7          0
      d0 going round     -7          0
      d2 going round    -14          0

    1 position in 13,841,287,201 can be reached (7 of 96,889,010,407).

    Each button changes nothing after a full cycle:
      red ×7
    Only full cycles change nothing.

    To rescue it, rewire red:
      turn d0 by -2 instead of +1
      turn d1 by +3 instead of +2
      turn d2 by +2 instead of +3
      turn d3 by +6 instead of +4
      turn d4 by +4 instead of +5
      turn d5 by +2 instead of +6
      turn d6 by -2 instead of +1
      turn d7 by +4 instead of +2
      turn d8 by +1 instead of +3
      turn d9 by +6 instead of +4
      turn d10 by +4 instead of +5
      turn d11 by +2 instead of +6
      turn d12 by -2 instead of +1
    A change to fewer wires may do. Its line becomes:
      button red d0-2 d1+3 d2+2 d3+6 d4+4 d5+2 d6-2 d7+4 d8+1 d9+6 d10+4 d11+2 d12-2

    The rewired door opens in 1 press:
      red ×1
    That's the shortest: every way with fewer presses has been ruled out.

    """
  with_tool(() => {
    expect run_command("", input: door) == CommandResult { exit_code: 1, stdout: expected }
  })
}

test "a changed turn loses its whole laps, and the others keep theirs" with scenarios {
  door = """
    dial 1 size 4 start 0 goal 1
    dial 2 size 4 start 0 goal 0
    button red 1+13 2+13
    """
  expected = """
    The door has 2 dials and 1 button.

    It can't be opened. Divide this total of the dials' positions by 2:
      (dial 1) + (dial 2)
    No button can alter the remainder, and the goal needs a different one:
                     total  remainder
      at the start       0          0
      at the goal        1          1
      pressing red     +26          0
      1 going round     -4          0
      2 going round     -4          0

    1 position in 4 can be reached (4 of 16).

    Each button changes nothing after a full cycle:
      red ×4
    Only full cycles change nothing.

    To rescue it, rewire red:
      turn 2 by 0 instead of +13
    No smaller change to one wire would do. Its line becomes:
      button red 1+13

    The rewired door opens in 1 press:
      red ×1
    That's the shortest: every way with fewer presses has been ruled out.

    """
  with_tool(() => {
    expect run_command("", input: door) == CommandResult { exit_code: 1, stdout: expected }
  })
}
