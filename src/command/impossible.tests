// How the command explains an impossible door.
import server/scenarios { CommandResult, run_command }
import ../main { with_tool }
import ./observatory { cycles, heading, impossible_observatory, report_of, rescue, share, total }

test "an impossible door gets an explanation and a rescue, and exits with 1" with scenarios {
  expected = report_of([heading, total, share, cycles, rescue])
  with_tool(() => {
    expect run_command("", input: impossible_observatory)
      == CommandResult { exit_code: 1, stdout: expected }
  })
}

test "a total leaves out the dials that don't matter" with scenarios {
  door = """
    dial sun size 8 start 0 goal 3
    dial moon size 6 start 0 goal 1
    dial star size 4 start 0 goal 1
    dial comet size 4 start 0 goal 1
    button red sun+1 star+1
    button blue sun+2 moon+2 comet+1
    """
  expected = """
    The door has 4 dials and 2 buttons.

    It can't be opened. Divide this total of the dials' positions by 2:
      moon
    No button can alter the remainder, and the goal needs a different one:
                        total  remainder
      at the start          0          0
      at the goal           1          1
      pressing red         +0          0
      pressing blue        +2          0
      moon going round     -6          0

    1 position in 8 can be reached (96 of 768).

    Each button changes nothing after a full cycle:
      red ×8, blue ×12
    Only full cycles change nothing.

    To rescue it, rewire red:
      turn moon by +1 instead of 0
    No smaller change to one wire would do. Its line becomes:
      button red sun+1 moon+1 star+1

    The rewired door opens in 10 presses, in any order:
      red ×1, blue ×9
    That's the shortest: every way with fewer presses has been ruled out.

    """
  with_tool(() => {
    expect run_command("", input: door) == CommandResult { exit_code: 1, stdout: expected }
  })
}

test "a total has two dials where two will do" with scenarios {
  door = """
    dial sun size 6 start 0 goal 2
    dial moon size 4 start 0 goal 1
    dial star size 8 start 0 goal 1
    dial comet size 6 start 0 goal 1
    button red moon+2 comet+2
    button blue sun-1 comet-1
    button green moon+1 star-1
    """
  expected = """
    The door has 4 dials and 3 buttons.

    It can't be opened. Divide this total of the dials' positions by 2:
      sun + comet
    No button can alter the remainder, and the goal needs a different one:
                         total  remainder
      at the start           0          0
      at the goal            3          1
      pressing red          +2          0
      pressing blue         -2          0
      pressing green        +0          0
      sun going round       -6          0
      comet going round     -6          0

    1 position in 4 can be reached (288 of 1,152).

    Each button changes nothing after a full cycle:
      red ×6, blue ×6, green ×8
    Only full cycles change nothing.

    To rescue it, rewire red:
      turn sun by +1 instead of 0
    No smaller change to one wire would do. Its line becomes:
      button red sun+1 moon+2 comet+2

    The rewired door opens in 15 presses, in any order:
      red ×5, blue ×3, green ×7
    That's the shortest: every way with fewer presses has been ruled out.

    """
  with_tool(() => {
    expect run_command("", input: door) == CommandResult { exit_code: 1, stdout: expected }
  })
}
