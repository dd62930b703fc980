// How the command reads a door, and what it refuses.
import server/scenarios { CommandResult, run_command, write_file }
import ../main { with_tool }
import ./observatory { observatory, report_of, share, solution }

test "reads a file or standard input" with scenarios {
  with_tool(() => {
    write_file("door", observatory)
    expected = run_command("door")
    expect expected.exit_code == 0
    expect expected.stdout.starts_with("The door has 2 dials and 2 buttons.\n")
    expect run_command("", input: observatory) == expected
    expect run_command("-", input: observatory) == expected
  })
}

test "input that can't be used exits with 2" with scenarios {
  with_tool(() => {
    expect run_command("x")
      == CommandResult { exit_code: 2, stderr: "dials: \"x\": no such file or folder\n" }
    expect run_command("", input: "{observatory}\nbutton green star+1")
      == CommandResult { exit_code: 2, stderr: "dials: line 5: there's no dial star\n" }
    expect run_command("", input: "")
      == CommandResult { exit_code: 2, stderr: "dials: the door has no dials\n" }

    write_file("binary", [0xff])
    expect run_command("binary")
      == CommandResult { exit_code: 2, stderr: "dials: the input isn't UTF-8 text\n" }
  })
}

test "a # in a name is refused, and doesn't drop the button's wires" with scenarios {
  with_tool(() => {
    expect run_command("", input: observatory.replace("red", "C").replace("blue", "F#"))
      == CommandResult {
        exit_code: 2,
        stderr: "dials: line 4: `F#` can't be a name, since it has a #\n",
      }

    expect run_command("", input: "dial sun size 4 start 0 goal 1\nbutton red#1 sun+1")
      == CommandResult {
        exit_code: 2,
        stderr: "dials: line 2: `red#1` can't be a name, since it has a #\n",
      }
  })
}

test "any other # starts a comment, even straight after a number" with scenarios {
  door = """
    #The notes F# and C#
    dial sun size 4 start 0 goal 1# small
    dial moon size 6 start 0 goal 3 #large
    button red sun+1 moon+1#both
    button blue moon+2 # was blue#2
    button spare #1 sun+2
    """
  three_buttons = "The door has 2 dials and 3 buttons."
  with_spare = """
    Each button changes nothing after a full cycle:
      red ×12, blue ×3, spare ×1
    Full cycles aside, 2 combinations change nothing. Repeat and add up these lines to get them all:
      red ×4, blue ×1
    """
  expected = report_of([three_buttons, solution, share, with_spare])
  with_tool(() => {
    expect run_command("", input: door) == CommandResult { stdout: expected }
  })
}

test "a # after a turn starts a comment, even if the turn reads as another dial's name"
    with scenarios {
  door = """
    dial sun size 4 start 0 goal 1
    dial sun-1 size 2 start 0 goal 1
    button red sun-1#backward
    button blue sun-1+1
    """
  expected = """
    The door has 2 dials and 2 buttons.

    It opens in 4 presses, in any order:
      red ×3, blue ×1
    That's the shortest: every way with fewer presses has been ruled out.

    Every position can be reached (8 in all).

    Each button changes nothing after a full cycle:
      red ×4, blue ×2
    Only full cycles change nothing.

    """
  with_tool(() => {
    expect run_command("", input: door) == CommandResult { stdout: expected }
  })
}

test "a # in a wire's dial is refused" with scenarios {
  door = """
    dial sun size 4 start 0 goal 1
    dial top-left size 6 start 0 goal 3
    button red sun+1 top-left#2+1
    """
  with_tool(() => {
    expect run_command("", input: door) == CommandResult {
      exit_code: 2,
      stderr: "dials: line 3: `top-left#2+1` can't be a name, since it has a #\n",
    }
  })
}

test "a file may have CR LF, its buttons first, and parts that never move" with scenarios {
  door = "button red top-left-1 peg+5\r\nbutton dud\r\n\r\n"
    + "dial top-left size 5 start 2 goal 2\r\ndial peg size 1 start 0 goal 0\r\n"
  expected = """
    The door has 2 dials and 2 buttons.

    It is already open: every dial starts on its goal.

             top-left  peg
      start         2    0
      goal          2    0

    Every position can be reached (5 in all).

    Each button changes nothing after a full cycle:
      red ×5, dud ×1
    Only full cycles change nothing.

    """
  with_tool(() => {
    write_file("gate.txt", door)
    expect run_command("--replay gate.txt") == CommandResult { stdout: expected }
  })
}
