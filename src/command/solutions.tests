// What the command says of a door that opens.
import server/scenarios { CommandResult, run_command }
import ../main { with_tool }
import ./observatory { cycles, heading, observatory, report_of, share, solution }

test "a door that opens gets a solution" with scenarios {
  expected = report_of([heading, solution, share, cycles])
  with_tool(() => {
    expect run_command("", input: observatory) == CommandResult { stdout: expected }
  })
}

test "a door can start open" with scenarios {
  with_tool(() => {
    report = run_command("", input: "dial sun size 4 start 2 goal 2\nbutton red sun+1").stdout
    expect report.contains("It is already open: every dial starts on its goal.\n")
    expect report.contains("Every position can be reached (4 in all).\n")
    expect report.ends_with("  red ×4\nOnly full cycles change nothing.\n")
  })
}

test "a solution isn't called shortest if the search was cut short" with scenarios {
  with_tool(() => {
    report = run_command("--search 2", input: observatory).stdout
    expect report.contains("There may be a shorter way, but it takes at least 1 press.")
    expect not report.contains("shortest")
    expect run_command("--search -1", input: observatory).exit_code == 2
  })
}

test "--replay shows the dials ending on their goals" with scenarios {
  with_tool(() => {
    expect run_command("--replay", input: observatory).stdout.contains("""
      ruled out.

                 sun  moon
        start      0     0
        red ×1     1     1
        blue ×1    1     3
        goal       1     3

      """)
  })
}

test "a count can be far larger than a dial" with scenarios {
  door = """
    dial a size 9223372036854775807 start 1 goal 0
    dial b size 9223372036854775806 start 1 goal 0
    button tick a+1 b+1
    """
  expected = """
    The door has 2 dials and 1 button.

    It opens in 85,070,591,730,234,615,838,173,535,747,377,725,441 presses:
      tick ×85,070,591,730,234,615,838,173,535,747,377,725,441
    That's the shortest: every way with fewer presses has been ruled out.

    Every position can be reached (85,070,591,730,234,615,838,173,535,747,377,725,442 in all).

    Each button changes nothing after a full cycle:
      tick ×85,070,591,730,234,615,838,173,535,747,377,725,442
    Only full cycles change nothing.

    """
  with_tool(() => {
    expect run_command("", input: door) == CommandResult { stdout: expected }
  })
}
