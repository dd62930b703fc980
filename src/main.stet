import cli
import io
import system
import ./analysis { Request }
import ./door_file
import ./scramble { Target }
import ./workshop

// Solves a door whose buttons each turn several dials, or explains why it can't be opened.
// FILE, or standard input, has a line for each dial and each button:
//   dial sun size 4 start 0 goal 1
//   dial moon size 6 start 0 goal 3
//   button red sun+1 moon-1
data Options {
  file: cli.FileOrDash?,
  replay: Bool,             // show where the dials point after each button's presses
  difficulty: Bool,         // count the starts that can open the door, by their shortest solution
  scramble: Target?,        // give starts that take N presses, or the most if N is hardest
  keep: List<cli.AnyText>,  // don't rewire this button to rescue the door
  search: SearchLimit?,     // keep up to N positions when counting starts or looking for a solution
}

type SearchLimit = Int where it >= 0, "can't be negative"

Options is cli.Cli {
  file as "FILE", scramble as "--scramble N", keep as "--keep BUTTON", search as "--search N"
}

const exit_impossible: u8 = 1
const exit_bad_input: u8 = 2
const exit_lost_output: u8 = 3

fn complain(exit_code: u8, message: Str) -> u8 {
  io.report(exit_code, "dials: {system.unquoted_line(message)}")
}

fn main() -> u8 {
  options = cli.read<Options>("dials") catch e { return cli.report(e) }
  bytes = io.reader_or_stdin(options.file?.path()).read_all() catch e {
    return complain(exit_bad_input, "{e}")
  }

  text = bytes.utf8() else return complain(exit_bad_input, "the input isn't UTF-8 text")
  door = door_file.parse(text) catch mistake {
    place = if mistake.line is some(line) { "line {line}: " } else { "" }
    return complain(exit_bad_input, "{place}{mistake.message}")
  }

  kept = options.keep.map(name => name.text())
  unknown = kept.filter(name => not door.buttons.any(button => button.name == name))
  for name in unknown {
    _ = complain(exit_bad_input, "--keep: there's no button {name}")
  }

  if not unknown.is_empty() { return exit_bad_input }

  study = workshop.study(door, Request {
    search_limit: options.search,
    replays: options.replay,
    shows_difficulty: options.difficulty,
    target: options.scramble,
    kept,
  })

  io.with_stdout(print => print(study.text)) catch e {
    return complain(exit_lost_output, "the output is incomplete: {e}")
  }

  if study.opens { 0 } else { exit_impossible }
}
