// The door of README.md, and the paragraphs of its reports that several tests expect.

pub const observatory = """
  dial sun size 4 start 0 goal 1
  dial moon size 6 start 0 goal 3
  button red sun+1 moon+1
  button blue moon+2
  """

pub const impossible_observatory: Text = observatory.replace("goal 3", "goal 2")

pub fn report_of(paragraphs: [Str]) -> Text { paragraphs.join("\n\n") + "\n" }

pub const heading = "The door has 2 dials and 2 buttons."

pub const solution = """
  It opens in 2 presses, in any order:
    red ×1, blue ×1
  That's the shortest: every way with fewer presses has been ruled out.
  """

pub const total = """
  It can't be opened. Divide this total of the dials' positions by 2:
    sun + moon
  No button can alter the remainder, and the goal needs a different one:
                      total  remainder
    at the start          0          0
    at the goal           3          1
    pressing red         +2          0
    pressing blue        +2          0
    sun going round      -4          0
    moon going round     -6          0
  """

pub const share = "1 position in 2 can be reached (12 of 24)."

pub const rows = """
  The starts that can open it, by their shortest solution:
               starts
    0 presses       1
    1 press         2
    2 presses       3
    3 presses       3
    4 presses       2
    5 presses       1
  The hardest start takes 5 presses.
  """

pub const cycles = """
  Each button changes nothing after a full cycle:
    red ×12, blue ×3
  Full cycles aside, 2 combinations change nothing. Repeat and add up these lines to get them all:
    red ×4, blue ×1
  """

pub const rescue = """
  To rescue it, rewire blue:
    turn sun by +1 instead of 0
  No smaller change to one wire would do. Its line becomes:
    button blue sun+1 moon+2

  The rewired door opens in 1 press:
    blue ×1
  That's the shortest: every way with fewer presses has been ruled out.
  """
