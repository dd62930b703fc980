// Reads a printed report back, as a designer would. It panics at a line that it doesn't expect.
import big { Integer }
import ./door { Door }

// A line of a table: its label, and then its numbers.
pub data Row { label: Text, numbers: List<Integer> }

// `at_least` is none if the solution is called the shortest. `replay` is empty if none was shown.
pub data Opening { length: Integer, counts: List<Integer>, at_least: Integer?, replay: List<Row> }
pub data Obstacle { weights: List<Integer>, modulus: Integer, rows: List<Row> }
pub data Share { one_in: Integer, reachable: Integer, positions: Integer }
pub data Combinations { cycles: List<Integer>, count: Integer, lines: List<List<Integer>> }
pub data Change { dial: Text, new_turn: Int, old_turn: Int }
pub data Rescue { button: Text, changes: List<Change>, assurance: Text, line: Text }

pub type Answer = opens(Opening) | impossible(Obstacle, Rescue, Opening)
pub data Report { answer: Answer, share: Share, combinations: Combinations }

type Reader { door: Door, lines: List<Text>, at: Size = 0 }

pub fn read_report(door: Door, text: Str) -> Report {
  var reader = Reader { door, lines: text.lines().map(line => copy line) }
  _ = reader.line("The door has {door.dials.size} dial* and {door.buttons.size} button*.")
  _ = reader.line("")

  obstacle = reader.obstacle()
  opening: Opening? = if obstacle is none { reader.opening("It") } else { none }
  share = reader.share()
  combinations = reader.combinations()
  answer: Answer = if obstacle is some(total) {
    :impossible(total, reader.rescue(), reader.opening("The rewired door"))
  } else {
    :opens(opening else panic("it was read above"))
  }

  if reader.at < reader.lines.size { panic("the report goes on: {reader.lines[reader.at]}") }
  Report { answer, share, combinations }
}

// Reads the paragraph that --difficulty adds. `hardest` is none if that wasn't found.
pub fn read_difficulty(door: Door, text: Str) -> (List<Row>, Integer?) {
  (table, some(ending)) = text.cut_text("The hardest start ") else panic("{text} has no last line")
  var reader = Reader { door, lines: table.lines().map(line => copy line) }
  _ = reader.line("The starts that can open it, by their shortest solution:")
  rows = reader.table(["starts"])
  if ending == "wasn't found. A larger --search looks further." { return (rows, none) }
  reader = Reader { door, lines: [ending] }
  (rows, number(reader.line("takes * press*.")[0]))
}

// `lines` are the dials' new lines, and `opening` is the scrambled door's.
pub data NewStarts { presses: Integer, lines: List<Text>, opening: Opening }

// Reads the paragraphs that --scramble adds, if it found a start.
pub fn read_new_starts(door: Door, text: Str) -> NewStarts? {
  var reader = Reader { door, lines: text.lines().map(line => copy line) }
  found = try reader.optional_line("To make it take * press* without rewiring, use these lines:")
  var lines = List<Text>()
  while reader.optional_line("  *") is some([line]) { lines.push(line) }
  reader.end_paragraph()
  opening = reader.opening("The scrambled door")
  if reader.at < reader.lines.size { panic("the report goes on: {reader.lines[reader.at]}") }
  NewStarts { presses: number(found[0]), lines, opening }
}

// If the next line fits the pattern, this moves past it, and returns what each * stood for.
fn Reader.optional_line(edit self, pattern: Str) -> List<Text>? {
  pieces = pattern.split('*').list()
  var rest = copy try (try @lines.get(@at)).strip_prefix(pieces[0])
  var found = List<Text>()
  for index in 1..pieces.size {
    if index == pieces.size - 1 {
      found.push(try rest.strip_suffix(pieces[index]))
      rest = ""
    } else {
      (before, after) = rest.cut_text(pieces[index])
      found.push(before)
      rest = copy try after
    }
  }

  if not rest.is_empty() { return none }
  @at += 1
  found
}

fn Reader.line(edit self, pattern: Str) -> List<Text> {
  @optional_line(pattern) else panic("expected `{pattern}` at line {@at + 1} of {@lines}")
}

fn Reader.end_paragraph(edit self) {
  if @at < @lines.size { _ = @line("") }
}

fn Reader.opening(edit self, subject: Str) -> Opening {
  var opening = Opening { length: number("0"), counts: @presses(""), at_least: none, replay: [] }
  if @optional_line("{subject} is already open: every dial starts on its goal.") is none {
    opening.length = number(@line("{subject} opens in * press*:")[0])
    opening.counts = @presses(@line("  *")[0])
    shortest = "That's the shortest: every way with fewer presses has been ruled out."
    if @optional_line(shortest) is none {
      bound = "There may be a shorter way, but it takes at least * press*. "
      opening.at_least = number(@line("{bound}A larger --search looks further.")[0])
    }
  }

  @end_paragraph()
  if @lines.get(@at) is some(line) and line.starts_with("  ") {
    opening.replay = @table(@door.dials.map(dial => dial.name))
  }

  opening
}

fn Reader.obstacle(edit self) -> Obstacle? {
  found = try @optional_line("It can't be opened. Divide this total of the dials' positions by *:")
  var weights = @door.dials.map(_ => number("0"))
  for term in @line("  *")[0].replace(" - ", " + -").split_text(" + ") {
    (weight, name) = read_term(term)
    at = @door.dials.find_where(dial => dial.name == name) else panic("{term} names no dial")
    weights[at] = weights[at].add(weight)
  }

  _ = @line("No button can alter the remainder, and the goal needs a different one:")
  Obstacle { weights, modulus: number(found[0]), rows: @table(["total", "remainder"]) }
}

// Reads a term such as "-2×sun" as arithmetic, without knowing what the dials are called.
fn read_term(term: Str) -> (Integer, Text) {
  if term.strip_prefix("(dial ") is some(rest) { return (number("1"), rest.trim_suffix(")")) }
  if term.strip_prefix("-") is some(rest) {
    (weight, name) = read_term(rest)
    return (weight.neg(), name)
  }

  if term.cut_text("×") is (factor, some(rest)) {
    (weight, name) = read_term(rest)
    return (weight.mul(number(factor)), name)
  }

  if term.to_float() is not none { panic("{term} reads as a number") }
  (number("1"), term)
}

fn Reader.share(edit self) -> Share {
  share = if @optional_line("Every position can be reached (* in all).") is some([all]) {
    Share { one_in: number("1"), reachable: number(all), positions: number(all) }
  } else {
    figures = @line("1 position in * can be reached (* of *).").map(figure => number(figure))
    Share { one_in: figures[0], reachable: figures[1], positions: figures[2] }
  }

  @end_paragraph()
  share
}

fn Reader.combinations(edit self) -> Combinations {
  _ = @line("Each button changes nothing after a full cycle:")
  var found = Combinations { cycles: @presses(@line("  *")[0]), count: number("0"), lines: [] }
  if @optional_line("Only full cycles change nothing.") is none {
    found.count = number(@line("Full cycles aside, * combination*:")[0])
    while @optional_line("  *") is some(line) { found.lines.push(@presses(line[0])) }
  }

  @end_paragraph()
  found
}

fn Reader.rescue(edit self) -> Rescue {
  button = @line("To rescue it, rewire *:")[0]
  var changes = List<Change>()
  while @optional_line("  turn * by * instead of *") is some([dial, new_turn, old_turn]) {
    changes.push(Change { dial, new_turn: turn(new_turn), old_turn: turn(old_turn) })
  }

  assurance = @line("*Its line becomes:")[0]
  line = @line("  *")[0]
  @end_paragraph()
  Rescue { button, changes, assurance, line }
}

// Reads a list such as "red ×2, blue ×1".
fn Reader.presses(self, text: Str) -> List<Integer> {
  var counts = @door.buttons.map(_ => number("0"))
  for item in text.split_text(", ").filter(item => not item.is_empty()) {
    (name, some(count)) = item.cut_text(" ×") else panic("{item} has no count")
    at = @door.buttons.find_where(button => button.name == name) else panic("{name} is no button")
    counts[at] = counts[at].add(number(count))
  }

  counts
}

fn Reader.table(edit self, headings: [Text]) -> List<Row> {
  if @line("  *")[0].words().map(word => copy word) != headings { panic("expected {headings}") }
  var rows = List<Row>()
  while @optional_line("  *") is some(line) {
    words = line[0].words().list()
    label_size = words.size - headings.size
    numbers = words[label_size..].map(word => number(word))
    rows.push(Row { label: words[..label_size].join(" "), numbers })
  }

  @end_paragraph()
  rows
}

fn number(text: Str) -> Integer {
  if text.split(',').list()[1..].any(group => group.size != 3) { panic("{text} has a stray comma") }
  Integer.parse_decimal(text.replace(",", "")) else panic("{text} isn't a number")
}

fn turn(text: Str) -> Int { text.to_int() else panic("{text} isn't a turn") }
