// Reads the file in which a designer describes a door:
//
//     dial sun size 4 start 0 goal 1   # a comment
//     button red sun+1 moon-2
import unicode
import ./door { Button, Dial, Door }

// `line` is none for a mistake in the file as a whole.
pub data Mistake { line: Int?, message: Text }

// `words` are those of `text` before its comment.
type Line { number: Int, text: Text, words: List<Text> }

fn Line.mistake(self, message: Str) -> Mistake { Mistake { line: @number, message } }

// Dials are read first, so a button can name one that's further down.
pub fn parse(text: Str) -> Door {
  var dials = List<Dial>(), dial_indexes = Map<Text, Size>(), button_lines = List<Line>()
  for line in lines_with_words(text) {
    if line.words[0] == "button" {
      button_lines.push(line)
    } else if line.words[0] == "dial" {
      check_comment(line, dial_indexes)
      dial = parse_dial(line)
      if dial_indexes.has(dial.name) { fail line.mistake("there's already a dial {dial.name}") }
      dial_indexes[dial.name] = dials.size
      dials.push(dial)
    } else {
      fail line.mistake("expected `dial` or `button`, but found `{line.words[0]}`")
    }
  }

  var buttons = List<Button>(), names = Set<Text>()
  for line in button_lines {
    check_comment(line, dial_indexes)
    button = parse_button(line, dial_indexes)
    if names.has(button.name) { fail line.mistake("there's already a button {button.name}") }
    names.add(button.name)
    buttons.push(button)
  }

  if dials.is_empty() {
    fail Mistake { line: none, message: "the door has no dials" }
  }

  if buttons.is_empty() {
    fail Mistake { line: none, message: "the door has no buttons" }
  }

  Door { dials, buttons }
}

fn lines_with_words(text: Str) -> List<Line> {
  var lines = List<Line>()
  for index, line in text.replace("\r\n", "\n").replace("\r", "\n").lines() {
    (content, _) = line.cut('#')
    words = unicode.words(content).map(word => copy word)
    if not words.is_empty() { lines.push(Line { number: index + 1, text: line, words }) }
  }

  lines
}

fn parse_dial(line: Line) -> Dial {
  [_, name, "size", size_word, "start", start_word, "goal", goal_word] =
    line.words else fail line.mistake("expected `dial NAME size N start N goal N`")

  check_name(line, name)
  size = parse_number(line, "the size", size_word, 1, Int.max_value())
  start = parse_number(line, "the start", start_word, 0, size - 1)
  goal = parse_number(line, "the goal", goal_word, 0, size - 1)
  Dial { name, size, start, goal }
}

fn parse_button(line: Line, dial_indexes: Map<Text, Size>) -> Button {
  [_, name, ..] = line.words else fail line.mistake("expected `button NAME DIAL+N DIAL-N ...`")
  check_name(line, name)

  // A button whose name was forgotten would otherwise lose its first wire.
  if dial_turned_by(name, dial_indexes) is some(dial) {
    fail line.mistake("`{name}` can't be a button's name, since it reads as a turn of {dial}")
  }

  var turns = List.filled(dial_indexes.size, 0), wired = Set<Text>()
  for wire in line.words[2..] {
    (dial, turn) =
      split_wire(wire) else fail line.mistake("expected DIAL+N or DIAL-N, but found `{wire}`")
    index = dial_indexes.get(dial) else fail line.mistake("there's no dial {dial}")
    if wired.has(dial) { fail line.mistake("the button turns {dial} twice") }
    wired.add(dial)
    turns[index] = parse_number(line, "a turn", turn, -Int.max_value(), Int.max_value())
  }

  Button { name, turns }
}

// Splits a word such as `top-left-2` into its dial and its turn, which begins at the last sign.
fn split_wire(word: Str) -> (Str, Str)? {
  sign = try word.bytes.find_last_where(byte => byte is '+' | '-')
  if sign == 0 { none } else { (word[..sign], word[sign..]) }
}

// If a word reads as a turn of one of the door's dials, returns that dial's name.
fn dial_turned_by(word: Str, dial_indexes: Map<Text, Size>) -> Str? {
  (dial, turn) = try split_wire(word)
  if dial_indexes.has(dial) and turn.to_int() is not none { dial } else { none }
}

// Refusing a plus catches a button whose name was forgotten, as in `button sun+1 moon+1`.
fn check_name(line: Line, name: Str) {
  if name.has('#') {
    fail line.mistake("`{name}` can't be a name, since it has a #")
  }

  if name.has('+') or name.char_list().any(char => char.is_unsafe_to_print()) {
    fail line.mistake("`{name}` can't be a name, since it has a + or a control character")
  }
}

// A # that touches a name was meant as part of it, so the whole word is checked as a name. Any
// other # starts a comment.
fn check_comment(line: Line, dial_indexes: Map<Text, Size>) {
  whole_word = unicode.words(line.text)[line.words.size - 1]
  if not whole_word.has('#') { return }

  touches_name = match line.words {
    [_, _] => true  // The second word is the line's own name.
    ["button", _, .., wire] => stops_in_dial(wire, dial_indexes)
    else => false
  }

  if touches_name { check_name(line, whole_word) }
}

// Whether a wire that a # has cut short stops in its dial's name, and not after its turn.
fn stops_in_dial(wire: Str, dial_indexes: Map<Text, Size>) -> Bool {
  if dial_turned_by(wire, dial_indexes) is not none { return false }

  // The line is wrong either way, so what's left only picks the more helpful message. A word that
  // begins a dial's name, as `a-1` does `a-1b`, or that has no sign, is taken for a name.
  if dial_indexes.any((name, _) => name.starts_with(wire)) { return true }
  (_, turn) = split_wire(wire) else return true

  // So is `top-left`. But no name has a +, and `moon-1` is more likely a turn of a missing dial.
  not wire.has('+') and not turn[1..].bytes.all(byte => byte.is_digit())
}

fn parse_number(line: Line, what: Str, word: Str, low: Int, high: Int) -> Int {
  if word.to_int() is some(number) and low <= number <= high { return number }
  fail line.mistake("{what} has to be a whole number from {low} to {high}, but is `{word}`")
}

// Returns the line that `parse` reads as this dial.
pub fn dial_line(dial: Dial) -> Text {
  "dial {dial.name} size {dial.size} start {dial.start} goal {dial.goal}"
}

// Returns the line that `parse` reads as this button.
pub fn button_line(dials: [Dial], button: Button) -> Text {
  var line = "button {button.name}"
  for index, turn in button.turns {
    if turn != 0 { line.add(" {dials[index].name}{signed(turn)}") }
  }

  line
}

pub fn signed(turn: Int) -> Text {
  if turn > 0 { "+{turn}" } else { "{turn}" }
}
