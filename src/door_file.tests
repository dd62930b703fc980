import random
import ./model { small_door }

const sun = "dial sun size 4 start 0 goal 1\n"

// Returns the mistake that the text is refused for.
fn refusal(text: Str) -> Text {
  _ = parse(text) catch mistake { return "{mistake.line else 0}: {mistake.message}" }
  "accepted"
}

test "reads dials and buttons in any order, past comments and blank lines" {
  text = "\u{feff}# A door\r\nbutton red top-left-2  sun+1\n\n{sun}"
    + "\tdial top-left size 6 start 5 goal 0 # small\nbutton dud"
  expect parse(text) == Door {
    dials: [
      Dial { name: "sun", size: 4, start: 0, goal: 1 },
      Dial { name: "top-left", size: 6, start: 5, goal: 0 },
    ],
    buttons: [Button { name: "red", turns: [1, -2] }, Button { name: "dud", turns: [0, 0] }],
  }
}

test "refuses a wrong dial" {
  expect refusal("dial sun 4") == "1: expected `dial NAME size N start N goal N`"
  expect refusal("{sun}{sun}") == "2: there's already a dial sun"
  expect refusal("dial sun size 0 start 0 goal 0")
    == "1: the size has to be a whole number from 1 to 9223372036854775807, but is `0`"
  expect refusal("dial sun size 4 start -1 goal 0")
    == "1: the start has to be a whole number from 0 to 3, but is `-1`"
  expect refusal("dial sun size 4 start 0 goal 4")
    == "1: the goal has to be a whole number from 0 to 3, but is `4`"
  expect refusal("dial s\u{1b}n size 4 start 0 goal 0").contains("can't be a name")
}

test "refuses a wrong button" {
  expect refusal("{sun}button") == "2: expected `button NAME DIAL+N DIAL-N ...`"
  expect refusal("{sun}button sun+1").starts_with("2: `sun+1` can't be a name")
  expect refusal("{sun}button red sun") == "2: expected DIAL+N or DIAL-N, but found `sun`"
  expect refusal("{sun}button red moon+1") == "2: there's no dial moon"
  expect refusal("{sun}button red sun+0 sun+2") == "2: the button turns sun twice"
  expect refusal("{sun}button red sun+x").starts_with("2: a turn has to be a whole number")
  expect refusal("{sun}button red\nbutton red") == "3: there's already a button red"
}

test "a button whose name was forgotten is refused, even if it turns backward" {
  expect refusal("{sun}button sun-1")
    == "2: `sun-1` can't be a button's name, since it reads as a turn of sun"

  // Other hyphens are fine.
  expect refusal("{sun}button {each("red-1", "sun-back", "sun-1-2", "-1", "sun")} sun-1")
    == "accepted"
}

test "a # is refused in a name that no dial has, but not after a turn" {
  word = each("F#+1", "top-left#2+1", "F##")
  expect refusal("{sun}button red {word} # a") == "2: `{word}` can't be a name, since it has a #"
  expect refusal("{sun}button red moon-1#slow") == "2: there's no dial moon"
  expect parse("{sun}dial sun-1 size 2 start 0 goal 0\nbutton red sun-1#slow").buttons
    == [Button { name: "red", turns: [-1, 0] }]
}

test "a no-break space ends a name" {
  expect parse("{sun}button red\u{a0}sun-1").buttons == [Button { name: "red", turns: [-1] }]
}

test "a carriage return ends a comment" {
  expect parse("{sun}button red sun+2 # coarse\rbutton blue sun+1").buttons.size == 2
}

test "refuses what isn't a door" {
  expect refusal("") == "0: the door has no dials"
  expect refusal(sun) == "0: the door has no buttons"
  expect refusal("{sun}lever red") == "2: expected `dial` or `button`, but found `lever`"
}

test "a damaged file is read or refused, and never crashes" (at: u8, new_byte: u8?) {
  var bytes = copy "{sun}dial é size 6 start 5 goal 0\nbutton red sun+1 é-2 # a\n".bytes
  index = Int(at) % bytes.size
  if new_byte is some(byte) { bytes[index] = byte } else { bytes.truncate(index) }
  _ = refusal(bytes.utf8_lossy())
}

test "a button's line reads back as that button" (seed: u64) {
  door = small_door(seed)
  lines = door.dials.map(
    dial => "dial {dial.name} size {dial.size} start {dial.start} goal {dial.goal}"
  ) + door.buttons.map(button => button_line(door.dials, button))
  expect parse(lines.join("\n")) == door
}

// The words of each line of a door's file. The dials come first.
fn words_of(door: Door) -> List<List<Text>> {
  dials: List<List<Text>> = door.dials.map(dial => [
    "dial",
    dial.name,
    "size",
    "{dial.size}",
    "start",
    "{dial.start}",
    "goal",
    "{dial.goal}",
  ])
  dials + door.buttons.map(button => button_line(door.dials, button).words().map(word => copy word))
}

test "a door reads the same with any spaces, line endings and comments" (seed: u64) {
  spaces = [" ", " ", " ", "  ", "\t", "\u{a0}", "\u{2009}", "\u{202f}", "\u{3000}"]
  endings = ["\n", "\r\n", "\r", "\n\n"]
  door = small_door(seed)
  var rng = random.new(seed), text = ""
  for words in words_of(door) {
    for word in words { text.add(word + spaces[rng.below(spaces.size)]) }
    if rng.below(2) == 0 { text.add("# button red d0+1") }
    text.add(endings[rng.below(endings.size)])
  }

  expect parse(text) == door
}

test "a line that has lost any word but a wire is refused" (seed: u64) {
  lines = words_of(small_door(seed))
  for index, words in lines {
    for lost in 0..if words[0] == "dial" { words.size } else { 2 } {
      var damaged = copy lines
      _ = damaged[index].remove(lost)
      expect refusal(damaged.map(line => line.join(" ")).join("\n")).starts_with("{index + 1}: ")
    }
  }
}

// Where a word's name ends, or 0 if it has none. A wire begins with its dial's name.
fn name_size(words: [Text], at: Size) -> Int {
  if at == 1 { return words[at].size }
  if at == 0 or words[0] == "dial" { return 0 }
  words[at].bytes.find_last_where(byte => byte is '+' | '-') else panic("a wire has a sign")
}

test "wherever a # is typed, it's refused as part of a name or starts a comment" (seed: u64) {
  var door = small_door(seed), names: List<Text> = ["sun", "top-left", "a-1", "7", "b-", "-c"]
  var rng = random.new(seed)
  rng.shuffle(edit names)
  for at, edit dial in door.dials { dial.name = names[at] }
  for at, edit button in door.buttons { button.name = names[names.size - 1 - at] }

  lines = words_of(door)
  index = rng.below(lines.size)
  before = lines[..index].map(words => words.join(" ") + "\n").join("")
  after = lines[index + 1..].map(words => "\n" + words.join(" ")).join("")
  words = lines[index]
  for at, word in words {
    for place in 0..=word.size {
      kept = before + (words[..at] + [copy word[..place]]).join(" ")
      text = "{kept}#{word[place..]} {words[at + 1..].join(" ")}{after}"
      if 0 < place <= name_size(words, at) {
        expect refusal(text).starts_with("{index + 1}: `{word[..place]}#{word[place..]}` ")
      } else {
        expect refusal(text) == refusal(kept + after)
        if refusal(text) == "accepted" { expect parse(text) == parse(kept + after) }
      }
    }
  }
}
