// Puts what was found about a door into words. Each function returns one paragraph.
//
// A caller has to prove that what it passes is true of the door, so nothing unchecked is reported.
import big { Integer }
import unicode
import ./difficulty { Rows }
import ./door { Door }
import ./door_file { signed }
import ./idle { Idle }
import ./numbers { whole }
import ./one_wire
import ./rescue { Rescue }
import ./rewiring { wires_changed }
import ./scramble { Scramble, Target }
import ./share { Share }
import ./totals { Total, totals_need }
import ./verdict { Solution }

const is_shortest = "That's the shortest: every way with fewer presses has been ruled out."
const is_smallest = "No smaller change to one wire would do. "
const has_fewest_wires = "No change to fewer wires of one button would do. "
const fewer_may_do = "A change to fewer wires may do. "
const looks_further = "A larger --search looks further."
const hardest_not_found = "The hardest start wasn't found. {looks_further}\n"

pub fn heading(door: Door) -> Text {
  "The door has {door.dials.size.with_noun("dial")} and {door.buttons.size.with_noun("button")}.\n"
}

// Which door a solution opens, and what the report calls it.
pub table Subject | words: Str {
  own             | "It"
  rewired         | "The rewired door"
  scrambled       | "The scrambled door"
}

pub fn solution(subject: Subject, door: Door, found: Solution) -> Text {
  proved require found.is_fit_to_report(door)

  length = found.length()
  if length.is_zero() {
    return "{subject.words} is already open: every dial starts on its goal.\n"
  }

  order = if found.counts.count(count => not count.is_zero()) > 1 { ", in any order" } else { "" }
  "{subject.words} opens in {presses(length)}{order}:\n  {combination(door, found.counts)}\n"
    + "{standing(door, found)}\n"
}

fn standing(door: Door, found: Solution) -> Text {
  proved require found.is_bounded(door)
  claim if result == is_shortest {
    door.needs_at_least(found.counts.sum(count => count.value()))
  }

  if found.is_shortest() { return is_shortest }
  "There may be a shorter way, but it takes at least {presses(found.at_least)}. {looks_further}"
}

// Shows where the dials point after each button's presses.
pub fn replay(door: Door, counts: [Integer]) -> Text {
  var position = door.start()
  var rows: List<List<Text>> = [
    [""] + door.dials.map(dial => dial.name),
    position_row("start", position),
  ]
  for index, count in counts {
    if count.is_zero() { continue }
    position = door.press(position, index, count)
    rows.push(position_row("{door.buttons[index].name} ×{number(count)}", position))
  }

  rows.push(position_row("goal", door.goal()))
  table(rows)
}

fn position_row(label: Text, position: [Int]) -> List<Text> {
  [label] + position.map(at => at.with_commas())
}

pub fn obstacle(door: Door, total: Total) -> Text {
  proved require total.blocks(door)
  proved require if door.is_studio() { totals_need(door, total.dial_count()) }

  var rows: List<List<Text>> = [
    ["", "total", "remainder"],
    total_row("at the start", total.at(door.start()), total, sign: ""),
    total_row("at the goal", total.at(door.goal()), total, sign: ""),
  ]

  for button in door.buttons {
    rows.push(total_row("pressing {button.name}", total.at(button.turns), total, sign: "+"))
  }

  for index, dial in door.dials {
    lap = total.weights[index].mul_int(-dial.size)
    if not lap.is_zero() {
      rows.push(total_row("{dial.name} going round", lap, total, sign: "+"))
    }
  }

  "It can't be opened. Divide this total of the dials' positions by {number(total.modulus)}:\n"
    + "  {formula(door, total)}\n"
    + "No button can alter the remainder, and the goal needs a different one:\n"
    + table(rows)
}

// `sign` goes before a value that isn't negative.
fn total_row(label: Str, value: Integer, total: Total, sign: Str) -> List<Text> {
  shown = if value.negative { number(value) } else { sign + number(value) }
  [label, shown, number(numbers.modulo(value, total.modulus))]
}

// As in "sun - 2×moon".
fn formula(door: Door, total: Total) -> Text {
  var text = ""
  for index, weight in total.weights {
    if weight.is_zero() { continue }
    if not text.is_empty() {
      text.add(if weight.negative { " - " } else { " + " })
    } else if weight.negative {
      text.add("-")
    }

    if weight.abs() != whole(1) { text.add("{number(weight.abs())}×") }
    text.add(name_in_formula(door.dials[index].name))
  }

  text
}

// A name such as 2, -x or x×2 would read as part of the arithmetic.
fn name_in_formula(name: Str) -> Text {
  is_plain =
    name.chars.first() is some(first) and unicode.is_letter(first) and not name.contains("×")
  if is_plain { name } else { "(dial {name})" }
}

pub fn no_rescue() -> Text { "Every button is kept, so no rewiring is suggested.\n" }

pub fn rescue(door: Door, kept: [Text], found: Rescue) -> Text {
  proved require found.rescues(door, kept)

  before = door.buttons[found.rewiring.button]
  after = found.door.buttons[found.rewiring.button]
  var text = "To rescue it, rewire {before.name}:\n"
  for index, dial in door.dials {
    if after.turns[index] == before.turns[index] { continue }
    change = "{signed(after.turns[index])} instead of {signed(before.turns[index])}"
    text.add("  turn {dial.name} by {change}\n")
  }

  text
    + assurance(door, kept, found)
    + "Its line becomes:\n  {door_file.button_line(door.dials, after)}\n"
}

// The "No change" and "No smaller" sentences speak of every button, so they're left out if a kept
// one would make them false.
fn assurance(door: Door, kept: [Text], found: Rescue) -> Str {
  proved require found.rescues(door, kept)
  claim if result == is_smallest {
    found.is_smallest_for(door) and found.is_first_for(door, kept)
  }

  claim if result == has_fewest_wires { found.has_fewest_wires_for(door, []) }
  claim if kept.is_empty() and result != is_smallest { one_wire.is_not_enough(door, []) }
  claim if kept.is_empty() and door.is_studio() {
    result == is_smallest or result == has_fewest_wires
  }

  // A larger door isn't searched for the fewest wires, so three or more always get a warning.
  claim (result == fewer_may_do)
    == (not door.is_studio() and wires_changed(door, found.door, found.rewiring.button) >= 3)

  match found.merit {
    :fewest_steps => is_smallest
    :fewest_wires => has_fewest_wires
    :many_wires => fewer_may_do
    :outdone | :best_effort => ""
  }
}

pub fn share(door: Door, found: Share) -> Text {
  proved require found.is_exact(door)

  Share { reachable, positions, one_in } = found
  if reachable == positions {
    return "Every position can be reached ({number(positions)} in all).\n"
  }

  "1 position in {number(one_in)} can be reached ({number(reachable)} of {number(positions)}).\n"
}

pub fn difficulty(rows: Rows) -> Text {
  var lines: List<List<Text>> = [["", "starts"]]
  for taken, count in rows.counts { lines.push([presses(whole(taken)), number(whole(count))]) }
  if not rows.more.is_zero() { lines.push(["more", number(rows.more)]) }

  ending = if rows.hardest() is some(most) {
    "The hardest start takes {presses(whole(most))}.\n"
  } else {
    hardest_not_found
  }

  "The starts that can open it, by their shortest solution:\n{table(lines)}{ending}"
}

pub fn new_starts(door: Door, target: Target, outcome: Scramble) -> Text {
  proved require outcome.answers(door, target)

  match outcome {
    :found(found) => {
      "To make it take {presses(found.solution.length())} without rewiring, use these lines:\n"
        + found.door.dials.map(dial => "  {door_file.dial_line(dial)}\n").join("")
    }
    :too_many(asked, hardest) => {
      "No start takes {presses(whole(asked))}: the hardest takes {number(whole(hardest))}.\n"
    }
    :not_found(asked) => "No start that takes {presses(whole(asked))} was found. {looks_further}\n"
    :hardest_not_found => hardest_not_found
  }
}

pub fn idle_combinations(door: Door, idle: Idle) -> Text {
  proved require idle.door == door

  var text = "Each button changes nothing after a full cycle:\n  {combination(door, idle.cycles)}\n"
  mixtures = idle.mixtures()
  if mixtures.is_empty() { return text + "Only full cycles change nothing.\n" }

  text.add(
    if idle.count() == whole(1) {
      "Full cycles aside, 1 combination changes nothing:\n"
    } else {
      "Full cycles aside, {number(idle.count())} combinations change nothing. "
        + "Repeat and add up these lines to get them all:\n"
    }
  )

  for counts in mixtures { text.add("  {combination(door, counts)}\n") }
  text
}

// As in "red ×2, blue ×1".
fn combination(door: Door, counts: [Integer]) -> Text {
  var parts = List<Text>()
  for index, count in counts {
    if not count.is_zero() { parts.push("{door.buttons[index].name} ×{number(count)}") }
  }

  parts.join(", ")
}

fn number(n: Integer) -> Text {
  claim result == decimal_with_commas(n.value())

  n.decimal().with_commas()
}

fn presses(count: Integer) -> Text {
  if count == whole(1) { "1 press" } else { "{number(count)} presses" }
}

// An indented table with labels on the left, and numbers in the other columns.
fn table(rows: [List<Text>]) -> Text {
  alignments: List<unicode.Align> =
    List.filled_by(rows[0].size, at => if at == 0 { :left } else { :right })
  unicode.format_table(rows, alignments).lines().map(line => "  {line}\n").join("")
}
