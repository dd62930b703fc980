// These tests read a drawn door's report back, and do what it says on the models.
import big { Integer }
import random
import ./door_file
import ./large_model { count_reachable, count_sums, position_after, product, remainder }
import ./model { distances, goal_of, ints, replay, start_of, wholes }
import ./numbers { whole }
import ./reading { Combinations, Obstacle, Opening, Row }
import ./search

const quick_replay = Request { search_limit: 200, replays: true }

test "a small door's report is true for a player who tries everything" (seed: u64, replays: Bool) {
  door = model.small_door(seed)
  for limit in [0, 3, 100_000] {
    (opened, opening) = expect_true_report(door, limit, replays)
    expect replay(opened, ints(opening.counts)) == goal_of(door)

    fewest = whole(distances(opened)[goal_of(door)])
    if opening.at_least is some(bound) {
      expect bound.compare(fewest) <= 0 and limit < 100_000
    } else {
      expect opening.length == fewest
    }
  }
}

test "the report on a door with many dials is true" (seed: u64) {
  _ = expect_true_report(large_model.crowded_door(seed), limit: 200, replays: true)
}

test "the report on a studio door is true" (seed: u64) {
  door = large_model.studio_door(seed, 12, [1, 27, 32, 42, 48, 49, 54, 59, 60])
  _ = expect_true_report(door, limit: 200, replays: true)
}

test "the report on a door with huge dials and turns is true" (seed: u64) {
  _ = expect_true_report(large_model.huge_door(seed), limit: 200, replays: true)
}

test "a kept button is left alone, and only the rescue changes" (seed: u64) {
  for door in [
    model.small_door(seed),
    large_model.tight_door(seed),
    large_model.studio_door(seed, 8, [4, 6, 9, 60]),
    large_model.crowded_door(seed),
    large_model.huge_door(seed),
  ] {
    kept = model.some_buttons(door, seed)
    plain = study(door, quick_replay).text
    text = study(door, Request { ..quick_replay, kept }).text
    expect text.cut_text("To rescue it").0 == plain.cut_text("To rescue it").0

    :impossible(_, rescue, opening) = reading.read_report(door, text).answer else continue
    expect not kept.has(rescue.button)
    expect_true_opening(rewired_by(door, rescue), opening, replays: true)

    // What's said of the rescue has to be as true as if no button was kept.
    :impossible(_, best, _) = reading.read_report(door, plain).answer else panic("it opens")
    if rescue.assurance != due_warning(door, rescue) {
      expect due_warning(door, rescue) == ""
      expect rescue.assurance == best.assurance and rescue.changes.size == best.changes.size
    }
  }
}

// The button that's rewired, how many wires change and what's said of that.
fn rescue_of(dials: [(Int, Int)], turns: [List<Int>], kept: [Text]) -> (Text, Int, Text) {
  door = model.door_of(dials, turns)
  text = study(door, Request { search_limit: 200, kept }).text
  :impossible(_, rescue, _) = reading.read_report(door, text).answer else panic("it opens")
  (rescue.button, rescue.changes.size, rescue.assurance)
}

test "a change isn't called the smallest if a kept button would do with fewer steps" {
  // b0 needs one step. b1 needs as many as the second goal is away.
  smallest = "No smaller change to one wire would do. "
  expect rescue_of([(4, 1), (4, 2)], [[0, 0], [1, 0]], []) == ("b0", 1, smallest)
  expect rescue_of([(4, 1), (4, 2)], [[0, 0], [1, 0]], ["b1"]) == ("b0", 1, smallest)
  expect rescue_of([(4, 1), (4, 2)], [[0, 0], [1, 0]], ["b0"]) == ("b1", 1, "")
  expect rescue_of([(4, 1), (4, 1)], [[0, 0], [1, 0]], ["b0"]) == ("b1", 1, smallest)
}

test "a change isn't said to have the fewest wires if a kept button would do with fewer" {
  // b0 needs a wire for each dial that's off its goal. b1 has one to take away as well.
  fewest = "No change to fewer wires of one button would do. "
  dials: List<(Int, Int)> = [(4, 0), (4, 1), (4, 1)]
  expect rescue_of(dials[..2], [[0, 0], [1, 0]], ["b0"]) == ("b1", 2, "")
  expect rescue_of(dials, [[0, 0, 0], [1, 0, 0]], ["b0"]) == ("b1", 3, "")
  expect rescue_of(dials, [[0, 0, 0], [1, 0, 0]], ["b1"]) == ("b0", 2, fewest)
  expect rescue_of(dials, [[0, 0, 0], [0, 0, 0]], ["b0"]) == ("b1", 2, fewest)
}

test "only a larger door's rescue of three or more wires says that fewer may do" {
  // Either button needs a wire for each dial that's off its goal.
  (size, wires, kept) = (each(60, 61), each(1..=4), each(0, 1))
  dials = List.filled(wires, (size, 1))
  (_, changed, said) = rescue_of(dials, List.filled(2, dials.map(_ => 0)), List.filled(kept, "b0"))
  expect changed == wires
  expect (said == "A change to fewer wires may do. ") == (size == 61 and wires >= 3)
}

test "the report is true whatever the dials are called" (seed: u64) {
  pieces = ["x", "x", "月", "1", "2", "-", "×", ".", ",", "(", ")", "(dial"]
  var rng = random.new(seed), door = large_model.tight_door(seed), names = Set<Text>()
  while names.size < door.dials.size {
    names.add(List.filled_by(1 + rng.below(3), _ => copy pieces[rng.below(pieces.size)]).join(""))
  }

  for index, name in names.keys() { door.dials[index].name = name }
  _ = expect_true_report(door, limit: 200, replays: true)
}

test "the difficulty and the scramble are true, and the rest of the report stays" (
  seed: u64,
  asked: u8,
) {
  for door in [
    model.small_door(seed),
    large_model.crowded_door(seed),
    large_model.huge_door(seed),
  ] {
    presses = Int(asked % 8)
    plain = study(door, quick_replay)
    full =
      study(door, Request { ..quick_replay, shows_difficulty: true, target: :presses(presses) })
    expect full.opens == plain.opens

    var paragraphs = full.text.split_text("\n\n").list()
    share = paragraphs.find_where(text => text.contains("can be reached")) else panic("no share")
    (rows, hardest) = reading.read_difficulty(door, paragraphs.remove(share + 1))
    counted = expect_true_rows(door, rows, hardest)

    // Only a start in a counted row may get another solution and replay.
    var expected = plain.text.split_text("\n\n").list()
    if plain.opens and search.shortest(door, whole(counted), Int.max_value()).found is some(best) {
      for at in 1..share { expected[at] = paragraphs[at] }
      opening = own_opening(door, expected.join("\n\n"))
      expect_true_opening(door, opening, replays: true)
      expect opening.length == numbers.sum(best) and opening.at_least is none
      own = own_opening(door, plain.text)
      if own.length == opening.length { expect opening.counts == own.counts }
    }

    rest = paragraphs.join("\n\n")
    ending =
      rest.strip_prefix("{expected.join("\n\n")}\n") else panic("the rest has changed: {rest}")
    if reading.read_new_starts(door, ending) is some(found) {
      expect_true_new_starts(door, found, presses)
    } else {
      expect presses >= counted and ending.starts_with("No start ") and ending.lines().size == 1
    }
  }
}

fn own_opening(door: Door, text: Str) -> Opening {
  :opens(opening) = reading.read_report(door, text).answer else panic("it's impossible")
  opening
}

test "a start in a counted row gets a shortest solution, which is its own if that's as short" (
  seed: u64,
) {
  door = model.small_door(seed)
  fewest = distances(door).get(goal_of(door)) else return
  all = model.starts_by_presses(door)
  just_enough = all[..=fewest].sum(row => row.size)
  for limit in [just_enough - 1, just_enough, 100_000] {
    request = Request { search_limit: limit, replays: true }
    plain = own_opening(door, study(door, request).text)
    text =
      study(door, Request { ..request, target: :presses(0) }).text.cut_text("\nTo make it take").0
    opening = own_opening(door, text)
    expect_true_opening(door, opening, replays: true)
    if fewest < model.rows_within(all, limit).size {
      expect opening.length == whole(fewest) and opening.at_least is none
      if plain.length == whole(fewest) { expect opening.counts == plain.counts }
    } else {
      expect opening == plain
    }
  }
}

// Returns how many rows were counted.
fn expect_true_rows(door: Door, rows: [Row], hardest: Integer?) -> Int {
  expect numbers.sum(rows.map(row => row.numbers[0])) == count_reachable(door)

  counted = rows.filter(row => row.label != "more")
  for presses, row in counted { expect row.label == presses.with_noun("press", "presses") }
  if counted.size == rows.size {
    expect hardest == whole(rows.size - 1)
  } else {
    expect hardest is none
  }

  counted.size
}

// Pastes the new lines over the dials' own in the file, and has the search solve that door afresh.
fn expect_true_new_starts(door: Door, found: reading.NewStarts, presses: Int) {
  pasted = door_file.parse((lines_of(door)[..door.buttons.size] + found.lines).join("\n"))
  var expected = door
  for at, start in start_of(pasted) { expected.dials[at].start = start }
  expect pasted == expected

  expect_true_opening(pasted, found.opening, replays: true)
  expect found.presses == whole(presses) and found.opening.length == whole(presses)
  expect found.opening.at_least is none
  expect search.shortest(pasted, whole(presses), Int.max_value()).at_least == whole(presses)
}

// Returns the door that the report opens, which may be the rewired one, and how it opens it.
fn expect_true_report(door: Door, limit: Int, replays: Bool) -> (Door, Opening) {
  found =
    study(door_file.parse(lines_of(door).join("\n")), Request { search_limit: limit, replays })
  printed = reading.read_report(door, found.text)
  expect found.opens == (printed.answer is :opens(_))
  expect_true_share(door, printed.share)
  expect_true_combinations(door, printed.combinations)

  (opened, opening) = match printed.answer {
    :opens(opening) => (door, opening)
    :impossible(obstacle, rescue, opening) => {
      expect_true_obstacle(door, obstacle)
      expect_due_assurance(door, rescue)
      (rewired_by(door, rescue), opening)
    }
  }

  expect_true_opening(opened, opening, replays)
  (opened, opening)
}

// The file that a designer would write. The buttons come first, so each has its index as its line.
fn lines_of(door: Door) -> List<Text> {
  door.buttons.map(button => {
    wires = List.filled_by(door.dials.size, at => {
      "{door.dials[at].name}{if button.turns[at] < 0 { "" } else { "+" }}{button.turns[at]}"
    })

    "button {button.name} {wires.join(" ")}"
  })
    + door.dials.map(
      dial => "dial {dial.name} size {dial.size} start {dial.start} goal {dial.goal}"
    )
}

fn expect_true_opening(door: Door, opening: Opening, replays: Bool) {
  expect position_after(door, opening.counts) == goal_of(door)

  var length = whole(0), so_far = opening.counts.map(_ => whole(0))
  var rows: List<Row> = [Row { label: "start", numbers: wholes(start_of(door)) }]
  for index, count in opening.counts {
    expect not count.negative
    if count.is_zero() { continue }
    length = length.add(count)
    so_far[index] = count
    label = "{door.buttons[index].name} ×{count.decimal().with_commas()}"
    rows.push(Row { label, numbers: wholes(position_after(door, so_far)) })
  }

  rows.push(Row { label: "goal", numbers: wholes(goal_of(door)) })
  expect opening.replay == if replays { rows } else { [] }
  expect opening.length == length
  if opening.at_least is some(bound) { expect bound.compare(length) < 0 }
}

// Works the table out again from the printed total, and looks at what it shows.
fn expect_true_obstacle(door: Door, obstacle: Obstacle) {
  var rows: List<Row> = [
    row_of(obstacle, "at the start", start_of(door)),
    row_of(obstacle, "at the goal", goal_of(door)),
  ]
  for button in door.buttons {
    rows.push(row_of(obstacle, "pressing {button.name}", button.turns))
  }

  for index, dial in door.dials {
    if obstacle.weights[index].is_zero() { continue }
    lap = List.filled_by(door.dials.size, at => if at == index { -dial.size } else { 0 })
    rows.push(row_of(obstacle, "{dial.name} going round", lap))
  }

  expect obstacle.rows == rows
  expect rows[0].numbers[1] != rows[1].numbers[1]
  expect rows[2..].all(row => row.numbers[1].is_zero())
}

fn row_of(obstacle: Obstacle, label: Str, values: [Int]) -> Row {
  var total = whole(0)
  for at, value in values { total = total.add(obstacle.weights[at].mul_int(value)) }
  Row { label, numbers: [total, remainder(total, obstacle.modulus)] }
}

fn expect_true_share(door: Door, share: reading.Share) {
  expect share.positions == product(large_model.sizes_of(door))
  expect share.reachable == count_reachable(door)
  expect share.one_in.mul(share.reachable) == share.positions
}

fn expect_true_combinations(door: Door, printed: Combinations) {
  expect printed.cycles == large_model.cycles_of(door)
  expect printed.lines.all(counts => position_after(door, counts) == start_of(door))
  expect printed.lines.all(counts => not counts.any(count => count.negative))

  with_empty = printed.count.add_int(1)
  expect count_sums(printed.lines, printed.cycles) == with_empty
  expect with_empty.mul(count_reachable(door)) == product(printed.cycles)
}

// Pastes the new line over the button's own in the file. The listed changes have to do the same.
fn rewired_by(door: Door, rescue: reading.Rescue) -> Door {
  button = door.buttons.find_where(each => each.name == rescue.button) else panic("no such button")
  var lines = lines_of(door), buttons = door.buttons
  lines[button] = rescue.line
  for change in rescue.changes {
    dial = door.dials.find_where(each => each.name == change.dial) else panic("no such dial")
    expect change.old_turn == buttons[button].turns[dial] and change.new_turn != change.old_turn
    buttons[button].turns[dial] = change.new_turn
  }

  rewired = door_file.parse(lines.join("\n"))
  expect rewired == Door { ..door, buttons }
  rewired
}

// With no button kept, a studio door's rescue always says that nothing less would do.
fn expect_due_assurance(door: Door, rescue: reading.Rescue) {
  if rescue.assurance == "No smaller change to one wire would do. " {
    expect rescue.changes.size == 1
  } else if door.is_studio() {
    expect rescue.assurance == "No change to fewer wires of one button would do. "
    expect rescue.changes.size > 1
  } else {
    expect rescue.assurance == due_warning(door, rescue)
  }
}

fn due_warning(door: Door, rescue: reading.Rescue) -> Str {
  if not door.is_studio() and rescue.changes.size >= 3 {
    "A change to fewer wires may do. "
  } else {
    ""
  }
}
