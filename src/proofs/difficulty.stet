// Why each row holds just the starts that take its number of presses.
part of difficulty

spec fn holds(starts: Map<Position, Int>, start: [Int]) -> Bool {
  any known, _ in starts { known == start }
}

spec fn holds_by(row: Row, start: [Int], button: Int) -> Bool {
  any known, earliest in row { known == start and earliest <= button }
}

// The last of these buttons in file order, or the door's first if there are none.
spec fn latest(presses: [Int]) -> Int {
  claim result >= 0 and every button in presses { button <= result }
  claim result == 0 or presses.has(result)

  last = presses.last() else return 0
  max(latest(presses[..presses.size - 1]), last)
}

spec fn is_row(door: Door, row: Row, length: Int) -> Bool {
  (every start, _ in row { door.takes(start, length) }) and every start: Numbers {
    every play: Play {
      if door.needs_from(start.items, length)
          and door.is_way(start.items, play.presses)
          and play.presses.size == length {
        holds_by(row, start.items, latest(play.presses))
      }
    }
  }
}

// Whether `taken` has every start that opens the door in fewer presses than this.
spec fn has_all_below(door: Door, taken: Map<Position, Int>, length: Int) -> Bool {
  every start: Numbers {
    every play: Play {
      if door.is_way(start.items, play.presses) and play.presses.size < length {
        holds(taken, start.items)
      }
    }
  }
}

spec fn are_taken(door: Door, taken: Map<Position, Int>, rows: Int) -> Bool {
  every start, presses in taken { 0 <= presses < rows and door.takes(start, presses) }
}

// Whether the start that this button takes to this position has been found, if it had to be tried.
spec fn is_tried(
  door: Door,
  taken: Map<Position, Int>,
  next: Row,
  position: [Int],
  earliest: Int,
  button: Int,
) -> Bool {
  start = moved(door, position, button, -1)
  button < earliest or holds(taken, start) or holds_by(next, start, button)
}

proof fn first_row(door: Door, row: Row) {
  require every start, _ in row { start == door.goal() }
  require holds_by(row, door.goal(), 0)
  claim is_row(door, row, 0)
}

proof fn new_start(
  door: Door,
  taken: Map<Position, Int>,
  length: Int,
  position: [Int],
  button: Int,
) {
  require door.takes(position, length), 0 <= button < door.buttons.size
  require has_all_below(door, taken, length + 1),
    not holds(taken, moved(door, position, button, -1))
  claim door.takes(moved(door, position, button, -1), length + 1)

  start = Numbers { items: moved(door, position, button, -1) }
  moving_back(door, position, button, -1)
  prove every play: Play {
    if door.is_way(position, play.presses) and play.presses.size == length {
      door.opens_in(start.items, length + 1)
    }
  } by {
    way_from_before(door, start.items, button, 1, play.presses)
  }
}

// A shortest solution's latest button leads into the row before, with no later button left to
// press.
proof fn none_is_skipped(
  door: Door,
  row: Row,
  taken: Map<Position, Int>,
  next: Row,
  length: Int,
  start: [Int],
  presses: [Int],
) {
  require length >= 0, is_row(door, row, length), are_taken(door, taken, length + 1)
  require every button in 0..door.buttons.size {
    every position, earliest in row { is_tried(door, taken, next, position, earliest, button) }
  }

  require door.needs_from(start, length + 1),
    door.is_way(start, presses),
    presses.size == length + 1
  claim holds_by(next, start, latest(presses))

  button = latest(presses)
  after = Numbers { items: moved(door, start, button, 1) }
  rest = Play { presses: fewer(presses, button, 1) }
  press_first(door, start, presses, button, 1)
  fewer_is_a_part(presses, button, 1)
  pressing_saves_little(door, start, length + 1, button, 1)
  moving_back(door, start, button, 1)
  prove door.is_way(after.items, rest.presses)
  prove latest(rest.presses) <= button
  prove not holds(taken, start)
}

// Swaps the position that some presses reach from the start with the start that they'd open.
spec fn mirrored(door: Door, position: [Int]) -> [Int] {
  claim result.size == door.dials.size
  claim every at, dial in door.dials {
    result[at] == (dial.start + dial.goal - (position.get(at) else 0)).floor_mod(dial.size)
  }

  range_list(0, door.dials.size).map(at => {
    dial = door.dials[at]
    (dial.start + dial.goal - (position.get(at) else 0)).floor_mod(dial.size)
  })
}

proof fn same_turn(from: Int, turned: Int, start: Int, goal: Int, size: Int) {
  require 0 <= goal < size
  claim ((from + turned).floor_mod(size) == goal)
    == ((start + turned).floor_mod(size) == (start + goal - from).floor_mod(size))

  numbers.remainder_is_kept(start + goal - from, from + turned - goal, size)
}

proof fn mirror_finishes(door: Door, start: [Int], presses: [Int]) {
  require door.is_position(start)
  claim finishes(door, start, presses) == (door.position_after(presses) == mirrored(door, start))

  prove every at, dial in door.dials {
    ((start[at] + door.turned(presses, at)).floor_mod(dial.size) == dial.goal)
      == (door.position_after(presses)[at] == mirrored(door, start)[at])
  } by {
    replay_is_a_sum(door, presses, at)
    same_turn(start[at], door.turned(presses, at), dial.start, dial.goal, dial.size)
  }
}

proof fn reached_mirrors_a_start(door: Door, presses: [Int]) {
  claim door.is_position(door.position_after(presses))
  claim door.opens_from(mirrored(door, door.position_after(presses)))

  position = door.position_after(presses)
  prove every at, dial in door.dials { 0 <= position[at] < dial.size }

  mirror_finishes(door, mirrored(door, position), presses)
  real_presses_finish(door, mirrored(door, position), presses)
}

// As many starts can open the door as there are positions that its own start can reach.
proof fn starts_match_positions(door: Door, count: Int) {
  require reaches_exactly(door, count)
  claim leaves_exactly(door, 0, count)

  prove every play: Play {
    position = door.position_after(play.presses)
    is_left_over(door, 0, mirrored(door, position))
      and mirrored(door, mirrored(door, position)) == position
  } by {
    reached_mirrors_a_start(door, play.presses)
  }

  prove every start: Numbers {
    every play: Play {
      if door.is_way(start.items, play.presses) {
        door.can_reach(mirrored(door, start.items))
          and mirrored(door, mirrored(door, start.items)) == start.items
      }
    }
  } by {
    mirror_finishes(door, start.items, play.presses)
  }

  counting.count_by_mirror(
    count,
    position => mirrored(door, position),
    position => door.can_reach(position),
    start => is_left_over(door, 0, start),
  )
}

proof fn count_row(door: Door, row: Row, length: Int) {
  require is_row(door, row, length)
  claim row_has_exactly(door, length, row.size)

  counting.count_by_writing(row.keys(), start => door.takes(start, length))
}

proof fn count_left_over(door: Door, counts: [Int], reachable: Int) {
  require reaches_exactly(door, reachable)
  require every length, count in counts { row_has_exactly(door, length, count) }
  claim leaves_exactly(door, counts.size, reachable - counts.sum())

  if counts.last() is some(last) {
    earlier = counts[..counts.size - 1]
    count_left_over(door, earlier, reachable)
    counting.count_the_rest(
      reachable - earlier.sum(),
      start => is_left_over(door, earlier.size, start),
      last,
      start => door.takes(start, earlier.size),
      start => is_left_over(door, counts.size, start),
    )
  } else {
    starts_match_positions(door, reachable)
  }
}
