// How many presses each start takes, found by pressing the buttons backward from the goal.
//
// A start takes N presses if its shortest solution has N. Row N holds the starts that do.
part proofs/difficulty

import big { Integer }
import ./counting { Numbers, are_exactly }
import ./door {
  Counts, Door, Play, Position, fewer, fewer_is_a_part, finishes, moved, moving_back, press_first,
  pressing_saves_little, real_presses_finish, replay_is_a_sum, way_from_before,
}
import ./idle { Idle, reaches_exactly }
import ./numbers { whole }
import ./vectors

pub type Rows {
  pub readonly door: Door,
  pub readonly counts: List<Int>,  // How many starts each counted row has.
  pub readonly more: Integer,      // How many starts that can open the door are left over.
  taken: Map<Position, Int>,       // Each counted start, and the presses that it takes.
}
  // Every row's count is exact, and they add up to the number of positions that can be reached.
  claim every length, count in @counts { row_has_exactly(@door, length, count) }
  claim leaves_exactly(@door, @counts.size, @more.value())
  claim reaches_exactly(@door, @counts.sum() + @more.value())
  claim @counts.size > 0 and every count in @counts { count > 0 }
  claim are_taken(@door, @taken, @counts.size) and has_all_below(@door, @taken, @counts.size)

spec fn row_has_exactly(door: Door, length: Int, count: Int) -> Bool {
  are_exactly(count, start => door.takes(start, length))
}

// Whether a start can open the door, but isn't in any of the first rows.
spec fn is_left_over(door: Door, rows: Int, start: [Int]) -> Bool {
  door.opens_from(start) and door.needs_from(start, rows)
}

spec fn leaves_exactly(door: Door, rows: Int, count: Int) -> Bool {
  are_exactly(count, start => is_left_over(door, rows, start))
}

// Some start takes this many presses, and no start that can open the door takes more.
pub spec fn is_hardest(door: Door, length: Int) -> Bool {
  (any start: Numbers { door.takes(start.items, length) })
    and every start: Numbers { not is_left_over(door, length + 1, start.items) }
}

// A row's starts, each with the earliest button that one of its shortest solutions can end on, if
// the buttons are pressed in file order.
type Row = Map<Position, Int>

// Counts whole rows, and stops before the first that would take their sum past the limit. Row 0 is
// always counted.
pub fn Rows.of(idle: Idle, limit: Int) -> Rows {
  claim identical(result.door, idle.door)

  door = idle.door
  var counts = List<Int>(), taken = Map<Position, Int>(), row = Row()
  row[door.goal()] = 0
  proof first_row(door, row)
  while not row.is_empty() {
    // The row holds just the starts that take this many presses, and `taken` all that take fewer.
    invariant is_row(door, row, counts.size)
    invariant are_taken(door, taken, counts.size) and has_all_below(door, taken, counts.size)
    invariant counts.size > 0 or row.size > 0

    proof count_row(door, row, counts.size)
    add_row(edit taken, row, counts.size)
    prove has_all_below(door, taken, counts.size + 1)
    counts.push(row.size)
    row = next_row(door, row, taken, counts.size, limit - taken.size) else break
  }

  // As many starts can open the door as there are positions that any one start can reach.
  reachable = idle.reachable()
  proof count_left_over(door, counts, reachable.value())
  Rows { door, counts, more: reachable.sub_int(counts.sum()), taken }
}

fn add_row(edit taken: Map<Position, Int>, row: Row, presses: Int) {
  claim every start, _ in old taken { taken.has(start) }
  claim every start, _ in row { taken.has(start) }
  claim every start, length in taken {
    (old taken).get(start) == length or (row.has(start) and length == presses)
  }

  for start, _ in row { taken[start] = presses }
}

// The presses that the hardest start takes, if it has been counted.
pub fn Rows.hardest(self) -> Int? {
  claim (result is not none) == (@more.value() == 0)
  claim if result is some(length) { is_hardest(@door, length) and length == @counts.size - 1 }

  prove row_has_exactly(@door, @counts.size - 1, @counts[@counts.size - 1])
  if @more.is_zero() { @counts.size - 1 } else { none }
}

// The presses that a start takes, if it has been counted.
pub fn Rows.presses_from(self, start: [Int]) -> Int? {
  claim if result is some(length) {
    @door.takes(start, length)
  } else {
    @door.needs_from(start, @counts.size)
  }

  @taken.get(start)
}

// The start in a counted row with the fewest dials on their goals. Ties go to the lowest positions.
pub fn Rows.most_scrambled(self, presses: Int) -> Position {
  claim @door.takes(result, presses)

  var best: (Int, Position)? = none
  for start, taken in @taken {
    if taken != presses { continue }
    rank = (dials_on_goal(@door, start), copy start)
    if best is some(earlier) and earlier <= rank { continue }
    best = rank
  }

  (best else panic("a counted row isn't empty")).1
}

fn dials_on_goal(door: Door, start: [Int]) -> Int {
  var count = 0
  for at, dial in door.dials { count += Int(start[at] == dial.goal) }
  count
}

// A shortest solution from a counted start, in which each press leads into the row before.
pub fn Rows.solution_from(self, start: [Int]) -> Counts {
  var counts = vectors.zeros(@door.buttons.size), position = copy start, left = @taken[start]

  // A button that stops helping never helps again, or its press could have been made first.
  for button, edit count in counts {
    loop {
      next = @door.press(position, button, whole(1))
      if @presses_from(next) != left - 1 { break }
      position = next
      left -= 1
      count = count.add_int(1)
    }
  }

  counts
}

// The new starts that one press takes into this row, or none if there are more than `room`.
//
// The order of presses doesn't matter, so a solution is only extended in file order. That skips
// most of the lookups, which is where the time goes.
fn next_row(door: Door, row: Row, taken: Map<Position, Int>, rows: Size, room: Int) -> Row? {
  proved require rows > 0, is_row(door, row, rows - 1)
  proved require are_taken(door, taken, rows), has_all_below(door, taken, rows)
  claim if result is some(next) { is_row(door, next, rows) }

  var next = Row()
  for button in 0..door.buttons.size {
    invariant every done in 0..button {
      every position, earliest in row { is_tried(door, taken, next, position, earliest, done) }
    }

    for position, earliest in row {
      invariant every start, first in next { first <= button and door.takes(start, rows) }
      invariant every done in 0..button {
        every tried, first in row { is_tried(door, taken, next, tried, first, done) }
      }

      invariant every tried, first in row {
        _rest.has(tried) or is_tried(door, taken, next, tried, first, button)
      }

      if button < earliest { continue }
      start = door.before_press(position, button)
      prove start == moved(door, position, button, -1)
      if taken.has(start) or next.has(start) { continue }
      if next.size >= room { return none }
      proof new_start(door, taken, rows - 1, position, button)
      next[start] = button
    }
  }

  prove every start: Numbers {
    every play: Play {
      if door.needs_from(start.items, rows)
          and door.is_way(start.items, play.presses)
          and play.presses.size == rows {
        holds_by(next, start.items, latest(play.presses))
      }
    }
  } by {
    none_is_skipped(door, row, taken, next, rows - 1, start.items, play.presses)
  }

  next
}
