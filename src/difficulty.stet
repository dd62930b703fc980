// How many presses each start takes, found by pressing the buttons backward from the goal.
//
// A start takes N presses if its shortest solution has N. Row N holds the starts that do.
import big { Integer }
import ./door { Counts, Door, Position }
import ./idle { Idle }
import ./numbers { whole }
import ./vectors

pub type Rows {
  pub readonly door: Door,
  pub readonly counts: List<Int>,  // How many starts each counted row has.
  pub readonly more: Integer,      // How many starts that can open the door are left over.
  taken: Map<Position, Int>,       // Each counted start, and the presses that it takes.
}

// A row's starts, each with the earliest button that one of its shortest solutions can end on, if
// the buttons are pressed in file order.
type Row = Map<Position, Size>

// Counts whole rows, and stops before the first that would take their sum past the limit. Row 0 is
// always counted.
pub fn Rows.of(idle: Idle, limit: Int) -> Rows {
  door = idle.door
  var counts = List<Int>(), taken = Map<Position, Int>(), row = Row()
  row[door.goal()] = 0
  while not row.is_empty() {
    for start, _ in row { taken[start] = counts.size }
    counts.push(row.size)
    row = next_row(door, row, taken, limit - taken.size) else break
  }

  // As many starts can open the door as there are positions that any one start can reach.
  Rows { door, counts, more: idle.reachable().sub_int(counts.sum()), taken }
}

// The presses that the hardest start takes, if it has been counted.
pub fn Rows.hardest(self) -> Int? {
  if @more.is_zero() { @counts.size - 1 } else { none }
}

// The presses that a start takes, if it has been counted.
pub fn Rows.presses_from(self, start: [Int]) -> Int? { @taken.get(start) }

// The start in a counted row with the fewest dials on their goals. Ties go to the lowest positions.
pub fn Rows.most_scrambled(self, presses: Int) -> Position {
  var best: (Int, Position)? = none
  for start, taken in @taken {
    if taken != presses { continue }
    rank = (dials_on_goal(@door, start), copy start)
    if best is some(earlier) and earlier <= rank { continue }
    best = rank
  }

  (best else panic("a counted row isn't empty")).1
}

fn dials_on_goal(door: Door, start: [Int]) -> Int {
  var count = 0
  for at, dial in door.dials { count += Int(start[at] == dial.goal) }
  count
}

// A shortest solution from a counted start, in which each press leads into the row before.
pub fn Rows.solution_from(self, start: [Int]) -> Counts {
  var counts = vectors.zeros(@door.buttons.size), position = copy start, left = @taken[start]

  // A button that stops helping never helps again, or its press could have been made first.
  for button, edit count in counts {
    loop {
      next = @door.press(position, button, whole(1))
      if @presses_from(next) != left - 1 { break }
      position = next
      left -= 1
      count = count.add_int(1)
    }
  }

  counts
}

// The new starts that one press takes into this row, or none if there are more than `room`.
//
// The order of presses doesn't matter, so a solution is only extended in file order. That skips
// most of the lookups, which is where the time goes.
fn next_row(door: Door, row: Row, taken: Map<Position, Int>, room: Int) -> Row? {
  var next = Row()
  for button in 0..door.buttons.size {
    for position, earliest in row {
      if button < earliest { continue }
      start = door.before_press(position, button)
      if taken.has(start) or next.has(start) { continue }
      if next.size >= room { return none }
      next[start] = button
    }
  }

  next
}
