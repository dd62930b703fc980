// Moves a door's start, so that it takes as many presses as the designer asks for.
import ./difficulty { Rows }
import ./door { Counts, Door, Position }
import ./numbers { is_less, sum, whole }
import ./verdict { Solution }

pub type Target = presses(Presses) | hardest
type Presses = Int where it >= 0

pub Target is Shown {
  fn text(self) -> Text {
    match self {
      :presses(count) => "{count}"
      :hardest => "hardest"
    }
  }
}

pub Target is FromText {
  misfit = "has to be a whole number from 0 to 2^63 - 1, or hardest"

  fn read(text: Str) -> Target? {
    if text == "hardest" { :hardest } else { :presses(try Presses.of(try text.to_int())) }
  }
}

// `door` is the door with its new starts, and `solution` opens it.
pub data Scrambled { door: Door, solution: Solution }

pub type Scramble =
  | found(Scrambled)
  | too_many(presses: Int, hardest: Int)
  | not_found(presses: Int)
  | hardest_not_found

// `own` is the door's own solution, if it has one.
pub fn scramble(rows: Rows, own: Solution?, target: Target) -> Scramble {
  presses = match target {
    :presses(count) => count
    :hardest => rows.hardest() else return :hardest_not_found
  }

  if presses < rows.counts.size { return :found(from_row(rows, own, presses)) }
  if rows.hardest() is some(hardest) { return :too_many(presses, hardest) }
  if own is some(solution)
      and solution.is_shortest()
      and not is_less(solution.length(), whole(presses)) {
    return :found(part_way(rows.door, solution, presses))
  }

  :not_found(presses)
}

fn from_row(rows: Rows, own: Solution?, presses: Int) -> Scrambled {
  door = rows.door
  stays = rows.presses_from(door.start()) == presses
  start = if stays { door.start() } else { rows.most_scrambled(presses) }
  counts = if stays and own is some(solution) and solution.length() == whole(presses) {
    solution.counts
  } else {
    rows.solution_from(start)
  }

  checked(door, start, counts, presses)
}

// Makes all but the last of a shortest solution's presses. What's left is a shortest solution too,
// since a shorter way from there would be a shorter way from the door's own start.
fn part_way(door: Door, shortest: Solution, presses: Int) -> Scrambled {
  var start = door.start(), left = shortest.counts, extra = shortest.length().sub_int(presses)
  for button, edit count in left {
    made = if is_less(count, extra) { copy count } else { copy extra }
    start = door.press(start, button, made)
    count = count.sub(made)
    extra = extra.sub(made)
  }

  checked(door, start, left, presses)
}

fn checked(door: Door, start: Position, counts: Counts, presses: Int) -> Scrambled {
  scrambled = door.starting_at(start)
  if not scrambled.leads_to(counts, door.goal()) or sum(counts) != whole(presses) {
    panic("the scrambled door doesn't open in that many presses")
  }

  Scrambled { door: scrambled, solution: Solution { counts, at_least: whole(presses) } }
}
