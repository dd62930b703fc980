// Moves a door's start, so that it takes as many presses as the designer asks for.
import ./difficulty { Rows, is_hardest }
import ./door { Door, Play, moved, own_start_has_a_way, pressing_saves_little, restarting }
import ./numbers { is_less, whole }
import ./verdict { Solution }

pub type Target = presses(Presses) | hardest
type Presses = Int where it >= 0

pub Target is Shown {
  fn text(self) -> Text {
    match self {
      :presses(count) => "{count}"
      :hardest => "hardest"
    }
  }
}

pub Target is FromText {
  misfit = "has to be a whole number from 0 to 2^63 - 1, or hardest"

  fn read(text: Str) -> Target? {
    if text == "hardest" { :hardest } else { :presses(try Presses.of(try text.to_int())) }
  }
}

// `door` is the door with its new starts, and `solution` opens it.
pub data Scrambled { door: Door, solution: Solution }

// Only the starts have changed. The door now opens in this many presses, and in no fewer.
spec fn Scrambled.takes(self, door: Door, presses: Int) -> Bool {
  door.is_restarted_as(@door)
    and @solution.is_fit_to_report(@door)
    and @solution.is_shortest_at(presses)
}

pub type Scramble =
  | found(Scrambled)
  | too_many(presses: Int, hardest: Int)
  | not_found(presses: Int)
  | hardest_not_found

// Whether this is a true answer to what was asked.
pub spec fn Scramble.answers(self, door: Door, target: Target) -> Bool {
  match self {
    :found(found) => {
      presses = found.solution.at_least.value()
      found.takes(door, presses) and match target {
        :presses(asked) => presses == asked
        :hardest => is_hardest(door, presses)
      }
    }
    :too_many(presses, hardest) => target is :presses(asked)
      and presses == asked
      and is_hardest(door, hardest)
      and presses > hardest
    :not_found(presses) => target is :presses(asked) and presses == asked
    :hardest_not_found => target is :hardest
  }
}

// `own` is the door's own solution, if it has one.
pub fn scramble(rows: Rows, own: Solution?, target: Target) -> Scramble {
  proved require if own is some(solution) {
    solution.opens(rows.door) and solution.is_bounded(rows.door)
  }

  claim result.answers(rows.door, target)

  // A start is given for every counted row, and for as many presses as a shortest solution has.
  claim if target is :hardest and rows.more.value() == 0 { result is :found(_) }
  claim if target is :presses(asked) and asked < rows.counts.size { result is :found(_) }
  claim if target is :presses(asked)
      and own is some(solution)
      and solution.is_shortest()
      and asked <= solution.at_least.value() {
    result is :found(_)
  }

  proof if own is some(solution) and rows.hardest() is some(hardest) {
    none_is_harder(rows.door, solution, hardest)
  }

  presses = match target {
    :presses(count) => count
    :hardest => rows.hardest() else return :hardest_not_found
  }

  if presses < rows.counts.size { return :found(from_row(rows, own, presses)) }
  if rows.hardest() is some(hardest) { return :too_many(presses, hardest) }
  if own is some(solution)
      and solution.is_shortest()
      and not is_less(solution.length(), whole(presses)) {
    return :found(part_way(rows.door, solution, presses))
  }

  :not_found(presses)
}

proof fn none_is_harder(door: Door, solution: Solution, hardest: Int) {
  require solution.opens(door), solution.is_bounded(door), is_hardest(door, hardest)
  claim solution.at_least.value() <= hardest

  verdict.solution_can_be_played(solution, door)
  prove every play: Play {
    if door.is_opened_by(play.presses) { door.opens_from(door.start()) }
  } by {
    own_start_has_a_way(door, play.presses)
  }

  restarting(door, door, solution.at_least.value())
}

fn from_row(rows: Rows, own: Solution?, presses: Int) -> Scrambled {
  claim result.takes(rows.door, presses)

  door = rows.door
  stays = rows.presses_from(door.start()) == presses
  scrambled = door.starting_at(if stays { door.start() } else { rows.most_scrambled(presses) })
  proof restarting(door, scrambled, presses)
  solution = Solution.from_row(rows, scrambled, presses, if stays { own } else { none })
  Scrambled { door: scrambled, solution }
}

// Makes all but the last of a shortest solution's presses. What's left is a shortest solution too,
// since a shorter way from there would be a shorter way from the door's own start.
fn part_way(door: Door, shortest: Solution, presses: Int) -> Scrambled {
  proved require shortest.opens(door), shortest.is_bounded(door)
  proved require presses <= shortest.at_least.value() == shortest.counts.sum(count => count.value())
  claim result.takes(door, presses)

  proof restarting(door, door, shortest.at_least.value())
  var start = door.start(), left = shortest.counts, extra = shortest.length().sub_int(presses)
  for button, edit count in left {
    invariant door.is_position(start) and door.needs_from(start, presses + extra.value())

    made = if is_less(count, extra) { copy count } else { copy extra }
    proof pressing_saves_little(door, start, presses + extra.value(), button, made.value())
    spec before = start
    start = door.press(start, button, made)
    prove start == moved(door, before, button, made.value())
    count = count.sub(made)
    extra = extra.sub(made)
  }

  prove door.needs_from(start, presses)
  scrambled = door.starting_at(start)
  Scrambled { door: scrambled, solution: Solution.checked(scrambled, left, presses) }
}
