import ./diagonal { Diagonal }
import ./idle { Idle }
import ./model { door_of, goal_of, ints, replay, small_door, start_of, starts_by_presses }

fn own_solution(door: Door, limit: Int) -> Solution? {
  verdict.decide(door, Diagonal.of(door), limit).solution()
}

fn scramble_of(door: Door, target: Target, limit: Int = 100_000) -> Scramble {
  scramble(Rows.of(Idle.of(door, Diagonal.of(door)), limit), own_solution(door, limit), target)
}

// Returns the new start, if nothing else has changed and the solution has that many presses.
fn expect_scrambled(door: Door, found: Scramble, presses: Int) -> List<Int> {
  :found(Scrambled { door: scrambled, solution }) = found else panic("no start was found")
  var expected = door
  for at, start in start_of(scrambled) { expected.dials[at].start = start }
  expect scrambled == expected
  expect replay(scrambled, ints(solution.counts)) == goal_of(door)
  expect ints(solution.counts).sum() == presses and solution.is_shortest()
  start_of(scrambled)
}

// The door's own start if the row has it, or else the one with the fewest dials on their goals.
// Ties go to the lowest positions.
fn chosen_from(row: [List<Int>], door: Door) -> List<Int> {
  if row.has(start_of(door)) { return start_of(door) }
  ranked = row.sorted().sorted_by(start => {
    List.filled_by(start.size, at => start[at] == door.dials[at].goal).count(is_on => is_on)
  })

  ranked[0]
}

test "a counted row gives the door's own start, or the most scrambled" (seed: u64, pick: u16) {
  door = small_door(seed)
  rows = starts_by_presses(door)
  hardest = rows.size - 1
  for presses in [
    0,
    Int(pick) % rows.size,
    rows.find_where(row => row.has(start_of(door))) else 0,
  ] {
    start = expect_scrambled(door, scramble_of(door, :presses(presses)), presses)
    expect start == chosen_from(rows[presses], door)
  }

  start = expect_scrambled(door, scramble_of(door, :hardest), hardest)
  expect start == chosen_from(rows[hardest], door)
  expect scramble_of(door, :presses(hardest + 1)) == :too_many(hardest + 1, hardest)
}

test "fewer dials on their goals beat lower positions, which are compared as numbers" {
  door = door_of([(12, 0), (12, 0)], [[0, 11], [2, 1], [10, 1]])
  expect expect_scrambled(door, scramble_of(door, :presses(1)), 1) == [2, 11]
}

test "a start that stays keeps the door's own solution" (seed: u64) {
  door = small_door(seed)
  own = own_solution(door, 100_000) else return
  expect scramble_of(door, :presses(ints(own.counts).sum()))
    == :found(Scrambled { door, solution: own })
}

test "the hardest start isn't guessed while starts are left over" {
  observatory = door_of([(4, 1), (6, 3)], [[1, 1], [0, 2]])
  expect scramble_of(observatory, :hardest, limit: 11) == :hardest_not_found
  expect scramble_of(observatory, :presses(6), limit: 11) == :not_found(6)
  expect scramble_of(observatory, :presses(6), limit: 12) == :too_many(6, 5)
}

test "past the counted rows, a shortest solution gives every easier start" (seed: u64, limit: u8) {
  door = small_door(seed)
  all = starts_by_presses(door)
  rows = Rows.of(Idle.of(door, Diagonal.of(door)), limit % 16)
  for own in [own_solution(door, 0), own_solution(door, 100_000)] {
    most = if own is some(solution) and solution.is_shortest() {
      ints(solution.counts).sum()
    } else {
      0
    }

    for presses in rows.counts.size..all.size {
      found = scramble(rows, own, :presses(presses))
      if presses <= most {
        expect all[presses].has(expect_scrambled(door, found, presses))
      } else {
        expect found == :not_found(presses)
      }
    }
  }
}

test "a solution of more than 2^63 presses can be cut down to the largest N" {
  most = Int.max_value()
  door = door_of([(most, most - 1), (most, most - 1)], [[1, 0], [0, 1]])
  :found(found) = scramble_of(door, :presses(most), limit: 100) else panic("no start was found")
  expect start_of(found.door) == [most - 2, 0]
  expect ints(found.solution.counts) == [1, most - 1]
}
