import ./diagonal { Diagonal }
import ./door { Button, Dial }
import ./large_model
import ./model { door_of, ints, rows_within, small_door, starts_by_presses }

fn rows_of(door: Door, limit: Int) -> Rows { Rows.of(Idle.of(door, Diagonal.of(door)), limit) }

test "a row is only counted if all of it fits in the limit" {
  observatory = door_of([(4, 1), (6, 3)], [[1, 1], [0, 2]])
  expect rows_of(observatory, 12).counts == [1, 2, 3, 3, 2, 1]
  expect rows_of(observatory, 12).hardest() == 5
  expect rows_of(observatory, 11).counts == [1, 2, 3, 3, 2]
  expect rows_of(observatory, 11).hardest() is none
  expect rows_of(observatory, 10).counts == [1, 2, 3, 3]
  expect rows_of(observatory, each(0, 1, 2)).counts == [1]
}

test "buttons that turn nothing, or do the same, add no starts" {
  expect rows_of(door_of([(3, 1)], [[0], [3]]), each(0, 9)).hardest() == 0
  expect rows_of(door_of([(3, 1)], [[1], [4], [-2]]), 9).counts == [1, 1, 1]
}

test "the largest dials are turned back by the largest turns" {
  most = Int.max_value()
  rows = rows_of(door_of([(most, 0), (most, most - 1)], [[most - 1, 1 - most], [most, -most]]), 3)
  expect rows.taken.keys() == [[0, most - 1], [1, most - 2], [2, most - 3]]
  expect ints([rows.more]) == [most - 3]
}

test "the rows are those of a player who tries every start" (seed: u64, limit: u8) {
  door = small_door(seed)
  all = starts_by_presses(door)
  for most in [Int(limit), Int.max_value()] {
    expected = rows_within(all, most)
    rows = rows_of(door, most)
    expect rows.counts == expected.map(row => row.size)
    expect ints([rows.more]) == [all[expected.size..].sum(row => row.size)]
    for presses, row in expected { expect row.all(start => rows.taken.get(start) == presses) }
  }
}

test "no start is missed on a door with many buttons" (seed: u64) {
  crowded = large_model.crowded_door(seed)
  buttons = crowded.buttons.map(button => Button { ..button, turns: copy button.turns[..3] })
  dials = crowded.dials[..3].map(dial => Dial {
    name: dial.name,
    size: min(dial.size, 9),
    start: 0,
    goal: 0,
  })

  door = Door { dials, buttons }
  expect rows_of(door, 1000).counts == starts_by_presses(door).map(row => row.size)
}
