import ./model { door_of, wholes }

fn total_of(weights: [Int], modulus: Int) -> Total {
  Total { weights: wholes(weights), modulus: whole(modulus) }
}

test "a remainder is never negative" {
  expect total_of([1, -2], 4).remainder_at([1, 3]) == whole(3)
}

test "only a total that no button alters, and that differs at the goal, shows anything" {
  door = door_of([(4, 1), (6, 2)], [[1, 1], [0, 2]])
  expect total_of([1, 1], 2).shows_impossible(door)
  expect not total_of([1, 0], 2).shows_impossible(door)  // The first button alters it.
  expect not total_of([2, 2], 2).shows_impossible(door)  // It's 0 at the goal too.
  expect not total_of([1], 2).shows_impossible(door)
}

test "a total that changes when a dial goes round shows nothing" {
  // Each press turns both dials alike, but the door opens after 6 of them.
  door = door_of([(4, 2), (6, 0)], [[1, 1]])
  expect not total_of([1, -1], 12).shows_impossible(door)
}
