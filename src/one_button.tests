import ./model { door_of, goal_of, ints, press_once, small_door, start_of, wholes }

// Presses one button until the door opens, or the dials are back where they started.
fn presses_alone(door: Door, button: Size) -> Int? {
  var position = start_of(door), presses = 0
  while position != goal_of(door) {
    position = press_once(door, position, door.buttons[button])
    presses += 1
    if position == start_of(door) { return none }
  }

  presses
}

test "a button takes as many presses as a player who leans on it needs" (seed: u64) {
  door = small_door(seed)
  for button in 0..door.buttons.size {
    expect fewest_presses(door, button) == presses_alone(door, button).map(count => whole(count))
  }
}

test "a solution that's as short stays, and otherwise ties go to the earliest button" {
  // Alone, the buttons take 6, 2, 2 and 3 presses.
  door = door_of([(12, 6)], [[1], [3], [-3], [2]])
  expect ints(improved(door, wholes([1, 1, 0, 1]))) == [0, 2, 0, 0]
  expect ints(improved(door, wholes([0, 0, 2, 0]))) == [0, 0, 2, 0]
  expect ints(improved(door_of([(12, 6)], [[3], [1], [5]]), wholes([0, 1, 1]))) == [0, 1, 1]
}

test "one button may need more than 2^63 presses" {
  most = Int.max_value()
  door = door_of([(most, most - 1), (most - 1, most - 2)], [[1, 1]])
  expect fewest_presses(door, 0) == whole(most).mul_int(most - 1).sub_int(1)
}
