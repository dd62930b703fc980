import ./model { can_open, door_of, small_door }

fn proposal(door: Door) -> Rewiring { propose(door, Diagonal.of(door)) }

// Tries every change to every wire.
fn fewest_steps_on_one_wire(door: Door) -> Int? {
  for distance in 1..=(door.dials.map(dial => dial.size).max() else 0) {
    for button in 0..door.buttons.size {
      for dial in 0..door.dials.size {
        for step in [distance, -distance] {
          var buttons = door.buttons
          buttons[button].turns[dial] += step
          if can_open(Door { dials: door.dials, buttons }) { return distance }
        }
      }
    }
  }

  none
}

test "a rewired door opens, and one wire is changed as little as it can be" (seed: u64) {
  door = small_door(seed)
  if can_open(door) { return }

  rewiring = proposal(door)
  expect can_open(rewiring.applied_to(door))

  changes = rewiring.steps.filter(step => step != 0).map(step => step.abs())
  if fewest_steps_on_one_wire(door) is some(fewest) {
    expect rewiring.is_smallest and changes == [fewest]
  } else {
    expect not rewiring.is_smallest and changes.size > 1
  }
}

test "two separate obstacles take two wires" {
  door = door_of([(4, 1), (6, 1)], [[2, 0], [0, 2]])
  expect proposal(door).steps.map(step => step.abs()) == [1, 1]
}

test "a wire can need more than one step" {
  // The first two dials only allow one press, in effect.
  door = door_of([(9, 1), (9, 1), (9, 4)], [[1, 1, 1]])
  expect proposal(door) == Rewiring { button: 0, steps: [0, 0, 3], is_smallest: true }
}

test "a change that isn't small is still found, on the largest dials" {
  largest = Int.max_value()
  door = door_of([(largest, 1), (largest, 1), (largest, 5000)], [[1, 1, largest]])
  expect proposal(door) == Rewiring { button: 0, steps: [0, 0, 5000], is_smallest: false }
  expect proposal(door).applied_to(door).buttons[0].turns == [1, 1, 5000]
}
