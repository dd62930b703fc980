import ./large_model
import ./model { door_of, replay, small_door, wholes }

test "many presses at once end where single presses do" (seed: u64, numbers: [u8; 4]) {
  door = small_door(seed)
  counts = numbers[..door.buttons.size].map(number => Int(number))
  expect door.leads_to(wholes(counts), replay(door, counts))
}

test "presses that miss, go backward or leave out a button lead nowhere" {
  door = door_of([(4, 1), (6, 3)], [[1, 1], [0, 2]])
  expect door.leads_to(wholes([1, 1]), [1, 3])
  expect not door.leads_to(wholes([1, 2]), [1, 3])
  expect not door.leads_to(wholes([1, -2]), [1, 3])
  expect not door.leads_to(wholes([9]), [1, 3])
}

test "the largest dials, turns and counts don't overflow" {
  largest = Int.max_value()
  door = door_of([(largest, 0)], [[1 - largest]])
  expect door.press([largest - 1], 0, whole(largest - 1)) == [largest - 2]
  expect door.press([5], 0, whole(largest).pow(3).add_int(2)) == [7]
}

test "a huge count turns each of many dials as plain arithmetic does" (seed: u64, more: u32) {
  count = whole(3).pow(100).add_int(more)
  for door in [large_model.crowded_door(seed), large_model.huge_door(seed)] {
    counts = [copy count] + door.buttons[1..].map(_ => whole(0))
    expect door.press(door.start(), 0, count) == large_model.position_after(door, counts)
  }
}

test "a studio door has at most 12 dials, 16 buttons and 60 positions on a dial" {
  (dials, buttons, size) = each((12, 16, 60), (13, 16, 60), (12, 17, 60), (12, 16, 61))
  turns = List.filled(buttons, List.filled(dials, 100))
  door = door_of(List.filled(dials - 1, (60, 0)) + [(size, 0)], turns)
  expect door.is_studio() == ((dials, buttons, size) == (12, 16, 60))
}
