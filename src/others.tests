import ./large_model { has_solution, sets_of_dials, studio_door }
import ./model { door_of }

fn is_ruled_out(door: Door, button: Size, dials: [Int]) -> Bool {
  set = List.filled_by(door.dials.size, dial => dials.has(dial))
  Others.than(door, button).rule_out(door, set)
}

// Tries every turn on each of these wires.
fn can_rescue(door: Door, button: Size, dials: [Int]) -> Bool {
  dial = dials.first() else return has_solution(door)
  for turn in 0..door.dials[dial].size {
    var buttons = door.buttons
    buttons[button].turns[dial] = turn
    if can_rescue(Door { dials: door.dials, buttons }, button, dials[1..]) { return true }
  }

  false
}

test "a set of wires is ruled out just when no turns on them open the door" (seed: u64) {
  for door in [model.small_door(seed), studio_door(seed, 3, [4, 6, 8, 9, 10, 16])] {
    for dials in sets_of_dials(door) {
      expect is_ruled_out(door, 0, dials) == not can_rescue(door, 0, dials)
    }
  }
}

test "a wire can only do what the button's number of presses allows" {
  // The first dial needs 4 or 12 presses, so any wire turns the second by a multiple of 4.
  goal = each(0..16)
  door = door_of([(8, 4), (16, goal)], [[1, 0]])
  expect is_ruled_out(door, 0, [1]) == (goal % 4 != 0)
}

test "turns can be of any size" {
  // Both turns are 7 steps, one forward and one backward.
  turns = [Int.max_value(), -Int.max_value(), 0]
  expect not is_ruled_out(door_of([(60, 7), (60, 53), (60, 1)], [turns, turns]), 0, [2])
  expect is_ruled_out(door_of([(60, 7), (60, 7), (60, 1)], [turns, turns]), 0, [2])
}

test "each prime has its largest power" {
  door = door_of([(60, 0), (32, 0), (1, 0), (59, 0), (54, 0)], [])
  expect prime_powers(door) == [32, 27, 5, 59]
}
