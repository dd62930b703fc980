// How to reason about the presses that are left to make, from any position.
part of door

// Where the dials point after `count` presses of one button, which go backward if it's negative.
pub spec fn moved(door: Door, position: [Int], button: Int, count: Int) -> [Int] {
  claim result.size == door.dials.size
  claim every dial in 0..door.dials.size {
    result[dial] == ((position.get(dial) else 0) + count * door.turn(button, dial)).floor_mod(
      door.dials[dial].size
    )
  }

  range_list(0, door.dials.size).map(
    dial => ((position.get(dial) else 0) + count * door.turn(button, dial)).floor_mod(
      door.dials[dial].size
    )
  )
}

// The presses take the dials from this position to the goal.
pub spec fn finishes(door: Door, position: [Int], presses: [Int]) -> Bool {
  position.size == door.dials.size and every dial in 0..door.dials.size {
    0 <= position[dial] < door.dials[dial].size
      and (position[dial] + door.turned(presses, dial)).floor_mod(door.dials[dial].size)
        == door.dials[dial].goal
  }
}

// Takes `count` presses of one button out of a list.
pub spec fn fewer(presses: [Int], button: Int, count: Int) -> [Int] {
  last = presses.last() else return []
  earlier = presses[..presses.size - 1]
  if last == button and count > 0 {
    fewer(earlier, button, count - 1)
  } else {
    fewer(earlier, button, count) + [last]
  }
}

pub proof fn fewer_is_a_part(presses: [Int], button: Int, count: Int) {
  require 0 <= count <= presses.count_of(button)
  claim fewer(presses, button, count).size == presses.size - count
  claim every kept in fewer(presses, button, count) { presses.has(kept) }

  if presses.last() is some(last) {
    fewer_is_a_part(
      presses[..presses.size - 1],
      button,
      if last == button and count > 0 { count - 1 } else { count },
    )
  }
}

proof fn fewer_turns_less(door: Door, presses: [Int], button: Int, count: Int, dial: Int) {
  require 0 <= count <= presses.count_of(button)
  claim door.turned(presses, dial)
    == count * door.turn(button, dial) + door.turned(fewer(presses, button, count), dial)

  if presses.last() is some(last) {
    fewer_turns_less(
      door,
      presses[..presses.size - 1],
      button,
      if last == button and count > 0 { count - 1 } else { count },
      dial,
    )
  }
}

// Some of a button's presses can be made first.
pub proof fn press_first(door: Door, position: [Int], presses: [Int], button: Int, count: Int) {
  require finishes(door, position, presses), 0 <= count <= presses.count_of(button)
  claim finishes(door, moved(door, position, button, count), fewer(presses, button, count))

  rest = fewer(presses, button, count)
  prove every dial in 0..door.dials.size {
    (moved(door, position, button, count)[dial] + door.turned(rest, dial)).floor_mod(
      door.dials[dial].size
    ) == door.dials[dial].goal
  } by {
    fewer_turns_less(door, presses, button, count, dial)
  }
}

pub proof fn last_press_first(door: Door, position: [Int], presses: [Int]) {
  require finishes(door, position, presses), presses.size > 0
  claim finishes(
    door,
    moved(door, position, presses[presses.size - 1], 1),
    presses[..presses.size - 1],
  )

  last = presses[presses.size - 1]
  earlier = presses[..presses.size - 1]
  prove every dial in 0..door.dials.size {
    (moved(door, position, last, 1)[dial] + door.turned(earlier, dial)).floor_mod(
      door.dials[dial].size
    ) == door.dials[dial].goal
  }
}

pub proof fn nothing_left(door: Door, position: [Int], presses: [Int]) {
  require finishes(door, position, presses), presses.size == 0
  claim position == door.goal()
}
