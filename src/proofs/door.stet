// Why pressing each button its number of times, in one go, matches any replay of single presses.
part of door

// Where a dial points when the first `done` buttons have had all their presses.
spec fn stop_after(door: Door, counts: [Integer], done: Int, dial: Int) -> Int {
  if not (0 <= dial < door.dials.size) { return 0 }
  if not (0 < done <= counts.size) { return door.dials[dial].start }
  before = stop_after(door, counts, done - 1, dial)
  (before + counts[done - 1].value() * door.turn(done - 1, dial)).floor_mod(door.dials[dial].size)
}

// The order of the presses doesn't matter, since their turns just add up.
pub proof fn replay_is_a_sum(door: Door, presses: [Int], dial: Int) {
  require 0 <= dial < door.dials.size
  claim door.replay(presses, dial)
    == (door.dials[dial].start + door.turned(presses, dial)).floor_mod(door.dials[dial].size)

  if presses.last() is some(last) {
    earlier = presses[..presses.size - 1]
    replay_is_a_sum(door, earlier, dial)
  }
}

// How far the presses of the first `done` buttons turn a dial.
spec fn turned_by_first(door: Door, presses: [Int], done: Int, dial: Int) -> Int {
  presses.sum(button => if button < done { door.turn(button, dial) } else { 0 })
}

proof fn one_more_button(door: Door, presses: [Int], done: Int, dial: Int) {
  claim turned_by_first(door, presses, done + 1, dial)
    == turned_by_first(door, presses, done, dial) + presses.count_of(done) * door.turn(done, dial)

  if not presses.is_empty() {
    one_more_button(door, presses[..presses.size - 1], done, dial)
  }
}

proof fn stop_is_a_sum(door: Door, presses: [Int], counts: [Integer], done: Int, dial: Int) {
  require follows(presses, counts), 0 <= done <= counts.size, 0 <= dial < door.dials.size
  claim stop_after(door, counts, done, dial)
    == (door.dials[dial].start + turned_by_first(door, presses, done, dial)).floor_mod(
      door.dials[dial].size
    )

  if done > 0 {
    stop_is_a_sum(door, presses, counts, done - 1, dial)
    one_more_button(door, presses, done - 1, dial)
  }
}

proof fn replay_by_counts(door: Door, presses: [Int], counts: [Integer]) {
  require follows(presses, counts), counts.size == door.buttons.size
  claim every dial in 0..door.dials.size {
    door.replay(presses, dial) == stop_after(door, counts, counts.size, dial)
  } by {
    replay_is_a_sum(door, presses, dial)
    stop_is_a_sum(door, presses, counts, counts.size, dial)
    prove turned_by_first(door, presses, counts.size, dial) == door.turned(presses, dial)
  }
}
