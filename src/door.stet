// A door, and what pressing its buttons does.
import big { Integer }
import ./numbers { lcm, modulo, whole }

// A dial has the positions 0 to size - 1, and goes round from the last to the first.
pub data Dial { name: Text, size: Int, start: Int, goal: Int }
  where 0 <= start < size, 0 <= goal < size

// A press turns each dial by its entry in `turns`, and backward if that's negative.
pub data Button { name: Text, turns: List<Int> }

pub data Door { dials: List<Dial>, buttons: List<Button> }
  where every button in buttons { button.turns.size == dials.size }

// Where each dial points.
pub type Position = List<Int>

// How many times each button is pressed.
pub type Counts = List<Integer>

pub fn Door.start(self) -> Position { @dials.map(dial => dial.start) }
pub fn Door.goal(self) -> Position { @dials.map(dial => dial.goal) }

// For each button, the fewest presses of it alone that bring every dial back to where it was.
pub fn Door.cycles(self) -> List<Integer> {
  @buttons.map(button => {
    var cycle = whole(1)
    for index, dial in @dials {
      turn = button.turns[index].floor_mod(dial.size)
      if turn != 0 { cycle = lcm(cycle, whole(dial.size / turn.gcd(dial.size))) }
    }

    cycle
  })
}

// The claims about a door are stated with the spec functions below. In them, `presses` is what a
// player does: the indexes of the buttons, in the order that they're pressed.

pub spec fn Door.turn(self, button: Int, dial: Int) -> Int {
  is_wire = 0 <= button < @buttons.size and 0 <= dial < @dials.size
  if is_wire { @buttons[button].turns[dial] } else { 0 }
}

// Where a dial points after these presses from the start, taken one at a time.
pub spec fn Door.replay(self, presses: [Int], dial: Int) -> Int {
  if not (0 <= dial < @dials.size) { return 0 }
  last = presses.last() else return @dials[dial].start
  (@replay(presses[..presses.size - 1], dial) + @turn(last, dial)).floor_mod(@dials[dial].size)
}

pub spec fn Door.position_after(self, presses: [Int]) -> [Int] {
  range_list(0, @dials.size).map(dial => @replay(presses, dial))
}

pub spec fn Door.is_opened_by(self, presses: [Int]) -> Bool {
  every dial in 0..@dials.size { @replay(presses, dial) == @dials[dial].goal }
}

pub spec fn Door.has_buttons(self, presses: [Int]) -> Bool {
  every button in presses { 0 <= button < @buttons.size }
}

pub spec fn Door.needs_at_least(self, length: Int) -> Bool {
  every presses: [Int] {
    if @has_buttons(presses) and @is_opened_by(presses) { presses.size >= length }
  }
}

// Whether the presses are those that `counts` asks for, in any order.
pub spec fn follows(presses: [Int], counts: [Integer]) -> Bool {
  every button in 0..counts.size { presses.count_of(button) == counts[button].value() }
}

// How far the presses turn a dial in all.
pub spec fn Door.turned(self, presses: [Int], dial: Int) -> Int {
  presses.sum(button => @turn(button, dial))
}

fn Dial.advance(self, from: Int, turn: Int, count: Integer) -> Int {
  claim result == (from + count.value() * turn).floor_mod(@size)

  // The search spends much of its time here, so the usual case avoids big numbers.
  if count.to_int() is some(small) { return Int((i128(small) * turn + from).floor_mod(@size)) }
  modulo(count.mul_int(turn).add_int(from), whole(@size)).to_int() else panic("it's below the size")
}

// Returns where the dials point after `count` presses of one button.
pub fn Door.press(self, from: [Int], button: Size, count: Integer) -> Position {
  require from.size == @dials.size, button < @buttons.size
  claim result.size == @dials.size
  claim every dial in 0..@dials.size {
    result[dial] == (from[dial] + count.value() * @turn(button, dial)).floor_mod(@dials[dial].size)
  }

  turns = @buttons[button].turns
  List.filled_by(@dials.size, dial => @dials[dial].advance(from[dial], turns[dial], count))
}

// Returns true if a player can make these presses, and they take the dials from the start to `end`.
pub fn Door.leads_to(self, counts: [Integer], end: [Int]) -> Bool {
  claim if result { counts.size == @buttons.size and end.size == @dials.size }
  claim if result {
    every count in counts { count.value() >= 0 }
  }

  claim every presses: [Int] {
    if result and follows(presses, counts) {
      every dial in 0..@dials.size { @replay(presses, dial) == end[dial] }
    }
  } by {
    replay_by_counts(self, presses, counts)
  }

  if counts.size != @buttons.size or counts.any(count => count.negative) { return false }

  var position = @start()
  for button, count in counts {
    invariant position.size == @dials.size
    invariant every dial in 0..@dials.size {
      position[dial] == stop_after(self, counts, button, dial)
    }

    position = @press(position, button, count)
  }

  position == end
}

// Where a dial points when the first `done` buttons have had all their presses.
spec fn stop_after(door: Door, counts: [Integer], done: Int, dial: Int) -> Int {
  if not (0 <= dial < door.dials.size) { return 0 }
  if not (0 < done <= counts.size) { return door.dials[dial].start }
  before = stop_after(door, counts, done - 1, dial)
  (before + counts[done - 1].value() * door.turn(done - 1, dial)).floor_mod(door.dials[dial].size)
}

// The order of the presses doesn't matter, since their turns just add up.
pub proof fn replay_is_a_sum(door: Door, presses: [Int], dial: Int) {
  require 0 <= dial < door.dials.size
  claim door.replay(presses, dial)
    == (door.dials[dial].start + door.turned(presses, dial)).floor_mod(door.dials[dial].size)

  if presses.last() is some(last) {
    earlier = presses[..presses.size - 1]
    replay_is_a_sum(door, earlier, dial)
    numbers.reduce_before_adding(
      door.dials[dial].start + door.turned(earlier, dial),
      door.turn(last, dial),
      door.dials[dial].size,
    )
  }
}

// How far the presses of the first `done` buttons turn a dial.
spec fn turned_by_first(door: Door, presses: [Int], done: Int, dial: Int) -> Int {
  presses.sum(button => if button < done { door.turn(button, dial) } else { 0 })
}

proof fn one_more_button(door: Door, presses: [Int], done: Int, dial: Int) {
  claim turned_by_first(door, presses, done + 1, dial)
    == turned_by_first(door, presses, done, dial) + presses.count_of(done) * door.turn(done, dial)

  if not presses.is_empty() {
    one_more_button(door, presses[..presses.size - 1], done, dial)
  }
}

proof fn stop_is_a_sum(door: Door, presses: [Int], counts: [Integer], done: Int, dial: Int) {
  require follows(presses, counts), 0 <= done <= counts.size, 0 <= dial < door.dials.size
  claim stop_after(door, counts, done, dial)
    == (door.dials[dial].start + turned_by_first(door, presses, done, dial)).floor_mod(
      door.dials[dial].size
    )

  if done > 0 {
    stop_is_a_sum(door, presses, counts, done - 1, dial)
    one_more_button(door, presses, done - 1, dial)
    numbers.reduce_before_adding(
      door.dials[dial].start + turned_by_first(door, presses, done - 1, dial),
      counts[done - 1].value() * door.turn(done - 1, dial),
      door.dials[dial].size,
    )
  }
}

proof fn replay_by_counts(door: Door, presses: [Int], counts: [Integer]) {
  require follows(presses, counts), counts.size == door.buttons.size
  claim every dial in 0..door.dials.size {
    door.replay(presses, dial) == stop_after(door, counts, counts.size, dial)
  } by {
    replay_is_a_sum(door, presses, dial)
    stop_is_a_sum(door, presses, counts, counts.size, dial)
    prove turned_by_first(door, presses, counts.size, dial) == door.turned(presses, dial)
  }
}
