// A door, and what pressing its buttons does.
part proofs/door, proofs/finishing, proofs/tally, proofs/ways

import big { Integer }
import ./numbers { lcm, modulo, whole }

// A dial has the positions 0 to size - 1, and goes round from the last to the first.
pub data Dial { name: Text, size: Int, start: Int, goal: Int }
  where 0 <= start < size, 0 <= goal < size

// A press turns each dial by its entry in `turns`, and backward if that's negative.
pub data Button { name: Text, turns: List<Int> }

pub data Door { dials: List<Dial>, buttons: List<Button> }
  where every button in buttons { button.turns.size == dials.size }

// Where each dial points.
pub type Position = List<Int>

// How many times each button is pressed.
pub type Counts = List<Integer>

pub fn Door.start(self) -> Position {
  claim result.size == @dials.size and every at, dial in @dials { result[at] == dial.start }

  @dials.map(dial => dial.start)
}

pub fn Door.goal(self) -> Position {
  claim result.size == @dials.size and every at, dial in @dials { result[at] == dial.goal }

  @dials.map(dial => dial.goal)
}

// The same door, with only the starts changed.
pub fn Door.starting_at(self, start: [Int]) -> Door {
  require start.size == @dials.size
  claim @is_restarted_as(result) and result.start() == start

  Door { ..self, dials: List.filled_by(@dials.size, at => Dial { ..@dials[at], start: start[at] }) }
}

// A studio door is small enough for every set of its dials to be tried.
pub fn Door.is_studio(self) -> Bool {
  @dials.size <= 12 and @buttons.size <= 16 and @dials.all(dial => dial.size <= 60)
}

// For each button, the fewest presses of it alone that bring every dial back to where it was.
pub fn Door.cycles(self) -> List<Integer> {
  @buttons.map(button => {
    var cycle = whole(1)
    for index, dial in @dials {
      turn = button.turns[index].floor_mod(dial.size)
      if turn != 0 { cycle = lcm(cycle, whole(dial.size / turn.gcd(dial.size))) }
    }

    cycle
  })
}

// The claims about a door are stated with the spec functions below. In them, `presses` is what a
// player does: the indexes of the buttons, in the order that they're pressed.

// Any presses at all. Claims say `every play: Play`, because `every presses: [Int]` would stop at
// the 2^56 items that a list in memory can have, and a solution can be far longer than that.
pub spec data Play { presses: List<Int> }

pub spec fn Door.turn(self, button: Int, dial: Int) -> Int {
  is_wire = 0 <= button < @buttons.size and 0 <= dial < @dials.size
  if is_wire { @buttons[button].turns[dial] } else { 0 }
}

// Where a dial points after these presses from the start, taken one at a time.
pub spec fn Door.replay(self, presses: [Int], dial: Int) -> Int {
  if not (0 <= dial < @dials.size) { return 0 }
  last = presses.last() else return @dials[dial].start
  (@replay(presses[..presses.size - 1], dial) + @turn(last, dial)).floor_mod(@dials[dial].size)
}

pub spec fn Door.position_after(self, presses: [Int]) -> [Int] {
  range_list(0, @dials.size).map(dial => @replay(presses, dial))
}

pub spec fn Door.can_reach(self, position: [Int]) -> Bool {
  any play: Play { @position_after(play.presses) == position }
}

// How often each button is pressed.
pub spec fn Door.tally(self, presses: [Int]) -> [Int] {
  claim result.size == @buttons.size
  claim every button in 0..@buttons.size { result[button] == presses.count_of(button) }

  range_list(0, @buttons.size).map(button => presses.count_of(button))
}

pub spec fn Door.is_opened_by(self, presses: [Int]) -> Bool {
  every dial in 0..@dials.size { @replay(presses, dial) == @dials[dial].goal }
}

pub spec fn Door.can_be_opened(self) -> Bool {
  any play: Play { @is_opened_by(play.presses) }
}

// Whether the door has this button, and its name isn't among those of the kept buttons.
pub spec fn Door.may_rewire(self, button: Int, kept: [Text]) -> Bool {
  0 <= button < @buttons.size and not kept.has(@buttons[button].name)
}

pub spec fn Door.is_all_kept(self, kept: [Text]) -> Bool {
  every button in @buttons { kept.has(button.name) }
}

// Whether `rewired` is this door, but for how far one button turns the dials.
pub spec fn Door.is_rewired_as(self, rewired: Door, button: Int) -> Bool {
  rewired.dials == @dials
    and rewired.buttons.size == @buttons.size
    and every other in 0..@buttons.size {
      other == button or rewired.buttons[other].turns == @buttons[other].turns
    }
}

// Whether `restarted` is this door, but for where its dials start.
pub spec fn Door.is_restarted_as(self, restarted: Door) -> Bool {
  restarted.buttons == @buttons
    and restarted.dials.size == @dials.size
    and every at, dial in restarted.dials {
      dial.name == @dials[at].name and dial.size == @dials[at].size and dial.goal == @dials[at].goal
    }
}

pub spec fn Door.has_buttons(self, presses: [Int]) -> Bool {
  every button in presses { 0 <= button < @buttons.size }
}

pub spec fn Door.needs_at_least(self, length: Int) -> Bool {
  every play: Play {
    if @has_buttons(play.presses) and @is_opened_by(play.presses) { play.presses.size >= length }
  }
}

// Whether these are all presses of one button, and they open the door.
pub spec fn Door.is_opened_with(self, button: Int, presses: [Int]) -> Bool {
  0 <= button < @buttons.size
    and (every pressed in presses { pressed == button })
    and @is_opened_by(presses)
}

// Whether no way that presses just one button has fewer presses than this.
pub spec fn Door.one_button_needs(self, length: Int) -> Bool {
  every play: Play {
    every button in 0..@buttons.size {
      if @is_opened_with(button, play.presses) { play.presses.size >= length }
    }
  }
}

// Whether the presses are those that `counts` asks for, in any order.
pub spec fn follows(presses: [Int], counts: [Integer]) -> Bool {
  every button in 0..counts.size { presses.count_of(button) == counts[button].value() }
}

// How far the presses turn a dial in all.
pub spec fn Door.turned(self, presses: [Int], dial: Int) -> Int {
  presses.sum(button => @turn(button, dial))
}

fn Dial.advance(self, from: Int, turn: Int, count: Int) -> Int {
  claim result == (from + count * turn).floor_mod(@size)

  Int((i128(count) * turn + from).floor_mod(@size))
}

// Returns where the dials point after `count` presses of one button.
pub fn Door.press(self, from: [Int], button: Size, count: Integer) -> Position {
  require from.size == @dials.size, button < @buttons.size
  claim result.size == @dials.size
  claim every dial in 0..@dials.size {
    result[dial] == (from[dial] + count.value() * @turn(button, dial)).floor_mod(@dials[dial].size)
  }

  turns = @buttons[button].turns
  small = count.to_int() else return advance_by_huge_count(@dials, from, turns, count)
  List.filled_by(@dials.size, at => @dials[at].advance(from[at], turns[at], small))
}

// A dial only needs the count's remainder by its size. The search spends much of its time here, so
// one long division, by the product of several dials' sizes, serves them all.
fn advance_by_huge_count(dials: [Dial], from: [Int], turns: [Int], count: Integer) -> Position {
  require from.size == dials.size, turns.size == dials.size
  claim result.size == dials.size and every at, dial in dials {
    result[at] == (from[at] + count.value() * turns[at]).floor_mod(dial.size)
  }

  var position = Position(), divisor = 1, rest = 0
  for at, dial in dials {
    invariant divisor > 0 and rest == count.value().floor_mod(divisor)
    invariant position.size == at and every done in 0..at {
      position[done] == (from[done] + count.value() * turns[done]).floor_mod(dials[done].size)
    }

    if divisor % dial.size != 0 {
      divisor = product_of_first(dials[at..])
      rest = modulo(count, whole(divisor)).to_int() else panic("it's below the divisor")
    }

    proof numbers.reduce_before_multiplying(from[at], count.value(), turns[at], divisor, dial.size)
    position.push(dial.advance(from[at], turns[at], rest))
  }

  position
}

// The product of the sizes of as many of the first dials as fit in an Int.
fn product_of_first(dials: [Dial]) -> Int {
  require dials.size > 0
  claim result > 0 and result.floor_mod(dials[0].size) == 0

  var product = dials[0].size
  for dial in dials[1..] { product = product.checked_mul(dial.size) else break }
  product
}

// Returns where the dials were, if one press of this button left them at `to`.
pub fn Door.before_press(self, to: [Int], button: Size) -> Position {
  require to.size == @dials.size, button < @buttons.size
  claim result.size == @dials.size
  claim every dial in 0..@dials.size {
    result[dial] == (to[dial] - @turn(button, dial)).floor_mod(@dials[dial].size)
  }

  turns = @buttons[button].turns
  List.filled_by(@dials.size, at => {
    size = @dials[at].size
    (to[at] - turns[at].floor_mod(size)).floor_mod(size)
  })
}

// Returns true if a player can make these presses, and they take the dials from the start to `end`.
pub fn Door.leads_to(self, counts: [Integer], end: [Int]) -> Bool {
  claim if result { counts.size == @buttons.size and end.size == @dials.size }
  claim if result {
    every count in counts { count.value() >= 0 }
  }

  claim every play: Play {
    if result and follows(play.presses, counts) {
      every dial in 0..@dials.size { @replay(play.presses, dial) == end[dial] }
    }
  } by {
    replay_by_counts(self, play.presses, counts)
  }

  if counts.size != @buttons.size or counts.any(count => count.negative) { return false }

  var position = @start()
  for button, count in counts {
    invariant every dial in 0..@dials.size {
      position[dial] == stop_after(self, counts, button, dial)
    }

    if not count.is_zero() { position = @press(position, button, count) }
  }

  position == end
}
