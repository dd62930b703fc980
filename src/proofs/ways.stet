// What it means for a start to take N presses, and how that changes with each press.
part of door

// Whether these presses of the door's buttons would open it, if it began at `start`.
pub spec fn Door.is_way(self, start: [Int], presses: [Int]) -> Bool {
  @has_buttons(presses) and finishes(self, start, presses)
}

pub spec fn Door.opens_from(self, start: [Int]) -> Bool {
  any play: Play { @is_way(start, play.presses) }
}

pub spec fn Door.opens_in(self, start: [Int], length: Int) -> Bool {
  any play: Play { @is_way(start, play.presses) and play.presses.size == length }
}

pub spec fn Door.needs_from(self, start: [Int], length: Int) -> Bool {
  every play: Play {
    if @is_way(start, play.presses) { play.presses.size >= length }
  }
}

// The start opens the door in this many presses, and in no fewer.
pub spec fn Door.takes(self, start: [Int], length: Int) -> Bool {
  @opens_in(start, length) and @needs_from(start, length)
}

// Whether each dial is at one of its own positions.
pub spec fn Door.is_position(self, position: [Int]) -> Bool {
  position.size == @dials.size and every at, dial in @dials { 0 <= position[at] < dial.size }
}

// From the door's own start, finishing is just what replaying the presses one at a time shows.
pub proof fn finishing_is_opening(door: Door, presses: [Int]) {
  claim finishes(door, door.start(), presses) == door.is_opened_by(presses)

  prove every at, dial in door.dials {
    door.replay(presses, at) == (dial.start + door.turned(presses, at)).floor_mod(dial.size)
  } by {
    replay_is_a_sum(door, presses, at)
  }
}

pub proof fn moving_back(door: Door, position: [Int], button: Int, count: Int) {
  require door.is_position(position)
  claim moved(door, moved(door, position, button, count), button, -count) == position
}

// A way from where some presses lead is a way from where they began, with those presses added.
pub proof fn way_from_before(door: Door, start: [Int], button: Int, count: Int, presses: [Int]) {
  require door.is_position(start), 0 <= button < door.buttons.size, count >= 0
  require door.is_way(moved(door, start, button, count), presses)
  claim door.opens_in(start, presses.size + count)

  longer = Play { presses: presses + repeated(button, count) }
  prove every at, dial in door.dials {
    (start[at] + door.turned(longer.presses, at)).floor_mod(dial.size) == dial.goal
  } by {
    repeated_turns(door, button, count, at)
    prove door.turned(longer.presses, at)
      == door.turned(presses, at) + count * door.turn(button, at)
  }

  repeated_turns(door, button, count, 0)
  prove door.is_way(start, longer.presses)
}

proof fn repeated_turns(door: Door, button: Int, times: Int, dial: Int) {
  require times >= 0
  claim repeated(button, times).size == times
  claim every pressed in repeated(button, times) { pressed == button }
  claim door.turned(repeated(button, times), dial) == times * door.turn(button, dial)

  if times > 0 { repeated_turns(door, button, times - 1, dial) }
}

// Each press saves at most one.
pub proof fn pressing_saves_little(door: Door, start: [Int], length: Int, button: Int, count: Int) {
  require door.is_position(start), 0 <= button < door.buttons.size, count >= 0
  require door.needs_from(start, length)
  claim door.needs_from(moved(door, start, button, count), length - count)

  prove every play: Play {
    if door.is_way(moved(door, start, button, count), play.presses) {
      play.presses.size >= length - count
    }
  } by {
    way_from_before(door, start, button, count, play.presses)
  }
}

// What's known about a start is true of the door that's given that start, and the other way round.
pub proof fn restarting(door: Door, restarted: Door, length: Int) {
  require door.is_restarted_as(restarted)
  claim restarted.needs_at_least(length) == door.needs_from(restarted.start(), length)

  prove every play: Play {
    finishes(door, restarted.start(), play.presses) == restarted.is_opened_by(play.presses)
  } by {
    finishing_is_opening(restarted, play.presses)
    prove every dial in 0..door.dials.size {
      restarted.turned(play.presses, dial) == door.turned(play.presses, dial)
    }
  }
}

// Presses that open the door still do when those of buttons that it doesn't have are left out.
pub proof fn own_start_has_a_way(door: Door, presses: [Int]) {
  require door.is_opened_by(presses)
  claim door.opens_from(door.start())

  finishing_is_opening(door, presses)
  real_presses_finish(door, door.start(), presses)
}

// A press of a button that the door doesn't have turns nothing.
proof fn real_presses_turn_as_far(door: Door, presses: [Int], dial: Int) {
  claim door.turned(presses.filter(button => 0 <= button < door.buttons.size), dial)
    == door.turned(presses, dial)
}

pub proof fn real_presses_finish(door: Door, start: [Int], presses: [Int]) {
  require finishes(door, start, presses)
  claim door.opens_from(start)

  real = Play { presses: presses.filter(button => 0 <= button < door.buttons.size) }
  prove every at in 0..door.dials.size {
    door.turned(real.presses, at) == door.turned(presses, at)
  } by {
    real_presses_turn_as_far(door, presses, at)
  }

  prove door.is_way(start, real.presses)
}
