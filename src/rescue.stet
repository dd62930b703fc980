// Chooses a small change to the wiring of an impossible door, and solves the rewired door.
import ./diagonal { Diagonal }
import ./door { Door }
import ./echelon
import ./few_wires { rescues_need }
import ./numbers { centered, whole }
import ./one_wire { Change }
import ./rewiring { Rewiring, wires_changed }
import ./verdict { Solution }

// When several wires have to change, each button that's tried costs an elimination.
const most_buttons_tried = 32

// `door` is the door after the rewiring, and `solution` opens it.
pub data Rescue { rewiring: Rewiring, merit: Merit, door: Door, solution: Solution }

// How a rescue compares with the others. This alone decides what the report says of it.
pub type Merit =
  | fewest_steps  // One wire changes, and no change of fewer steps to any one wire would do.
  | fewest_wires  // One wire isn't enough, and no change to fewer wires of any button would do.
  | outdone       // It would be one of those, but a kept button needs fewer steps or wires.
  | best_effort   // A larger door wasn't searched for the fewest wires, but only 1 or 2 change.
  | many_wires    // A larger door wasn't searched for the fewest wires, and 3 or more change.

// The door has to be impossible, and to have a button that isn't named in `kept`.
pub fn Rescue.of(door: Door, diagonal: Diagonal, kept: [Text], search_limit: Int) -> Rescue {
  claim result.rescues(door, kept)

  (rewiring, merit) = propose(door, diagonal, kept)
  rewired = rewiring.applied_to(door)
  :opens(solution) = verdict.decide(rewired, Diagonal.of(rewired), search_limit) else {
    panic("the rewired door is still impossible")
  }

  Rescue { rewiring, merit, door: rewired, solution }
}

// The rewired door opens, and differs from this one in just the named button, which isn't kept.
pub spec fn Rescue.rescues(self, door: Door, kept: [Text]) -> Bool {
  @solution.is_fit_to_report(@door)
    and @door.can_be_opened()
    and @door.dials == door.dials
    and @door.buttons.size == door.buttons.size
    and (every other in 0..door.buttons.size {
      other == @rewiring.button or @door.buttons[other] == door.buttons[other]
    })
    and door.may_rewire(@rewiring.button, kept)
    and @leaves_alone(door, kept)
    and @is_small_for(door, kept)
    and @has_its_merit(door, kept)
}

// No button that's kept is any different on the rewired door.
spec fn Rescue.leaves_alone(self, door: Door, kept: [Text]) -> Bool {
  every at, button in door.buttons {
    if kept.has(button.name) { @door.buttons.get(at) == button }
  }
}

// One wire changes if that's enough. If it isn't, a studio door gets as few as possible.
spec fn Rescue.is_small_for(self, door: Door, kept: [Text]) -> Bool {
  @is_first_for(door, kept)
    or (one_wire.is_not_enough(door, kept)
      and (if door.is_studio() { @has_fewest_wires_for(door, kept) }))
}

spec fn Rescue.has_its_merit(self, door: Door, kept: [Text]) -> Bool {
  wires = wires_changed(door, @door, @rewiring.button)
  match @merit {
    :fewest_steps => wires <= 1 and @is_first_for(door, kept) and @is_smallest_for(door)
    :fewest_wires => {
      door.is_studio() and one_wire.is_not_enough(door, kept) and @has_fewest_wires_for(door, [])
    }
    :outdone => not kept.is_empty() and (wires <= 1 or door.is_studio())
    :best_effort => not door.is_studio() and one_wire.is_not_enough(door, kept) and wires < 3
    :many_wires => not door.is_studio() and one_wire.is_not_enough(door, kept) and wires >= 3
  }
}

// Whether one wire has been changed, and no smaller change to any wire would do, even a kept one.
pub spec fn Rescue.is_smallest_for(self, door: Door) -> Bool {
  any change: Change { change.makes(door, @door) and change.is_smallest(door) }
}

// Whether one wire has been changed, and of the buttons that aren't kept, no smaller change would
// do. Nor would one of the same size that comes first in a tie.
pub spec fn Rescue.is_first_for(self, door: Door, kept: [Text]) -> Bool {
  any change: Change { change.makes(door, @door) and change.is_first(door, kept) }
}

// Whether no change to fewer wires of any one button would do, but for those in `kept`.
pub spec fn Rescue.has_fewest_wires_for(self, door: Door, kept: [Text]) -> Bool {
  rescues_need(door, kept, wires_changed(door, @door, @rewiring.button))
}

// Whether a kept button would do better takes a second search, which is skipped if none is kept.
fn propose(door: Door, diagonal: Diagonal, kept: [Text]) -> (Rewiring, Merit) {
  if one_wire.first_change(door, diagonal, kept) is some(change) {
    is_outdone = not kept.is_empty() and change.is_outdone(door, diagonal)
    return (Rewiring.of(change, door), if is_outdone { :outdone } else { :fewest_steps })
  }

  quick = in_one_press(door, kept)
  if not door.is_studio() {
    return (quick, if quick.wire_count() < 3 { :best_effort } else { :many_wires })
  }

  fewest = few_wires.fewer_than(door, kept, quick.wire_count()) else quick
  is_outdone =
    not kept.is_empty() and few_wires.fewer_than(door, [], fewest.wire_count()) is not none
  (fewest, if is_outdone { :outdone } else { :fewest_wires })
}

// Of the first buttons that aren't kept, rewires the one that needs least to finish the door.
fn in_one_press(door: Door, kept: [Text]) -> Rewiring {
  claim door.may_rewire(result.button, kept) and result.has_no_laps(door)

  free = List
    .filled_by(door.buttons.size, button => button)
    .filter(button => not kept.has(door.buttons[button].name))
  choices = free.first_items(most_buttons_tried).map(button => finish_with(door, button))
  choices.min_by(choice => (choice.wire_count(), choice.steps.map(step => step.abs()).max() else 0))
    else panic("every button is kept")
}

// Rewires a button so that one press of it does whatever the other buttons can't. That always
// works.
fn finish_with(door: Door, button: Size) -> Rewiring {
  claim result.button == button and result.has_no_laps(door)

  sizes = door.dials.map(dial => whole(dial.size))
  var others = door.buttons.map(each => each.turns.map(turn => whole(turn)))
  own = others.remove(button)

  var left =
    List.filled_by(sizes.size, at => whole(door.dials[at].goal - door.dials[at].start).sub(own[at]))
  echelon.reduce(edit left, echelon.pivots(others, sizes, sizes.size), 0, sizes, :half_even)
  steps = List.filled_by(
    sizes.size,
    at => centered(left[at], sizes[at]).to_int() else panic("it's below the size"),
  )
  Rewiring { button, steps }
}
