// Chooses a small change to the wiring of an impossible door, and solves the rewired door.
import ./diagonal { Diagonal }
import ./door { Button, Door }
import ./echelon
import ./few_wires { rescues_need, wires_changed }
import ./numbers { centered, whole }
import ./one_wire { Change }
import ./verdict { Solution }

// When several wires have to change, each button that's tried costs an elimination.
const most_buttons_tried = 32

// One button is to turn each dial by `steps` more.
pub data Rewiring {
  button: Size,
  steps: List<Int>,
  merit: Merit,

  // Whether a kept button would do with fewer of the steps or wires that `merit` speaks of.
  is_outdone: Bool = false,
}

// How a rewiring compares with the others of the buttons that aren't kept.
pub type Merit =
  | fewest_steps  // One wire changes, and no change of fewer steps to one wire would do.
  | fewest_wires  // One wire isn't enough, and no change to fewer wires of one button would do.
  | best_effort

pub fn Rewiring.wire_count(self) -> Size { @steps.count(step => step != 0) }

// Whether this rewiring is just that change.
spec fn Rewiring.is_just(self, change: Change) -> Bool {
  @button == change.button and every dial, step in @steps {
    step == if dial == change.dial { change.step } else { 0 }
  }
}

// The door has to be impossible, and to have a button that isn't named in `kept`.
pub fn propose(door: Door, diagonal: Diagonal, kept: [Text]) -> Rewiring {
  claim door.may_rewire(result.button, kept)
  claim if result.merit is :fewest_steps {
    any change: Change {
      result.is_just(change)
        and change.is_first(door, kept)
        and (result.is_outdone or change.is_smallest(door))
    }
  }

  claim if result.merit is :fewest_steps { result.wire_count() <= 1 }
  claim if result.merit is not :fewest_steps { one_wire.is_not_enough(door, kept) }
  claim if result.merit is :fewest_wires { rescues_need(door, kept, result.wire_count()) }
  claim if result.merit is :fewest_wires and not result.is_outdone {
    rescues_need(door, [], result.wire_count())
  }

  claim if door.is_studio() { result.merit is not :best_effort }
  claim if kept.is_empty() { not result.is_outdone }

  change = one_wire.first_change(door, diagonal, kept) else {
    return if door.is_studio() { fewest_wires(door, kept) } else { several_wires(door, kept) }
  }

  steps = List.filled_by(door.dials.size, at => if at == change.dial { change.step } else { 0 })
  is_outdone = not kept.is_empty() and change.is_outdone(door, diagonal)
  Rewiring { button: change.button, steps, merit: :fewest_steps, is_outdone }
}

pub fn Rewiring.applied_to(self, door: Door) -> Door {
  require @steps.size == door.dials.size
  claim result.dials == door.dials and result.buttons.size == door.buttons.size
  claim every other in 0..door.buttons.size {
    other == @button or result.buttons[other] == door.buttons[other]
  }

  claim every change: Change {
    if @is_just(change) { change.makes(door, result) }
  }

  claim wires_changed(door, result, @button) <= @wire_count()

  button = door.buttons[@button]
  turns = List.filled_by(door.dials.size, dial => {
    turn = button.turns[dial]
    if @steps[dial] == 0 { turn } else { Int((i128(turn) + @steps[dial]) % door.dials[dial].size) }
  })

  var buttons = door.buttons
  buttons[@button] = Button { name: button.name, turns }
  Door { dials: door.dials, buttons }
}

// Keeps the rewiring that any door would get, unless one with fewer wires would do.
fn fewest_wires(door: Door, kept: [Text]) -> Rewiring {
  claim door.may_rewire(result.button, kept)
  claim result.merit is :fewest_wires and rescues_need(door, kept, result.wire_count())
  claim if result.is_outdone {
    not kept.is_empty()
  } else {
    rescues_need(door, [], result.wire_count())
  }

  var best = several_wires(door, kept)
  if few_wires.first_change(door, kept, best.wire_count()) is some(fewer) {
    best = Rewiring { ..best, button: fewer.button, steps: fewer.steps }
  }

  is_outdone =
    not kept.is_empty() and few_wires.first_change(door, [], best.wire_count()) is not none
  Rewiring { ..best, merit: :fewest_wires, is_outdone }
}

fn several_wires(door: Door, kept: [Text]) -> Rewiring {
  claim result.merit is :best_effort
    and not result.is_outdone
    and door.may_rewire(result.button, kept)

  free = List
    .filled_by(door.buttons.size, button => button)
    .filter(button => not kept.has(door.buttons[button].name))
  choices = free.first_items(most_buttons_tried).map(button => finish_with(door, button))
  choices.min_by(choice => (choice.wire_count(), choice.steps.map(step => step.abs()).max() else 0))
    else panic("every button is kept")
}

// Rewires a button so that one press of it does whatever the other buttons can't. That always
// works.
fn finish_with(door: Door, button: Size) -> Rewiring {
  claim result.merit is :best_effort and not result.is_outdone and result.button == button

  sizes = door.dials.map(dial => whole(dial.size))
  var others = door.buttons.map(each => each.turns.map(turn => whole(turn)))
  own = others.remove(button)

  var left =
    List.filled_by(sizes.size, at => whole(door.dials[at].goal - door.dials[at].start).sub(own[at]))
  echelon.reduce(edit left, echelon.pivots(others, sizes, sizes.size), 0, sizes, :half_even)
  steps = List.filled_by(
    sizes.size,
    at => centered(left[at], sizes[at]).to_int() else panic("it's below the size"),
  )
  Rewiring { button, steps, merit: :best_effort }
}

// `door` is the door after the rewiring, and `solution` opens it.
pub data Rescue { rewiring: Rewiring, door: Door, solution: Solution }

// How many wires differ from this door's, which has to be the one that was rescued.
pub fn Rescue.wire_count(self, door: Door) -> Size {
  require @rewiring.button < min(door.buttons.size, @door.buttons.size),
    @door.dials.size == door.dials.size
  claim result == wires_changed(door, @door, @rewiring.button)

  var count = 0
  for dial, turn in @door.buttons[@rewiring.button].turns {
    if turn != door.buttons[@rewiring.button].turns[dial] { count += 1 }
  }

  count
}

// Whether one wire has been changed, and no smaller change to any wire would do, even a kept one.
pub spec fn Rescue.is_smallest_for(self, door: Door) -> Bool {
  any change: Change { change.makes(door, @door) and change.is_smallest(door) }
}

// Whether one wire has been changed, and of the buttons that aren't kept, no smaller change would
// do. Nor would one of the same size that comes first in a tie.
pub spec fn Rescue.is_first_for(self, door: Door, kept: [Text]) -> Bool {
  any change: Change { change.makes(door, @door) and change.is_first(door, kept) }
}

// Whether no change to fewer wires of any one button would do, but for those in `kept`.
pub spec fn Rescue.has_fewest_wires_for(self, door: Door, kept: [Text]) -> Bool {
  rescues_need(door, kept, wires_changed(door, @door, @rewiring.button))
}

spec fn Rescue.has_its_merit(self, door: Door, kept: [Text]) -> Bool {
  is_outdone = @rewiring.is_outdone
  match @rewiring.merit {
    :fewest_steps => {
      wires_changed(door, @door, @rewiring.button) <= 1
        and @is_first_for(door, kept)
        and (is_outdone or @is_smallest_for(door))
    }
    :fewest_wires => {
      one_wire.is_not_enough(door, kept)
        and @has_fewest_wires_for(door, kept)
        and (is_outdone or @has_fewest_wires_for(door, []))
    }
    :best_effort => one_wire.is_not_enough(door, kept) and not door.is_studio()
  }
}

// The rewired door opens, and differs from this one in just the named button, which isn't kept.
pub spec fn Rescue.rescues(self, door: Door, kept: [Text]) -> Bool {
  @solution.opens(@door)
    and @door.dials == door.dials
    and @door.buttons.size == door.buttons.size
    and (every other in 0..door.buttons.size {
      other == @rewiring.button or @door.buttons[other] == door.buttons[other]
    })
    and door.may_rewire(@rewiring.button, kept)
    and @has_its_merit(door, kept)
    and (if kept.is_empty() { not @rewiring.is_outdone })
}

// The door has to be impossible, and to have a button that isn't named in `kept`.
pub fn Rescue.of(door: Door, diagonal: Diagonal, kept: [Text], search_limit: Int) -> Rescue {
  claim result.solution.opens(result.door) and result.solution.is_bounded(result.door)
  claim result.solution.rivals_one_button(result.door)

  // The dials, their starts and their goals stay as they were, and so do all the buttons but one.
  claim result.door.dials == door.dials and result.door.buttons.size == door.buttons.size
  claim every other in 0..door.buttons.size {
    other == result.rewiring.button or result.door.buttons[other] == door.buttons[other]
  }

  // A kept button is never rewired.
  claim every at, button in door.buttons {
    if kept.has(button.name) { result.door.buttons[at] == button }
  }

  claim if result.rewiring.merit is :fewest_steps {
    result.is_first_for(door, kept)
  } else {
    one_wire.is_not_enough(door, kept)
  }

  // If one wire isn't enough for a studio door, it gets as few as possible.
  claim if result.rewiring.merit is :fewest_wires { result.has_fewest_wires_for(door, kept) }
  claim if door.is_studio() { result.rewiring.merit is not :best_effort }

  rewiring = propose(door, diagonal, kept)
  rewired = rewiring.applied_to(door)
  :opens(solution) = verdict.decide(rewired, Diagonal.of(rewired), search_limit) else {
    panic("the rewired door is still impossible")
  }

  Rescue { rewiring, door: rewired, solution }
}
