// Proposes a small change to the wiring of an impossible door.
import ./diagonal { Diagonal }
import ./door { Button, Door }
import ./echelon
import ./few_wires { rescues_need, wires_changed }
import ./numbers { centered, whole }
import ./one_wire { Change }

// When several wires have to change, each button that's tried costs an elimination.
const most_buttons_tried = 32

// One button is to turn each dial by `steps` more.
pub data Rewiring {
  button: Size,
  steps: List<Int>,
  merit: Merit,

  // Whether a kept button would do with fewer of the steps or wires that `merit` speaks of.
  is_outdone: Bool = false,
}

// How a rewiring compares with the others of the buttons that aren't kept.
pub type Merit =
  | fewest_steps  // One wire changes, and no change of fewer steps to one wire would do.
  | fewest_wires  // One wire isn't enough, and no change to fewer wires of one button would do.
  | best_effort

pub fn Rewiring.wire_count(self) -> Size { @steps.count(step => step != 0) }

// Whether this rewiring is just that change.
spec fn Rewiring.is_just(self, change: Change) -> Bool {
  @button == change.button and every dial, step in @steps {
    step == if dial == change.dial { change.step } else { 0 }
  }
}

// The door has to be impossible, and to have a button that isn't named in `kept`.
pub fn propose(door: Door, diagonal: Diagonal, kept: [Text]) -> Rewiring {
  claim door.may_rewire(result.button, kept)
  claim if result.merit is :fewest_steps {
    any change: Change {
      result.is_just(change)
        and change.is_first(door, kept)
        and (result.is_outdone or change.is_smallest(door))
    }
  }

  claim if result.merit is :fewest_steps { result.wire_count() <= 1 }
  claim if result.merit is not :fewest_steps { one_wire.is_not_enough(door, kept) }
  claim if result.merit is :fewest_wires { rescues_need(door, kept, result.wire_count()) }
  claim if result.merit is :fewest_wires and not result.is_outdone {
    rescues_need(door, [], result.wire_count())
  }

  claim if door.is_studio() { result.merit is not :best_effort }
  claim if kept.is_empty() { not result.is_outdone }

  change = one_wire.first_change(door, diagonal, kept) else {
    return if door.is_studio() { fewest_wires(door, kept) } else { several_wires(door, kept) }
  }

  steps = List.filled_by(door.dials.size, at => if at == change.dial { change.step } else { 0 })
  is_outdone = not kept.is_empty() and change.is_outdone(door, diagonal)
  Rewiring { button: change.button, steps, merit: :fewest_steps, is_outdone }
}

pub fn Rewiring.applied_to(self, door: Door) -> Door {
  require @steps.size == door.dials.size
  claim result.dials == door.dials and result.buttons.size == door.buttons.size
  claim every other in 0..door.buttons.size {
    other == @button or result.buttons[other] == door.buttons[other]
  }

  claim every change: Change {
    if @is_just(change) { change.makes(door, result) }
  }

  claim wires_changed(door, result, @button) <= @wire_count()

  button = door.buttons[@button]
  turns = List.filled_by(door.dials.size, dial => {
    turn = button.turns[dial]
    if @steps[dial] == 0 { turn } else { Int((i128(turn) + @steps[dial]) % door.dials[dial].size) }
  })

  var buttons = door.buttons
  buttons[@button] = Button { name: button.name, turns }
  Door { dials: door.dials, buttons }
}

// Keeps the rewiring that any door would get, unless one with fewer wires would do.
fn fewest_wires(door: Door, kept: [Text]) -> Rewiring {
  claim door.may_rewire(result.button, kept)
  claim result.merit is :fewest_wires and rescues_need(door, kept, result.wire_count())
  claim if result.is_outdone {
    not kept.is_empty()
  } else {
    rescues_need(door, [], result.wire_count())
  }

  var best = several_wires(door, kept)
  if few_wires.first_change(door, kept, best.wire_count()) is some(fewer) {
    best = Rewiring { ..best, button: fewer.button, steps: fewer.steps }
  }

  is_outdone =
    not kept.is_empty() and few_wires.first_change(door, [], best.wire_count()) is not none
  Rewiring { ..best, merit: :fewest_wires, is_outdone }
}

fn several_wires(door: Door, kept: [Text]) -> Rewiring {
  claim result.merit is :best_effort
    and not result.is_outdone
    and door.may_rewire(result.button, kept)

  free = List
    .filled_by(door.buttons.size, button => button)
    .filter(button => not kept.has(door.buttons[button].name))
  choices = free.first_items(most_buttons_tried).map(button => finish_with(door, button))
  choices.min_by(choice => (choice.wire_count(), choice.steps.map(step => step.abs()).max() else 0))
    else panic("every button is kept")
}

// Rewires a button so that one press of it does whatever the other buttons can't. That always
// works.
fn finish_with(door: Door, button: Size) -> Rewiring {
  claim result.merit is :best_effort and not result.is_outdone and result.button == button

  sizes = door.dials.map(dial => whole(dial.size))
  var others = door.buttons.map(each => each.turns.map(turn => whole(turn)))
  own = others.remove(button)

  var left =
    List.filled_by(sizes.size, at => whole(door.dials[at].goal - door.dials[at].start).sub(own[at]))
  echelon.reduce(edit left, echelon.pivots(others, sizes, sizes.size), 0, sizes, :half_even)
  steps = List.filled_by(
    sizes.size,
    at => centered(left[at], sizes[at]).to_int() else panic("it's below the size"),
  )
  Rewiring { button, steps, merit: :best_effort }
}
