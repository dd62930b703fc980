// Proposes a small change to the wiring of an impossible door.
import ./diagonal { Diagonal }
import ./door { Button, Door }
import ./echelon
import ./numbers { centered, whole }
import ./one_wire { Change }

// When several wires have to change, each button that's tried costs an elimination.
const most_buttons_tried = 32

// One button is to turn each dial by `steps` more. If `is_smallest`, that's a change to one wire,
// and no change of fewer steps to one wire would do.
pub data Rewiring { button: Size, steps: List<Int>, is_smallest: Bool }

// Whether this rewiring is just that change.
spec fn Rewiring.is_just(self, change: Change) -> Bool {
  @button == change.button and every dial, step in @steps {
    step == if dial == change.dial { change.step } else { 0 }
  }
}

// The door has to be impossible, and to have a button.
pub fn propose(door: Door, diagonal: Diagonal) -> Rewiring {
  claim if result.is_smallest {
    any change: Change { result.is_just(change) and change.is_first(door) }
  }

  claim if not result.is_smallest { one_wire.is_not_enough(door) }

  change = one_wire.first_change(door, diagonal) else return several_wires(door)
  steps = List.filled_by(door.dials.size, at => if at == change.dial { change.step } else { 0 })
  Rewiring { button: change.button, steps, is_smallest: true }
}

pub fn Rewiring.applied_to(self, door: Door) -> Door {
  claim result.dials == door.dials and result.buttons.size == door.buttons.size
  claim every other in 0..door.buttons.size {
    other == @button or result.buttons[other] == door.buttons[other]
  }

  claim every change: Change {
    if @is_just(change) { change.makes(door, result) }
  }

  button = door.buttons[@button]
  turns = List.filled_by(door.dials.size, dial => {
    turn = button.turns[dial]
    if @steps[dial] == 0 { turn } else { Int((i128(turn) + @steps[dial]) % door.dials[dial].size) }
  })

  var buttons = door.buttons
  buttons[@button] = Button { name: button.name, turns }
  Door { dials: door.dials, buttons }
}

fn several_wires(door: Door) -> Rewiring {
  claim not result.is_smallest

  choices =
    List.filled_by(min(door.buttons.size, most_buttons_tried), button => finish_with(door, button))
  choices.min_by(
    choice => (
      choice.steps.count(step => step != 0),
      choice.steps.map(step => step.abs()).max() else 0,
    )
  ) else panic("a door has a button")
}

// Rewires a button so that one press of it does whatever the other buttons can't. That always
// works.
fn finish_with(door: Door, button: Size) -> Rewiring {
  claim not result.is_smallest

  sizes = door.dials.map(dial => whole(dial.size))
  var others = door.buttons.map(each => each.turns.map(turn => whole(turn)))
  own = others.remove(button)

  var left =
    List.filled_by(sizes.size, at => whole(door.dials[at].goal - door.dials[at].start).sub(own[at]))
  echelon.reduce(edit left, echelon.pivots(others, sizes, sizes.size), 0, sizes, :half_even)
  steps = List.filled_by(
    sizes.size,
    at => centered(left[at], sizes[at]).to_int() else panic("it's below the size"),
  )
  Rewiring { button, steps, is_smallest: false }
}
