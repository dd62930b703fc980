// A change to the wires of one button.
import ./door { Button, Door }
import ./one_wire { Change }

// The button is to turn each dial by `steps` more.
pub data Rewiring { button: Size, steps: List<Int> }

pub fn Rewiring.of(change: Change, door: Door) -> Rewiring {
  claim result.is_just(change) and result.wire_count() <= 1

  steps = List.filled_by(door.dials.size, at => if at == change.dial { change.step } else { 0 })
  Rewiring { button: change.button, steps }
}

pub spec fn Rewiring.is_just(self, change: Change) -> Bool {
  @button == change.button and every dial, step in @steps {
    step == if dial == change.dial { change.step } else { 0 }
  }
}

pub fn Rewiring.wire_count(self) -> Size { @steps.count(step => step != 0) }

// A wire that's added or removed counts as changed, since no wire is the same as a turn of 0.
pub spec fn wires_changed(door: Door, rewired: Door, button: Int) -> Int {
  range_list(0, door.dials.size)
    .count(dial => rewired.turn(button, dial) != door.turn(button, dial))
}

// Whether each step is less than a lap of its dial. A whole lap could leave a wire as it was.
pub spec fn Rewiring.has_no_laps(self, door: Door) -> Bool {
  @steps.size == door.dials.size
    and every at, dial in door.dials { -dial.size < @steps[at] < dial.size }
}

pub fn Rewiring.applied_to(self, door: Door) -> Door {
  require @steps.size == door.dials.size
  claim result.dials == door.dials and result.buttons.size == door.buttons.size
  claim every other in 0..door.buttons.size {
    other == @button or result.buttons[other] == door.buttons[other]
  }

  claim every change: Change {
    if @is_just(change) { change.makes(door, result) }
  }

  claim wires_changed(door, result, @button) <= @wire_count()
  claim if @has_no_laps(door) { wires_changed(door, result, @button) == @wire_count() }

  button = door.buttons[@button]
  turns = List.filled_by(door.dials.size, dial => {
    turn = button.turns[dial]
    if @steps[dial] == 0 { turn } else { Int((i128(turn) + @steps[dial]) % door.dials[dial].size) }
  })

  var buttons = door.buttons
  buttons[@button] = Button { name: button.name, turns }
  Door { dials: door.dials, buttons }
}
