// Finds the fewest wires of one button that have to change for a door to open.
import ./door { Door }

// A wire that's added or removed counts as changed, since no wire is the same as a turn of 0.
pub spec fn wires_changed(door: Door, rewired: Door, button: Int) -> Int {
  range_list(0, door.dials.size)
    .count(dial => rewired.turn(button, dial) != door.turn(button, dial))
}

// Whether every change to fewer wires of one button leaves the door impossible.
pub spec fn rescues_need(door: Door, wires: Int) -> Bool {
  every rewired: Door {
    every button in 0..door.buttons.size {
      if door.is_rewired_as(rewired, button) and wires_changed(door, rewired, button) < wires {
        not rewired.can_be_opened()
      }
    }
  }
}
