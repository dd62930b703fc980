// Why ruling out every set of one size rules out every change to that many wires or fewer.
part of few_wires

proof fn rescues_need_more(door: Door, kept: [Text], sets: [DialSet], size: Int) {
  require dial_sets.cover_all(sets, door.dials.size, size)
  require every button in 0..door.buttons.size {
    if door.may_rewire(button, kept) {
      every set in sets { are_useless(door, button, set) }
    }
  }

  claim rescues_need(door, kept, size + 1)

  prove every rewired: Door {
    every button in 0..door.buttons.size {
      if door.may_rewire(button, kept)
          and door.is_rewired_as(rewired, button)
          and wires_changed(door, rewired, button) <= size {
        not rewired.can_be_opened()
      }
    }
  } by {
    changed = range_list(0, door.dials.size)
      .map(dial => rewired.turn(button, dial) != door.turn(button, dial))
    set = dial_sets.covering(sets, door.dials.size, size, changed)
    prove are_useless(door, button, set)
    prove changes_only(door, rewired, button, set)
  }
}
