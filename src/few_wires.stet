// Finds the fewest wires of one button that have to change for a door to open.
part proofs/few_wires

import ./dial_sets { DialSet }
import ./door { Door }
import ./others { Others, are_useless, changes_only }
import ./rewiring { Rewiring, wires_changed }

// Whether every change to fewer wires of one button that isn't kept leaves the door impossible.
pub spec fn rescues_need(door: Door, kept: [Text], wires: Int) -> Bool {
  every rewired: Door {
    every button in 0..door.buttons.size {
      if door.may_rewire(button, kept)
          and door.is_rewired_as(rewired, button)
          and wires_changed(door, rewired, button) < wires {
        not rewired.can_be_opened()
      }
    }
  }
}

// Of the rewirings of fewer than `known` wires that open a studio door, returns one with the
// fewest. Ties go to the earliest button, then the earliest dials, then the fewest steps for each
// in turn.
pub fn fewer_than(door: Door, kept: [Text], known: Size) -> Rewiring? {
  claim if result is some(found) {
    door.may_rewire(found.button, kept) and rescues_need(door, kept, found.wire_count())
  } else {
    rescues_need(door, kept, known)
  }

  by_button = List.filled_by(door.buttons.size, button => Others.than(door, button))

  // A set that would do still would with a wire added, so only the last size is tried in full.
  var best: Wires? = none, size = known
  while size > 0 and first_wires(door, kept, by_button, size - 1) is some(fewer) {
    invariant best is not none or size == known

    best = fewer
    size -= 1
  }

  Wires { button, dials } = try best
  found = Rewiring { button, steps: first_steps(door, by_button[button], dials) }
  if found.wire_count() != size { panic("the steps are for other wires") }
  found
}

type Wires { button: Size, dials: DialSet }

// The first `size` wires of one button that aren't ruled out, passing over the kept buttons.
fn first_wires(door: Door, kept: [Text], by_button: [Others], size: Size) -> Wires? {
  proved require by_button.size == door.buttons.size
  proved require every button, others in by_button { others.button == button }
  claim if result is some(wires) { door.may_rewire(wires.button, kept) }
  claim if result is none { rescues_need(door, kept, size + 1) }

  sets = dial_sets.of_size(door.dials.size, size)
  for button, others in by_button {
    if kept.has(door.buttons[button].name) { continue }
    for dials in sets {
      if not others.rule_out(door, dials) { return Wires { button, dials } }
    }
  }

  proof rescues_need_more(door, kept, sets, size)
  none
}

// Gives each wire in turn the fewest steps, forward on a tie, that leave a way for the later ones.
fn first_steps(door: Door, others: Others, dials: [Bool]) -> List<Int> {
  var rewired = door, later = copy dials, steps = List.filled(door.dials.size, 0)
  for dial, is_in in dials {
    if not is_in { continue }
    later[dial] = false
    size = door.dials[dial].size
    turn = door.buttons[others.button].turns[dial] % size
    loop {
      steps[dial] = if steps[dial] > 0 { -steps[dial] } else { 1 - steps[dial] }  // 1, -1, 2, -2…
      if steps[dial] > size / 2 { panic("no turn of this wire opens the door") }
      rewired.buttons[others.button].turns[dial] = turn + steps[dial]
      if not others.rule_out(rewired, later) { break }
    }
  }

  steps
}
