import ./large_model { has_solution, sets_of_dials, studio_door, tight_door }
import ./model { can_open, door_of, small_door, some_buttons }

fn proposal(door: Door, kept: [Text] = []) -> (Rewiring, Merit) {
  propose(door, Diagonal.of(door), kept)
}

// Tries every change to every wire, in the order in which NOTES.md breaks ties.
fn first_change_to_one_wire(door: Door, kept: [Text], opens: fn(Door) -> Bool) -> Rewiring? {
  for distance in 1..=(door.dials.map(dial => dial.size).max() else 0) {
    for dial in 0..door.dials.size {
      for button in 0..door.buttons.size {
        if kept.has(door.buttons[button].name) { continue }
        for step in [distance, -distance] {
          var buttons = door.buttons, steps = List.filled(door.dials.size, 0)
          buttons[button].turns[dial] %= door.dials[dial].size
          buttons[button].turns[dial] += step
          steps[dial] = step
          if opens(Door { dials: door.dials, buttons }) { return Rewiring { button, steps } }
        }
      }
    }
  }

  none
}

fn steps_of(rewiring: Rewiring) -> Int { rewiring.steps.sum(step => step.abs()) }

fn expect_first_change(door: Door, kept: [Text], opens: fn(Door) -> Bool) {
  if opens(door) { return }

  (rewiring, merit) = proposal(door, kept)
  expect opens(rewiring.applied_to(door)) and not kept.has(door.buttons[rewiring.button].name)
  if first_change_to_one_wire(door, kept, opens) is some(first) {
    of_all = first_change_to_one_wire(door, [], opens) else panic("that change would do")
    expect rewiring == first
    expect merit == if steps_of(of_all) < steps_of(first) { :outdone } else { :fewest_steps }
  } else {
    expect wires_of(rewiring.steps) > 1
    expect merit == :fewest_wires or (merit == :outdone and not kept.is_empty())
  }
}

test "a rewired door opens, and one wire is changed as little as it can be" (seed: u64) {
  expect_first_change(small_door(seed), [], can_open)
}

test "the first of the smallest changes is chosen on larger dials too" (seed: u64) {
  expect_first_change(tight_door(seed), [], has_solution)
}

test "the first change is chosen when the sizes share some of their primes" (seed: u64) {
  expect_first_change(studio_door(seed, 4, [6, 8, 10, 12, 15, 18, 20, 21]), [], has_solution)
}

test "one wire is chosen in the same way from the buttons that aren't kept" (seed: u64) {
  for door in [small_door(seed), tight_door(seed)] {
    expect_first_change(door, some_buttons(door, seed), has_solution)
  }
}

// Tries every change to these wires of a button, each with the fewest steps first and then forward.
fn first_steps(door: Door, button: Size, dials: [Int]) -> List<Int>? {
  dial = dials.first() else {
    return if has_solution(door) { List.filled(door.dials.size, 0) } else { none }
  }

  for distance in 1..=door.dials[dial].size / 2 {
    for step in [distance, -distance] {
      var buttons = door.buttons
      buttons[button].turns[dial] += step
      rest = first_steps(Door { dials: door.dials, buttons }, button, dials[1..]) else continue
      return List.filled_by(rest.size, at => if at == dial { step } else { rest[at] })
    }
  }

  none
}

// Tries the fewest wires first, then the earliest button, then the earliest dials.
fn first_change_to_wires(door: Door, kept: [Text]) -> (Size, List<Int>) {
  for wires in 1..=door.dials.size {
    for button in 0..door.buttons.size {
      if kept.has(door.buttons[button].name) { continue }
      for dials in sets_of_dials(door).filter(set => set.size == wires) {
        if first_steps(door, button, dials) is some(steps) { return (button, steps) }
      }
    }
  }

  panic("a button can be wired straight to the goal")
}

fn wires_of(steps: [Int]) -> Int { steps.count(step => step != 0) }

fn expect_fewest_wires(door: Door, kept: [Text] = []) {
  if has_solution(door) { return }
  (button, steps) = first_change_to_wires(door, kept)
  if wires_of(steps) == 1 { return }

  (rewiring, merit) = proposal(door, kept)
  quick = in_one_press(door, kept)
  expect not kept.has(door.buttons[quick.button].name)
  if wires_of(quick.steps) == wires_of(steps) {
    expect rewiring == quick
  } else {
    expect rewiring == Rewiring { button, steps }
  }

  (_, of_all) = if kept.is_empty() { (button, steps) } else { first_change_to_wires(door, []) }
  expect merit == if wires_of(of_all) < wires_of(steps) { :outdone } else { :fewest_wires }
}

test "a studio door gets the first change to the fewest wires, or stays as it is" (seed: u64) {
  expect_fewest_wires(small_door(seed))
  expect_fewest_wires(studio_door(seed, 6, [2, 3, 4]))
  expect_fewest_wires(studio_door(seed, 4, [4, 5, 6, 8, 9]))
  expect_fewest_wires(studio_door(seed, 3, [7, 12, 16, 18]))
}

test "the fewest wires are chosen in the same way from the buttons that aren't kept" (seed: u64) {
  for door in [studio_door(seed, 6, [2, 3, 4]), studio_door(seed, 4, [4, 5, 6, 8, 9])] {
    expect_fewest_wires(door, some_buttons(door, seed))
  }
}

test "ties go to the earliest dial, then the earliest button, then forward" {
  // A step on any wire would do, but for the first button's wire to the first dial.
  door = door_of([(3, 1), (3, 0)], [[1, 1], [0, 0]])
  expect proposal(door) == (Rewiring { button: 1, steps: [1, 0] }, :fewest_steps)

  // Any button would do, either way round.
  expect proposal(door_of([(5, 0), (5, 1)], [[0, 0], [0, 0]]))
    == (Rewiring { button: 0, steps: [0, 1] }, :fewest_steps)
}

test "one wire is changed by up to 1,000 steps, either way" {
  // The first two dials only allow one press, so the third needs a change of just `step`.
  size = 1_000_003
  step = each(999, 1000, 1001, -999, -1000, -1001)
  door = door_of([(size, 1), (size, 1), (size, 5000 + step)], [[1, 1, 5000]])
  merit: Merit = if step.abs() <= 1000 { :fewest_steps } else { :best_effort }
  expect proposal(door) == (Rewiring { button: 0, steps: [0, 0, step] }, merit)
}

test "half a turn of a dial is tried too" {
  door = door_of([(8, 1), (8, 1), (8, 5)], [[1, 1, 1]])
  expect proposal(door) == (Rewiring { button: 0, steps: [0, 0, 4] }, :fewest_steps)
}

test "one wire is looked for on every button" {
  // Each button has a dial of its own, and the last, which has to be pressed, has a second one.
  turns = List.filled_by(40, button => List.filled_by(41, dial => Int(min(dial, 39) == button)))
  (rewiring, merit) = proposal(door_of(List.filled(39, (9, 0)) + [(9, 1), (9, 2)], turns))
  expect rewiring.button == 39 and merit == :fewest_steps
}

test "several wires are only changed on one of the first 32 buttons" {
  // The last button is two wires from the goal. The others turn nothing, and need three.
  dials = List.filled(5, (7, 1))
  var turns = List.filled(31, List.filled(5, 0)) + [[2, 2, 1, 1, 1]]
  expect proposal(door_of(dials, turns))
    == (Rewiring { button: 31, steps: [-1, -1, 0, 0, 0] }, :best_effort)

  turns.insert(0, List.filled(5, 0))
  expect proposal(door_of(dials, turns))
    == (Rewiring { button: 0, steps: [0, 0, -3, -3, -3] }, :many_wires)
}

test "kept buttons don't count toward the first 32" {
  // As above, only the last button can do with two wires. It's the 34th.
  door = door_of(List.filled(5, (7, 1)), List.filled(33, List.filled(5, 0)) + [[2, 2, 1, 1, 1]])
  expect proposal(door, ["b0", "b20"])
    == (Rewiring { button: 33, steps: [-1, -1, 0, 0, 0] }, :best_effort)
  expect proposal(door, ["b0", "b0"])
    == (Rewiring { button: 1, steps: [0, 0, -3, -3, -3] }, :many_wires)
  expect proposal(door, List.filled_by(32, button => "b{button}") + ["b33"]).0.button == 32
}

test "only a studio door is searched for the fewest wires" {
  // The last three dials would do with two presses. With one, the first five have to change too.
  dials = List.filled(5, (60, 2)) + List.filled(3, (60, 4))
  turns = List.filled(8, 1)
  expect proposal(door_of(dials, [turns]))
    == (Rewiring { button: 0, steps: [0, 0, 0, 0, 0, 1, 1, 1] }, :fewest_wires)
  expect proposal(door_of(dials + [(61, 0)], [turns + [0]]))
    == (Rewiring { button: 0, steps: [1, 1, 1, 1, 1, 3, 3, 3, 0] }, :many_wires)
}

test "two separate obstacles take two wires" {
  door = door_of([(4, 1), (6, 1)], [[2, 0], [0, 2]])
  expect proposal(door).0.steps.map(step => step.abs()) == [1, 1]
}

test "a wire can need more than one step" {
  // The first two dials only allow one press, in effect.
  door = door_of([(9, 1), (9, 1), (9, 4)], [[1, 1, 1]])
  expect proposal(door) == (Rewiring { button: 0, steps: [0, 0, 3] }, :fewest_steps)
}

test "a change that isn't small is still found, on the largest dials" {
  largest = Int.max_value()
  door = door_of([(largest, 1), (largest, 1), (largest, 5000)], [[1, 1, largest]])
  expect proposal(door) == (Rewiring { button: 0, steps: [0, 0, 5000] }, :best_effort)
  expect proposal(door).0.applied_to(door).buttons[0].turns == [1, 1, 5000]
}
