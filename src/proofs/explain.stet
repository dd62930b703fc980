// Why there's no total on dials that can all be put on their goals.
part of explain

spec fn puts_on_goals(door: Door, set: [Bool], presses: [Int]) -> Bool {
  every at, dial in door.dials {
    if at < set.size and set[at] { door.replay(presses, at) == dial.goal }
  }
}

spec fn can_be_set(door: Door, set: [Bool]) -> Bool {
  any play: Play { puts_on_goals(door, set, play.presses) }
}

proof fn replays_alike(door: Door, rest: Door, presses: [Int], dial: Int) {
  require rest.buttons == door.buttons, rest.dials.size == door.dials.size
  require 0 <= dial < door.dials.size, rest.dials[dial] == door.dials[dial]
  claim rest.replay(presses, dial) == door.replay(presses, dial)

  if not presses.is_empty() { replays_alike(door, rest, presses[..presses.size - 1], dial) }
}

proof fn solution_sets_them(door: Door, set: [Bool], rest: Door, counts: [Integer]) {
  require rest.buttons == door.buttons, rest.dials.size == door.dials.size
  require set.size == door.dials.size, counts.size == door.buttons.size
  require every at, is_in in set {
    if is_in { rest.dials[at] == door.dials[at] }
  }

  require every count in counts { count.value() >= 0 }
  require every play: Play {
    if follows(play.presses, counts) { rest.is_opened_by(play.presses) }
  }

  claim can_be_set(door, set)

  play = Play { presses: presses_for(values(counts)) }
  can_be_pressed(rest, values(counts))
  prove every at, dial in door.dials {
    if set[at] { door.replay(play.presses, at) == dial.goal }
  } by {
    replays_alike(door, rest, play.presses, at)
  }
}

proof fn weighs_alike(total: Total, a: [Int], b: [Int], done: Int) {
  require 0 <= done <= a.size, a.size == b.size, a.size == total.weights.size
  require every at, weight in total.weights { weight.value() == 0 or a[at] == b[at] }
  claim total.weigh(a, done) == total.weigh(b, done)

  if done > 0 { weighs_alike(total, a, b, done - 1) }
}

proof fn set_has_no_total(door: Door, set: [Bool], total: Total) {
  require set.size == door.dials.size, total.weights.size == set.size, can_be_set(door, set)
  require every at, weight in total.weights { weight.value() == 0 or set[at] }
  claim not total.blocks(door)

  prove every play: Play {
    if puts_on_goals(door, set, play.presses) {
      total.remainder(door.position_after(play.presses)) == total.remainder(door.goal())
    }
  } by {
    weighs_alike(total, door.position_after(play.presses), door.goal(), set.size)
  }
}

proof fn totals_need_more(door: Door, sets: [DialSet], size: Int) {
  require dial_sets.cover_all(sets, door.dials.size, size)
  require every set in sets { can_be_set(door, set) }
  claim totals_need(door, size + 1)

  prove every total: Total {
    if total.weights.size == door.dials.size
        and total.weights.count(weight => weight.value() != 0) <= size {
      not total.blocks(door)
    }
  } by {
    used = total.weights.map(weight => weight.value() != 0)
    set_has_no_total(door, dial_sets.covering(sets, door.dials.size, size, used), total)
  }
}
