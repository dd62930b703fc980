// Why a total that stays wrong shows that no change to the set opens the door.
part of others

// The weighted sum of the first `done` values.
spec fn weigh(total: [Int], values: [Int], done: Int) -> Int {
  if not (0 < done <= min(total.size, values.size)) { return 0 }
  weigh(total, values, done - 1) + total[done - 1] * values[done - 1]
}

spec fn cancels(total: [Int], values: [Int], modulus: Int) -> Bool {
  modulus > 0 and weigh(total, values, total.size).floor_mod(modulus) == 0
}

spec fn is_unaltered(total: [Int], door: Door, button: Int, modulus: Int) -> Bool {
  modulus > 0
    and total.size == door.dials.size
    and (every at, dial in door.dials { (total[at] * dial.size).floor_mod(modulus) == 0 })
    and every index, other in door.buttons {
      index == button or cancels(total, other.turns, modulus)
    }
}

spec fn ignores(total: [Int], set: [Bool], presses: Int, modulus: Int) -> Bool {
  modulus > 0 and total.size == set.size and every dial, is_in in set {
    if is_in { (total[dial] * presses).floor_mod(modulus) == 0 }
  }
}

// Whether the door stays shut, after any change to the set, when the button's presses have the same
// remainder as `presses`.
spec fn misses(door: Door, button: Int, set: [Bool], presses: Int, modulus: Int) -> Bool {
  modulus > 0 and every rewired: Door {
    every play: Play {
      if changes_only(door, rewired, button, set) and rewired.is_opened_by(play.presses) {
        (play.presses.count_of(button) - presses).floor_mod(modulus) != 0
      }
    }
  }
}

// If the total can't tell `sum` from `a` plus `times` lots of `b` on any dial, it can't on them
// all.
proof fn weights_add_up(
  total: [Int],
  sum: [Int],
  a: [Int],
  times: Int,
  b: [Int],
  modulus: Int,
  done: Int,
) {
  require modulus > 0, 0 <= done <= total.size
  require sum.size == total.size, a.size == total.size, b.size == total.size
  require every at, weight in total {
    (weight * (sum[at] - a[at] - times * b[at])).floor_mod(modulus) == 0
  }

  claim (weigh(total, sum, done) - weigh(total, a, done) - times * weigh(total, b, done)).floor_mod(
    modulus
  ) == 0

  if done == 0 { return }
  at = done - 1
  weights_add_up(total, sum, a, times, b, modulus, at)
}

// How far the counts of the first `done` buttons turn each dial.
spec fn turns_by(door: Door, counts: [Int], done: Int) -> [Int] {
  claim result.size == door.dials.size
  claim every dial in 0..door.dials.size { result[dial] == door.turned_by(counts, done, dial) }

  range_list(0, door.dials.size).map(dial => door.turned_by(counts, done, dial))
}

proof fn zeros_weigh_nothing(total: [Int], values: [Int], done: Int) {
  require every value in values { value == 0 }
  claim weigh(total, values, done) == 0

  if done > 0 { zeros_weigh_nothing(total, values, done - 1) }
}

proof fn change_is_ignored(
  weight: Int,
  count: Int,
  presses: Int,
  after: Int,
  before: Int,
  modulus: Int,
) {
  require modulus > 0, (count - presses).floor_mod(modulus) == 0
  require after == before or (weight * presses).floor_mod(modulus) == 0
  claim (weight * (count * after - presses * before)).floor_mod(modulus) == 0
}

// All the presses of the rewired door add as much to the total as `presses` of the old button do.
proof fn only_the_button_counts(
  total: [Int],
  door: Door,
  rewired: Door,
  button: Int,
  set: [Bool],
  counts: [Int],
  presses: Int,
  modulus: Int,
  done: Int,
) {
  require 0 <= button < door.buttons.size,
    0 <= done <= door.buttons.size,
    counts.size == door.buttons.size
  require is_unaltered(total, door, button, modulus), ignores(total, set, presses, modulus)
  require changes_only(door, rewired, button, set),
    (counts[button] - presses).floor_mod(modulus) == 0

  spec by_button = if button < done {
    presses * weigh(total, door.buttons[button].turns, total.size)
  } else {
    0
  }

  claim (weigh(total, turns_by(rewired, counts, done), total.size) - by_button).floor_mod(modulus)
    == 0

  size = total.size
  now = turns_by(rewired, counts, done)
  if done == 0 {
    zeros_weigh_nothing(total, now, size)
    return
  }

  last = done - 1
  before = turns_by(rewired, counts, last)
  turns = door.buttons[last].turns
  times = if last == button { presses } else { counts[last] }
  only_the_button_counts(total, door, rewired, button, set, counts, presses, modulus, last)
  prove every at, weight in total {
    (weight * (now[at] - before[at] - times * turns[at])).floor_mod(modulus) == 0
  } by {
    prove now[at] - before[at] == counts[last] * rewired.turn(last, at)
    if last == button {
      change_is_ignored(weight, counts[last], presses, rewired.turn(last, at), turns[at], modulus)
    } else {
      prove rewired.turn(last, at) == turns[at]
      prove now[at] - before[at] - times * turns[at] == 0
    }
  }

  weights_add_up(total, now, before, times, turns, modulus, size)
  slip = weigh(total, now, size) - weigh(total, before, size) - times * weigh(total, turns, size)
  if last == button {
    multiples_add_up(slip, 1, weigh(total, before, size), modulus)
  } else {
    multiples_add_up(slip, times, weigh(total, turns, size), modulus)
    multiples_add_up(
      weigh(total, now, size) - weigh(total, before, size),
      1,
      weigh(total, before, size) - by_button,
      modulus,
    )
  }
}

proof fn wrong_total_misses(
  total: [Int],
  door: Door,
  button: Int,
  set: [Bool],
  presses: Int,
  miss: [Int],
  modulus: Int,
) {
  require 0 <= button < door.buttons.size, miss.size == door.dials.size
  require is_unaltered(total, door, button, modulus), ignores(total, set, presses, modulus)
  require every at, dial in door.dials {
    miss[at] == dial.goal - dial.start - presses * door.turn(button, at).floor_mod(dial.size)
  }

  require not cancels(total, miss, modulus)
  claim misses(door, button, set, presses, modulus)

  prove every rewired: Door {
    every play: Play {
      if changes_only(door, rewired, button, set)
          and (play.presses.count_of(button) - presses).floor_mod(modulus) == 0 {
        not rewired.is_opened_by(play.presses)
      }
    }
  } by {
    if rewired.is_opened_by(play.presses) {
      counts = rewired.tally(play.presses)
      turned = turns_by(rewired, counts, counts.size)
      turns = door.buttons[button].turns
      size = total.size
      replay_by_tally(rewired, play.presses)
      prove every at, weight in total {
        (weight * (miss[at] - turned[at] + presses * turns[at])).floor_mod(modulus) == 0
      } by {
        dial = door.dials[at]
        laps = presses * turns[at].floor_div(dial.size)
        prove rewired.position_after(play.presses)[at] == dial.goal
        multiples_add_up(
          weight * (dial.goal - dial.start - turned[at]),
          laps,
          weight * dial.size,
          modulus,
        )
      }

      weights_add_up(total, miss, turned, -presses, turns, modulus, size)
      only_the_button_counts(
        total, door, rewired, button, set, counts, presses, modulus, counts.size,
      )
    }
  }
}

proof fn one_total_is_enough(
  totals: [Weights],
  door: Door,
  button: Int,
  set: [Bool],
  presses: Int,
  miss: [Int],
  modulus: Int,
) {
  require 0 <= button < door.buttons.size, miss.size == door.dials.size
  require every at, dial in door.dials {
    miss[at] == dial.goal - dial.start - presses * door.turn(button, at).floor_mod(dial.size)
  }

  require every total in totals { is_unaltered(total, door, button, modulus) }
  require any total in totals {
    ignores(total, set, presses, modulus) and not cancels(total, miss, modulus)
  }

  claim misses(door, button, set, presses, modulus)

  if totals.first_where(
    each => ignores(each, set, presses, modulus) and not cancels(each, miss, modulus)
  ) is some(total) {
    wrong_total_misses(total, door, button, set, presses, miss, modulus)
  }
}

proof fn every_count_misses(door: Door, button: Int, set: [Bool], modulus: Int) {
  require modulus > 0, every presses in 0..modulus { misses(door, button, set, presses, modulus) }
  claim are_useless(door, button, set)

  prove every rewired: Door {
    every play: Play {
      if changes_only(door, rewired, button, set) { not rewired.is_opened_by(play.presses) }
    }
  } by {
    presses = play.presses.count_of(button).floor_mod(modulus)
    prove misses(door, button, set, presses, modulus)
  }
}
