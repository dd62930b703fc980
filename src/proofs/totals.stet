// Why a press changes a total by the same remainder wherever the dials are.
part of totals

// Pressing a button `count` times adds `count` times the button's own remainder.
pub proof fn press_adds(total: Total, door: Door, from: [Int], button: Int, count: Int, to: [Int]) {
  require total.fits(door), 0 <= button < door.buttons.size
  require from.size == door.dials.size, to.size == door.dials.size
  require every dial in 0..door.dials.size {
    to[dial] == (from[dial] + count * door.turn(button, dial)).floor_mod(door.dials[dial].size)
  }

  claim total.remainder(to)
    == (total.remainder(from) + count * total.remainder(door.buttons[button].turns)).floor_mod(
      total.modulus.value()
    )

  turns = door.buttons[button].turns
  size = door.dials.size
  modulus = total.modulus.value()
  lost = laps_lost(total, door, from, turns, count, to, size)
  numbers.multiple_is_ignored(
    total.remainder(from) + count * total.remainder(turns),
    total.weigh(from, size).floor_div(modulus)
      + count * total.weigh(turns, size).floor_div(modulus)
      - lost,
    modulus,
  )
}

// How many times the modulus the first `done` dials take off the total by going round.
spec fn laps_lost(
  total: Total,
  door: Door,
  from: [Int],
  turns: [Int],
  count: Int,
  to: [Int],
  done: Int,
) -> Int {
  require total.fits(door), 0 <= done <= door.dials.size
  require from.size == door.dials.size, turns.size == from.size, to.size == from.size
  require every dial in 0..done {
    to[dial] == (from[dial] + count * turns[dial]).floor_mod(door.dials[dial].size)
  }

  claim total.weigh(to, done)
    == total.weigh(from, done) + count * total.weigh(turns, done) - result * total.modulus.value()

  if done == 0 { return 0 }
  dial = done - 1
  size = door.dials[dial].size
  laps = (from[dial] + count * turns[dial]).floor_div(size)
  per_lap = (total.weights[dial].value() * size).floor_div(total.modulus.value())
  prove to[dial] == from[dial] + count * turns[dial] - laps * size
  prove total.weights[dial].value() * size == per_lap * total.modulus.value()
  laps_lost(total, door, from, turns, count, to, dial) + laps * per_lap
}

proof fn is_never_altered(total: Total, door: Door, presses: [Int]) {
  require total.fits(door), every button in door.buttons { total.remainder(button.turns) == 0 }
  claim total.remainder(door.position_after(presses)) == total.remainder(door.start())

  if presses.last() is some(last) {
    earlier = presses[..presses.size - 1]
    is_never_altered(total, door, earlier)
    if 0 <= last < door.buttons.size {
      press_adds(total, door, door.position_after(earlier), last, 1, door.position_after(presses))
    } else {
      prove door.position_after(presses) == door.position_after(earlier)
    }
  } else {
    prove door.position_after(presses) == door.start()
  }
}
