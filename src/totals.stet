// Weighted dial totals, and why one that no button can alter shows that a door is impossible.
import big { Integer }
import ./door { Door }
import ./numbers { modulo, whole }

// Each dial's position times its weight, added up. Only its remainder by `modulus` matters.
pub data Total { weights: List<Integer>, modulus: Integer } where modulus.sign() > 0

// The weighted sum of the first `count` values.
pub spec fn Total.weigh(self, values: [Int], count: Int) -> Int {
  if not (0 < count <= min(values.size, @weights.size)) { return 0 }
  @weigh(values, count - 1) + @weights[count - 1].value() * values[count - 1]
}

pub spec fn Total.remainder(self, values: [Int]) -> Int {
  @weigh(values, @weights.size).floor_mod(@modulus.value())
}

// Whether a dial that goes all the way round leaves the remainder alone.
pub spec fn Total.fits(self, door: Door) -> Bool {
  @weights.size == door.dials.size and every dial in 0..door.dials.size {
    (@weights[dial].value() * door.dials[dial].size).floor_mod(@modulus.value()) == 0
  }
}

// Returns the total at a position. For a button's turns, it's what each press adds.
pub fn Total.at(self, values: [Int]) -> Integer {
  require values.size == @weights.size
  claim result.value() == @weigh(values, @weights.size)

  var sum = whole(0)
  for dial, weight in @weights {
    invariant sum.value() == @weigh(values, dial)

    if values[dial] != 0 and not weight.is_zero() { sum = sum.add(weight.mul_int(values[dial])) }
  }

  sum
}

pub fn Total.remainder_at(self, values: [Int]) -> Integer {
  require values.size == @weights.size
  claim result.value() == @remainder(values)

  modulo(@at(values), @modulus)
}

pub fn Total.check_fits(self, door: Door) -> Bool {
  claim result == @fits(door)

  if @weights.size != door.dials.size { return false }
  for dial, weight in @weights {
    if not modulo(weight.mul_int(door.dials[dial].size), @modulus).is_zero() { return false }
  }

  true
}

// Whether the remainder is the same after any presses as at the start, and is different at the
// goal.
pub spec fn Total.blocks(self, door: Door) -> Bool {
  (every presses: [Int] {
    @remainder(door.position_after(presses)) == @remainder(door.start())
  }) and @remainder(door.goal()) != @remainder(door.start())
}

pub fn Total.shows_impossible(self, door: Door) -> Bool {
  claim if result { @blocks(door) }
  claim if result {
    every presses: [Int] { not door.is_opened_by(presses) }
  }

  if not @check_fits(door) { return false }
  for button in door.buttons {
    if not @remainder_at(button.turns).is_zero() { return false }
  }

  if @remainder_at(door.start()).compare(@remainder_at(door.goal())) == 0 { return false }

  prove every presses: [Int] {
    @remainder(door.position_after(presses)) == @remainder(door.start())
  } by {
    is_never_altered(self, door, presses)
  }

  prove every presses: [Int] {
    if door.is_opened_by(presses) { door.position_after(presses) == door.goal() }
  }

  true
}

// Pressing a button `count` times adds `count` times the button's own remainder.
pub proof fn press_adds(total: Total, door: Door, from: [Int], button: Int, count: Int, to: [Int]) {
  require total.fits(door), 0 <= button < door.buttons.size
  require from.size == door.dials.size, to.size == door.dials.size
  require every dial in 0..door.dials.size {
    to[dial] == (from[dial] + count * door.turn(button, dial)).floor_mod(door.dials[dial].size)
  }

  claim total.remainder(to)
    == (total.remainder(from) + count * total.remainder(door.buttons[button].turns)).floor_mod(
      total.modulus.value()
    )

  turns = door.buttons[button].turns
  size = door.dials.size
  modulus = total.modulus.value()
  lost = laps_lost(total, door, from, turns, count, to, size)
  numbers.multiple_is_ignored(
    total.remainder(from) + count * total.remainder(turns),
    total.weigh(from, size).floor_div(modulus)
      + count * total.weigh(turns, size).floor_div(modulus)
      - lost,
    modulus,
  )
}

// How many times the modulus the first `done` dials take off the total by going round.
spec fn laps_lost(
  total: Total,
  door: Door,
  from: [Int],
  turns: [Int],
  count: Int,
  to: [Int],
  done: Int,
) -> Int {
  require total.fits(door), 0 <= done <= door.dials.size
  require from.size == door.dials.size, turns.size == from.size, to.size == from.size
  require every dial in 0..done {
    to[dial] == (from[dial] + count * turns[dial]).floor_mod(door.dials[dial].size)
  }

  claim total.weigh(to, done)
    == total.weigh(from, done) + count * total.weigh(turns, done) - result * total.modulus.value()

  if done == 0 { return 0 }
  dial = done - 1
  size = door.dials[dial].size
  laps = (from[dial] + count * turns[dial]).floor_div(size)
  per_lap = (total.weights[dial].value() * size).floor_div(total.modulus.value())
  prove to[dial] == from[dial] + count * turns[dial] - laps * size
  prove total.weights[dial].value() * size == per_lap * total.modulus.value()
  laps_lost(total, door, from, turns, count, to, dial) + laps * per_lap
}

proof fn is_never_altered(total: Total, door: Door, presses: [Int]) {
  require total.fits(door), every button in door.buttons { total.remainder(button.turns) == 0 }
  claim total.remainder(door.position_after(presses)) == total.remainder(door.start())

  if presses.last() is some(last) {
    earlier = presses[..presses.size - 1]
    is_never_altered(total, door, earlier)
    if 0 <= last < door.buttons.size {
      press_adds(total, door, door.position_after(earlier), last, 1, door.position_after(presses))
    } else {
      prove door.position_after(presses) == door.position_after(earlier)
    }
  } else {
    prove door.position_after(presses) == door.start()
  }
}
