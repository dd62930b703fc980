// Weighted dial totals, and why one that no button can alter shows that a door is impossible.
part proofs/totals

import big { Integer }
import ./door { Door, Play }
import ./numbers { modulo, whole }

// Each dial's position times its weight, added up. Only its remainder by `modulus` matters.
pub data Total { weights: List<Integer>, modulus: Integer } where modulus.sign() > 0

// The weighted sum of the first `count` values.
pub spec fn Total.weigh(self, values: [Int], count: Int) -> Int {
  if not (0 < count <= min(values.size, @weights.size)) { return 0 }
  @weigh(values, count - 1) + @weights[count - 1].value() * values[count - 1]
}

pub spec fn Total.remainder(self, values: [Int]) -> Int {
  @weigh(values, @weights.size).floor_mod(@modulus.value())
}

// Whether a dial that goes all the way round leaves the remainder alone.
pub spec fn Total.fits(self, door: Door) -> Bool {
  @weights.size == door.dials.size and every dial in 0..door.dials.size {
    (@weights[dial].value() * door.dials[dial].size).floor_mod(@modulus.value()) == 0
  }
}

// Returns the total at a position. For a button's turns, it's what each press adds.
pub fn Total.at(self, values: [Int]) -> Integer {
  require values.size == @weights.size
  claim result.value() == @weigh(values, @weights.size)

  var sum = whole(0)
  for dial, weight in @weights {
    if values[dial] != 0 and not weight.is_zero() { sum = sum.add(weight.mul_int(values[dial])) }
  }

  sum
}

pub fn Total.remainder_at(self, values: [Int]) -> Integer {
  require values.size == @weights.size
  claim result.value() == @remainder(values)

  modulo(@at(values), @modulus)
}

pub fn Total.check_fits(self, door: Door) -> Bool {
  claim result == @fits(door)

  if @weights.size != door.dials.size { return false }
  for dial, weight in @weights {
    if not modulo(weight.mul_int(door.dials[dial].size), @modulus).is_zero() { return false }
  }

  true
}

// Whether the remainder is the same after any presses as at the start, and is different at the
// goal.
pub spec fn Total.blocks(self, door: Door) -> Bool {
  (every play: Play {
    @remainder(door.position_after(play.presses)) == @remainder(door.start())
  }) and @remainder(door.goal()) != @remainder(door.start())
}

// How many dials the total is written with.
pub fn Total.dial_count(self) -> Size {
  claim result == @weights.count(weight => weight.value() != 0)

  @weights.count(weight => not weight.is_zero())
}

// Whether every total that shows the door to be impossible has at least this many dials.
pub spec fn totals_need(door: Door, dials: Int) -> Bool {
  every total: Total {
    if total.weights.size == door.dials.size and total.blocks(door) {
      total.weights.count(weight => weight.value() != 0) >= dials
    }
  }
}

pub fn Total.shows_impossible(self, door: Door) -> Bool {
  claim if result { @fits(door) and @blocks(door) }
  claim if result {
    every play: Play { not door.is_opened_by(play.presses) }
  }

  if not @check_fits(door) { return false }
  for button in door.buttons {
    if not @remainder_at(button.turns).is_zero() { return false }
  }

  if @remainder_at(door.start()).compare(@remainder_at(door.goal())) == 0 { return false }

  prove every play: Play {
    @remainder(door.position_after(play.presses)) == @remainder(door.start())
  } by {
    is_never_altered(self, door, play.presses)
  }

  prove every play: Play {
    if door.is_opened_by(play.presses) { door.position_after(play.presses) == door.goal() }
  }

  true
}
