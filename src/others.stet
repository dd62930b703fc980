// Decides whether any change to a set of one button's wires could open a studio door.
//
// Take a total that the other buttons don't alter. If each weight in the set, times the button's
// number of presses, is a multiple of the modulus, then the change makes no difference to it. The
// set is ruled out if each number of presses leaves some such total wrong. That can be settled for
// one prime at a time, where there are under 60 numbers of presses to tell apart.
//
// This is asked for tens of thousands of sets, so it uses plain Ints and not a Total's big numbers.
part proofs/others

import ./door { Door, Play, replay_by_tally }
import ./numbers { multiples_add_up }

// The weights of a total, one for each dial.
type Weights = List<Int>

// Totals by a power of one prime that the other buttons don't alter. Their multiples add up to
// every such total.
type Steady { modulus: Int, totals: List<Weights> } where modulus > 0

// What all the buttons but one leave unaltered, for each prime that divides a dial's size.
pub type Others { pub readonly button: Size, by_prime: List<Steady> }

pub fn Others.than(door: Door, button: Size) -> Others {
  claim result.button == button

  by_prime = prime_powers(door).map(modulus => {
    // A dial that goes round mustn't alter a total either.
    var totals: List<Weights> = List.filled_by(door.dials.size, dial => {
      weight = modulus / modulus.gcd(door.dials[dial].size) % modulus
      List.filled_by(door.dials.size, at => if at == dial { weight } else { 0 })
    })

    for index, other in door.buttons {
      if index == button { continue }
      cancel(edit totals, totals.map(total => remainder(total, other.turns, modulus)), modulus)
    }

    Steady { modulus, totals }
  })

  Others { button, by_prime }
}

// For each prime, the largest power of it that divides a dial's size.
fn prime_powers(door: Door) -> List<Int> {
  var sizes = door.dials.map(dial => dial.size), powers = List<Int>()
  for factor in 2..=(sizes.max() else 1) {
    var power = 1
    while sizes.any(size => size % factor == 0) {
      sizes = sizes.map(size => if size % factor == 0 { size / factor } else { size })
      power *= factor
    }

    if power > 1 { powers.push(power) }
  }

  powers
}

// Each total has an amount, which adds up as the totals do. This keeps just the sums of them whose
// amount is a multiple of the modulus.
fn cancel(edit totals: List<Weights>, amounts: [Int], modulus: Int) {
  // With just one prime in the modulus, the smallest of these strides divides every amount.
  first = amounts.find_min_by(amount => amount.gcd(modulus)) else return
  stride = amounts[first].gcd(modulus)
  if stride == modulus { return }

  pivot = copy totals[first]
  for index, amount in amounts {
    if amount == 0 { continue }
    own = if index == first { modulus / stride } else { amounts[first] / stride }
    taken = if index == first { 0 } else { amount / stride }
    for dial, weight in pivot {
      totals[index][dial] = (own * totals[index][dial] - taken * weight).floor_mod(modulus)
    }
  }

  totals.retain(total => total.any(weight => weight != 0))
}

fn remainder(total: [Int], values: [Int], modulus: Int) -> Int {
  require values.size == total.size, modulus > 0
  claim (result == 0) == cancels(total, values, modulus)

  var sum: i128 = 0
  for dial, weight in total { sum += i128(weight) * values[dial] }
  Int(sum.floor_mod(modulus))
}

// Whether `rewired` is the door, but for how far the button turns the dials of the set.
pub spec fn changes_only(door: Door, rewired: Door, button: Int, set: [Bool]) -> Bool {
  door.is_rewired_as(rewired, button) and set.size == door.dials.size and every dial, is_in in set {
    is_in or rewired.turn(button, dial) == door.turn(button, dial)
  }
}

// Whether the door stays impossible however those wires are changed.
pub spec fn are_useless(door: Door, button: Int, set: [Bool]) -> Bool {
  every rewired: Door {
    if changes_only(door, rewired, button, set) { not rewired.can_be_opened() }
  }
}

// The door can differ from the one that this was made for, but only in the button's own wires.
pub fn Others.rule_out(self, door: Door, set: [Bool]) -> Bool {
  claim if result { are_useless(door, @button, set) }

  @by_prime.any(steady => steady.rules_out(door, @button, set))
}

fn Steady.rules_out(self, door: Door, button: Size, set: [Bool]) -> Bool {
  require button < door.buttons.size, set.size == door.dials.size
  claim if result { are_useless(door, button, set) }

  wires = door.buttons[button].turns
  turns = List.filled_by(set.size, at => wires[at].floor_mod(door.dials[at].size))

  // One total usually does for many numbers of presses.
  var found = List<Weights>()
  for presses in 0..@modulus {
    invariant every total in found { is_unaltered(total, door, button, @modulus) }

    // Each smaller number of presses has been ruled out.
    invariant every fewer in 0..presses { misses(door, button, set, fewer, @modulus) }

    miss = List.filled_by(set.size, at => {
      door.dials[at].goal - door.dials[at].start - presses * turns[at]
    })

    if not found.any(total => stays_wrong(total, set, presses, miss, @modulus)) {
      choices = @ignoring(set, presses)
      total = choices.first_where(each => stays_wrong(each, set, presses, miss, @modulus))
        else return false
      if not is_steady(total, door, button, @modulus) { panic("another button alters the total") }
      found.push(total)
    }

    proof one_total_is_enough(found, door, button, set, presses, miss, @modulus)
  }

  proof every_count_misses(door, button, set, @modulus)
  true
}

// The totals to which no change to the set makes any difference, with that many presses.
fn Steady.ignoring(self, set: [Bool], presses: Int) -> List<Weights> {
  var totals = @totals
  for dial, is_in in set {
    if is_in {
      cancel(edit totals, totals.map(total => total[dial] * presses % @modulus), @modulus)
    }
  }

  totals
}

// `miss` is how far the presses leave each dial from its goal, before the change.
fn stays_wrong(total: [Int], set: [Bool], presses: Int, miss: [Int], modulus: Int) -> Bool {
  require total.size == set.size, modulus > 0
  claim result == (ignores(total, set, presses, modulus) and not cancels(total, miss, modulus))

  for dial, is_in in set {
    if is_in and (total[dial] * presses).floor_mod(modulus) != 0 { return false }
  }

  remainder(total, miss, modulus) != 0
}

// Whether the total is unaltered by a dial that goes round, and by every button but this one.
fn is_steady(total: [Int], door: Door, button: Size, modulus: Int) -> Bool {
  require total.size == door.dials.size, modulus > 0
  claim if result { is_unaltered(total, door, button, modulus) }

  for at, dial in door.dials {
    if (total[at] * dial.size).floor_mod(modulus) != 0 { return false }
  }

  for index, other in door.buttons {
    if index != button and remainder(total, other.turns, modulus) != 0 { return false }
  }

  true
}
