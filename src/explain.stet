// Picks the total that explains an impossible door best, and writes it with small numbers.
part proofs/explain

import big { Integer }
import ./counting { values }
import ./diagonal { Diagonal }
import ./dial_sets { DialSet }
import ./door { Dial, Door, Play, can_be_pressed, follows, presses_for }
import ./numbers { bezout, centered, divides, gcd, is_less, quotient, whole }
import ./totals { Total, totals_need }

// A modulus is only factored this far. That can leave it larger than it need be, but not wrong.
const largest_factor_tried = 1000

// Each of the obstacles has to show that the door is impossible, and there has to be one.
pub fn simplest(door: Door, obstacles: [Total]) -> Total {
  choices = obstacles.map(total => with_small_weights(with_small_modulus(door, total)))
  choices.min_by(total => (total.dial_count(), total.modulus.magnitude.bit_length()))
    else panic("an impossible door has an obstacle")
}

// Keeps `first` if no total has fewer dials. Otherwise this takes the earliest of the smallest sets
// of dials that have a total. It may try thousands of sets, so it's only for a studio door.
pub fn with_fewest_dials(door: Door, first: Total) -> Total {
  claim totals_need(door, result.dial_count())

  // A set with a total still has it when a dial is added, so only the last size is tried in full.
  var total = first, size = first.dial_count()
  while size > 0 and first_within(door, size - 1) is some(fewer) {
    total = fewer
    size -= 1
  }

  if total.dial_count() > size { panic("the total has a dial from outside its set") }
  total
}

// A total on the first set of `size` dials that can't all be put on their goals.
fn first_within(door: Door, size: Size) -> Total? {
  claim if result is none { totals_need(door, size + 1) }

  sets = dial_sets.of_size(door.dials.size, size)
  for set in sets {
    if total_within(door, set) is some(total) { return total }
  }

  proof totals_need_more(door, sets, size)
  none
}

fn total_within(door: Door, set: [Bool]) -> Total? {
  require set.size == door.dials.size
  claim if result is none { can_be_set(door, set) }

  // A dial with one position is always on its goal, and has no weight in any total.
  dials = List.filled_by(door.dials.size, at => {
    dial = door.dials[at]
    if set[at] { dial } else { Dial { name: dial.name, size: 1, start: 0, goal: 0 } }
  })

  rest = Door { dials, buttons: door.buttons }
  match Diagonal.of(rest).solve(rest.start(), rest.goal()) {
    :blocked(obstacles) => simplest(door, obstacles)
    :solved(counts) => {
      if not rest.leads_to(counts, rest.goal()) { panic("the set's dials miss their goals") }
      proof solution_sets_them(door, set, rest, counts)
      none
    }
  }
}

// A remainder that no button alters is also unaltered by any divisor of its modulus, so this takes
// the smallest divisor that it finds by which the start and the goal still differ.
fn with_small_modulus(door: Door, obstacle: Total) -> Total {
  total = in_lowest_terms(obstacle)
  gap = total.at(door.goal()).sub(total.at(door.start()))
  candidates = List.filled_by(largest_factor_tried, n => n + 1) + door.dials.map(dial => dial.size)

  var modulus = total.modulus
  for candidate in candidates {
    divisor = gcd(total.modulus, whole(candidate))
    if is_less(divisor, modulus) and not divides(divisor, gap) { modulus = divisor }
  }

  Total { weights: total.weights, modulus }
}

fn in_lowest_terms(total: Total) -> Total {
  var common = total.modulus
  for weight in total.weights { common = gcd(common, weight) }
  Total {
    weights: total.weights.map(weight => quotient(weight, common)),
    modulus: quotient(total.modulus, common),
  }
}

// Scales the weights so that the first that can be 1 is 1, and brings them all close to 0.
fn with_small_weights(total: Total) -> Total {
  scale = total.weights.filter_map(weight => inverse(weight, total.modulus)).first() else whole(1)
  Total {
    weights: total.weights.map(weight => centered(weight.mul(scale), total.modulus)),
    modulus: total.modulus,
  }
}

fn inverse(n: Integer, modulus: Integer) -> Integer? {
  common = bezout(n, modulus)
  if common.gcd == whole(1) { common.of_a } else { none }
}
