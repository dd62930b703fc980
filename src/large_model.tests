// Doors that are too large to try every press on, and a plain model that does arithmetic on them.
// It shares no code with the solver, and diagonal.tests compares it with model.tests.
import big { Integer }
import random { Rng }
import ./door { Button, Dial, Door }
import ./model { wholes }

// From 4 to 20 small dials, and up to 20 buttons.
pub fn crowded_door(seed: u64) -> Door {
  var rng = random.new(seed)
  sizes = List.filled_by(4 + rng.below(17), _ => pick(edit rng, [1, 2, 3, 4, 6, 7, 8, 9, 12, 60]))
  door_with(edit rng, sizes, 1 + rng.below(20))
}

// Up to 4 dials and 4 buttons, with sizes at or near the largest. Many share a large factor.
pub fn huge_door(seed: u64) -> Door {
  var rng = random.new(seed)
  largest = Int.max_value()
  sizes = List.filled_by(1 + rng.below(4), _ => {
    near = largest - rng.below(30)
    pick(edit rng, [
      largest,
      largest,
      largest - 1,
      near,
      largest / 7,
      1 << 62,
      3 << 61,
      1 << 32,
      14,
    ])
  })

  door_with(edit rng, sizes, 1 + rng.below(4))
}

// Up to 4 dials of one size, and fewer buttons. A rescue often takes several steps, and often ties.
pub fn tight_door(seed: u64) -> Door {
  var rng = random.new(seed)
  sizes = List.filled(2 + rng.below(3), pick(edit rng, [15, 16, 25, 27, 30, 31]))
  door_with(edit rng, sizes, 1 + rng.below(sizes.size - 1))
}

// From 3 to `most_dials` dials whose sizes share factors, and a few buttons with many turns that
// share them too. Most are impossible in several ways at once.
pub fn studio_door(seed: u64, most_dials: Int, sizes: [Int]) -> Door {
  var rng = random.new(seed)
  kinds = List.filled_by(1 + rng.below(3), _ => pick(edit rng, sizes))
  dials = List.filled_by(3 + rng.below(most_dials - 2), index => {
    size = pick(edit rng, kinds)
    Dial { name: "d{index}", size, start: rng.below(size), goal: rng.below(size) }
  })

  buttons = List.filled_by(1 + rng.below(dials.size), index => {
    factor = pick(edit rng, [1, 1, 1, 2, 3])
    Button { name: "b{index}", turns: dials.map(_ => factor * (rng.below(121) - 60)) }
  })

  Door { dials, buttons }
}

fn pick(edit rng: Rng, choices: [Int]) -> Int { choices[rng.below(choices.size)] }

// The goal is anywhere, or a few presses away, or else near there, which a small change can rescue.
fn door_with(edit rng: Rng, sizes: [Int], button_count: Size) -> Door {
  buttons = List.filled_by(button_count, index => Button {
    name: "b{index}",
    turns: sizes.map(size => drawn_turn(edit rng, size)),
  })

  var dials = List.filled_by(sizes.size, index => {
    size = sizes[index]
    start = pick(edit rng, [0, size - 1, rng.below(size)])
    Dial { name: "d{index}", size, start, goal: rng.below(size) }
  })

  if rng.below(3) > 0 {
    counts = wholes(buttons.map(_ => rng.below(4)))
    var goal = position_after(Door { dials, buttons }, counts)
    at = rng.below(sizes.size)
    goal[at] = Int((i128(goal[at]) + pick(edit rng, [0, 1, -3, 40])).floor_mod(sizes[at]))
    for index, position in goal { dials[index].goal = position }
  }

  Door { dials, buttons }
}

fn drawn_turn(edit rng: Rng, size: Int) -> Int {
  largest = Int.max_value()
  any_turn = rng.below(size)
  near = largest - rng.below(3)
  turn = pick(edit rng, [0, 0, 0, 1, 2, 6, size / 2, size - 1, size, any_turn, any_turn, near])
  if rng.below(2) == 0 { turn } else { -turn }
}

pub fn remainder(n: Integer, modulus: Integer) -> Integer {
  (n.div_rem_floor(modulus) else panic("a modulus is 0")).remainder
}

fn divided(n: Integer, divisor: Integer) -> Integer {
  (n.div_rem_floor(divisor) else panic("a divisor is 0")).quotient
}

pub fn product(factors: [Integer]) -> Integer {
  var total = Integer.from_int(1)
  for factor in factors { total = total.mul(factor) }
  total
}

pub fn sizes_of(door: Door) -> List<Integer> { wholes(door.dials.map(dial => dial.size)) }

pub fn position_after(door: Door, counts: [Integer]) -> List<Int> {
  List.filled_by(door.dials.size, at => {
    var turned = Integer.from_int(door.dials[at].start)
    for index, button in door.buttons {
      turned = turned.add(counts[index].mul_int(button.turns[at]))
    }

    remainder(turned, Integer.from_int(door.dials[at].size)).to_int()
      else panic("it's below the size")
  })
}

// How many different sums the vectors have, when each entry is taken by its modulus. For each entry
// in turn, Euclid's algorithm finds the smallest step that leaves the earlier entries alone.
pub fn count_sums(vectors: [List<Integer>], moduli: [Integer]) -> Integer {
  var rest = copy vectors, count = Integer.from_int(1)
  for at, modulus in moduli {
    var step = List.filled(moduli.size, Integer.from_int(0))
    step[at] = modulus
    for edit vector in rest {
      vector[at] = remainder(vector[at], modulus)
      while not vector[at].is_zero() {
        times = divided(step[at], vector[at])
        for i in at..moduli.size {
          step[i] = remainder(step[i].sub(times.mul(vector[i])), moduli[i])
        }

        swap(edit step, edit vector)
      }
    }

    count = count.mul(divided(modulus, step[at]))
  }

  count
}

pub fn count_reachable(door: Door) -> Integer {
  count_sums(door.buttons.map(button => wholes(button.turns)), sizes_of(door))
}

// A door opens if a button that went straight to the goal would reach no new position.
pub fn has_solution(door: Door) -> Bool {
  straight = Button { name: "straight", turns: door.dials.map(dial => dial.goal - dial.start) }
  count_reachable(Door { ..door, buttons: door.buttons + [straight] }) == count_reachable(door)
}

// A button's cycle is the number of positions that it reaches alone.
pub fn cycles_of(door: Door) -> List<Integer> {
  door.buttons.map(button => count_reachable(Door { ..door, buttons: [button] }))
}

// Every set of a door's dials, with the smallest first, and those of one size as in a dictionary.
pub fn sets_of_dials(door: Door) -> List<List<Int>> {
  var sets: List<List<Int>> = [[]]
  for dial in 0..door.dials.size { sets = sets + sets.map(set => set + [dial]) }
  sets.sorted().sorted_by(set => set.size)
}

// The first of the smallest sets of dials that can't all be put on their goals.
pub fn fewest_blocked_dials(door: Door) -> List<Int>? {
  for set in sets_of_dials(door) {
    buttons = door.buttons.map(each => Button { ..each, turns: set.map(at => each.turns[at]) })
    if not has_solution(Door { dials: set.map(at => door.dials[at]), buttons }) { return set }
  }

  none
}
