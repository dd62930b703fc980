import ./large_model { count_reachable, count_sums, crowded_door, huge_door, position_after }
import ./model { door_of, ints, press_once, replay, small_door, start_of, wholes }

// Tries every way to press each button less than its cycle.
fn every_idle_combination(door: Door, cycles: [Int]) -> Set<List<Int>> {
  var partial: List<(List<Int>, List<Int>)> = [([], start_of(door))]
  for index, button in door.buttons {
    var longer = List<(List<Int>, List<Int>)>()
    for (counts, from) in partial {
      var position = copy from
      for count in 0..cycles[index] {
        longer.push((counts + [count], position))
        position = press_once(door, position, button)
      }
    }

    partial = longer
  }

  start = start_of(door)
  Set.of(partial.filter(((_, position)) => position == start).map(((counts, _)) => counts))
}

// Everything that adding up the mixtures gives, with full cycles dropped.
fn every_sum(mixtures: [List<Int>], cycles: [Int]) -> Set<List<Int>> {
  var pending: List<List<Int>> = [List.filled(cycles.size, 0)], found = Set.of(pending)
  while pending.pop() is some(counts) {
    for mixture in mixtures {
      sum = List.filled_by(cycles.size, i => (counts[i] + mixture[i]) % cycles[i])
      if not found.has(sum) {
        found.add(sum)
        pending.push(sum)
      }
    }
  }

  found
}

test "a cycle is the fewest presses that bring the dials back" (seed: u64) {
  door = small_door(seed)
  for index, cycle in ints(door.cycles()) {
    var position = start_of(door)
    for count in 1..=cycle {
      position = press_once(door, position, door.buttons[index])
      expect (position == start_of(door)) == (count == cycle)
    }
  }
}

test "the mixtures add up to all the combinations that change nothing" (seed: u64) {
  var door = small_door(seed)

  // The model tries the product of the cycles, so buttons are dropped until that's affordable.
  while product(ints(door.cycles())) > 20_000 { _ = door.buttons.pop() }

  idle = Idle.of(door, Diagonal.of(door))
  expected = every_idle_combination(door, ints(idle.cycles))
  expect every_sum(idle.mixtures().map(counts => ints(counts)), ints(idle.cycles)) == expected
  expect idle.count() == whole(expected.size - 1)
}

fn product(factors: [Int]) -> Int {
  var total = 1
  for factor in factors { total *= factor }
  total
}

test "two buttons that undo each other make a mixture" {
  door = door_of([(10, 0)], [[1], [-1]])
  idle = Idle.of(door, Diagonal.of(door))
  expect idle.mixtures().map(counts => ints(counts)) == [[1, 1]]
  expect idle.count() == whole(9)
}

test "no combination is left out on a door with many dials, or huge ones" (seed: u64) {
  for door in [crowded_door(seed), huge_door(seed)] {
    idle = Idle.of(door, Diagonal.of(door))
    expect idle.cycles == large_model.cycles_of(door)
    expect idle.mixtures().all(counts => position_after(door, counts) == start_of(door))

    // As many combinations lead to each position that can be reached as lead back to the start.
    sums = count_sums(idle.mixtures(), idle.cycles)
    expect sums.mul(count_reachable(door)) == large_model.product(idle.cycles)
    expect idle.count() == sums.sub_int(1)
  }
}

// The door is a dial of 12, with buttons that turn it by 1 and by 3. Each total is the dial's
// position, by one of the moduli.
fn is_accepted(cycles: [Int], basis: [List<Int>], moduli: [Int] = [3, 12]) -> Bool {
  totals = moduli.map(modulus => Total { weights: wholes([1]), modulus: whole(modulus) })
  door = door_of([(12, 0)], [[1], [3]])
  Idle.checked(door, wholes(cycles), basis.map(counts => wholes(counts)), totals) is not none
}

test "combinations that are wrong, or that leave some out, are refused" {
  expect is_accepted([12, 4], [[3, 3], [0, 4]])
  expect not is_accepted([12, 4], [[3, 2], [0, 4]])  // The first moves the dial.
  expect not is_accepted([12, 4], [[6, 2], [0, 4]])  // These don't add up to [3, 3].
  expect not is_accepted([12, 4], [[6, 2], [0, 4]], [6, 12])  // The second button alters 6.
  expect not is_accepted([12, 8], [[3, 3], [0, 8]], [3, 24])  // Going round alters 24.
  expect not is_accepted([12, 4], [[3, 3], [12, 4]])  // The second presses an earlier button.
  expect not is_accepted([12, 4], [[0, 4], [0, 4]])
  expect not is_accepted([12, 4], [[3, 3]])
  expect not is_accepted([6, 4], [[3, 3], [0, 4]])  // 6 presses aren't a cycle.
}
