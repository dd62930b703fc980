import random
import ./model { door_of, goal_of, ints, replay, small_door, wholes }

// Returns the equations' first solution and the shortened one.
fn before_and_after(door: Door, allowed: Int = most_effort) -> (List<Int>, List<Int>)? {
  diagonal = Diagonal.of(door)
  :solved(first) = diagonal.solve(door.start(), door.goal()) else return none
  var effort = Effort { left: allowed }
  (ints(first), ints(shorten_with(door, diagonal, first, edit effort)))
}

test "a shortened solution still opens the door, and is no longer" (seed: u64, little: u8) {
  door = small_door(seed)
  for effort in [Int(little), most_effort] {
    (before, after) = before_and_after(door, effort) else return
    expect replay(door, after) == goal_of(door)
    expect after.sum() <= before.sum()
  }
}

test "a huge dial is turned the short way round" {
  door = door_of([(1_000_000_000, 700_000_000)], [[1], [-1]])
  expect before_and_after(door)?.1 == [0, 300_000_000]
}

test "dials with no common factor get a solution of sensible length" {
  sizes = [11, 13, 17, 19, 23, 29, 31, 37]
  turns = List.filled_by(8, button => sizes.map(size => (button + 2).pow(button + 3) % size))
  planted = [3, 1, 4, 1, 5, 9, 2, 6]
  goal = replay(door_of(sizes.map(size => (size, 0)), turns), planted)
  door = door_of(List.filled_by(8, dial => (sizes[dial], goal[dial])), turns)

  (before, after) = before_and_after(door) else panic("the planted presses open the door")
  expect before.sum() > 1_000_000
  expect after == planted
}

test "descents share their effort, and stop when it's spent" {
  var effort = Effort { left: 10 }
  idle = [wholes([-1, -1])]
  cycles = wholes([1000, 1000])
  expect ints(descend(wholes([500, 400]), idle, cycles, edit effort)) == [499, 399]
  expect ints(descend(wholes([500, 400]), idle, cycles, edit effort)) == [500, 400]
}

// Doubles a step that helps, one doubling at a time.
fn follow_slowly(counts: [Int], combination: [Int], direction: Int, cycles: [Int]) -> List<Int> {
  var best = copy counts, times = direction
  loop {
    next =
      List.filled_by(best.size, at => (best[at] + times * combination[at]).floor_mod(cycles[at]))
    if next.sum() >= best.sum() { return best }
    best = next
    times *= 2
  }
}

test "a leap ends where single doublings do" (seed: u64) {
  var rng = random.new(seed)
  for _ in 0..20 {
    cycles = List.filled_by(1 + rng.below(4), _ => 1 + rng.below(1 << rng.below(20)))
    counts = cycles.map(cycle => rng.below(cycle))
    combination = cycles.map(_ => rng.below(9) - 4)
    for direction in [1, -1] {
      var descent = Descent { counts: wholes(counts), cycles: wholes(cycles) }
      var effort = Effort { left: most_effort }
      descent.follow(wholes(combination), direction, edit effort)
      expect ints(descent.counts) == follow_slowly(counts, combination, direction, cycles)
    }
  }
}
