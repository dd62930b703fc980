import ./idle { Idle }
import ./large_model { count_reachable, crowded_door, has_solution, huge_door }
import ./model { can_open, distances, door_of, goal_of, ints, replay, small_door, start_of }

test "solves just the doors that a player can open" (seed: u64) {
  door = small_door(seed)
  match Diagonal.of(door).solve(door.start(), door.goal()) {
    :solved(counts) => expect replay(door, ints(counts)) == goal_of(door)
    :blocked(obstacles) => {
      expect not can_open(door)
      expect obstacles.size > 0 and obstacles.all(total => total.shows_impossible(door))
    }
  }
}

test "counts the positions that a player can reach" (seed: u64) {
  door = small_door(seed)
  expect Idle.of(door, Diagonal.of(door)).reachable() == whole(distances(door).size)
}

test "an idle combination changes nothing" (seed: u64) {
  door = small_door(seed)
  for counts in Diagonal.of(door).idle_combinations() {
    expect replay(door, ints(counts)) == start_of(door)
  }
}

test "a solution can need more presses than 64 bits hold" {
  // One press short of the button's cycle turns every dial back by one.
  sizes = [1_000_000_007, 1_000_000_009, 998_244_353]
  door = door_of(sizes.map(size => (size, size - 1)), [[1, 1, 1]])
  cycle = whole(sizes[0]).mul_int(sizes[1]).mul_int(sizes[2])
  expect Diagonal.of(door).solve(door.start(), door.goal()) == :solved([cycle.sub_int(1)])
  expect Idle.of(door, Diagonal.of(door)).reachable() == cycle
}

test "the model for large doors agrees with a player on small ones" (seed: u64) {
  door = small_door(seed)
  expect count_reachable(door) == whole(distances(door).size)
  expect has_solution(door) == can_open(door)
}

test "counts the positions of a door with many dials, or huge ones" (seed: u64) {
  for door in [crowded_door(seed), huge_door(seed)] {
    expect Idle.of(door, Diagonal.of(door)).reachable() == count_reachable(door)
  }
}
