import random
import ./large_model { crowded_door, has_solution, huge_door, position_after, studio_door }
import ./model { distances, door_of, goal_of, ints, replay, small_door, start_of, wholes }
import ./rescue { Rescue }

fn verdict_on(door: Door, limit: Int = 100_000) -> Verdict {
  decide(door, Diagonal.of(door), limit)
}

fn solution_of(door: Door, limit: Int = 100_000) -> Solution {
  :opens(solution) = verdict_on(door, limit) else panic("the door is impossible")
  solution
}

fn plain_remainder(total: Total, position: [Int]) -> Int {
  var sum = 0
  for dial, weight in ints(total.weights) { sum += weight * position[dial] }
  sum.floor_mod(ints([total.modulus])[0])
}

test "the verdict agrees with a player who tries everything" (seed: u64) {
  door = small_door(seed)
  match verdict_on(door) {
    :opens(solution) => {
      expect replay(door, ints(solution.counts)) == goal_of(door)
      expect solution.is_shortest()
      expect ints(solution.counts).sum() == distances(door)[goal_of(door)]
    }
    :impossible(total) => {
      at_start = plain_remainder(total, start_of(door))
      expect plain_remainder(total, goal_of(door)) != at_start
      for position, _ in distances(door) { expect plain_remainder(total, position) == at_start }
    }
  }
}

fn explanation(dials: [(Int, Int)], turns: [List<Int>]) -> Text {
  :impossible(total) = verdict_on(door_of(dials, turns)) else return "opens"
  "{ints(total.weights)} by {total.modulus}"
}

test "an explanation has few dials and small numbers" {
  expect explanation([(4, 1), (6, 2)], [[1, 1]]) == "[1, 1] by 2"
  expect explanation([(12, 1), (12, 3)], [[1, 1]]) == "[1, -1] by 3"
  expect explanation([(4, 1), (6, 2), (5, 1)], [[1, 1, 0]]) == "[0, 0, 1] by 5"
  expect explanation([(1009, 1), (1013, 1)], [[0, 0]]) == "[1, 0] by 1009"
}

fn dials_of(total: Total) -> List<Int> {
  List.filled_by(total.weights.size, dial => dial).filter(dial => not total.weights[dial].is_zero())
}

// The total that any door gets, without a search for fewer dials.
fn first_total(door: Door) -> Total {
  :blocked(obstacles) = Diagonal.of(door).solve(door.start(), door.goal()) else panic("it opens")
  explain.simplest(door, obstacles)
}

test "a studio door's total has the earliest of the fewest dials, or stays as it is" (seed: u64) {
  for door in [small_door(seed), studio_door(seed, 7, [2, 4, 6, 7, 8, 9, 12, 32, 45, 59, 60])] {
    fewest = large_model.fewest_blocked_dials(door) else continue
    :impossible(total) = verdict_on(door) else panic("the door opens")
    if dials_of(first_total(door)).size == fewest.size {
      expect total == first_total(door)
    } else {
      expect dials_of(total) == fewest
    }
  }
}

test "a search that's cut short claims no more than it has shown" (seed: u64) {
  door = small_door(seed)
  fewest = distances(door).get(goal_of(door)) else return
  for limit in 0..20 {
    solution = solution_of(door, limit)
    expect replay(door, ints(solution.counts)) == goal_of(door)
    expect ints([solution.at_least])[0] <= fewest
    if solution.is_shortest() { expect ints(solution.counts).sum() == fewest }
  }
}

test "no solution is longer than some presses of one button that open the door" (seed: u64) {
  var rng = random.new(seed)
  for drawn in [
    small_door(seed),
    studio_door(seed, 12, [27, 32, 42, 59, 60]),
    crowded_door(seed),
    huge_door(seed),
  ] {
    for most in [4, 30, Int.max_value()] {
      var door = copy drawn, counts = List.filled(drawn.buttons.size, 0)
      counts[rng.below(counts.size)] = rng.below(most)
      for at, goal in position_after(drawn, wholes(counts)) { door.dials[at].goal = goal }

      solution = solution_of(door, limit: rng.below(10))
      expect position_after(door, solution.counts) == goal_of(door)
      expect ints([solution.length()])[0] <= counts.sum()
    }
  }
}

test "a huge number of presses is shown shortest without trying each" {
  sizes = [1_000_000_007, 1_000_000_009, 998_244_353]
  door = door_of(sizes.map(size => (size, size - 1)), [[1, 1, 1]])
  expect solution_of(door, limit: 5).is_shortest()
}

test "dials that share no button are searched one after another" {
  // Each of 20 dials has a button to go forward, and further down the list one to go back.
  turns = List.filled_by(40, button => List.filled_by(20, dial => {
    if button == dial { 1 } else if button == dial + 20 { -1 } else { 0 }
  }))

  solution = solution_of(door_of(List.filled(20, (10, 7)), turns), limit: 1000)
  expect solution.is_shortest() and ints(solution.counts).sum() == 60
}

// An answer that failed one of the program's own checks would panic here.
fn expect_solved_or_rescued(door: Door) {
  match verdict_on(door, limit: 200) {
    :opens(solution) => expect position_after(door, solution.counts) == goal_of(door)
    :impossible(_) => {
      expect not has_solution(door)
      rescued = Rescue.of(door, Diagonal.of(door), [], 200)
      expect position_after(rescued.door, rescued.solution.counts) == goal_of(door)
    }
  }
}

test "a door with many dials is solved or rescued" (seed: u64) {
  expect_solved_or_rescued(crowded_door(seed))
}

test "a door with huge dials and turns is solved or rescued" (seed: u64) {
  expect_solved_or_rescued(huge_door(seed))
}
