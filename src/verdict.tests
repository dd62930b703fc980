import ./model { distances, door_of, goal_of, ints, replay, small_door, start_of }

fn verdict_on(door: Door) -> Verdict { decide(door, Diagonal.of(door)) }

fn plain_remainder(total: Total, position: [Int]) -> Int {
  var sum = 0
  for dial, weight in ints(total.weights) { sum += weight * position[dial] }
  sum.floor_mod(ints([total.modulus])[0])
}

test "the verdict agrees with a player who tries everything" (seed: u64) {
  door = small_door(seed)
  match verdict_on(door) {
    :opens(solution) => expect replay(door, ints(solution.counts)) == goal_of(door)
    :impossible(total) => {
      at_start = plain_remainder(total, start_of(door))
      expect plain_remainder(total, goal_of(door)) != at_start
      for position, _ in distances(door) { expect plain_remainder(total, position) == at_start }
    }
  }
}

fn explanation(dials: [(Int, Int)], turns: [List<Int>]) -> Text {
  :impossible(total) = verdict_on(door_of(dials, turns)) else return "opens"
  "{ints(total.weights)} by {total.modulus}"
}

test "an explanation has few dials and small numbers" {
  expect explanation([(4, 1), (6, 2)], [[1, 1]]) == "[1, 1] by 2"
  expect explanation([(12, 1), (12, 3)], [[1, 1]]) == "[1, -1] by 3"
  expect explanation([(4, 1), (6, 2), (5, 1)], [[1, 1, 0]]) == "[0, 0, 1] by 5"
  expect explanation([(1009, 1), (1013, 1)], [[0, 0]]) == "[1, 0] by 1009"
}
