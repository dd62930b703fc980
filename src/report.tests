import ./diagonal
import ./model { door_of, wholes }

fn formula_of(weights: [Int]) -> Text {
  door = door_of(weights.map(_ => (7, 0)), [])
  formula(door, Total { weights: wholes(weights), modulus: whole(7) })
}

test "a total is written with its signs, and without weights of 0 or 1" {
  expect formula_of([1, 0, -2, 3]) == "d0 - 2×d2 + 3×d3"
  expect formula_of([0, -1, -1]) == "-d1 - d2"
}

test "a single combination that changes nothing is just listed" {
  door = door_of([(2, 0)], [[1], [1]])
  expect idle_combinations(door, Idle.of(door, diagonal.Diagonal.of(door)))
    .ends_with("Full cycles aside, 1 combination changes nothing:\n  b0 ×1, b1 ×1\n")
}
