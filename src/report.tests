import ./diagonal
import ./door { Dial }
import ./model { door_of, wholes }

fn formula_of(weights: [Int]) -> Text {
  formula_with_names(List.filled_by(weights.size, at => "d{at}"), weights)
}

fn formula_with_names(names: [Text], weights: [Int]) -> Text {
  door = Door { dials: names.map(name => Dial { name, size: 7, start: 0, goal: 0 }), buttons: [] }
  formula(door, Total { weights: wholes(weights), modulus: whole(7) })
}

test "a total is written with its signs, and without weights of 0 or 1" {
  expect formula_of([1, 0, -2, 3]) == "d0 - 2×d2 + 3×d3"
  expect formula_of([0, -1, -1]) == "-d1 - d2"
}

test "a name that looks like arithmetic is marked as a dial's in a total" {
  expect formula_with_names(["1", "2"], [1, 2]) == "(dial 1) + 2×(dial 2)"
  expect formula_with_names(["-x", "x"], [1, 1]) == "(dial -x) + x"
  expect formula_with_names(["x", "2×x", "x×2"], [1, 1, -1]) == "x + (dial 2×x) - (dial x×2)"
  expect formula_with_names(["top-left", "月"], [1, 2]) == "top-left + 2×月"
}

test "a single combination that changes nothing is just listed" {
  door = door_of([(2, 0)], [[1], [1]])
  expect idle_combinations(door, Idle.of(door, diagonal.Diagonal.of(door)))
    .ends_with("Full cycles aside, 1 combination changes nothing:\n  b0 ×1, b1 ×1\n")
}
