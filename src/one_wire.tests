import ./large_model { crowded_door, has_solution, huge_door, tight_door }
import ./model

// Any dial that isn't left out costs as much again as solving the door did.
test "a dial is left out just when the others can't all be put on their goals" (seed: u64) {
  for door in [model.small_door(seed), tight_door(seed), crowded_door(seed), huge_door(seed)] {
    if has_solution(door) { continue }
    for dial, is_left_out in dials_left_out(door, Diagonal.of(door)) {
      var dials = door.dials
      dials[dial] = Dial { name: "ignored", size: 1, start: 0, goal: 0 }
      expect is_left_out == not has_solution(Door { dials, buttons: door.buttons })
    }
  }
}
