// Makes the plan for a search: an order of the buttons, and the strictest total for each.
import ./door { Door }
import ./echelon
import ./equations { Equations }
import ./plan { Plan, Stage }
import ./totals { Total }

pub fn plan_for(door: Door) -> Plan {
  claim identical(result.door, door)

  Plan.checked(door, stages_for(door, button_order(door))) else panic("the plan isn't sound")
}

// For each button in the door's own order, the strictest total that no later button alters.
pub fn totals_in_order(door: Door) -> List<Total> {
  stages_for(door, List.filled_by(door.buttons.size, button => Size(button)))
    .map(stage => stage.total)
}

fn stages_for(door: Door, order: [Size]) -> List<Stage> {
  // With the last button's column first, each pivot is a total that no later button alters.
  last_first = order.reversed()
  width = last_first.size
  Equations { rows, modulus } =
    Equations.of(Door { ..door, buttons: last_first.map(button => door.buttons[button]) })
  pivots = echelon.pivots(rows, List.filled(width + door.dials.size, modulus), width)

  stages = List.filled_by(width, column => {
    total = Total { weights: copy pivots[column][width..], modulus: copy modulus }
    Stage {
      button: last_first[column],
      total,
      stride: pivots[column][column],
      at_goal: total.remainder_at(door.goal()),
    }
  })

  stages.reversed()
}

// A search has fewer positions to tell apart when few dials are half set. So this keeps taking the
// buttons of the dial that has the fewest left.
fn button_order(door: Door) -> List<Size> {
  var order = List<Size>(), left = List.filled_by(door.buttons.size, button => Size(button))
  while not left.is_empty() {
    groups =
      List.filled_by(door.dials.size, dial => left.filter(button => is_wired(door, button, dial)))
    next = groups.filter(group => not group.is_empty()).min_by(group => group.size) else left
    order.extend(next)
    left = left.filter(button => not next.has(button))
  }

  order
}

fn is_wired(door: Door, button: Size, dial: Size) -> Bool {
  door.buttons[button].turns[dial] % door.dials[dial].size != 0
}
