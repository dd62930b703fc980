import ./model { door_of, wholes }

// A dial of 12 that has to get to 7, with buttons that turn it by 1 and by 3.
fn clock() -> Door { door_of([(12, 7)], [[1], [3]]) }

fn stage_of(button: Size, modulus: Int, stride: Int) -> Stage {
  total = Total { weights: wholes([1]), modulus: whole(modulus) }
  Stage { button, total, stride: whole(stride), at_goal: whole(7 % modulus) }
}

fn clock_plan() -> Plan {
  Plan.checked(clock(), [stage_of(0, 3, 1), stage_of(1, 12, 3)]) else panic("the plan is sound")
}

// Each stage's visits are pairs of the dial's position and the presses spent.
fn visits_of(levels: [List<(Int, Int)>]) -> Visits {
  levels.map(
    level => Map.of(
      level,
      ((at, spent)) => (List.filled(1, at), Visit { spent: whole(spent), in_stage: whole(0) }),
    )
  )
}

test "a plan that could miss a solution is refused" {
  expect Plan.checked(clock(), [stage_of(1, 12, 3)]) is none  // It leaves out a button.
  expect Plan.checked(clock(), [stage_of(0, 12, 1), stage_of(1, 12, 3)]) is none  // 3 alters it.
  expect Plan.checked(clock(), [stage_of(0, 3, 2), stage_of(1, 12, 3)]) is none  // It adds 1.
  expect Plan.checked(clock(), [stage_of(0, 3, 1), stage_of(1, 5, 3)]) is none  // 5 doesn't fit.
}

test "a stage skips to the presses that put its total right" {
  expect clock_plan().choices(1, [1]) == Choices { may_go_on: false, presses: whole(2), after: [7] }
  expect clock_plan().choices(0, [1]) == Choices { may_go_on: true, presses: whole(3), after: [4] }
}

test "visits rule out just the lengths that they've followed every choice to" {
  plan = clock_plan()
  expect plan.rules_out_fewer(visits_of([[(0, 0), (1, 1)], [(1, 1)], []]), whole(3))
  expect not plan.rules_out_fewer(visits_of([[(0, 0), (1, 1)], [(1, 1)], []]), whole(4))
  expect not plan.rules_out_fewer(visits_of([[(0, 0), (1, 1)], [], []]), whole(3))
  expect not plan.rules_out_fewer(visits_of([[], [], []]), whole(1))

  reaching_goal = visits_of([[(0, 0), (1, 1)], [(1, 1), (7, 3)], [(7, 3)]])
  expect not plan.rules_out_fewer(reaching_goal, whole(4))
}
