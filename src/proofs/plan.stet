// Why visits that pass `Plan.rules_out_fewer` leave no shorter way to open the door.
part of plan

// How far a stage's total is from its value at the goal.
spec fn gap(stage: Stage, position: [Int]) -> Int {
  (stage.at_goal.value() - stage.total.remainder(position)).floor_mod(stage.total.modulus.value())
}

// The fewest presses, but at least one, that add enough to the total to close the gap.
spec fn due(stage: Stage, position: [Int]) -> Int {
  distance = if gap(stage, position) == 0 {
    stage.total.modulus.value()
  } else {
    gap(stage, position)
  }

  (distance - 1).floor_div(max(stage.stride.value(), 1)) + 1
}

// Arriving here after `spent` presses is too late, or no better than a visit that was followed up.
spec fn is_covered(visits: Map<Position, Visit>, position: [Int], spent: Int, bound: Int) -> Bool {
  spent >= bound
    or any visited, visit in visits { visited == position and visit.spent.value() <= spent }
}

// Both choices from each of a stage's visits are covered.
spec fn is_exhausted(plan: Plan, visits: [Map<Position, Visit>], level: Int, bound: Int) -> Bool {
  if not (0 <= level < plan.stages.size and level + 1 < visits.size) { return false }
  stage = plan.stages[level]
  every position, visit in visits[level] {
    spent = visit.spent.value()
    presses = due(stage, position)
    spent >= bound
      or ((gap(stage, position) != 0 or is_covered(visits[level + 1], position, spent, bound))
        and is_covered(
          visits[level],
          moved(plan.door, position, stage.button, presses),
          spent + presses,
          bound,
        ))
  }
}

// Only the stage's own button moves its total.
proof fn button_closes_gap(plan: Plan, level: Int, position: [Int], presses: [Int]) {
  require 0 <= level < plan.stages.size, finishes(plan.door, position, presses)
  require every button in presses { is_pending(plan.stages, level, button) }
  decreases presses.size
  claim plan.stages[level].at_goal.value()
    == (
      plan.stages[level].total.remainder(position)
        + presses.count_of(plan.stages[level].button) * plan.stages[level].stride.value()
    ).floor_mod(plan.stages[level].total.modulus.value())

  stage = plan.stages[level]
  modulus = stage.total.modulus.value()
  stride = stage.stride.value()
  prove is_sound(plan.door, plan.stages, level)
  if presses.last() is some(last) {
    earlier = presses[..presses.size - 1]
    next = moved(plan.door, position, last, 1)
    last_press_first(plan.door, position, presses)
    button_closes_gap(plan, level, next, earlier)
    totals.press_adds(stage.total, plan.door, position, last, 1, next)
    here = stage.total.remainder(position)
    rest = earlier.count_of(stage.button) * stride
    if last == stage.button {
      numbers.reduce_before_adding(stride, here + rest, modulus)
    } else {
      prove stage.total.remainder(plan.door.buttons[last].turns) == 0
    }
  } else {
    nothing_left(plan.door, position, presses)
  }
}

// So the button is either not pressed, and there's no gap, or pressed at least as often as is due.
proof fn enough_presses(stage: Stage, position: [Int], count: Int) {
  require count >= 0, stage.stride.value() > 0
  require stage.at_goal.value()
    == (stage.total.remainder(position) + count * stage.stride.value()).floor_mod(
      stage.total.modulus.value()
    )
  claim if count == 0 { gap(stage, position) == 0 } else { 1 <= due(stage, position) <= count }

  modulus = stage.total.modulus.value()
  added = count * stage.stride.value()

  // The presses add the gap, and perhaps some multiples of the modulus.
  numbers.reduce_before_adding(
    stage.total.remainder(position) + added,
    -stage.total.remainder(position),
    modulus,
  )
  prove gap(stage, position) == added.floor_mod(modulus)
  if count > 0 {
    distance = if gap(stage, position) == 0 { modulus } else { gap(stage, position) }
    quotient_bound(distance - 1, stage.stride.value(), count)
  }
}

spec fn is_complete(plan: Plan, visits: [Map<Position, Visit>], bound: Int) -> Bool {
  visits.size == plan.stages.size + 1
    and (every level in 0..plan.stages.size { is_exhausted(plan, visits, level, bound) })
    and not (visits[plan.stages.size].get(plan.door.goal()) is some(end)
      and end.spent.value() < bound)
}

// Follows a way to the goal through the visits, which it can only leave by reaching the bound.
proof fn follow(
  plan: Plan,
  visits: [Map<Position, Visit>],
  bound: Int,
  level: Int,
  position: [Int],
  spent: Int,
  presses: [Int],
) {
  require is_complete(plan, visits, bound), 0 <= level <= plan.stages.size
  require is_covered(visits[level], position, spent, bound), finishes(plan.door, position, presses)
  require every button in presses { is_pending(plan.stages, level, button) }
  decreases (presses.size, plan.stages.size - level)
  claim spent + presses.size >= bound

  if spent >= bound { return }

  // At the end no button is left to press, so this is the goal, which no visit reaches in time.
  if level == plan.stages.size { return }

  stage = plan.stages[level]
  count = presses.count_of(stage.button)
  prove is_sound(plan.door, plan.stages, level) and is_exhausted(plan, visits, level, bound)
  button_closes_gap(plan, level, position, presses)
  enough_presses(stage, position, count)
  if count == 0 {
    follow(plan, visits, bound, level + 1, position, spent, presses)
  } else {
    now = due(stage, position)
    press_first(plan.door, position, presses, stage.button, now)
    fewer_is_a_part(presses, stage.button, now)
    follow(
      plan,
      visits,
      bound,
      level,
      moved(plan.door, position, stage.button, now),
      spent + now,
      fewer(presses, stage.button, now),
    )
  }
}

proof fn nothing_is_shorter(plan: Plan, visits: [Map<Position, Visit>], bound: Int) {
  require is_complete(plan, visits, bound), is_covered(visits[0], plan.door.start(), 0, bound)
  claim plan.door.needs_at_least(bound)

  prove every play: Play {
    if plan.door.has_buttons(play.presses) and plan.door.is_opened_by(play.presses) {
      play.presses.size >= bound
    }
  } by {
    prove every dial in 0..plan.door.dials.size {
      (plan.door.dials[dial].start + plan.door.turned(play.presses, dial)).floor_mod(
        plan.door.dials[dial].size
      ) == plan.door.dials[dial].goal
    } by {
      door.replay_is_a_sum(plan.door, play.presses, dial)
    }

    follow(plan, visits, bound, 0, plan.door.start(), 0, play.presses)
  }
}
