// How to rule out every short way to open a door, without trying each.
//
// The order of presses doesn't matter, so a plan takes the buttons one at a time, in stages. Each
// stage has a total that no later button can alter. So that stage's button has to bring the total
// to its value at the goal, and only the numbers of presses that do so need to be followed.
part proofs/plan

import big { Integer }
import ./door {
  Door, Play, Position, fewer, fewer_is_a_part, finishes, last_press_first, moved, nothing_left,
  press_first,
}
import ./numbers { is_less, modulo, quotient, whole }
import ./totals { Total }

pub data Stage {
  button: Size,
  total: Total,
  stride: Integer,   // What a press adds to the total, from 1 up to the modulus.
  at_goal: Integer,  // The total's remainder at the goal.
}

pub type Plan { pub readonly door: Door, pub readonly stages: List<Stage> }
  claim every level in 0..@stages.size { is_sound(@door, @stages, level) }
  claim every button in 0..@door.buttons.size { is_pending(@stages, 0, button) }

// Whether a stage from `level` on presses this button.
spec fn is_pending(stages: [Stage], level: Int, button: Int) -> Bool {
  any later in max(level, 0)..stages.size { stages[later].button == button }
}

spec fn is_sound(door: Door, stages: [Stage], level: Int) -> Bool {
  if not (0 <= level < stages.size) { return false }
  stage = stages[level]
  stage.button < door.buttons.size
    and stage.total.fits(door)
    and stage.stride.value() > 0
    and stage.stride.value().floor_mod(stage.total.modulus.value())
      == stage.total.remainder(door.buttons[stage.button].turns)
    and stage.at_goal.value() == stage.total.remainder(door.goal())
    and every later in level + 1..stages.size {
      stages[later].button < door.buttons.size
        and stage.total.remainder(door.buttons[stages[later].button].turns) == 0
    }
}

// Returns none if the stages leave out a button, or if one of them isn't as Stage describes.
pub fn Plan.checked(door: Door, stages: [Stage]) -> Plan? {
  claim if result is some(plan) { identical(plan.door, door) }

  for button in 0..door.buttons.size {
    if not stages.any(stage => stage.button == button) { return none }
  }

  for level in 0..stages.size {
    if not check_stage(door, stages, level) { return none }
  }

  Plan { door, stages }
}

fn check_stage(door: Door, stages: [Stage], level: Size) -> Bool {
  require level < stages.size
  claim if result { is_sound(door, stages, level) }

  Stage { button, total, stride, at_goal } = stages[level]
  if stages.any(stage => stage.button >= door.buttons.size) or not total.check_fits(door) {
    return false
  }

  for later in level + 1..stages.size {
    if not total.remainder_at(door.buttons[stages[later].button].turns).is_zero() { return false }
  }

  stride.sign() > 0
    and modulo(stride, total.modulus) == total.remainder_at(door.buttons[button].turns)
    and at_goal == total.remainder_at(door.goal())
}

// What's worth doing from a position: going on to the next stage, if the total is already right,
// and pressing the stage's button until it next may be.
pub data Choices { may_go_on: Bool, presses: Integer, after: Position }

pub fn Plan.choices(self, level: Size, position: [Int]) -> Choices {
  require level < @stages.size, position.size == @door.dials.size
  claim result.may_go_on == (gap(@stages[level], position) == 0)
  claim result.presses.value() == due(@stages[level], position)
  claim result.after == moved(@door, position, @stages[level].button, result.presses.value())

  stage = @stages[level]
  short_by = modulo(stage.at_goal.sub(stage.total.remainder_at(position)), stage.total.modulus)
  distance = if short_by.is_zero() { stage.total.modulus } else { short_by }
  presses = quotient(distance.sub_int(1), stage.stride).add_int(1)
  Choices {
    may_go_on: short_by.is_zero(),
    presses,
    after: @door.press(position, stage.button, presses),
  }
}

// How a position was reached: with `spent` presses, of which `in_stage` were of the stage's button.
pub data Visit { spent: Integer, in_stage: Integer }

// For each stage, and then for the end, the positions that a search has reached.
pub type Visits = List<Map<Position, Visit>>

// Returns true if the visits follow every choice until it has taken `bound` presses, and none ends
// at the goal before then. It makes no difference how they were found.
pub fn Plan.rules_out_fewer(self, visits: [Map<Position, Visit>], bound: Integer) -> Bool {
  claim if result { @door.needs_at_least(bound.value()) }

  if visits.size != @stages.size + 1 { return false }
  if not check_covered(visits[0], @door.start(), whole(0), bound) { return false }
  if visits[@stages.size].get(@door.goal()) is some(end) and is_less(end.spent, bound) {
    return false
  }

  for level in 0..@stages.size {
    // Every choice at the earlier stages has been followed.
    invariant every done in 0..level { is_exhausted(self, visits, done, bound.value()) }

    if not @check_exhausted(visits, level, bound) { return false }
  }

  proof nothing_is_shorter(self, visits, bound.value())
  true
}

fn Plan.check_exhausted(self, visits: [Map<Position, Visit>], level: Size, bound: Integer) -> Bool {
  require level < @stages.size, visits.size == @stages.size + 1
  claim if result { is_exhausted(self, visits, level, bound.value()) }

  for position, visit in visits[level] {
    if not is_less(visit.spent, bound) { continue }
    if position.size != @door.dials.size { return false }
    next = @choices(level, position)
    if next.may_go_on and not check_covered(visits[level + 1], position, visit.spent, bound) {
      return false
    }

    if not check_covered(visits[level], next.after, visit.spent.add(next.presses), bound) {
      return false
    }
  }

  true
}

fn check_covered(
  visits: Map<Position, Visit>,
  position: [Int],
  spent: Integer,
  bound: Integer,
) -> Bool {
  claim result == is_covered(visits, position, spent.value(), bound.value())

  not is_less(spent, bound)
    or (visits.get(position) is some(visit) and not is_less(spent, visit.spent))
}
