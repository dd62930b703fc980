// Decides whether a door opens. Nothing is returned from here until a proved check has accepted it.
import big { Integer }
import ./counting { values }
import ./diagonal { Diagonal }
import ./difficulty { Rows }
import ./door { Counts, Door, Play, can_be_pressed, follows, presses_for, restarting }
import ./explain
import ./few_wires { rescues_need, wires_changed }
import ./numbers { whole }
import ./one_button
import ./one_wire { Change }
import ./rewire { Rewiring }
import ./search
import ./shorten
import ./totals { Total, totals_need }

// No solution has fewer than `at_least` presses.
pub data Solution { counts: Counts, at_least: Integer }

pub fn Solution.length(self) -> Integer { numbers.sum(@counts) }

pub fn Solution.is_shortest(self) -> Bool {
  claim result == (@counts.sum(count => count.value()) == @at_least.value())

  @length().compare(@at_least) == 0
}

// Replaying the solution, in any order, leaves every dial on its goal.
pub spec fn Solution.opens(self, door: Door) -> Bool {
  @counts.size == door.buttons.size
    and (every count in @counts { count.value() >= 0 })
    and every play: Play {
      if follows(play.presses, @counts) { door.is_opened_by(play.presses) }
    }
}

// Nothing opens the door in fewer presses than the bound.
pub spec fn Solution.is_bounded(self, door: Door) -> Bool { door.needs_at_least(@at_least.value()) }

// The solution is no longer than any way that presses just one button.
pub spec fn Solution.rivals_one_button(self, door: Door) -> Bool {
  door.one_button_needs(@counts.sum(count => count.value()))
}

// If the door's start is in a counted row, the solution has that row's presses, and so has its
// bound.
pub spec fn Solution.agrees_with(self, rows: Rows) -> Bool {
  every length in 0..rows.counts.size {
    if rows.door.takes(rows.door.start(), length) {
      @counts.sum(count => count.value()) == length and @at_least.value() == length
    }
  }
}

// A player can really make a solution's presses, however many there are.
pub proof fn solution_can_be_played(solution: Solution, door: Door) {
  require solution.opens(door)
  claim door.can_be_opened()

  can_be_pressed(door, values(solution.counts))
}

pub type Verdict = opens(Solution) | impossible(Total)

pub fn Verdict.solution(self) -> Solution? {
  if self is :opens(solution) { solution } else { none }
}

// The search for a shortest solution keeps at most about `search_limit` positions.
pub fn decide(door: Door, diagonal: Diagonal, search_limit: Int) -> Verdict {
  claim if result is :opens(solution) { solution.opens(door) and solution.is_bounded(door) }
  claim if result is :opens(solution) { solution.rivals_one_button(door) }
  claim if result is :opens(solution) and solution.is_shortest() {
    door.needs_at_least(solution.counts.sum(count => count.value()))
  }

  // An impossible door comes with a total whose remainder no presses alter, and really can't open.
  claim if result is :impossible(total) { total.blocks(door) }
  claim if result is :impossible(_) {
    every play: Play { not door.is_opened_by(play.presses) }
  }

  // A studio door is never explained with more dials than it needs.
  claim if result is :impossible(total) and door.is_studio() {
    totals_need(door, total.dial_count())
  }

  match diagonal.solve(door.start(), door.goal()) {
    :solved(first) => {
      findings = search.shortest(door, numbers.sum(first), search_limit)
      short = findings.found else shorten.shorten(door, diagonal, first, findings.at_least)
      counts = one_button.improved(door, short)
      if not door.leads_to(counts, door.goal()) { panic("the solution misses the goal") }
      :opens(Solution { counts, at_least: findings.at_least })
    }
    :blocked(obstacles) => {
      first = explain.simplest(door, obstacles)
      total = if door.is_studio() { explain.with_fewest_dials(door, first) } else { first }
      if not total.shows_impossible(door) { panic("the total doesn't rule the goal out") }
      :impossible(total)
    }
  }
}

// Makes the door's own solution a shortest one, if its start is in a counted row.
pub fn settled(own: Solution, rows: Rows) -> Solution {
  proved require own.opens(rows.door), own.is_bounded(rows.door), own.rivals_one_button(rows.door)
  claim result.opens(rows.door)
    and result.is_bounded(rows.door)
    and result.rivals_one_button(rows.door)
  claim result.agrees_with(rows)

  // Past the counted rows nothing changes, and in them, presses that are as few stay.
  claim if rows.door.needs_from(rows.door.start(), rows.counts.size) { result == own }
  claim if own.length() == result.length() { result.counts == own.counts }

  door = rows.door
  presses = whole(rows.presses_from(door.start()) else return own)
  proof restarting(door, door, presses.value())
  counts = if own.length() == presses { own.counts } else { rows.solution_from(door.start()) }
  if not door.leads_to(counts, door.goal()) or numbers.sum(counts) != presses {
    panic("the door doesn't open in its row's presses")
  }

  Solution { counts, at_least: presses }
}

// `door` is the door after the rewiring, and `solution` opens it.
pub data Rescue { rewiring: Rewiring, door: Door, solution: Solution }

// How many wires differ from this door's, which has to be the one that was rescued.
pub fn Rescue.wire_count(self, door: Door) -> Size {
  require @rewiring.button < min(door.buttons.size, @door.buttons.size),
    @door.dials.size == door.dials.size
  claim result == wires_changed(door, @door, @rewiring.button)

  var count = 0
  for dial, turn in @door.buttons[@rewiring.button].turns {
    if turn != door.buttons[@rewiring.button].turns[dial] { count += 1 }
  }

  count
}

// Whether one wire has been changed, and no smaller change to any wire would do, even a kept one.
pub spec fn Rescue.is_smallest_for(self, door: Door) -> Bool {
  any change: Change { change.makes(door, @door) and change.is_smallest(door) }
}

// Whether one wire has been changed, and of the buttons that aren't kept, no smaller change would
// do. Nor would one of the same size that comes first in a tie.
pub spec fn Rescue.is_first_for(self, door: Door, kept: [Text]) -> Bool {
  any change: Change { change.makes(door, @door) and change.is_first(door, kept) }
}

// Whether no change to fewer wires of any one button would do, but for those in `kept`.
pub spec fn Rescue.has_fewest_wires_for(self, door: Door, kept: [Text]) -> Bool {
  rescues_need(door, kept, wires_changed(door, @door, @rewiring.button))
}

spec fn Rescue.has_its_merit(self, door: Door, kept: [Text]) -> Bool {
  is_outdone = @rewiring.is_outdone
  match @rewiring.merit {
    :fewest_steps => {
      wires_changed(door, @door, @rewiring.button) <= 1
        and @is_first_for(door, kept)
        and (is_outdone or @is_smallest_for(door))
    }
    :fewest_wires => {
      one_wire.is_not_enough(door, kept)
        and @has_fewest_wires_for(door, kept)
        and (is_outdone or @has_fewest_wires_for(door, []))
    }
    :best_effort => one_wire.is_not_enough(door, kept) and not door.is_studio()
  }
}

// The rewired door opens, and differs from this one in just the named button, which isn't kept.
pub spec fn Rescue.rescues(self, door: Door, kept: [Text]) -> Bool {
  @solution.opens(@door)
    and @door.dials == door.dials
    and @door.buttons.size == door.buttons.size
    and (every other in 0..door.buttons.size {
      other == @rewiring.button or @door.buttons[other] == door.buttons[other]
    })
    and door.may_rewire(@rewiring.button, kept)
    and @has_its_merit(door, kept)
    and (if kept.is_empty() { not @rewiring.is_outdone })
}

// The door has to be impossible, and to have a button that isn't named in `kept`.
pub fn rescue(door: Door, diagonal: Diagonal, kept: [Text], search_limit: Int) -> Rescue {
  claim result.solution.opens(result.door) and result.solution.is_bounded(result.door)
  claim result.solution.rivals_one_button(result.door)

  // The dials, their starts and their goals stay as they were, and so do all the buttons but one.
  claim result.door.dials == door.dials and result.door.buttons.size == door.buttons.size
  claim every other in 0..door.buttons.size {
    other == result.rewiring.button or result.door.buttons[other] == door.buttons[other]
  }

  // A kept button is never rewired.
  claim every at, button in door.buttons {
    if kept.has(button.name) { result.door.buttons[at] == button }
  }

  claim if result.rewiring.merit is :fewest_steps {
    result.is_first_for(door, kept)
  } else {
    one_wire.is_not_enough(door, kept)
  }

  // If one wire isn't enough for a studio door, it gets as few as possible.
  claim if result.rewiring.merit is :fewest_wires { result.has_fewest_wires_for(door, kept) }
  claim if door.is_studio() { result.rewiring.merit is not :best_effort }

  rewiring = rewire.propose(door, diagonal, kept)
  rewired = rewiring.applied_to(door)
  :opens(solution) = decide(rewired, Diagonal.of(rewired), search_limit) else {
    panic("the rewired door is still impossible")
  }

  Rescue { rewiring, door: rewired, solution }
}
