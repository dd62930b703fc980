// Decides whether a door opens. Nothing is returned from here until a proved check has accepted it.
import big { Integer }
import ./counting { values }
import ./diagonal { Diagonal }
import ./difficulty { Rows }
import ./door { Counts, Door, Play, can_be_pressed, follows, presses_for, restarting }
import ./explain
import ./numbers { whole }
import ./one_button
import ./search
import ./shorten
import ./totals { Total, totals_need }

// No solution has fewer than `at_least` presses.
pub data Solution { counts: Counts, at_least: Integer }

pub fn Solution.length(self) -> Integer { numbers.sum(@counts) }

pub fn Solution.is_shortest(self) -> Bool {
  claim result == (@counts.sum(count => count.value()) == @at_least.value())

  @length().compare(@at_least) == 0
}

// Replaying the solution, in any order, leaves every dial on its goal.
pub spec fn Solution.opens(self, door: Door) -> Bool {
  @counts.size == door.buttons.size
    and (every count in @counts { count.value() >= 0 })
    and every play: Play {
      if follows(play.presses, @counts) { door.is_opened_by(play.presses) }
    }
}

// Nothing opens the door in fewer presses than the bound.
pub spec fn Solution.is_bounded(self, door: Door) -> Bool { door.needs_at_least(@at_least.value()) }

// The solution is no longer than any way that presses just one button.
pub spec fn Solution.rivals_one_button(self, door: Door) -> Bool {
  door.one_button_needs(@counts.sum(count => count.value()))
}

// What has to be true of every solution that's reported.
pub spec fn Solution.is_fit_to_report(self, door: Door) -> Bool {
  @opens(door) and @is_bounded(door) and @rivals_one_button(door)
}

// The solution has this many presses, and so has its bound, so it's called the shortest.
pub spec fn Solution.is_shortest_at(self, presses: Int) -> Bool {
  @counts.sum(count => count.value()) == presses and @at_least.value() == presses
}

// If the door's start is in a counted row, the solution has that row's presses, as the shortest.
pub spec fn Solution.agrees_with(self, rows: Rows) -> Bool {
  every length in 0..rows.counts.size {
    if rows.door.takes(rows.door.start(), length) { @is_shortest_at(length) }
  }
}

// A player can really make a solution's presses, however many there are.
pub proof fn solution_can_be_played(solution: Solution, door: Door) {
  require solution.opens(door)
  claim door.can_be_opened()

  can_be_pressed(door, values(solution.counts))
}

pub type Verdict = opens(Solution) | impossible(Total)

pub fn Verdict.solution(self) -> Solution? {
  if self is :opens(solution) { solution } else { none }
}

pub spec fn Verdict.is_true_of(self, door: Door) -> Bool {
  match self {
    :opens(solution) => door.can_be_opened() and solution.is_fit_to_report(door)

    // No presses alter the total's remainder, and on a studio door no total with fewer dials would
    // do.
    :impossible(total) => not door.can_be_opened()
      and total.blocks(door)
      and (if door.is_studio() { totals_need(door, total.dial_count()) })
  }
}

// The search for a shortest solution keeps at most about `search_limit` positions.
pub fn decide(door: Door, diagonal: Diagonal, search_limit: Int) -> Verdict {
  claim result.is_true_of(door)

  match diagonal.solve(door.start(), door.goal()) {
    :solved(first) => {
      findings = search.shortest(door, numbers.sum(first), search_limit)
      short = findings.found else shorten.shorten(door, diagonal, first, findings.at_least)
      counts = one_button.improved(door, short)
      if not door.leads_to(counts, door.goal()) { panic("the solution misses the goal") }
      solution = Solution { counts, at_least: findings.at_least }
      proof solution_can_be_played(solution, door)
      :opens(solution)
    }
    :blocked(obstacles) => {
      first = explain.simplest(door, obstacles)
      total = if door.is_studio() { explain.with_fewest_dials(door, first) } else { first }
      if not total.shows_impossible(door) { panic("the total doesn't rule the goal out") }
      :impossible(total)
    }
  }
}

// Makes the door's own solution a shortest one, if its start is in a counted row.
pub fn Solution.improved_by(self, rows: Rows) -> Solution {
  proved require @is_fit_to_report(rows.door)
  claim result.is_fit_to_report(rows.door) and result.agrees_with(rows)

  // Past the counted rows nothing changes, and in them, presses that are as few stay.
  claim if rows.door.needs_from(rows.door.start(), rows.counts.size) { result == self }
  claim if @length() == result.length() { result.counts == @counts }

  presses = rows.presses_from(rows.door.start()) else return self
  proof restarting(rows.door, rows.door, presses)
  Solution.from_row(rows, rows.door, presses, self)
}

// A shortest solution for the rows' door, or a scramble of it, whose start is in this counted row.
// The presses of a `known` solution stay if they're as few.
pub fn Solution.from_row(rows: Rows, door: Door, presses: Int, known: Solution?) -> Solution {
  proved require door.needs_at_least(presses)
  claim result.is_fit_to_report(door) and result.is_shortest_at(presses)

  counts = if known is some(solution) and solution.length() == whole(presses) {
    solution.counts
  } else {
    rows.solution_from(door.start())
  }

  Solution.checked(door, counts, presses)
}

// Replays counts that should open the door in the fewest presses that it needs.
pub fn Solution.checked(door: Door, counts: Counts, presses: Int) -> Solution {
  proved require door.needs_at_least(presses)
  claim result.is_fit_to_report(door) and result.is_shortest_at(presses) and result.counts == counts

  if not door.leads_to(counts, door.goal()) or numbers.sum(counts) != whole(presses) {
    panic("the door doesn't open in that many presses")
  }

  Solution { counts, at_least: whole(presses) }
}
