// Decides whether a door opens. Nothing is returned from here until a proved check has accepted it.
import big { Integer }
import ./diagonal { Diagonal }
import ./door { Counts, Door, follows }
import ./explain
import ./numbers
import ./search
import ./shorten
import ./totals { Total }

// No solution has fewer than `at_least` presses.
pub data Solution { counts: Counts, at_least: Integer }

pub fn Solution.length(self) -> Integer { numbers.sum(@counts) }

pub fn Solution.is_shortest(self) -> Bool { @length().compare(@at_least) == 0 }

pub type Verdict = opens(Solution) | impossible(Total)

// The search for a shortest solution keeps at most about `search_limit` positions.
pub fn decide(door: Door, diagonal: Diagonal, search_limit: Int) -> Verdict {
  // Replaying a solution, in any order, leaves every dial on its goal.
  claim if result is :opens(solution) {
    solution.counts.size == door.buttons.size
      and (every count in solution.counts { count.value() >= 0 })
      and every presses: [Int] {
        if follows(presses, solution.counts) { door.is_opened_by(presses) }
      }
  }

  // Nothing opens the door in fewer presses than the bound, or than a solution that's called
  // shortest.
  claim if result is :opens(solution) { door.needs_at_least(solution.at_least.value()) }
  claim if result is :opens(solution) and solution.is_shortest() {
    door.needs_at_least(solution.counts.sum(count => count.value()))
  }

  // An impossible door comes with a total whose remainder no presses alter, and really can't open.
  claim if result is :impossible(total) { total.blocks(door) }
  claim if result is :impossible(_) {
    every presses: [Int] { not door.is_opened_by(presses) }
  }

  match diagonal.solve(door.start(), door.goal()) {
    :solved(first) => {
      findings = search.shortest(door, numbers.sum(first), search_limit)
      counts = findings.found else shorten.shorten(door, diagonal, first, findings.at_least)
      if not door.leads_to(counts, door.goal()) { panic("the solution misses the goal") }
      :opens(Solution { counts, at_least: findings.at_least })
    }
    :blocked(obstacles) => {
      total = explain.simplest(door, obstacles)
      if not total.shows_impossible(door) { panic("the total doesn't rule the goal out") }
      :impossible(total)
    }
  }
}
