// Decides whether a door opens. Nothing is returned from here until a proved check has accepted it.
import ./diagonal { Diagonal }
import ./door { Counts, Door, follows }
import ./explain
import ./totals { Total }

pub data Solution { counts: Counts }

pub type Verdict = opens(Solution) | impossible(Total)

pub fn decide(door: Door, diagonal: Diagonal) -> Verdict {
  // Replaying a solution, in any order, leaves every dial on its goal.
  claim if result is :opens(solution) {
    solution.counts.size == door.buttons.size
      and (every count in solution.counts { count.value() >= 0 })
      and every presses: [Int] {
        if follows(presses, solution.counts) { door.is_opened_by(presses) }
      }
  }

  // An impossible door comes with a total whose remainder no presses alter, and really can't open.
  claim if result is :impossible(total) { total.blocks(door) }
  claim if result is :impossible(_) {
    every presses: [Int] { not door.is_opened_by(presses) }
  }

  match diagonal.solve(door.start(), door.goal()) {
    :solved(counts) => {
      if not door.leads_to(counts, door.goal()) { panic("the solution misses the goal") }
      :opens(Solution { counts })
    }
    :blocked(obstacles) => {
      total = explain.simplest(door, obstacles)
      if not total.shows_impossible(door) { panic("the total doesn't rule the goal out") }
      :impossible(total)
    }
  }
}
