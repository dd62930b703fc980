// Looks for a shortest solution, by following a plan's choices in order of the presses they take.
import big { Integer }
import ./door { Counts, Door, Position }
import ./numbers { is_less, whole }
import ./plan { Plan, Visit, Visits }
import ./planner
import ./vectors

// `found` is a solution with `at_least` presses, if the search got to one.
pub data Findings { at_least: Integer, found: Counts? }

// Stops at the first solution, at `known` presses, or once it has kept `limit` positions.
pub fn shortest(door: Door, known: Integer, limit: Int) -> Findings {
  claim door.needs_at_least(result.at_least.value())

  plan = planner.plan_for(door)
  var search = Search { visits: List.filled(plan.stages.size + 1, Map()), queue: Heap(), known }
  findings = search.run(plan, limit)
  if not plan.rules_out_fewer(search.visits, findings.at_least) {
    panic("the search missed a choice")
  }

  findings
}

type Pending { level: Size, position: Position, visit: Visit }

type Search { visits: Visits, queue: Heap<Pending>, known: Integer, kept: Int = 0 }

// Of two that have taken as many presses, the one that's nearer the end goes first.
fn is_sooner(a: Pending, b: Pending) -> Bool {
  order = a.visit.spent.compare(b.visit.spent)
  order < 0 or (order == 0 and a.level > b.level)
}

fn Search.run(edit self, plan: Plan, limit: Int) -> Findings {
  @offer(0, plan.door.start(), Visit { spent: whole(0), in_stage: whole(0) })
  while @queue.pop(is_sooner) is some(Pending { level, position, visit }) {
    if @visits[level][position] != visit { continue }  // A better way here has been followed.

    // The stages' totals leave only the goal at the end.
    if level == plan.stages.size {
      return Findings { at_least: visit.spent, found: @trace_back(plan) }
    }

    if @kept >= limit { return Findings { at_least: visit.spent, found: none } }

    next = plan.choices(level, position)
    if next.may_go_on {
      @offer(level + 1, position, Visit { spent: visit.spent, in_stage: whole(0) })
    }

    @offer(level, next.after, Visit {
      spent: visit.spent.add(next.presses),
      in_stage: visit.in_stage.add(next.presses),
    })
  }

  Findings { at_least: @known, found: none }
}

fn Search.offer(edit self, level: Size, position: [Int], visit: Visit) {
  if not is_less(visit.spent, @known) { return }
  if @visits[level].get(position) is some(earlier) and not is_less(visit.spent, earlier.spent) {
    return
  }

  @visits[level][position] = visit
  @queue.push(Pending { level, position, visit }, is_sooner)
  @kept += 1
}

// Undoes each stage's presses in turn, from the goal back to the start.
fn Search.trace_back(self, plan: Plan) -> Counts {
  var counts = vectors.zeros(plan.door.buttons.size), position = plan.door.goal()
  for level, stage in reverse plan.stages {
    counts[stage.button] = @visits[level][position].in_stage
    position = plan.door.press(position, stage.button, counts[stage.button].neg())
  }

  counts
}
