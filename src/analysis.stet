// Works out everything that the report on a door will say.
import ./diagonal { Diagonal }
import ./difficulty { Rows }
import ./door { Door }
import ./idle { Idle }
import ./rescue { Rescue }
import ./scramble { Scramble, Target }
import ./verdict { Solution, Verdict }

// What the designer has asked for.
pub data Request {
  search_limit: Int? = none,
  replays: Bool = false,
  shows_difficulty: Bool = false,
  target: Target? = none,
  kept: List<Text> = [],  // The names of the buttons that a rescue leaves alone.
}

fn Request.needs_rows(self) -> Bool { @shows_difficulty or @target is not none }

// A position takes room for each dial, and about as much as 30 more do, so the default keeps a
// search to about 500 MB on any door.
fn Request.position_limit(self, door: Door) -> Int {
  @search_limit else (50_000_000 / (door.dials.size + 30))
}

// By default this is a million starts. Each takes room for every dial, so a door with more than 20
// dials gets fewer, which keeps its rows to about 500 MB too.
fn Request.row_limit(self, door: Door) -> Int {
  @search_limit else min(1_000_000, 30_000_000 / (door.dials.size + 10))
}

pub type Analysis {
  pub readonly door: Door,
  pub readonly request: Request,
  pub readonly verdict: Verdict,
  pub readonly idle: Idle,
  pub readonly rescue: Rescue?,
  pub readonly rows: Rows?,
  pub readonly scramble: Scramble?,
}
  claim @verdict.is_true_of(@door) and @idle.door == @door

  // An impossible door gets a rescue, unless every button is kept.
  claim (@rescue is none) == (@verdict is :opens(_) or @door.is_all_kept(@request.kept))
  claim if @rescue is some(rescue) { rescue.rescues(@door, @request.kept) }

  // A start in a counted row is reported with just that row's number of presses, as the shortest.
  claim (@rows is not none) == (@request.shows_difficulty or @request.target is not none)
  claim if @rows is some(rows) {
    rows.door == @door and (if @verdict is :opens(solution) { solution.agrees_with(rows) })
  }

  claim if @request.target is some(target) {
    @scramble is some(scramble) and scramble.answers(@door, target)
  }

pub fn Analysis.of(door: Door, request: Request) -> Analysis {
  claim result.door == door and result.request == request
  claim Rows.of.calls.size == if result.rows is none { 0 } else { 1 }

  // If the door has a solution of its own, a scramble gets the chance to use it.
  claim before scramble.scramble(_, own, _) {
    any verdict.decide(decided, _, _) returned found {
      decided == door
        and (if found is :opens(solution) {
          any Solution.improved_by(given, _) returned best { given == solution and own == best }
        })
    }
  }

  diagonal = Diagonal.of(door)
  searched = verdict.decide(door, diagonal, request.position_limit(door))
  idle = Idle.of(door, diagonal)

  // The rescue comes before the rows, so that its search and they don't need memory at once.
  rescue = if searched is :impossible(_) { rescue_for(door, diagonal, request) } else { none }
  rows: Rows? = if request.needs_rows() { Rows.of(idle, request.row_limit(door)) } else { none }

  best: Verdict = if searched is :opens(own) and rows is some(counted) {
    :opens(own.improved_by(counted))
  } else {
    searched
  }

  scrambled: Scramble? = if request.target is some(target) and rows is some(counted) {
    scramble.scramble(counted, best.solution(), target)
  } else {
    none
  }

  Analysis { door, request, verdict: best, idle, rescue, rows, scramble: scrambled }
}

fn rescue_for(door: Door, diagonal: Diagonal, request: Request) -> Rescue? {
  if door.buttons.all(button => request.kept.has(button.name)) { return none }
  Rescue.of(door, diagonal, request.kept, request.position_limit(door))
}
