// Works out everything about a door, and puts the report together.
import ./diagonal { Diagonal }
import ./difficulty { Rows }
import ./door { Door }
import ./idle { Idle }
import ./report
import ./rescue { Rescue }
import ./scramble { Scramble, Target }
import ./share { Share }
import ./verdict { Solution }

pub data Study { opens: Bool, text: Text }

// A position takes room for each dial, and about as much as 30 more do, so this allows the same
// memory for any door.
fn default_search_limit(door: Door) -> Int { 50_000_000 / (door.dials.size + 30) }

// A million, or fewer on a door with more than 20 dials, so as to need no more memory than that.
fn default_row_limit(door: Door) -> Int { min(1_000_000, 30_000_000 / (door.dials.size + 10)) }

// A rescue leaves the buttons that are named in `kept` alone.
pub fn study(
  door: Door,
  search_limit: Int?,
  replays: Bool,
  shows_difficulty: Bool = false,
  target: Target? = none,
  kept: [Text] = [],
) -> Study {
  claim result.opens == door.can_be_opened()

  // Each paragraph is about the designer's own door, but for those that open a changed one.
  claim before report.obstacle(shown, _) { shown == door }
  claim before report.share(shown, _) { shown == door }
  claim before report.difficulty(rows) { rows.door == door }
  claim before report.idle_combinations(shown, _) { shown == door }
  claim before report.rescue(shown, left_alone, _) { shown == door and left_alone == kept }
  claim before report.new_starts(shown, asked, _) { shown == door and target == asked }
  claim before report.solution(subject, shown, _) {
    if subject == "It" {
      shown == door
    } else if subject == "The scrambled door" {
      any report.new_starts(_, _, answer) returned _ {
        answer is :found(found) and shown == found.door
      }
    } else {
      any report.rescue(_, _, found) returned _ { shown == found.door }
    }
  }

  // A start in a counted row is reported with just that row's number of presses, as the shortest.
  claim Rows.of.calls.size == if shows_difficulty or target is not none { 1 } else { 0 }
  claim every Rows.of(_, _) returned rows {
    rows.door == door and every report.solution(subject, _, shown) returned _ {
      subject != "It" or shown.agrees_with(rows)
    }
  }

  // An impossible door gets a rescue, unless every button is kept.
  claim report.rescue.calls.size == if result.opens or door.is_all_kept(kept) { 0 } else { 1 }
  claim before report.no_rescue() { door.is_all_kept(kept) and not door.can_be_opened() }

  // No button that's kept is any different on the rescued door, which opens.
  claim before report.rescue(_, _, found) {
    found.door.can_be_opened() and every at, button in door.buttons {
      if kept.has(button.name) { found.door.buttons.get(at) == button }
    }
  }

  // If the door has a solution of its own, a scramble gets the chance to use it.
  claim before scramble.scramble(_, own, _) {
    any verdict.decide(decided, _, _) returned found {
      decided == door
        and (if found is :opens(solution) {
          any Solution.improved_by(given, _) returned best { given == solution and own == best }
        })
    }
  }

  limit = search_limit else default_search_limit(door)
  diagonal = Diagonal.of(door)
  var outcome = verdict.decide(door, diagonal, limit)
  proof if outcome is :opens(solution) { verdict.solution_can_be_played(solution, door) }
  idle = Idle.of(door, diagonal)

  // The rows are dropped before a rescue's search, so that the two don't need memory at once.
  var table: Text? = none, scrambled: Scramble? = none
  if shows_difficulty or target is not none {
    rows = Rows.of(idle, search_limit else default_row_limit(door))
    if outcome is :opens(own) { outcome = :opens(own.improved_by(rows)) }
    if shows_difficulty { table = report.difficulty(rows) }
    if target is some(wanted) {
      scrambled = scramble.scramble(rows, outcome.solution(), wanted)
    }
  }

  var paragraphs: List<Text> = [report.heading(door)]
  match outcome {
    :opens(solution) => paragraphs.push(opening("It", door, solution, replays))
    :impossible(total) => paragraphs.push(report.obstacle(door, total))
  }

  paragraphs.push(report.share(door, Share.of(idle)))
  if table is some(text) { paragraphs.push(text) }
  paragraphs.push(report.idle_combinations(door, idle))
  if outcome is :impossible(_) {
    if door.buttons.all(button => kept.has(button.name)) {
      paragraphs.push(report.no_rescue())
    } else {
      rescue = Rescue.of(door, diagonal, kept, limit)
      paragraphs.push(report.rescue(door, kept, rescue))
      paragraphs.push(opening("The rewired door", rescue.door, rescue.solution, replays))
    }
  }

  if target is some(wanted) and scrambled is some(answer) {
    paragraphs.push(report.new_starts(door, wanted, answer))
    if answer is :found(found) {
      paragraphs.push(opening("The scrambled door", found.door, found.solution, replays))
    }
  }

  Study { opens: outcome is :opens(_), text: paragraphs.join("\n") }
}

fn opening(subject: Str, door: Door, solution: Solution, replays: Bool) -> Text {
  proved require solution.is_fit_to_report(door)

  text = report.solution(subject, door, solution)
  if replays { "{text}\n{report.replay(door, solution.counts)}" } else { text }
}
