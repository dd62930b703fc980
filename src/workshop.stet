// Analyzes a door, and puts the report's paragraphs in order.
import ./analysis { Analysis, Request }
import ./door { Door }
import ./report { Subject }
import ./share { Share }
import ./verdict { Solution }

pub data Study { opens: Bool, text: Text }

pub fn study(door: Door, request: Request) -> Study {
  claim result.opens == door.can_be_opened()
  claim any lay_out(shown) returned text {
    shown.door == door and shown.request == request and result.text == text
  }

  found = Analysis.of(door, request)
  Study { opens: found.verdict is :opens(_), text: lay_out(found) }
}

fn lay_out(found: Analysis) -> Text {
  // Each paragraph is about the designer's own door, but for those that open a changed one.
  claim before report.obstacle(door, _) { door == found.door }
  claim before report.share(door, _) { door == found.door }
  claim before report.difficulty(rows) { rows.door == found.door }
  claim before report.idle_combinations(door, _) { door == found.door }
  claim before report.rescue(door, kept, _) { door == found.door and kept == found.request.kept }
  claim before report.new_starts(door, target, _) {
    door == found.door and found.request.target == target
  }

  claim before report.solution(subject, door, solution) {
    match subject {
      :own => door == found.door and found.verdict.solution() == solution
      :rewired => any report.rescue(_, _, rescue) returned _ { door == rescue.door }
      :scrambled => any report.new_starts(_, _, answer) returned _ {
        answer is :found(scrambled) and door == scrambled.door
      }
    }
  }

  // A rescue that was found is shown, and the report only goes without if every button is kept.
  claim report.rescue.calls.size == if found.rescue is none { 0 } else { 1 }
  claim before report.no_rescue() {
    found.door.is_all_kept(found.request.kept) and not found.door.can_be_opened()
  }

  door = found.door
  var paragraphs: List<Text> = [report.heading(door)]
  match found.verdict {
    :opens(solution) => paragraphs.push(opening(:own, door, solution, found.request.replays))
    :impossible(total) => paragraphs.push(report.obstacle(door, total))
  }

  paragraphs.push(report.share(door, Share.of(found.idle)))
  if found.request.shows_difficulty and found.rows is some(rows) {
    paragraphs.push(report.difficulty(rows))
  }

  paragraphs.push(report.idle_combinations(door, found.idle))
  paragraphs.append(rescue_paragraphs(found))
  paragraphs.append(scramble_paragraphs(found))
  paragraphs.join("\n")
}

fn rescue_paragraphs(found: Analysis) -> List<Text> {
  if found.verdict is :opens(_) { return [] }
  rescue = found.rescue else return [report.no_rescue()]
  [
    report.rescue(found.door, found.request.kept, rescue),
    opening(:rewired, rescue.door, rescue.solution, found.request.replays),
  ]
}

fn scramble_paragraphs(found: Analysis) -> List<Text> {
  target = found.request.target else return []
  answer = found.scramble else panic("a target gets an answer")
  new_starts = report.new_starts(found.door, target, answer)
  :found(scrambled) = answer else return [new_starts]
  [new_starts, opening(:scrambled, scrambled.door, scrambled.solution, found.request.replays)]
}

fn opening(subject: Subject, door: Door, solution: Solution, replays: Bool) -> Text {
  proved require solution.is_fit_to_report(door)

  text = report.solution(subject, door, solution)
  if replays { "{text}\n{report.replay(door, solution.counts)}" } else { text }
}
