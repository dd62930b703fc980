// Works out everything about a door, and puts the report together.
import ./diagonal { Diagonal }
import ./door { Door }
import ./idle { Idle }
import ./report
import ./verdict

pub data Study { opens: Bool, text: Text }

pub fn study(door: Door) -> Study {
  diagonal = Diagonal.of(door)
  outcome = verdict.decide(door, diagonal)

  var paragraphs: List<Text> = [report.heading(door)]
  match outcome {
    :opens(solution) => paragraphs.push(report.solution(door, solution))
    :impossible(total) => paragraphs.push(report.obstacle(door, total))
  }

  paragraphs.push(report.share(door, diagonal.reachable()))
  paragraphs.push(report.idle_combinations(door, Idle.of(door, diagonal)))
  Study { opens: outcome is :opens(_), text: paragraphs.join("\n") }
}
