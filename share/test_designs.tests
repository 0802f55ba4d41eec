// Designs and answers for tests, here and in src/.
import ./checking { next_pick }
import ./design { CheckCount, Design, Example, Theory, Verdict }
import ./questioning { Answer }

// Builds a design from a row for each theory, such as "AR.". Its letters say whether that theory
// allows or rejects each example, and a dot is a verdict that's missing. The theories are t0, t1
// and so on, and the examples are e0, e1 and so on.
pub fn design_of(rows: [Text]) -> Design {
  var built = Design {}
  for i in 0..(rows.first()?.size else 0) {
    built.examples.push(Example { id: "e{i}", label: "e{i}", code: "code {i}" })
  }

  for i, row in rows {
    var theory = Theory { id: "t{i}", name: "t{i}" }
    for j, letter in row.bytes {
      if letter != '.' {
        theory.verdicts["e{j}"] = if letter == 'A' { :allowed } else { :rejected }
      }
    }

    built.theories.push(theory)
  }

  built
}

pub fn with_checks(rows: [Text], check_count: CheckCount) -> Design {
  Design { ..design_of(rows), check_count }
}

// The answers of someone who finishes, and whose view of each example is a letter such as "A".
pub fn answers_of(design: Design, views: Str) -> List<Answer> {
  var answers = List<Answer>()
  while next_pick(design, answers) is some(pick) {
    at = design.examples.find(pick.example) else panic("it's from the design")
    verdict: Verdict = if views[at] == 'A' { :allowed } else { :rejected }
    answers.push(Answer { example_id: pick.example.id, verdict, is_check: pick.is_check })
  }

  answers
}

// The 32 ways of judging five examples.
pub fn every_view() -> List<Text> {
  List.filled_by(32, number => {
    List.filled_by(5, bit => if ((number >> bit) & 1) == 1 { "A" } else { "R" }).join("")
  })
}
