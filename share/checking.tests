import ./design { CheckCount, design_of }

pub fn with_checks(rows: [Text], check_count: CheckCount) -> Design {
  Design { ..design_of(rows), check_count }
}

// The answers of someone who finishes, and whose view of each example is a letter such as "A".
pub fn answers_of(design: Design, views: Str) -> List<Answer> {
  var answers = List<Answer>()
  while next_pick(design, answers) is some(pick) {
    at = design.examples.find(pick.example) else panic("it's from the design")
    verdict: Verdict = if views[at] == 'A' { :allowed } else { :rejected }
    answers.push(Answer { example_id: pick.example.id, verdict, is_check: pick.is_check })
  }

  answers
}

// The 32 ways of judging five examples.
pub fn every_view() -> List<Text> {
  List.filled_by(32, number => {
    List.filled_by(5, bit => if ((number >> bit) & 1) == 1 { "A" } else { "R" }).join("")
  })
}

// A check has a question mark after it.
fn asked(design: Design, views: Str) -> Text {
  answers_of(design, views).map(it => it.example_id + if it.is_check { "?" } else { "" }).join(" ")
}

// Rejecting e0 and e1 leaves t0. Nobody disagrees with it on e2, one theory does on e3, and two do
// on each of e4 and e5.
const rivals: List<Text> = ["RRAAAR", "RAARRA", "ARAARA", "AAAAAR"]

test "the checks are the most disputed examples, and of equals the first" {
  expect asked(with_checks(rivals, 0), "RRAAAR") == "e0 e1"
  expect asked(with_checks(rivals, 1), "RRAAAR") == "e0 e1 e4?"
  expect asked(with_checks(rivals, each(4, 10)), "RRAAAR") == "e0 e1 e4? e5? e3? e2?"
}

test "disagreeing with a check changes none of those that follow" {
  views = "RR" + each("RRRA", "AARR", "ARAA")
  expect asked(with_checks(rivals, 3), views) == "e0 e1 e4? e5? e3?"
}

test "a theory that most others disagree with is checked there, and not at the most even split" {
  expect asked(with_checks(["RRRR", "RAAA", "ARAA", "AARA"], 1), "RRRR") == "e0 e1 e3?"
}

test "each of two twins counts as a theory that disagrees" {
  expect asked(with_checks(["RRRR", "RARR", "RAAR", "ARRA", "ARRA"], 1), "RRRR") == "e0 e1 e3?"
}

test "a tie is checked as one, and is still what's checked after a disagreement" {
  twins = with_checks(["AAA", "ARA", "RRA", "RRA"], 10)
  expect asked(twins, "RAR") == "e0 e1? e2?"
  expect checked_against(twins, answers_of(twins, "RAR")).map(it => it.id) == ["t2", "t3"]
}

expect asked(with_checks(["AA", "AR", "RR", "RR"], 10), "AA") == "e0 e1"
expect next_pick(with_checks([], 10), []) is none
