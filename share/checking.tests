import ./test_designs { answers_of, with_checks }

// A check has a question mark after it.
fn asked(design: Design, views: Str) -> Text {
  answers_of(design, views).map(it => it.example_id + if it.is_check { "?" } else { "" }).join(" ")
}

// Rejecting e0 and e1 leaves t0. Nobody disagrees with it on e2, one theory does on e3, and two do
// on each of e4 and e5.
const rivals: List<Text> = ["RRAAAR", "RAARRA", "ARAARA", "AAAAAR"]

test "the checks are the most disputed examples, and of equals the first" {
  expect asked(with_checks(rivals, 0), "RRAAAR") == "e0 e1"
  expect asked(with_checks(rivals, 1), "RRAAAR") == "e0 e1 e4?"
  expect asked(with_checks(rivals, each(4, 10)), "RRAAAR") == "e0 e1 e4? e5? e3? e2?"
}

test "disagreeing with a check changes none of those that follow" {
  views = "RR" + each("RRRA", "AARR", "ARAA")
  expect asked(with_checks(rivals, 3), views) == "e0 e1 e4? e5? e3?"
}

test "a theory that most others disagree with is checked there, and not at the most even split" {
  expect asked(with_checks(["RRRR", "RAAA", "ARAA", "AARA"], 1), "RRRR") == "e0 e1 e3?"
}

test "each of two twins counts as a theory that disagrees" {
  expect asked(with_checks(["RRRR", "RARR", "RAAR", "ARRA", "ARRA"], 1), "RRRR") == "e0 e1 e3?"
}

test "a tie is checked as one, and is still what's checked after a disagreement" {
  twins = with_checks(["AAA", "ARA", "RRA", "RRA"], 10)
  expect asked(twins, "RAR") == "e0 e1? e2?"
  expect checked_against(twins, answers_of(twins, "RAR")).map(it => it.id) == ["t2", "t3"]
}

expect asked(with_checks(["AA", "AR", "RR", "RR"], 10), "AA") == "e0 e1"
expect next_pick(with_checks([], 10), []) is none
