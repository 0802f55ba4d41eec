// What to ask a person next. Once no example separates their survivors, they get checks, which are
// the only questions that can rule out every theory.
import ./design { Design, Example, Theory, Verdict }
import ./questioning {
  Answer, fitting, is_over, matches_all, saying, separates, next_example, survivors,
}

pub data Pick { example: Example, is_check: Bool }

// Returns none when the person has finished.
pub fn next_pick(design: Design, answers: [Answer]) -> Pick? {
  // Everyone gets all of their checks, whatever they've answered, and no more.
  claim (result is none) == is_complete(design, answers)
  claim if result is some(pick) and pick.is_check { checks_in(answers) < design.check_count }

  // Checks begin when no example separates the survivors, and change nothing before that.
  claim if result is some(pick) { pick.is_check == is_over(design, answers) }
  claim if result is some(pick) {
    pick.example
      == if pick.is_check { best_check(design, answers) } else { next_example(design, answers) }
  }

  // No example is repeated.
  claim if result is some(pick) {
    design.examples.has(pick.example) and is_unasked(pick.example, answers)
  }

  if next_example(design, answers) is some(example) { return Pick { example, is_check: false } }
  if answers.count(it => it.is_check) >= design.check_count { return none }
  Pick { example: try best_check(design, answers), is_check: true }
}

// The theories that survived until the checks began. They agree on every example.
pub fn checked_against(design: Design, answers: [Answer]) -> List<Theory> {
  claim identical(result, fitting(design, before_checks(answers)))

  survivors(design, answers.filter(it => not it.is_check))
}

// The unasked example on which the most theories disagree with those being checked.
fn best_check(design: Design, answers: [Answer]) -> Example? {
  spec left = checked_against(design, answers)
  claim (result is none) == every example in design.examples { not is_unasked(example, answers) }
  claim if result is some(asked) {
    is_unasked(asked, answers) and every other in design.examples {
      if is_unasked(other, answers) { dissent(design, left, other) <= dissent(design, left, asked) }
    }
  }

  claim if result is some(asked) {
    any at, example in design.examples {
      example == asked and every earlier in design.examples[..at] {
        if is_unasked(earlier, answers) {
          dissent(design, left, earlier) < dissent(design, left, asked)
        }
      }
    }
  }

  checked = checked_against(design, answers)
  unasked = design.examples.filter(example => answers.all(it => it.example_id != example.id))
  unasked.max_by(example => dissent(design, checked, example))
}

fn dissent(design: Design, checked: [Theory], example: Example) -> Int {
  expected = expected_verdict(checked, example.id)
  design.theories.count(theory => theory.verdicts.get(example.id) != expected)
}

// The theories being checked agree, so the first speaks for them all.
pub fn expected_verdict(checked: [Theory], example_id: Str) -> Verdict? {
  (try checked.first()).verdicts.get(example_id)
}

// ## What the claims mean

pub spec fn is_complete(design: Design, answers: [Answer]) -> Bool {
  is_over(design, answers)
    and (checks_in(answers) >= design.check_count
      or every example in design.examples { not is_unasked(example, answers) })
}

pub spec fn checks_in(answers: [Answer]) -> Int { answers.count(it => it.is_check) }

spec fn is_unasked(example: Example, answers: [Answer]) -> Bool {
  every answer in answers { answer.example_id != example.id }
}

pub spec fn before_checks(answers: [Answer]) -> [Answer] { answers.filter(it => not it.is_check) }

// The answers that weren't to checks leave nothing to separate the survivors.
spec fn have_checks_begun(design: Design, answers: [Answer]) -> Bool {
  is_over(design, before_checks(answers))
}

spec fn opposing(design: Design, checked: Theory, example: Example) -> Int {
  design.theories.count(it => it.verdicts.get(example.id) != checked.verdicts.get(example.id))
}

// Take any of the theories being checked. No unasked example has more theories against it than the
// one that's asked, and no earlier one has as many.
pub proof fn a_check_is_the_most_disputed(design: Design, answers: [Answer], checked: Theory) {
  require design.has_every_verdict(), have_checks_begun(design, answers)
  require fitting(design, before_checks(answers)).has(checked)

  claim if next_pick(design, answers) is some(pick) {
    pick.is_check and every other in design.examples {
      if is_unasked(other, answers) {
        opposing(design, checked, other) <= opposing(design, checked, pick.example)
      }
    }
  }

  claim if next_pick(design, answers) is some(pick) {
    any at, example in design.examples {
      example == pick.example and every earlier in design.examples[..at] {
        if is_unasked(earlier, answers) {
          opposing(design, checked, earlier) < opposing(design, checked, pick.example)
        }
      }
    }
  }

  checks_go_on(design, answers)
  questioning.nothing_is_left_to_ask(design, before_checks(answers))
  spec left = checked_against(design, answers)
  prove every example in design.examples {
    dissent(design, left, example) == opposing(design, checked, example)
  } by {
    prove expected_verdict(left, example.id) == checked.verdicts.get(example.id)
  }
}

// Nobody can learn a verdict from what follows a check. Whatever they said to each, and why, they
// get the same example next, or finish at the same point.
pub proof fn agreeing_changes_nothing(design: Design, answers: [Answer], others: [Answer]) {
  require have_checks_begun(design, answers), others.size == answers.size
  require every i, answer in answers {
    others[i] == answer
      or (answer.is_check and others[i].is_check and others[i].example_id == answer.example_id)
  }

  claim next_pick(design, others) == next_pick(design, answers)

  prove before_checks(others) == before_checks(answers)
  prove checks_in(others) == checks_in(answers)

  checks_go_on(design, answers)
  checks_go_on(design, others)
  prove identical(checked_against(design, others), checked_against(design, answers))
  prove every example in design.examples {
    is_unasked(example, others) == is_unasked(example, answers)
  }

  prove best_check(design, others) == best_check(design, answers)
}

// No answer to a check leads back to the other questions.
proof fn checks_go_on(design: Design, answers: [Answer]) {
  require have_checks_begun(design, answers)

  claim is_over(design, answers)

  prove every example in design.examples { not separates(fitting(design, answers), example) } by {
    checks_add_no_theory(design.theories, answers, example, :allowed)
    checks_add_no_theory(design.theories, answers, example, :rejected)
  }
}

proof fn checks_add_no_theory(
  theories: [Theory],
  answers: [Answer],
  example: Example,
  verdict: Verdict,
) {
  claim saying(theories.filter(it => matches_all(it, answers)), example, verdict)
    <= saying(theories.filter(it => matches_all(it, before_checks(answers))), example, verdict)

  prove every theory in theories {
    if matches_all(theory, answers) { matches_all(theory, before_checks(answers)) }
  }
}

// A check never moves someone to another theory, or splits a tie. Take any theory that they were
// checked against. If they agree with it on every check they keep all such theories, and if not,
// none.
pub proof fn checks_keep_all_or_none(design: Design, answers: [Answer], checked: Theory) {
  require design.has_every_verdict(), have_checks_begun(design, answers)
  require fitting(design, before_checks(answers)).has(checked)
  require every answer in answers {
    any example in design.examples { example.id == answer.example_id }
  }

  claim every theory in design.theories {
    matches_all(theory, answers)
      == (matches_all(theory, before_checks(answers)) and agrees(checked, answers))
  } by {
    prove if matches_all(theory, before_checks(answers)) {
      every example in design.examples {
        theory.verdicts.get(example.id) == checked.verdicts.get(example.id)
      }
    } by {
      prove fitting(design, before_checks(answers)).has(theory)
    }
  }

  questioning.nothing_is_left_to_ask(design, before_checks(answers))
}

spec fn agrees(theory: Theory, answers: [Answer]) -> Bool {
  every answer in answers {
    if answer.is_check { theory.verdicts.get(answer.example_id) == answer.verdict }
  }
}
