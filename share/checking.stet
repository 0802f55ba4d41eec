// What to ask a person next. Once no example separates their survivors, they get checks, which are
// the only questions that can rule out every theory.
import ./design { Design, Example, Theory, Verdict }
import ./questioning { Answer, is_over, next_example, survivors }

pub data Pick { example: Example, is_check: Bool }

// Returns none when the person has finished.
pub fn next_pick(design: Design, answers: [Answer]) -> Pick? {
  // Everyone gets all of their checks, whatever they've answered, and no more.
  claim (result is none) == is_complete(design, answers)
  claim if result is some(pick) and pick.is_check { checks_in(answers) < design.check_count }

  // Checks begin when no example separates the survivors, and change nothing before that.
  claim if result is some(pick) { pick.is_check == is_over(design, answers) }
  claim if result is some(pick) {
    pick.example
      == if pick.is_check { best_check(design, answers) } else { next_example(design, answers) }
  }

  // No example is repeated.
  claim if result is some(pick) {
    design.examples.has(pick.example) and is_unasked(pick.example, answers)
  }

  if next_example(design, answers) is some(example) { return Pick { example, is_check: false } }
  if answers.count(it => it.is_check) >= design.check_count { return none }
  Pick { example: try best_check(design, answers), is_check: true }
}

// The theories that survived until the checks began. They agree on every example.
pub fn checked_against(design: Design, answers: [Answer]) -> List<Theory> {
  survivors(design, answers.filter(it => not it.is_check))
}

// The unasked example on which the most theories disagree with those being checked.
fn best_check(design: Design, answers: [Answer]) -> Example? {
  checked = checked_against(design, answers)
  unasked = design.examples.filter(example => answers.all(it => it.example_id != example.id))
  unasked.max_by(example => dissent(design, checked, example))
}

fn dissent(design: Design, checked: [Theory], example: Example) -> Int {
  expected = expected_verdict(checked, example.id)
  design.theories.count(theory => theory.verdicts.get(example.id) != expected)
}

// The theories being checked agree, so the first speaks for them all.
pub fn expected_verdict(checked: [Theory], example_id: Str) -> Verdict? {
  (try checked.first()).verdicts.get(example_id)
}

// ## What the claims mean

pub spec fn is_complete(design: Design, answers: [Answer]) -> Bool {
  is_over(design, answers)
    and (checks_in(answers) >= design.check_count
      or every example in design.examples { not is_unasked(example, answers) })
}

pub spec fn checks_in(answers: [Answer]) -> Int { answers.count(it => it.is_check) }

spec fn is_unasked(example: Example, answers: [Answer]) -> Bool {
  every answer in answers { answer.example_id != example.id }
}
