// Which theories still fit a person, and which example best tells those apart.
import ./design { Design, Example, Theory, Verdict }

pub type Reason = Text where it.char_count() <= 500, "Keep your reason to 500 characters."

pub data Answer { example_id: Text, verdict: Verdict, reason: Reason = "", is_check: Bool = false }

pub fn survivors(design: Design, answers: [Answer]) -> List<Theory> {
  // A theory survives if it matches every answer, and only then.
  claim every theory in result { design.theories.has(theory) and matches_all(theory, answers) }
  claim every theory in design.theories {
    if matches_all(theory, answers) { result.has(theory) }
  }

  // No theory is listed twice, which would give it two votes in a split.
  claim identical(result, fitting(design, answers))

  design.theories.filter(theory => answers.all(it => theory.says(it.example_id, it.verdict)))
}

// How many of these theories are in the minority on an example. It's 0 if the example doesn't
// separate them, and higher the more evenly it splits them.
pub fn smaller_side(theories: [Theory], example: Example) -> Int {
  claim result == min(saying(theories, example, :allowed), saying(theories, example, :rejected))

  allowing = theories.count(theory => theory.says(example.id, :allowed))
  rejecting = theories.count(theory => theory.says(example.id, :rejected))
  min(allowing, rejecting)
}

// Returns none once nothing separates the survivors. Any checks come then (checking.stet).
pub fn next_example(design: Design, answers: [Answer]) -> Example? {
  spec left = survivors(design, answers)

  // It stops when no example separates the survivors, and not before.
  claim (result is none) == is_over(design, answers)
  claim if result is some(asked) { design.examples.has(asked) and separates(left, asked) }

  // No example splits the survivors more evenly.
  claim if result is some(asked) {
    every other in design.examples { smaller_side(left, other) <= smaller_side(left, asked) }
  }

  // Of examples that are equally good, it's the first.
  claim if result is some(asked) {
    any at, example in design.examples {
      example == asked and every earlier in design.examples[..at] {
        smaller_side(left, earlier) < smaller_side(left, asked)
      }
    }
  }

  // No example is repeated. That needs no code, since the survivors agree on what's been answered.
  claim if result is some(asked) {
    every answer in answers { answer.example_id != asked.id }
  }

  theories = survivors(design, answers)
  best = try design.examples.max_by(example => smaller_side(theories, example))
  if smaller_side(theories, best) > 0 { best } else { none }
}

// ## What the claims mean

pub spec fn fitting(design: Design, answers: [Answer]) -> [Theory] {
  design.theories.filter(theory => matches_all(theory, answers))
}

pub spec fn is_over(design: Design, answers: [Answer]) -> Bool {
  every example in design.examples { not separates(fitting(design, answers), example) }
}

pub spec fn matches_all(theory: Theory, answers: [Answer]) -> Bool {
  every answer in answers { theory.verdicts.get(answer.example_id) == answer.verdict }
}

pub spec fn saying(theories: [Theory], example: Example, verdict: Verdict) -> Int {
  theories.count(theory => theory.verdicts.get(example.id) == verdict)
}

pub spec fn separates(theories: [Theory], example: Example) -> Bool {
  saying(theories, example, :allowed) > 0 and saying(theories, example, :rejected) > 0
}

// Nobody's time is wasted, and nobody is led to a dead end. Whichever way they answer, some
// survivor is ruled out and some survivor stays.
pub proof fn every_question_matters(design: Design, answers: [Answer], verdict: Verdict) {
  spec left = survivors(design, answers)
  claim if next_example(design, answers) is some(asked) {
    (any theory in left { theory.verdicts.get(asked.id) == verdict })
      and (any theory in left { theory.verdicts.get(asked.id) != verdict })
  }
}

// With every verdict in, no example has its two sides closer in size than the one that's asked.
// That's false if some are missing, since a split of 2 to 3 would then beat one of 1 to 1.
pub proof fn the_split_is_the_most_even(design: Design, answers: [Answer]) {
  require design.has_every_verdict()

  spec left = survivors(design, answers)
  claim if next_example(design, answers) is some(asked) {
    every other in design.examples { imbalance(left, asked) <= imbalance(left, other) }
  }

  prove every example in design.examples {
    saying(left, example, :allowed) + saying(left, example, :rejected) == left.size
  } by {
    each_takes_a_side(left, example)
  }
}

proof fn each_takes_a_side(theories: [Theory], example: Example) {
  require every theory in theories { theory.verdicts.has(example.id) }

  claim saying(theories, example, :allowed) + saying(theories, example, :rejected) == theories.size
}

spec fn imbalance(theories: [Theory], example: Example) -> Int {
  (saying(theories, example, :allowed) - saying(theories, example, :rejected)).abs()
}

// Nobody is sent away while there's something to learn from them. With every verdict in, the
// theories that they're left with agree on every example.
pub proof fn nothing_is_left_to_ask(design: Design, answers: [Answer]) {
  require design.has_every_verdict(), next_example(design, answers) is none

  spec left = survivors(design, answers)
  claim every example in design.examples {
    (every theory in left { theory.verdicts.get(example.id) == :allowed })
      or (every theory in left { theory.verdicts.get(example.id) == :rejected })
  } by {
    prove not separates(left, example)
    each_takes_a_side(left, example)
  }
}
