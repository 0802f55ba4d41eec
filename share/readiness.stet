// Whether a design can be put to participants, and what its owner should know before it is.
import ./design { Design, Theory, Verdict }
import ./questioning { Answer, next_example, smaller_side }

// Returns what's still to be done, or none if the design is ready.
pub fn obstacle(design: Design) -> Text? {
  // The mutations and the rule on the saved data both call this, so neither would notice a slip.
  claim (result is none) == is_ready(design)

  if design.theories.size < 2 { return "It needs at least two theories." }
  missing =
    design.theories.sum(theory => design.examples.count(it => not theory.verdicts.has(it.id)))
  if missing > 0 {
    return "It needs {missing.with_noun("more verdict", "more verdicts")}."
  }

  prove every theory in design.theories {
    design.examples.count(it => not theory.verdicts.has(it.id)) == 0
  }

  prove design.has_every_verdict()
  if design.examples.all(example => smaller_side(design.theories, example) == 0) {
    return "It needs an example that the theories disagree on."
  }

  none
}

// Every theory has a verdict on every example, and some two of them disagree on one.
pub spec fn is_ready(design: Design) -> Bool {
  design.has_every_verdict() and any example in design.examples {
    (any theory in design.theories { theory.verdicts.get(example.id) == :allowed })
      and (any theory in design.theories { theory.verdicts.get(example.id) == :rejected })
  }
}

// Whoever starts a study that's ready has something to judge.
pub proof fn a_ready_design_has_a_first_question(design: Design) {
  claim if obstacle(design) is none { next_example(design, []) is not none }
}

// The groups of theories that agree on every example, so that nobody can end at just one of them.
pub fn twins(design: Design) -> List<List<Theory>> {
  var groups = Map<List<Verdict?>, List<Theory>>()
  for theory in design.theories {
    groups.get_or_insert(design.examples.map(it => theory.verdicts.get(it.id)), []).push(theory)
  }

  groups.values().filter(group => group.size > 1)
}

// The fewest and the most questions that anyone can be asked, checks included.
pub fn question_range(design: Design) -> (Int, Int) { range_after(design, []) }

// allow(may-not-terminate): each call splits the surviving theories in two.
fn range_after(design: Design, answers: [Answer]) -> (Int, Int) {
  example = next_example(design, answers) else {
    total = min(answers.size + design.check_count, design.examples.size)
    return (total, total)
  }

  allowing = range_after(design, answers + [Answer { example_id: example.id, verdict: :allowed }])
  rejecting = range_after(design, answers + [Answer { example_id: example.id, verdict: :rejected }])
  (min(allowing.0, rejecting.0), max(allowing.1, rejecting.1))
}
