// How one person did in a study: whether they've finished, where they ended, and how their checks
// went. The Results and Answers tabs are both made from this.
import ../share/checking { checked_against, expected_verdict, is_complete, next_pick }
import ../share/design { Design, Theory, Verdict }
import ../share/questioning { Answer, fitting, survivors }
import ./state { Sitting }

// Theories are given by name. Only a check can take someone to none, since either answer to any
// other question leaves some theory standing.
pub type Outcome = at_theory(Text) | tied(List<Text>) | at_none | in_progress | withdrawn

pub fn outcome_of(frozen: Design, sitting: Sitting) -> Outcome {
  // Nobody is counted at a theory that they contradicted, or while another theory fits them too.
  claim if result is :at_theory(name) {
    survivors(frozen, sitting.answers) is [only] and only.name == name
  }

  // Nobody who has finished is left out, or is tied unless several theories fit them.
  claim (result is :withdrawn) == sitting.has_withdrawn
  claim (result is :at_theory(_) | :tied(_) | :at_none) == has_finished(frozen, sitting)
  claim if result is :at_theory(name) { names_left(frozen, sitting) == [name] }
  claim if result is :tied(names) { names_left(frozen, sitting) == names and names.size > 1 }

  // Nobody whom a theory fits is at none.
  claim if result is :at_none {
    every theory in frozen.theories {
      any answer in sitting.answers { theory.verdicts.get(answer.example_id) != answer.verdict }
    }
  }

  if sitting.has_withdrawn { return :withdrawn }
  if next_pick(frozen, sitting.answers) is not none { return :in_progress }
  left = survivors(frozen, sitting.answers)
  match left {
    [] => :at_none
    [theory] => :at_theory(theory.name)
    else => :tied(left.map(it => it.name))
  }
}

pub type Standing = finished | in_progress | withdrawn

pub table Outcome.standing(self) -> Standing {
  :at_theory(_) or :tied(_) or :at_none => :finished
  :in_progress                          => :in_progress
  :withdrawn                            => :withdrawn
}

// ## Checks

// The theories that someone's checks are against. There are none until they've answered one.
pub fn theories_checked(frozen: Design, sitting: Sitting) -> List<Theory> {
  if not sitting.answers.any(it => it.is_check) { return [] }
  checked_against(frozen, sitting.answers)
}

pub data Check { example_id: Text, expected: Verdict, is_agreed: Bool }

pub fn Check.new(checked: [Theory], answer: Answer) -> Check {
  expected = expected_verdict(checked, answer.example_id)
    else panic("some theory survives until the checks, and it has every verdict")
  Check { example_id: answer.example_id, expected, is_agreed: answer.verdict == expected }
}

// One person's checks in the order asked, and the names of the theories that those were against.
pub data Checks { against: List<Text>, given: List<Check> }

pub fn checks_of(frozen: Design, sitting: Sitting) -> Checks {
  checked = theories_checked(frozen, sitting)
  given = sitting.answers.filter(it => it.is_check).map(answer => Check(checked, answer))
  Checks { against: checked.map(it => it.name), given }
}

pub fn Checks.agreed(self) -> Int { @given.count(it => it.is_agreed) }

// ## What the claims mean

pub spec fn has_finished(frozen: Design, sitting: Sitting) -> Bool {
  not sitting.has_withdrawn and is_complete(frozen, sitting.answers)
}

pub spec fn names_left(frozen: Design, sitting: Sitting) -> [Text] {
  fitting(frozen, sitting.answers).map(it => it.name)
}
