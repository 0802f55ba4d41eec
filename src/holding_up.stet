// How the theories did on people's checks.
import fields
import ../share/checking { checked_against, expected_verdict, next_pick }
import ../share/design { Design, Verdict }
import ./state { Sitting }

// `example` is its label.
pub data Check { example: Text, expected: Verdict, is_agreed: Bool }

// One person's checks in the order asked, and the names of the theories that those were against.
pub data Checks { against: List<Text> = [], given: List<Check> = [] }

pub fn checks_of(frozen: Design, sitting: Sitting) -> Checks {
  answers = sitting.answers.filter(it => it.is_check)
  if answers.is_empty() { return Checks {} }
  checked = checked_against(frozen, sitting.answers)
  given = answers.map(answer => {
    expected = expected_verdict(checked, answer.example_id)
      else panic("some theory survives until the checks, and it has every verdict")
    Check {
      example: frozen.label_of(answer.example_id),
      expected,
      is_agreed: answer.verdict == expected,
    }
  })

  Checks { against: checked.map(it => it.name), given }
}

pub fn Checks.agreed(self) -> Int { @given.count(it => it.is_agreed) }

pub data CheckTally { example: Text, expected: Verdict, disagreed: Int }

pub CheckTally is fields.Fields

// How one theory or tie did. `agreed` counts those who agreed with every check.
pub data HeldUp { names: List<Text>, checked: Int, agreed: Int, examples: List<CheckTally> }

// Counts only people who finished and had at least one check.
pub fn held_up(frozen: Design, sittings: [Sitting]) -> List<HeldUp> {
  people = sittings
    .filter(
      it => it.answers.any(answer => answer.is_check) and next_pick(frozen, it.answers) is none
    )
    .map(it => checks_of(frozen, it))

  // No theory is in two groups, so this has each once, in the order of its first theory.
  groups = frozen.theories.filter_map(theory => {
    first = try people.first_where(it => it.against.first() == theory.name)
    tally(first, people.filter(it => it.against == first.against))
  })

  groups.sorted_by(it => -it.checked)
}

// Only one series of answers leads to these theories, so everyone had the same checks as the first.
fn tally(first: Checks, people: [Checks]) -> HeldUp {
  HeldUp {
    names: first.against,
    checked: people.size,
    agreed: people.count(person => person.given.all(it => it.is_agreed)),
    examples: first.given.map(check => CheckTally {
      example: check.example,
      expected: check.expected,
      disagreed: people.count(
        person => person.given.any(it => it.example == check.example and not it.is_agreed)
      ),
    }),
  }
}
