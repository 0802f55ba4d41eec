// How the theories did on people's checks.
import fields
import ../share/design { Design, Verdict }
import ./outcomes { Checks }

// `example` is its label.
pub data CheckTally { example: Text, expected: Verdict, disagreed: Int }

pub CheckTally is fields.Fields

// How one theory or tie did. `agreed` counts those who agreed with every check.
pub data HeldUp { names: List<Text>, checked: Int, agreed: Int, examples: List<CheckTally> }

// `people` has the checks of each person who is to be counted.
pub fn held_up(frozen: Design, people: [Checks]) -> List<HeldUp> {
  // No theory is in two groups, so this has each once, in the order of its first theory.
  groups = frozen.theories.filter_map(theory => {
    first = try people.first_where(it => it.against.first() == theory.name)
    tally(frozen, first, people.filter(it => it.against == first.against))
  })

  groups.sorted_by(it => -it.checked)
}

// Only one series of answers leads to these theories, so everyone had the same checks as the first.
fn tally(frozen: Design, first: Checks, people: [Checks]) -> HeldUp {
  HeldUp {
    names: first.against,
    checked: people.size,
    agreed: people.count(person => person.given.all(it => it.is_agreed)),
    examples: first.given.map(check => CheckTally {
      example: frozen.label_of(check.example_id),
      expected: check.expected,
      disagreed: people.count(
        person => person.given.any(it => it.example_id == check.example_id and not it.is_agreed)
      ),
    }),
  }
}
