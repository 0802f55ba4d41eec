// How the theories did on people's checks.
import ../share/checking { checked_against, expected_verdict }
import ../share/design { Design, Verdict }
import ./state { Sitting }

pub data Check { example_id: Text, expected: Verdict, is_agreed: Bool }

// One person's checks in the order asked, and the names of the theories that those were against.
pub data Checks { against: List<Text> = [], given: List<Check> = [] }

pub fn checks_of(frozen: Design, sitting: Sitting) -> Checks {
  answers = sitting.answers.filter(it => it.is_check)
  if answers.is_empty() { return Checks {} }
  checked = checked_against(frozen, sitting.answers)
  given = answers.map(answer => {
    expected = expected_verdict(checked, answer.example_id)
      else panic("some theory survives until the checks, and it has every verdict")
    Check { example_id: answer.example_id, expected, is_agreed: answer.verdict == expected }
  })

  Checks { against: checked.map(it => it.name), given }
}

pub fn Checks.agreed(self) -> Int { @given.count(it => it.is_agreed) }
