// The rows of the Answers tab.
import fields
import ../share/design { Design, Theory, Verdict }
import ../share/questioning { Answer }
import ./outcomes { Check, theories_checked }
import ./state { Sitting }

pub type Agreement = agrees | disagrees

// `check` is none unless the question was a check.
pub data GivenAnswer {
  participant: Int,
  example: Text,
  verdict: Verdict,
  check: Agreement? = none,
  reason: Text,
}

pub GivenAnswer is fields.Fields

// This takes the sittings, so that each reason is moved into its row and not copied.
pub fn list(frozen: Design, take sittings: List<Sitting>) -> List<GivenAnswer> {
  var given = List<GivenAnswer>()
  for sitting in take sittings {
    checked = theories_checked(frozen, sitting)
    for answer in take sitting.answers {
      given.push(GivenAnswer {
        participant: sitting.number,
        example: frozen.label_of(answer.example_id),
        verdict: answer.verdict,
        check: agreement_of(checked, answer),
        reason: take answer.reason,
      })
    }
  }

  given
}

fn agreement_of(checked: [Theory], answer: Answer) -> Agreement? {
  if not answer.is_check { return none }
  if Check(checked, answer).is_agreed { :agrees } else { :disagrees }
}
