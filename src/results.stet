// Where a study's participants have ended, for its owner.
import fields
import server/backend { User }
import ../share/design { Design, Verdict }
import ../share/questioning { next_example, survivors }
import ./access
import ./state { Sitting, State }

pub type Standing = finished | in_progress | withdrawn

// Theories are given by name. NOTES.md says why a tie is what counts as none.
pub type Outcome = at_theory(Text) | at_none(tied: List<Text>) | in_progress | withdrawn

pub fn outcome_of(frozen: Design, sitting: Sitting) -> Outcome {
  // Nobody is counted at a theory that they contradicted, or while another theory fits them too.
  claim if result is :at_theory(name) {
    survivors(frozen, sitting.answers) is [only] and only.name == name
  }

  if sitting.has_withdrawn { return :withdrawn }
  if next_example(frozen, sitting.answers) is not none { return :in_progress }
  left = survivors(frozen, sitting.answers)
  if left is [theory] { :at_theory(theory.name) } else { :at_none(left.map(it => it.name)) }
}

pub data Participant { key number: Int, standing: Standing, ended_at: Text, answer_count: Int }

pub Participant is fields.Fields

pub fn Participant.new(sitting: Sitting, outcome: Outcome) -> Participant {
  Participant {
    number: sitting.number,
    standing: match outcome {
      :at_theory(_) | :at_none(_) => :finished
      :in_progress => :in_progress
      :withdrawn => :withdrawn
    },
    ended_at: match outcome {
      :at_theory(name) => name
      :at_none(tied) => "None ({tied.join(" or ")})"
      :in_progress | :withdrawn => ""
    },
    answer_count: sitting.answers.size,
  }
}

pub data Tally { name: Text, people: Int }

// Those who ended at none, and were left with just these theories. The names are kept apart, since
// one may have an "or" in it.
pub data Tie { names: List<Text>, people: Int }

pub data Results { theories: List<Tally>, ties: List<Tie>, participants: List<Participant> }

export query get(user: User, db: State, study_id: Text) -> Results {
  summarize(access.own_design(db, user, study_id), access.sittings_in(db, user, study_id))
}

fn summarize(frozen: Design, sittings: [Sitting]) -> Results {
  var at_theory: Map<Text, Int> = Map.of(frozen.theories, theory => (theory.name, 0))
  var at_tie = Map<List<Text>, Int>(), participants = List<Participant>()
  for sitting in sittings {
    outcome = outcome_of(frozen, sitting)
    participants.push(Participant(sitting, outcome))
    if outcome is :at_theory(name) { at_theory.get_or_insert(name, 0) += 1 }
    if outcome is :at_none(tied) { at_tie.get_or_insert(tied, 0) += 1 }
  }

  Results {
    theories: at_theory.map((name, people) => Tally { name, people }).sorted_by(it => -it.people),
    ties: at_tie.map((names, people) => Tie { names, people }).sorted_by(it => -it.people),
    participants,
  }
}

pub data GivenAnswer { participant: Int, example: Text, verdict: Verdict, reason: Text }

pub GivenAnswer is fields.Fields

export query answers(user: User, db: State, study_id: Text) -> List<GivenAnswer> {
  frozen = access.own_design(db, user, study_id)
  var given = List<GivenAnswer>()
  for sitting in access.sittings_in(db, user, study_id) {
    for answer in sitting.answers {
      example = frozen.examples.first_where(it => it.id == answer.example_id)
        else panic("a frozen design keeps its examples")
      given.push(GivenAnswer {
        participant: sitting.number,
        example: example.label,
        verdict: answer.verdict,
        reason: answer.reason,
      })
    }
  }

  given
}
