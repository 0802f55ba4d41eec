// The Results tab, which shows a study's owner where its participants have ended.
import fields
import server/backend { User }
import ../share/design { Design }
import ../share/wording
import ./access
import ./given_answers { GivenAnswer }
import ./holding_up { HeldUp, held_up }
import ./outcomes { Checks, Outcome, Standing, checks_of, has_finished, names_left, outcome_of }
import ./state { Sitting, State }

// `checks` is how many they agreed with, as in "1 of 2". It's blank unless they've finished.
pub data Participant {
  key number: Int,
  standing: Standing,
  ended_at: Text,
  checks: Text,
  answer_count: Int,
}

pub Participant is fields.Fields

pub fn Participant.new(sitting: Sitting, outcome: Outcome, checks: Checks) -> Participant {
  standing = outcome.standing()
  Participant {
    number: sitting.number,
    standing,
    ended_at: match outcome {
      :at_theory(name) => wording.written(name)
      :tied(names) => wording.tied(names)
      :at_none => wording.at_none(checks.against)
      :in_progress | :withdrawn => ""
    },
    checks: if standing is :finished { "{checks.agreed()} of {checks.given.size}" } else { "" },
    answer_count: sitting.answers.size,
  }
}

pub data Tally { name: Text, people: Int }

// Those who ended tied, and were left with just these theories. The names are kept apart, since
// one may have an "or" in it.
pub data Tie { names: List<Text>, people: Int }

pub data Results {
  theories: List<Tally>,
  ties: List<Tie>,
  at_none: Int,
  held_up: List<HeldUp>,
  participants: List<Participant>,
}

export query has_checks(user: User, db: State, study_id: Text) -> Bool {
  access.own_design(db, user, study_id).check_count > 0
}

export query get(user: User, db: State, study_id: Text) -> Results {
  claim succeeds
    == (db.studies.row(study_id)?.owner_id == user.id
      and db.designs.row(study_id)?.owner == user.id)
  claim if succeeds {
    db.design_of(study_id) is some(frozen)
      and is_summary(result, frozen, access.sittings_in(db, user, study_id))
  }

  summarize(access.own_design(db, user, study_id), access.sittings_in(db, user, study_id))
}

// This one is for the Answers tab. It stays in this file because a route is named after its file.
export query answers(user: User, db: State, study_id: Text) -> List<GivenAnswer> {
  given_answers.list(access.own_design(db, user, study_id), access.sittings_in(db, user, study_id))
}

fn summarize(frozen: Design, sittings: [Sitting]) -> Results {
  claim is_summary(result, frozen, sittings)

  var at_theory: Map<Text, Int> = Map.of(frozen.theories, theory => (theory.name, 0))
  var at_tie = Map<List<Text>, Int>(), at_none = 0, participants = List<Participant>()
  var checked_people = List<Checks>()
  for done, sitting in sittings {
    invariant every theory in frozen.theories { at_theory.has(theory.name) }
    invariant every name: Text {
      (at_theory.get(name) else 0) == ending_with([name], frozen, sittings[..done])
    }

    invariant every names: List<Text> {
      names.size <= 1 or (at_tie.get(names) else 0) == ending_with(names, frozen, sittings[..done])
    }

    invariant every names, _ in at_tie { names.size > 1 }
    invariant at_theory.values().sum() + at_tie.values().sum() + at_none
      == sittings[..done].count(it => has_finished(frozen, it))
    invariant at_tie.values().sum() == sittings[..done].count(it => has_ended_tied(frozen, it))
    invariant at_none == ending_with([], frozen, sittings[..done])
    invariant participants.size == done
    invariant every i, row in participants { describes(row, frozen, sittings[i]) }

    outcome = outcome_of(frozen, sitting)
    checks = checks_of(frozen, sitting)
    participants.push(Participant(sitting, outcome, checks))
    if outcome is :at_theory(name) { at_theory.get_or_insert(name, 0) += 1 }
    if outcome is :tied(names) { at_tie.get_or_insert(names, 0) += 1 }
    if outcome is :at_none { at_none += 1 }
    if outcome.standing() is :finished and not checks.given.is_empty() {
      checked_people.push(checks)
    }
  }

  Results {
    theories: at_theory.map((name, people) => Tally { name, people }).sorted_by(it => -it.people),
    ties: at_tie.map((names, people) => Tie { names, people }).sorted_by(it => -it.people),
    at_none,
    held_up: held_up(frozen, checked_people),
    participants,
  }
}

// ## What the claims mean

spec fn is_summary(shown: Results, frozen: Design, sittings: [Sitting]) -> Bool {
  at_a_theory = shown.theories.sum(it => it.people)
  tied = shown.ties.sum(it => it.people)

  // Every theory is listed, and each count is of just the people who ended there.
  has_every_theory = every theory in frozen.theories {
    any tally in shown.theories { tally.name == theory.name }
  }

  theories_are_right = every tally in shown.theories {
    tally.people == ending_with([tally.name], frozen, sittings)
  }

  ties_are_right = every tie in shown.ties {
    tie.names.size > 1 and tie.people == ending_with(tie.names, frozen, sittings)
  }

  tied_is_right = tied == sittings.count(it => has_ended_tied(frozen, it))
  none_is_right = shown.at_none == ending_with([], frozen, sittings)

  // Nobody who has finished is missed or counted twice, and nobody else is counted.
  adds_up = at_a_theory + tied + shown.at_none == sittings.count(it => has_finished(frozen, it))

  lists_everyone = shown.participants.size == sittings.size
    and every i, row in shown.participants { describes(row, frozen, sittings[i]) }
  has_every_theory
    and theories_are_right
    and ties_are_right
    and tied_is_right
    and none_is_right
    and adds_up
    and lists_everyone
}

spec fn has_ended_tied(frozen: Design, sitting: Sitting) -> Bool {
  has_finished(frozen, sitting) and names_left(frozen, sitting).size > 1
}

// How many people have finished with just these theories left.
spec fn ending_with(names: [Text], frozen: Design, sittings: [Sitting]) -> Int {
  sittings.count(it => has_finished(frozen, it) and names_left(frozen, it) == names)
}

spec fn describes(row: Participant, frozen: Design, sitting: Sitting) -> Bool {
  row.number == sitting.number
    and row.answer_count == sitting.answers.size
    and (row.standing is :finished) == has_finished(frozen, sitting)
    and (row.standing is :withdrawn) == sitting.has_withdrawn
    and if has_finished(frozen, sitting) and names_left(frozen, sitting) is [only] {
      row.ended_at == wording.written(only)
    }
}
