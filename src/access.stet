// Who may see and do what. Queries and mutations get their rows from these functions, and don't
// test the user themselves.
import calls
import server/backend { User }
import server/members { Member }
import server/private_rows { Private }
import ../share/checking
import ../share/design { Design }
import ./roles { Role }
import ./state { Sitting, State, Study, unwrap }

// A study that's hidden from someone gets the same refusal as one that doesn't exist.
fn no_such_study() -> calls.CallError { calls.not_found("That study isn't available.") }

// ## Researchers

pub fn may_create_studies(user: User) -> Bool { user.role >= Role.researcher.rank() }

pub fn check_may_create_studies(user: User) {
  if not may_create_studies(user) {
    fail calls.forbidden("Only a researcher can create a study.")
  }
}

// The user's own studies by id, newest first.
pub fn own_studies(db: State, user: User) -> Map<Text, Study> {
  db.studies.all_with_key(it => it.owner, user.id).reversed().to_map()
}

pub fn own_study(db: State, user: User, id: Str) -> Study {
  if db.studies.get(id) is some(study) and study.owner_id == user.id { return study }
  fail no_such_study()
}

pub fn own_design(db: State, user: User, study_id: Str) -> Design {
  claim succeeds == (db.designs.row(study_id)?.owner == user.id)
  claim if succeeds { identical(some(result), db.design_of(study_id)) }

  stored = db.designs.get(study_id) else fail no_such_study()
  stored.read(private_rows.read_as(user.id)) else fail no_such_study()
}

pub fn design_to_edit(db: State, user: User, study_id: Str) -> Design {
  saved = own_design(db, user, study_id)
  if db.is_started(study_id) {
    fail calls.forbidden(
      "Someone has started this study, so its theories, examples, verdicts and checks are frozen."
    )
  }

  saved
}

// Everyone's sittings in one of the user's own studies, in the order that they started.
pub fn sittings_in(db: State, user: User, study_id: Str) -> List<Sitting> {
  claim succeeds == (db.studies.row(study_id)?.owner_id == user.id)
  claim if succeeds {
    is_permutation(result, db.sittings.all().under(study_id).values().map(stored => unwrap(stored)))
  }

  claim if succeeds {
    every i in 1..result.size { result[i - 1].number <= result[i].number }
  }

  _ = own_study(db, user, study_id)
  sittings = db.sittings.all().under(study_id).values().map(stored => unwrap(stored))
  sittings.sorted_by(sitting => sitting.number)
}

// ## Handing over

pub fn no_such_offer() -> calls.CallError { calls.not_found("That offer no longer stands.") }

// Whether they've taken part mustn't matter here, or the owner could find out who has.
pub fn recipient(user: User, found: Member?) -> Member {
  if found?.id == user.id {
    fail calls.invalid("That's your own address.", field: "email")
  }

  if found is some(member) and not member.disabled and member.role >= Role.researcher.rank() {
    return member
  }

  fail calls.invalid("No researcher has that address.", field: "email")
}

// The ids of the studies that their owners want to hand to the user, newest first.
pub fn incoming_ids(db: State, user: User) -> List<Text> {
  db.studies.all_with_key(it => it.recipient, user.id).reversed().keys()
}

pub fn incoming_study(db: State, user: User, id: Str) -> Study {
  if db.studies.get(id) is some(study) and study.offer?.recipient_id == user.id { return study }
  fail no_such_offer()
}

// The design of a study that the user may accept, as a row of their own.
pub fn design_to_accept(db: State, user: User, study_id: Str) -> Private<Design> {
  claim if succeeds {
    db.studies.row(study_id)?.offer?.recipient_id == user.id
      and db.sittings.row((study_id, user.id)) is none
      and result.owner == user.id
  }

  _ = incoming_study(db, user, study_id)
  if user.role < Role.researcher.rank() {
    fail calls.forbidden("Only a researcher can accept a study.")
  }

  if db.sittings.has((study_id, user.id)) {
    fail calls.forbidden(
      "You've taken part in this study, so you can't accept it. Participants never see its verdicts."
    )
  }

  stored = db.designs.get(study_id) else panic("a study has a design")
  Private(user.id, unwrap(stored))
}

// ## Participants

// Someone who has started a study can still see it once it's closed, and so can withdraw.
fn may_take(db: State, user: User, id: Str, study: Study) -> Bool {
  not study.was_ever_owned_by(user.id) and (study.is_open or db.sittings.has((id, user.id)))
}

// The studies that the user may start or has started, by id and newest first.
pub fn studies_to_take(db: State, user: User) -> Map<Text, Study> {
  claim if succeeds {
    every id: Text {
      study = db.studies.row(id)
      is_listed = study is some(found) and may_take(db, user, id, found)
      result.get(id) == if is_listed { study } else { none }
    }
  }

  // Each of the two kinds has an index, so no other study is read. One that's open and started is
  // in both, and the Map keeps it once.
  var ids = db.studies.all_with_key(it => it.status, "open").keys()
  started = db.sittings.all_with_key(it => it.participant, user.id).keys()
  ids.append(started.map(key => copy key.0))

  // An id from `tx.new_id` sorts after earlier ones, and a Map keeps the order it's filled in.
  ids.sort()
  ids.reverse()
  var studies = Map<Text, Study>()
  for done, id in ids {
    invariant every other: Text {
      study = db.studies.row(other)
      is_listed = study is some(found) and may_take(db, user, other, found)
      studies.get(other) == if is_listed and ids[..done].has(other) { study } else { none }
    }

    if db.studies.get(id) is some(study) and may_take(db, user, id, study) { studies[id] = study }
  }

  studies
}

pub fn study_to_take(db: State, user: User, id: Str) -> Study {
  study = db.studies.get(id) else fail no_such_study()
  if study.owner_id == user.id {
    fail calls.forbidden("You can't take part in your own study, since you know its verdicts.")
  }

  if study.former_owner_ids.has(user.id) {
    fail calls.forbidden(
      "You can't take part in a study that was yours, since you know its verdicts."
    )
  }

  if not may_take(db, user, id, study) { fail no_such_study() }
  study
}

pub fn own_sitting(db: State, user: User, study_id: Str) -> Sitting? {
  claim if result is not none { db.sittings.row((study_id, user.id))?.owner == user.id }

  stored = try db.sittings.get((study_id, user.id))
  stored.read(private_rows.read_as(user.id))
}

pub data NextQuestion { example_id: Text, code: Text, is_check: Bool }

// This is all that comes out of a design for anyone but its owner. It goes by their saved answers,
// so a caller can't make some up to see where they'd lead.
pub fn next_question(db: State, user: User, study_id: Str) -> NextQuestion? {
  spec has_started = db.sittings.row((study_id, user.id))?.owner == user.id
  claim if has_started and db.pick_for(study_id, user.id) is some(picked) {
    result is some(next)
      and next.example_id == picked.example.id
      and next.code == picked.example.code
      and next.is_check == picked.is_check
  } else {
    result is none
  }

  sitting = try own_sitting(db, user, study_id)
  if sitting.has_withdrawn { return none }
  stored = db.designs.get(study_id) else panic("a study that has been started keeps its design")
  pick = try checking.next_pick(unwrap(stored), sitting.answers)
  NextQuestion { example_id: pick.example.id, code: pick.example.code, is_check: pick.is_check }
}
