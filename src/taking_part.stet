// What a participant does. Nothing here can read a design, except through `access.next_question`.
import calls { Seen }
import server/backend { User }
import server/private_rows { Private }
import server/store
import ../share/design { Verdict }
import ../share/questioning { Answer, Reason }
import ./access
import ./account
import ./state { Details, Sitting, State, Study }

// Questions are numbered from 1 for each person.
pub data Question { number: Int, code: Text }

pub type Progress = not_started | asked(Question) | paused | finished | withdrawn

pub data Questionnaire { key id: Text, details: Details, researcher: Text, progress: Progress }

// Gives the open studies and any that the user has started, newest first.
export query list(user: User, db: State) -> List<Questionnaire> {
  // It shows nothing about a study that `one` wouldn't, so the proofs in privacy.stet cover it.
  claim if succeeds {
    every item in result { one(user, db, item.id) == item }
  }

  // No study that they may start, or have started, is left out.
  claim succeeds and every id: Text {
    if may_read(db, user, id) {
      any item in result { item.id == id }
    }
  }

  // It finds its rows by an index, so other people's drafts take none of its memory or time.
  claim never uses store.Table.all

  access.studies_to_take(db, user).map((id, study) => shown(db, user, id, study))
}

export query one(user: User, db: State, study_id: Text) -> Questionnaire {
  claim succeeds == may_read(db, user, study_id)

  // The code that's shown is that of the example that was picked, and a question that's due is
  // shown.
  claim if succeeds and result.progress is :asked(question) {
    db.example_for(study_id, user.id)?.code == question.code
      and is_due(db, user, study_id, question.number)
  }

  claim every number: Int {
    if is_due(db, user, study_id, number) { succeeds and result.progress is :asked(_) }
  }

  // Nobody is told that they've finished while there's something to ask them.
  claim if succeeds and result.progress is :finished { db.example_for(study_id, user.id) is none }

  // They're shown the introduction until they start, and told of a withdrawal just when there's
  // been one.
  spec has_started = db.sittings.row((study_id, user.id))?.owner == user.id
  claim if succeeds { (result.progress is :not_started) == (not has_started) }
  claim if succeeds and has_started {
    (result.progress is :withdrawn) == (db.sitting_of(study_id, user.id)?.has_withdrawn == true)
  }

  shown(db, user, study_id, access.study_to_take(db, user, study_id))
}

fn shown(db: State, user: User, id: Str, study: Study) -> Questionnaire {
  researcher = account.name_of(db, study.owner_id)
  Questionnaire { id, details: study.details, researcher, progress: progress(db, user, id, study) }
}

fn progress(db: State, user: User, study_id: Str, study: Study) -> Progress {
  sitting = access.own_sitting(db, user, study_id) else return :not_started
  if sitting.has_withdrawn { return :withdrawn }
  next = access.next_question(db, user, study_id) else return :finished
  if not study.is_open { return :paused }
  :asked(Question { number: sitting.answers.size + 1, code: next.code })
}

// `seen` is the introduction that the person has agreed to.
export mutation start(user: User, edit db: State, study_id: Text, seen: Seen<Details>) {
  // Anyone who has never owned it can start an open study.
  claim if (old db).studies.row(study_id) is some(study)
      and study.is_open
      and is_outsider(user, study)
      and seen.value == study.details {
    succeeds and db.sittings.row((study_id, user.id)) is not none
  }

  // A second start changes nothing, and a first one changes nothing else.
  claim if (old db).sittings.row((study_id, user.id)) is not none { identical(db, old db) }
  claim changes_only_sitting(old db, db, user, study_id)

  study = access.study_to_take(db, user, study_id)
  if db.sittings.has((study_id, user.id)) { return }
  seen.check_unchanged(study.details)
  sitting = Sitting { number: db.sittings.count_under(study_id) + 1 }
  db.sittings.insert((study_id, user.id), Private(user.id, sitting))
}

// `number` is the question that was on the screen, so a tab that's behind can't answer another.
export mutation answer(
  user: User,
  edit db: State,
  study_id: Text,
  number: Int,
  verdict: Verdict,
  reason: Reason,
) {
  // It's accepted if that question is due, and only then. It's saved as it was given, against the
  // example that was picked.
  claim succeeds == is_due(old db, user, study_id, number)
  claim if succeeds {
    (old db).sitting_of(study_id, user.id) is some(earlier)
      and (old db).pick_for(study_id, user.id) is some(picked)
      and db.sitting_of(study_id, user.id) is some(later)
      and later.answers
        == earlier.answers
          + [Answer { example_id: picked.example.id, verdict, reason, is_check: picked.is_check }]
      and later.number == earlier.number
      and not later.has_withdrawn
  }

  // Nothing else changes.
  claim changes_only_sitting(old db, db, user, study_id)
  claim if succeeds { db.sittings.row((study_id, user.id))?.owner == user.id }

  study = access.study_to_take(db, user, study_id)
  var sitting = started_sitting(db, user, study_id)
  if sitting.has_withdrawn { fail calls.invalid("You've withdrawn from this study.") }
  if not study.is_open {
    fail calls.invalid("This study has closed, so your answer wasn't saved.")
  }

  if number <= sitting.answers.size {
    fail calls.invalid("You've already answered that question, and your first answer stands.")
  }

  next =
    access.next_question(db, user, study_id) else fail calls.invalid("You've finished this study.")
  if number != sitting.answers.size + 1 { fail calls.invalid("You haven't been asked that yet.") }

  sitting.answers.push(Answer {
    example_id: next.example_id,
    verdict,
    reason,
    is_check: next.is_check,
  })

  db.sittings.put((study_id, user.id), Private(user.id, sitting))
}

// The sitting stays, so that the study stays frozen and the person can't start it again.
export mutation withdraw(user: User, edit db: State, study_id: Text) {
  // Anyone who has started can withdraw, whatever has become of the study.
  claim succeeds == ((old db).sittings.row((study_id, user.id))?.owner == user.id)
  claim if succeeds {
    db.sitting_of(study_id, user.id) is some(left)
      and left.has_withdrawn
      and left.answers.is_empty()
  }

  // Their answers in other studies stay.
  claim changes_only_sitting(old db, db, user, study_id)

  emptied = Sitting { number: started_sitting(db, user, study_id).number, has_withdrawn: true }
  db.sittings.put((study_id, user.id), Private(user.id, emptied))
}

fn started_sitting(db: State, user: User, study_id: Str) -> Sitting {
  access.own_sitting(db, user, study_id)
    else fail calls.not_found("You haven't started that study.")
}

// ## What the claims mean

spec fn is_outsider(user: User, study: Study) -> Bool {
  study.owner_id != user.id and every id in study.former_owner_ids { id != user.id }
}

// It has never been the user's study, and is open or they've started it.
spec fn may_read(db: State, user: User, study_id: Str) -> Bool {
  db.studies.row(study_id) is some(study)
    and is_outsider(user, study)
    and (study.is_open or db.sittings.row((study_id, user.id)) is not none)
}

spec fn changes_only_sitting(before: State, after: State, user: User, study_id: Str) -> Bool {
  identical(after, State { ..before, sittings: after.sittings })
    and after.sittings.differs_only_at(before.sittings, (study_id, user.id))
}

// The user is partway through someone else's open study, and `number` is their next question.
spec fn is_due(db: State, user: User, study_id: Str, number: Int) -> Bool {
  db.studies.row(study_id) is some(study)
    and study.is_open
    and is_outsider(user, study)
    and db.sittings.row((study_id, user.id))?.owner == user.id
    and db.sitting_of(study_id, user.id) is some(sitting)
    and number == sitting.answers.size + 1
    and db.example_for(study_id, user.id) is not none
}
