// Handing a study over to another researcher. Its owner offers it, and it's hers until they accept.
import calls { Seen }
import server/backend { Tx, User }
import ./access
import ./state { Offer, State, Study }

// ## The owner

export mutation offer(user: User, edit db: State, edit tx: Tx, study_id: Text, email: Text) {
  study = access.own_study(db, user, study_id)
  if study.offer is some(standing) {
    fail calls.invalid("This study is already offered to {standing.email}. Take that back first.")
  }

  recipient = access.recipient(user, tx.members.by_name(email.trim()))
  made = Offer { recipient_id: recipient.id, email: recipient.name }
  db.studies.put(study_id, Study { ..study, offer: made })
}

// `seen` is the address that was on the screen.
export mutation take_back(user: User, edit db: State, study_id: Text, seen: Seen<Text>) {
  study = access.own_study(db, user, study_id)
  standing = study.offer else fail calls.not_found("That offer no longer stands.")
  seen.check_unchanged(standing.email)
  db.studies.put(study_id, Study { ..study, offer: none })
}
