// Handing a study over to another researcher. Its owner offers it, and it's hers until they accept.
import calls { Seen }
import server/backend { Tx, User }
import ./access
import ./account
import ./state { Offer, State, Study, Title }

// ## The owner

export mutation offer(user: User, edit db: State, edit tx: Tx, study_id: Text, email: Text) {
  study = access.own_study(db, user, study_id)
  if study.offer is some(standing) {
    fail calls.invalid("This study is already offered to {standing.email}. Take that back first.")
  }

  recipient = access.recipient(user, tx.members.by_name(email.trim()))
  made = Offer { recipient_id: recipient.id, email: recipient.name }
  db.studies.put(study_id, Study { ..study, offer: made })
}

// `seen` is the address that was on the screen.
export mutation take_back(user: User, edit db: State, study_id: Text, seen: Seen<Text>) {
  study = access.own_study(db, user, study_id)
  standing = study.offer else fail access.no_such_offer()
  seen.check_unchanged(standing.email)
  db.studies.put(study_id, Study { ..study, offer: none })
}

// ## The person who is offered it

// This is all that they're shown of the study.
pub data Incoming { key study_id: Text, title: Title, owner_name: Text }

fn shown(db: State, study_id: Str, study: Study) -> Incoming {
  Incoming { study_id, title: study.details.title, owner_name: account.name_of(db, study.owner_id) }
}

export query incoming(user: User, db: State) -> List<Incoming> {
  access.incoming_ids(db, user).map(id => shown(db, id, access.incoming_study(db, user, id)))
}

export mutation accept(user: User, edit db: State, seen: Seen<Incoming>) {
  id = seen.value.study_id
  study = access.incoming_study(db, user, id)
  theirs = access.design_to_accept(db, user, id)
  seen.check_unchanged(shown(db, id, study))
  db.studies.put(id, study.handed_to(user.id))
  db.designs.put(id, theirs)
}

export mutation decline(user: User, edit db: State, seen: Seen<Incoming>) {
  id = seen.value.study_id
  study = access.incoming_study(db, user, id)
  seen.check_unchanged(shown(db, id, study))
  db.studies.put(id, Study { ..study, offer: none })
}
