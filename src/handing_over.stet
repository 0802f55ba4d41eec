// Handing a study over to another researcher. Its owner offers it, and it's hers until they accept.
import calls { Seen }
import server/backend { Tx, User }
import ./access
import ./account
import ./roles { Role }
import ./state { Offer, State, Study, Title }

// ## The owner

export mutation offer(user: User, edit db: State, edit tx: Tx, study_id: Text, email: Text) {
  spec found = (old tx).members.by_name(email.trim())

  // Nothing else decides whether it's accepted, so it can't tell the owner who has taken part.
  claim succeeds
    == ((old db).studies.row(study_id) is some(earlier)
      and earlier.owner_id == user.id
      and earlier.offer is none
      and found is some(member)
      and member.id != user.id
      and not member.disabled
      and member.role >= Role.researcher.rank())
  claim if succeeds {
    found is some(member) and only_sets_offer(old db, db, study_id, Offer {
      recipient_id: member.id,
      email: member.name,
    })
  }

  study = access.own_study(db, user, study_id)
  if study.offer is some(standing) {
    fail calls.invalid("This study is already offered to {standing.email}. Take that back first.")
  }

  recipient = access.recipient(user, tx.members.by_name(email.trim()))
  made = Offer { recipient_id: recipient.id, email: recipient.name }
  db.studies.put(study_id, Study { ..study, offer: made })
}

// `seen` is the address that was on the screen.
export mutation take_back(user: User, edit db: State, study_id: Text, seen: Seen<Text>) {
  claim succeeds
    == ((old db).studies.row(study_id) is some(earlier)
      and earlier.owner_id == user.id
      and earlier.offer?.email == seen.value)
  claim if succeeds { only_sets_offer(old db, db, study_id, none) }

  study = access.own_study(db, user, study_id)
  standing = study.offer else fail access.no_such_offer()
  seen.check_unchanged(standing.email)
  db.studies.put(study_id, Study { ..study, offer: none })
}

// ## The person who is offered it

// This is all that they're shown of the study.
pub data Incoming { key study_id: Text, title: Title, owner_name: Text }

fn shown(db: State, study_id: Str, study: Study) -> Incoming {
  Incoming { study_id, title: study.details.title, owner_name: account.name_of(db, study.owner_id) }
}

export query incoming(user: User, db: State) -> List<Incoming> {
  claim succeeds
  claim if succeeds {
    every item in result { is_standing(db, user, item) }
  }

  claim if succeeds {
    every id: Text {
      if db.studies.row(id)?.offer?.recipient_id == user.id {
        any item in result { item.study_id == id }
      }
    }
  }

  access.incoming_ids(db, user).map(id => shown(db, id, access.incoming_study(db, user, id)))
}

export mutation accept(user: User, edit db: State, seen: Seen<Incoming>) {
  spec study_id = seen.value.study_id
  claim succeeds
    == (is_standing(old db, user, seen.value)
      and user.role >= Role.researcher.rank()
      and (old db).sittings.row((study_id, user.id)) is none)

  // The study and its design are theirs, and are otherwise as they were.
  claim if succeeds {
    (old db).studies.row(study_id) is some(earlier)
      and db.studies.row(study_id) is some(later)
      and later == Study {
        ..earlier,
        owner_id: user.id,
        offer: none,
        former_owner_ids: later.former_owner_ids,
      }
      and db.designs.row(study_id)?.owner == user.id
  }

  // No verdict, answer or participant number changes, so no count does. Nor does any other study.
  claim identical(db.design_of(study_id), (old db).design_of(study_id))
  claim identical(db, State { ..old db, studies: db.studies, designs: db.designs })
  claim db.studies.differs_only_at((old db).studies, study_id)
  claim db.designs.differs_only_at((old db).designs, study_id)

  id = seen.value.study_id
  study = access.incoming_study(db, user, id)
  theirs = access.design_to_accept(db, user, id)
  seen.check_unchanged(shown(db, id, study))
  db.studies.put(id, study.handed_to(user.id))
  db.designs.put(id, theirs)
}

export mutation decline(user: User, edit db: State, seen: Seen<Incoming>) {
  claim succeeds == is_standing(old db, user, seen.value)
  claim if succeeds { only_sets_offer(old db, db, seen.value.study_id, none) }

  id = seen.value.study_id
  study = access.incoming_study(db, user, id)
  seen.check_unchanged(shown(db, id, study))
  db.studies.put(id, Study { ..study, offer: none })
}

// ## What the claims mean

spec fn only_sets_offer(before: State, after: State, study_id: Str, standing: Offer?) -> Bool {
  before.studies.row(study_id) is some(study)
    and after.studies.row(study_id) == Study { ..study, offer: standing }
    and after.studies.differs_only_at(before.studies, study_id)
    and identical(after, State { ..before, studies: after.studies })
}

// That study is offered to the user, and has that title and an owner with that name.
spec fn is_standing(db: State, user: User, item: Incoming) -> Bool {
  db.studies.row(item.study_id) is some(study)
    and study.offer?.recipient_id == user.id
    and item.title == study.details.title
    and item.owner_name == account.name_of(db, study.owner_id)
}
