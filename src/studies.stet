// What a researcher does with a study as a whole.
import calls { Edit, Seen }
import server/backend { Tx, User }
import server/private_rows { Private }
import ../share/design { Design }
import ../share/readiness
import ./access
import ./sample
import ./state { State, Study }

pub type Title = state.Title
pub type Details = state.Details

pub type Status = draft | open | closed

pub data OwnStudy {
  key id: Text,
  details: Details,
  status: Status,
  participant_count: Int,
  offered_to: Text?,  // an address
}

fn shown(db: State, id: Str, study: Study) -> OwnStudy {
  OwnStudy {
    id,
    details: study.details,
    status: status_of(study.is_open, db.is_started(id)),
    participant_count: db.sittings.count_under(id),
    offered_to: study.offer?.email,
  }
}

table status_of(is_open: Bool, is_started: Bool) -> Status {
  true  | _     => :open
  false | true  => :closed
  false | false => :draft
}

const default_introduction = """
  You'll see a few short programs. For each one, say whether you think a language should allow it, or reject it as a mistake before it runs.

  There are no right answers. We're interested in your own intuition, and not in what any real language does.
  """

export query may_create(user: User) -> Bool { access.may_create_studies(user) }

export query mine(user: User, db: State) -> List<OwnStudy> {
  access.own_studies(db, user).map((id, study) => shown(db, id, study))
}

export query one(user: User, db: State, id: Text) -> OwnStudy {
  shown(db, id, access.own_study(db, user, id))
}

// ## Creating
// Each of these returns the new study's id.

export mutation create(user: User, edit db: State, edit tx: Tx, title: Title) -> Text {
  add(user, edit db, edit tx, Details { title, introduction: default_introduction }, Design {})
}

export mutation load_sample(user: User, edit db: State, edit tx: Tx) -> Text {
  details = Details { title: sample.title, introduction: default_introduction }
  add(user, edit db, edit tx, details, sample.sample_design())
}

export mutation duplicate(user: User, edit db: State, edit tx: Tx, id: Text) -> Text {
  original = access.own_study(db, user, id).details
  title = Title.of("{original.title} (copy)") else original.title
  copied = access.own_design(db, user, id)
  add(user, edit db, edit tx, Details { ..original, title }, copied)
}

fn add(user: User, edit db: State, edit tx: Tx, details: Details, take first: Design) -> Text {
  access.check_may_create_studies(user)
  id = tx.new_id()
  if db.is_started(id) { panic("a new id has never been used") }
  db.studies.insert(id, Study { owner_id: user.id, details })
  db.designs.insert(id, Private(user.id, first))
  id
}

// ## Changing

export mutation edit_details(
  user: User,
  edit db: State,
  id: Text,
  change: Edit<Details>,
) -> Details {
  study = access.own_study(db, user, id)
  details = change.over(study.details)
  db.studies.put(id, Study { ..study, details })
  details
}

export mutation open(user: User, edit db: State, id: Text) {
  study = access.own_study(db, user, id)
  if readiness.obstacle(access.own_design(db, user, id)) is some(obstacle) {
    fail calls.invalid("This study can't open yet. {obstacle}")
  }

  db.studies.put(id, Study { ..study, is_open: true })
}

export mutation close(user: User, edit db: State, id: Text) {
  db.studies.put(id, Study { ..access.own_study(db, user, id), is_open: false })
}

export mutation delete(user: User, edit db: State, seen: Seen<OwnStudy>) {
  id = seen.value.id
  study = access.own_study(db, user, id)
  if db.is_started(id) {
    fail calls.forbidden("Someone has started this study, so it can't be deleted.")
  }

  _ = access.own_design(db, user, id)  // The design is a row of its own, with its own owner.
  seen.check_unchanged(shown(db, id, study))
  db.studies.remove(id)
  db.designs.remove(id)
}
