// What a researcher does with a study as a whole.
import server/backend { Tx, User }
import server/private_rows { Private }
import ../share/design { Design }
import ./access
import ./state { State, Study }

pub type Title = state.Title
pub type Details = state.Details

pub data OwnStudy { key id: Text, details: Details }

const default_introduction = """
  You'll see a few short programs. For each one, say whether you think a language should allow it, or reject it as a mistake before it runs.

  There are no right answers. We're interested in your own intuition, and not in what any real language does.
  """

export query may_create(user: User) -> Bool { access.may_create_studies(user) }

export query mine(user: User, db: State) -> List<OwnStudy> {
  access.own_studies(db, user).map((id, study) => OwnStudy { id, details: study.details })
}

export query one(user: User, db: State, id: Text) -> OwnStudy {
  OwnStudy { id, details: access.own_study(db, user, id).details }
}

// Returns the new study's id.
export mutation create(user: User, edit db: State, edit tx: Tx, title: Title) -> Text {
  access.check_may_create_studies(user)
  id = tx.new_id()
  details = Details { title, introduction: default_introduction }
  db.studies.insert(id, Study { owner_id: user.id, details })
  db.designs.insert(id, Private(user.id, Design {}))
  id
}
