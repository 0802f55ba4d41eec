// Who may see and do what. Queries and mutations get their rows from these functions, and don't
// test the user themselves.
import calls
import server/backend { User }
import server/private_rows
import ../share/design { Design }
import ./roles { Role }
import ./state { State, Study }

// A study that's hidden from someone gets the same refusal as one that doesn't exist.
fn no_such_study() -> calls.CallError { calls.not_found("That study isn't available.") }

// ## Researchers

pub fn may_create_studies(user: User) -> Bool { user.role >= Role.researcher.rank() }

pub fn check_may_create_studies(user: User) {
  if not may_create_studies(user) {
    fail calls.forbidden("Only a researcher can create a study.")
  }
}

// The user's own studies by id, newest first.
pub fn own_studies(db: State, user: User) -> Map<Text, Study> {
  db.studies.all_with_key(it => it.owner, user.id).reversed().to_map()
}

pub fn own_study(db: State, user: User, id: Str) -> Study {
  if db.studies.get(id) is some(study) and study.owner_id == user.id { return study }
  fail no_such_study()
}

pub fn own_design(db: State, user: User, study_id: Str) -> Design {
  claim succeeds == (db.designs.row(study_id)?.owner == user.id)

  stored = db.designs.get(study_id) else fail no_such_study()
  stored.read(private_rows.read_as(user.id)) else fail no_such_study()
}

pub fn design_to_edit(db: State, user: User, study_id: Str) -> Design {
  own_design(db, user, study_id)
}
