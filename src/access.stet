// Who may see and do what. Queries and mutations get their rows from these functions, and don't
// test the user themselves.
import calls
import server/backend { User }
import ./roles { Role }
import ./state { State, Study }

// ## Researchers

pub fn may_create_studies(user: User) -> Bool { user.role >= Role.researcher.rank() }

pub fn check_may_create_studies(user: User) {
  if not may_create_studies(user) {
    fail calls.forbidden("Only a researcher can create a study.")
  }
}

// The user's own studies by id, newest first.
pub fn own_studies(db: State, user: User) -> Map<Text, Study> {
  db.studies.all_with_key(it => it.owner, user.id).reversed().to_map()
}
