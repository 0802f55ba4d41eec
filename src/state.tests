// These tests break each rule in `State.rules` on purpose. The mutations never do, so nothing else
// would notice if a rule were weakened or removed.
import ../share/design { design_of }

// Returns whether the rules let `user_id` make this edit, starting from a State in which Ida has
// an empty draft and an open study.
fn is_allowed(user_id: Str, role: Int = 0, make_edit: fn(edit State)) -> Bool {
  var before = State {}
  before.studies.insert("draft", study_of("ida"))
  before.designs.insert("draft", Private("ida", Design {}))
  before.studies.insert("open", Study { ..study_of("ida"), is_open: true })
  before.designs.insert("open", Private("ida", design_of(["A", "R"])))
  var after = copy before, tx = saved_state.fake_tx(user_id, Moment.epoch(), role)
  make_edit(edit after)
  saved_state.run_rules(before, after, edit tx)
  tx.broken_rule is none  // It's an Error, whose text() is the rule's message, or else its name.
}

test "only an admin can set someone else's name" {
  expect is_allowed("ann", current => current.names.put("ann", "Ann"))
  expect not is_allowed("bo", Role.researcher.rank(), current => current.names.put("ann", "Ann"))
  expect is_allowed("bo", Role.admin.rank(), current => current.names.put("ann", "Ann"))
}

fn study_of(owner_id: Str) -> Study {
  Study { owner_id, details: Details { title: "Numbers", introduction: "" } }
}

test "only a researcher creates a study, and in their own name" {
  rank = Role.researcher.rank()
  expect is_allowed("ida", rank, db => db.studies.put("new", study_of("ida")))
  expect not is_allowed("ida", db => db.studies.put("new", study_of("ida")))
  expect not is_allowed("bo", rank, db => db.studies.put("new", study_of("ida")))
}

test "only its owner changes a study" {
  rank = Role.admin.rank()
  expect is_allowed("ida", db => db.studies.remove("draft"))
  expect not is_allowed("bo", rank, db => db.studies.remove("draft"))
  expect not is_allowed("bo", rank, db => db.studies.put("draft", study_of("bo")))
  expect not is_allowed("bo", rank, db => db.designs.put("draft", Private("bo", Design {})))
  expect not is_allowed("ida", db => db.designs.put("draft", Private("bo", Design {})))
}

test "an open study is ready for participants" {
  expect not is_allowed("ida", db => db.studies.put("draft", Study {
    ..study_of("ida"),
    is_open: true,
  }))

  expect is_allowed("ida", db => db.designs.put("open", Private("ida", design_of(["R", "A"]))))
  expect not is_allowed("ida", db => db.designs.put("open", Private("ida", design_of(["A", "."]))))
}
