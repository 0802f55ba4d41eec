// These tests break each rule in `State.rules` on purpose. The mutations never do, so nothing else
// would notice if a rule were weakened or removed.
import ../share/design { Verdict, design_of }

// Returns whether the rules let `user_id` make this edit, starting from a State in which Ida has
// an empty draft, an open study, and two in which Ann has given one answer.
fn is_allowed(user_id: Str, role: Int = 0, make_edit: fn(edit State)) -> Bool {
  var before = State {}
  before.studies.insert("draft", study_of("ida"))
  before.designs.insert("draft", Private("ida", Design {}))
  before.studies.insert("open", Study { ..study_of("ida"), is_open: true })
  before.designs.insert("open", Private("ida", design_of(["A", "R"])))
  for id in ["started", "closed"] {
    before.studies.insert(id, Study { ..study_of("ida"), is_open: id == "started" })
    before.designs.insert(id, Private("ida", design_of(["AAA", "ARR", "RAA"])))
    before.sittings.insert((id, "ann"), Private("ann", having_said([("e0", :allowed)])))
    before.sittings.insert((id, "gone"), Private("gone", withdrawn))
  }

  var after = copy before, tx = saved_state.fake_tx(user_id, Moment.epoch(), role)
  make_edit(edit after)
  saved_state.run_rules(before, after, edit tx)
  tx.broken_rule is none  // It's an Error, whose text() is the rule's message, or else its name.
}

test "only an admin can set someone else's name" {
  expect is_allowed("ann", current => current.names.put("ann", "Ann"))
  expect not is_allowed("bo", Role.researcher.rank(), current => current.names.put("ann", "Ann"))
  expect is_allowed("bo", Role.admin.rank(), current => current.names.put("ann", "Ann"))
}

fn study_of(owner_id: Str) -> Study {
  Study { owner_id, details: Details { title: "Numbers", introduction: "" } }
}

fn add_study(edit db: State, owner_id: Str) {
  db.studies.put("new", study_of(owner_id))
  db.designs.put("new", Private(owner_id, Design {}))
}

fn delete_study(edit db: State, id: Str) {
  db.studies.remove(id)
  db.designs.remove(id)
}

test "only a researcher creates a study, and in their own name" {
  rank = Role.researcher.rank()
  expect is_allowed("ida", rank, db => add_study(edit db, "ida"))
  expect not is_allowed("ida", db => add_study(edit db, "ida"))
  expect not is_allowed("bo", rank, db => add_study(edit db, "ida"))
}

test "only its owner changes a study" {
  rank = Role.admin.rank()
  expect is_allowed("ida", db => delete_study(edit db, "draft"))
  expect not is_allowed("bo", rank, db => delete_study(edit db, "draft"))
  expect not is_allowed("bo", rank, db => db.studies.put("draft", study_of("bo")))
  expect not is_allowed("bo", rank, db => db.designs.put("draft", Private("bo", Design {})))
  expect not is_allowed("ida", db => db.designs.put("draft", Private("bo", Design {})))
}

test "a study and its design go together" {
  rank = Role.researcher.rank()
  expect not is_allowed("ida", rank, db => db.studies.put("new", study_of("ida")))
  expect not is_allowed("bo", rank, db => db.designs.put("new", Private("bo", Design {})))
  expect not is_allowed("ida", db => db.studies.remove("draft"))
  expect not is_allowed("ida", db => db.designs.remove("draft"))
}

fn may_draft(change: fn(edit Design)) -> Bool {
  var drafted = design_of(["AAR", "ARA", "RAA"])
  change(edit drafted)
  is_allowed("ida", db => db.designs.put("draft", Private("ida", copy drafted)))
}

test "a design repeats no id, name, label or code" {
  expect may_draft(it => { it.theories[2].name = "e0" })
  expect may_draft(it => { it.examples[2].code = "CODE 0" })
  expect not may_draft(it => { it.theories[2].id = "t0" })
  expect not may_draft(it => { it.theories[2].name = each("t0", " T0") })
  expect not may_draft(it => { it.examples[2].id = "e0" })
  expect not may_draft(it => { it.examples[2].label = each("e0", " E0") })
  expect not may_draft(it => { it.examples[2].code = each("code 0", "code 0\n") })
}

test "an open study is ready for participants" {
  expect not is_allowed("ida", db => db.studies.put("draft", Study {
    ..study_of("ida"),
    is_open: true,
  }))

  expect is_allowed("ida", db => db.designs.put("open", Private("ida", design_of(["R", "A"]))))
  expect not is_allowed("ida", db => db.designs.put("open", Private("ida", design_of(["A", "."]))))
}

const withdrawn = Sitting { number: 1, has_withdrawn: true }

fn having_said(said: [(Str, Verdict)]) -> Sitting {
  Sitting {
    number: 1,
    answers: said.map(((example_id, verdict)) => Answer { example_id, verdict }),
  }
}

fn may_save(user_id: Str, study_id: Str, sitting: Sitting) -> Bool {
  is_allowed(user_id, db => db.sittings.put((study_id, user_id), Private(user_id, sitting)))
}

test "a design never changes once anyone has started" {
  id = each("started", "closed")
  expect not is_allowed("ida", db => db.designs.put(id, Private("ida", design_of(["A", "R"]))))
  expect not is_allowed("ida", db => db.designs.remove(id))
  expect not is_allowed(each("ida", "ann"), db => db.sittings.remove((id, "ann")))
}

test "nobody takes part for someone else" {
  stored = Private(each("ann", "bo"), withdrawn)
  expect not is_allowed("bo", db => db.sittings.put(("started", "ann"), stored))
}

test "a sitting starts empty, in someone else's open study" {
  expect may_save("bo", "open", having_said([]))
  expect not may_save("bo", "open", having_said([("e0", :allowed)]))
  expect not may_save("bo", each("draft", "closed", "missing"), having_said([]))
  expect not may_save("ida", "open", having_said([]))
}

test "a sitting only gains the answer that was asked for, or is withdrawn" {
  next = having_said([("e0", :allowed), ("e1", :rejected)])
  expect may_save("ann", "started", next) and not may_save("ann", "closed", next)
  expect not may_save("ann", "started", having_said([
    ("e0", :allowed), (each("e0", "e2"), :allowed),
  ]))
  expect not may_save("ann", "started", having_said([("e0", :rejected), ("e1", :rejected)]))
  expect not may_save("ann", "started", having_said([]))
  expect may_save("ann", each("started", "closed"), withdrawn)
  expect not may_save("gone", "started", having_said([("e0", :allowed)]))
}
