// These tests break each rule and invariant on purpose. The mutations never do, so nothing else
// would notice if one were weakened or removed. Each names the rule that it expects to be refused
// by, so that another can't hide its loss. One rule can't be broken without an earlier one, so its
// test calls it by itself.
import ../share/design { CheckCount, Verdict }
import ../share/test_designs { design_of }

// Makes an edit, and returns the name of the first rule that it breaks.
fn first_broken(before: State, take tx: saved_state.Tx, make_edit: fn(edit State)) -> Text? {
  var after = copy before
  make_edit(edit after)
  saved_state.run_rules(before, after, edit tx)
  tx.broken_rule.map(error => Text(error.text()))
}

// Returns the first rule that `user_id` would break by this edit, starting from a State in which
// Ida has an empty draft, an open study, and two in which Ann has given one answer.
fn broken_rule(user_id: Str, role: Int = 0, make_edit: fn(edit State)) -> Text? {
  var before = State {}
  before.studies.insert("draft", study_of("ida"))
  before.designs.insert("draft", Private("ida", Design {}))
  before.studies.insert("open", Study { ..study_of("ida"), is_open: true })
  before.designs.insert("open", Private("ida", design_of(["A", "R"])))
  for id in ["started", "closed"] {
    before.studies.insert(id, Study { ..study_of("ida"), is_open: id == "started" })
    before.designs.insert(id, Private("ida", design_of(["AAA", "ARR", "RAA"])))
    before.sittings.insert((id, "ann"), Private("ann", having_said([("e0", :allowed)])))
    before.sittings.insert((id, "gone"), Private("gone", Sitting { ..withdrawn, number: 2 }))
  }

  first_broken(before, saved_state.fake_tx(user_id, Moment.epoch(), role), make_edit)
}

test "only an admin can set someone else's name" {
  rule = "only an admin can set someone else's name"
  expect broken_rule("ann", db => db.names.put("ann", "Ann")) is none
  expect broken_rule("bo", Role.researcher.rank(), db => db.names.put("ann", "Ann")) == rule
  expect broken_rule("bo", Role.admin.rank(), db => db.names.put("ann", "Ann")) is none
}

// ## Studies and their designs

fn study_of(owner_id: Str) -> Study {
  Study { owner_id, details: Details { title: "Numbers", introduction: "" } }
}

fn add_study(edit db: State, owner_id: Str) {
  db.studies.put("new", study_of(owner_id))
  db.designs.put("new", Private(owner_id, Design {}))
}

fn delete_study(edit db: State, id: Str) {
  db.studies.remove(id)
  db.designs.remove(id)
}

fn saving_design(study_id: Str, saved: Design) -> Text? {
  broken_rule("ida", db => db.designs.put(study_id, Private("ida", saved)))
}

test "only a researcher creates a study, and in their own name" {
  (rule, rank) =
    ("only a researcher creates or accepts a study, and in their own name", Role.researcher.rank())
  expect broken_rule("ida", rank, db => add_study(edit db, "ida")) is none
  expect broken_rule("ida", db => add_study(edit db, "ida")) == rule
  expect broken_rule("bo", rank, db => add_study(edit db, "ida")) == rule
}

test "only its owner changes a study" {
  (rule, rank) = ("only its owner changes a study", Role.admin.rank())
  expect broken_rule("ida", db => delete_study(edit db, "draft")) is none
  expect broken_rule("bo", rank, db => db.studies.remove("draft")) == rule
  expect broken_rule("bo", rank, db => db.studies.put("draft", study_of("bo"))) == rule
  expect broken_rule("bo", rank, db => db.designs.put("draft", Private("bo", Design {}))) == rule
  expect broken_rule("ida", db => db.designs.put("draft", Private("bo", Design {}))) == rule
}

// Returns the rule that Bo would break by this edit, starting from a State in which Ida has an open
// study and a closed one.
fn broken_by_bo(role: Role, is_ida_disabled: Bool, make_edit: fn(edit State)) -> Text? {
  var before = State {}, tx = saved_state.fake_tx("bo", Moment.epoch(), role.rank())
  ida = members.add_account(edit tx, "ida@example.com", members.no_password(), database).id
  if is_ida_disabled {
    members.disable(edit tx, ida, members.allowed_by_app(), database)
  }

  for id in ["open", "closed"] {
    before.studies.insert(id, Study { ..study_of(ida), is_open: id == "open" })
    before.designs.insert(id, Private(ida, design_of(["A", "R"])))
  }

  first_broken(before, tx, make_edit)
}

fn set_open(edit db: State, id: Str, is_open: Bool) {
  expect db.studies.update(id, study => { study.is_open = is_open })
}

test "an admin may close a disabled owner's study, and do nothing else to it" {
  rule = "only its owner changes a study"
  expect broken_by_bo(:admin, true, db => set_open(edit db, "open", false)) is none
  expect broken_by_bo(:admin, false, db => set_open(edit db, "open", false)) == rule
  expect broken_by_bo(:researcher, true, db => set_open(edit db, "open", false)) == rule
  expect broken_by_bo(:admin, true, db => set_open(edit db, "closed", true)) == rule
  expect broken_by_bo(:admin, true, db => db.studies.remove("open")) == rule
  expect broken_by_bo(:admin, true, db => db.designs.remove("closed")) == rule
  expect broken_by_bo(:admin, true, db => {
    set_open(edit db, "open", false)
    expect db.studies.update("open", study => { study.details.title = "Mine" })
  }) == rule
}

test "a study and its design go together" {
  rule = "a study and its design go together, and have the same owner"
  rank = Role.researcher.rank()
  expect broken_rule("ida", rank, db => db.studies.put("new", study_of("ida"))) == rule
  expect saving_design("new", Design {}) == rule
  expect broken_rule("ida", db => db.studies.remove("draft")) == rule
  expect broken_rule("ida", db => db.designs.remove("draft")) == rule
}

fn drafting(change: fn(edit Design)) -> Text? {
  var drafted = design_of(["AAR", "ARA", "RAA"])
  change(edit drafted)
  saving_design("draft", drafted)
}

test "a design repeats no id, name, label or code" {
  rule = "a design repeats no id, name, label or code"
  expect drafting(it => { it.theories[2].name = "e0" }) is none
  expect drafting(it => { it.examples[2].code = "CODE 0" }) is none
  expect drafting(it => { it.theories[2].id = "t0" }) == rule
  expect drafting(it => { it.theories[2].name = each("t0", " T0") }) == rule
  expect drafting(it => { it.examples[2].id = "e0" }) == rule
  expect drafting(it => { it.examples[2].label = each("e0", " E0") }) == rule
  expect drafting(it => { it.examples[2].code = each("code 0", "code 0\n") }) == rule
}

test "an open study is ready for participants" {
  rule = "an open study is ready for participants"
  opened = Study { ..study_of("ida"), is_open: true }
  expect broken_rule("ida", db => db.studies.put("draft", opened)) == rule
  expect saving_design("open", design_of(["R", "A"])) is none
  expect saving_design("open", design_of(["A", "."])) == rule
}

test "a design never changes once anyone has started" {
  (rule, id) = ("a design never changes once anyone has started", each("started", "closed"))
  expect saving_design(id, design_of(["A", "R"])) == rule
  expect saving_design(id, Design { ..design_of(["AAA", "ARR", "RAA"]), check_count: 1 }) == rule
  expect broken_rule("ida", db => db.designs.remove(id)) == rule
  expect broken_rule(each("ida", "ann"), db => db.sittings.remove((id, "ann"))) == rule
}

test "a study is never deleted once anyone has started" {
  expect broken_rule("ida", db => db.studies.remove(each("started", "closed")))
    == "a study is never deleted once anyone has started"
}

// ## Handing over

const offer_to_bo = Offer { recipient_id: "bo", email: "bo@example.com" }

// Ida has offered Bo a study that was once Eve's, and that someone has started.
fn state_with_offer(participant_id: Str) -> State {
  var before = State {}
  before.studies.insert("s", Study {
    ..study_of("ida"),
    is_open: true,
    offer: offer_to_bo,
    former_owner_ids: ["eve"],
  })

  before.designs.insert("s", Private("ida", design_of(["A", "R"])))
  before.sittings.insert(("s", participant_id), Private(participant_id, having_said([])))
  before
}

// Returns the rule that `user_id` would break by this edit of that State.
fn broken_after_offer(
  user_id: Str,
  role: Role,
  participant_id: Str = "ann",
  make_edit: fn(edit State),
) -> Text? {
  tx = saved_state.fake_tx(user_id, Moment.epoch(), role.rank())
  first_broken(state_with_offer(participant_id), tx, make_edit)
}

fn set_offer(edit db: State, offer: Offer?) {
  expect db.studies.update("s", study => { study.offer = offer })
}

test "whoever is offered a study may decline it, but not change it" {
  rule = "only its owner changes a study"
  expect broken_after_offer(each("ida", "bo"), :participant, db => set_offer(edit db, none)) is none
  expect broken_after_offer("cy", :admin, db => set_offer(edit db, none)) == rule
  passed_on = Offer { ..offer_to_bo, recipient_id: "cy" }
  expect broken_after_offer("bo", :admin, db => set_offer(edit db, passed_on)) == rule
  expect broken_after_offer("bo", :admin, db => {
    set_offer(edit db, none)
    set_open(edit db, "s", false)
  }) == rule
}

fn hand_over(edit db: State, new_owner_id: Str, handed: Design = design_of(["A", "R"])) {
  expect db.studies.update("s", study => { study = study.handed_to(new_owner_id) })
  db.designs.put("s", Private(new_owner_id, handed))
}

test "a study goes only to the researcher who was offered it, by their own act" {
  by_researchers = "only a researcher creates or accepts a study, and in their own name"
  expect broken_after_offer("bo", each(:researcher, :admin), db => hand_over(edit db, "bo")) is none
  expect broken_after_offer("bo", :participant, db => hand_over(edit db, "bo")) == by_researchers
  expect broken_after_offer("ida", :admin, db => hand_over(edit db, "bo")) == by_researchers
  expect broken_after_offer("cy", :admin, db => hand_over(edit db, "cy"))
    == "only its owner changes a study"
}

fn may_change_hands(user_id: Str, new_owner_id: Str) -> Bool {
  before = state_with_offer("ann")
  var after = copy before
  hand_over(edit after, new_owner_id)
  tx = saved_state.fake_tx(user_id, Moment.epoch(), Role.admin.rank())
  only_accepting_changes_owners(before, after, tx)
}

test "a study changes hands only when its offer is accepted" {
  expect may_change_hands("bo", "bo")
  expect not may_change_hands(each("ida", "cy"), "bo")
  expect not may_change_hands(each("ida", "bo", "cy"), "cy")
}

test "a study changes hands whole, and as it was" {
  by_owner = "only its owner changes a study"
  expect broken_after_offer("bo", :admin, db => hand_over(edit db, "bo", design_of(["R", "A"])))
    == by_owner
  expect broken_after_offer("bo", :admin, db => {
    hand_over(edit db, "bo")
    set_open(edit db, "s", false)
  }) == by_owner

  paired = "a study and its design go together, and have the same owner"
  for (owner_id, rule) in [("bo", paired), ("cy", by_owner)] {
    taken = Private(owner_id, design_of(["A", "R"]))
    expect broken_after_offer(owner_id, :admin, db => db.designs.put("s", taken)) == rule
  }

  expect broken_after_offer("bo", :admin, db => {
    hand_over(edit db, "bo")
    db.designs.put("s", Private("ida", design_of(["A", "R"])))
  }) == paired
}

test "nobody comes to own a study that they've started" {
  expect broken_after_offer("bo", :admin, participant_id: "bo", db => hand_over(edit db, "bo"))
    == "nobody comes to own a study that they've started"
}

test "a study never forgets who has owned it, and they can't start it" {
  expect broken_after_offer("ida", :admin, db => {
    expect db.studies.update("s", study => { study.former_owner_ids = [] })
  }) == "a study never forgets who has owned it"

  for (user_id, rule) in [("cy", none), ("eve", some(in_order))] {
    stored = Private(user_id, Sitting { number: 2 })
    expect broken_after_offer(user_id, :admin, db => db.sittings.put(("s", user_id), stored))
      == rule
  }
}

// ## Sittings

const withdrawn = Sitting { number: 1, has_withdrawn: true }
const in_order = "a sitting only starts, gains the answer that was asked for, or is withdrawn"

fn having_said(said: [(Str, Verdict)]) -> Sitting {
  Sitting {
    number: 1,
    answers: said.map(((example_id, verdict)) => Answer { example_id, verdict }),
  }
}

fn saving(user_id: Str, study_id: Str, sitting: Sitting) -> Text? {
  broken_rule(user_id, db => db.sittings.put((study_id, user_id), Private(user_id, sitting)))
}

test "nobody takes part for someone else" {
  stored = Private(each("ann", "bo"), withdrawn)
  expect broken_rule("bo", db => db.sittings.put(("started", "ann"), stored))
    == "nobody takes part for someone else"
}

test "a sitting starts empty, in someone else's open study" {
  expect saving("bo", "open", having_said([])) is none
  expect saving("bo", "open", having_said([("e0", :allowed)])) == in_order
  expect saving("bo", "open", withdrawn) == in_order
  expect saving("bo", each("draft", "closed", "missing"), having_said([])) == in_order
  expect saving("ida", "open", having_said([])) == in_order
}

test "a sitting only gains the answer that was asked for, or is withdrawn" {
  next = having_said([("e0", :allowed), ("e1", :rejected)])
  expect saving("ann", "started", next) is none and saving("ann", "closed", next) == in_order
  unasked = having_said([("e0", :allowed), (each("e0", "e2"), :allowed)])
  expect saving("ann", "started", unasked) == in_order
  expect saving("ann", "started", having_said([("e0", :rejected), ("e1", :rejected)])) == in_order
  expect saving("ann", "started", having_said([])) == in_order
  expect saving("ann", each("started", "closed"), withdrawn) is none
  returning = Sitting { ..having_said([("e0", :allowed)]), number: 2 }
  expect saving("gone", "started", returning) == in_order
}

// Rejecting e0 leaves only t2 in this design, and its first check is e1.
fn is_fair_after_rejecting(check_count: CheckCount, checks: [Answer]) -> Bool {
  var db = State {}
  db.studies.insert("s", Study { ..study_of("ida"), is_open: true })
  db.designs.insert("s", Private("ida", Design { ..design_of(["AAA", "ARA", "RRA"]), check_count }))
  answers = [Answer { example_id: "e0", verdict: :rejected }] + checks
  earlier = Sitting { number: 1, answers: answers[..answers.size - 1] }
  db.is_fair_answer("s", earlier, Sitting { number: 1, answers })
}

test "an answer is saved as a check just when it's one, and there are no more than were set" {
  checks = ["e1", "e2"].map(example_id => Answer { example_id, verdict: :allowed, is_check: true })
  expect is_fair_after_rejecting(1, checks[..1]) and is_fair_after_rejecting(2, checks)
  expect not is_fair_after_rejecting(0, checks[..1]) and not is_fair_after_rejecting(1, checks)
  expect not is_fair_after_rejecting(2, checks[1..])
  expect not is_fair_after_rejecting(2, [Answer { ..checks[0], is_check: false }])

  var too_early = having_said([("e0", :allowed), ("e1", :rejected)])
  too_early.answers[1].is_check = true
  expect saving("ann", "started", too_early) == in_order
}

test "whoever withdraws leaves no answers behind" {
  kept = having_said([("e0", Verdict.allowed), ("e1", :rejected)][..each(1, 2)])
  expect saving("ann", "started", Sitting { ..kept, has_withdrawn: true }) == in_order
}

test "a participant gets the next number, and keeps it" {
  rule = "a participant gets the next number, and keeps it"
  expect saving("bo", "started", Sitting { number: 3 }) is none
  expect saving("bo", "started", Sitting { number: each(0, 1, 2, 4) }) == rule
  next = having_said([("e0", :allowed), ("e1", :rejected)])
  expect saving("ann", "started", Sitting { ..next, number: each(2, 3) }) == rule
  expect saving("ann", "started", Sitting { ..withdrawn, number: 3 }) == rule
}
