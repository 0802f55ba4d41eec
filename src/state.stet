// What the server saves, and the rules that it follows. Rows are held in memory, and each change is
// synced to a log on disk before the reply is sent.
import system
import server/members
import server/private_rows { Private }
import server/saved_state { Tx }
import server/store
import ../share/checking { Pick }
import ../share/design { Design, Example }
import ../share/questioning { Answer }
import ../share/readiness
import ./roles { Role }

// A form shows the message that follows each `where`.
pub type UserName = Text
  where not it.is_blank() and it.char_count() <= 100, "Enter a name of up to 100 characters."

pub type Title = Text
  where not it.is_blank() and it.char_count() <= 100, "Enter a title of up to 100 characters."

pub type Introduction = Text
  where it.char_count() <= 4_000, "Keep the introduction to 4,000 characters."

// What people read before they decide to take part.
pub data Details { title: Title, introduction: Introduction }

// Whom a study's owner wants to hand it over to. An id shows when someone joined, so she's only
// sent the address.
pub data Offer { recipient_id: Text, email: Text }

pub data Study {
  owner_id: Text,
  details: Details,
  is_open: Bool = false,
  offer: Offer? = none,
  former_owner_ids: List<Text> = [],  // They know its verdicts, so they can't take part.
}

pub fn Study.was_ever_owned_by(self, user_id: Str) -> Bool {
  @owner_id == user_id or @former_owner_ids.has(user_id)
}

pub fn Study.handed_to(self, new_owner_id: Str) -> Study {
  former_owner_ids = @former_owner_ids + [@owner_id]
  Study { ..self, owner_id: new_owner_id, offer: none, former_owner_ids }
}

// `status` has only the studies that are open, all under the key "open".
pub data StudyIndexes {
  owner: store.Index<Text>,
  recipient: store.Index<Text>,
  status: store.Index<Text>,
}

pub StudyIndexes is store.Indexes<Text, Study> {
  fn add_keys(edit self, _id: Text, study: Study) {
    @owner.add(study.owner_id)
    if study.offer is some(offer) { @recipient.add(offer.recipient_id) }
    if study.is_open { @status.add("open") }
  }
}

// One person's go at a study. Its owner knows them only by `number`.
pub data Sitting { number: Int, answers: List<Answer> = [], has_withdrawn: Bool = false }

pub data SittingIndexes { participant: store.Index<Text> }

pub SittingIndexes is store.Indexes<(Text, Text), Private<Sitting>> {
  fn add_keys(edit self, key: (Text, Text), _sitting: Private<Sitting>) { @participant.add(key.1) }
}

pub type State {
  pub names: store.Table<Text, UserName> = store.Table(),  // by user id
  pub studies: store.Table<Text, Study, store.InMemory, StudyIndexes> = store.Table(),  // by id
  pub designs: store.Table<Text, Private<Design>> = store.Table(),  // by study id

  // By study id, and then participant id.
  pub sittings: store.Table<(Text, Text), Private<Sitting>, store.InMemory, SittingIndexes> =
    store.Table(),
}

pub State is store.Tables

pub const database = saved_state.Database<State>.new()

// Users sign in with an email address that they've shown is theirs. Their session is in a cookie.
pub const store_options: saved_state.Options = saved_state.Options {
  members: members.Options {
    token_transport: :cookie,
    names: :confirmed_emails,
    // So that an admin who leaves can be removed by another. Any admin can then demote or disable
    // the rest.
    top_role: Role.admin.rank(),
  },
  // Disabling someone saves all of their open studies again. Every other change is small.
  max_change_bytes: system.no_limit,
}

pub State is saved_state.Stored {
  keeps_members = true
  keeps_jobs = true
  staff_role = Role.admin.rank()  // The lowest rank for an export that takes `Staff`.

  // This runs after every change, whichever mutation, job or sign-up made it. If a rule is broken,
  // nothing is saved. Each `proved require` has `stet prove` show that no mutation breaks its rule.
  // This only lists the rules, and each is a function under "The rules".
  fn rules(before: State, after: State, edit tx: Tx) {
    // A new table won't compile until it's listed here, so that it isn't left without rules.
    State { names: _, studies: _, designs: _, sittings: _ } = after

    tx.guard_rule(
      "only an admin can set someone else's name",
      only_admins_name_others(before, after, tx),
    )

    kept_by_researchers = tx.keeps_rule(
      "only a researcher creates or accepts a study, and in their own name",
      only_researchers_become_owners(before, after, tx),
    )
    proved require kept_by_researchers

    kept_by_owner =
      tx.keeps_rule("only its owner changes a study", only_owners_change_studies(before, after, tx))
    proved require kept_by_owner

    kept_when_accepted = tx.keeps_rule(
      "a study changes hands only when its offer is accepted",
      only_accepting_changes_owners(before, after, tx),
    )
    proved require kept_when_accepted

    kept_not_to_participant = tx.keeps_rule(
      "nobody comes to own a study that they've started",
      no_participant_becomes_owner(before, after),
    )
    proved require kept_not_to_participant

    kept_remembers_owners =
      tx.keeps_rule("a study never forgets who has owned it", owners_are_remembered(before, after))
    proved require kept_remembers_owners

    kept_frozen = tx.keeps_rule(
      "a design never changes once anyone has started",
      started_designs_are_frozen(before, after),
    )
    proved require kept_frozen

    kept_stays = tx.keeps_rule(
      "a study is never deleted once anyone has started",
      started_studies_stay(before, after),
    )
    proved require kept_stays

    kept_by_participant = tx.keeps_rule(
      "nobody takes part for someone else",
      only_own_sittings_change(before, after, tx),
    )
    proved require kept_by_participant

    kept_in_order = tx.keeps_rule(
      "a sitting only starts, gains the answer that was asked for, or is withdrawn",
      sittings_go_in_order(before, after),
    )
    proved require kept_in_order

    kept_numbered = tx.keeps_rule(
      "a participant gets the next number, and keeps it",
      numbers_are_given_in_turn(before, after),
    )
    proved require kept_numbered

    if not tx.skips_proof {
      proved require if before.numbers_differ() { after.numbers_differ() }
      proved require if before.owners_stay_out() { after.owners_stay_out() }
    }
  }

  // These run after every change too, and a release tests them on the rows that it starts with.
  fn invariants(before: State, after: State, edit checks: saved_state.Checks) {
    State { studies, designs, .. } = after

    has_no_repeats = designs.all_changes(before.designs, (_, _, stored) => {
      unwrap(stored else return true).has_no_repeats()
    })

    checks.guard_rule("a design repeats no id, name, label or code", has_no_repeats)

    is_paired = designs.all_changes(before.designs, (id, _, _) => after.has_one_owner(id))
      and studies.all_changes(before.studies, (id, old_study, new_study) => {
        old_study?.owner_id == new_study?.owner_id or after.has_one_owner(id)
      })

    kept_paired =
      checks.keeps_rule("a study and its design go together, and have the same owner", is_paired)
    proved require kept_paired

    edits_are_ready = designs.all_changes(before.designs, (id, old_design, new_design) => {
      only_changes_hands(old_design, new_design) or after.is_ready_if_open(id)
    })

    ready_if_open = edits_are_ready and studies.all_changes(before.studies, (id, old_study, _) => {
      old_study?.is_open == true or after.is_ready_if_open(id)
    })

    kept_ready = checks.keeps_rule("an open study is ready for participants", ready_if_open)
    proved require kept_ready
  }
}

// ## The rules
// Each says whether a change from `before` to `after` is allowed. `tx` says who made it.

fn only_admins_name_others(before: State, after: State, tx: Tx) -> Bool {
  after.names.all_changes(before.names, (member_id, _, _) => member_id == tx.user_id)
    or tx.role >= Role.admin.rank()
}

// A study gets an owner when it's created, and again whenever it's accepted.
fn only_researchers_become_owners(before: State, after: State, tx: Tx) -> Bool {
  after.studies.all_new_values(
    before.studies,
    study => study.owner_id,
    id => id == tx.user_id and tx.role >= Role.researcher.rank(),
  )
}

// The exceptions are that an admin closes the studies of someone who is disabled, and that whoever
// is offered a study answers the offer.
fn only_owners_change_studies(before: State, after: State, tx: Tx) -> Bool {
  studies_by_owner = after.studies.all_changes(before.studies, (_, old_study, new_study) => {
    study = old_study else return true
    study.owner_id == tx.user_id
      or (tx.role >= Role.admin.rank()
        and tx.members.get(study.owner_id)?.disabled == true
        and new_study == Study { ..study, is_open: false })
      or (study.offer?.recipient_id == tx.user_id
        and (new_study == Study { ..study, offer: none }
          or new_study == study.handed_to(tx.user_id)))
  })

  designs_by_owner = after.designs.all_changes(before.designs, (id, old_design, new_design) => {
    stored = old_design else return true
    stored.owner == tx.user_id
      or (before.studies.get(id)?.offer?.recipient_id == tx.user_id
        and only_changes_hands(old_design, new_design))
  })

  studies_by_owner
    and designs_by_owner
    and after.designs.all_new_values(before.designs, stored => stored.owner, id => id == tx.user_id)
}

// A change that breaks this also breaks one of the two rules above. It's stated apart because the
// second of those has exceptions, and a new one mustn't let a study be taken unnoticed.
fn only_accepting_changes_owners(before: State, after: State, tx: Tx) -> Bool {
  after.studies.all_changes(before.studies, (_, old_study, new_study) => {
    earlier = old_study else return true
    later = new_study else return true
    later.owner_id == earlier.owner_id
      or (earlier.offer?.recipient_id == tx.user_id and later.owner_id == tx.user_id)
  })
}

fn no_participant_becomes_owner(before: State, after: State) -> Bool {
  after.studies.all_changes(before.studies, (id, old_study, new_study) => {
    later = new_study else return true
    old_study?.owner_id == later.owner_id or not after.sittings.has((id, later.owner_id))
  })
}

fn owners_are_remembered(before: State, after: State) -> Bool {
  after.studies.all_changes(before.studies, (_, old_study, new_study) => {
    earlier = old_study else return true
    later = new_study else return true
    later.was_ever_owned_by(earlier.owner_id)
      and later.former_owner_ids.starts_with(earlier.former_owner_ids)
  })
}

// No sitting may be removed either, since that could make a study look as if nobody had started.
fn started_designs_are_frozen(before: State, after: State) -> Bool {
  designs_stay = after.designs.all_changes(before.designs, (id, old_design, new_design) => {
    not after.is_started(id) or only_changes_hands(old_design, new_design)
  })

  designs_stay
    and after.sittings.all_changes(before.sittings, (_, _, sitting) => sitting is not none)
}

fn started_studies_stay(before: State, after: State) -> Bool {
  after.studies.all_changes(before.studies, (id, _, study) => {
    study is not none or not after.is_started(id)
  })
}

fn only_own_sittings_change(before: State, after: State, tx: Tx) -> Bool {
  after.sittings.all_changes(before.sittings, (key, _, sitting) => {
    key.1 == tx.user_id and sitting?.owner == tx.user_id
  })
}

fn sittings_go_in_order(before: State, after: State) -> Bool {
  after.sittings.all_changes(before.sittings, (key, old_sitting, new_sitting) => {
    later = unwrap(new_sitting else return true)
    earlier = unwrap(old_sitting else return before.is_fair_start(key.0, key.1, later))
    later.is_withdrawal() or before.is_fair_answer(key.0, earlier, later)
  })
}

fn numbers_are_given_in_turn(before: State, after: State) -> Bool {
  after.sittings.all_changes(before.sittings, (key, old_sitting, new_sitting) => {
    number = unwrap(new_sitting else return true).number
    earlier = unwrap(old_sitting else return number == before.sittings.count_under(key.0) + 1)
    number == earlier.number
  })
}

// ## What the rules and the invariants call

fn only_changes_hands(old_design: Private<Design>?, new_design: Private<Design>?) -> Bool {
  earlier = old_design else return false
  later = new_design else return false
  earlier.owner != later.owner and unwrap(earlier) == unwrap(later)
}

fn Sitting.is_withdrawal(self) -> Bool { @has_withdrawn and @answers.is_empty() }

fn State.is_fair_start(self, study_id: Str, user_id: Str, sitting: Sitting) -> Bool {
  study = @studies.get(study_id) else return false
  study.is_open
    and not study.was_ever_owned_by(user_id)
    and sitting.answers.is_empty()
    and not sitting.has_withdrawn
}

fn State.is_fair_answer(self, study_id: Str, earlier: Sitting, later: Sitting) -> Bool {
  frozen = unwrap(@designs.get(study_id) else return false)
  added = later.answers.last() else return false
  @studies.get(study_id)?.is_open == true
    and not earlier.has_withdrawn
    and not later.has_withdrawn
    and later.answers[..later.answers.size - 1] == earlier.answers
    and checking.next_pick(frozen, earlier.answers) is some(pick)
    and pick.example.id == added.example_id
    and pick.is_check == added.is_check
}

pub fn State.is_started(self, study_id: Str) -> Bool {
  // The rules and the mutations both call this, so neither would notice a slip.
  claim result == any key: (Text, Text) { key.0 == study_id and @sittings.row(key) is not none }

  @sittings.count_under(study_id) > 0
}

fn State.has_one_owner(self, study_id: Str) -> Bool {
  @studies.get(study_id)?.owner_id == @designs.read(study_id, stored => copy stored.owner)
}

pub fn State.is_ready_if_open(self, study_id: Str) -> Bool {
  if @studies.get(study_id)?.is_open != true { return true }
  @designs.get(study_id) is some(stored) and readiness.obstacle(unwrap(stored)) is none
}

// Reads a row whoever owns it. A claim in main.stet lists the only functions that may.
pub fn unwrap<T: Copy>(stored: Private<T>) -> T {
  stored.read(private_rows.read_as(stored.owner)) else panic("a row's owner can read it")
}

// ## For claims

pub spec fn State.design_of(self, study_id: Str) -> Design? { unwrap(try @designs.row(study_id)) }

pub spec fn State.sitting_of(self, study_id: Str, user_id: Str) -> Sitting? {
  unwrap(try @sittings.row((study_id, user_id)))
}

// What this person has to judge next, which is none unless they have something.
pub spec fn State.pick_for(self, study_id: Str, user_id: Str) -> Pick? {
  sitting = try @sitting_of(study_id, user_id)
  if sitting.has_withdrawn { return none }
  checking.next_pick(try @design_of(study_id), sitting.answers)
}

pub spec fn State.example_for(self, study_id: Str, user_id: Str) -> Example? {
  @pick_for(study_id, user_id)?.example
}

// No two participants in a study have the same number, or the one that the next will get.
spec fn State.numbers_differ(self) -> Bool {
  are_taken = every key: (Text, Text) {
    if @sittings.row(key) is some(stored) {
      unwrap(stored).number <= @sittings.count_in(:under(key.0))
    }
  }

  are_taken and every key: (Text, Text) {
    every other_key: (Text, Text) {
      if @sittings.row(key) is some(one) and @sittings.row(other_key) is some(other) {
        key == other_key or key.0 != other_key.0 or unwrap(one).number != unwrap(other).number
      }
    }
  }
}

pub proof fn numbers_differ_at_first() { claim State {}.numbers_differ() }

// Nobody who has been able to read a study's verdicts is among its participants.
spec fn State.owners_stay_out(self) -> Bool {
  every key: (Text, Text) {
    if @sittings.row(key) is not none and @studies.row(key.0) is some(study) {
      study.owner_id != key.1 and not study.former_owner_ids.has(key.1)
    }
  }
}

pub proof fn owners_stay_out_at_first() { claim State {}.owners_stay_out() }
