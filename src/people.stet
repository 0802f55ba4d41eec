// What admins do to other people's accounts. They can demote or disable each other, but nobody can
// change their own, so an admin is always left.
//
// Nothing here sets a password or an address, since whoever can do that can sign in as anyone, and
// read what's private to them. People choose their own passwords, by a link that's mailed to them.
import calls
import fields
import server/backend { After, Staff, Tx }
import server/members
import server/password_reset
import ./account
import ./account { UserName }
import ./account_mail
import ./roles
import ./roles { Role }
import ./state { database, State, Study }

// If the role went to whoever joined first, a stranger could take over a new server. If no admin
// can sign in, a new ADMIN_EMAIL adds another, who can then disable the old ones.
pub fn add_first_admin() {
  members.add_admin_from_env_with(
    "ADMIN_EMAIL",
    "ADMIN_PASSWORD",
    database,
    Role.admin.rank(),
    (draft, admin) => { draft.state.names.insert(admin.id, "Admin") },
  )
}

// An admin may own a study, and people who follow its link start in the order that they join. So
// the page mustn't learn that order, which an account's id gives away. It knows people by address.
pub data Person {
  key email: Text,
  name: Text,
  role: Role,
  is_invited: Bool,
  is_disabled: Bool,
  may_change: Bool,
}

pub Person is fields.Fields

export query list(staff: Staff) -> List<Person> {
  by_address = database.members().list().items.sorted_by(member => member.name.lower_ascii())
  by_address.map(member => Person {
    email: member.name,
    name: account.name_of(database.state(), member.id),
    role: roles.with_rank(member.role),
    is_invited: member.invited,
    is_disabled: member.disabled,
    may_change: member.id != staff.id,
  })
}

// Adds a member, and mails them a link. Until they've used it, inviting them again sends a new one.
// Checking the mail settings needs a port, which a transaction can't use. So this returns `After`,
// and Invitation's `save` is the transaction.
export mutation invite(_: Staff, name: UserName, email: Text, role: Role) -> After<Invitation, ()> {
  account_mail.check_can_send()
  After(Invitation { name, email, role })
}

data Invitation { name: UserName, email: Text, role: Role }

Invitation is backend.Change {
  fn save(self, staff: Staff, edit db: State, edit tx: Tx) {
    member = password_reset.invite(edit tx, @email, members.as_staff(staff), database)
    members.set_role(edit tx, member.id, @role.rank(), members.as_staff(staff), database)
    db.names.put(member.id, @name)
  }
}

// Removes someone who hasn't accepted, which ends their link and frees their address.
export mutation withdraw(staff: Staff, edit db: State, edit tx: Tx, email: Text) {
  id = id_to_change(edit tx, email)
  members.withdraw_invitation(edit tx, id, members.as_staff(staff), database)
  db.names.remove(id)
}

export mutation set_role(staff: Staff, edit _db: State, edit tx: Tx, email: Text, role: Role) {
  id = id_to_change(edit tx, email)
  members.set_role(edit tx, id, role.rank(), members.as_staff(staff), database)
}

// For someone who has left. They're signed out and can't sign in, and their rows stay. Their open
// studies close, since nobody else could close them.
export mutation set_disabled(
  staff: Staff,
  edit db: State,
  edit tx: Tx,
  email: Text,
  is_disabled: Bool,
) {
  spec member_id = (old tx).members.by_name(email)?.id

  // Nobody is left answering a study whose owner can't read the answers.
  claim if succeeds and is_disabled {
    every id: Text {
      if db.studies.row(id) is some(study) and study.owner_id == member_id { not study.is_open }
    }
  }

  // Closing those studies is all that it does to any study, design or answer.
  claim identical(db, State { ..old db, studies: db.studies })
  claim every id: Text {
    db.studies.row(id) == (old db).studies.row(id)
      or (is_disabled
        and (old db).studies.row(id) is some(study)
        and study.owner_id == member_id
        and db.studies.row(id) == Study { ..study, is_open: false })
  }

  id = id_to_change(edit tx, email)
  if is_disabled {
    members.disable(edit tx, id, members.as_staff(staff), database)
    close_studies_of(edit db, tx, id)
  } else {
    members.enable(edit tx, id, members.as_staff(staff), database)
  }
}

fn close_studies_of(edit db: State, tx: Tx, owner_id: Str) {
  // State.rules needs this, and the prover doesn't know what `members.disable` does.
  if tx.members.get(owner_id)?.disabled != true { panic("their account has just been disabled") }

  for id in db.studies.all_with_key(it => it.owner, owner_id).keys() {
    if db.studies.get(id) is some(study) and study.is_open {
      db.studies.put(id, Study { ..study, is_open: false })
    }
  }
}

// The id is logged, so that the change can be made again after a backup is restored.
fn id_to_change(edit tx: Tx, email: Str) -> Text {
  member = tx.members.by_name(email) else fail calls.not_found("Nobody has that address.")
  tx.log_after_commit("people: changed {member.id}")
  member.id
}
