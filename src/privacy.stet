// Proves that what someone is sent doesn't depend on what's hidden from them. Nothing calls this
// code. Each proof makes a reply, changes a secret, and makes the reply again.
import calls { Seen }
import server/backend { User }
import server/private_rows { Private }
import ../share/design { Design, Verdict }
import ../share/questioning { Answer, Reason }
import ./access
import ./designing
import ./handing_over { Incoming }
import ./results
import ./state { Details, Sitting, State }
import ./studies
import ./taking_part

// What's put in place of a study's design, of another participant's answers, or of the user's own,
// which say which were checks. It may be anything.
pub type Swap = design(Design) | sitting(participant_id: Text, Sitting) | own_answers(List<Answer>)

// Whether the user gets the same reply or refusal after the swap. It's true anyway if they own the
// study, or if the swap changes their number of answers or the code that they'd be asked about
// next.
inline fn is_unnoticed<T: Owned, E: Owned>(
  edit db: State,
  user: User,
  study_id: Text,
  swap: Swap,
  reply: fn(State) -> T fails E,
) -> ProofOnly<Bool> {
  match swap {
    :design(other) => {
      stored = db.designs.get(study_id) else return proof_only(true)
      if stored.owner == user.id { return proof_only(true) }

      spec next_code = db.example_for(study_id, user.id)?.code
      before = outcome(() => reply(db))
      db.designs.put(study_id, Private(stored.owner, other))
      after = outcome(() => reply(db))
      proof_only(db.example_for(study_id, user.id)?.code != next_code or identical(before, after))
    }
    :sitting(participant_id, other) => {
      if participant_id == user.id or db.studies.get(study_id)?.owner_id == user.id {
        return proof_only(true)
      }

      before = outcome(() => reply(db))
      db.sittings.put((study_id, participant_id), Private(participant_id, other))
      after = outcome(() => reply(db))
      proof_only(identical(before, after))
    }
    :own_answers(answers) => {
      sitting = access.own_sitting(db, user, study_id) else return proof_only(true)
      if answers.size != sitting.answers.size or db.studies.get(study_id)?.owner_id == user.id {
        return proof_only(true)
      }

      spec next_code = db.example_for(study_id, user.id)?.code
      before = outcome(() => reply(db))
      db.sittings.put((study_id, user.id), Private(user.id, Sitting { ..sitting, answers }))
      prove db.sitting_of(study_id, user.id)?.answers.size == sitting.answers.size
      prove db.sitting_of(study_id, user.id)?.has_withdrawn == sitting.has_withdrawn
      after = outcome(() => reply(db))
      proof_only(db.example_for(study_id, user.id)?.code != next_code or identical(before, after))
    }
  }
}

type Outcome<T, E> = replied(T) | refused(E)

fn outcome<T, E>(f: fn() -> T fails E) -> Outcome<T, E> {
  :replied(f() catch failure { return :refused(failure) })
}

fn dry_run<E>(db: State, change: fn(edit State) fails E) {
  var scratch = copy db

  // allow(lost-edit): only the refusal is wanted.
  change(edit scratch)
}

// ## What a participant calls
// Add a proof for each new export that's about a study. `taking_part.list` has a claim of its own.

pub fn questionnaire(edit db: State, user: User, id: Text, swap: Swap) -> ProofOnly<Bool>
    fails nothing {
  claim result

  is_unnoticed(edit db, user, id, swap, it => taking_part.one(user, it, id))
}

pub fn starting(
  edit db: State,
  user: User,
  id: Text,
  swap: Swap,
  seen: Seen<Details>,
) -> ProofOnly<Bool> fails nothing {
  claim result

  is_unnoticed(
    edit db,
    user,
    id,
    swap,
    it => dry_run(it, scratch => taking_part.start(user, edit scratch, id, seen)),
  )
}

pub fn answering(
  edit db: State,
  user: User,
  id: Text,
  swap: Swap,
  number: Int,
  verdict: Verdict,
  reason: Reason,
) -> ProofOnly<Bool> fails nothing {
  claim result

  is_unnoticed(
    edit db,
    user,
    id,
    swap,
    it => dry_run(
      it,
      scratch => taking_part.answer(user, edit scratch, id, number, verdict, reason),
    ),
  )
}

pub fn withdrawing(edit db: State, user: User, id: Text, swap: Swap) -> ProofOnly<Bool>
    fails nothing {
  claim result

  is_unnoticed(
    edit db,
    user,
    id,
    swap,
    it => dry_run(it, scratch => taking_part.withdraw(user, edit scratch, id)),
  )
}

// ## What a study's owner reads, if someone else asks for it

pub fn own_study(edit db: State, user: User, id: Text, swap: Swap) -> ProofOnly<Bool>
    fails nothing {
  claim result

  is_unnoticed(edit db, user, id, swap, it => studies.one(user, it, id))
}

pub fn the_design(edit db: State, user: User, id: Text, swap: Swap) -> ProofOnly<Bool>
    fails nothing {
  claim result

  is_unnoticed(edit db, user, id, swap, it => designing.get(user, it, id))
}

pub fn the_results(edit db: State, user: User, id: Text, swap: Swap) -> ProofOnly<Bool>
    fails nothing {
  claim result

  is_unnoticed(edit db, user, id, swap, it => results.get(user, it, id))
}

pub fn the_answers(edit db: State, user: User, id: Text, swap: Swap) -> ProofOnly<Bool>
    fails nothing {
  claim result

  is_unnoticed(edit db, user, id, swap, it => results.answers(user, it, id))
}

pub fn the_setting(edit db: State, user: User, id: Text, swap: Swap) -> ProofOnly<Bool>
    fails nothing {
  claim result

  is_unnoticed(edit db, user, id, swap, it => results.has_checks(user, it, id))
}

// ## What someone calls about an offer
// `offer` and `take_back` claim that they refuse anyone but the owner.

pub fn the_offers(edit db: State, user: User, id: Text, swap: Swap) -> ProofOnly<Bool>
    fails nothing {
  claim result

  is_unnoticed(edit db, user, id, swap, it => handing_over.incoming(user, it))
}

pub fn accepting(edit db: State, user: User, swap: Swap, seen: Seen<Incoming>) -> ProofOnly<Bool>
    fails nothing {
  claim result

  is_unnoticed(
    edit db,
    user,
    seen.value.study_id,
    swap,
    it => dry_run(it, scratch => handing_over.accept(user, edit scratch, seen)),
  )
}

pub fn declining(edit db: State, user: User, swap: Swap, seen: Seen<Incoming>) -> ProofOnly<Bool>
    fails nothing {
  claim result

  is_unnoticed(
    edit db,
    user,
    seen.value.study_id,
    swap,
    it => dry_run(it, scratch => handing_over.decline(user, edit scratch, seen)),
  )
}
