// Entering a study's theories, examples, verdicts and number of checking questions.
import calls { Edit, Seen }
import unicode
import server/backend { Tx, User }
import server/private_rows { Private }
import ../share/design {
  CheckCount, Code, Description, Design, Example, Name, Theory, Verdict, code_key, max_examples,
  max_theories,
}
import ../share/readiness
import ./access
import ./state { State }

pub data TheoryText { name: Name, description: Description = "" }

// The page's code field can only edit plain Text, so `checked_code` tests it.
pub data ExampleText { label: Name, code: Text }

// Where one verdict goes.
pub data Cell { study_id: Text, theory_id: Text, example_id: Text }

export query get(user: User, db: State, study_id: Text) -> Design {
  access.own_design(db, user, study_id)
}

export mutation set_verdict(user: User, edit db: State, cell: Cell, verdict: Verdict) {
  var edited = access.design_to_edit(db, user, cell.study_id)
  _ = example_position(edited, cell.example_id)
  position = theory_position(edited, cell.theory_id)
  edited.theories[position].verdicts[cell.example_id] = verdict
  save(edit db, user, cell.study_id, edited)
}

export mutation set_check_count(
  user: User,
  edit db: State,
  study_id: Text,
  change: Edit<CheckCount>,
) -> CheckCount {
  var edited = access.design_to_edit(db, user, study_id)
  check_count = change.over(edited.check_count)
  edited.check_count = check_count
  save(edit db, user, study_id, edited)
  check_count
}

fn save(edit db: State, user: User, study_id: Str, take edited: Design) {
  // Every edit is saved here, so none can add an example, or change one, to look like another.
  proved require db.design_of(study_id) is some(earlier) and every example in edited.examples {
    earlier.examples.has(example)
      or edited.examples.count(it => code_key(it.code) == code_key(example.code)) <= 1
  }

  claim if succeeds { db.is_ready_if_open(study_id) }

  if access.own_study(db, user, study_id).is_open and readiness.obstacle(edited) is not none {
    fail calls.invalid("That would leave an open study unready for participants. Close it first.")
  }

  db.designs.put(study_id, Private(user.id, edited))
}

// ## Theories

export mutation add_theory(
  user: User,
  edit db: State,
  edit tx: Tx,
  study_id: Text,
  text: TheoryText,
) {
  var edited = access.design_to_edit(db, user, study_id)
  if edited.theories.size >= max_theories {
    fail calls.invalid("A study can have up to {max_theories} theories.")
  }

  edited.theories.push(Theory { id: tx.new_id(), name: text.name, description: text.description })
  check_name_is_unique(edited, text.name)
  save(edit db, user, study_id, edited)
}

export mutation edit_theory(
  user: User,
  edit db: State,
  study_id: Text,
  id: Text,
  change: Edit<TheoryText>,
) -> TheoryText {
  var edited = access.design_to_edit(db, user, study_id)
  edit theory = edited.theories[theory_position(edited, id)]
  text = change.over(TheoryText { name: theory.name, description: theory.description })
  theory.name = text.name
  theory.description = text.description
  check_name_is_unique(edited, text.name)
  save(edit db, user, study_id, edited)
  text
}

export mutation remove_theory(user: User, edit db: State, study_id: Text, seen: Seen<Theory>) {
  var edited = access.design_to_edit(db, user, study_id)
  removed = edited.theories.remove(theory_position(edited, seen.value.id))
  seen.check_unchanged(removed)
  save(edit db, user, study_id, edited)
}

fn theory_position(within: Design, id: Str) -> Size {
  within.theories.find_where(it => it.id == id)
    else fail calls.not_found("That theory has been removed.")
}

fn check_name_is_unique(edited: Design, name: Str) {
  if edited.theories.count(it => unicode.name_key(it.name) == unicode.name_key(name)) > 1 {
    fail calls.invalid("Another theory has that name.")
  }
}

// ## Examples

export mutation add_example(
  user: User,
  edit db: State,
  edit tx: Tx,
  study_id: Text,
  text: ExampleText,
) {
  var edited = access.design_to_edit(db, user, study_id)
  if edited.examples.size >= max_examples {
    fail calls.invalid("A study can have up to {max_examples} examples.")
  }

  edited.examples.push(Example {
    id: tx.new_id(),
    label: text.label,
    code: checked_code(text.code),
  })

  check_example_is_unique(edited, text)
  save(edit db, user, study_id, edited)
}

export mutation edit_example(
  user: User,
  edit db: State,
  study_id: Text,
  id: Text,
  change: Edit<ExampleText>,
) -> ExampleText {
  var edited = access.design_to_edit(db, user, study_id)
  edit example = edited.examples[example_position(edited, id)]
  text = change.over(ExampleText { label: example.label, code: example.code })
  example.label = text.label
  example.code = checked_code(text.code)
  check_example_is_unique(edited, text)
  save(edit db, user, study_id, edited)
  text
}

export mutation remove_example(user: User, edit db: State, study_id: Text, seen: Seen<Example>) {
  var edited = access.design_to_edit(db, user, study_id)
  removed = edited.examples.remove(example_position(edited, seen.value.id))
  seen.check_unchanged(removed)
  for edit theory in edited.theories { theory.verdicts.retain((id, _) => id != removed.id) }
  save(edit db, user, study_id, edited)
}

fn checked_code(code: Str) -> Code {
  Code.of(code) else fail calls.invalid("Enter an example of up to 2,000 characters.")
}

fn example_position(within: Design, id: Str) -> Size {
  within.examples.find_where(it => it.id == id)
    else fail calls.not_found("That example has been removed.")
}

fn check_example_is_unique(edited: Design, text: ExampleText) {
  if edited.examples.count(it => unicode.name_key(it.label) == unicode.name_key(text.label)) > 1 {
    fail calls.invalid("Another example has that label.")
  }

  key = code_key(text.code)
  if edited.examples.count(it => code_key(it.code) == key) > 1 {
    fail calls.invalid("Another example has the same code.")
  }
}
