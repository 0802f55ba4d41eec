// The steps that several files of scenes share. Those files import this one, and not each other.
//
// `Server.FILE.NAME(…)` makes the call that the page would. A client's `send` sends it and returns
// the result, or fails as it would on the page. `post_call` returns the whole reply.
import calls { Edit, ExportCall, Seen }
import test_tabs { BrowserTab, css }
import server/scenarios {
  Checkpoint, OutgoingCall, Reply, TestClient, anonymous, as_user, becomes_true, checkpoint,
  last_as_reply,
}
import ../share/design { CheckCount, Example, Theory, Verdict }
import ../share/joining { anyone_may_join }
import ../share/questioning { Reason }
import ../share/test_designs { design_of }
import ./account
import ./designing { Cell, ExampleText, TheoryText }
import ./handing_over { Incoming }
import ./people
import ./reset
import ./roles { Role }
import ./studies { Details }
import ./taking_part

// Sends a call, and returns the message that it's refused with, or none if it's accepted.
pub fn refusal_of<T: Owned>(person: TestClient, call: ExportCall<T>) -> Text? {
  _ = person.send(call) catch e { return e.message }
  none
}

// ## People

// The settings in `play` add an admin, who is `signed_in("admin")`.
pub fn signed_in(name: Str) -> TestClient {
  signing_in = Server.account.sign_in("{name}@example.com", "a-password")
  as_user(name).with_login(anonymous().post_call(signing_in))
}

pub fn joined(name: Str) -> TestClient {
  if not anyone_may_join { return invited(name) }
  since = checkpoint()
  _ = post_join(name, none)
  as_user(name).with_login(post_join(name, mailed_code(name, since)))
}

pub fn post_join(name: Str, code: Text?) -> Reply {
  anonymous().post_call(Server.account.join(name, "{name}@example.com", "a-password", code))
}

// Returns someone whom the admin has invited.
pub fn invited(name: Str, role: Role = :participant) -> TestClient {
  (admin, since) = (signed_in("admin"), checkpoint())
  admin.send(Server.people.invite(name, "{name}@example.com", role))
  anonymous().send(Server.reset.set_password(mailed_code(name, since), "a-password"))
  signed_in(name)
}

pub fn researcher(name: Str) -> TestClient { invited(name, :researcher) }

// Returns the code in the newest mail to them, which starts with that or with a link that ends in
// it.
pub fn mailed_code(name: Str, since: Checkpoint) -> Text {
  expect becomes_true(20s, () => not mail_to(name, since).is_empty())
  line = copy last_as_reply(mail_to(name, since)).body.lines()[0]
  Text(line.cut('#').1 else line)
}

// A code goes to the address in lower case, and an invitation to the address as it was typed.
fn mail_to(name: Str, since: Checkpoint) -> List<OutgoingCall> {
  start = "mail {name.lower_ascii()}@example.com"
  since.outgoing_calls("MAIL").filter(mail => mail.text.lower_ascii().starts_with(start))
}

pub fn join_by_form(tab: BrowserTab, name: Str) {
  if not anyone_may_join {
    _ = invited(name)
    return sign_in_by_form(tab, name, "a-password")
  }

  tab.click("Create an account")
  tab.type("Email", "{name}@example.com")
  tab.type("Name", name)
  tab.type("Password", "a-password")
  since = checkpoint()
  tab.click("Join")
  tab.type("Code", mailed_code(name, since))
  tab.click("Join")
}

pub fn sign_in_by_form(tab: BrowserTab, name: Str, password: Str) {
  tab.type("Email", "{name}@example.com")
  tab.type("Password", password)
  tab.click("Sign in")
}

// ## Studies

// Enters a study as its owner would, and returns its id. `design_of` says what the rows mean.
pub fn entered_study(owner: TestClient, rows: [Text], title: Str = "Numbers") -> Text {
  (study_id, wanted) = (owner.send(Server.studies.create(title)), design_of(rows))
  for theory in wanted.theories {
    owner.send(Server.designing.add_theory(study_id, TheoryText { name: theory.name }))
  }

  for example in wanted.examples {
    text = ExampleText { label: example.label, code: example.code }
    owner.send(Server.designing.add_example(study_id, text))
  }

  for i, theory in wanted.theories {
    for j, example in wanted.examples {
      verdict = theory.verdicts.get(example.id) else continue
      owner.send(Server.designing.set_verdict(cell_at(owner, study_id, i, j), verdict))
    }
  }

  study_id
}

pub fn opened_study(owner: TestClient, rows: [Text], title: Str = "Numbers") -> Text {
  id = entered_study(owner, rows, title: title)
  owner.send(Server.studies.open(id))
  id
}

pub fn opened_sample(owner: TestClient, checks: CheckCount = 0) -> Text {
  id = owner.send(Server.studies.load_sample())
  if checks > 0 { set_checks(owner, id, checks) }
  owner.send(Server.studies.open(id))
  id
}

// The last two of its three theories are twins.
pub fn study_of_long_words(owner: TestClient) -> Text {
  id = opened_study(owner, ["AA", "RA", "RA"])
  saved = owner.send(Server.designing.get(id))
  for i, theory in saved.theories {
    long = TheoryText { name: "{i}{"W".repeat(59)}", description: "W".repeat(300) }
    _ = owner.send(renaming(id, theory, long))
  }

  for i, example in saved.examples {
    long = ExampleText { label: "{i}{"W".repeat(59)}", code: "{i}{"W".repeat(1_999)}" }
    _ = owner.send(rewriting(id, example, long))
  }

  details = Details { title: "W".repeat(100), introduction: "W".repeat(4_000) }
  retitling = Edit.of(owner.send(Server.studies.one(id)).details, details)
  _ = owner.send(Server.studies.edit_details(id, retitling))
  id
}

pub fn cell_at(owner: TestClient, study_id: Str, theory: Size, example: Size) -> Cell {
  saved = owner.send(Server.designing.get(study_id))
  Cell { study_id, theory_id: saved.theories[theory].id, example_id: saved.examples[example].id }
}

// The call that gives a saved theory this name and description.
pub fn renaming(study_id: Str, theory: Theory, text: TheoryText) -> ExportCall<TheoryText> {
  was = TheoryText { name: theory.name, description: theory.description }
  Server.designing.edit_theory(study_id, theory.id, Edit.of(was, text))
}

// The call that gives a saved example this label and code.
pub fn rewriting(study_id: Str, example: Example, text: ExampleText) -> ExportCall<ExampleText> {
  was = ExampleText { label: example.label, code: example.code }
  Server.designing.edit_example(study_id, example.id, Edit.of(was, text))
}

pub fn check_count_of(owner: TestClient, id: Str) -> CheckCount {
  owner.send(Server.designing.get(id)).check_count
}

pub fn set_checks(owner: TestClient, id: Str, count: CheckCount) {
  _ = owner.send(Server.designing.set_check_count(id, Edit.of(check_count_of(owner, id), count)))
}

// ## Taking part and handing over

// Has someone start a study and give these answers, such as "AR".
pub fn take_part(person: TestClient, id: Str, answers: Str, reason: Reason = "") {
  details = person.send(Server.taking_part.one(id)).details
  person.send(Server.taking_part.start(id, Seen.of(details)))
  for i, letter in answers.bytes {
    verdict: Verdict = if letter == 'A' { :allowed } else { :rejected }
    person.send(Server.taking_part.answer(id, i + 1, verdict, reason))
  }
}

pub fn offer_to(name: Str, owner: TestClient, id: Str) {
  owner.send(Server.handing_over.offer(id, "{name}@example.com"))
}

pub fn only_offer(recipient: TestClient) -> Seen<Incoming> {
  offers = recipient.send(Server.handing_over.incoming())
  expect offers.size == 1
  Seen.of(offers[0])
}

// ## Reading the page

// Each row of the table that has this label, with a | between its cells.
pub fn rows_of(tab: BrowserTab, table: Str = "Participants") -> List<Text> {
  selector = "table[aria-label='{table}']"
  cells = tab.texts(css("{selector} tbody td"))
  cells.chunks(tab.count(css("{selector} thead th"))).map(row => row.join("|"))
}

// Each bar on the Results tab, as in "Strict 1 50%".
pub fn bars_of(tab: BrowserTab) -> List<Text> {
  tab.texts(css(".bars > li > :not(.bar-track)")).chunks(3).map(bar => bar.join(" "))
}
