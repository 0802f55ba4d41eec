// Compares the server with a plain model of one study, which is written from NOTES.md and calls
// none of the real code.
import calls { Edit, Seen }
import tasks
import server/scenarios { TestClient, kill, start, wait }
import ../share/design { CheckCount, Verdict }
import ./account
import ./designing { Cell }
import ./handing_over { Incoming }
import ./helpers { entered_study, joined, researcher, signed_in }
import ./main { play }
import ./people
import ./results
import ./studies { OwnStudy }
import ./taking_part

with scenarios

type Person = ann | bo | cy
type Account = ida | participant(Person)
type Place = Int where 0 <= it < 4

// For each of four theories, whether it allows each of four examples.
type Verdicts = [[Bool; 4]; 4]

// The calls that name nobody are Ida's, and she's the study's first owner.
type Call =
  | set_verdict(theory: Place, example: Place, allows: Bool)
  | set_checks(was: CheckCount, now: CheckCount)
  | open
  | close
  | delete(looked_open: Bool)
  | start(Person)
  | answer(Person, number: Int, allows: Bool)
  | withdraw(Person)
  | set_disabled(Account, Bool)
  | set_researcher(Account, Bool)
  | offer(by: Account, to: Account)
  | take_back(by: Account, from: Account)
  | accept(by: Account, from: Account)
  | decline(by: Account, from: Account)
  | reopen(by: Account)

const accounts: List<Account> = [:ida, :participant(:ann), :participant(:bo), :participant(:cy)]

fn Account.email(self) -> Text { "{@user_name()}@example.com" }

fn Account.user_name(self) -> Str {
  if self is :participant(person) { person.name } else { "ida" }
}

fn word(allows: Bool) -> Str {
  if allows { "allowed" } else { "rejected" }
}

// ## The model

data Taker { person: Person, said: List<(Int, Bool)> = [], has_withdrawn: Bool = false }

data Model {
  verdicts: Verdicts,
  checks: CheckCount = 0,
  is_open: Bool = false,
  is_deleted: Bool = false,
  takers: List<Taker> = [],
  disabled: List<Account> = [],
  researchers: List<Account> = [:ida],
  owner: Account = :ida,
  ever_owners: List<Account> = [:ida],
  offered_to: Account? = none,
}

fn Model.left(self, said: [(Int, Bool)]) -> List<Int> {
  [0, 1, 2, 3].filter(theory => said.all(it => @verdicts[theory][it.0] == it.1))
}

fn Model.most_even(self, said: [(Int, Bool)]) -> Int? {
  left = @left(said)
  var best: Int? = none, best_gap = left.size
  for example in 0..4 {
    gap = (2 * left.count(theory => @verdicts[theory][example]) - left.size).abs()
    if gap < best_gap {
      best = example
      best_gap = gap
    }
  }

  best
}

// How many of these answers came before the checks.
fn Model.checks_start(self, said: [(Int, Bool)]) -> Size {
  var count: Size = 0
  while count < said.size and @most_even(said[..count]) is not none { count += 1 }
  count
}

fn Model.checked(self, said: [(Int, Bool)]) -> List<Int> { @left(said[..@checks_start(said)]) }

fn Model.next(self, said: [(Int, Bool)]) -> Int? {
  if @most_even(said) is some(example) { return example }
  if said.size - @checks_start(said) == @checks { return none }
  var best: Int? = none, most = -1
  for example in 0..4 {
    disagreeing =
      @verdicts.count(row => @checked(said).all(it => @verdicts[it][example] != row[example]))
    if disagreeing > most and said.all(it => it.0 != example) {
      best = example
      most = disagreeing
    }
  }

  best
}

fn Model.place_of(self, person: Person) -> Size? { @takers.find_where(it => it.person == person) }

// Returns whether the call is accepted.
fn Model.apply(edit self, call: Call) -> Bool {
  (caller, is_for_owner): (Account?, Bool) = match call {
    :set_verdict(_, _, _) | :set_checks(_, _) | :open | :close | :delete(_) => (:ida, true)
    :offer(account, _) | :take_back(account, _) | :reopen(account) => (account, true)
    :accept(account, _) | :decline(account, _) => (account, false)
    :start(person) | :answer(person, _, _) | :withdraw(person) => (:participant(person), false)
    :set_disabled(_, _) | :set_researcher(_, _) => (none, false)
  }

  if caller is some(account) and (@is_deleted or @disabled.has(account)) { return false }
  if is_for_owner and caller != @owner { return false }
  match call {
    :set_verdict(theory, example, allows) => {
      var edited = copy self
      edited.verdicts[theory][example] = allows
      if not @takers.is_empty() or (@is_open and edited.most_even([]) is none) { return false }
      @verdicts = edited.verdicts
    }
    :set_checks(was, now) => {
      if not @takers.is_empty() or was != @checks { return false }
      @checks = now
    }
    :open | :reopen(_) => if @most_even([]) is none { return false } else { @is_open = true }
    :close => @is_open = false
    :delete(looked_open) => {
      if not @takers.is_empty() or looked_open != @is_open or @offered_to is not none {
        return false
      }

      @is_deleted = true
    }
    :start(person) => if @place_of(person) is none {
      if not @is_open or @ever_owners.has(:participant(person)) { return false }
      @takers.push(Taker { person })
    }
    :answer(person, number, allows) => {
      place = @place_of(person) else return false
      example = @next(@takers[place].said) else return false
      edit taker = @takers[place]
      if not @is_open or taker.has_withdrawn or number != taker.said.size + 1 { return false }
      taker.said.push((example, allows))
    }
    :withdraw(person) => {
      place = @place_of(person) else return false
      @takers[place] = Taker { person, has_withdrawn: true }
    }
    :set_disabled(account, true) => {
      @disabled.push(account)
      if account == @owner { @is_open = false }
    }
    :set_disabled(account, false) => @disabled.retain(it => it != account)
    :set_researcher(account, true) => @researchers.push(account)
    :set_researcher(account, false) => @researchers.retain(it => it != account)
    :offer(_, to) => {
      if @offered_to is not none or to == @owner { return false }
      if not @researchers.has(to) or @disabled.has(to) { return false }
      @offered_to = to
    }
    :take_back(_, from) => if @offered_to != from { return false } else { @offered_to = none }
    :accept(account, from) => {
      if @offered_to != account or from != @owner or not @researchers.has(account) { return false }
      if account is :participant(person) and @place_of(person) is not none { return false }
      @owner = account
      @ever_owners.push(account)
      @offered_to = none
    }
    :decline(account, from) => {
      if @offered_to != account or from != @owner { return false }
      @offered_to = none
    }
  }

  true
}

// A line for each thing that the owner or a participant is shown, sorted.
fn Model.shown(self) -> List<Text> {
  if @is_deleted { return [] }
  var lines = List<Text>(), ended = Map<Text, Int>(), progresses = Map<Person, Text>()
  lines.push("{@owner.user_name()} owns it, and offers it to {@offered_to?.email() else "nobody"}")
  lines.push("{@checks} checks")
  ended["none"] = 0
  for i, row in @verdicts {
    lines.push("t{i} says {row.map(allows => word(allows)).join(" ")}")
    ended["t{i}"] = 0
  }

  for i, taker in @takers {
    (next, left) = (@next(taker.said), @left(taker.said).map(it => "t{it}"))
    var standing: Text = "in_progress ", progress: Text = "paused"
    checked = @checked(taker.said)
    checks = taker.said[@checks_start(taker.said)..]
    agreed = checks.count(check => checked.all(it => @verdicts[it][check.0] == check.1))
    if taker.has_withdrawn {
      standing = "withdrawn "
      progress = "withdrawn"
    } else if next is none {
      standing = match left {
        [] => "finished None (checked against {checked.map(it => "t{it}").join(" or ")})"
        [only] => "finished {only}"
        else => "finished Tied ({left.join(" or ")})"
      }

      lines.push("{i + 1} agreed with {agreed} of {checks.size}")
      progress = "finished"
      ended.get_or_insert(if left.is_empty() { "none" } else { left.join("+") }, 0) += 1
    } else if @is_open and next is some(example) {
      progress = "question {taker.said.size + 1}: code {example}"
    }

    progresses[taker.person] = progress
    lines.push("{i + 1} gave {taker.said.size}: {standing}")
    for at, (example, allows) in taker.said {
      agrees = checked.all(it => @verdicts[it][example] == allows)
      mark = if at < @checks_start(taker.said) {
        ""
      } else if agrees {
        "agrees"
      } else {
        "disagrees"
      }

      lines.push("{i + 1} {word(allows)} e{example} {mark}")
    }
  }

  for names, people in ended { lines.push("{people} at {names}") }
  lines.extend(@held_up())
  if @disabled.has(@owner) { lines.clear() }
  if @offered_to is some(account) and not @disabled.has(account) {
    lines.push("{account.user_name()} is offered it by {@owner.user_name()}")
  }

  for person in Person.all {
    if @disabled.has(:participant(person)) or @ever_owners.has(:participant(person)) { continue }
    if progresses.get(person) is some(progress) {
      lines.push("{person.name}: {progress}, by {@owner.user_name()}")
    } else if @is_open {
      lines.push("{person.name}: not started, by {@owner.user_name()}")
    }
  }

  lines.sorted()
}

// Each line has its place in the list, so that sorting the lines doesn't hide their order.
fn Model.held_up(self) -> List<Text> {
  var groups = Map<List<Int>, List<List<(Int, Bool)>>>()
  for taker in @takers {
    checks = taker.said[@checks_start(taker.said)..]
    if not checks.is_empty() and @next(taker.said) is none {
      groups.get_or_insert(@checked(taker.said), []).push(checks)
    }
  }

  var lines = List<Text>()
  for place, theories in groups.keys().sorted_by(it => (-(groups.get(it)?.size else 0), it[0])) {
    (people, expected) = (groups.get(theories) else [], @verdicts[theories[0]])
    agreed = people.count(checks => checks.all(it => expected[it.0] == it.1))
    lines.push("held {place}: {theories.map(it => "t{it}").join("+")}, {agreed} of {people.size}")
    for i, (example, _) in people[0] {
      disagreed = people.count(checks => checks.has((example, not expected[example])))
      lines.push("held {place}.{i}: e{example} {word(expected[example])}, {disagreed} disagreed")
    }
  }

  lines
}

// ## The real thing

data Real {
  admin: TestClient,
  ida: TestClient,
  people: List<TestClient>,
  study: OwnStudy,
  cells: List<List<Cell>>,
}

fn Real.new(verdicts: Verdicts) -> Real {
  owner = researcher("ida")
  id = entered_study(owner, verdicts.map(row => row.map(it => if it { "A" } else { "R" }).join("")))
  saved = owner.send(Server.designing.get(id))
  Real {
    admin: signed_in("admin"),
    ida: owner,
    people: Person.all.map(person => joined(person.name)),
    study: owner.send(Server.studies.one(id)),
    cells: saved.theories.map(theory => saved.examples.map(example => Cell {
      study_id: id,
      theory_id: theory.id,
      example_id: example.id,
    })),
  }
}

// Returns whether the call is accepted. It may be refused, but mustn't fail in any other way.
fn Real.apply(self, call: Call) -> Bool {
  id = @study.id
  reply = match call {
    :set_verdict(theory, example, allows) =>
      @ida.post_call(Server.designing.set_verdict(@cells[theory][example], verdict_of(allows)))
    :set_checks(was, now) => @ida.post_call(Server.designing.set_check_count(id, Edit.of(was, now)))
    :open => @ida.post_call(Server.studies.open(id))
    :close => @ida.post_call(Server.studies.close(id))
    :delete(looked_open) => {
      seen = OwnStudy { ..@study, status: if looked_open { :open } else { :draft } }
      @ida.post_call(Server.studies.delete(Seen.of(seen)))
    }
    :start(person) =>
      @people[Int(person)].post_call(Server.taking_part.start(id, Seen.of(@study.details)))
    :answer(person, number, allows) =>
      @people[Int(person)].post_call(Server.taking_part.answer(id, number, verdict_of(allows), ""))
    :withdraw(person) => @people[Int(person)].post_call(Server.taking_part.withdraw(id))
    :set_disabled(account, is_disabled) =>
      @admin.post_call(Server.people.set_disabled(account.email(), is_disabled))
    :set_researcher(account, is_researcher) => @admin.post_call(
      Server.people.set_role(
        account.email(),
        if is_researcher { :researcher } else { :participant },
      )
    )
    :offer(account, to) => @client(account).post_call(Server.handing_over.offer(id, to.email()))
    :take_back(account, from) =>
      @client(account).post_call(Server.handing_over.take_back(id, Seen.of(from.email())))
    :accept(account, from) =>
      @client(account).post_call(Server.handing_over.accept(@offer_of(from)))
    :decline(account, from) =>
      @client(account).post_call(Server.handing_over.decline(@offer_of(from)))
    :reopen(account) => @client(account).post_call(Server.studies.open(id))
  }

  expect reply.status() < 500
  reply.status() < 300
}

fn Real.client(self, account: Account) -> TestClient {
  if account is :participant(person) { @people[Int(person)] } else { @ida }
}

fn Real.offer_of(self, owner: Account) -> Seen<Incoming> {
  Seen.of(Incoming {
    study_id: @study.id,
    title: @study.details.title,
    owner_name: owner.user_name(),
  })
}

fn verdict_of(allows: Bool) -> Verdict {
  if allows { :allowed } else { :rejected }
}

fn Real.sign_in_again(edit self, account: Account) {
  client = signed_in(account.user_name())
  if account is :participant(person) { @people[Int(person)] = client } else { @ida = client }
}

fn is_signed_out(client: TestClient) -> Bool {
  client.post_call(Server.account.my_name()).status() == 401
}

fn Real.shown(self) -> List<Text> {
  var lines = List<Text>()
  for person in Person.all {
    if is_signed_out(@people[Int(person)]) { continue }
    for listed in @people[Int(person)].send(Server.taking_part.list()) {
      progress: Text = match listed.progress {
        :not_started => "not started"
        :asked(question) => "question {question.number}: {question.code}"
        :paused => "paused"
        :finished => "finished"
        :withdrawn => "withdrawn"
      }

      lines.push("{person.name}: {progress}, by {listed.researcher}")
    }
  }

  for account in accounts {
    if not is_signed_out(@client(account)) {
      lines.extend(research_of(account.user_name(), @client(account)))
    }
  }

  lines.sorted()
}

// What someone is shown of the studies that they own or are offered.
fn research_of(name: Str, user: TestClient) -> List<Text> {
  offers = user.send(Server.handing_over.incoming())
  var lines = offers.map(it => "{name} is offered it by {it.owner_name}")
  for study in user.send(Server.studies.mine()) {
    lines.push("{name} owns it, and offers it to {study.offered_to else "nobody"}")
    saved = user.send(Server.designing.get(study.id))
    lines.push("{saved.check_count} checks")
    for theory in saved.theories {
      lines.push("{theory.name} says {theory.verdicts.values().map(it => it.name).join(" ")}")
    }

    found = user.send(Server.results.get(study.id))
    for tally in found.theories { lines.push("{tally.people} at {tally.name}") }
    for tie in found.ties { lines.push("{tie.people} at {tie.names.join("+")}") }
    lines.push("{found.at_none} at none")
    for place, group in found.held_up {
      lines.push("held {place}: {group.names.join("+")}, {group.agreed} of {group.checked}")
      for i, it in group.examples {
        lines.push("held {place}.{i}: {it.example} {it.expected.name}, {it.disagreed} disagreed")
      }
    }

    for it in found.participants {
      lines.push("{it.number} gave {it.answer_count}: {it.standing.name} {it.ended_at}")
      if it.checks != "" { lines.push("{it.number} agreed with {it.checks}") }
    }

    for it in user.send(Server.results.answers(study.id)) {
      lines.push("{it.participant} {it.verdict.name} {it.example} {it.check?.name else ""}")
    }
  }

  lines
}

// ## One call at a time

// Few drawn calls would be accepted, so `go_on` has someone start, or answer their next question.
type Step = go_on(Person, allows: Bool) | finish(Person, allows: Bool) | call(Call) | crash
type Steps = List<Step> where it.size <= 16

fn Model.next_call(self, person: Person, allows: Bool) -> Call {
  place = @place_of(person) else return :start(person)
  :answer(person, @takers[place].said.size + 1, allows)
}

test "the server agrees with a plain model of a study" (
  verdicts: Verdicts,
  checks: CheckCount,
  steps: Steps,
) {
  set_time_limit(2m)
  play(() => {
    var model = Model { verdicts }, real = Real(verdicts)
    expect agree(edit real, edit model, :set_checks(0, checks))
    expect real.apply(:open) == model.apply(:open)
    for step in steps {
      match step {
        :go_on(person, allows) => _ = agree(edit real, edit model, model.next_call(person, allows))
        :finish(person, allows) => while agree(
          edit real,
          edit model,
          model.next_call(person, allows),
        ) {}
        :call(call) => _ = agree(edit real, edit model, call)
        :crash => {
          kill()
          start([])
        }
      }

      expect real.shown() == model.shown()
    }
  })
}

// Here everyone goes a long way, and answers as they like, so that most reach their checks.
test "the server agrees with the model on people's checks" (
  verdicts: Verdicts,
  checks: CheckCount,
  answers: [[Bool; 4]; 3],
) {
  set_time_limit(2m)
  play(() => {
    var model = Model { verdicts }, real = Real(verdicts)
    expect agree(edit real, edit model, :set_checks(0, checks))
    _ = agree(edit real, edit model, :open)
    for person in Person.all {
      _ = agree(edit real, edit model, :start(person))
      for allows in answers[Int(person)] {
        _ = agree(edit real, edit model, model.next_call(person, allows))
        expect real.shown() == model.shown()
      }
    }
  })
}

// Here people are disabled and enabled much more often than above, and the study is reopened.
type Turn = go_on(Person, allows: Bool) | toggle(Account) | reopen | withdraw(Person) | demote_owner
type Turns = List<Turn> where it.size <= 16

test "the server agrees with the model as accounts are disabled and enabled" (turns: Turns) {
  set_time_limit(2m)
  play(() => {
    var model = Model { verdicts: contested }, real = Real(contested)
    expect agree(edit real, edit model, :open)
    for turn in turns {
      call: Call = match turn {
        :go_on(person, allows) => model.next_call(person, allows)
        :toggle(account) => :set_disabled(account, not model.disabled.has(account))
        :reopen => :open
        :withdraw(person) => :withdraw(person)
        :demote_owner => :set_researcher(:ida, false)
      }

      _ = agree(edit real, edit model, call)
      expect real.shown() == model.shown()
    }
  })
}

// Here everyone begins as a researcher, and the study changes hands often.
type Move =
  | hand_to(Account)
  | offer_to(Account)
  | accept
  | decline
  | take_back
  | go_on(Person, allows: Bool)
  | toggle(Account)
  | toggle_role(Account)
  | reopen
  | call(Call)

type Moves = List<Move> where it.size <= 16

fn Model.calls_for(self, move: Move) -> List<Call> {
  recipient = @offered_to else :ida
  match move {
    :hand_to(account) => [:offer(@owner, account), :accept(account, @owner)]
    :offer_to(account) => [:offer(@owner, account)]
    :accept => [:accept(recipient, @owner)]
    :decline => [:decline(recipient, @owner)]
    :take_back => [:take_back(@owner, recipient)]
    :go_on(person, allows) => [@next_call(person, allows)]
    :toggle(account) => [:set_disabled(account, not @disabled.has(account))]
    :toggle_role(account) => [:set_researcher(account, not @researchers.has(account))]
    :reopen => [:reopen(@owner)]
    :call(call) => [call]
  }
}

test "the server agrees with the model as a study is handed over" (moves: Moves) {
  set_time_limit(3m)
  play(() => {
    var model = Model { verdicts: contested }, real = Real(contested)
    expect agree(edit real, edit model, :open)
    for account in accounts {
      expect agree(edit real, edit model, :set_researcher(account, true))
    }

    for move in moves {
      for call in model.calls_for(move) {
        _ = agree(edit real, edit model, call)
        expect real.shown() == model.shown()
      }
    }
  })
}

fn agree(edit real: Real, edit model: Model, take call: Call) -> Bool {
  is_accepted = model.apply(call)
  expect real.apply(call) == is_accepted
  if call is :set_disabled(account, false) { real.sign_in_again(account) }
  is_accepted
}

// ## Several calls at once

// e2 is asked first, unless t3 is made to allow it, and then e1 is.
const contested: Verdicts = [
  [true, true, true, true],
  [true, false, true, true],
  [true, false, false, true],
  [true, false, false, false],
]

// Whether the calls, one at a time in some order, would get these replies and leave this shown.
// The calls in `then` come after them all.
fn Model.explains(self, outcomes: [(Call, Bool)], then: [(Call, Bool)], shown: [Text]) -> Bool {
  if outcomes.is_empty() {
    return if then.is_empty() { @shown() == shown } else { @explains(then[..1], then[1..], shown) }
  }

  for i, (call, was_accepted) in outcomes {
    var later = copy self
    if later.apply(call) == was_accepted
        and later.explains(outcomes[..i] + outcomes[i + 1..], then, shown) {
      return true
    }
  }

  false
}

// Opens a study and makes the earlier calls, and then sends the racing ones together. A simulation
// of a whole server only gets to try about ten orders, so each call also has a turn at being late.
fn race(earlier: [Call], racing: [Call], then: [Call] = []) {
  late = each(0..=racing.size)
  play(() => {
    var model = Model { verdicts: contested }, real = Real(contested)
    expect agree(edit real, edit model, :open)
    for call in earlier { expect agree(edit real, edit model, call) }
    outcomes = simulate(only: [], () => tasks.map_index(racing.size, i => {
      if i == late { wait(1ms) }
      (copy racing[i], real.apply(racing[i]))
    }))

    later = then.map(call => (copy call, real.apply(call)))
    expect model.explains(outcomes, later, real.shown())
  })
}

test "people who start together get different numbers" {
  race([], [:start(:ann), :start(:bo), :start(:ann), :start(:cy)])
}

test "an edit races with a start and an answer" {
  race([], [:set_verdict(3, 2, true), :start(:ann), :answer(:ann, 1, true)])
}

// Ann then finishes after three answers if the change was accepted, and after four if it wasn't.
test "a change to the number of checks races with the first start" {
  race(
    [:set_checks(0, 2)],
    [:set_checks(2, 1), :start(:ann)],
    then: [1, 2, 3, 4, 5].map(number => Call.answer(:ann, number, true)),
  )
}

test "two answers to a check race with the next one and a close" {
  race(
    [:set_checks(0, 2), :start(:ann), :answer(:ann, 1, true), :answer(:ann, 2, true)],
    [:answer(:ann, 3, true), :answer(:ann, 3, false), :answer(:ann, 4, true), :close],
  )
}

test "a start races with a close and a delete" { race([], [:start(:ann), :close, :delete(true)]) }

test "two answers race with the one after them" {
  race([:start(:ann)], [:answer(:ann, 1, true), :answer(:ann, 1, false), :answer(:ann, 2, true)])
}

test "answers race with a withdrawal and a close" {
  race(
    [:start(:ann), :start(:bo)],
    [:answer(:ann, 1, true), :withdraw(:ann), :answer(:bo, 1, false), :close],
  )
}

test "a disabling races with the owner's opening of her study" {
  race([:close], [:open, :set_disabled(:ida, true)])
}

test "a disabling races with a start and an answer" {
  race([:start(:ann)], [:answer(:ann, 1, true), :set_disabled(:ida, true), :start(:bo)])
}

const ann: Account = :participant(:ann)
const offering_to_ann: List<Call> = [:set_researcher(ann, true), :offer(:ida, ann)]

test "of taking back, accepting and declining together, just one succeeds" {
  racing: List<Call> = [:take_back(:ida, ann), :accept(ann, :ida), :decline(ann, :ida)]
  race(offering_to_ann, racing[..each(2, 3)])
}

test "of two offers that are made together, just one stands" {
  bo: Account = :participant(:bo)
  race(
    [:set_researcher(ann, true), :set_researcher(bo, true)],
    [:offer(:ida, ann), :offer(:ida, bo)],
  )
}

test "nobody both starts a study and accepts it" {
  race(offering_to_ann, [:start(:ann), :accept(ann, :ida)])
}

test "accepting races with an answer and the owner's close" {
  race(offering_to_ann + [Call.start(:bo)], [:accept(ann, :ida), :answer(:bo, 1, true), :close])
}

test "accepting races with a demotion or a disabling of either person" {
  account = each(Account.ida, ann)
  change = each(Call.set_disabled(account, true), Call.set_researcher(account, false))
  race(offering_to_ann, [:accept(ann, :ida), change])
}
