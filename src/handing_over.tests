import calls { Edit }
import test_tabs { css }
import server/scenarios { TestClient, becomes_true, checkpoint, kill, start, wait }
import ./designing
import ./helpers {
  bars_of, cell_at, entered_study, joined, offer_to, only_offer, opened_sample, refusal_of,
  researcher, rows_of, signed_in, study_of_long_words, take_part,
}
import ./main { play }
import ./people
import ./results
import ./sample
import ./studies
import ./taking_part

with scenarios, test_tabs

fn offered_to(owner: TestClient, id: Str) -> Text? { owner.send(Server.studies.one(id)).offered_to }

fn hand_over(id: Str, owner: TestClient, name: Str) {
  offer_to(name, owner, id)
  recipient = signed_in(name)
  recipient.send(Server.handing_over.accept(only_offer(recipient)))
}

fn has_no_offer(person: TestClient) -> Bool {
  person.send(Server.handing_over.incoming()).is_empty()
}

fn is_refused_the_tabs(person: TestClient, id: Str) -> Bool {
  replies = [
    person.post_call(Server.studies.one(id)),
    person.post_call(Server.designing.get(id)),
    person.post_call(Server.results.get(id)),
    person.post_call(Server.results.has_checks(id)),
    person.post_call(Server.results.answers(id)),
  ]
  replies.all(reply => reply.status() == 404)
}

// ## Offering

test "an owner offers a study from its menu, sees that on each tab, and takes it back" {
  play(() => {
    (ida, _) = (researcher("ida"), researcher("col"))
    id = opened_sample(ida)
    (tab, since) = (ida.open_tab("/studies/{id}"), checkpoint())
    for step in ["More", "Hand over"] { tab.click(step) }
    tab.type("Their email", "cal@example.com")
    tab.click("Offer study")
    expect tab.is_visible("No researcher has that address.")
    tab.type("Their email", "col@example.com")
    tab.click("Offer study")
    expect tab.count(css("dialog")) == 0
    for name in ["Results", "Answers", "Design"] {
      tab.click(name)
      expect tab.texts(css(".offer > *"))
        == ["Offered to col@example.com. It's yours until they accept.", "Take back"]
    }

    tab.click("More")
    expect tab.is_visible("Make a copy") and not tab.is_visible("Hand over")
    tab.press("escape")
    tab.click("Take back")
    expect tab.count(css(".offer")) == 0 and offered_to(ida, id) is none
    wait(1m)
    expect since.outgoing_calls("MAIL col@example.com").is_empty()
  })
}

test "a study is offered only to another researcher or an admin, and to one at a time" {
  play(() => {
    (ida, admin) = (researcher("ida"), signed_in("admin"))
    _ = (joined("ann"), researcher("gone"), researcher("col"))
    admin.send(Server.people.set_disabled("gone@example.com", true))
    id = ida.send(Server.studies.load_sample())
    for email in ["nobody@example.com", "ann@example.com", "gone@example.com", "col", ""] {
      expect refusal_of(ida, Server.handing_over.offer(id, email))
        == "No researcher has that address."
    }

    for email in ["ida@example.com", " IDA@example.com"] {
      expect refusal_of(ida, Server.handing_over.offer(id, email)) == "That's your own address."
    }

    expect offered_to(ida, id) is none
    expect refusal_of(ida, Server.handing_over.offer(id, " Admin@Example.com ")) is none
    for email in ["col@example.com", "admin@example.com"] {
      expect refusal_of(ida, Server.handing_over.offer(id, email))
        == "This study is already offered to admin@example.com. Take that back first."
    }

    expect offered_to(ida, id) == "admin@example.com"
  })
}

test "an owner who is no longer a researcher can still offer her study" {
  play(() => {
    (ida, _) = (researcher("ida"), researcher("col"))
    id = opened_sample(ida)
    signed_in("admin").send(Server.people.set_role("ida@example.com", :participant))
    offer_to("col", ida, id)
    expect offered_to(ida, id) == "col@example.com"
  })
}

test "a screen that's out of date doesn't take back a later offer" {
  play(() => {
    (ida, _) = (researcher("ida"), researcher("col"))
    id = opened_sample(ida)
    taking_back = Server.handing_over.take_back(id, Seen.of("col@example.com"))
    offer_to("col", ida, id)
    ida.send(taking_back)
    expect ida.send(taking_back) fails e and e.message == "That offer no longer stands."
    offer_to("admin", ida, id)
    expect ida.send(taking_back) fails _
    expect offered_to(ida, id) == "admin@example.com"
  })
}

// ## Being offered a study

test "offers are at the top of the Studies screen, with only a title and a name" {
  play(() => {
    (ida, eve, col) = (researcher("ida"), researcher("eve"), researcher("col"))
    tab = col.open_tab("/")
    expect tab.texts(css("h2")) == ["Your research", "Take part"]
    (older, newer) = (opened_sample(ida), eve.send(Server.studies.create("Effects")))
    offer_to("col", eve, newer)
    offer_to("col", ida, older)
    offer_to("eve", ida, ida.send(Server.studies.create("For Eve")))
    expect becomes_true(15s, () => tab.count(css(".offer")) == 2)
    expect tab.texts(css("h2")) == ["Offered to you", "Your research", "Take part"]
    expect tab.texts(css(".offer :is(h3, p)")) == ["Effects", "From eve", sample.title, "From ida"]
    expect is_refused_the_tabs(col, older) and is_refused_the_tabs(col, newer)
    expect has_no_offer(ida) and has_no_offer(signed_in("admin"))
  })
}

test "declining removes the offer for both, and it can be made again" {
  play(() => {
    (ida, col) = (researcher("ida"), researcher("col"))
    id = opened_sample(ida)
    offer_to("col", ida, id)
    (hers, theirs) = (ida.open_tab("/studies/{id}"), col.open_tab("/"))
    expect hers.is_visible("Take back")
    theirs.click("Decline")
    expect not theirs.is_visible("Offered to you")
    expect becomes_true(15s, () => not hers.is_visible("Take back"))
    offer_to("col", ida, id)
    expect only_offer(col).value.study_id == id
  })
}

test "an offer waits for someone who is only invited, or is disabled for a while" {
  play(() => {
    (ida, admin) = (researcher("ida"), signed_in("admin"))
    admin.send(Server.people.invite("col", "col@example.com", :researcher))
    id = opened_sample(ida)
    offer_to("col", ida, id)
    _ = researcher("col")
    for is_disabled in [true, false] {
      admin.send(Server.people.set_disabled("col@example.com", is_disabled))
      expect offered_to(ida, id) == "col@example.com"
    }

    expect only_offer(signed_in("col")).value.study_id == id
  })
}

test "an offer doesn't pass to a later account with the same address" {
  play(() => {
    (ida, admin) = (researcher("ida"), signed_in("admin"))
    admin.send(Server.people.invite("col", "col@example.com", :researcher))
    id = opened_sample(ida)
    offer_to("col", ida, id)
    admin.send(Server.people.withdraw("col@example.com"))
    col = researcher("col")
    expect has_no_offer(col)
    ida.send(Server.handing_over.take_back(id, Seen.of("col@example.com")))
    offer_to("col", ida, id)
    expect only_offer(col).value.study_id == id
  })
}

// ## Accepting

data OfferedSample { id: Text, ida: TestClient, col: TestClient, paused: TestClient }

// Ida has offered Col the sample, with two checks. One person has finished, one is halfway, and one
// has withdrawn.
fn offered_sample() -> OfferedSample {
  (ida, paused, leaver) = (researcher("ida"), joined("p2"), joined("p3"))
  id = opened_sample(ida, checks: 2)
  take_part(joined("p1"), id, "RRRR")
  take_part(paused, id, "RR")
  take_part(leaver, id, "")
  leaver.send(Server.taking_part.withdraw(id))
  col = researcher("col")
  offer_to("col", ida, id)
  OfferedSample { id, ida, col, paused }
}

test "a study is its owner's until it's accepted, and then the colleague's just as it was" {
  play(() => {
    OfferedSample { id, ida, col, .. } = offered_sample()
    tab = col.open_tab("/")
    expect tab.texts(css(".offer :is(h3, p)")) == ["What counts as a type error?", "From ida"]
    expect is_refused_the_tabs(col, id) and offered_to(ida, id) == "col@example.com"
    (saved, found) = (ida.send(Server.designing.get(id)), ida.send(Server.results.get(id)))
    given = ida.send(Server.results.answers(id))

    tab.click("Accept")
    expect tab.count(css(".offer")) == 0
    expect tab.texts(css(".study-tile > *")) == [sample.title, "3 participants", "Open"]
    expect col.send(Server.designing.get(id)) == saved and col.send(Server.results.get(id)) == found
    expect col.send(Server.results.answers(id)) == given and given.size == 6

    tab.click(sample.title)
    expect tab.has_text(css("main"), "this design is frozen") and not tab.is_visible("Take back")
    tab.click("Results")
    expect tab.texts(css(".stats :is(dt, dd)"))
      == ["Started", "3", "Finished", "1", "In progress", "1", "Withdrawn", "1"]
    expect bars_of(tab).filter(it => not it.ends_with(" 0 0%")) == ["Strict 1 100%"]
  })
}

test "participants go on at the same link, under the new owner's name" {
  play(() => {
    OfferedSample { id, col, paused, .. } = offered_sample()
    col.send(Server.handing_over.accept(only_offer(col)))
    tab = paused.open_tab("/take/{id}")
    expect tab.is_visible("A study by col") and tab.is_visible("Question 3")
    expect tab.has_text(css(".example-code"), "for item in [1, \"two\", 3]:")
    paused.send(Server.taking_part.answer(id, 3, :allowed, ""))
    paused.send(Server.taking_part.answer(id, 4, :rejected, ""))
    take_part(joined("p4"), id, "")
    expect rows_of(col.open_tab("/studies/{id}/results")) == [
      "1|Finished|Strict|2 of 2|4",
      "2|Finished|None (checked against Strict)|1 of 2|4",
      "3|Withdrawn|||0",
      "4|In progress|||0",
    ]
  })
}

test "the former owner can't see or change the study, even from a tab that she left open" {
  play(() => {
    OfferedSample { id, ida, col, .. } = offered_sample()
    (tab, study) = (ida.open_tab("/studies/{id}/results"), ida.send(Server.studies.one(id)))
    expect rows_of(tab).size == 3
    col.send(Server.handing_over.accept(only_offer(col)))
    take_part(joined("p4"), id, "")
    expect becomes_true(15s, () => tab.is_visible("That study isn't available."))
    expect tab.count(css("table")) == 0

    expect ida.send(Server.studies.mine()).is_empty() and is_refused_the_tabs(ida, id)
    retitling = Edit.of(study.details, studies.Details { ..study.details, title: "Mine" })
    replies = [
      ida.post_call(Server.studies.close(id)),
      ida.post_call(Server.studies.edit_details(id, retitling)),
      ida.post_call(Server.studies.duplicate(id)),
      ida.post_call(Server.handing_over.offer(id, "admin@example.com")),
      ida.post_call(Server.handing_over.take_back(id, Seen.of("col@example.com"))),
    ]
    for reply in replies { expect reply.status() == 404 }
  })
}

test "disabling the former owner leaves the study open, and disabling the new one closes it" {
  play(() => {
    OfferedSample { id, col, paused, .. } = offered_sample()
    col.send(Server.handing_over.accept(only_offer(col)))
    signed_in("admin").send(Server.people.set_disabled("ida@example.com", true))
    expect col.send(Server.studies.one(id)).status is :open
    signed_in("admin").send(Server.people.set_disabled("col@example.com", true))
    expect paused.send(Server.taking_part.one(id)).progress is :paused
  })
}

test "an admin can't make, take back or answer someone else's offer" {
  play(() => {
    (OfferedSample { id, ida, col, .. }, admin) = (offered_sample(), signed_in("admin"))
    replies = [
      admin.post_call(Server.handing_over.offer(opened_sample(ida), "col@example.com")),
      admin.post_call(Server.handing_over.take_back(id, Seen.of("col@example.com"))),
      admin.post_call(Server.handing_over.accept(only_offer(col))),
      admin.post_call(Server.handing_over.decline(only_offer(col))),
      ida.post_call(Server.handing_over.accept(only_offer(col))),
    ]
    for reply in replies { expect reply.status() == 404 }
    expect offered_to(ida, id) == "col@example.com"
  })
}

test "Accept is refused on a screen that still shows an offer that was taken back" {
  play(() => {
    OfferedSample { id, ida, col, .. } = offered_sample()
    tab = col.open_tab("/")
    tab.set_network(:offline)
    ida.send(Server.handing_over.take_back(id, Seen.of("col@example.com")))
    tab.click("Accept")
    tab.set_network(:ok)
    expect becomes_true(30s, () => tab.is_visible("That offer no longer stands."))
    expect is_refused_the_tabs(col, id) and offered_to(ida, id) is none
  })
}

test "an offer outlasts its owner's account and a restart" {
  play(() => {
    (ida, col, newcomer) = (researcher("ida"), researcher("col"), joined("newcomer"))
    id = opened_sample(ida)
    take_part(joined("ann"), id, "RR", reason: "No")
    offer_to("col", ida, id)
    signed_in("admin").send(Server.people.set_disabled("ida@example.com", true))
    kill()
    start([])

    col.send(Server.handing_over.accept(only_offer(col)))
    expect col.send(Server.studies.one(id)).status is :closed
    expect col.send(Server.results.answers(id)).map(it => it.reason) == ["No", "No"]
    col.send(Server.studies.open(id))
    take_part(newcomer, id, "A")
  })
}

test "a draft goes to someone only while they're a researcher, and its copy stays behind" {
  play(() => {
    (ida, col, admin) = (researcher("ida"), researcher("col"), signed_in("admin"))
    id = entered_study(ida, ["A", "."])
    offer_to("col", ida, id)
    copy_id = ida.send(Server.studies.duplicate(id))
    accepting = Server.handing_over.accept(only_offer(col))
    admin.send(Server.people.set_role("col@example.com", :participant))
    expect col.send(accepting) fails e and e.message == "Only a researcher can accept a study."
    admin.send(Server.people.set_role("col@example.com", :researcher))
    col.send(accepting)
    col.send(Server.designing.set_verdict(cell_at(col, id, 1, 0), :rejected))
    expect col.send(Server.designing.get(id)).theories[1].verdicts.values() == [:rejected]

    expect ida.send(Server.studies.mine()).map(it => it.id) == [copy_id]
    expect ida.send(Server.designing.get(copy_id)).theories[1].verdicts.is_empty()
    expect offered_to(ida, copy_id) is none and is_refused_the_tabs(col, copy_id)

    offer_to("ida", col, id)
    expect only_offer(ida).value == Incoming { study_id: id, title: "Numbers", owner_name: "col" }
    col.send(Server.studies.delete(Seen.of(col.send(Server.studies.one(id)))))
    expect has_no_offer(ida)
  })
}

test "someone who has started a study can decline it, but not accept it" {
  play(() => {
    (ida, col) = (researcher("ida"), researcher("col"))
    id = opened_sample(ida)
    is_offered_first = each(false, true)
    if is_offered_first { offer_to("col", ida, id) }
    take_part(col, id, each("", "RR"))
    if each(false, true) { col.send(Server.taking_part.withdraw(id)) }
    if not is_offered_first { offer_to("col", ida, id) }

    tab = col.open_tab("/")
    tab.click("Accept")
    expect tab.has_text(css("body"), "You've taken part in this study, so you can't accept it.")
    expect is_refused_the_tabs(col, id) and offered_to(ida, id) == "col@example.com"
    tab.click("Decline")
    expect offered_to(ida, id) is none
  })
}

test "no former owner can take part, however many hands the study has passed through" {
  play(() => {
    (ida, col, di) = (researcher("ida"), researcher("col"), researcher("di"))
    id = opened_sample(ida)
    starting = Server.taking_part.start(id, Seen.of(ida.send(Server.studies.one(id)).details))
    hand_over(id, ida, "col")
    hand_over(id, col, "di")
    refusal = "You can't take part in a study that was yours, since you know its verdicts."
    for former in [copy ida, copy col] {
      expect former.send(Server.taking_part.list()).is_empty()
      expect former.send(starting) fails e and e.message == refusal
      expect former.open_tab("/take/{id}").is_visible(refusal)
    }

    hand_over(id, di, "ida")
    expect ida.send(Server.results.get(id)).participants.is_empty()
  })
}

test "a copy is a study of its own, for who may accept it and who may take part" {
  play(() => {
    (ida, col) = (researcher("ida"), researcher("col"))
    id = opened_sample(ida)
    take_part(col, id, "R")
    copy_id = ida.send(Server.studies.duplicate(id))
    hand_over(copy_id, ida, "col")
    expect col.send(Server.designing.get(copy_id)) == ida.send(Server.designing.get(id))
    expect is_refused_the_tabs(col, id)

    col.send(Server.studies.open(copy_id))
    expect refusal_of(ida, Server.taking_part.one(copy_id))
      == "You can't take part in a study that was yours, since you know its verdicts."
    second_copy_id = col.send(Server.studies.duplicate(copy_id))
    col.send(Server.studies.open(second_copy_id))
    take_part(ida, second_copy_id, "")
    expect col.send(Server.studies.one(second_copy_id)).participant_count == 1
  })
}

// ## On a phone

test "the dialog and both sides of an offer fit a long title, name and address" {
  set_time_limit(3m)
  width = each(1280, 320)
  play(() => {
    (owner_name, name) = ("w".repeat(64), "m".repeat(64))
    (owner, recipient) = (researcher(owner_name), researcher(name))
    hers = owner.open_tab("/studies/{study_of_long_words(owner)}")
    hers.resize(width, 800)
    for step in ["More", "Hand over"] { hers.click(step) }
    hers.type("Their email", "{name}@example.com")
    expect not hers.overflows_horizontally(css("html, dialog"))
    hers.click("Offer study")

    theirs = recipient.open_tab("/")
    theirs.resize(width, 800)
    expect hers.is_visible("Take back") and theirs.is_visible("Accept")
    expect not hers.overflows_horizontally(css("html, .offer"))
    expect not theirs.overflows_horizontally(css("html, .offer"))
  })
}
