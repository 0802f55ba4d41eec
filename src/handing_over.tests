import test_tabs { css }
import server/scenarios { TestClient, becomes_true, checkpoint, wait }
import ./account { joined, signed_in }
import ./main { play }
import ./people { invited }
import ./sample
import ./studies { researcher }
import ./taking_part { opened_sample }
import ./designing
import ./results

with scenarios, test_tabs

pub fn offer_to(name: Str, owner: TestClient, id: Str) {
  owner.send(Server.handing_over.offer(id, "{name}@example.com"))
}

fn refusal_of_offer(owner: TestClient, id: Str, email: Str) -> Text? {
  owner.send(Server.handing_over.offer(id, email)) catch e { return e.message }
  none
}

fn offered_to(owner: TestClient, id: Str) -> Text? { owner.send(Server.studies.one(id)).offered_to }

pub fn only_offer(recipient: TestClient) -> Seen<Incoming> {
  offers = recipient.send(Server.handing_over.incoming())
  expect offers.size == 1
  Seen.of(offers[0])
}

fn has_no_offer(person: TestClient) -> Bool {
  person.send(Server.handing_over.incoming()).is_empty()
}

fn is_refused_the_tabs(person: TestClient, id: Str) -> Bool {
  replies = [
    person.post_call(Server.studies.one(id)),
    person.post_call(Server.designing.get(id)),
    person.post_call(Server.results.get(id)),
    person.post_call(Server.results.has_checks(id)),
    person.post_call(Server.results.answers(id)),
  ]
  replies.all(reply => reply.status() == 404)
}

// ## Offering

test "an owner offers a study from its menu, sees that on each tab, and takes it back" {
  play(() => {
    (ida, _) = (researcher("ida"), researcher("col"))
    id = opened_sample(ida)
    (tab, since) = (ida.open_tab("/studies/{id}"), checkpoint())
    for step in ["More", "Hand over"] { tab.click(step) }
    tab.type("Their email", "cal@example.com")
    tab.click("Offer study")
    expect tab.is_visible("No researcher has that address.")
    tab.type("Their email", "col@example.com")
    tab.click("Offer study")
    expect tab.count(css("dialog")) == 0
    for name in ["Results", "Answers", "Design"] {
      tab.click(name)
      expect tab.texts(css(".offer > *"))
        == ["Offered to col@example.com. It's yours until they accept.", "Take back"]
    }

    tab.click("More")
    expect tab.is_visible("Make a copy") and not tab.is_visible("Hand over")
    tab.press("escape")
    tab.click("Take back")
    expect tab.count(css(".offer")) == 0 and offered_to(ida, id) is none
    wait(1m)
    expect since.outgoing_calls("MAIL col@example.com").is_empty()
  })
}

test "a study is offered only to another researcher or an admin, and to one at a time" {
  play(() => {
    (ida, admin) = (researcher("ida"), signed_in("admin"))
    _ = (joined("ann"), researcher("gone"), researcher("col"))
    admin.send(Server.people.set_disabled("gone@example.com", true))
    id = ida.send(Server.studies.load_sample())
    for email in ["nobody@example.com", "ann@example.com", "gone@example.com", "col", ""] {
      expect refusal_of_offer(ida, id, email) == "No researcher has that address."
    }

    for email in ["ida@example.com", " IDA@example.com"] {
      expect refusal_of_offer(ida, id, email) == "That's your own address."
    }

    expect offered_to(ida, id) is none
    expect refusal_of_offer(ida, id, " Admin@Example.com ") is none
    for email in ["col@example.com", "admin@example.com"] {
      expect refusal_of_offer(ida, id, email)
        == "This study is already offered to admin@example.com. Take that back first."
    }

    expect offered_to(ida, id) == "admin@example.com"
  })
}

test "an owner who is no longer a researcher can still offer her study" {
  play(() => {
    (ida, _) = (researcher("ida"), researcher("col"))
    id = opened_sample(ida)
    signed_in("admin").send(Server.people.set_role("ida@example.com", :participant))
    offer_to("col", ida, id)
    expect offered_to(ida, id) == "col@example.com"
  })
}

test "a screen that's out of date doesn't take back a later offer" {
  play(() => {
    (ida, _) = (researcher("ida"), researcher("col"))
    id = opened_sample(ida)
    taking_back = Server.handing_over.take_back(id, Seen.of("col@example.com"))
    offer_to("col", ida, id)
    ida.send(taking_back)
    expect ida.send(taking_back) fails e and e.message == "That offer no longer stands."
    offer_to("admin", ida, id)
    expect ida.send(taking_back) fails _
    expect offered_to(ida, id) == "admin@example.com"
  })
}

// ## Being offered a study

test "offers are at the top of the Studies screen, with only a title and a name" {
  play(() => {
    (ida, eve, col) = (researcher("ida"), researcher("eve"), researcher("col"))
    tab = col.open_tab("/")
    expect tab.texts(css("h2")) == ["Your research", "Take part"]
    (older, newer) = (opened_sample(ida), eve.send(Server.studies.create("Effects")))
    offer_to("col", eve, newer)
    offer_to("col", ida, older)
    offer_to("eve", ida, ida.send(Server.studies.create("For Eve")))
    expect becomes_true(15s, () => tab.count(css(".offer")) == 2)
    expect tab.texts(css("h2")) == ["Offered to you", "Your research", "Take part"]
    expect tab.texts(css(".offer :is(h3, p)")) == ["Effects", "From eve", sample.title, "From ida"]
    expect is_refused_the_tabs(col, older) and is_refused_the_tabs(col, newer)
    expect has_no_offer(ida) and has_no_offer(signed_in("admin"))
  })
}

test "declining removes the offer for both, and it can be made again" {
  play(() => {
    (ida, col) = (researcher("ida"), researcher("col"))
    id = opened_sample(ida)
    offer_to("col", ida, id)
    (hers, theirs) = (ida.open_tab("/studies/{id}"), col.open_tab("/"))
    expect hers.is_visible("Take back")
    theirs.click("Decline")
    expect not theirs.is_visible("Offered to you")
    expect becomes_true(15s, () => not hers.is_visible("Take back"))
    offer_to("col", ida, id)
    expect only_offer(col).value.study_id == id
  })
}

test "an offer waits for someone who is only invited, or is disabled for a while" {
  play(() => {
    (ida, admin) = (researcher("ida"), signed_in("admin"))
    admin.send(Server.people.invite("col", "col@example.com", :researcher))
    id = opened_sample(ida)
    offer_to("col", ida, id)
    _ = researcher("col")
    for is_disabled in [true, false] {
      admin.send(Server.people.set_disabled("col@example.com", is_disabled))
      expect offered_to(ida, id) == "col@example.com"
    }

    expect only_offer(signed_in("col")).value.study_id == id
  })
}

test "an offer doesn't pass to a later account with the same address" {
  play(() => {
    (ida, admin) = (researcher("ida"), signed_in("admin"))
    admin.send(Server.people.invite("col", "col@example.com", :researcher))
    id = opened_sample(ida)
    offer_to("col", ida, id)
    admin.send(Server.people.withdraw("col@example.com"))
    col = researcher("col")
    expect has_no_offer(col)
    ida.send(Server.handing_over.take_back(id, Seen.of("col@example.com")))
    offer_to("col", ida, id)
    expect only_offer(col).value.study_id == id
  })
}
