import test_tabs { css }
import server/scenarios { TestClient, checkpoint, wait }
import ./account { joined, signed_in }
import ./main { play }
import ./people { invited }
import ./studies { researcher }
import ./taking_part { opened_sample }

with scenarios, test_tabs

pub fn offer_to(name: Str, owner: TestClient, id: Str) {
  owner.send(Server.handing_over.offer(id, "{name}@example.com"))
}

fn refusal_of_offer(owner: TestClient, id: Str, email: Str) -> Text? {
  owner.send(Server.handing_over.offer(id, email)) catch e { return e.message }
  none
}

fn offered_to(owner: TestClient, id: Str) -> Text? { owner.send(Server.studies.one(id)).offered_to }

// ## Offering

test "an owner offers a study from its menu, sees that on each tab, and takes it back" {
  play(() => {
    (ida, _) = (researcher("ida"), researcher("col"))
    id = opened_sample(ida)
    (tab, since) = (ida.open_tab("/studies/{id}"), checkpoint())
    for step in ["More", "Hand over"] { tab.click(step) }
    tab.type("Their email", "cal@example.com")
    tab.click("Offer study")
    expect tab.is_visible("No researcher has that address.")
    tab.type("Their email", "col@example.com")
    tab.click("Offer study")
    expect tab.count(css("dialog")) == 0
    for name in ["Results", "Answers", "Design"] {
      tab.click(name)
      expect tab.texts(css(".offer > *"))
        == ["Offered to col@example.com. It's yours until they accept.", "Take back"]
    }

    tab.click("More")
    expect tab.is_visible("Make a copy") and not tab.is_visible("Hand over")
    tab.press("escape")
    tab.click("Take back")
    expect tab.count(css(".offer")) == 0 and offered_to(ida, id) is none
    wait(1m)
    expect since.outgoing_calls("MAIL col@example.com").is_empty()
  })
}

test "a study is offered only to another researcher or an admin, and to one at a time" {
  play(() => {
    (ida, admin) = (researcher("ida"), signed_in("admin"))
    _ = (joined("ann"), researcher("gone"), researcher("col"))
    admin.send(Server.people.set_disabled("gone@example.com", true))
    id = ida.send(Server.studies.load_sample())
    for email in ["nobody@example.com", "ann@example.com", "gone@example.com", "col", ""] {
      expect refusal_of_offer(ida, id, email) == "No researcher has that address."
    }

    for email in ["ida@example.com", " IDA@example.com"] {
      expect refusal_of_offer(ida, id, email) == "That's your own address."
    }

    expect offered_to(ida, id) is none
    expect refusal_of_offer(ida, id, " Admin@Example.com ") is none
    for email in ["col@example.com", "admin@example.com"] {
      expect refusal_of_offer(ida, id, email)
        == "This study is already offered to admin@example.com. Take that back first."
    }

    expect offered_to(ida, id) == "admin@example.com"
  })
}

test "an owner who is no longer a researcher can still offer her study" {
  play(() => {
    (ida, _) = (researcher("ida"), researcher("col"))
    id = opened_sample(ida)
    signed_in("admin").send(Server.people.set_role("ida@example.com", :participant))
    offer_to("col", ida, id)
    expect offered_to(ida, id) == "col@example.com"
  })
}

test "a screen that's out of date doesn't take back a later offer" {
  play(() => {
    (ida, _) = (researcher("ida"), researcher("col"))
    id = opened_sample(ida)
    taking_back = Server.handing_over.take_back(id, Seen.of("col@example.com"))
    offer_to("col", ida, id)
    ida.send(taking_back)
    expect ida.send(taking_back) fails e and e.message == "That offer no longer stands."
    offer_to("admin", ida, id)
    expect ida.send(taking_back) fails _
    expect offered_to(ida, id) == "admin@example.com"
  })
}
