import calls { Seen }
import test_tabs { css, open_tab }
import server/scenarios { TestClient, anonymous, checkpoint }
import ./account { joined, mailed_code, signed_in }
import ./main { play }
import ./people
import ./reset
import ./roles { Role }
import ./studies { researcher }
import ./taking_part { opened_study, take_part }

// Returns someone whom the admin has invited.
pub fn invited(name: Str, role: Role = :participant) -> TestClient {
  (admin, since) = (signed_in("admin"), checkpoint())
  admin.send(Server.people.invite(name, "{name}@example.com", role))
  anonymous().send(Server.reset.set_password(mailed_code(name, since), "a-password"))
  signed_in(name)
}

test "an admin invites a researcher, demotes them, and disables them" with scenarios, test_tabs {
  play(() => {
    (office, since) = (signed_in("admin").open_tab("/account"), checkpoint())
    office.click("People")
    office.type("Their name", "ann")
    office.type("Their email", "ann@example.com")
    office.type("Their role", "researcher")
    office.click("Invite")
    anonymous().send(Server.reset.set_password(mailed_code("ann", since), "a-password"))

    ann = signed_in("ann")
    _ = ann.send(Server.studies.create("Numbers"))
    office.click("Change ann@example.com")
    office.click("Make participant")
    expect ann.send(Server.studies.create("Records")) fails e and e.kind is :forbidden
    expect ann.send(Server.studies.mine()).size == 1
    office.click("Change ann@example.com")
    office.click("Disable")
    expect ann.send(Server.studies.mine()) fails e and e.kind is :signed_out
  })
}

test "a researcher can't list, invite or change anyone" with scenarios {
  play(() => {
    (ann, _) = (invited("ann", :researcher), invited("bo"))
    expect ann.send(Server.people.list()) fails e and e.kind is :forbidden
    inviting = Server.people.invite("cy", "cy@example.com", each(:participant, :researcher))
    expect ann.send(inviting) fails e and e.kind is :forbidden
    for person in signed_in("admin").send(Server.people.list()) {
      expect ann.send(Server.people.set_disabled(person.email, true)) fails e
        and e.kind is :forbidden
    }
  })
}

test "an admin can disable another, even the first, but not themselves" with scenarios {
  play(() => {
    (ann, first) = (invited("ann", :admin), signed_in("admin"))
    ann.send(Server.people.set_disabled("admin@example.com", true))
    expect first.send(Server.people.list()) fails e and e.kind is :signed_out
    expect ann.send(Server.people.set_disabled("ann@example.com", true)) fails e
      and e.kind is :forbidden
  })
}

// People who follow a study's link get their participant numbers in the order that they join.
test "the list of people is in order of address, and not of joining" with scenarios, test_tabs {
  play(() => {
    for name in ["zoe", "bo", "Max"] { _ = joined(name) }
    tab = signed_in("admin").open_tab("/people")
    expect tab.texts(css("tbody td")).chunks(4).map(row => copy row[0])
      == ["Admin", "bo", "Max", "zoe"]
  })
}

test "an invitation can be withdrawn, which frees its address" with scenarios, test_tabs {
  play(() => {
    admin = signed_in("admin")
    admin.send(Server.people.invite("Ann", "Ann@example.com", :researcher))
    tab = admin.open_tab("/people")
    for step in ["Change Ann@example.com", "Withdraw the invitation"] { tab.click(step) }
    expect admin.send(Server.people.list()).map(it => it.name) == ["Admin"]
    expect admin.send(Server.people.withdraw("Ann@example.com")) fails e and e.kind is :not_found
    expect not joined("ann").send(Server.studies.may_create())
  })
}

test "someone who has been disabled can be enabled again" with scenarios, test_tabs {
  play(() => {
    (_, tab) = (joined("Ann"), signed_in("admin").open_tab("/people"))
    for step in ["Change Ann@example.com", "Disable"] { tab.click(step) }
    expect tab.is_visible("Disabled")
    for step in ["Change Ann@example.com", "Enable"] { tab.click(step) }
    expect signed_in("Ann").send(Server.account.my_name()) == "Ann"
  })
}

// ## What disabling does to studies

fn set_disabled_by_admin(name: Str, is_disabled: Bool) {
  signed_in("admin").send(Server.people.set_disabled("{name}@example.com", is_disabled))
}

fn opened_sample(owner: TestClient) -> Text {
  id = owner.send(Server.studies.load_sample())
  owner.send(Server.studies.open(id))
  id
}

data Fieldwork { sample_id: Text, unstarted_id: Text, participants: List<TestClient> }

// Ida has two open studies. In the sample, p1 has finished at Strict, and p2 and p3 have each
// allowed the first example. Nobody has started the other.
fn fieldwork() -> Fieldwork {
  ida = researcher("ida")
  (sample_id, unstarted_id) = (opened_sample(ida), opened_study(ida, ["A", "R"]))
  participants = ["p1", "p2", "p3"].map(name => joined(name))
  for i, answers in ["RR", "A", "A"] { take_part(participants[i], sample_id, answers) }
  Fieldwork { sample_id, unstarted_id, participants }
}

test "a disabled researcher's studies take no starts or answers" with scenarios, test_tabs {
  play(() => {
    (work, newcomer) = (fieldwork(), joined("newcomer"))
    rivals_id = opened_study(researcher("rival"), ["A", "R"])
    starts = [copy work.sample_id, copy work.unstarted_id].map(id => {
      Server.taking_part.start(id, Seen.of(newcomer.send(Server.taking_part.one(id)).details))
    })

    set_disabled_by_admin("ida", true)
    if each(false, true) {
      scenarios.kill()
      scenarios.start([])
    }

    expect newcomer.send(Server.taking_part.list()).map(it => it.id) == [rivals_id]
    for starting in starts {
      expect newcomer.send(starting) fails e and e.kind is :not_found
    }

    (second, third) = (work.participants[1], work.participants[2])
    expect second.open_tab("/take/{work.sample_id}").is_visible("This study has closed")
    expect second.send(Server.taking_part.answer(work.sample_id, 2, :allowed, "")) fails e
      and e.message == "This study has closed, so your answer wasn't saved."
    tab = third.open_tab("/take/{work.sample_id}")
    for step in ["Withdraw from this study", "Withdraw"] { tab.click(step) }
    expect tab.is_visible("You've withdrawn")

    take_part(newcomer, rivals_id, "A")
  })
}
