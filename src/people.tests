import test_tabs { css, open_tab }
import server/scenarios { TestClient, anonymous, checkpoint }
import ./account { joined, mailed_code, signed_in }
import ./main { play }
import ./people
import ./reset
import ./roles { Role }
import ./studies

// Returns someone whom the admin has invited.
pub fn invited(name: Str, role: Role = :participant) -> TestClient {
  (admin, since) = (signed_in("admin"), checkpoint())
  admin.send(Server.people.invite(name, "{name}@example.com", role))
  anonymous().send(Server.reset.set_password(mailed_code(name, since), "a-password"))
  signed_in(name)
}

test "an admin invites a researcher, demotes them, and disables them" with scenarios, test_tabs {
  play(() => {
    (office, since) = (signed_in("admin").open_tab("/account"), checkpoint())
    office.click("People")
    office.type("Their name", "ann")
    office.type("Their email", "ann@example.com")
    office.type("Their role", "researcher")
    office.click("Invite")
    anonymous().send(Server.reset.set_password(mailed_code("ann", since), "a-password"))

    ann = signed_in("ann")
    _ = ann.send(Server.studies.create("Numbers"))
    office.click("Change ann@example.com")
    office.click("Make participant")
    expect ann.send(Server.studies.create("Records")) fails e and e.kind is :forbidden
    expect ann.send(Server.studies.mine()).size == 1
    office.click("Change ann@example.com")
    office.click("Disable")
    expect ann.send(Server.studies.mine()) fails e and e.kind is :signed_out
  })
}

test "a researcher can't list, invite or change anyone" with scenarios {
  play(() => {
    (ann, _) = (invited("ann", :researcher), invited("bo"))
    expect ann.send(Server.people.list()) fails e and e.kind is :forbidden
    inviting = Server.people.invite("cy", "cy@example.com", each(:participant, :researcher))
    expect ann.send(inviting) fails e and e.kind is :forbidden
    for person in signed_in("admin").send(Server.people.list()) {
      expect ann.send(Server.people.set_disabled(person.email, true)) fails e
        and e.kind is :forbidden
    }
  })
}

test "an admin can disable another, even the first, but not themselves" with scenarios {
  play(() => {
    (ann, first) = (invited("ann", :admin), signed_in("admin"))
    ann.send(Server.people.set_disabled("admin@example.com", true))
    expect first.send(Server.people.list()) fails e and e.kind is :signed_out
    expect ann.send(Server.people.set_disabled("ann@example.com", true)) fails e
      and e.kind is :forbidden
  })
}

// People who follow a study's link get their participant numbers in the order that they join.
test "the list of people is in order of address, and not of joining" with scenarios, test_tabs {
  play(() => {
    for name in ["zoe", "bo", "Max"] { _ = joined(name) }
    tab = signed_in("admin").open_tab("/people")
    expect tab.texts(css("tbody td")).chunks(4).map(row => copy row[0])
      == ["Admin", "bo", "Max", "zoe"]
  })
}

test "an invitation can be withdrawn, which frees its address" with scenarios, test_tabs {
  play(() => {
    admin = signed_in("admin")
    admin.send(Server.people.invite("Ann", "Ann@example.com", :researcher))
    tab = admin.open_tab("/people")
    for step in ["Change Ann@example.com", "Withdraw the invitation"] { tab.click(step) }
    expect admin.send(Server.people.list()).map(it => it.name) == ["Admin"]
    expect admin.send(Server.people.withdraw("Ann@example.com")) fails e and e.kind is :not_found
    expect not joined("ann").send(Server.studies.may_create())
  })
}

test "someone who has been disabled can be enabled again" with scenarios, test_tabs {
  play(() => {
    (_, tab) = (joined("Ann"), signed_in("admin").open_tab("/people"))
    for step in ["Change Ann@example.com", "Disable"] { tab.click(step) }
    expect tab.is_visible("Disabled")
    for step in ["Change Ann@example.com", "Enable"] { tab.click(step) }
    expect signed_in("Ann").send(Server.account.my_name()) == "Ann"
  })
}
