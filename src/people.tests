import test_tabs { css, open_tab }
import server/scenarios { TestClient, anonymous, checkpoint }
import ./account { joined, mailed_code, signed_in }
import ./main { play }
import ./people
import ./reset
import ./roles { Role }
import ./studies

// Returns someone whom the admin has invited, and their account's id.
pub fn invited(name: Str, role: Role = :participant) -> (TestClient, Text) {
  (admin, since) = (signed_in("admin"), checkpoint())
  admin.send(Server.people.invite(name, "{name}@example.com", role))
  anonymous().send(Server.reset.set_password(mailed_code(name, since), "a-password"))
  (signed_in(name), id_of(admin, name))
}

fn id_of(staff: TestClient, name: Str) -> Text {
  everyone = staff.send(Server.people.list())
  copy (everyone.first_where(it => it.email == "{name}@example.com") else panic("not listed")).id
}

test "an admin invites a researcher, demotes them, and disables them" with scenarios, test_tabs {
  play(() => {
    (office, since) = (signed_in("admin").open_tab("/account"), checkpoint())
    office.click("People")
    office.type("Their name", "ann")
    office.type("Their email", "ann@example.com")
    office.type("Their role", "researcher")
    office.click("Invite")
    anonymous().send(Server.reset.set_password(mailed_code("ann", since), "a-password"))

    ann = signed_in("ann")
    _ = ann.send(Server.studies.create("Numbers"))
    office.click("Change ann@example.com")
    office.click("Make participant")
    expect ann.send(Server.studies.create("Records")) fails e and e.kind is :forbidden
    expect ann.send(Server.studies.mine()).size == 1
    office.click("Change ann@example.com")
    office.click("Disable")
    expect ann.send(Server.studies.mine()) fails e and e.kind is :signed_out
  })
}

test "a researcher can't list, invite or change anyone" with scenarios {
  play(() => {
    ((ann, _), _) = (invited("ann", :researcher), invited("bo"))
    expect ann.send(Server.people.list()) fails e and e.kind is :forbidden
    inviting = Server.people.invite("cy", "cy@example.com", each(:participant, :researcher))
    expect ann.send(inviting) fails e and e.kind is :forbidden
    for person in signed_in("admin").send(Server.people.list()) {
      expect ann.send(Server.people.set_disabled(person.id, true)) fails e and e.kind is :forbidden
    }
  })
}

test "an admin can disable another, even the first, but not themselves" with scenarios {
  play(() => {
    ((ann, ann_id), first) = (invited("ann", :admin), signed_in("admin"))
    ann.send(Server.people.set_disabled(id_of(ann, "admin"), true))
    expect first.send(Server.people.list()) fails e and e.kind is :signed_out
    expect ann.send(Server.people.set_disabled(ann_id, true)) fails e and e.kind is :forbidden
  })
}

// People who follow a study's link get their participant numbers in the order that they join.
test "the list of people is in order of address, and not of joining" with scenarios, test_tabs {
  play(() => {
    for name in ["zoe", "bo", "Max"] { _ = joined(name) }
    tab = signed_in("admin").open_tab("/people")
    expect tab.texts(css("tbody td")).chunks(4).map(row => copy row[0])
      == ["Admin", "bo", "Max", "zoe"]
  })
}
