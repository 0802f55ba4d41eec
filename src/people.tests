import calls { Edit, Seen }
import tasks
import test_tabs { css, open_tab }
import server/scenarios { TestClient, anonymous, checkpoint, wait }
import ./account
import ./designing { TheoryText }
import ./helpers {
  invited, joined, mailed_code, opened_sample, opened_study, researcher, rows_of, signed_in,
  take_part,
}
import ./main { play }
import ./people
import ./reset
import ./results
import ./sample
import ./studies
import ./taking_part

test "an admin invites a researcher, demotes them, and disables them" with scenarios, test_tabs {
  play(() => {
    (office, since) = (signed_in("admin").open_tab("/account"), checkpoint())
    office.click("People")
    office.type("Their name", "ann")
    office.type("Their email", "ann@example.com")
    office.type("Their role", "researcher")
    office.click("Invite")
    anonymous().send(Server.reset.set_password(mailed_code("ann", since), "a-password"))

    ann = signed_in("ann")
    _ = ann.send(Server.studies.create("Numbers"))
    office.click("Change ann@example.com")
    office.click("Make participant")
    expect ann.send(Server.studies.create("Records")) fails e and e.kind is :forbidden
    expect ann.send(Server.studies.mine()).size == 1
    office.click("Change ann@example.com")
    office.click("Disable")
    expect ann.send(Server.studies.mine()) fails e and e.kind is :signed_out
  })
}

// With joining off, every scene's people are invited, so this has to work for all of their names.
test "someone whose address has capitals can be invited" with scenarios {
  play(() => {
    expect invited("Max").send(Server.account.my_name()) == "Max"
  })
}

test "a researcher can't list, invite or change anyone" with scenarios {
  play(() => {
    (ann, _) = (invited("ann", :researcher), invited("bo"))
    expect ann.send(Server.people.list()) fails e and e.kind is :forbidden
    inviting = Server.people.invite("cy", "cy@example.com", each(:participant, :researcher))
    expect ann.send(inviting) fails e and e.kind is :forbidden
    for person in signed_in("admin").send(Server.people.list()) {
      expect ann.send(Server.people.set_disabled(person.email, true)) fails e
        and e.kind is :forbidden
    }
  })
}

test "an admin can disable another, even the first, but not themselves" with scenarios {
  play(() => {
    (ann, first) = (invited("ann", :admin), signed_in("admin"))
    ann.send(Server.people.set_disabled("admin@example.com", true))
    expect first.send(Server.people.list()) fails e and e.kind is :signed_out
    expect ann.send(Server.people.set_disabled("ann@example.com", true)) fails e
      and e.kind is :forbidden
  })
}

// People who follow a study's link get their participant numbers in the order that they join.
test "the list of people is in order of address, and not of joining" with scenarios, test_tabs {
  play(() => {
    for name in ["zoe", "bo", "Max"] { _ = joined(name) }
    tab = signed_in("admin").open_tab("/people")
    expect tab.texts(css("tbody td")).chunks(4).map(row => copy row[0])
      == ["Admin", "bo", "Max", "zoe"]
  })
}

test "an invitation can be withdrawn, which frees its address" with scenarios, test_tabs {
  play(() => {
    admin = signed_in("admin")
    admin.send(Server.people.invite("Ann", "Ann@example.com", :researcher))
    tab = admin.open_tab("/people")
    for step in ["Change Ann@example.com", "Withdraw the invitation"] { tab.click(step) }
    expect admin.send(Server.people.list()).map(it => it.name) == ["Admin"]
    expect admin.send(Server.people.withdraw("Ann@example.com")) fails e and e.kind is :not_found
    expect not joined("ann").send(Server.studies.may_create())
  })
}

test "someone who has been disabled can be enabled again" with scenarios, test_tabs {
  play(() => {
    (_, tab) = (joined("Ann"), signed_in("admin").open_tab("/people"))
    for step in ["Change Ann@example.com", "Disable"] { tab.click(step) }
    expect tab.is_visible("Disabled")
    for step in ["Change Ann@example.com", "Enable"] { tab.click(step) }
    expect signed_in("Ann").send(Server.account.my_name()) == "Ann"
  })
}

// ## What disabling does to studies

fn set_disabled_by_admin(name: Str, is_disabled: Bool) {
  signed_in("admin").send(Server.people.set_disabled("{name}@example.com", is_disabled))
}

data OpenStudies { sample_id: Text, unstarted_id: Text, participants: List<TestClient> }

// Ida has two open studies. In the sample, p1 has finished at Strict, and p2 and p3 have each
// allowed the first example. Nobody has started the other.
fn open_studies() -> OpenStudies {
  ida = researcher("ida")
  (sample_id, unstarted_id) = (opened_sample(ida), opened_study(ida, ["A", "R"]))
  participants = ["p1", "p2", "p3"].map(name => joined(name))
  for i, answers in ["RR", "A", "A"] { take_part(participants[i], sample_id, answers) }
  OpenStudies { sample_id, unstarted_id, participants }
}

test "a disabled researcher's studies take no starts or answers" with scenarios, test_tabs {
  play(() => {
    (work, newcomer) = (open_studies(), joined("newcomer"))
    rivals_id = opened_study(researcher("rival"), ["A", "R"])
    starts = [copy work.sample_id, copy work.unstarted_id].map(id => {
      Server.taking_part.start(id, Seen.of(newcomer.send(Server.taking_part.one(id)).details))
    })

    set_disabled_by_admin("ida", true)
    if each(false, true) {
      scenarios.kill()
      scenarios.start([])
    }

    expect newcomer.send(Server.taking_part.list()).map(it => it.id) == [rivals_id]
    for starting in starts {
      expect newcomer.send(starting) fails e and e.kind is :not_found
    }

    (second, third) = (work.participants[1], work.participants[2])
    expect second.open_tab("/take/{work.sample_id}").is_visible("This study has closed")
    expect second.send(Server.taking_part.answer(work.sample_id, 2, :allowed, "")) fails e
      and e.message == "This study has closed, so your answer wasn't saved."
    tab = third.open_tab("/take/{work.sample_id}")
    for step in ["Withdraw from this study", "Withdraw"] { tab.click(step) }
    expect tab.is_visible("You've withdrawn")

    take_part(newcomer, rivals_id, "A")
  })
}

test "enabling a researcher reopens nothing, and she can go on from where she was"
    with scenarios, test_tabs {
  play(() => {
    (work, office) = (open_studies(), signed_in("admin").open_tab("/people"))
    expect office.has_text(css("main"), "Disabling someone closes their open studies.")
    for step in ["Change ida@example.com", "Disable"] { office.click(step) }
    work.participants[2].send(Server.taking_part.withdraw(work.sample_id))
    for step in ["Change ida@example.com", "Enable"] { office.click(step) }

    (ida, newcomer) = (signed_in("ida"), joined("newcomer"))
    tab = ida.open_tab("/")
    expect tab.texts(css(".study-tile > *"))
      == ["Numbers", "0 participants", "Draft", sample.title, "3 participants", "Closed"]
    for study in ida.send(Server.studies.mine()) {
      expect newcomer.send(Server.taking_part.start(study.id, Seen.of(study.details))) fails e
        and e.kind is :not_found
    }

    tab.visit("/studies/{work.sample_id}/results")
    expect rows_of(tab) == ["1|Finished|Strict|2", "2|In progress||1", "3|Withdrawn||0"]
    tab.click("Open to participants")
    expect work.participants[1].open_tab("/take/{work.sample_id}").is_visible("Question 2")
  })
}

test "disabling a participant changes nothing in the study" with scenarios {
  play(() => {
    (id, ida) = (open_studies().sample_id, signed_in("ida"))
    (found, given) = (ida.send(Server.results.get(id)), ida.send(Server.results.answers(id)))
    expect found.theories[0] == results.Tally { name: "Strict", people: 1 }
    for is_disabled in [true, false] {
      set_disabled_by_admin("p1", is_disabled)
      expect ida.send(Server.studies.one(id)).status is :open
      expect ida.send(Server.results.get(id)) == found
      expect ida.send(Server.results.answers(id)) == given
    }

    signed_in("p1").send(Server.taking_part.withdraw(id))
    expect ida.send(Server.results.get(id)).theories[0]
      == results.Tally { name: "Strict", people: 0 }
  })
}

test "an admin can't use or read someone's study, even once she's disabled" with scenarios {
  play(() => {
    (ida, admin) = (researcher("ida"), signed_in("admin"))
    id = opened_sample(ida)
    var study = ida.send(Server.studies.one(id))
    if each(false, true) {
      set_disabled_by_admin("ida", true)
      study.status = :draft
    }

    retitling = Edit.of(study.details, studies.Details { ..study.details, title: "Mine" })
    replies = [
      admin.post_call(Server.studies.open(id)),
      admin.post_call(Server.studies.close(id)),
      admin.post_call(Server.studies.edit_details(id, retitling)),
      admin.post_call(Server.designing.add_theory(id, TheoryText { name: "Mine" })),
      admin.post_call(Server.studies.duplicate(id)),
      admin.post_call(Server.studies.delete(Seen.of(study))),
      admin.post_call(Server.studies.one(id)),
      admin.post_call(Server.designing.get(id)),
      admin.post_call(Server.results.get(id)),
      admin.post_call(Server.results.answers(id)),
    ]
    for reply in replies { expect reply.status() == 404 }
    expect admin.send(Server.studies.mine()).is_empty()
  })
}

test "a study stays open if its owner is demoted, and closes if she's then disabled"
    with scenarios {
  play(() => {
    (id, ann) = (opened_sample(invited("ida", each(:researcher, :admin))), joined("ann"))
    signed_in("admin").send(Server.people.set_role("ida@example.com", :participant))
    expect ann.send(Server.taking_part.list()).map(it => it.id) == [id]
    set_disabled_by_admin("ida", true)
    expect ann.send(Server.taking_part.list()).is_empty()
  })
}

test "a study that's opened just as its owner is disabled doesn't stay open" with scenarios {
  play(() => {
    (ida, admin, ann) = (researcher("ida"), signed_in("admin"), joined("ann"))
    opening = Server.studies.open(ida.send(Server.studies.load_sample()))
    disabling = Server.people.set_disabled("ida@example.com", true)
    (late, delay) = (each(0, 1), each(0ms, 1ms, 5ms))
    simulate(only: [], () => {
      _ = tasks.map_index(2, i => {
        if i == late { wait(delay) }
        if i == 0 { _ = ida.post_call(opening) } else { admin.send(disabling) }
      })
    })

    expect ann.send(Server.taking_part.list()).is_empty()
    set_disabled_by_admin("ida", false)
    expect signed_in("ida").send(Server.studies.mine()).map(it => it.status) == [:draft]
  })
}

test "someone can be disabled twice, or before they've accepted an invitation" with scenarios {
  play(() => {
    admin = signed_in("admin")
    admin.send(Server.people.invite("Ann", "ann@example.com", :researcher))
    for _ in 0..2 { set_disabled_by_admin("ann", true) }
    expect admin.send(Server.people.list()).map(it => it.is_disabled) == [false, true]
  })
}
