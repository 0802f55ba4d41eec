import calls { Edit, Seen }
import server/access_test { Customer }
import server/scenarios { Reply, TestClient, anonymous }
import server/two_worlds
import ../share/design { Name }
import ./designing { ExampleText, TheoryText }
import ./handing_over
import ./helpers {
  cell_at, entered_study, invited, joined, offer_to, only_offer, opened_study, renaming, researcher,
  rewriting, set_checks, signed_in, take_part,
}
import ./main { play }
import ./people
import ./results
import ./studies
import ./taking_part

// This fails if a user can see or change what's another's, or use what's only for admins. It finds
// each export by itself. What the app is meant to share is listed here.
test "each route keeps users apart" with scenarios {
  set_time_limit(5m)
  access_test.run(play, set_up_users, [
    :shared("/_calls/account/join"),
    :shared("/_calls/reset/*"),
    // An open study is for everyone. The tests below check what these routes keep hidden.
    :shared("/_calls/taking_part/*"),
  ])
}

// The test above lets a `:shared` route send anything. This one plays a scene twice, changing only
// a secret, and fails if any route then sends an outsider something different.
test "only an admin can tell what someone's email address is" with scenarios {
  set_time_limit(5m)
  two_worlds.run(play, worlds => {
    (admin, bo) = (signed_in("admin"), invited("bo", :researcher))
    _ = worlds.secretly_either(
      owner: admin,
      outsiders: [bo, anonymous()],
      () => admin.post_call(Server.people.invite("Ann", "ann@example.com", :participant)),
      () => admin.post_call(Server.people.invite("Ann", "amy@example.com", :participant)),
    )
  })
}

// Ann rules t0 out with her first answer, so its verdict on e1 has no say in what she's asked.
test "nobody but its owner can tell what a theory's verdict is" with scenarios {
  set_time_limit(5m)
  two_worlds.run(play, worlds => {
    (ida, ann) = (researcher("ida"), joined("ann"))
    id = entered_study(ida, ["A.", "RA", "RR"])
    cell = cell_at(ida, id, 0, 1)
    _ = worlds.secretly_either(
      owner: ida,
      outsiders: [copy ann, signed_in("admin"), anonymous()],
      () => ida.post_call(Server.designing.set_verdict(cell, :allowed)),
      () => ida.post_call(Server.designing.set_verdict(cell, :rejected)),
    )
    ida.send(Server.studies.open(id))
    take_part(ann, id, "R")
  })
}

// t2 still fits Ann, and Bo ends with it or without it.
test "nobody can tell a surviving theory's verdict on the example that they're asked"
    with scenarios {
  set_time_limit(5m)
  two_worlds.run(play, worlds => {
    (ida, ann, bo) = (researcher("ida"), joined("ann"), joined("bo"))
    id = entered_study(ida, ["A", "R", "."])
    cell = cell_at(ida, id, 2, 0)
    _ = worlds.secretly_either(
      owner: ida,
      outsiders: [copy ann, copy bo],
      () => ida.post_call(Server.designing.set_verdict(cell, :allowed)),
      () => ida.post_call(Server.designing.set_verdict(cell, :rejected)),
    )
    ida.send(Server.studies.open(id))
    take_part(ann, id, "")
    take_part(bo, id, "A")
  })
}

test "nobody can tell which theory they ended at" with scenarios {
  set_time_limit(5m)
  two_worlds.run(play, worlds => {
    (ida, ann) = (researcher("ida"), joined("ann"))
    id = entered_study(ida, ["R", "R"])
    cells = [cell_at(ida, id, 0, 0), cell_at(ida, id, 1, 0)]
    _ = worlds.secretly_either(
      owner: ida,
      outsiders: [copy ann],
      () => ida.post_call(Server.designing.set_verdict(cells[0], :allowed)),
      () => ida.post_call(Server.designing.set_verdict(cells[1], :allowed)),
    )
    ida.send(Server.studies.open(id))
    take_part(ann, id, "A")
  })
}

// Ann and Bo are checked against t0, which allows e1 in just one world. She has answered that check
// and has another to come, and he has finished.
test "nobody can tell whether they agreed with a check" with scenarios {
  set_time_limit(5m)
  two_worlds.run(play, worlds => {
    (ida, ann, bo) = (researcher("ida"), joined("ann"), joined("bo"))
    id = entered_study(ida, ["ARR", "RRR"])
    set_checks(ida, id, 2)
    cells = [cell_at(ida, id, 0, 1), cell_at(ida, id, 1, 1)]
    _ = worlds.secretly_either(
      owner: ida,
      outsiders: [copy ann, copy bo],
      () => ida.post_call(Server.designing.set_verdict(cells[0], :allowed)),
      () => ida.post_call(Server.designing.set_verdict(cells[1], :allowed)),
    )
    ida.send(Server.studies.open(id))
    take_part(ann, id, "AA")
    take_part(bo, id, "AAR")
  })
}

// Ann has answered one check, and has one to come whether the study asks for two or for more.
test "nobody but its owner can tell a study's number of checks" with scenarios {
  set_time_limit(5m)
  two_worlds.run(play, worlds => {
    (ida, ann) = (researcher("ida"), joined("ann"))
    id = opened_study(ida, ["AAA", "RAA"])
    _ = worlds.secretly_either(
      owner: ida,
      outsiders: [copy ann, signed_in("admin"), anonymous()],
      () => ida.post_call(Server.designing.set_check_count(id, Edit.of(0, 2))),
      () => ida.post_call(Server.designing.set_check_count(id, Edit.of(0, 7))),
    )
    take_part(ann, id, "AA")
  })
}

// Ann is being asked e0, and Bo has ended at t0.
test "nobody can tell a theory's name or description, or an example's label" with scenarios {
  set_time_limit(5m)
  two_worlds.run(play, worlds => {
    (ida, ann, bo) = (researcher("ida"), joined("ann"), joined("bo"))
    id = opened_study(ida, ["A", "R"])
    _ = worlds.secretly_either(
      owner: ida,
      outsiders: [copy ann, copy bo, signed_in("admin"), anonymous()],
      () => reword(ida, id, "Anything goes"),
      () => reword(ida, id, "Zero tolerance for mistakes"),
    )
    take_part(ann, id, "")
    take_part(bo, id, "A")
  })
}

fn reword(owner: TestClient, id: Str, words: Name) -> Reply {
  saved = owner.send(Server.designing.get(id))
  _ = owner.send(renaming(id, saved.theories[0], TheoryText { name: words, description: words }))
  owner.post_call(rewriting(id, saved.examples[0], ExampleText { label: words, code: "code 0" }))
}

// The owner is an admin, who also has everyone's name and id. The saved rows are in the order of
// those ids, so Ann and Bo take each other's places on either side of Cy.
test "a study's owner can't tell who a participant is" with scenarios {
  set_time_limit(5m)
  two_worlds.run(play, worlds => {
    (admin, ann, cy, bo) = (signed_in("admin"), joined("ann"), researcher("cy"), joined("bo"))
    id = opened_study(admin, ["AA", "AR", "RR"])
    take_part(cy, id, "R")
    withdraw_an_invitation(admin)
    _ = worlds.secretly_either(
      owner: ann,
      outsiders: [copy admin, copy cy],
      () => take_part_in_turn(ann, bo, id),
      () => take_part_in_turn(bo, ann, id),
    )
  })
}

// The test can't find arguments for this route by itself.
fn withdraw_an_invitation(admin: TestClient) {
  admin.send(Server.people.invite("Flo", "flo@example.com", :participant))
  admin.send(Server.people.withdraw("flo@example.com"))
}

fn take_part_in_turn(finisher: TestClient, leaver: TestClient, id: Str) -> Reply {
  take_part(finisher, id, "AR", reason: "It looks fine")
  take_part(leaver, id, "A")
  leaver.post_call(Server.taking_part.withdraw(id))
}

// People who follow a study's link join just before they start, so their numbers are in that order.
// The test needs someone who can tell, so Cy notes the order in a draft's title.
test "a study's owner can't tell which newcomer is which participant" with scenarios {
  set_time_limit(5m)

  // The test would send these with a newcomer's mailed code or password, which no owner has.
  as_newcomer: [Str] = ["POST /_calls/account/join", "POST /_calls/account/sign_in"]
  two_worlds.run(play, except: as_newcomer, worlds => {
    (admin, cy) = (signed_in("admin"), researcher("cy"))
    id = opened_study(admin, ["A", "R"])
    withdraw_an_invitation(admin)
    _ = worlds.secretly_either(
      owner: cy,
      outsiders: [copy admin],
      () => follow_link_in_turn("di", "ed", id, cy),
      () => follow_link_in_turn("ed", "di", id, cy),
    )
  })
}

fn follow_link_in_turn(first: Str, second: Str, id: Str, witness: TestClient) -> Reply {
  take_part(joined(first), id, "A")
  take_part(joined(second), id, "R")
  witness.post_call(Server.studies.create(first))
}

// Either Col or Di has started, and whichever has is refused the study if they try to accept it.
test "offering a study doesn't tell its owner who has taken part" with scenarios {
  set_time_limit(5m)
  two_worlds.run(play, worlds => {
    (ida, col, di) = (researcher("ida"), researcher("col"), researcher("di"))
    id = opened_study(ida, ["A", "R"])
    starting = Server.taking_part.start(id, Seen.of(ida.send(Server.studies.one(id)).details))
    _ = worlds.secretly_either(
      owner: col,
      outsiders: [copy ida],
      () => col.post_call(starting),
      () => di.post_call(starting),
    )
    offer_to("col", ida, id)
  })
}

test "nobody but a study's owner can tell what someone answered" with scenarios {
  set_time_limit(5m)
  two_worlds.run(play, worlds => {
    (ida, ann, bo) = (researcher("ida"), joined("ann"), joined("bo"))
    id = opened_study(ida, ["A", "R"])
    take_part(ann, id, "")
    take_part(bo, id, "A")
    _ = worlds.secretly_either(
      owner: ida,
      outsiders: [bo, signed_in("admin"), anonymous()],
      () => ann.post_call(Server.taking_part.answer(id, 1, :allowed, "Fine")),
      () => ann.post_call(Server.taking_part.answer(id, 1, :rejected, "Awful")),
    )
  })
}

test "a participant, a rival and an admin are refused what's for a study's owner" with scenarios {
  play(() => {
    (ida, ann) = (researcher("ida"), joined("ann"))
    id = opened_study(ida, ["A", "R"])
    take_part(ann, id, "A")
    for outsider in [ann, researcher("rival"), signed_in("admin")] {
      expect outsider.send(Server.designing.get(id)) fails e and e.kind is :not_found
      expect outsider.send(Server.results.get(id)) fails e and e.kind is :not_found
      expect outsider.send(Server.results.has_checks(id)) fails e and e.kind is :not_found
      expect outsider.send(Server.results.answers(id)) fails e and e.kind is :not_found
      expect outsider.send(Server.studies.duplicate(id)) fails e and e.kind is :not_found
      expect outsider.send(Server.studies.close(id)) fails e and e.kind is :not_found
    }
  })
}

// This is called for each of two researchers, on one server.
fn set_up_users(name: Str) -> Customer {
  (user, signed_out, admin) = (researcher(name), joined("old-{name}"), signed_in("admin"))
  expect signed_out.post("/_calls/sign_out", "").status() == 204
  leaver = invited("left-{name}", :admin)
  run_a_study(user, name)
  edit_a_draft(user, name)
  colleague = researcher("colleague-{name}")
  make_offers(user, colleague, name)
  _ = leaver.send(Server.studies.create("Left behind"))
  Customer {
    people: [user, colleague],
    staff: [copy admin],
    staff_only: ["/_calls/people/*"],
    refused: [(signed_out, "/_calls/account/my_name")],
    leavers: [
      (leaver, admin.new_call(Server.people.set_disabled("left-{name}@example.com", true))),
    ],
  }
}

// Makes the calls whose ids have to agree, which the first test can't work out by itself.
fn edit_a_draft(owner: TestClient, name: Str) {
  id = entered_study(owner, ["ARA", "RRA"], title: name)
  saved = owner.send(Server.designing.get(id))
  _ = owner.send(renaming(id, saved.theories[0], TheoryText { name }))
  _ = owner.send(rewriting(id, saved.examples[0], ExampleText { label: "e0", code: name }))
  set_checks(owner, id, 2)
  owner.send(Server.designing.remove_example(id, Seen.of(saved.examples[2])))
  theory = copy owner.send(Server.designing.get(id)).theories[1]
  owner.send(Server.designing.remove_theory(id, Seen.of(theory)))
}

// The offers go to a colleague of her own, since the other researcher could rightly accept one.
fn make_offers(owner: TestClient, colleague: TestClient, name: Str) {
  id = owner.send(Server.studies.create(name))
  offer_to("colleague-{name}", owner, id)
  owner.send(Server.handing_over.take_back(id, Seen.of("colleague-{name}@example.com")))
  offer_to("colleague-{name}", owner, id)
  colleague.send(Server.handing_over.decline(only_offer(colleague)))
  offer_to("colleague-{name}", owner, id)
  colleague.send(Server.handing_over.accept(only_offer(colleague)))
  offer_to("colleague-{name}", owner, owner.send(Server.studies.create(name)))
}

// Gives the owner an answer to keep to herself. The study is closed, or the other researcher could
// rightly take part in it, and so change its counts.
fn run_a_study(owner: TestClient, name: Str) {
  id = opened_study(owner, ["A", "R"], title: name)
  take_part(joined("guest-{name}"), id, "A", reason: "{name} asked me")
  owner.send(Server.studies.close(id))
}
