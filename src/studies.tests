import tasks
import test_tabs { css }
import server/backend { fake_user }
import server/scenarios { becomes_true }
import ./designing { TheoryText }
import ./handing_over
import ./helpers {
  cell_at, entered_study, joined, opened_study, refusal_of, researcher, rows_of, set_checks,
  signed_in, take_part,
}
import ./main { play }
import ./people
import ./state { Offer, Sitting }
import ./taking_part

test "a researcher's studies are listed newest first, and only for her" with scenarios, test_tabs {
  play(() => {
    _ = researcher("rival").send(Server.studies.create("Effects"))
    ida = researcher("ida")
    _ = ida.send(Server.studies.create("Numbers"))
    tab = ida.open_tab("/")
    tab.type("Title of a new study", "Records")
    tab.click("Create study")
    tab.visit("/")
    expect tab.texts(css(".own-studies h3")) == ["Records", "Numbers"]
  })
}

test "a participant has no form for a new study, and is refused one" with scenarios, test_tabs {
  play(() => {
    ann = joined("ann")
    expect not ann.open_tab("/").is_visible("Create study")
    expect ann.send(Server.studies.create("Mine")) fails e
      and e.message == "Only a researcher can create a study."
  })
}

test "a study opens only once it's ready, and has to stay so" with scenarios, test_tabs {
  set_time_limit(3m)
  play(() => {
    ida = researcher("ida")
    id = entered_study(ida, ["A", "A", "."])
    tab = ida.open_tab("/studies/{id}")
    tab.click("Open to participants")
    expect tab.has_text(css("body"), "This study can't open yet. It needs 1 more verdict.")

    tab.click("e0 is rejected by t2")
    expect tab.is_visible("No example separates t0 and t1, so anyone who fits them ends tied.")
    tab.click("Open to participants")
    expect tab.texts(css(".study-status")) == ["Open"]

    ida.send(Server.designing.set_verdict(cell_at(ida, id, 0, 0), :rejected))
    expect ida.send(Server.designing.set_verdict(cell_at(ida, id, 1, 0), :rejected)) fails e
      and e.message.ends_with("Close it first.")
    adding = Server.designing.add_theory(id, TheoryText { name: "New" })
    expect ida.send(adding) fails e and e.message.ends_with("Close it first.")
    tab.click("Close study")
    ida.send(adding)
  })
}

test "the sample can be retitled, opened, shared and deleted" with scenarios, test_tabs {
  play(() => {
    (ida, ann) = (researcher("ida"), joined("ann"))
    tab = ida.open_tab("/")
    for step in ["Load a sample study", "More", "Edit title and introduction"] { tab.click(step) }
    tab.type("Title", "Pilot")
    tab.type("Introduction", "Be quick.")
    for step in ["Save", "Open to participants", "Copy link"] { tab.click(step) }

    listed = ann.send(Server.taking_part.list())
    expect listed.map(it => it.details) == [Details { title: "Pilot", introduction: "Be quick." }]
    expect tab.copied() is some(link) and link.ends_with("/take/{listed[0].id}")

    for step in ["More", "Delete study", "Cancel"] { tab.click(step) }
    expect ann.send(Server.taking_part.list()).size == 1
    for step in ["More", "Delete study", "Delete"] { tab.click(step) }
    expect tab.address() == "/" and ann.send(Server.taking_part.list()).is_empty()
  })
}

test "a started study can't be edited or deleted, but its copy can" with scenarios, test_tabs {
  play(() => {
    ida = researcher("ida")
    id = opened_study(ida, ["AA", "RA"])
    (tab, seen) = (ida.open_tab("/studies/{id}"), ida.send(Server.studies.one(id)))
    take_part(joined("ann"), id, "")
    expect becomes_true(15s, () => not tab.is_visible("Add theory"))
    expect tab.count(css("section button")) == 0
    expect tab.texts(css(".verdict")) == ["Allowed", "Rejected", "Allowed", "Allowed"]
    expect tab.texts(css(".verdict-table thead th")) == ["Example", "t0", "t1"]
    strokes = tab.attribute(css(".verdict-rejected path"), "d")?.bytes.count(it => it == 'M')
    expect strokes == 2  // It's a cross, and not a tick.
    expect ida.send(Server.studies.delete(Seen.of(seen))) fails e
      and e.message.ends_with("can't be deleted.")
    tab.click("Close study")
    expect tab.texts(css(".study-status")) == ["Closed"]

    for step in ["More", "Make a copy", "e1 is rejected by t0"] { tab.click(step) }
    tab.visit("/")
    expect tab.texts(css(".study-tile > *"))
      == ["Numbers (copy)", "0 participants", "Draft", "Numbers", "1 participant", "Closed"]
    expect ida.send(Server.designing.get(id)).theories[0].verdicts.values() == [:allowed, :allowed]
  })
}

test "a copy's title says that it's a copy, if there's room" with scenarios {
  play(() => {
    ida = researcher("ida")
    for (size, ending) in [(93, " (copy)"), (94, "")] {
      title = "😀".repeat(size)
      copy_id = ida.send(Server.studies.duplicate(ida.send(Server.studies.create(title))))
      expect ida.send(Server.studies.one(copy_id)).details.title == title + ending
    }
  })
}

test "someone who is no longer a researcher can run her study, but not copy it"
    with scenarios, test_tabs {
  play(() => {
    ida = researcher("ida")
    id = ida.send(Server.studies.load_sample())
    signed_in("admin").send(Server.people.set_role("ida@example.com", :participant))
    tab = ida.open_tab("/studies/{id}")
    tab.click("More")
    expect tab.texts(css("[role=menuitem]"))
      == ["Edit title and introduction", "Hand over", "Delete study"]
    tab.press("escape")
    expect refusal_of(ida, Server.studies.duplicate(id)) == "Only a researcher can create a study."

    set_checks(ida, id, 2)
    tab.click("Open to participants")
    take_part(joined("ann"), id, "RRRR")
    tab.click("Results")
    expect rows_of(tab) == ["1|Finished|Strict|2 of 2|4"]
  })
}

// ## What the Studies screen depends on

type Tie = stranger | owner | former_owner | started | offered
data Kind { tie: Tie, is_open: Bool, has_participant: Bool }
type Kinds = List<Kind> where it.size <= 8

// `tie` is how Ann stands to it.
fn add_kind(edit db: State, id: Str, kind: Kind, introduction: state.Introduction) {
  owner_id: Text = if kind.tie is :owner { "ann" } else { "ida" }
  recipient_id: Text = if kind.tie is :offered { "ann" } else { "col" }
  db.studies.insert(id, Study {
    owner_id,
    details: Details { title: "Numbers", introduction },
    is_open: kind.is_open,
    offer: Offer { recipient_id, email: "{recipient_id}@example.com" },
    former_owner_ids: if kind.tie is :former_owner { ["ann"] } else { [] },
  })

  db.designs.insert(id, Private(owner_id, sample.sample_design()))
  if kind.has_participant {
    db.sittings.insert((id, "bo"), Private("bo", Sitting { number: 1 }))
  }

  if kind.tie is :started {
    db.sittings.insert((id, "ann"), Private("ann", Sitting { number: 2 }))
  }
}

// Each kind of study that isn't on her screen is saved often enough to fill the memory twice over.
test "a Studies screen has just that person's studies, and needs no memory for the rest" (
  kinds: Kinds,
) {
  var db = State {}, own = List<Text>(), offers = List<Text>(), to_take = List<Text>()
  for i, kind in kinds {
    is_to_take = kind.tie is :started or (kind.is_open and kind.tie is :stranger | :offered)
    if is_to_take { to_take.insert(0, "{i}") }
    if kind.tie is :owner { own.insert(0, "{i}") }
    if kind.tie is :offered { offers.insert(0, "{i}") }
    if is_to_take or kind.tie is :owner | :offered {
      add_kind(edit db, "{i}", kind, "")
    } else {
      for n in 0..20 { add_kind(edit db, "{i}.{n}", kind, "😀".repeat(4_000)) }
    }
  }

  ann = fake_user("ann")
  screen = tasks.isolated(
    limits: tasks.Limits { memory: 150_000 },
    () => (
      mine(ann, db).map(it => copy it.id),
      handing_over.incoming(ann, db).map(it => copy it.study_id),
      taking_part.list(ann, db).map(it => copy it.id),
    ),
  )

  expect screen == (own, offers, to_take)
}
