import test_tabs { css }
import server/scenarios { TestClient }
import ./account { joined }
import ./designing { cell_at, entered_study, TheoryText }
import ./main { play }
import ./people { invited }

pub fn researcher(name: Str) -> TestClient { invited(name, :researcher).0 }

test "a researcher's studies are listed newest first, and only for her" with scenarios, test_tabs {
  play(() => {
    _ = researcher("rival").send(Server.studies.create("Effects"))
    ida = researcher("ida")
    _ = ida.send(Server.studies.create("Numbers"))
    tab = ida.open_tab("/")
    tab.type("Title of a new study", "Records")
    tab.click("Create study")
    tab.visit("/")
    expect tab.texts(css(".own-studies h3")) == ["Records", "Numbers"]
  })
}

test "a participant isn't offered a new study, and is refused one" with scenarios, test_tabs {
  play(() => {
    ann = joined("ann")
    expect not ann.open_tab("/").is_visible("Create study")
    expect ann.send(Server.studies.create("Mine")) fails e
      and e.message == "Only a researcher can create a study."
  })
}

test "a study opens only once it's ready, and has to stay so" with scenarios, test_tabs {
  set_time_limit(3m)
  play(() => {
    ida = researcher("ida")
    id = entered_study(ida, ["A", "A", "."])
    tab = ida.open_tab("/studies/{id}")
    tab.click("Open to participants")
    expect tab.has_text(css("body"), "This study can't open yet. It needs 1 more verdict.")

    tab.click("e0 is rejected by t2")
    expect tab.is_visible("No example separates t0 and t1, so anyone who fits them ends at none.")
    tab.click("Open to participants")
    expect tab.texts(css(".study-status")) == ["Open"]

    ida.send(Server.designing.set_verdict(cell_at(ida, id, 0, 0), :rejected))
    expect ida.send(Server.designing.set_verdict(cell_at(ida, id, 1, 0), :rejected)) fails e
      and e.message.ends_with("Close it first.")
    adding = Server.designing.add_theory(id, TheoryText { name: "New" })
    expect ida.send(adding) fails e and e.message.ends_with("Close it first.")
    tab.click("Close study")
    ida.send(adding)
  })
}
