import test_tabs { css }
import server/scenarios { TestClient }
import ./account { joined }
import ./main { play }
import ./people { invited }

pub fn researcher(name: Str) -> TestClient { invited(name, :researcher).0 }

test "a researcher's studies are listed newest first, and only for her" with scenarios, test_tabs {
  play(() => {
    _ = researcher("rival").send(Server.studies.create("Effects"))
    ida = researcher("ida")
    _ = ida.send(Server.studies.create("Numbers"))
    tab = ida.open_tab("/")
    tab.type("Title of a new study", "Records")
    tab.click("Create study")
    tab.visit("/")
    expect tab.texts(css(".own-studies h3")) == ["Records", "Numbers"]
  })
}

test "a participant isn't offered a new study, and is refused one" with scenarios, test_tabs {
  play(() => {
    ann = joined("ann")
    expect not ann.open_tab("/").is_visible("Create study")
    expect ann.send(Server.studies.create("Mine")) fails e
      and e.message == "Only a researcher can create a study."
  })
}
