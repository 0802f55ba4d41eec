// What can be seen of the Design tab's verdicts as it's scrolled. These all run in Chromium.
import test_tabs { BoundingBox, BrowserTab, css }
import server/scenarios { TestClient, becomes_true }
import ./designing { Cell, ExampleText, TheoryText }
import ./helpers { cell_at, joined, researcher, take_part }
import ./main { play }
import ./studies

with scenarios, test_tabs

const far = 100_000.0

fn right_of(box: BoundingBox) -> F64 { box.x + box.width }

fn bottom_of(box: BoundingBox) -> F64 { box.y + box.height }

// Scrolls as far down as the table and the page go.
fn scroll_to_end(tab: BrowserTab) {
  tab.scroll_by(css(".verdict-table"), 0.0, far)
  tab.scroll_by(css(".shell > header"), 0.0, far)
}

// The names that are below the top bar, and over their own verdicts in the last row.
fn names_over_last_row(tab: BrowserTab) -> List<Text> {
  (bar, names) = (tab.bounding_box(css(".shell > header")), css("th:not(:first-child) > span"))
  verdicts = tab.bounding_boxes(css("tbody tr:last-child :is(.verdict-picker, .verdict)"))
  var readable = List<Text>(), texts = tab.texts(names)
  for i, name in tab.bounding_boxes(names) {
    is_over = bottom_of(name) <= verdicts[i].y and verdicts[i].x <= name.x < right_of(verdicts[i])
    if is_over and name.y >= bottom_of(bar) { readable.push(texts[i]) }
  }

  readable
}

test "the theories' names are in view at the tenth example, also once the study is frozen" {
  set_time_limit(3m)
  play(() => {
    ida = researcher("ida")
    id = ida.send(Server.studies.load_sample())
    for i in 5..10 {
      text = ExampleText { label: "e{i}", code: "x = {i}\nprint(x)" }
      ida.send(Server.designing.add_example(id, text))
    }

    names = ida.send(Server.designing.get(id)).theories.map(it => Text(it.name))
    tab = ida.open_tab("/studies/{id}")
    tab.resize(1200, 900)
    scroll_to_end(tab)
    expect names_over_last_row(tab) == names
    tab.click("e9 is allowed by Unions")
    unions = copy ida.send(Server.designing.get(id)).theories[2]
    expect unions.verdicts.size == 6 and unions.says(cell_at(ida, id, 2, 9).example_id, :allowed)

    for theory in 0..6 {
      for example in 5..10 {
        ida.send(Server.designing.set_verdict(cell_at(ida, id, theory, example), :allowed))
      }
    }

    ida.send(Server.studies.open(id))
    take_part(joined("ann"), id, "")
    expect becomes_true(15s, () => tab.count(css(".verdict")) == 60)
    scroll_to_end(tab)
    expect names_over_last_row(tab) == names
  })
}

// ## At any size, and wherever it's scrolled to

// Enters a study whose names, labels and code run from the shortest to the longest.
fn varied_study(owner: TestClient, theories: Size, examples: Size) -> Text {
  id = owner.send(Server.studies.create("Varied"))
  endings: List<Text> = ["", " Numbers widen", " a few words".repeat(4), "W".repeat(58)]
  for i in 0..theories {
    owner.send(Server.designing.add_theory(id, TheoryText { name: "{i}{endings[i % 4]}" }))
  }

  for i in 0..examples {
    code = "x = {i}\n".repeat(if i % 7 == 5 { 60 } else { 2 })
    owner.send(Server.designing.add_example(id, ExampleText { label: "{i}{endings[i % 4]}", code }))
  }

  id
}

fn freeze(owner: TestClient, id: Str) {
  saved = owner.send(Server.designing.get(id))
  for i, theory in saved.theories {
    for example in saved.examples {
      cell = Cell { study_id: id, theory_id: theory.id, example_id: example.id }
      owner.send(Server.designing.set_verdict(cell, if i == 0 { :allowed } else { :rejected }))
    }
  }

  owner.send(Server.studies.open(id))
  take_part(joined("ann"), id, "")
}

// Expects each verdict that's in view to have its theory's name above it and its example's label
// beside it, both in view too. Returns the row and the column of each.
fn labeled_verdicts(tab: BrowserTab, window_height: Int) -> List<(Int, Int)> {
  (bar, frame) = (tab.bounding_box(css(".shell > header")), tab.bounding_box(css(".verdict-table")))
  corner = tab.bounding_box(css("th:first-child"))
  names = tab.bounding_boxes(css("th:not(:first-child) > span"))
  labels = tab.bounding_boxes(css(".example-cell strong"))
  (top, bottom) =
    (max(bottom_of(bar), bottom_of(corner)), min(F64(window_height), bottom_of(frame)))
  (left, right) = (right_of(corner), right_of(frame))

  var found = List<(Int, Int)>()
  for i, verdict in tab.bounding_boxes(css(".verdict-picker, .verdict")) {
    if verdict.y < top or bottom_of(verdict) > bottom { continue }
    if verdict.x < left or right_of(verdict) > right { continue }
    (row, column) = (i / names.size, i % names.size)
    (name, label) = (names[column], labels[row])
    expect name.y >= max(bottom_of(bar), frame.y) and bottom_of(name) <= verdict.y
    expect left <= name.x < right_of(verdict) and right_of(name) > verdict.x
    expect label.x >= frame.x and label.y < bottom_of(verdict) and bottom_of(label) > verdict.y
    found.push((row, column))
  }

  found
}

test "a verdict is never in view without its theory's name and its example's label" {
  set_time_limit(10m)
  (theories, examples, is_frozen) = each((20, 100, false), (6, 4, false), (12, 11, true))
  play(() => {
    ida = researcher("ida")
    id = varied_study(ida, theories, examples)
    if is_frozen { freeze(ida, id) }
    tab = ida.open_tab("/studies/{id}")
    for (width, height) in [(1200, 900), (800, 600), (769, 450)] {
      tab.resize(width, height)
      scroll_to_end(tab)
      tab.scroll_by(css(".verdict-table"), far, 0.0)

      // In a short window, only the bottom of the last row may fit below the names.
      var nudges = 0
      while not labeled_verdicts(tab, height).has((min(examples, 25) - 1, theories - 1)) {
        expect height < 600 and nudges < 5
        tab.scroll_by(css(".verdict-table"), 0.0, -25.0)
        nudges += 1
      }

      // The table scrolls back towards its first verdict, and the page goes up and down.
      for step in 0..4 {
        tab.scroll_by(css(".verdict-table"), -170.0, -230.0)
        tab.scroll_by(css(".shell > header"), 0.0, if step % 2 == 0 { -90.0 } else { far })
        _ = labeled_verdicts(tab, height)
      }
    }
  })
}

test "on a phone, each verdict has its theory's name beside it" {
  set_time_limit(3m)
  play(() => {
    ida = researcher("ida")
    id = varied_study(ida, 20, 100)
    tab = ida.open_tab("/studies/{id}")
    tab.resize(390, 800)
    cells = tab.bounding_boxes(css("tbody tr:last-child td:not(:first-child)"))
    verdicts = tab.bounding_boxes(css("tbody tr:last-child .verdict-picker"))

    // A card draws each cell's `data-label` at its start.
    for i, theory in ida.send(Server.designing.get(id)).theories {
      cell = css("tbody tr:last-child td:nth-child({i + 2})")
      expect tab.attribute(cell, "data-label") == theory.name
      expect verdicts[i].x > cells[i].x + 80.0 and right_of(verdicts[i]) <= 390.0
    }
  })
}
