// What can be seen of the Design tab's verdicts as it's scrolled. These all run in Chromium.
import test_tabs { BoundingBox, BrowserTab, css }
import server/scenarios { becomes_true }
import ./account { joined }
import ./designing { ExampleText, cell_at }
import ./main { play }
import ./studies { researcher }
import ./taking_part { take_part }

with scenarios, test_tabs

const far = 100_000.0

fn right_of(box: BoundingBox) -> F64 { box.x + box.width }

fn bottom_of(box: BoundingBox) -> F64 { box.y + box.height }

// Scrolls as far down as the table and the page go.
fn scroll_to_end(tab: BrowserTab) {
  tab.scroll_by(css(".verdict-table"), 0.0, far)
  tab.scroll_by(css(".shell > header"), 0.0, far)
}

// The names that are below the top bar, and over their own verdicts in the last row.
fn names_over_last_row(tab: BrowserTab) -> List<Text> {
  (bar, names) = (tab.bounding_box(css(".shell > header")), css("th:not(:first-child) > span"))
  verdicts = tab.bounding_boxes(css("tbody tr:last-child :is(.verdict-picker, .verdict)"))
  var readable = List<Text>(), texts = tab.texts(names)
  for i, name in tab.bounding_boxes(names) {
    is_over = bottom_of(name) <= verdicts[i].y and (name.x - verdicts[i].x).abs() < 2.0
    if is_over and name.y >= bottom_of(bar) { readable.push(texts[i]) }
  }

  readable
}

test "the theories' names are in view at the tenth example, also once the study is frozen" {
  set_time_limit(3m)
  play(() => {
    ida = researcher("ida")
    id = ida.send(Server.studies.load_sample())
    for i in 5..10 {
      text = ExampleText { label: "e{i}", code: "x = {i}\nprint(x)" }
      ida.send(Server.designing.add_example(id, text))
    }

    names = ida.send(Server.designing.get(id)).theories.map(it => Text(it.name))
    tab = ida.open_tab("/studies/{id}")
    tab.resize(1200, 900)
    scroll_to_end(tab)
    expect names_over_last_row(tab) == names
    tab.click("e9 is allowed by Unions")
    unions = copy ida.send(Server.designing.get(id)).theories[2]
    expect unions.verdicts.size == 6 and unions.says(cell_at(ida, id, 2, 9).example_id, :allowed)

    for theory in 0..6 {
      for example in 5..10 {
        ida.send(Server.designing.set_verdict(cell_at(ida, id, theory, example), :allowed))
      }
    }

    ida.send(Server.studies.open(id))
    take_part(joined("ann"), id, "")
    expect becomes_true(15s, () => tab.count(css(".verdict")) == 60)
    scroll_to_end(tab)
    expect names_over_last_row(tab) == names
  })
}
