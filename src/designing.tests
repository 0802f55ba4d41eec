import test_tabs { BrowserTab, css }
import server/backend { fake_user }
import server/saved_state { fake_tx }
import server/scenarios { TestClient, becomes_true }
import ../share/test_designs { design_of }
import ./helpers {
  cell_at, check_count_of, entered_study, joined, opened_sample, refusal_of, renaming, researcher,
  rewriting, set_checks, signed_in, take_part,
}
import ./main { play }
import ./state { Details, Study }
import ./studies
import ./taking_part

test "a removed example takes its verdicts with it, and can't be given more" with scenarios {
  play(() => {
    ida = researcher("ida")
    id = entered_study(ida, ["AR", "RR"])
    (before, cell) = (ida.send(Server.designing.get(id)), cell_at(ida, id, 0, 0))
    ida.send(Server.designing.remove_example(id, Seen.of(before.examples[0])))
    after = ida.send(Server.designing.get(id))
    expect after.examples == [before.examples[1]]
    expect after.theories.all(theory => theory.verdicts.keys() == [before.examples[1].id])
    expect ida.send(Server.designing.set_verdict(cell, :allowed)) fails e
      and e.message == "That example has been removed."
  })
}

test "a name, a label or some code can't be used twice in a study" with scenarios {
  play(() => {
    ida = researcher("ida")
    id = entered_study(ida, ["..", ".."])
    saved = ida.send(Server.designing.get(id))

    same_name = TheoryText { name: " T0" }
    expect ida.send(Server.designing.add_theory(id, same_name)) fails e
      and e.message == "Another theory has that name."
    expect ida.send(renaming(id, saved.theories[1], same_name)) fails e
      and e.message == "Another theory has that name."

    same_label = ExampleText { label: "E0", code: "new" }
    expect ida.send(Server.designing.add_example(id, same_label)) fails e
      and e.message == "Another example has that label."
    same_code = ExampleText { label: "e1", code: "code 0\n" }
    expect ida.send(rewriting(id, saved.examples[1], same_code)) fails e
      and e.message == "Another example has the same code."
    expect ida.send(Server.designing.get(id)) == saved
  })
}

test "an example isn't taken twice because of a space that nobody can see" with scenarios {
  play(() => {
    ida = researcher("ida")
    id = entered_study(ida, [])
    ida.send(Server.designing.add_example(id, ExampleText { label: "a", code: "x = 1\nx + true" }))
    again = ExampleText { label: "b", code: "x = 1 \nx + true" }
    expect ida.send(Server.designing.add_example(id, again)) fails e
      and e.message == "Another example has the same code."
  })
}

test "pasted spaces don't make an example new, and are saved as they were entered" with scenarios {
  play(() => {
    ida = researcher("ida")
    id = entered_study(ida, [])
    accepted: List<Text> = ["x = 1\nprint(x)", "x  = 1\nprint(x)", "X = 1\nprint(x)", "y\u{a0}= 2"]
    for i, code in accepted {
      ida.send(Server.designing.add_example(id, ExampleText { label: "e{i}", code }))
    }

    last = copy ida.send(Server.designing.get(id)).examples[3]
    for line in ["x = 1\u{a0}", "x = 1\u{3000}", "x\u{a0}= 1", "x\u{200b} = 1", "x = 1 \u{2060}"] {
      code = "{line}\nprint(x)"
      adding = Server.designing.add_example(id, ExampleText { label: "New", code })
      expect refusal_of(ida, adding) == "Another example has the same code."
      editing = rewriting(id, last, ExampleText { label: last.label, code })
      expect refusal_of(ida, editing) == "Another example has the same code."
    }

    expect ida.send(Server.designing.get(id)).examples.map(it => Text(it.code)) == accepted
  })
}

// Unicode's space separators, and the characters that take no room.
const spaces: List<Text> = [
  " ", "\u{a0}", "\u{1680}", "\u{2000}", "\u{2001}", "\u{2002}", "\u{2003}", "\u{2004}", "\u{2005}",
  "\u{2006}", "\u{2007}", "\u{2008}", "\u{2009}", "\u{200a}", "\u{202f}", "\u{205f}", "\u{3000}",
]

const unseen: List<Text> = ["\u{200b}", "\u{2060}", "\u{feff}"]

type SpaceKind = Int where 0 <= it < 17
type UnseenKind = Int where 0 <= it < 3
type Gap = Int where 0 <= it <= 2

// What a participant sees of a line of code, and the ways of typing it that they can't tell apart.
data Look { is_indented: Bool, is_capital: Bool, gap: Gap }

data Typing {
  uses_tab: Bool,
  has_spaces_after: Bool,
  has_crlf: Bool,
  has_loose_accent: Bool,
  space: SpaceKind,
  unseen_at: List<(u8, UnseenKind)>,
}

fn typed(looks: [Look], typings: [Typing]) -> Text {
  var code: Text = "if a:\n"
  for i, look in looks {
    (typing, space) = (typings[i], spaces[typings[i].space])
    var parts = List<Text>()
    if look.is_indented {
      parts.push(if typing.uses_tab { "\t" } else { space.repeat(4) })
    }

    parts.push(if look.is_capital { "Caf" } else { "caf" })
    parts.extend(if typing.has_loose_accent { ["e", "\u{301}"] } else { ["\u{e9}"] })
    parts.extend(List.filled(look.gap, space) + ["()"])
    if typing.has_spaces_after { parts.extend([space, "\t"]) }
    parts.extend(if typing.has_crlf { ["\r", "\n"] } else { ["\n"] })
    for (at, kind) in typing.unseen_at { parts.insert(at % (parts.size + 1), unseen[kind]) }
    code.add(parts.join(""))
  }

  code
}

// Saves `code` as the second example of Ida's draft, by adding one or by editing the one that's
// there. Returns what's then saved.
fn saving_second(first: Code, code: Str, is_edit: Bool) -> Text {
  var db = State {}, draft = design_of([if is_edit { ".." } else { "." }])
  draft.examples[0].code = first
  details = Details { title: "Numbers", introduction: "" }
  db.studies.insert("draft", Study { owner_id: "ida", details })
  db.designs.insert("draft", Private("ida", draft))

  (ida, text) = (fake_user("ida"), ExampleText { label: "e1", code })
  if is_edit {
    change = Edit.of(ExampleText { label: "e1", code: "code 1" }, text)
    _ = edit_example(ida, edit db, "draft", "e1", change)
  } else {
    var tx = fake_tx("ida", Moment.epoch())
    add_example(ida, edit db, edit tx, "draft", text)
  }

  get(ida, db, "draft").examples[1].code
}

test "a second example is refused just when it looks like the first" (
  looks: [Look; 2],
  other_looks: [Look; 2],
  typings: [[Typing; 2]; 2],
  is_edit: Bool,
) {
  second_looks = each(looks, other_looks)
  (first, second) = (typed(looks, typings[0]), typed(second_looks, typings[1]))
  if second_looks == looks {
    expect saving_second(first, second, is_edit) fails calls.CallError(e)
      and e.message == "Another example has the same code."
  } else {
    expect saving_second(first, second, is_edit) == second
  }
}

test "a theory isn't edited or removed from a screen that's out of date" with scenarios {
  play(() => {
    ida = researcher("ida")
    id = entered_study(ida, ["A"])
    seen = copy ida.send(Server.designing.get(id)).theories[0]
    _ = ida.send(renaming(id, seen, TheoryText { name: "Strict" }))

    expect ida.send(renaming(id, seen, TheoryText { name: "Loose" })) fails e
      and e.code == "changed_elsewhere"
    expect ida.send(Server.designing.remove_theory(id, Seen.of(seen))) fails e
      and e.code == "changed_elsewhere"
  })
}

test "a full study takes no more theories or examples" with scenarios {
  play(() => {
    ida = researcher("ida")
    id = entered_study(ida, List.filled(20, ".".repeat(100)))
    expect ida.send(Server.designing.add_theory(id, TheoryText { name: "More" })) fails e
      and e.message == "A study can have up to 20 theories."
    expect ida.send(Server.designing.add_example(id, ExampleText {
      label: "More",
      code: "1",
    })) fails e and e.message == "A study can have up to 100 examples."
  })
}

// ## Checking questions

test "a study begins with no checks, and takes a whole number from 0 to 10" with scenarios {
  play(() => {
    ida = researcher("ida")
    id = entered_study(ida, [])
    expect check_count_of(ida, id) == 0 and check_count_of(ida, opened_sample(ida)) == 0
    for (typed, status, saved) in [
      ("11", 400, 0), ("-1", 400, 0), ("1.5", 400, 0), ("10", 200, 10),
    ] {
      body = "\{\"study_id\":\"{id}\",\"change\":\{\"was\":0,\"now\":{typed}}}"
      expect ida.post("/_calls/designing/set_check_count", body).status() == status
      expect check_count_of(ida, id) == saved
    }
  })
}

test "only its owner changes a study's checks, until someone starts, and a copy keeps them"
    with scenarios {
  play(() => {
    (ida, ann) = (researcher("ida"), joined("ann"))
    id = opened_sample(ida)
    set_checks(ida, id, 2)
    for outsider in [signed_in("admin"), researcher("rival")] {
      expect outsider.send(Server.designing.set_check_count(id, Edit.of(2, 3))) fails e
        and e.kind is :not_found
    }

    expect ida.send(Server.designing.set_check_count(id, Edit.of(0, 3))) fails e
      and e.code == "changed_elsewhere"
    set_checks(ida, id, 1)
    take_part(ann, id, "")
    if each(false, true) { ann.send(Server.taking_part.withdraw(id)) }
    expect set_checks(ida, id, 2) fails e and e.message.ends_with("are frozen.")

    copy_id = ida.send(Server.studies.duplicate(id))
    expect check_count_of(ida, copy_id) == 1
    set_checks(ida, copy_id, 4)
    expect check_count_of(ida, copy_id) == 4 and check_count_of(ida, id) == 1
  })
}

// ## Through the page
// Those that open an example's dialog run in Chromium, which is slow.

fn fill_dialog(tab: BrowserTab, button: Str, entries: [(Str, Str)]) {
  tab.click(button)
  for (label, text) in entries { tab.type(label, text) }
  tab.click("Save")
}

test "a researcher enters theories, an example and a verdict" with scenarios, test_tabs {
  set_time_limit(3m)
  play(() => {
    ida = researcher("ida")
    id = entered_study(ida, [])
    tab = ida.open_tab("/studies/{id}")
    fill_dialog(tab, "Add theory", [("Name", "Strict"), ("What it says", "Nothing converts.")])
    fill_dialog(tab, "Add theory", [("Name", "Loose")])
    fill_dialog(tab, "Add example", [("Label", "Sum"), ("Code", "if a <b> c:\n  1 + 2.5")])
    tab.click("Sum is allowed by Loose")

    expect tab.texts(css(".theories h3")) == ["Strict", "Loose"]
    expect tab.attribute(css("[aria-pressed=true]"), "aria-label") == "Sum is allowed by Loose"
    saved = ida.send(Server.designing.get(id))
    expect saved.examples[0].code == "if a <b> c:\n  1 + 2.5"
    expect saved.theories.map(it => it.description) == ["Nothing converts.", ""]
    expect saved.theories[0].verdicts.is_empty()
      and saved.theories[1].verdicts.values() == [:allowed]
  })
}

test "a researcher edits and removes, and a mistake is explained" with scenarios, test_tabs {
  set_time_limit(3m)
  play(() => {
    ida = researcher("ida")
    tab = ida.open_tab("/studies/{entered_study(ida, ["AR", "RR"])}")
    fill_dialog(tab, "Edit t1", [("Name", "t0")])
    expect tab.is_visible("Another theory has that name.")
    tab.type("Name", "Strict")
    tab.click("Save")
    tab.click("Edit e1")
    tab.type("Code", "")
    tab.paste("Code", each(" ", "x").repeat(2_001))
    expect tab.value("Code").size == 2_001
    tab.click("Save")
    expect tab.is_visible("Enter an example of up to 2,000 characters.")
    tab.type("Code", "1 + true")
    tab.click("Save")
    for name in ["t0", "e0"] {
      tab.click("Remove {name}")
      tab.click("Remove")
    }

    expect tab.texts(css(".theories h3")) == ["Strict"]
    expect tab.texts(css(".example-code")) == ["1 + true"]
    expect tab.attribute(css("[aria-pressed=true]"), "aria-label") == "e1 is rejected by Strict"
  })
}

test "renaming a theory keeps what it says, and a removal can be canceled"
    with scenarios, test_tabs {
  set_time_limit(3m)
  play(() => {
    ida = researcher("ida")
    id = ida.send(Server.studies.load_sample())
    var expected = ida.send(Server.designing.get(id))
    tab = ida.open_tab("/studies/{id}")
    for step in ["Remove Unions", "Cancel", "Remove Mixed list", "Cancel"] { tab.click(step) }
    fill_dialog(tab, "Edit Strict", [("Name", "Stern")])
    expected.theories[0].name = "Stern"
    expect ida.send(Server.designing.get(id)) == expected
  })
}

fn type_checks(tab: BrowserTab, typed: Str) {
  tab.click("Change checking questions")
  tab.type(css("dialog input"), typed)
  tab.click("Save")
}

test "the Design tab sets the checks, and says how many questions people get"
    with scenarios, test_tabs {
  set_time_limit(3m)
  play(() => {
    ida = researcher("ida")
    id = opened_sample(ida)
    tab = ida.open_tab("/studies/{id}")
    expect tab.texts(css(".checks > p"))
      == ["0 checking questions. People are asked 2 to 3 questions in all."]
    for (count, range) in [(3, "5"), (10, "5"), (2, "4 to 5")] {
      type_checks(tab, "{count}")
      expect tab.texts(css(".checks > p"))
        == ["{count} checking questions. People are asked {range} questions in all."]
    }

    take_part(joined("ann"), id, "")
    expect becomes_true(15s, () => not tab.is_visible("Change checking questions"))
    expect tab.texts(css(".checks > p"))
      == ["2 checking questions. People are asked 4 to 5 questions in all."]
  })
}

test "a bad number of checks is explained, and only a ready study has a range"
    with scenarios, test_tabs {
  set_time_limit(3m)
  play(() => {
    ida = researcher("ida")
    id = entered_study(ida, ["A", "."])
    tab = ida.open_tab("/studies/{id}")
    type_checks(tab, "1")
    expect tab.texts(css(".checks > p")) == ["1 checking question."]
    for typed in ["11", "-1", "1.5"] {
      type_checks(tab, typed)
      expect tab.has_text(css("dialog"), "Enter a whole number") and check_count_of(ida, id) == 1
      tab.click("Cancel")
    }

    tab.click("e0 is rejected by t1")
    expect tab.texts(css(".checks > p"))
      == ["1 checking question. People are asked 1 question in all."]
  })
}

test "the last of a hundred examples can be given a verdict" with scenarios, test_tabs {
  play(() => {
    ida = researcher("ida")
    id = entered_study(ida, [".".repeat(100)])
    tab = ida.open_tab("/studies/{id}")
    while not tab.is_visible("e99 is rejected by t0") { tab.click("Next page") }
    tab.click("e99 is rejected by t0")
    saved = ida.send(Server.designing.get(id))
    expect saved.theories[0].verdicts.get(saved.examples[99].id) == :rejected
  })
}

// In the code field Tab indents, unless Escape has just been pressed.
test "an example can be entered with only a keyboard" with scenarios, test_tabs {
  set_time_limit(3m)
  play(() => {
    ida = researcher("ida")
    id = entered_study(ida, [])
    tab = ida.open_tab("/studies/{id}")
    tab.press_in("Add example", "enter")
    for key in ["a", "tab", "tab", "x", "escape", "tab", "tab", "enter"] { tab.press(key) }
    expect ida.send(Server.designing.get(id)).examples.map(it => "{it.label}:{it.code}")
      == ["a:  x"]
  })
}

// Every field in a researcher's dialogs, with the clicks that open its dialog.
table DialogField | label: Str     | clicks: [Str] {
  name            | "Name"         | ["Edit t0"]
  description     | "What it says" | ["Edit t0"]
  example_label   | "Label"        | ["Edit e0"]
  code            | "Code"         | ["Edit e0"]
  title           | "Title"        | ["More", "Edit title and introduction"]
  introduction    | "Introduction" | ["More", "Edit title and introduction"]
}

// Opens this field's dialog in a new study, and types in it. Returns the study's id.
fn DialogField.type_in(self, owner: TestClient, tab: BrowserTab) -> Text {
  id = entered_study(owner, ["A"])
  tab.visit("/studies/{id}")
  for target in @clicks { tab.click(target) }
  tab.type(@label, "typed")
  id
}

fn has_saved_typing(owner: TestClient, id: Str) -> Bool {
  owner.post_call(Server.designing.get(id)).contains("typed")
    or owner.post_call(Server.studies.one(id)).contains("typed")
}

test "the keyboard leads from every field of every dialog to Save" with scenarios, test_tabs {
  set_time_limit(5m)
  play(() => {
    ida = researcher("ida")
    tab = ida.open_tab("/")
    for field in DialogField.all {
      id = field.type_in(ida, tab)
      for _ in 0..5 {
        focused = tab.name_of(css(":focus"))
        if focused == "Save" { break }
        tab.press("tab")
        if tab.name_of(css(":focus")) == focused { tab.press("escape") }
        expect tab.is_visible("Save")
      }

      tab.press("enter")
      expect has_saved_typing(ida, id)
    }
  })
}

fn click_beside_dialog(tab: BrowserTab) {
  tab.point_at(css("dialog.editor"), -20, 20)
  tab.pointer_down()
  tab.pointer_up()
}

test "a click beside its dialog doesn't throw a new example away" with scenarios, test_tabs {
  set_time_limit(3m)
  play(() => {
    ida = researcher("ida")
    tab = ida.open_tab("/studies/{entered_study(ida, [])}")
    tab.click("Add example")
    tab.type("Code", "1 + true")
    click_beside_dialog(tab)
    tab.click("Keep editing")
    expect tab.value("Code") == "1 + true"
  })
}

test "typing in a dialog is only lost if the researcher agrees" with scenarios, test_tabs {
  set_time_limit(5m)
  is_by_key = each(false, true)
  play(() => {
    ida = researcher("ida")
    tab = ida.open_tab("/")
    for field in DialogField.all {
      id = field.type_in(ida, tab)
      for (choice, is_kept) in [("Keep editing", true), ("Discard", false)] {
        if is_by_key { tab.press_in("Save", "escape") } else { click_beside_dialog(tab) }
        tab.click(choice)
        expect tab.is_visible("Save") == is_kept
        if is_kept { expect tab.value(field.label) == "typed" }
      }

      expect not has_saved_typing(ida, id)

      // With nothing to lose, it just closes.
      for target in field.clicks { tab.click(target) }
      if is_by_key { tab.press_in("Save", "escape") } else { click_beside_dialog(tab) }
      expect tab.count(css("dialog")) == 0
    }
  })
}
