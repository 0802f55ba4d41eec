import test_tabs { BrowserTab, css, role }
import server/scenarios { TestClient, becomes_true }
import ../share/design { CheckCount, Name, Verdict }
import ../share/questioning { Answer, Reason }
import ../share/test_designs { answers_of, design_of, every_view, with_checks }
import ./designing { TheoryText }
import ./helpers {
  bars_of, joined, opened_sample, opened_study, renaming, researcher, rows_of, set_checks,
  study_of_long_words, take_part,
}
import ./main { play }
import ./sample
import ./taking_part

test "two ties are counted apart, even if their names read the same when joined" {
  var frozen = design_of(["A", "A", "R", "R"])
  names: List<Name> = ["Strict or loose", "Unions", "Strict", "loose or Unions"]
  for i, name in names { frozen.theories[i].name = name }
  sittings = [Verdict.rejected, :allowed, :allowed].map(verdict => Sitting {
    number: 1,
    answers: [Answer { example_id: "e0", verdict }],
  })

  expect summarize(frozen, sittings).ties == [
    Tie { names: ["Strict or loose", "Unions"], people: 2 },
    Tie { names: ["Strict", "loose or Unions"], people: 1 },
  ]
}

// With no checks, no participant can give these answers, since e1 isn't asked once one theory is
// left.
test "only someone who contradicts every theory is at None" {
  sittings = [Verdict.rejected, :allowed].map(verdict => Sitting {
    number: 1,
    answers: [Answer { example_id: "e0", verdict: :allowed }, Answer { example_id: "e1", verdict }],
  })

  found = summarize(design_of(["AA", "RR"]), sittings)
  expect found.at_none == 1 and found.ties == [] and found.theories.map(it => it.people) == [1, 0]
  expect found.participants.map(it => it.ended_at) == ["None", "t0"]
}

// The sample's counts if someone takes it for each of the 32 ways of judging its examples.
fn counts_of_every_view(check_count: CheckCount) -> Text {
  frozen = Design { ..sample.sample_design(), check_count }
  sittings = every_view().map(views => Sitting { number: 1, answers: answers_of(frozen, views) })
  found = summarize(frozen, sittings)
  expect found.theories.map(it => it.name)
    == if check_count < 3 {
      ["Strict", "Unions", "Numbers widen", "Flow typing", "Whatever runs", "Convert anything"]
    } else {
      frozen.theories.map(it => it.name)
    }

  "{found.theories.map(it => "{it.people}").join(" ")}, None {found.at_none}"
}

test counts_of_every_view {
  0 => "8 8 4 4 4 4, None 0"
  1 => "4 4 2 2 2 2, None 16"
  3 => "1 1 1 1 1 1, None 26"
}

// e0 is asked first. Allowing it leads to e1, which decides between t0 and t1. Rejecting it leads
// to e2, which decides between t2 and the twins t3 and t4.
fn study_with_answers(owner: TestClient) -> Text {
  id = opened_study(owner, ["AAA", "ARA", "RRA", "RRR", "RRR"])
  take_part(joined("first"), id, "AR", reason: "=It looks fine")
  for i, answers in ["RR", "AR", "AA", "R", "AR", "RR"] { take_part(joined("p{i}"), id, answers) }
  leaver = joined("leaver")
  take_part(leaver, id, "RA", reason: "Forget this")
  leaver.send(Server.taking_part.withdraw(id))
  id
}

test "each person who has finished is counted at one theory or as tied" with scenarios, test_tabs {
  play(() => {
    ida = researcher("ida")
    id = study_with_answers(ida)
    take_part(joined("elsewhere"), opened_study(ida, ["A", "R"]), "A")
    tab = ida.open_tab("/studies/{id}")
    tab.click("Results")

    expect tab.texts(css(".stats dt")) == ["Started", "Finished", "In progress", "Withdrawn"]
    expect tab.texts(css(".stats dd")) == ["8", "6", "1", "1"]
    expect tab.texts(css(".bar-name")) == ["t1", "t0", "t2", "t3", "t4", "Tied", "None"]
    expect tab.texts(css(".bars strong")) == ["3", "1", "0", "0", "0", "2", "0"]
    expect tab.texts(css(".bars .muted")) == ["50%", "17%", "0%", "0%", "0%", "33%", "0%"]
    expect tab.attribute(css(".tied .bar-fill"), "style") is some(style) and style.contains("33%")
    expect tab.texts(css(".ties li")) == ["t3 or t4: 2 people"]
    expect rows_of(tab) == [
      "1|Finished|t1|2",
      "2|Finished|Tied (t3 or t4)|2",
      "3|Finished|t1|2",
      "4|Finished|t0|2",
      "5|In progress||1",
      "6|Finished|t1|2",
      "7|Finished|Tied (t3 or t4)|2",
      "8|Withdrawn||0",
    ]
  })
}

// Each figure differs from those that it could be mistaken for.
test "several ties add up to one bar, and each stage has its own count" with scenarios, test_tabs {
  play(() => {
    ida = researcher("ida")
    id = opened_study(ida, ["AA", "AA", "AR", "RR", "RR"])
    for i, answers in ["R", "AA", "AA", "AA", "AR", "A", ""] {
      take_part(joined("p{i}"), id, answers)
    }

    tab = ida.open_tab("/studies/{id}/results")
    expect tab.texts(css(".stats dd")) == ["7", "5", "2", "0"]
    expect tab.texts(css(".bar-name")) == ["t2", "t0", "t1", "t3", "t4", "Tied", "None"]
    expect tab.texts(css(".bars strong")) == ["1", "0", "0", "0", "0", "4", "0"]
    expect tab.texts(css(".ties li")) == ["t0 or t1: 3 people", "t3 or t4: 1 person"]
  })
}

fn study_with_twins(owner: TestClient, rows: [Text]) -> Text {
  named_study(owner, rows, ["Loose", "Middle", "Strict", "Nominal"])
}

fn named_study(owner: TestClient, rows: [Text], names: List<Name>) -> Text {
  id = opened_study(owner, rows)
  for i, theory in owner.send(Server.designing.get(id)).theories {
    _ = owner.send(renaming(id, theory, TheoryText { name: names[i] }))
  }

  id
}

test "people whom two theories fit are tied, and aren't at None" with scenarios, test_tabs {
  play(() => {
    ida = researcher("ida")
    id = study_with_twins(ida, ["AA", "AR", "RR", "RR"])
    tab = ida.open_tab("/studies/{id}")
    expect tab.texts(css(".alert.warning"))
      == ["No example separates Strict and Nominal, so anyone who fits them ends tied."]

    for i, answers in ["R", "AR", "AA", "R"] { take_part(joined("p{i}"), id, answers) }
    tab.click("Results")
    expect bars_of(tab)
      == ["Loose 1 25%", "Middle 1 25%", "Strict 0 0%", "Nominal 0 0%", "Tied 2 50%", "None 0 0%"]
    expect tab.texts(css(".ties li")) == ["Strict or Nominal: 2 people"]
    expect rows_of(tab) == [
      "1|Finished|Tied (Strict or Nominal)|1",
      "2|Finished|Middle|2",
      "3|Finished|Loose|2",
      "4|Finished|Tied (Strict or Nominal)|1",
    ]
  })
}

test "with nobody tied there's no Tied bar, and None is shown and explained"
    with scenarios, test_tabs {
  play(() => {
    ida = researcher("ida")
    id = opened_sample(ida)
    take_part(joined("ann"), id, "RR")
    tab = ida.open_tab("/studies/{id}/results")
    bars = bars_of(tab)
    expect bars.size == 7 and bars[0] == "Strict 1 100%" and bars[6] == "None 0 0%"
    expect not tab.has_text(css("main"), "Tied") and tab.count(css(".held-up")) == 0
    expect tab.has_text(css(".footnote"), "None means that no theory matches every answer.")
    expect tab.has_text(css(".footnote"), "It's 0 because")
    expect tab.has_text(css(".footnote"), "set Checking questions on its Design tab")
    expect tab.has_text(css(".footnote"), "not that the person would agree with its other verdicts")
  })
}

test "the results follow people as they answer" with scenarios, test_tabs {
  play(() => {
    ida = researcher("ida")
    id = opened_study(ida, ["A", "R"])
    tab = ida.open_tab("/studies/{id}/results")
    expect tab.has_text(css(".empty"), "Nobody has started yet.")
    take_part(joined("ann"), id, "")
    expect becomes_true(15s, () => tab.texts(css(".bars .muted")) == ["0%", "0%", "0%"])
    take_part(joined("bo"), id, "R")
    expect becomes_true(15s, () => tab.texts(css(".bars .muted")) == ["100%", "0%", "0%"])
  })
}

test "the owner reads each answer and its reason, unless it's withdrawn" with scenarios, test_tabs {
  play(() => {
    ida = researcher("ida")
    tab = ida.open_tab("/studies/{study_with_answers(ida)}/answers")
    rows = rows_of(tab, table: "Answers given")
    expect rows.size == 13 and not tab.has_text(css("body"), "Forget this")
    expect rows[0] == "1|e0|Allowed|=It looks fine" and rows[3] == "2|e2|Rejected|"

    // Sorting loses no row, though one person has several.
    tab.click(css("th button", text: "Example"))
    sorted = rows_of(tab, table: "Answers given")
    expect sorted == rows.sorted_by(row => copy row.split('|').list()[1])
  })
}

// ## With checks

fn groups_of(tab: BrowserTab) -> List<Text> {
  tab.texts(css(".held-up .stack > :is(h3, p)")).chunks(2).map(group => group.join(": "))
}

// The first agrees with Strict, the second disagrees with it once, and the third disagrees with
// Unions twice. Returns the study's id, and the second.
fn checked_sample(owner: TestClient) -> (Text, TestClient) {
  (id, bo) = (opened_sample(owner, checks: 2), joined("bo"))
  take_part(joined("ann"), id, "RRRR")
  take_part(bo, id, "RR")
  bo.send(Server.taking_part.answer(id, 3, :allowed, "A list can hold anything"))

  midway = owner.send(Server.results.get(id))
  expect midway.at_none == 0 and midway.held_up.map(it => it.checked) == [1]
  expect midway.participants[1]
    == Participant { number: 2, standing: :in_progress, ended_at: "", checks: "", answer_count: 3 }

  bo.send(Server.taking_part.answer(id, 4, :rejected, ""))
  take_part(joined("cy"), id, "RAAR")
  (id, bo)
}

test "someone who disagrees with a check ends at None, once they've had them all"
    with scenarios, test_tabs {
  play(() => {
    ida = researcher("ida")
    (id, bo) = checked_sample(ida)
    tab = ida.open_tab("/studies/{id}/results")
    expect rows_of(tab) == [
      "1|Finished|Strict|2 of 2|4",
      "2|Finished|None (checked against Strict)|1 of 2|4",
      "3|Finished|None (checked against Unions)|0 of 2|4",
    ]
    expect bars_of(tab).filter(it => not it.ends_with(" 0 0%")) == ["Strict 1 33%", "None 2 67%"]
    expect tab.texts(css(".footnote p"))[0]
      == "None means that no theory matches every answer. One disagreement with a check is enough for None."

    bo.send(Server.taking_part.withdraw(id))
    expect becomes_true(15s, () => rows_of(tab)[1] == "2|Withdrawn|||0")
    expect bars_of(tab).filter(it => not it.ends_with(" 0 0%")) == ["Strict 1 50%", "None 1 50%"]
  })
}

test "the owner sees how each theory held up, on each example" with scenarios, test_tabs {
  play(() => {
    ida = researcher("ida")
    (id, bo) = checked_sample(ida)
    tab = ida.open_tab("/studies/{id}/results")
    unions = "Unions: 1 checked, 0 agreed with every check"
    expect groups_of(tab) == ["Strict: 2 checked, 1 agreed with every check", unions]
    expect rows_of(tab, table: "Checks of Strict")
      == ["Mixed list|Rejected|1", "Mistake that never runs|Rejected|0"]
    expect rows_of(tab, table: "Checks of Unions")
      == ["Mistake that never runs|Rejected|1", "Mixed list|Allowed|1"]

    bo.send(Server.taking_part.withdraw(id))
    expect becomes_true(15s, () => {
      groups_of(tab) == ["Strict: 1 checked, 1 agreed with every check", unions]
    })
  })
}

test "the Answers tab marks each check, and can be filtered to either mark"
    with scenarios, test_tabs {
  play(() => {
    ida = researcher("ida")
    tab = ida.open_tab("/studies/{checked_sample(ida).0}/answers")
    expect rows_of(tab, table: "Answers given")[4..8] == [
      "2|Integer plus decimal|Rejected||",
      "2|Reassigned variable|Rejected||",
      "2|Mixed list|Allowed|Disagrees|A list can hold anything",
      "2|Mistake that never runs|Rejected|Agrees|",
    ]

    mark = each("Agrees", "Disagrees")
    tab.click("Filter by Check")
    tab.click(mark)
    expect rows_of(tab, table: "Answers given")
      == if mark == "Agrees" {
        [
          "1|Mixed list|Rejected|Agrees|",
          "1|Mistake that never runs|Rejected|Agrees|",
          "2|Mistake that never runs|Rejected|Agrees|",
        ]
      } else {
        [
          "2|Mixed list|Allowed|Disagrees|A list can hold anything",
          "3|Mistake that never runs|Allowed|Disagrees|",
          "3|Mixed list|Rejected|Disagrees|",
        ]
      }
  })
}

test "the most checked come first, and equals go by their first theory, whoever finished first" {
  frozen = with_checks(["ARA", "RRA", "AAA", "RAA", "ARA"], 1)
  sittings = ["AAA", "RRR", "RAA", "ARA", "RAR"].map(views => Sitting {
    number: 1,
    answers: answers_of(frozen, views),
  })

  expect summarize(frozen, sittings).held_up
      .map(it => "{it.names.join("+")} {it.checked} {it.agreed}")
    == ["t3 2 1", "t0+t4 1 1", "t1 1 0", "t2 1 1"]
}

test "a tie is checked as one, on as many examples as are left" with scenarios, test_tabs {
  play(() => {
    ida = researcher("ida")
    id = study_with_twins(ida, ["AAA", "ARA", "RRA", "RRA"])
    set_checks(ida, id, 10)
    for i, answers in ["RRA", "RRR", "AAA"] { take_part(joined("p{i}"), id, answers) }
    tab = ida.open_tab("/studies/{id}/results")
    expect rows_of(tab) == [
      "1|Finished|Tied (Strict or Nominal)|2 of 2|3",
      "2|Finished|None (checked against Strict or Nominal)|1 of 2|3",
      "3|Finished|Loose|1 of 1|3",
    ]
    expect bars_of(tab)
      == ["Loose 1 33%", "Middle 0 0%", "Strict 0 0%", "Nominal 0 0%", "Tied 1 33%", "None 1 33%"]
    expect tab.texts(css(".ties li")) == ["Strict or Nominal: 1 person"]
    expect groups_of(tab) == [
      "Strict or Nominal: 2 checked, 1 agreed with every check",
      "Loose: 1 checked, 1 agreed with every check",
    ]
    expect rows_of(tab, table: "Checks of Strict or Nominal") == ["e1|Rejected|0", "e2|Allowed|1"]
  })
}

test "someone with no example left finishes unchecked" with scenarios, test_tabs {
  play(() => {
    ida = researcher("ida")
    id = study_with_twins(ida, ["AA", "AR", "RR", "RR"])
    set_checks(ida, id, 10)
    take_part(joined("ann"), id, "AA")
    tab = ida.open_tab("/studies/{id}/results")
    expect rows_of(tab) == ["1|Finished|Loose|0 of 0|2"]
    expect tab.texts(css(".held-up .empty")) == ["Nobody has been checked yet."]
  })
}

// ## Names that could be misread

fn endings_of(tab: BrowserTab) -> List<Text> {
  tab.texts(css("table[aria-label=Participants] td:nth-child(3)"))
}

test "a theory named None can be told from None" with scenarios, test_tabs {
  play(() => {
    ida = researcher("ida")
    id = named_study(ida, ["AA", "RA"], ["None", "Nominal"])
    set_checks(ida, id, 1)
    for i, answers in ["AA", "AR", "RA"] { take_part(joined("p{i}"), id, answers) }
    tab = ida.open_tab("/studies/{id}/results")
    expect bars_of(tab) == [`"None" 1 33%`, "Nominal 1 33%", "None 1 33%"]
    expect endings_of(tab) == [`"None"`, `None (checked against "None")`, "Nominal"]
    expect groups_of(tab)[0] == `"None": 2 checked, 1 agreed with every check`
    expect rows_of(tab, table: `Checks of "None"`) == ["e1|Allowed|1"]

    tab.click("Design")
    expect tab.texts(css(".theories h3")) == ["None", "Nominal"]
    expect tab.texts(css(".verdict-table th")) == ["Example", "None", "Nominal"]
  })
}

test "two ties read differently, though their names have an or in them" with scenarios, test_tabs {
  play(() => {
    ida = researcher("ida")
    id = named_study(ida, ["AA", "AA", "RA", "RA"], ["a or b", "c", "a", "b or c"])
    set_checks(ida, id, 1)
    for i, answers in ["AA", "RA", "AR"] { take_part(joined("p{i}"), id, answers) }
    tab = ida.open_tab("/studies/{id}/results")
    expect endings_of(tab)
      == [`Tied ("a or b" or c)`, `Tied (a or "b or c")`, `None (checked against "a or b" or c)`]
    expect bars_of(tab)[4..] == ["Tied 2 67%", "None 1 33%"]
    expect tab.texts(css(".ties li")) == [`"a or b" or c: 1 person`, `a or "b or c": 1 person`]

    tab.click("Filter by Ended at")
    tab.click(role(:checkbox, `Tied ("a or b" or c)`))
    expect rows_of(tab) == [`1|Finished|Tied ("a or b" or c)|1 of 1|2`]
  })
}

test "a tie of three is quoted on the Results tab, and not on the Design tab"
    with scenarios, test_tabs {
  play(() => {
    ida = researcher("ida")
    id = named_study(ida, ["A", "A", "A", "R"], ["Loose", "Tied up", "Wide", "Strict"])
    tab = ida.open_tab("/studies/{id}")
    expect tab.texts(css(".alert.warning"))
      == ["No example separates Loose and Tied up and Wide, so anyone who fits them ends tied."]

    for i in 0..8 {
      take_part(joined("p{i}"), id, if i < 7 { "A" } else { "R" })
    }

    tab.click("Results")
    expect endings_of(tab) == List.filled(7, Text(`Tied (Loose or "Tied up" or Wide)`)) + ["Strict"]
    expect bars_of(tab)
      == ["Strict 1 13%", "Loose 0 0%", `"Tied up" 0 0%`, "Wide 0 0%", "Tied 7 88%", "None 0 0%"]
    expect tab.texts(css(".ties li")) == [`Loose or "Tied up" or Wide: 7 people`]
  })
}

// What a reader makes of some text, with each name in angle brackets. Outside quotes, they take
// None, Tied and "or" for the tab's own words, in any case.
fn reading_of(text: Str) -> Text {
  var parts = List<Text>()
  for i, piece in text.split('"').list() {
    if i % 2 == 1 {
      parts.push("<{piece}>")
      continue
    }

    for word in piece.replace("(checked against", "").replace("(", "").replace(")", "").words() {
      parts.push(if word.lower_ascii() is "none" | "tied" | "or" { word } else { "<{word}>" })
    }
  }

  parts.join(" ").replace("> <", " ")
}

const name_words: List<Text> = [
  "a", "None", "or", "Tied", "nONE", "OR", "TIED", "Error", "Nonetheless",
]

type NameWord = Int where 0 <= it < 9
type DrawnName = List<NameWord> where 1 <= it.size <= 3

test "whatever the theories are called, each name on the Results tab reads as that name" (
  drawn: [DrawnName; 3],
) with scenarios, test_tabs {
  set_time_limit(2m)
  var names = List<Name>()
  for words in drawn {
    var name = words.map(it => copy name_words[it]).join(" ")
    while names.any(it => it.lower_ascii() == name.lower_ascii()) { name.add(" b") }
    names.push(name)
  }

  (twins, third) = ("<{names[0]}> or <{names[1]}>", "<{names[2]}>")
  play(() => {
    ida = researcher("ida")
    id = named_study(ida, ["AA", "AA", "RA"], names)
    set_checks(ida, id, 1)
    for i, answers in ["AA", "AR", "RA", "RR"] { take_part(joined("p{i}"), id, answers) }
    tab = ida.open_tab("/studies/{id}/results")
    expect endings_of(tab).map(it => reading_of(it))
      == ["Tied {twins}", "None {twins}", third, "None {third}"]
    expect tab.texts(css(".bar-name")).map(it => reading_of(it))
      == [third, "<{names[0]}>", "<{names[1]}>", "Tied", "None"]
    expect tab.texts(css(".ties li")).map(it => reading_of(it.cut(':').0)) == [twins]
    expect tab.texts(css(".held-up h3")).map(it => reading_of(it)) == [twins, third]
  })
}

// ## Long text

test "a reason keeps its lines, and a long one pushes nothing off the screen"
    with scenarios, test_tabs {
  set_time_limit(3m)
  play(() => {
    ida = researcher("ida")
    id = opened_study(ida, ["A", "R"])
    reasons: List<Reason> = ["It's like x = 1", "It's like\nx = 1", "x".repeat(500)]
    for i, reason in reasons { take_part(joined("p{i}"), id, "A", reason: reason) }
    tab = ida.open_tab("/studies/{id}/answers")
    rows = tab.bounding_boxes(css("tbody tr"))
    expect not tab.overflows_horizontally(css(".data-table"))
    expect rows[1].height > rows[0].height
  })
}

// The table of verdicts is left out, since it's meant to scroll sideways.
test "every screen fits the longest words that anyone can enter" with scenarios, test_tabs {
  set_time_limit(5m)
  (width, checks) = (each(1280, 390), each(0, 1))
  play(() => {
    (ida, ann) = (researcher("ida"), joined("ann"))
    id = study_of_long_words(ida)
    set_checks(ida, id, checks)
    take_part(joined("bo"), id, "AA"[..1 + checks], reason: "W".repeat(500))
    for i, answers in ["RA", "RR"] { take_part(joined("p{i}"), id, answers[..1 + checks]) }
    visits = [
      (ida, "/"),
      (ida, "/studies/{id}"),
      (ida, "/studies/{id}/results"),
      (ida, "/studies/{id}/answers"),
      (ann, "/"),
      (ann, "/take/{id}"),
    ]

    var too_wide = List<Text>()
    for (person, address) in visits {
      tab = person.open_tab(address)
      tab.resize(width, 800)
      if tab.overflows_horizontally(css("html, .data-table:not(.verdict-table)")) {
        too_wide.push(address)
      }

      tab.close()
    }

    expect too_wide == []
  })
}
