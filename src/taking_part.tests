import calls { Edit, ExportCall }
import tasks
import test_tabs { BrowserTab, css, open_tab }
import server/scenarios { TestClient, anonymous, becomes_true, wait }
import ./designing { ExampleText, TheoryText }
import ./given_answers { GivenAnswer }
import ./helpers {
  cell_at, entered_study, join_by_form, joined, opened_sample, opened_study, refusal_of, renaming,
  researcher, rewriting, set_checks, take_part,
}
import ./main { play }
import ./results
import ./sample
import ./studies

// e2 is asked first. Allowing it leads to e1, and rejecting it leads to e3.
const four_theories: List<Text> = ["AAAA", "ARAA", "ARRA", "ARRR"]

fn progress_of(person: TestClient, id: Str) -> Progress {
  person.send(Server.taking_part.one(id)).progress
}

fn allowing(id: Str, number: Int) -> ExportCall<()> {
  Server.taking_part.answer(id, number, :allowed, "")
}

test "only the question that's being asked can be answered" with scenarios {
  play(() => {
    (id, ann) = (opened_study(researcher("ida"), four_theories), joined("ann"))
    expect refusal_of(ann, allowing(id, 1)) == "You haven't started that study."
    take_part(ann, id, "R")
    take_part(ann, id, "")
    expect progress_of(ann, id) == :asked(Question { number: 2, code: "code 3" })
    expect refusal_of(ann, allowing(id, 1))
      == "You've already answered that question, and your first answer stands."
    expect refusal_of(ann, allowing(id, 3)) == "You haven't been asked that yet."
    expect refusal_of(ann, allowing(id, 2)) is none
    expect refusal_of(ann, allowing(id, 3)) == "You've finished this study."
  })
}

test "nobody starts a draft or their own study, or starts without signing in" with scenarios {
  play(() => {
    (ida, ann) = (researcher("ida"), joined("ann"))
    id = entered_study(ida, four_theories)
    starting = Server.taking_part.start(id, Seen.of(ida.send(Server.studies.one(id)).details))
    expect ann.send(Server.taking_part.list()).is_empty()
    expect ann.send(starting) fails e and e.kind is :not_found
    ida.send(Server.studies.open(id))
    expect ida.send(Server.taking_part.list()).is_empty()
    expect ida.send(starting) fails e and e.kind is :forbidden
    expect anonymous().send(starting) fails e and e.kind is :signed_out
  })
}

test "a start is refused if the introduction has changed since it was read" with scenarios {
  play(() => {
    (ida, ann) = (researcher("ida"), joined("ann"))
    id = opened_sample(ida)
    was = ann.send(Server.taking_part.one(id)).details
    change = Edit.of(was, Details { ..was, introduction: "Be quick." })
    _ = ida.send(Server.studies.edit_details(id, change))
    expect refusal_of(ann, Server.taking_part.start(id, Seen.of(was)))
      == "That didn't go through, because this has changed since you saw it. Please check it and try again."
    expect ida.send(Server.studies.one(id)).participant_count == 0
    set_checks(ida, id, 1)

    expect ann.send(Server.taking_part.one(id)).details.introduction == "Be quick."
    take_part(ann, id, "")
    expect ida.send(Server.results.get(id)).participants.map(it => it.number) == [1]
  })
}

test "a start freezes the whole design, even after a withdrawal and a close" with scenarios {
  play(() => {
    (ida, ann) = (researcher("ida"), joined("ann"))
    id = opened_study(ida, four_theories)
    saved = ida.send(Server.designing.get(id))
    take_part(ann, id, "")
    if each(false, true) {
      ann.send(Server.taking_part.withdraw(id))
      take_part(ann, id, "")
      expect refusal_of(ann, allowing(id, 1)) == "You've withdrawn from this study."
      ida.send(Server.studies.close(id))
    }

    (theory, example) = (TheoryText { name: "t0" }, ExampleText { label: "e0", code: "code 0" })
    replies = [
      ida.post_call(Server.designing.set_verdict(cell_at(ida, id, 0, 0), :rejected)),
      ida.post_call(Server.designing.add_theory(id, theory)),
      ida.post_call(renaming(id, saved.theories[0], theory)),
      ida.post_call(Server.designing.remove_theory(id, Seen.of(saved.theories[0]))),
      ida.post_call(Server.designing.add_example(id, example)),
      ida.post_call(rewriting(id, saved.examples[0], example)),
      ida.post_call(Server.designing.remove_example(id, Seen.of(saved.examples[0]))),
    ]
    expect replies.all(reply => reply.contains("are frozen"))
    expect ida.send(Server.designing.get(id)) == saved
  })
}

// A simulation tries about ten orders for each choice of which call is late, and by how much.
// model.tests has races between more calls.
test "an edit that races with a start either comes first or is refused" with scenarios {
  play(() => {
    (ida, ann) = (researcher("ida"), joined("ann"))
    id = opened_study(ida, ["AA", "AR"])
    editing = Server.designing.set_verdict(cell_at(ida, id, 1, 0), :rejected)
    starting = Server.taking_part.start(id, Seen.of(ida.send(Server.studies.one(id)).details))
    (late, delay) = (each(0, 1), each(0ms, 1ms, 5ms))
    simulate(only: [], () => {
      seen = tasks.map_index(2, i => {
        if i == late { wait(delay) }
        _ = if i == 0 { ida.post_call(editing) } else { ann.post_call(starting) }
        progress_of(ann, id)
      })

      // The edit would change the first question, so it mustn't land after Ann has been shown one.
      expect seen[1] is :asked(_) and seen[1] == progress_of(ann, id)
    })
  })
}

test "of two answers to one question that are sent at once, one counts" with scenarios {
  play(() => {
    (id, ann) = (opened_study(researcher("ida"), four_theories), joined("ann"))
    take_part(ann, id, "")
    (late, delay) = (each(0, 1), each(0ms, 1ms, 5ms))
    simulate(only: [], () => {
      saved = tasks.map_index(2, i => {
        if i == late { wait(delay) }
        ann.post_call(Server.taking_part.answer(id, 1, Verdict.all[i], "")).status() < 300
      })

      expect saved[0] != saved[1]
      code: Text = if saved[0] { "code 1" } else { "code 3" }
      expect progress_of(ann, id) == :asked(Question { number: 2, code })
    })
  })
}

test "an answer is saved once, even if the server crashes or its disk fails" with scenarios {
  play(() => {
    (id, ann) = (opened_study(researcher("ida"), four_theories), joined("ann"))
    take_part(ann, id, "")
    same_call = ann.with_header("idempotency-key", "first-answer")
    answering = Server.taking_part.answer(id, 1, :rejected, "")
    _ = simulate(() => same_call.post_call(answering))
    same_call.send(answering)
    expect progress_of(ann, id) == :asked(Question { number: 2, code: "code 3" })
  })
}

test "an example that's removed and added again needs new verdicts, and counts as the newest"
    with scenarios {
  play(() => {
    (ida, ann) = (researcher("ida"), joined("ann"))
    id = ida.send(Server.studies.load_sample())
    saved = ida.send(Server.designing.get(id))
    (widening, reassigning) = (saved.examples[0], saved.examples[1])
    ida.send(Server.designing.remove_example(id, Seen.of(widening)))
    again = ExampleText { label: "Integer plus decimal", code: widening.code }
    ida.send(Server.designing.add_example(id, again))
    expect refusal_of(ida, Server.studies.open(id))
      == "This study can't open yet. It needs 6 more verdicts."
    for i, theory in saved.theories {
      verdict = theory.verdicts.get(widening.id) else panic("the sample has every verdict")
      ida.send(Server.designing.set_verdict(cell_at(ida, id, i, 4), verdict))
    }

    ida.send(Server.studies.open(id))
    take_part(ann, id, "")
    expect progress_of(ann, id) == :asked(Question { number: 1, code: reassigning.code })
    take_part(ann, id, "R")
    expect progress_of(ann, id) == :asked(Question { number: 2, code: widening.code })
    ann.send(allowing(id, 2))
    expect ida.send(Server.results.get(id)).participants[0].ended_at == "Numbers widen"
  })
}

test "a check waits through a close and a restart" with scenarios {
  play(() => {
    (ida, ann) = (researcher("ida"), joined("ann"))
    id = opened_sample(ida, checks: 2)
    take_part(ann, id, "RRR")
    ida.send(Server.studies.close(id))
    expect refusal_of(ann, allowing(id, 4)) == "This study has closed, so your answer wasn't saved."
    expect progress_of(ann, id) == :paused
    scenarios.kill()
    scenarios.start([])
    ida.send(Server.studies.open(id))
    expect progress_of(ann, id)
      == :asked(Question { number: 4, code: sample.sample_design().examples[2].code })
    expect refusal_of(ann, allowing(id, 4)) is none
    expect refusal_of(ann, allowing(id, 5)) == "You've finished this study."
  })
}

// ## Through the page

fn judge(tab: BrowserTab, choice: Str) {
  tab.click(choice)
  tab.click("Send answer")
}

test "a newcomer follows a link, and is asked what their answers lead to"
    with scenarios, test_tabs {
  play(() => {
    tab = open_tab("/take/{opened_study(researcher("ida"), four_theories)}")
    join_by_form(tab, "ann")
    tab.click("Start")
    expect tab.texts(css(".example-code")) == ["code 2"]

    (key, next_code) = each(("a", "code 1"), ("r", "code 3"))
    tab.press(key)
    tab.type("Why? (optional)", "It just looks that way.")
    tab.click("Send answer")
    expect tab.is_visible("Question 2") and tab.has_text(css(".example-code"), next_code)
    expect tab.is_disabled("Send answer") and tab.value("Why? (optional)") == ""

    judge(tab, "Reject it")
    expect tab.is_visible("That's all. Thank you!")
    tab.click("Back to the studies")
    expect tab.texts(css(".studies-to-take .badge")) == ["Finished"]
  })
}

test "someone who disagrees with a check is shown just what someone who agrees is"
    with scenarios, test_tabs {
  play(() => {
    id = opened_sample(researcher("ida"), checks: 2)
    var screens = List<List<Text>>()
    for (name, third) in [("ann", "Reject it"), ("bo", "Allow it")] {
      tab = joined(name).open_tab("/take/{id}")
      tab.click("Start")
      var shown = List<Text>()
      for i, choice in ["Reject it", "Reject it", third, "Reject it"] {
        expect tab.is_visible("Question {i + 1}") and tab.is_visible("Why? (optional)")
        shown.extend(tab.texts(css(".questionnaire")))
        judge(tab, choice)
      }

      expect tab.is_visible("That's all. Thank you!")
      screens.push(shown + tab.texts(css(".questionnaire")))
    }

    expect screens[0] == screens[1] and not screens[0].join("").lower_ascii().contains("check")
    for i, line in ["count = 3", "answer = 42", "for item in", "if false:"] {
      expect screens[0][i].contains(line)
    }
  })
}

test "a lost reply doesn't answer the next question, and a restart loses nothing"
    with scenarios, test_tabs {
  play(() => {
    (id, ann) = (opened_study(researcher("ida"), four_theories), joined("ann"))
    tab = ann.open_tab("/take/{id}")
    tab.click("Start")
    tab.set_network(each(:lost_request(1), :lost_reply(1), :repeat(5s)))
    judge(tab, "Allow it")
    wait(45s)
    expect tab.is_visible("Question 2") and not tab.has_text(css("body"), "already answered")
    scenarios.kill()
    scenarios.start([])
    expect progress_of(ann, id) == :asked(Question { number: 2, code: "code 1" })
  })
}

test "an answer that arrives after a close is refused, until the study reopens"
    with scenarios, test_tabs {
  play(() => {
    ida = researcher("ida")
    id = opened_study(ida, four_theories)
    tab = joined("ann").open_tab("/take/{id}")
    tab.click("Start")
    tab.set_network(:late_request(2s))
    judge(tab, "Allow it")
    ida.send(Server.studies.close(id))
    expect becomes_true(15s, () => tab.is_visible("This study has closed"))
    expect tab.has_text(css("body"), "your answer wasn't saved")
    expect joined("bo").send(Server.taking_part.one(id)) fails e and e.kind is :not_found

    ida.send(Server.studies.open(id))
    expect becomes_true(30s, () => tab.is_visible("Question 1"))
  })
}

test "a participant can withdraw from a study that has closed" with scenarios, test_tabs {
  play(() => {
    (ida, ann) = (researcher("ida"), joined("ann"))
    id = opened_study(ida, four_theories)
    take_part(ann, id, "AR")
    ida.send(Server.studies.close(id))
    tab = ann.open_tab("/")
    tab.click("Numbers")
    tab.click("Withdraw from this study")
    tab.click("Withdraw")
    expect tab.is_visible("You've withdrawn") and not tab.is_visible("Withdraw from this study")
  })
}

test "the choice and the reason on the screen are what's saved" with scenarios, test_tabs {
  play(() => {
    ida = researcher("ida")
    id = opened_study(ida, four_theories)
    tab = joined("ann").open_tab("/take/{id}")
    expect tab.has_text(css(".written"), "There are no right answers.")
    tab.click("Start")

    (first, second, verdict) =
      each(("Reject it", "Allow it", Verdict.allowed), ("Allow it", "Reject it", Verdict.rejected))
    tab.click(first)
    tab.click(second)
    expect tab.attribute(css(".choices [aria-pressed=true]"), "aria-label") == second
    tab.type("Why? (optional)", "It just looks that way.")
    tab.click("Send answer")
    expect ida.send(Server.results.answers(id))
      == [GivenAnswer { participant: 1, example: "e2", verdict, reason: "It just looks that way." }]
  })
}

// Opens a study whose only example is this code.
fn study_of_code(code: Str) -> Text {
  ida = researcher("ida")
  id = opened_study(ida, ["A", "R"])
  example = copy ida.send(Server.designing.get(id)).examples[0]
  _ = ida.send(rewriting(id, example, ExampleText { label: example.label, code }))
  id
}

test "an example is shown line for line, and as plain text" with scenarios, test_tabs {
  play(() => {
    id = study_of_code("if a <b> c:\n    x = \"&amp;\"")
    tab = joined("ann").open_tab("/take/{id}")
    tab.click("Start")
    expect tab.is_visible("if a <b> c:") and tab.is_visible("x = \"&amp;\"")
  })
}

test "a participant can withdraw at each stage, once they've confirmed" with scenarios, test_tabs {
  play(() => {
    (ida, ann) = (researcher("ida"), joined("ann"))
    id = opened_study(ida, four_theories)
    (answers, badge) = each(("A", "In progress"), ("A", "Closed"), ("AR", "Finished"))
    take_part(ann, id, answers)
    if badge == "Closed" { ida.send(Server.studies.close(id)) }
    tab = ann.open_tab("/")
    expect tab.texts(css(".studies-to-take .badge")) == [badge]

    for step in ["Numbers", "Withdraw from this study", "Cancel"] { tab.click(step) }
    expect ida.send(Server.results.answers(id)).size == answers.size
    for step in ["Withdraw from this study", "Withdraw", "Back to the studies"] { tab.click(step) }
    expect ida.send(Server.results.answers(id)).is_empty()
    expect tab.texts(css(".studies-to-take .badge")) == ["Withdrawn"]
  })
}

// Otherwise the end of a comment, or of an indented line, reads as a statement of its own.
test "on a phone, a line that wraps can be told from two lines" with scenarios, test_tabs {
  set_time_limit(3m)
  play(() => {
    id = study_of_code("if false:\n    count = 3  # and never this: print(\"ten\" - count)")
    tab = joined("ann").open_tab("/take/{id}")
    tab.resize(390, 800)
    tab.click("Start")

    lines = tab.bounding_boxes(css(".example-code [data-line]"))
    expect lines.size == 2 and lines[1].height > lines[0].height
    expect not tab.overflows_horizontally(css(".code-lines"))
    expect tab.count(css(".code-lines.has-numbers")) == 1
  })
}

test "whatever the introduction says, people read how anonymous they are before they start"
    with scenarios, test_tabs {
  set_time_limit(3m)
  play(() => {
    ida = researcher("ida")
    id = opened_sample(ida)
    details = ida.send(Server.studies.one(id)).details
    change = Edit.of(details, Details { ..details, introduction: "Hello" })
    _ = ida.send(Server.studies.edit_details(id, change))
    tab = joined("ann").open_tab("/take/{id}")
    tab.resize(390, 800)

    expect tab.texts(css(".written")) == ["Hello"] and tab.is_visible("Start")
    expect tab.texts(css(".terms li"))[1..4] == [
      "The researcher sees your answers under a number, and not your name.",
      "But the researcher sees answers as they arrive, so could work out which are yours by knowing when you took part.",
      "Whoever runs the server can see who gave each answer.",
    ]
    expect not tab.overflows_horizontally(css("html, .terms"))
  })
}
