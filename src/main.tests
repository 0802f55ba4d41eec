// Scenes run the real main on a simulated network, disk and clock.
import test_tabs { css, open_tab }
import server/scenarios

// `joined` is here so that stet eval has it.
import ./helpers { bars_of, join_by_form, joined, rows_of, sign_in_by_form }

// Starts the server, with an admin and a mail relay, and runs a scene.
pub fn play(scene: fn()) {
  settings: [Str] = [
    "ADMIN_EMAIL=admin@example.com",
    "ADMIN_PASSWORD=a-password",
    "SMTP={scenarios.mail_relay_address("smtp")}",
    "MAIL_FROM=app@example.com",
    "SITE_URL=https://app.example",
  ]

  scenarios.run(main, settings: settings, scene)
}

test "README.md's example runs as it's shown" with scenarios, test_tabs {
  set_time_limit(3m)
  (last_choice, bar, row) = each(
    ("Reject it", "Numbers widen 1 100%", "1|Finished|Numbers widen|1 of 1|4"),
    ("Allow it", "None 1 100%", "1|Finished|None (checked against Numbers widen)|0 of 1|4"),
  )
  play(() => {
    owner = open_tab("/")
    sign_in_by_form(owner, "admin", "a-password")
    for step in ["Load a sample study", "Change checking questions"] { owner.click(step) }
    owner.type(css("dialog input"), "1")
    for step in ["Save", "Open to participants"] { owner.click(step) }

    pat = open_tab("/", browser: "private")
    join_by_form(pat, "pat")
    for step in ["What counts as a type error?", "Start"] { pat.click(step) }
    for (code, choice) in [
      ("count = 3", "Allow it"),
      ("if false:", "Reject it"),
      ("answer = 42", "Reject it"),
      ("for item in", last_choice),
    ] {
      expect pat.has_text(css(".example-code"), code)
      for step in [choice, "Send answer"] { pat.click(step) }
    }

    owner.click("Results")
    expect bars_of(owner).has(bar) and rows_of(owner) == [row]
  })
}
