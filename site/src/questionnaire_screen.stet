// What a participant sees of a study, from its introduction to the end.
import calls
import icons { Icon }
import widgets/dialog
import ../../src/taking_part { Questionnaire }
import ./layout { Shell }
import ./question_form { QuestionForm }

view QuestionnaireScreen(id: Text) at "/take/{id}" in Shell {
  live study = await Server.taking_part.one(id)

  <title>{@study.details.title}</title>
  <div class="questionnaire stack" tabindex="-1">
    <hgroup><h1>{@study.details.title}</h1><p>"A study by {@study.researcher}"</p></hgroup>
    match @study.progress {
      :not_started => <Introduction study={@study}/>
      :asked(question) => <QuestionForm key={question.number} study_id={id} question={question}/>
      :paused => <Ending title="This study has closed">
        "Your answers so far are saved. If it reopens, you can go on from here."
      </Ending>
      :finished => <Ending title="That's all. Thank you!">
        "Your answers are saved. Please don't discuss the examples with anyone who may take part."
      </Ending>
      :withdrawn => <Ending title="You've withdrawn">
        "Your answers have been taken out of the results."
      </Ending>
    }
    if @study.progress is not :not_started | :withdrawn { <WithdrawButton study_id={id}/> }
  </div>
}

view Introduction(study: Questionnaire) {
  live decision = calls.deciding_on(study.details)

  <div class="card stack">
    <p class="written">{study.details.introduction}</p>
    <ul class="terms muted">
      <li>
        <Icon name={icons.route}/>
        "Your answers decide which example comes next, so each one is final."
      </li>
      <li>
        <Icon name={icons.hash}/>
        "The researcher sees your answers under a number, and not your name."
      </li>
      <li>
        <Icon name={icons.clock}/>
        "But the researcher sees answers as they arrive, so could work out which are yours by knowing when you took part."
      </li>
      <li><Icon name={icons.server}/>"Whoever runs the server can see who gave each answer."</li>
      <li><Icon name={icons.door_open}/>"You can withdraw at any time."</li>
    </ul>
    <button class="primary" on.click={await Server.taking_part.start(study.id, @decision.seen)}>
      "Start"
    </button>
  </div>
}

view Ending(title: Str, children: view()) {
  <div class="card stack ending" role="status">
    <Icon name={icons.flag}/>
    <h2>{title}</h2>
    <p class="muted">children()</p>
    <a class="button" href="/">"Back to the studies"</a>
  </div>
}

view WithdrawButton(study_id: Text) {
  action withdraw() {
    skip if running

    detail = "Your answers will be taken out of the results, and you won't be able to start again."
    if await dialog.confirm("Withdraw?", detail: detail, accept: "Withdraw", is_destructive: true) {
      await Server.taking_part.withdraw(study_id)
    }
  }

  <button class="link withdraw" on.click={withdraw()}>"Withdraw from this study"</button>
}
