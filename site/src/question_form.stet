// One example, for a participant to judge.
import widgets/shortcuts { Command }
import ../../share/design { Verdict }
import ../../share/questioning { Reason }
import ../../src/taking_part { Question }
import ./verdicts { ExampleCode, VerdictIcon }

const choices = [
  Command { id: Verdict.allowed, label: "Allow it", keys: "a" },
  Command { id: Verdict.rejected, label: "Reject it", keys: "r" },
]

// An answer is final, so choosing and sending are two steps. Otherwise a double click would answer
// the next question unread.
pub view QuestionForm(study_id: Text, question: Question) {
  var chosen: Verdict? = none
  var listener = shortcuts.Listener()

  fn send(reason: Reason) {
    verdict = @chosen else return
    await Server.taking_part.answer(study_id, question.number, verdict, reason)
  }

  // allow(unchecked-edit): the reason starts blank, and an answer never replaces another.
  <form
    class="card question"
    tabindex="-1"
    on.submit={await send(form)}
    on.keydown={if @listener.press(event, choices) is some(verdict) { @chosen = verdict }}
  >
    <hgroup tabindex="-1" autofocus>
      <p class="eyebrow">"Question {question.number}"</p>
      <h2>"Should this be allowed?"</h2>
    </hgroup>
    <ExampleCode code={question.code}/>
    <div class="choices" role="group" aria-label="Your answer">
      for choice in choices key choice.id {
        <button
          type="button"
          class="verdict-{choice.id.name}"
          aria-label={choice.label}
          aria-pressed={@chosen == choice.id}
          on.click={@chosen = choice.id}
        >
          <VerdictIcon verdict={choice.id}/>
          {choice.label}
          <span class="wide-only"><shortcuts.KeyCaps keys={choice.keys}/></span>
        </button>
      }
    </div>
    <div><label>"Why? (optional)" <textarea name="reason" rows="2"></textarea></label></div>
    <button class="primary" disabled={@chosen is none}>"Send answer"</button>
  </form>
}
