// How verdicts and examples look, on every screen.
import icons { Icon }
import extra/code_view
import ../../share/design { Verdict }

pub view VerdictIcon(verdict: Verdict) {
  <Icon name={if verdict is :allowed { icons.check } else { icons.x }}/>
}

pub view VerdictBadge(verdict: Verdict) {
  <span class="badge verdict verdict-{verdict.name}">
    <VerdictIcon verdict={verdict}/>{verdict.label}
  </span>
}

// The line numbers are what tells a line that wraps from two lines.
pub view ExampleCode(code: Str) {
  <div class="example-code"><code_view.Lines text={code} wrap/></div>
}
