// Where a researcher enters a study's theories, examples, verdicts and checking questions.
import calls
import icons { Icon }
import widgets/dialog
import ../../share/design { Design, Theory }
import ../../share/readiness
import ../../src/designing
import ../../src/studies
import ./design_forms { CheckCountDialog, EditButtons, ExampleDialog, TheoryDialog }
import ./study_layout { StudyLayout }
import ./verdict_table { VerdictTable }

view DesignScreen(id: Text) at "/studies/{id}" in StudyLayout {
  live design = await Server.designing.get(id)
  live study = await Server.studies.one(id)
  live is_frozen = @study.participant_count > 0

  if @is_frozen {
    <p class="alert">
      <Icon name={icons.lock}/>
      "Someone has started, so this design is frozen. To revise it, make a copy."
    </p>
  } else {
    <Advice design={@design}/>
  }
  <Theories study_id={id} theories={@design.theories} is_frozen={@is_frozen}/>
  <Checks study_id={id} design={@design} is_frozen={@is_frozen}/>

  // This has to be last, or the page could scroll the theories' names away (see style.css).
  <Examples study_id={id} design={@design} is_frozen={@is_frozen}/>
}

view Advice(design: Design) {
  if readiness.obstacle(design) is some(obstacle) {
    <p class="alert">"This study isn't ready to open. {obstacle}"</p>
  } else {
    <p class="alert success">
      "Every verdict is in. They'll freeze as soon as someone starts, and so will the number of checking questions below."
    </p>
    for i, group in readiness.twins(design) key i {
      names = group.map(it => it.name).join(" and ")
      <p class="alert warning">
        "No example separates {names}, so anyone who fits them ends tied."
      </p>
    }
  }
}

view Theories(study_id: Text, theories: [Theory], is_frozen: Bool) {
  var is_adding = false

  <section>
    <header>
      <hgroup><h2>"Theories"</h2><p>"The rules that a programmer might be following."</p></hgroup>
      if not is_frozen {
        <button on.click={@is_adding = true}><Icon name={icons.plus}/>"Add theory"</button>
      }
    </header>
    if theories.is_empty() {
      <p class="empty">"Add at least two theories to tell apart."</p>
    } else {
      <ul class="tiles theories" tabindex="-1">
        for theory in theories {
          <TheoryTile study_id={study_id} theory={theory} is_frozen={is_frozen}/>
        }
      </ul>
    }
    if @is_adding {
      <TheoryDialog study_id={study_id} on.close={@is_adding = false}/>
    }
  </section>
}

view TheoryTile(study_id: Text, theory: Theory, is_frozen: Bool) {
  live decision = calls.deciding_on(theory)
  var is_editing = false

  action remove() {
    skip if running

    detail = "Its verdicts will go too."
    if await dialog.confirm(
      "Remove {theory.name}?",
      detail: detail,
      accept: "Remove",
      is_destructive: true,
    ) {
      await Server.designing.remove_theory(study_id, @decision.seen)
    }
  }

  <li class="card">
    <div class="title-row">
      <h3>{theory.name}</h3>
      if not is_frozen {
        <EditButtons name={theory.name} on.edit={@is_editing = true} on.remove={remove()}/>
      }
    </div>
    <p class="muted">{theory.description}</p>
    if @is_editing {
      <TheoryDialog study_id={study_id} theory={copy theory} on.close={@is_editing = false}/>
    }
  </li>
}

view Examples(study_id: Text, design: Design, is_frozen: Bool) {
  var is_adding = false

  <section>
    <header>
      <hgroup>
        <h2>"Examples and verdicts"</h2>
        <p>"Whether each theory allows each example. Participants see only the code."</p>
      </hgroup>
      if not is_frozen {
        <button on.click={@is_adding = true}><Icon name={icons.plus}/>"Add example"</button>
      }
    </header>
    if design.examples.is_empty() {
      <p class="empty">"Add some short programs that your theories disagree on."</p>
    } else {
      <VerdictTable study_id={study_id} design={design} is_frozen={is_frozen}/>
    }
    if @is_adding {
      <ExampleDialog study_id={study_id} on.close={@is_adding = false}/>
    }
  </section>
}

view Checks(study_id: Text, design: Design, is_frozen: Bool) {
  var is_editing = false

  <section class="checks">
    <header>
      <hgroup>
        <h2>"Checking questions"</h2>
        <p>
          "Asked once no example separates the theories that fit someone. Whoever disagrees with one ends at None, so a theory can fail."
        </p>
      </hgroup>
      if not is_frozen {
        <button aria-label="Change checking questions" on.click={@is_editing = true}>
          <Icon name={icons.pencil}/>"Change"
        </button>
      }
    </header>
    <p>
      <strong>"{design.check_count.with_noun("checking question", "checking questions")}."</strong>
      if readiness.obstacle(design) is none {
        (fewest, most) = readiness.question_range(design)
        lead = if fewest < most { "{fewest} to " } else { "" }
        " People are asked {lead}{most.with_noun("question", "questions")} in all."
      }
    </p>
    if @is_editing {
      <CheckCountDialog
        study_id={study_id}
        count={design.check_count}
        on.close={@is_editing = false}
      />
    }
  </section>
}
