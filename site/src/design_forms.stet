// The dialogs that edit a design, and the buttons that lead to them.
import editing { Draft }
import icons { Icon }
import extra/code_view
import ../../share/design { CheckCount, Example, Theory }
import ../../src/designing { ExampleText, TheoryText }
import ./editor_dialog { EditorDialog, SubmitOrCancel }
import ./layout { Field }

pub view EditButtons(name: Str, on.edit, on.remove) {
  <button class="ghost icon small" aria-label="Edit {name}" on.click={on.edit()}>
    <Icon name={icons.pencil}/>
  </button>
  <button class="ghost icon small" aria-label="Remove {name}" on.click={on.remove()}>
    <Icon name={icons.trash_2}/>
  </button>
}

// With no `theory`, this adds one.
pub view TheoryDialog(study_id: Text, theory: Theory? = none, on.close) {
  live heading = if theory is none { "New theory" } else { "Edit theory" }
  var draft = Draft.of(theory.map(it => TheoryText { name: it.name, description: it.description }))

  <EditorDialog label={@heading} on.close={on.close()}>
    <form
      id="editor"
      edits={edit @draft}
      key={theory?.id else study_id}
      on.submit={
        if theory is some(saved) {
          await Server.designing.edit_theory(study_id, saved.id, form)
        } else {
          await Server.designing.add_theory(study_id, form)
        }
        on.close()
      }
    >
      <h2>{@heading}</h2>
      <Field label="Name" value={edit @draft.name} required autofocus autocomplete="off"/>
      <div>
        <label>"What it says" <textarea rows="3" value={edit @draft.description}></textarea></label>
      </div>
      <SubmitOrCancel on.close={on.close()}/>
    </form>
  </EditorDialog>
}

// With no `example`, this adds one.
pub view ExampleDialog(study_id: Text, example: Example? = none, on.close) {
  live heading = if example is none { "New example" } else { "Edit example" }
  var draft = Draft.of(example.map(it => ExampleText { label: it.label, code: it.code }))

  <EditorDialog label={@heading} on.close={on.close()}>
    <form
      id="editor"
      edits={edit @draft}
      key={example?.id else study_id}
      on.submit={
        if example is some(saved) {
          await Server.designing.edit_example(study_id, saved.id, form)
        } else {
          await Server.designing.add_example(study_id, form)
        }
        on.close()
      }
    >
      <h2>{@heading}</h2>
      <Field label="Label" value={edit @draft.label} required autofocus autocomplete="off"/>

      // Escape is how the keyboard leaves this field, so here it mustn't close the dialog.
      <div class="stack tight" on.keydown.escape.prevent={}>
        <label for="example-code">"Code"</label>
        <code_view.DraftCodeField id="example-code" value={edit @draft.code} required/>
        <small class="muted">"Tab indents. To leave the field, press Escape and then Tab."</small>
      </div>
      <p class="muted">"Participants see the code exactly as you type it, and never the label."</p>
      <SubmitOrCancel on.close={on.close()}/>
    </form>
  </EditorDialog>
}

pub view CheckCountDialog(study_id: Text, count: CheckCount, on.close) {
  var draft = Draft.of(count)

  <EditorDialog label="Number of checks" on.close={on.close()}>
    <form
      id="editor"
      edits={edit @draft}
      key={study_id}
      on.submit={
        await Server.designing.set_check_count(study_id, form)
        on.close()
      }
    >
      <h2>"Number of checks"</h2>
      <Field
        label="Checking questions"
        value={edit @draft}
        inputmode="numeric"
        required
        autofocus
        autocomplete="off"
      />
      <p class="muted">
        "From 0 to 10. People get fewer if the examples run out, and aren't told which questions are checks."
      </p>
      <SubmitOrCancel on.close={on.close()}/>
    </form>
  </EditorDialog>
}
