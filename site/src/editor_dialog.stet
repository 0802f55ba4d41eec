// The parts of any dialog that has a form in it.
import form_state
import widgets/dialog

// Goes around a form whose id is "editor". Escape or a click outside may be a slip, so it asks
// before that loses anything.
pub view EditorDialog(label: Str, children: view(), on.close) {
  action dismiss() {
    skip if running

    if not form_state.is_dirty("editor")
        or await dialog.confirm(
          "Discard what you've typed?",
          accept: "Discard",
          decline: "Keep editing",
          is_destructive: true,
        ) {
      await on.close()
    }
  }

  <dialog.Dialog class="editor" aria-label={label} on.close={dismiss()}>children()</dialog.Dialog>
}

pub view SubmitOrCancel(label: Str = "Save", on.close) {
  <footer>
    <button type="button" on.click={on.close()}>"Cancel"</button>
    <button class="primary">{label}</button>
  </footer>
}
