// What a researcher can do to a study as a whole.
import browser
import calls
import editing { Draft }
import icons { Icon }
import router
import widgets/dialog
import widgets/menus
import widgets/toasts
import ../../src/studies { OwnStudy }
import ./editor_dialog { EditorDialog, SubmitOrCancel }
import ./handover_views { HandOverDialog }
import ./layout { Field }

pub view StudyButtons(study: OwnStudy, may_copy: Bool) {
  live decision = calls.deciding_on(study)
  var is_editing = false
  var is_handing_over = false

  action delete() {
    skip if running

    detail = "Its theories, examples and verdicts will go too."
    if await dialog.confirm(
      "Delete this study?",
      detail: detail,
      accept: "Delete",
      is_destructive: true,
    ) {
      await Server.studies.delete(@decision.seen)
      router.push("/")
    }
  }

  <div class="row end">
    if study.status is :open {
      <button on.click={await Server.studies.close(study.id)}>"Close study"</button>
      <button class="primary" on.click={await copy_link(study.id)}>
        <Icon name={icons.link}/>"Copy link"
      </button>
    } else {
      <button class="primary" on.click={await Server.studies.open(study.id)}>
        "Open to participants"
      </button>
    }
    <menus.Menu class="icon" aria-label="More">
      view label() { <Icon name={icons.ellipsis}/> }
      <menus.MenuItem on.click={@is_editing = true}>"Edit title and introduction"</menus.MenuItem>
      if may_copy {
        <menus.MenuItem on.click={await open_copy(study.id)}>"Make a copy"</menus.MenuItem>
      }
      if study.offered_to is none {
        <menus.MenuItem on.click={@is_handing_over = true}>"Hand over"</menus.MenuItem>
      }
      if study.participant_count == 0 {
        <menus.MenuItem on.click={delete()}>"Delete study"</menus.MenuItem>
      }
    </menus.Menu>
    if @is_editing {
      <DetailsDialog study={study} on.close={@is_editing = false}/>
    }
    if @is_handing_over {
      <HandOverDialog study_id={study.id} on.close={@is_handing_over = false}/>
    }
  </div>
}

fn copy_link(study_id: Text) {
  link: Text = "{browser.window.location.origin}/take/{study_id}"
  if await Clipboard.write(link) {
    toasts.show("The link for participants has been copied.", kind: :success)
  } else {
    toasts.show("Send participants this link: {link}", duration: 0s)
  }
}

fn open_copy(study_id: Text) {
  id = await Server.studies.duplicate(study_id)
  router.push("/studies/{id}")
}

view DetailsDialog(study: OwnStudy, on.close) {
  var draft = Draft.of(study.details)

  <EditorDialog label="Title and introduction" on.close={on.close()}>
    <form
      id="editor"
      edits={edit @draft}
      key={study.id}
      on.submit={
        await Server.studies.edit_details(study.id, form)
        on.close()
      }
    >
      <hgroup>
        <h2>"Title and introduction"</h2><p>"Participants read these before they start."</p>
      </hgroup>
      <Field label="Title" value={edit @draft.title} required/>
      <div>
        <label>
          "Introduction" <textarea rows="6" value={edit @draft.introduction}></textarea>
        </label>
      </div>
      <SubmitOrCancel on.close={on.close()}/>
    </form>
  </EditorDialog>
}
