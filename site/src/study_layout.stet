// Goes around the screens where a researcher works on one study.
import ../../src/studies { Status }
import ./layout { Shell }
import ./study_buttons { StudyButtons }

pub view StudyLayout(id: Text, children: view()) at "/studies/{id}" in Shell {
  live study = await Server.studies.one(id)
  live may_copy = await Server.studies.may_create()

  <title>{@study.details.title}</title>
  <header>
    <div class="row"><h1>{@study.details.title}</h1><StatusBadge status={@study.status}/></div>
    <StudyButtons study={@study} may_copy={@may_copy}/>
  </header>
  children()
}

pub view StatusBadge(status: Status) {
  <span class="badge study-status" class.success={status is :open}>
    match status {
      :draft => "Draft"
      :open => "Open"
      :closed => "Closed"
    }
  </span>
}
