// Goes around the screens where a researcher works on one study.
import ../../src/studies { OwnStudy, Status }
import ./layout { Shell }

pub view StudyLayout(id: Text, children: view()) at "/studies/{id}" in Shell {
  live study = await Server.studies.one(id)

  <title>{@study.details.title}</title>
  <header>
    <div class="row"><h1>{@study.details.title}</h1><StatusBadge status={@study.status}/></div>
    <StudyButtons study={@study}/>
  </header>
  children()
}

pub view StatusBadge(status: Status) {
  <span class="badge study-status" class.success={status is :open}>
    match status {
      :draft => "Draft"
      :open => "Open"
      :closed => "Closed"
    }
  </span>
}

view StudyButtons(study: OwnStudy) {
  <div class="row">
    if study.status is :open {
      <button on.click={await Server.studies.close(study.id)}>"Close study"</button>
    } else {
      <button class="primary" on.click={await Server.studies.open(study.id)}>
        "Open to participants"
      </button>
    }
  </div>
}
