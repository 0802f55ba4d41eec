// Goes around the screens where a researcher works on one study.
import router
import widgets/tabs
import ../../src/studies { Status }
import ./handover_views { StandingOffer }
import ./layout { Shell }
import ./study_buttons { StudyButtons }

table Tab | label: Str {
  design  | "Design"
  results | "Results"
  answers | "Answers"
}

pub view StudyLayout(id: Text, children: view()) at "/studies/{id}" in Shell {
  live study = await Server.studies.one(id)
  live may_copy = await Server.studies.may_create()
  live tab = Tab.from_name(router.segments().get(2) else "") else :design

  fn show(chosen: Tab) {
    if chosen is :design {
      router.push("/studies/{id}")
    } else {
      router.push("/studies/{id}/{chosen.name}")
    }
  }

  <title>{@study.details.title}</title>
  <header>
    <div class="row"><h1>{@study.details.title}</h1><StatusBadge status={@study.status}/></div>
    <StudyButtons study={@study} may_copy={@may_copy}/>
  </header>
  if @study.offered_to is some(email) { <StandingOffer study_id={id} email={email}/> }
  <tabs.Tabs id="study" aria-label="Study" items={Tab.all} selected={@tab} on.select={show(value)}>
    view label(item) { {item.label} }
  </tabs.Tabs>
  <tabs.Panel id="study" class="study-panel">children()</tabs.Panel>
}

pub view StatusBadge(status: Status) {
  <span class="badge study-status" class.success={status is :open}>
    match status {
      :draft => "Draft"
      :open => "Open"
      :closed => "Closed"
    }
  </span>
}
