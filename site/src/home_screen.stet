// The first screen lists a researcher's own studies, and those that the user can take part in.
import router
import ../../src/handing_over
import ../../src/studies { OwnStudy }
import ../../src/taking_part { Questionnaire }
import ./handover_views { IncomingOffers }
import ./layout { Shell }
import ./study_layout { StatusBadge }

view Home() at "/" in Shell {
  live may_create = await Server.studies.may_create()
  live incoming = await Server.handing_over.incoming()
  live own = await Server.studies.mine()
  live to_take = await Server.taking_part.list()

  <h1>"Studies"</h1>
  if not @incoming.is_empty() { <IncomingOffers offers={@incoming}/> }
  if @may_create or not @own.is_empty() {
    <section class="own-studies">
      <header>
        <h2>"Your research"</h2>
        if @may_create { <NewStudyForm/> }
      </header>
      if @own.is_empty() {
        <div class="empty">
          <p>"You have no studies yet. Create one, or explore one that's ready to run."</p>
          <button
            on.click={
              id = await Server.studies.load_sample()
              router.push("/studies/{id}")
            }
          >
            "Load a sample study"
          </button>
        </div>
      }
      <ul class="tiles">
        for study in @own { <OwnStudyTile study={study}/> }
      </ul>
    </section>
  }
  <section class="studies-to-take">
    <hgroup>
      <h2>"Take part"</h2>
      <p>"Judge a few short programs. There are no right answers."</p>
    </hgroup>
    if @to_take.is_empty() { <p class="empty">"No study is open to you right now."</p> }
    <ul class="tiles">
      for study in @to_take { <StudyToTakeTile study={study}/> }
    </ul>
  </section>
}

view NewStudyForm() {
  <form
    class="row"
    on.submit={
      id = await Server.studies.create(form)
      router.push("/studies/{id}")
    }
  >
    <div>
      <input
        name="title"
        aria-label="Title of a new study"
        placeholder="Title of a new study"
        required
      />
    </div>
    <button class="primary">"Create study"</button>
  </form>
}

view OwnStudyTile(study: OwnStudy) {
  <li class="card study-tile">
    <h3><a href="/studies/{study.id}">{study.details.title}</a></h3>
    <p class="muted">{study.participant_count.with_noun("participant", "participants")}</p>
    <StatusBadge status={study.status}/>
  </li>
}

view StudyToTakeTile(study: Questionnaire) {
  <li class="card study-tile">
    <h3><a href="/take/{study.id}">{study.details.title}</a></h3>
    <p class="muted">"By {study.researcher}"</p>
    match study.progress {
      :not_started => <span class="badge primary">"New"</span>
      :asked(_) => <span class="badge warning">"In progress"</span>
      :paused => <span class="badge">"Closed"</span>
      :finished => <span class="badge success">"Finished"</span>
      :withdrawn => <span class="badge">"Withdrawn"</span>
    }
  </li>
}
