// The first screen lists a researcher's own studies.
import router
import ../../src/studies { OwnStudy }
import ./layout { Shell }

view Home() at "/" in Shell {
  live may_create = await Server.studies.may_create()
  live own = await Server.studies.mine()

  <h1>"Studies"</h1>
  if @may_create or not @own.is_empty() {
    <section class="own-studies">
      <header>
        <h2>"Your research"</h2>
        if @may_create { <NewStudyForm/> }
      </header>
      if @own.is_empty() {
        <p class="empty">"You have no studies yet."</p>
      }
      <ul class="tiles">
        for study in @own { <OwnStudyTile study={study}/> }
      </ul>
    </section>
  }
}

view NewStudyForm() {
  <form
    class="row"
    on.submit={
      id = await Server.studies.create(form)
      router.push("/studies/{id}")
    }
  >
    <div>
      <input
        name="title"
        aria-label="Title of a new study"
        placeholder="Title of a new study"
        required
      />
    </div>
    <button class="primary">"Create study"</button>
  </form>
}

view OwnStudyTile(study: OwnStudy) {
  <li class="card stack"><h3><a href="/studies/{study.id}">{study.details.title}</a></h3></li>
}
