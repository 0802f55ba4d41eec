// Goes around the screens where a researcher works on one study.
import ../../src/studies
import ./layout { Shell }

pub view StudyLayout(id: Text, children: view()) at "/studies/{id}" in Shell {
  live study = await Server.studies.one(id)

  <title>{@study.details.title}</title>
  <header><h1>{@study.details.title}</h1></header>
  children()
}
