// How many people ended at each theory, tied, or at none.
import extra/data_table
import ../../share/wording
import ../../src/holding_up { HeldUp }
import ../../src/outcomes { Standing }
import ../../src/results { Participant, Results }
import ./study_layout { StudyLayout }
import ./verdicts { VerdictBadge }

view ResultsScreen(id: Text) at "/studies/{id}/results" in StudyLayout {
  live found = await Server.results.get(id)
  live has_checks = await Server.results.has_checks(id)

  if @found.participants.is_empty() {
    <p class="empty">"Nobody has started yet. Results will appear here as people answer."</p>
  } else {
    <dl class="stats">
      <div><dt>"Started"</dt><dd>{@found.participants.size.with_commas()}</dd></div>
      for standing in Standing.all key standing {
        count = @found.participants.count(it => it.standing == standing)
        <div><dt>{label_of(standing)}</dt><dd>{count.with_commas()}</dd></div>
      }
    </dl>
    <Endings found={@found} has_checks={@has_checks}/>
    if @has_checks { <HeldUpList groups={@found.held_up}/> }
    <Participants participants={@found.participants} has_checks={@has_checks}/>
  }
}

table label_of(standing: Standing) -> Str {
  :finished    => "Finished"
  :in_progress => "In progress"
  :withdrawn   => "Withdrawn"
}

view Endings(found: Results, has_checks: Bool) {
  live finished = found.participants.count(it => it.standing is :finished)
  live tied = found.ties.sum(it => it.people)

  <section>
    <hgroup>
      <h2>"Where people ended"</h2><p>"Everyone who has finished is counted once."</p>
    </hgroup>
    <ul class="bars">
      for tally in found.theories key tally.name {
        <Bar name={wording.written(tally.name)} people={tally.people} total={@finished}/>
      }
      if @tied > 0 {
        <Bar class="tied" name="Tied" people={@tied} total={@finished}/>
      }
      <Bar class="at-none" name="None" people={found.at_none} total={@finished}/>
    </ul>
    <div class="footnote muted">
      <p>
        "None means that no theory matches every answer. "
        if has_checks {
          "One disagreement with a check is enough for None."
        } else {
          "It's 0 because people are only asked about examples that the remaining theories disagree on, so either answer leaves at least one. To let a theory fail, make a copy of this study and set Checking questions on its Design tab."
        }
      </p>
      <p>
        "Ending at a theory means that it fits the answers given, and not that the person would agree with its other verdicts."
      </p>
      if @tied > 0 {
        <p>"Tied means that several theories fit, and no example tells them apart."</p>
      }
      <ul class="ties">
        for i, tie in found.ties key i {
          <li>
            <Names names={tie.names}/>
            ": {tie.people.with_noun("person", "people")}"
          </li>
        }
      </ul>
    </div>
  </section>
}

view Names(names: [Text]) {
  for at, name in names key at {
    if at > 0 { {wording.between_names} }
    <strong>{wording.written(name)}</strong>
  }
}

view Bar(name: Str, people: Int, total: Int, ...li) {
  live percent = if total == 0 { 0 } else { (people * 100 + total / 2) / total }

  <li ...>
    <span class="bar-name">{name}</span>
    <div class="bar-track"><div class="bar-fill" style.width="{@percent}%"></div></div>
    <strong class="number">{people.with_commas()}</strong>
    <span class="number muted">"{@percent}%"</span>
  </li>
}

view HeldUpList(groups: [HeldUp]) {
  <section class="held-up">
    <hgroup>
      <h2>"How the theories held up"</h2>
      <p>"Of the people who finished and had at least one check."</p>
    </hgroup>
    if groups.is_empty() { <p class="empty">"Nobody has been checked yet."</p> }
    for group in groups key group.names[0] { <HeldUpCard group={group}/> }
  </section>
}

view HeldUpCard(group: HeldUp) {
  live columns = [
    data_table.column("example", "Example", sortable: false, cell_class: "wrap"),
    data_table.column("expected", "Expected", sortable: false, width: 150),
    data_table.column("disagreed", "Disagreed", sortable: false, width: 130),
  ]
  live table = data_table.table(group.examples, it => it.example, @columns)

  <div class="card stack tight">
    <h3><Names names={group.names}/></h3>
    <p>
      "{group.checked.with_commas()} checked, {group.agreed.with_commas()} agreed with every check"
    </p>
    <data_table.Table table={@table} label="Checks of {wording.either_of(group.names)}">
      view cell(check, field) {
        match field {
          "expected" => <VerdictBadge verdict={check.expected}/>
          else => "{@table.cell_text(check, field)}"
        }
      }
    </data_table.Table>
  </div>
}

view Participants(participants: List<Participant>, has_checks: Bool) {
  live columns = [
    data_table.column("number", "Participant", width: 130),
    data_table.column("standing", "Status", filter: true),
    data_table.column("ended_at", "Ended at", filter: true, cell_class: "wrap"),
    data_table.column("checks", "Checks"),
    data_table.column("answer_count", "Answers"),
  ].filter(column => has_checks or column.field != "checks")
  live table = data_table.table(participants, it => "{it.number}", @columns)

  <section>
    <h2>"Participants"</h2>
    <data_table.DataTable table={@table} label="Participants">
      view cell(participant, field) {
        match field {
          "standing" => "{label_of(participant.standing)}"
          else => "{@table.cell_text(participant, field)}"
        }
      }
    </data_table.DataTable>
  </section>
}
