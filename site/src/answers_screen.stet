// Every answer in a study, with the reason that was given for it.
import extra/data_table
import ../../src/results
import ./study_layout { StudyLayout }
import ./verdicts { VerdictBadge }

view AnswersScreen(id: Text) at "/studies/{id}/answers" in StudyLayout {
  live answers = await Server.results.answers(id)
  live has_checks = await Server.results.has_checks(id)
  live columns = [
    data_table.column("participant", "Participant", width: 130),
    data_table.column("example", "Example", filter: true, cell_class: "wrap"),
    data_table.column("verdict", "Answer", filter: true),
    data_table.column("check", "Check", filter: true),
    data_table.column("reason", "Reason", cell_class: "wrap"),
  ].filter(column => @has_checks or column.field != "check")
  live table = data_table.table(@answers, it => "{it.participant} {it.example}", @columns)

  <data_table.DataTable table={@table} label="Answers given" empty="Nobody has answered yet.">
    view cell(answer, field) {
      match field {
        "verdict" => <VerdictBadge verdict={answer.verdict}/>
        "check" => if answer.check is some(check) {
          <span class="badge" class.warning={check is :disagrees}>
            {@table.cell_text(answer, field)}
          </span>
        }
        "reason" => <span class="reason">{answer.reason}</span>
        else => "{@table.cell_text(answer, field)}"
      }
    }
  </data_table.DataTable>
}
