// A row for each example, and a column for each theory.
import calls
import fields
import extra/data_table
import widgets/dialog
import ../../share/design { Design, Example, Theory, Verdict }
import ../../src/designing { Cell }
import ./design_forms { EditButtons, ExampleDialog }
import ./verdicts { ExampleCode, VerdictBadge, VerdictIcon }

data Row { example: Example }
Row is fields.Fields

pub view VerdictTable(study_id: Text, design: Design, is_frozen: Bool) {
  live rows = design.examples.map(example => Row { example })
  live columns = [
    data_table.column("example.label", "Example", sortable: false, cell_class: "wrap"),
  ] + design.theories.map(theory => data_table.column(theory.id, theory.name, has_data: false))
  live table = data_table.table(@rows, row => row.example.id, @columns)
  var edited_id: Text? = none

  <data_table.Table table={@table} label="Verdicts" class="verdict-table pin-first">
    view cell(row, field) {
      if design.theories.first_where(it => it.id == field) is some(theory) {
        if not is_frozen {
          <VerdictPicker study_id={study_id} theory={theory} example={row.example}/>
        } else if theory.verdicts.get(row.example.id) is some(verdict) {
          <VerdictBadge verdict={verdict}/>
        }
      } else {
        <ExampleCell
          study_id={study_id}
          example={row.example}
          is_frozen={is_frozen}
          on.edit={@edited_id = row.example.id}
        />
      }
    }
  </data_table.Table>
  if @rows.size > 10 { <data_table.Footer table={@table}/> }
  if design.examples.first_where(it => it.id == @edited_id) is some(example) {
    <ExampleDialog study_id={study_id} example={example} on.close={@edited_id = none}/>
  }
}

view ExampleCell(study_id: Text, example: Example, is_frozen: Bool, on.edit) {
  live decision = calls.deciding_on(example)

  action remove() {
    skip if running

    detail = "The verdicts on it will go too."
    if await dialog.confirm(
      "Remove {example.label}?",
      detail: detail,
      accept: "Remove",
      is_destructive: true,
    ) {
      await Server.designing.remove_example(study_id, @decision.seen)
    }
  }

  <div class="example-cell">
    <div class="title-row">
      <strong>{example.label}</strong>
      if not is_frozen {
        <EditButtons name={example.label} on.edit={on.edit()} on.remove={remove()}/>
      }
    </div>
    <ExampleCode code={example.code}/>
  </div>
}

view VerdictPicker(study_id: Text, theory: Theory, example: Example) {
  live cell = Cell { study_id, theory_id: theory.id, example_id: example.id }

  // A choice shows at once, and goes back if the server refuses it.
  live pending = Server.designing.set_verdict.pending_for(@cell)?.verdict
  live shown: Verdict? = if @pending is none { theory.verdicts.get(example.id) } else { @pending }

  <div class="verdict-picker" class.missing={@shown is none}>
    for verdict in Verdict.all key verdict {
      <button
        class="plain verdict-{verdict.name}"
        title={verdict.label}
        aria-label="{example.label} is {verdict.name} by {theory.name}"
        aria-pressed={@shown == verdict}
        on.click={Server.designing.set_verdict(@cell, verdict)}
      >
        <VerdictIcon verdict={verdict}/>
      </button>
    }
  </div>
}
