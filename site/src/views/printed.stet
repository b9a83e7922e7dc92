import fields
import icons { Icon }
import extra/data_table { DataTable, column }
import ../dialogs/jobs
import ../register
import ../rules/survey
import ./parts { AddressLink, OutcomeLabel, outcome_column }

data Row { path: Text, note: Text, end: Text, outcome: survey.Outcome }

pub Row is fields.Fields

pub view PrintedLinks() {
  live rows = register.site.printed.map((path, note) => row_for(path, note))
  live columns = [
    column("path", "Short link"),
    column("note", "Printed on", cell_class: "wrap"),
    column("end", "Ends at"),
    outcome_column(),
  ]
  live table =
    data_table.table(@rows, row => row.path, @columns, default_sort: "path", selectable: true)
  live chosen = @table.selected_rows().map(row => row.path)

  <header>
    <hgroup>
      <h1>"Printed links"</h1>
      <p>"Paper can't be edited, so a change that would break one of these is refused."</p>
    </hgroup>
    <button class="primary" on.click={jobs.open(:print)}>
      <Icon name={icons.plus}/>"Add a printed link…"
    </button>
  </header>
  <DataTable table={@table} label="Printed links" empty="No printed links are registered yet.">
    view buttons() {
      <button disabled={@chosen.is_empty()} on.click={jobs.open(:out_of_print(@chosen))}>
        "Out of print…"
      </button>
    }
    view cell(row, field) {
      match field {
        "outcome" => <OutcomeLabel outcome={row.outcome}/>
        "note" => "{row.note}"
        else => <AddressLink address={@table.cell_text(row, field)}/>
      }
    }
  </DataTable>
}

fn row_for(path: Text, note: Text) -> Row {
  route = survey.route(register.site, path)
  Row { path, note, end: route.end, outcome: route.outcome }
}
