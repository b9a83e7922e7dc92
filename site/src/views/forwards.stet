import fields
import icons { Icon }
import extra/data_table { DataTable, column }
import ../dialogs/jobs
import ../register
import ../rules/survey
import ./parts { AddressLink, OutcomeLabel, outcome_column }
import ./to_do

data Row { from: Text, to: Text, end: Text, hops: Int, outcome: survey.Outcome }

pub Row is fields.Fields

pub view Forwards() {
  live rows = register.site.forwards.written().map((from, to) => row_for(from, to))
  live columns = [
    column("from", "Old address"),
    column("to", "Forwards to"),
    column("end", "Ends at"),
    column("hops", "Hops"),
    outcome_column(),
  ]
  live table =
    data_table.table(@rows, row => row.from, @columns, default_sort: "from", selectable: true)
  live chosen = @table.selected_rows().map(row => row.from)
  live chosen_chains = @chosen.filter(from => survey.route(register.site, from).is_chain())

  task clear_ticks {
    restart on @rows

    @table.clear_selection()
  }

  <header>
    <hgroup>
      <h1>"Forwards"</h1>
      <p>"Every old address, and where its visitors are sent."</p>
    </hgroup>
    <button class="primary" on.click={jobs.open(:forward(""))}>
      <Icon name={icons.plus}/>"Add a forward…"
    </button>
  </header>
  <DataTable table={@table} label="Forwards" empty="There are no forwards yet.">
    view buttons() {
      <button disabled={@chosen_chains.is_empty()} on.click={to_do.shorten(copy @chosen_chains)}>
        <Icon name={icons.scissors}/>"Shorten"
      </button>
      <button disabled={@chosen.is_empty()} on.click={jobs.open(:remove_forwards(@chosen))}>
        <Icon name={icons.trash}/>"Remove…"
      </button>
    }
    view cell(row, field) {
      match field {
        "outcome" => <OutcomeLabel outcome={row.outcome}/>
        "hops" => "{row.hops}"
        else => <AddressLink address={@table.cell_text(row, field)}/>
      }
    }
  </DataTable>
}

fn row_for(from: Text, to: Text) -> Row {
  route = survey.route(register.site, from)
  Row { from, to, end: route.end, hops: route.hops, outcome: route.outcome }
}
