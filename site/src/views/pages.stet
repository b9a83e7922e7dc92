import fields
import icons { Icon }
import extra/data_table { DataTable, column }
import ../dialogs/jobs
import ../register
import ../rules/address
import ./parts { AddressLink, PrintBadge }

data Row { path: Text, title: Text, section: Text, links: Int, forwards: Int, printed: Text }
pub Row is fields.Fields

pub view Pages() {
  live rows = register.page_paths.map(path => row_for(path))
  live columns = [
    column("path", "Address"),
    column("title", "Title", cell_class: "wrap"),
    column("section", "Section", filter: true, hidden: true),
    column("links", "Links in"),
    column("forwards", "Forwards in"),
    column("printed", "In print as"),
  ]
  live table = data_table.table(@rows, row => row.path, @columns, selectable: true)
  live chosen = @table.selected_rows().map(row => row.path)

  task clear_ticks {
    restart on @rows

    @table.clear_selection()
  }

  <header>
    <hgroup>
      <h1>"Pages"</h1>
      <p>"Rename a whole section, or tick the pages to combine or retire."</p>
    </hgroup>
    <button on.click={jobs.open(:add_page(""))}><Icon name={icons.plus}/>"Add a page…"</button>
    <button
      class="primary"
      on.click={jobs.open(:rename(if @chosen is [only] { only } else { "" }))}
    >
      <Icon name={icons.folder_pen}/>"Rename a section…"
    </button>
  </header>
  <DataTable table={@table} label="Pages" empty="There are no pages yet. Paste some in.">
    view buttons() {
      <button on.click={jobs.open(:combine(@chosen))}>
        <Icon name={icons.merge}/>"Combine…"
      </button>
      <button disabled={@chosen.is_empty()} on.click={jobs.open(:retire(@chosen))}>
        <Icon name={icons.archive}/>"Retire…"
      </button>
    }
    view cell(row, field) {
      match field {
        "path" => <AddressLink address={row.path}/>
        "printed" => if not row.printed.is_empty() { <PrintBadge text={row.printed}/> }
        else => "{@table.cell_text(row, field)}"
      }
    }
  </DataTable>
}

fn row_for(path: Text) -> Row {
  inbound = register.survey.inbound_to(path)
  Row {
    path,
    title: parts.title_of(path),
    section: address.top_section(path),
    links: inbound.links.size,
    forwards: inbound.forwards.size,
    printed: inbound.printed.join(", "),
  }
}
