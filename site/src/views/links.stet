// The links in the site's own pages that are broken, or that work only thanks to a forward.
import fields
import icons { Icon }
import extra/data_table { DataTable, column }
import ../register
import ../rules/changes { Link }
import ../rules/survey
import ./parts { AddressLink, OutcomeLabel, outcome_column }

data Row { page: Text, target: Text, end: Text, outcome: survey.Outcome }

pub Row is fields.Fields

pub view PageLinks() {
  live every_link = survey.links(register.site)
  live rows = @every_link.map(link => row_for(link)).filter(row => row.outcome != :live)
  live columns = [
    column("page", "On the page"), column("target", "Links to"), column("end", "Change it to"),
    outcome_column(),
  ]
  live table = data_table.table(@rows, row => "{row.page} {row.target}", @columns, selectable: true)

  fn mark_done() {
    links = @table.selected_rows().map(row => Link { page: row.page, target: row.target })
    register.make_change(
      :mend_links(links),
      "Marked {links.size.with_noun("link", "links")} as edited.",
    )
    @table.clear_selection()
  }

  <header>
    <hgroup>
      <h1>"Page links"</h1>
      <p>
        "Out of date: {@rows.size.with_commas()} of {@every_link.size.with_commas()}. Edit each one on your site, and then tick it off here."
      </p>
    </hgroup>
  </header>
  <DataTable table={@table} label="Page links" empty="No links need editing.">
    view buttons() {
      <button disabled={@table.selected.is_empty()} on.click={mark_done()}>
        <Icon name={icons.check}/>"Mark as edited"
      </button>
    }
    view cell(row, field) {
      match field {
        "outcome" => <OutcomeLabel outcome={row.outcome}/>
        "end" if row.outcome is :broken => <span class="muted">"Take it out"</span>
        else => <AddressLink address={@table.cell_text(row, field)}/>
      }
    }
  </DataTable>
}

fn row_for(link: Link) -> Row {
  route = survey.route(register.site, link.target)
  Row { page: link.page, target: link.target, end: route.end, outcome: route.outcome }
}
