import ../register
import ../views/parts
import ./change_dialog { ChangeDialog, Proposal }

pub view CombineDialog(pages: [Text]) {
  // The page that most others link to is the likeliest to stay.
  var kept: Text = pages.min_by(page => -register.survey.inbound_to(page).links.size) else ""
  live proposal = Proposal {
    change: :combine(pages, @kept),
    summary: "Combined {pages.size} pages into {@kept}.",
  }

  <ChangeDialog
    title="Combine {pages.size} pages"
    intro="The page that stays takes on the others' visitors and links."
    accept="Combine"
    draft={:ready(@proposal)}
  >
    <fieldset>
      <legend>"Which page stays?"</legend>
      for page in pages {
        <label>
          <input
            type="radio"
            name="kept"
            aria-label="Keep {page}"
            checked={page == @kept}
            on.change={@kept = page}
          />
          <span>
            <span class="address">{page}</span>" "<span class="muted">{parts.title_of(page)}</span>
          </span>
        </label>
      }
    </fieldset>
  </ChangeDialog>
}
