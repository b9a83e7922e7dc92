import widgets/combobox { MultiSelect, Option }
import ../register
import ../views/parts
import ./change_dialog { ChangeDialog, Proposal, Snag, draft_of }

// More pages can be added here, since the table forgets its ticks at each new search.
pub view CombineDialog(ticked: [Text]) {
  var pages: List<Text> = ticked
  var search = ""
  var picked = ""
  live kept = if @pages.has(@picked) { @picked } else { most_linked(@pages) else "" }
  live offered = parts.matching(register.page_paths.filter(page => not @pages.has(page)), @search)
  live draft = draft_of(() => propose(@pages, @kept))

  <ChangeDialog
    title="Combine pages"
    intro="The page that stays takes on the others' visitors and links."
    accept="Combine"
    draft={@draft}
  >
    <MultiSelect
      aria-label="Pages to combine"
      placeholder="Add a page"
      chosen={as_options(@pages)}
      options={as_options(@offered)}
      on.search={@search = value}
      on.change={@pages = value.map(option => option.value)}
    />
    if not @pages.is_empty() {
      <fieldset>
        <legend>"Which page stays?"</legend>
        for page in @pages {
          <label>
            <input
              type="radio"
              name="kept"
              aria-label="Keep {page}"
              checked={page == @kept}
              on.change={@picked = page}
            />
            <span>
              <span class="address">{page}</span>" "
              <span class="muted">{parts.title_of(page)}</span>
            </span>
          </label>
        }
      </fieldset>
    }
  </ChangeDialog>
}

fn most_linked(pages: [Text]) -> Text? {
  pages.min_by(page => -register.survey.inbound_to(page).links.size)
}

fn as_options(pages: [Text]) -> List<Option> {
  pages.map(page => Option { value: page, label: page })
}

fn propose(pages: [Text], kept: Str) -> Proposal {
  if pages.size < 2 { fail Snag.unfinished("Choose at least two pages.") }
  Proposal { change: :combine(pages, kept), summary: "Combined {pages.size} pages into {kept}." }
}
