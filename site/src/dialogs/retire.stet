import ../rules/changes { Retirement }
import ./change_dialog { ChangeDialog, Proposal, draft_of, read_optional_address }
import ./replacements { Replacements }

pub view RetireDialog(pages: [Text]) {
  var typed: List<Text> = List.filled(pages.size, "")
  live draft = draft_of(() => propose(pages, @typed))

  <ChangeDialog
    title="Retire {pages.size.with_noun("page", "pages")}"
    intro="Say where each page's visitors should go. One that a printed link reaches has to have a replacement."
    accept="Retire"
    draft={@draft}
  >
    <Replacements paths={pages} typed={edit @typed}/>
  </ChangeDialog>
}

fn propose(pages: [Text], typed: [Text]) -> Proposal {
  var retirements = List<Retirement>()
  for i, page in pages {
    retirements.push(Retirement { page, replacement: read_optional_address(typed[i]) })
  }

  Proposal {
    change: :retire(retirements),
    summary: "Retired {pages.size.with_noun("page", "pages")}.",
  }
}
