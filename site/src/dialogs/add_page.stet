import ./change_dialog { ChangeDialog, Proposal, draft_of, read_address }

pub view AddPageDialog(path: Str) {
  var typed: Text = path
  var title = ""
  live draft = draft_of(() => propose(@typed, @title))

  <ChangeDialog
    title="Add a page"
    intro="Register a page that's live, or soon will be."
    accept="Add page"
    draft={@draft}
  >
    <div class="pair">
      <label>
        "Page address"
        <input class="address" placeholder="/about/team" autocapitalize="off" value={edit @typed}/>
      </label>
      <label>"Page title" <input value={edit @title}/></label>
    </div>
  </ChangeDialog>
}

fn propose(typed: Str, title: Str) -> Proposal {
  path = read_address(typed, "Give the page an address.")
  Proposal { change: :add_page(path, title.trim()), summary: "Added {path}." }
}
