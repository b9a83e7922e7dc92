import ../register
import ../views/parts { AddressField }
import ./change_dialog { ChangeDialog, Proposal, draft_of, read_address, read_optional_address }

pub view PrintDialog() {
  var link = ""
  var target = ""
  var note = ""
  live draft = draft_of(() => propose(@link, @target, @note))

  <ChangeDialog
    title="Register a printed link"
    intro="From now on, the page that it reaches can't go without a replacement."
    accept="Register link"
    draft={@draft}
  >
    <div class="pair">
      <label>
        "Printed address"
        <input class="address" placeholder="/map" autocapitalize="off" value={edit @link}/>
      </label>
      <label>
        "Forward to"
        <AddressField
          placeholder="Where it leads now"
          text={@target}
          choices={register.page_paths}
          on.input={@target = value}
          on.pick={@target = value}
        />
      </label>
    </div>
    <label>"Where it's printed" <input placeholder="Spring brochure" value={edit @note}/></label>
  </ChangeDialog>
}

pub view OutOfPrintDialog(paths: [Text]) {
  live counted = paths.size.with_noun("link", "links")
  live proposal = Proposal {
    change: :unmark_printed(paths),
    summary: "Marked {@counted} as out of print.",
  }

  <ChangeDialog
    title="Mark {@counted} as out of print"
    intro="Do this only when nobody has a printed copy any more."
    accept="Stop protecting"
    draft={:ready(@proposal)}
  >
    <p class="alert warning">"Later changes will be free to break {paths.join(", ")}."</p>
  </ChangeDialog>
}

fn propose(typed_link: Str, typed_target: Str, note: Str) -> Proposal {
  link = read_address(typed_link, "Give the address as it's printed.")
  target = read_optional_address(typed_target)
  Proposal {
    change: :mark_printed(link, note.trim(), target),
    summary: "Registered {link} as printed.",
  }
}
