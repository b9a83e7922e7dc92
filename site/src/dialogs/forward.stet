import ../register
import ../rules/changes { Forward }
import ../rules/section_forwards { SectionForward, pattern, read_section }
import ../views/parts { AddressField }
import ./change_dialog { ChangeDialog, Proposal, draft_of, read_address, read_target }

pub view ForwardDialog(path: Str) {
  var from: Text = path
  var to = ""
  live draft = draft_of(() => propose(@from, @to))

  <ChangeDialog
    title="Forward an address"
    intro="Send its visitors to a live page, or to another website. For a whole section, forward /old/* to /new/* or to one address."
    accept="Save forward"
    draft={@draft}
  >
    <div class="pair">
      <label>
        "Old address"
        <input class="address" placeholder="/old-page" autocapitalize="off" value={edit @from}/>
      </label>
      <label>
        "Forward to"
        <AddressField
          autofocus={not path.is_empty()}
          text={@to}
          choices={register.page_paths}
          on.input={@to = value}
          on.pick={@to = value}
        />
      </label>
    </div>
  </ChangeDialog>
}

pub view RemoveForwardsDialog(paths: [Text]) {
  live counted = paths.size.with_noun("forward", "forwards")
  live proposal = Proposal { change: :remove_forwards(paths), summary: "Removed {@counted}." }
  live proviso = if register.site.forwards.sections.is_empty() {
    ""
  } else {
    ", unless a section forward takes over"
  }

  <ChangeDialog
    title="Remove {@counted}"
    intro="Anyone who still has one of these addresses will find no page there{@proviso}."
    accept="Remove"
    draft={:ready(@proposal)}
  ></ChangeDialog>
}

fn propose(typed_from: Str, typed_to: Str) -> Proposal {
  prompt = "Choose where it should lead."
  if read_section(typed_from, register.site.domain) is some(section) {
    target = read_target(typed_to, prompt)
    return Proposal {
      change: :forward_section(SectionForward { section, target }),
      summary: "Forwarded {pattern(section)} to {target.written()}.",
    }
  }

  from = read_address(typed_from, "Give the old address.")
  to = read_address(typed_to, prompt)
  Proposal { change: :forward([Forward { from, to }]), summary: "Forwarded {from} to {to}." }
}
