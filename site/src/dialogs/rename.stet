import ../register
import ../rules/address { is_outside }
import ../rules/changes
import ../rules/grouping
import ../rules/refusal { Refusal }
import ../rules/section_forwards { SectionForward }
import ../views/parts { AddressField }
import ./change_dialog { ChangeDialog, Proposal, Snag, draft_of, read_address }

pub view RenameDialog(section: Str) {
  var from: Text = section
  var to = ""
  var moves_subpages = true
  var forwards_rest = false
  live choices = grouping.all_paths(register.page_paths)
  live draft = draft_of(() => propose(@from, @to, @moves_subpages, @forwards_rest))

  <ChangeDialog
    title="Rename a section or page"
    intro="Each old address gets a forward to its new one."
    accept="Rename"
    draft={@draft}
  >
    <div class="pair">
      <label>
        "Current address"
        <AddressField
          placeholder="/news"
          text={@from}
          choices={@choices}
          on.input={@from = value}
          on.pick={@from = value}
        />
      </label>
      <label>
        "New address"
        <input
          class="address"
          placeholder="/stories"
          autocapitalize="off"
          autofocus={not section.is_empty()}
          value={edit @to}
        />
      </label>
    </div>
    <label>
      <input type="checkbox" checked={edit @moves_subpages}/>"Move the pages beneath it too"
    </label>
    <label>
      <input type="checkbox" checked={edit @forwards_rest}/>"Forward everything else beneath it too"
    </label>
  </ChangeDialog>
}

fn propose(typed_from: Str, typed_to: Str, moves_subpages: Bool, forwards_rest: Bool) -> Proposal {
  from = read_address(typed_from, "Choose what to rename.")
  to = read_address(typed_to, "Give it a new address.")
  if to == from { fail Snag.unfinished("Give it a different address.") }
  if is_outside(to) { fail Snag.mistake(Refusal.outside_site(to).message()) }
  moves = changes.section_moves(register.site, from, to)
    .filter(move => moves_subpages or move.from == from)
  if moves.is_empty() { fail Snag.mistake("There's no page to move at {from}.") }
  Proposal {
    change: if forwards_rest {
      :move_section(moves, SectionForward.between(from, to))
    } else {
      :move(moves)
    },
    summary: "Moved {moves.size.with_noun("page", "pages")} from {from} to {to}.",
  }
}
