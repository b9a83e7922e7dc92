import ../rules/changes { Forward }
import ./change_dialog { ChangeDialog, Proposal, Snag, draft_of, read_optional_address }
import ./replacements { Replacements }

pub view DeadEndsDialog(ends: [Text]) {
  var typed: List<Text> = List.filled(ends.size, "")
  live draft = draft_of(() => propose(ends, @typed))

  <ChangeDialog
    title="Mend {ends.size.with_noun("dead end", "dead ends")}"
    intro="Each one that's given a replacement gets a forward to it."
    accept="Add forwards"
    draft={@draft}
  >
    <Replacements paths={ends} typed={edit @typed}/>
  </ChangeDialog>
}

fn propose(ends: [Text], typed: [Text]) -> Proposal {
  var forwards = List<Forward>()
  for i, from in ends {
    if read_optional_address(typed[i]) is some(to) { forwards.push(Forward { from, to }) }
  }

  if forwards.is_empty() { fail Snag.unfinished("Choose a replacement.") }
  summary = "Mended {forwards.size.with_noun("dead end", "dead ends")}."
  Proposal { change: :forward(forwards), summary }
}
