// The frame of every dialog that changes the site. It tries the change as the fields are filled in,
// and shows either what it would do or why it's refused.
import widgets/dialog
import ../register
import ../rules/address { is_outside }
import ../rules/changes { Change, Forward }
import ../rules/impact { Impact }
import ../rules/refusal { Refusal }
import ../rules/section_forwards { Target, has_star_in_query, star_refusal }
import ./jobs

const max_listed = 100

pub data Proposal { change: Change, summary: Text }

// Why the fields don't make a change yet. Only a mistake is shown as an error.
pub type Snag = unfinished(Text) | mistake(Text)
pub type Draft = ready(Proposal) | stuck(Snag)

type Preview = fine(Impact) | stuck(Snag)

// `prompt` asks for the address, if it's blank.
pub fn read_address(typed: Str, prompt: Str) -> Text {
  read_optional_address(typed) else fail Snag.unfinished(prompt)
}

pub fn read_optional_address(typed: Str) -> Text? {
  if typed.is_blank() { return none }
  found = address.parse(typed, register.site.domain)
    else fail Snag.mistake("“{typed.trim()}” isn't an address. One starts with / or https://.")
  if address.is_pattern(typed, found) { fail Snag.mistake(address.pattern_refusal) }
  refuse_doubt(typed, found)
  found
}

// Reads a section forward's target, which may be a whole section.
pub fn read_target(typed: Str, prompt: Str) -> Target {
  if has_star_in_query(typed) { fail Snag.mistake(star_refusal) }
  target = Target.read(typed, register.site.domain) else {
    // If this doesn't say what's wrong, it's a pattern on another website.
    _ = read_address(typed, prompt)
    fail Snag.mistake(address.pattern_refusal)
  }

  refuse_doubt(typed, target.address)
  target
}

fn refuse_doubt(typed: Str, found: Text) {
  // A known short link is no guess, and the change is refused with a better reason.
  if address.is_guess(typed, found) and not register.site.knows_link(found) {
    fail Snag.mistake(address.guess_refusal(typed))
  }

  if address.has_ending(typed) and not is_outside(found) {
    fail Snag.mistake("Leave off the part from ? or #, since only paths are told apart.")
  }
}

pub fn draft_of(propose: fn() -> Proposal fails Snag) -> Draft {
  :ready(propose() catch snag { return :stuck(snag) })
}

// A click outside doesn't close it, since that would lose what has been typed.
pub view ChangeDialog(title: Str, intro: Str, accept: Str, draft: Draft, children: view()) {
  live preview = try_out(draft)

  fn save() {
    :ready(proposal) = draft else return
    if @preview is :stuck(_) { return }
    register.make_change(proposal.change, proposal.summary)
    jobs.close()
  }

  <dialog.AlertDialog class="change" aria-label={title} on.close={jobs.close()}>
    <form on.submit={save()}>
      <hgroup><h2>{title}</h2><p>{intro}</p></hgroup>
      children()
      <div class="preview" role="status">
        match @preview {
          :fine(impact) => <Effects impact={impact}/>
          :stuck(:unfinished(prompt)) => <p class="muted">{prompt}</p>
          :stuck(:mistake(why)) => <p class="alert danger">{why}</p>
        }
      </div>
      <footer>
        <button type="button" on.click={jobs.close()}>"Cancel"</button>
        <button class="primary" disabled={@preview is :stuck(_)}>{accept}</button>
      </footer>
    </form>
  </dialog.AlertDialog>
}

fn try_out(draft: Draft) -> Preview {
  match draft {
    :stuck(snag) => :stuck(snag)
    :ready(proposal) => {
      after = changes.apply(register.site, proposal.change) catch Refusal(refusal) {
        return :stuck(:mistake(refusal.message()))
      }

      :fine(Impact(register.site, after))
    }
  }
}

view Effects(impact: Impact) {
  ends = impact.new_dead_ends

  if not ends.is_empty() {
    <p class="alert warning">
      "This leaves {ends.size.with_noun("new dead end", "new dead ends")}: {ends.join(", ")}"
    </p>
  }
  <ForwardList class="added" title="New forwards" forwards={impact.added}/>
  <ForwardList class="repointed" title="Forwards that change" forwards={impact.repointed}/>
  <ForwardList class="removed" title="Forwards that go" forwards={impact.removed}/>
  <ForwardList
    class="taken-over"
    title="Where section forwards take over"
    forwards={impact.taken_over}
  />
  <ForwardList
    class="printed"
    title="Printed links that end somewhere new"
    forwards={impact.printed}
  />
  if impact == (Impact {}) { <p class="muted">"No forwards change."</p> }
}

view ForwardList(title: Str, forwards: [Forward], ...div) {
  if forwards.is_empty() { return }
  <div ...>
    <h3>"{title} ({forwards.size.with_commas()})"</h3>
    <ul>
      for forward in forwards[..min(forwards.size, max_listed)] key forward.from {
        <li class="address">
          <span>{forward.from}</span><span class="muted">" → "</span><b>{forward.to}</b>
        </li>
      }
    </ul>
    if forwards.size > max_listed {
      <small class="muted">"These are the first {max_listed}."</small>
    }
  </div>
}
