// The site that's being worked on, with its history. It's saved in the browser after each change.
import json
import storage
import extra/undo
import widgets/toasts
import ./rules/changes { Change }
import ./rules/sample
import ./rules/saved { Saved }
import ./rules/site { Refusal, Site }
import ./rules/suggest { Finder }
import ./rules/survey { Survey }

const max_undo_steps = 50
const storage_key = "register"

// `summary` says what was done to get this version.
type Version { site: Site, summary: Text = "" }

live stored = storage.slot(
  storage_key,
  Saved(sample.museum()),
  from_text: read_valid,
  on.outside_change: reload(),
)

live kept = storage.slot<Saved?>("replaced", none, shows_notice: false)

pub var unreadable_texts = List<Text>()
var current = Version { site: stored_site() }
var history = undo.History<Version>.new(max_undo_steps)

pub live site = @current.site
pub live survey = Survey(@site)
pub live finder = Finder(@site)
pub live page_paths = @site.pages.keys().sorted()
pub live is_sample = @site.domain == sample.domain
pub live is_unreadable = @stored.is_unreadable
pub live is_unsaved = @stored.has_failed
pub live replaced = @kept.value
pub live is_replaced_unsaved = @kept.has_failed
pub live can_undo = @history.can_undo()
pub live can_redo = @history.can_redo()

pub fn make_change(change: Change, summary: Str) {
  claim before replace_site(next, _) {
    last changes.apply(_, asked) returned made
      and identical(asked, change)
      and identical(made, next)
  }

  changed = changes.apply(@site, change) catch Refusal(refusal) {
    toasts.show(refusal.message(), kind: :error)
    return
  }

  replace_site(changed, summary)
}

// Puts another register in this one's place, and keeps this one unless it's the sample.
pub fn start_over(take next: Site, summary: Str) {
  outgoing: Saved? = if @is_sample { none } else { Saved(@site) }

  // This comes first, so that the browser never needs room for two copies of the old one.
  replace_site(next, summary)
  if outgoing is not none { @kept.set(outgoing) }
}

pub fn replace_site(take next: Site, summary: Str) {
  @history.record(@current)
  @current = Version { site: next, summary }
  save(summary)
}

pub fn go_back() {
  summary = copy @current.summary
  if @history.undo(edit @current) { save("Undone: {summary}") }
}

pub fn go_forward() {
  if @history.redo(edit @current) { save("Redone: {@current.summary}") }
}

fn save(news: Str) {
  @stored.set(Saved(@current.site))
  toasts.show(news, kind: :success)
}

// Another tab has saved, and undoing from here would erase its work.
fn reload() {
  @current = Version { site: stored_site() }
  @history.clear()
}

// A text that can't be read stays where it is until the next save. The slot then sets it aside, as
// "register.unread", or as "register.unread.2" and so on if that's taken.
task find_unreadable_texts {
  restart on @is_unreadable

  var keys = Storage.keys(:local).filter(key => key.starts_with("{storage_key}.unread"))
  if @is_unreadable { keys.push(storage_key) }
  @unreadable_texts = Set.of(keys.filter_map(key => Storage.get(:local, key))).into_list()
}

fn stored_site() -> Site {
  @stored.value.restore() else panic("only a valid site is read")
}

fn read_valid(text: Str) -> Saved? {
  found = try json.try_decode<Saved>(text)
  _ = try found.restore()
  found
}
