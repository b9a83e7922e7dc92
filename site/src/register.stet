// The site that's being worked on, with its history. It's saved in the browser after each change.
import json
import storage
import extra/undo
import widgets/toasts
import ./rules/changes { Change }
import ./rules/refusal { Refusal }
import ./rules/sample
import ./rules/saved { Saved, reopen }
import ./rules/site { Site }
import ./rules/suggest { Finder }
import ./rules/survey { Survey }

const max_undo_steps = 50
const storage_key = "register"
const replaced_key = "replaced"

// `summary` says what was done to get this version.
type Version { site: Site, summary: Text = "" }

// The slots do the saving. One stops following other tabs once a save has failed, so this file does
// that itself.
live stored =
  storage.slot(storage_key, Saved(sample.museum()), from_text: text => reopen(text)?.saved)

live kept = storage.slot<Saved?>(replaced_key, none, shows_notice: false)
live register_saves = storage.watch(storage_key, on.outside_change: catch_up())
live replaced_saves = storage.watch(replaced_key, on.outside_change: catch_up_on_replaced())

// The stored texts, as this tab last read or wrote them.
var seen = Storage.get(:local, storage_key)
var seen_replaced = Storage.get(:local, replaced_key)

pub var is_unsaved = false
pub var is_replaced_unsaved = false
pub var replaced = @kept.value
pub var is_unreadable = @stored.is_unreadable
pub var unreadable_texts = List<Text>()

// This tab's unsaved versions that gave way to another tab's work, oldest first.
pub var dropped = List<Saved>()

var current = Version { site: reopen(@seen else "")?.site else sample.museum() }
var history = undo.History<Version>.new(max_undo_steps)

pub live site = @current.site
pub live survey = Survey(@site)
pub live finder = Finder(@site)
pub live page_paths = @site.pages.keys().sorted()
pub live is_sample = @site.domain == sample.domain
pub live can_undo = @history.can_undo()
pub live can_redo = @history.can_redo()

pub fn make_change(change: Change, summary: Str) {
  claim before replace_site(next, _) {
    last changes.apply(_, asked) returned made
      and identical(asked, change)
      and identical(made, next)
  }

  changed = changes.apply(@site, change) catch Refusal(refusal) {
    toasts.show(refusal.message(), kind: :error)
    return
  }

  replace_site(changed, summary)
}

// Puts another register in this one's place, and keeps this one unless it's the sample.
pub fn start_over(take next: Site, summary: Str) -> ignorable Bool {
  outgoing: Saved? = if @is_sample { none } else { Saved(@site) }

  // This comes first, so that the browser never needs room for two copies of the old one.
  if not replace_site(next, summary) { return false }
  if outgoing is some(saved) { keep(saved) }
  true
}

// Returns false if another tab has saved first, so that this change is dropped.
pub fn replace_site(take next: Site, summary: Str) -> ignorable Bool {
  @history.record(@current)
  @current = Version { site: next, summary }
  save(summary)
}

pub fn go_back() {
  summary = copy @current.summary
  if @history.undo(edit @current) { save("Undone: {summary}") }
}

pub fn go_forward() {
  if @history.redo(edit @current) { save("Redone: {@current.summary}") }
}

fn save(news: Str) -> ignorable Bool {
  version = Saved(@current.site)

  // A tab that was frozen may not have heard of another's save.
  if catch_up() {
    @dropped.push(version)
    toasts.show("That wasn't done, since another tab had saved first.", kind: :error)
    return false
  }

  @stored.set(version)
  @seen = Storage.get(:local, storage_key)
  @is_unsaved = @stored.has_failed
  if not @is_unsaved { @is_unreadable = false }
  toasts.show(news, kind: :success)
  true
}

fn keep(take outgoing: Saved) {
  if catch_up_on_replaced() { return @dropped.push(outgoing) }
  @kept.set(outgoing)
  @seen_replaced = Storage.get(:local, replaced_key)
  (@replaced, @is_replaced_unsaved) = (outgoing, @kept.has_failed)
}

// Takes up what another tab has saved, and returns false if none has. Undoing from here would erase
// its work.
fn catch_up() -> ignorable Bool {
  text = Storage.get(:local, storage_key)
  if replace(edit @seen, text) == text { return false }
  if @is_unsaved { @dropped.push(@stored.value) }
  found = reopen(text else "")?.site
  (@is_unsaved, @is_unreadable) = (false, text is not none and found is none)
  @current = Version { site: found else sample.museum() }
  @history.clear()
  true
}

fn catch_up_on_replaced() -> ignorable Bool {
  text = Storage.get(:local, replaced_key)
  if replace(edit @seen_replaced, text) == text { return false }
  if @is_replaced_unsaved and @replaced is some(saved) { @dropped.push(saved) }
  (@replaced, @is_replaced_unsaved) = (json.try_decode<Saved>(text else ""), false)
  true
}

// A text that can't be read stays where it is until the next save. The slot then sets it aside, as
// "register.unread", or as "register.unread.2" and so on if that's taken.
task find_unreadable_texts {
  restart on @is_unreadable

  var keys = Storage.keys(:local).filter(key => key.starts_with("{storage_key}.unread"))
  if @is_unreadable { keys.push(storage_key) }
  @unreadable_texts = Set.of(keys.filter_map(key => Storage.get(:local, key))).into_list()
}
