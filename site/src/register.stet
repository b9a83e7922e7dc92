// The site that's being worked on, with its history. It's saved in the browser after each change.
import json
import storage
import extra/undo
import widgets/toasts
import ./rules/changes { Change }
import ./rules/refusal { Refusal }
import ./rules/sample
import ./rules/saved { Saved, reopen }
import ./rules/site { Site }
import ./rules/suggest { Finder }
import ./rules/survey { Survey }
import ./save_guard { OtherSave, SaveGuard }

const max_undo_steps = 50
const register_key = "register"
const replaced_key = "replaced"

// `summary` says what was done to get this version.
type Version { site: Site, summary: Text = "" }

live register_slot =
  storage.slot(register_key, Saved(sample.museum()), from_text: text => reopen(text)?.saved)

live replaced_slot = storage.slot<Saved?>(replaced_key, none, shows_notice: false)
var register_guard = SaveGuard<Saved>.new(register_key)
var replaced_guard = SaveGuard<Saved?>.new(replaced_key)

live register_watch =
  storage.watch(register_key, on.outside_change: take_up(@register_guard.catch_up()))

live replaced_watch =
  storage.watch(replaced_key, on.outside_change: take_up_replaced(@replaced_guard.catch_up()))

// The last register that another took the place of.
pub var replaced = @replaced_slot.value

pub live is_unsaved = @register_guard.unsaved is not none
pub live is_replaced_unsaved = @replaced_guard.unsaved is not none
pub var is_unreadable = @register_slot.is_unreadable
pub var unreadable_texts = List<Text>()

// This tab's unsaved versions that gave way to another tab's work, oldest first.
pub var dropped = List<Saved>()

var current = Version { site: reopen(@register_guard.seen else "")?.site else sample.museum() }
var history = undo.History<Version>.new(max_undo_steps)

pub live site = @current.site
pub live survey = Survey(@site)
pub live finder = Finder(@site)
pub live page_paths = @site.pages.keys().sorted()
pub live is_sample = @site.domain == sample.domain
pub live can_undo = @history.can_undo()
pub live can_redo = @history.can_redo()

pub fn make_change(change: Change, summary: Str) {
  claim before replace_site(next, _) {
    last changes.apply(_, asked) returned made
      and identical(asked, change)
      and identical(made, next)
  }

  changed = changes.apply(@site, change) catch Refusal(refusal) {
    toasts.show(refusal.message(), kind: :error)
    return
  }

  replace_site(changed, summary)
}

// Puts another register in this one's place, and keeps this one unless it's the sample.
pub fn start_over(take next: Site, summary: Str) -> ignorable Bool {
  newly_replaced: Saved? = if @is_sample { none } else { Saved(@site) }

  // This comes first, so that the browser never needs room for two copies of the old one.
  if not replace_site(next, summary) { return false }
  if newly_replaced is some(saved) { save_replaced(saved) }
  true
}

// Returns false if another tab has saved first, so that this change is dropped.
pub fn replace_site(take next: Site, summary: Str) -> ignorable Bool {
  @history.record(@current)
  @current = Version { site: next, summary }
  save(summary)
}

pub fn go_back() {
  summary = copy @current.summary
  if @history.undo(edit @current) { save("Undone: {summary}") }
}

pub fn go_forward() {
  if @history.redo(edit @current) { save("Redone: {@current.summary}") }
}

fn save(news: Str) -> ignorable Bool {
  (guard, other_save) = @register_guard.save(@register_slot, Saved(@current.site))
  @register_guard = guard
  if take_up(other_save) {
    toasts.show("That wasn't done, since another tab had saved first.", kind: :error)
    return false
  }

  if not @is_unsaved { @is_unreadable = false }
  toasts.show(news, kind: :success)
  true
}

fn save_replaced(take saved: Saved) {
  (guard, other_save) = @replaced_guard.save(@replaced_slot, saved)
  @replaced_guard = guard
  if not take_up_replaced(other_save) { @replaced = saved }
}

// Shows what another tab has saved, and returns false if none has. Undoing from here would erase
// its work.
fn take_up(other_save: OtherSave<Saved>?) -> ignorable Bool {
  other = other_save else return false
  @dropped.extend(other.dropped)
  found = reopen(other.text else "")?.site
  @is_unreadable = other.text is not none and found is none
  @current = Version { site: found else sample.museum() }
  @history.clear()
  true
}

fn take_up_replaced(other_save: OtherSave<Saved?>?) -> ignorable Bool {
  other = other_save else return false
  @dropped.extend(other.dropped.filter_map(it => copy it))
  @replaced = json.try_decode<Saved>(other.text else "")
  true
}

// A text that can't be read stays where it is until the next save. The slot then sets it aside, as
// "register.unread", or as "register.unread.2" and so on if that's taken.
task find_unreadable_texts {
  restart on @is_unreadable

  var keys = Storage.keys(:local).filter(key => key.starts_with("{register_key}.unread"))
  if @is_unreadable { keys.push(register_key) }
  @unreadable_texts = Set.of(keys.filter_map(key => Storage.get(:local, key))).into_list()
}
