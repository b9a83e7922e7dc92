// The rule that no tab saves over work that it hasn't shown. Stet's slots do the saving, but one
// stops following other tabs once a save has failed, so each has a guard that follows them instead.
import json { Json }
import storage

// The text that another tab has stored, which this tab has to take up. `dropped` has this tab's
// unsaved values that gave way to it, oldest first.
pub data OtherSave<T> { text: Text?, dropped: List<T> }

pub type SaveGuard<T: Json + Copy + Owned> {
  key: Text,
  // The stored text, as this tab last read or wrote it.
  pub readonly seen: Text?,
  // This tab's last value, if the browser couldn't save it.
  pub readonly unsaved: T? = none,
}

pub fn SaveGuard.new(key: Str) -> SaveGuard<T> { SaveGuard { key, seen: Storage.get(:local, key) } }

// A tab that was frozen may not have heard of another's save. Then this drops the value, and gives
// that other save. It returns the next guard, since a var can't be edited while a slot is saving.
pub fn SaveGuard.save(self, slot: storage.slot<T>, value: T) -> (SaveGuard<T>, OtherSave<T>?) {
  var next = copy self
  if next.catch_up() is some(other) {
    return (next, OtherSave { ..other, dropped: other.dropped + [value] })
  }

  slot.set(value)
  next.seen = Storage.get(:local, @key)
  next.unsaved = if slot.has_failed { some(value) } else { none }
  (next, none)
}

// Returns none if no other tab has saved since this one last looked.
pub fn SaveGuard.catch_up(edit self) -> OtherSave<T>? {
  text = Storage.get(:local, @key)
  if replace(edit @seen, text) == text { return none }
  OtherSave { text, dropped: if @unsaved.take() is some(value) { [value] } else { [] } }
}
