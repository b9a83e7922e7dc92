// Two tabs of one browser, whose storage may be full.
import json
import random
import test_tabs { BrowserTab, css, open_tab, wait }
import ./rules/saved { Saved }
import ./tab_helpers {
  add_page, empty_backup, fetch, fill, go_to, listed, open_backup, paste_register, start_renaming,
}

with test_tabs

const failure_warning = "couldn't save your last change"
const drop_warning = "unsaved change was dropped"

fn says(tab: BrowserTab, words: Str) -> Bool { tab.has_text(css("main"), words) }

fn unsaved_versions(tab: BrowserTab) -> List<Text> {
  go_to(tab, "Copy out")
  tab.texts(css(".dropped button")).map(button => fetch(tab, button))
}

fn stored_in(tab: BrowserTab) -> Text { tab.stored(:local, "register") else "" }

// A saved register's domain and pages.
fn outline(text: Text) -> Text {
  saved = json.decode<Saved>(text)
  ([saved.domain] + saved.pages.keys()).join(" ")
}

fn tab_with_unsaved_page() -> BrowserTab {
  tab = paste_register(pages: "/\n/fair\n/visit", browser: "tab")
  tab.set_storage_full(true)
  add_page(tab, "/big")
  tab.set_storage_full(false)
  expect says(tab, failure_warning)
  tab
}

test "a tab that couldn't save takes up another's work, and offers its own as a file" {
  set_time_limit(120s)
  first = tab_with_unsaved_page()
  second = open_tab("/")
  start_renaming(second, "/fair", "/events/fair")
  for button in ["Rename", "Paste in"] { second.click(button) }
  fill(second, "Printed short links", "/go /events/fair Poster")
  second.click("Add to the register")

  expect first.is_disabled("Undo") and first.is_disabled("Redo")
  expect listed(first, "Forwards") == ["/fair", "/go"]
  expect says(first, drop_warning) and not says(first, failure_warning)
  add_page(first, "/small")
  expect unsaved_versions(first).map(outline) == ["example.org / /fair /visit /big"]

  for tab in [first, second] {
    tab.reload()
    expect listed(tab, "Pages") == ["/", "/events/fair", "/small", "/visit"]
    expect listed(tab, "Forwards") == ["/fair", "/go"] and listed(tab, "In print") == ["/go"]
    expect unsaved_versions(tab).is_empty() and not says(tab, drop_warning)
  }

  expect first.browser_messages() == ["Leave site?"]
}

test "if no other tab saves, a change that didn't fit is saved with the next" {
  set_time_limit(120s)
  tab = tab_with_unsaved_page()
  _ = open_tab("/")
  expect listed(tab, "Pages").has("/big") and says(tab, failure_warning)
  add_page(tab, "/small")
  expect not says(tab, failure_warning) and not says(tab, drop_warning)
  tab.reload()
  expect listed(tab, "Pages") == ["/", "/big", "/fair", "/small", "/visit"]
}

type Step = add | open_backup | undo | redo | fill | free | swap_tabs | miss_a_save

// What a tab should have, with each register given by its domain and pages.
data Expected {
  current: Text,
  earlier: List<Text> = [],
  later: List<Text> = [],
  is_unsaved: Bool = false,
  is_behind: Bool = false,
  unsaved_replaced: Text? = none,
  dropped: List<Text> = [],
}

fn Expected.take_up(edit self, stored: Text) {
  if @is_unsaved { @dropped.push(@current) }
  self = Expected { current: stored, unsaved_replaced: @unsaved_replaced, dropped: @dropped }
}

// A tab that's frozen misses a save, and so is behind until it next looks.
test "whatever is done, a tab only saves over a register that it has shown" {
  set_time_limit(120s)
  var rng = random.new(each(0..6))
  var tabs = [paste_register(pages: "/", browser: "tab"), open_tab("/")]
  tabs[0].reload()
  var stored = "example.org /", replaced = "", is_full = false
  var expected = [Expected { current: stored }, Expected { current: stored }]
  for i in 0..30 {
    tab = tabs[0]
    before = copy expected[0]
    var next = copy before
    step = Step.all[rng.below(Step.all.size)]
    match step {
      :fill => is_full = true
      :free => is_full = false
      :swap_tabs => {
        tabs.reverse()
        expected.reverse()
        continue
      }
      :miss_a_save => {
        stored = "missed{i}.example"
        tabs[1].close()
        tab.store(:local, "register", empty_backup(stored), is_heard: false)
        tabs[1] = open_tab("/")
        expected = [Expected { ..before, is_behind: true }, Expected { current: stored }]
        continue
      }
      :add => {
        add_page(tab, "/{i}")
        next.current.add(" /{i}")
        (next.earlier, next.later) = (before.earlier + [before.current], [])
      }
      :open_backup => {
        next.current = "opened{i}.example"
        open_backup(tab, empty_backup(next.current))
        next.unsaved_replaced = if is_full and replaced != before.current {
          some(before.current)
        } else {
          none
        }

        (next.earlier, next.later) = (before.earlier + [before.current], [])
      }
      :undo => {
        next.current = next.earlier.pop() else continue
        next.later.push(before.current)
        tab.click("Undo")
      }
      :redo => {
        next.current = next.later.pop() else continue
        next.earlier.push(before.current)
        tab.click("Redo")
      }
    }

    if step is :fill | :free {
      for it in tabs { it.set_storage_full(is_full) }
    } else if before.is_behind {
      expected[0].take_up(stored)
      expected[0].dropped.push(next.current)
    } else {
      // Going back to what's stored needs no room.
      expected[0] = Expected { ..next, is_unsaved: is_full and stored != next.current }
      if not is_full and stored != next.current {
        stored = next.current
        expected[1].take_up(stored)
      }

      if not is_full and step is :open_backup and replaced != before.current {
        replaced = before.current
        if expected[1].unsaved_replaced.take() is some(it) { expected[1].dropped.push(it) }
      }
    }

    expect outline(stored_in(tab)) == stored
    for side, it in expected {
      expect tabs[side].is_disabled("Undo") == it.earlier.is_empty()
      expect tabs[side].is_disabled("Redo") == it.later.is_empty()
      expect says(tabs[side], failure_warning) == it.is_unsaved
      expect says(tabs[side], drop_warning) == not it.dropped.is_empty()
    }
  }

  for side, it in expected {
    expect unsaved_versions(tabs[side]).map(outline).sorted() == it.dropped.sorted()
    expect outline(fetch(tabs[side], "Download a backup")) == it.current
    tabs[side].reload()
    expect outline(stored_in(tabs[side])) == stored
  }
}

test "a tab that couldn't keep a replaced register shows the one that another tab keeps" {
  set_time_limit(120s)
  first = paste_register(pages: "/", browser: "tab")
  first.set_storage_full(true)
  open_backup(first, empty_backup("a.example"))
  first.set_storage_full(false)
  second = open_tab("/")
  for domain in ["b.example", "c.example"] { open_backup(second, empty_backup(domain)) }
  expect first.texts(css(".replaced b")) == ["b.example"]
  expect not says(first, "couldn't keep the register")
  expect unsaved_versions(first).map(outline).sorted() == ["a.example", "example.org /"]
}

test "a frozen tab doesn't save over a replaced register that it hasn't shown" {
  set_time_limit(120s)
  tab = paste_register(pages: "/")
  tab.store(:local, "replaced", empty_backup("missed.example"), is_heard: false)
  open_backup(tab, empty_backup("example.net"))
  expect outline(stored_in(tab)) == "example.net"
  expect tab.stored(:local, "replaced") == empty_backup("missed.example")
  expect tab.texts(css(".replaced b")) == ["missed.example"]
  expect unsaved_versions(tab).map(outline) == ["example.org /"]
}

test "a paste that a frozen tab makes too late is still there to add" {
  set_time_limit(120s)
  tab = paste_register(pages: "/")
  go_to(tab, "Paste in")
  tab.type("Pages to add", "/late")
  tab.store(:local, "register", empty_backup("example.net"), is_heard: false)
  tab.click("Add to the register")
  expect tab.is_visible("That wasn't done, since another tab had saved first.")
  expect outline(stored_in(tab)) == "example.net"
  wait(1s)
  tab.click("Add to the register")
  expect outline(stored_in(tab)) == "example.net /late"
}

test "a tab that couldn't save sets aside a text of another's that it can't read" {
  set_time_limit(120s)
  tab = tab_with_unsaved_page()
  tab.store(:local, "register", "[]")
  expect says(tab, "can't be read") and says(tab, drop_warning)
  open_backup(tab, empty_backup("example.net"))
  expect not says(tab, "can't be read") and tab.stored(:local, "register.unread") == "[]"
  expect tab.is_visible("Download the unreadable register")
}

test "a dropped version can be opened again, which keeps the other tab's work as replaced" {
  set_time_limit(120s)
  tab = tab_with_unsaved_page()
  add_page(open_tab("/"), "/other")
  open_backup(tab, unsaved_versions(tab)[0])
  expect outline(stored_in(tab)) == "example.org / /fair /visit /big"
  expect not says(tab, failure_warning)
  expect outline(fetch(tab, "Download the replaced register"))
    == "example.org / /fair /visit /other"
}

test "each version that's dropped is offered, oldest first" {
  set_time_limit(120s)
  first = paste_register(pages: "/", browser: "tab")
  second = open_tab("/")
  for i in 1..=2 {
    first.set_storage_full(true)
    add_page(first, "/big{i}")
    first.set_storage_full(false)
    add_page(second, "/other{i}")
  }

  expect unsaved_versions(first).map(outline)
    == ["example.org / /big1", "example.org / /other1 /big2"]
  expect first.texts(css(".dropped button"))
    == ["Download the unsaved version", "Download unsaved version 2"]
  expect first.downloads().map(file => file.name)
    == ["example.org-unsaved.json", "example.org-unsaved.json"]
  expect outline(stored_in(first)) == "example.org / /other1 /other2"
}
