// Two tabs of one browser, whose storage may be full.
import json
import test_tabs { BrowserTab, css, open_tab, role, wait }
import ./dialogs/helpers { paste_register, start_renaming }
import ./rules/saved { Saved }

with test_tabs

const failure_warning = "couldn't save your last change"
const drop_warning = "unsaved change was dropped"

fn go_to(tab: BrowserTab, screen: Str) { tab.click(css("nav a", text: screen)) }

fn add_page(tab: BrowserTab, path: Str) {
  go_to(tab, "Pages")
  tab.click("Add a page…")
  tab.type("Page address", path)
  tab.click("Add page")
}

fn listed(tab: BrowserTab, screen: Str) -> List<Text> {
  go_to(tab, screen)
  tab.texts(css("tbody td:nth-child(2) a"))
}

fn says(tab: BrowserTab, words: Str) -> Bool { tab.has_text(css("main"), words) }

fn fetch(tab: BrowserTab, button: Str) -> Saved {
  wait(1s)
  tab.click(button)
  json.decode<Saved>((tab.downloads().last() else panic("nothing was downloaded")).text())
}

fn unsaved_versions(tab: BrowserTab) -> List<Saved> {
  go_to(tab, "Copy out")
  tab.texts(css(".dropped button")).map(button => fetch(tab, button))
}

fn tab_with_unsaved_page() -> BrowserTab {
  tab = paste_register(pages: "/\n/fair\n/visit", browser: "tab")
  tab.set_storage_full(true)
  add_page(tab, "/big")
  tab.set_storage_full(false)
  expect says(tab, failure_warning)
  tab
}

test "a tab that couldn't save takes up another's work, and offers its own as a file" {
  set_time_limit(120s)
  first = tab_with_unsaved_page()
  second = open_tab("/")
  start_renaming(second, "/fair", "/events/fair")
  for button in ["Rename", "Paste in", role(:tab, "Printed short links")] { second.click(button) }
  second.type("Printed short links to add", "/go /events/fair Poster")
  second.click("Add to the register")

  expect first.is_disabled("Undo") and first.is_disabled("Redo")
  expect listed(first, "Forwards") == ["/fair", "/go"]
  expect says(first, drop_warning) and not says(first, failure_warning)
  add_page(first, "/small")
  expect unsaved_versions(first).map(it => it.pages.keys().sorted().join(" "))
    == ["/ /big /fair /visit"]

  for tab in [first, second] {
    tab.reload()
    expect listed(tab, "Pages") == ["/", "/events/fair", "/small", "/visit"]
    expect listed(tab, "Forwards") == ["/fair", "/go"] and listed(tab, "In print") == ["/go"]
    expect unsaved_versions(tab).is_empty() and not says(tab, drop_warning)
  }

  expect first.browser_messages() == ["Leave site?"] and second.browser_messages().is_empty()
}

test "if no other tab saves, a change that didn't fit is saved with the next" {
  set_time_limit(120s)
  tab = tab_with_unsaved_page()
  _ = open_tab("/")
  expect listed(tab, "Pages").has("/big") and says(tab, failure_warning)
  add_page(tab, "/small")
  expect not says(tab, failure_warning) and not says(tab, drop_warning)
  tab.reload()
  expect listed(tab, "Pages") == ["/", "/big", "/fair", "/small", "/visit"]
}
