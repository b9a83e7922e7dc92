// The steps in a browser tab that tests of several screens and dialogs share.
import json
import test_tabs { BrowserTab, css, open_tab, role, wait }
import ./rules/saved { Saved }
import ./rules/site { Site }

// Opens a tab on the Overview, with this site as its saved register.
pub fn open_register(site: Site) -> BrowserTab {
  tab = open_tab("/")
  tab.store(:local, "register", json.encode(Saved(site)))
  tab.reload()
  tab
}

// Starts a register of example.org from lists that earn no remark, unless `remarks` says so.
pub fn paste_register(
  pages: Str,
  redirects: Str = "",
  printed: Str = "",
  remarks: Size = 0,
  browser: Str = "",
) -> BrowserTab {
  tab = open_tab("/?view=paste", browser: browser)
  tab.type(css(".domain input"), "example.org")
  fill(tab, "Pages", pages)
  fill(tab, "Redirects", redirects)
  fill(tab, "Printed short links", printed)
  expect tab.count(css(".remarks li")) == remarks
  tab.click("Start the register")
  tab
}

// Types one of the lists of Paste in.
pub fn fill(tab: BrowserTab, list: Str, text: Str) {
  tab.click(role(:tab, list))
  tab.type("{list} to add", text)
}

// Unlike `visit`, this doesn't load the page again, so it keeps Undo and whatever is unsaved.
pub fn go_to(tab: BrowserTab, screen: Str) { tab.click(css("nav a", text: screen)) }

// Ticks some rows of a screen's table, and presses one of its buttons.
pub fn act_on(screen: Str, rows: [Text], button: Str) -> BrowserTab {
  tab = open_tab("/?view={screen}")
  for row in rows { tab.click("Select {row}") }
  tab.click(button)
  tab
}

// The address that each row of a screen's table starts with.
pub fn listed(tab: BrowserTab, screen: Str) -> List<Text> {
  go_to(tab, screen)
  tab.texts(css("tbody td:nth-child(2) a"))
}

// Traces an address, and returns its stops with spaces between them.
pub fn journey(tab: BrowserTab, start: Str) -> Text {
  tab.visit("/?trace={start}")
  tab.texts(css(".journey a")).join(" ")
}

pub fn add_page(tab: BrowserTab, path: Str) {
  go_to(tab, "Pages")
  tab.click("Add a page…")
  tab.type("Page address", path)
  tab.click("Add page")
}

pub fn start_renaming(tab: BrowserTab, from: Str, to: Str) {
  tab.visit("/?view=pages")
  tab.click("Rename a section…")
  tab.type("Current address", from)
  tab.type("New address", to)
}

pub fn start_forwarding(tab: BrowserTab, from: Str, to: Str) {
  tab.visit("/?view=forwards")
  tab.click("Add a forward…")
  tab.type("Old address", from)
  tab.type("Forward to", to)
}

pub fn start_retiring(tab: BrowserTab, page: Str, replacement: Str) {
  tab.visit("/?trace={page}")
  tab.click("Retire this page…")
  tab.type("Replacement for {page}", replacement)
}

// The open dialog gives just this reason, and can't be saved. It's then canceled.
pub fn expect_refusal(tab: BrowserTab, why: Str) {
  expect tab.texts(css(".preview .danger")) == [why] and tab.is_visible(why)
  expect tab.is_disabled(css(".change button.primary"))
  tab.click("Cancel")
}

pub fn open_backup(tab: BrowserTab, text: Str) {
  go_to(tab, "Copy out")
  tab.add_file("backup.json", "application/json", text.bytes)
  tab.type("Open a backup", "backup.json")
}

// The backup file of a register that has nothing in it.
pub fn empty_backup(domain: Str) -> Text { json.encode(Saved(Site(domain))) }

// Presses a button, and returns the text that it downloads. The wait keeps a second press of one
// button from being taken for a double click.
pub fn fetch(tab: BrowserTab, button: Str) -> Text {
  wait(1s)
  tab.click(button)
  (tab.downloads().last() else panic("nothing was downloaded")).text()
}
