import json
import test_tabs { BrowserTab, css, open_tab }
import ../rules/helpers { site_of }
import ../rules/saved { Saved }

with test_tabs

const reason = "bit.ly/fair is your short link to /fair, so a forward that ends there could loop."

fn open_register(redirects: Str = "") -> BrowserTab {
  site = site_of(pages: "/fair\n/visit", redirects: redirects, printed: "bit.ly/fair /fair Bus")
  tab = open_tab("/")
  tab.store(:local, "register", json.encode(Saved(site)))
  tab.reload()
  tab
}

fn retire_fair(tab: BrowserTab, replacement: Str) {
  tab.visit("/?trace=/fair")
  tab.click("Retire this page…")
  tab.type("Replacement for /fair", replacement)
}

fn forward_x(tab: BrowserTab, to: Str) {
  tab.visit("/?view=forwards")
  tab.click("Add a forward…")
  tab.type("Old address", "/x")
  tab.type("Forward to", to)
}

fn expect_refusal(tab: BrowserTab) {
  expect tab.is_visible(reason) and tab.is_disabled(css(".change button.primary"))
  tab.click("Cancel")
}

test "a page can't be replaced by its own short link, even after a reload or from a backup" {
  set_time_limit(120s)
  first = open_register()
  for button in ["Copy out", "Download a backup"] { first.click(button) }
  second = open_tab("/?view=copy_out", browser: "colleague")
  second.add_file("backup.json", "application/json", first.downloads()[0].body)
  second.type("Open a backup", "backup.json")
  for tab in [first, second] {
    retire_fair(tab, "https://bit.ly/fair")
    expect_refusal(tab)
    forward_x(tab, "http://www.Bit.ly/fair/?s=1")
    expect_refusal(tab)
  }

  retire_fair(first, "https://bit.ly/Fair")
  first.click("Retire")
  expect first.texts(css(".journey a")) == ["/fair", "https://bit.ly/Fair"]
}

test "a journey that ends at a short link is refused too, until its target is out of print" {
  set_time_limit(120s)
  tab = open_register(redirects: "/go https://bit.ly/fair")
  retire_fair(tab, "/go")
  expect_refusal(tab)
  tab.visit("/?view=printed")
  for button in ["Select /fair", "Out of print…", "Stop protecting"] { tab.click(button) }
  forward_x(tab, "https://bit.ly/fair")
  tab.click("Save forward")
  tab.visit("/?trace=/x")
  expect tab.texts(css(".journey a")) == ["/x", "https://bit.ly/fair"]
}

test "every field that takes a target refuses a short link, however it's reached" {
  set_time_limit(120s)
  (start, button, earlier, field) = each(
    ("view=forwards", "Add a forward…", "Old address", "Forward to"),
    ("view=printed", "Add a printed link…", "Printed address", "Forward to"),
    ("trace=/go", "Change this forward…", "", "Forward to"),
    ("trace=/visit", "Retire this page…", "", "Replacement for /visit"),
    ("trace=/lost", "Choose a replacement…", "", "Replacement for /lost"),
  )
  tab = open_register(redirects: "/go https://bit.ly/fair\n/far /go")
  tab.visit("/?{start}")
  tab.click(button)
  if not earlier.is_empty() { tab.type(earlier, "/x") }
  for typed in ["https://bit.ly/fair#top", "bit.ly/fair", "/far"] {
    tab.type(field, typed)
    expect tab.is_visible(reason) and tab.is_disabled(css(".change button.primary"))
  }
}
