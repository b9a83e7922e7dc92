import test_tabs { css, open_tab }
import ./rules/helpers { site_of }
import ./tab_helpers { add_page, listed, open_register }

with test_tabs

test "a change, its undoing and its redoing each outlast a reload" {
  tab = open_tab("/")
  (clicks, chains) = each(("", "0"), ("Undo", "4"), ("Undo Redo", "0"))
  expect tab.is_disabled("Undo") and tab.is_disabled("Redo")
  tab.click("Shorten all")
  for button in clicks.words() { tab.click(button) }
  tab.reload()
  expect tab.texts(css(".chains .badge")) == [chains]
}

test "a printed link still protects its page after a reload, and in another tab" {
  tab = open_tab("/?view=printed")
  other = open_tab("/?view=printed")
  tab.click("Add a printed link…")
  tab.type("Printed address", "/about/jobs")
  tab.click("Register link")
  tab.reload()
  for reopened in [tab, other] {
    for button in ["Pages", "Select /about/jobs", "Retire…"] { reopened.click(button) }
    expect reopened.is_disabled("Retire")
    expect reopened.has_text(css(".alert.danger"), "The printed link /about/jobs relies on")
  }
}

test "another tab's change shows here, and can't be undone from here" {
  first = open_tab("/")
  first.click("Shorten /education")
  open_tab("/").click("Shorten all")
  expect first.texts(css(".chains .badge")) == ["0"] and first.is_disabled("Undo")
}

test "a saved register that has a loop isn't loaded" {
  tab = open_tab("/")
  tab.store(
    :local,
    "register",
    `{"domain":"a.org","pages":{},"forwards":{"/a":"/a"},"printed":{},"retired":{}}`,
  )
  tab.reload()
  expect tab.has_text(css(".alert.danger"), "can't be read")
}

test "when the browser is full, the change stays on the screen with a warning" {
  tab = open_tab("/")
  tab.set_storage_full(true)
  tab.click("Shorten all")
  expect tab.texts(css(".chains .badge")) == ["0"]
  expect tab.has_text(css(".alert.danger"), "couldn't save")
}

test "Undo goes back 50 changes, and no further" {
  set_time_limit(120s)
  tab = open_register(site_of(pages: "/"))
  for i in 1..=51 { add_page(tab, "/p{i}") }
  for _ in 0..50 {
    expect not tab.is_disabled("Undo")
    tab.click("Undo")
  }

  expect tab.is_disabled("Undo") and listed(tab, "Pages") == ["/", "/p1"]
}
