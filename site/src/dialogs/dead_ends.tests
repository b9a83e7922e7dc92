import test_tabs { css, open_tab }

with test_tabs

test "several dead ends are mended at once, and a blank one is left" {
  tab = open_tab("/")
  tab.click("Mend several…")
  expect tab.is_disabled("Add forwards")
  tab.click("Fill blanks with suggestions")
  tab.type("Replacement for /events/pirate-week", "")
  tab.click("Add forwards")
  expect tab.is_visible("Mended 3 dead ends.")
  expect tab.texts(css(".dead-ends a")) == ["/events/pirate-week"]
}
