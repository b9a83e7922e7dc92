import test_tabs { css, open_tab }

with test_tabs

test "a page's row counts what leads to it, through forwards too" {
  tab = open_tab("/?view=pages")
  expect tab.count(css("tbody a")) == 25
  tab.type("Search", "opening")
  expect tab.texts(css("tbody tr > *"))[1..]
    == ["/visit/opening-hours", "Opening hours", "2", "4", "/open"]
}

test "a page can be added, but not where a forward would hide it" {
  tab = open_tab("/?view=pages")
  tab.click("Add a page…")
  tab.type("Page address", "/Shop/../shop/")
  expect tab.is_visible("/shop already forwards to https://harbor-gifts.example/.")
    and tab.is_disabled("Add page")
  tab.type("Page address", "/cafe")
  tab.type("Page title", "The Galley")
  tab.click("Add page")
  expect tab.is_visible("/cafe") and tab.is_visible("The Galley")
}
