import test_tabs { css, open_tab }

with test_tabs

test "an address that the page doesn't know shows the overview" {
  tab = open_tab("/?view=nonsense")
  expect tab.texts(css("nav [aria-current]")) == ["Overview"]
}
