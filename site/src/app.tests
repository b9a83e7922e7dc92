import test_tabs { css, open_tab }

with test_tabs

test "an address that the page doesn't know shows the overview" {
  tab = open_tab("/?view=nonsense")
  expect tab.texts(css("nav [aria-current]")) == ["Overview"]
}

test "every screen fits a phone" {
  tab = open_tab("/")
  tab.resize(360, 740)
  for screen in Screen.all {
    tab.click(css("nav a", text: screen.title))
    expect not tab.overflows_horizontally(css("html"))
  }
}
