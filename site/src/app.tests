import test_tabs { css, open_tab }

with test_tabs

test "an address that the page doesn't know shows the overview" {
  tab = open_tab("/?view=nonsense")
  expect tab.texts(css("nav [aria-current]")) == ["Overview"]
}

test "every screen fits a phone" {
  tab = open_tab("/")
  tab.resize(360, 740)
  for screen in Screen.all {
    tab.click(css("nav a", text: screen.title))
    expect not tab.overflows_horizontally(css("html"))
  }
}

test "a screen starts at its top, but a journey leaves the screen where it was" {
  tab = open_tab("/?view=pages")
  tab.resize(1200, 500)
  tab.click("/visit/tickets")
  tab.click("Close")
  expect tab.bounding_box(css("h1")).y < 0
  tab.click("Forwards")
  expect tab.bounding_box(css("h1")).y > 0
}

test "random use doesn't break any screen" {
  set_time_limit(120s)
  tab = open_tab("/?view={Screen.all[each(0..7)].name}")
  tab.run_random_steps(40)
}
