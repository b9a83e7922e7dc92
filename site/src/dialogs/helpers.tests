import test_tabs { BrowserTab, css, open_tab, role }

// Ticks some rows of a screen's table, and presses one of its buttons.
pub fn act_on(screen: Str, rows: [Text], button: Str) -> BrowserTab {
  tab = open_tab("/?view={screen}")
  for row in rows { tab.click("Select {row}") }
  tab.click(button)
  tab
}

// Starts a register of example.org from lists that earn no remark, unless `remarks` says so.
pub fn paste_register(
  pages: Str,
  redirects: Str = "",
  printed: Str = "",
  remarks: Size = 0,
  browser: Str = "",
) -> BrowserTab {
  tab = open_tab("/?view=paste", browser: browser)
  tab.type(css(".domain input"), "example.org")
  for (list, text) in [
    ("Pages", pages),
    ("Redirects", redirects),
    ("Printed short links", printed),
  ] {
    tab.click(role(:tab, list))
    tab.type("{list} to add", text)
  }

  expect tab.count(css(".remarks li")) == remarks
  tab.click("Start the register")
  tab
}

pub fn start_renaming(tab: BrowserTab, from: Str, to: Str) {
  tab.visit("/?view=pages")
  tab.click("Rename a section…")
  tab.type("Current address", from)
  tab.type("New address", to)
}

// Traces an address, and returns its stops with spaces between them.
pub fn journey(tab: BrowserTab, start: Str) -> Text {
  tab.visit("/?trace={start}")
  tab.texts(css(".journey a")).join(" ")
}
