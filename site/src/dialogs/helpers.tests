import test_tabs { BrowserTab, open_tab }

// Ticks some rows of a screen's table, and presses one of its buttons.
pub fn act_on(screen: Str, rows: [Text], button: Str) -> BrowserTab {
  tab = open_tab("/?view={screen}")
  for row in rows { tab.click("Select {row}") }
  tab.click(button)
  tab
}
