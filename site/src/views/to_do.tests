import test_tabs { css, open_tab }

with test_tabs

test "dead ends are listed by urgency, with what reaches them and a replacement" {
  tab = open_tab("/")
  expect tab.texts(css(".dead-ends a"))
    == ["/friends/membership", "/visit/tikets", "/exhibits/model-ships", "/events/pirate-week"]
  expect tab.texts(css(".dead-ends small")) == [
    "Reached by 1 printed link, 1 page link, 1 forward",
    "Reached by 2 page links",
    "Reached by 1 page link, 1 forward",
    "Reached by 1 page link",
  ]
  expect tab.texts(css(".suggestions button:first-of-type .address"))
    == ["/support/membership", "/visit/tickets", "/collection/ship-models", "/events"]
}

test "taking a suggestion mends the dead end, and the printed link that led there" {
  tab = open_tab("/")
  tab.click("Forward /friends/membership to /support/membership")
  expect tab.texts(css(".stats dd")) == ["25", "10", "4", "4"]
  tab.click("/join: One hop")
  expect tab.texts(css(".journey a")) == ["/join", "/support/membership"]
}

test "chains are shortened one at a time, or all at once" {
  tab = open_tab("/")
  expect tab.texts(css(".stops li:first-child"))
    == ["/education", "/hours.html", "/info/hours", "/open"]
  tab.click("Shorten /info/hours")
  expect tab.texts(css(".chains .list > li:last-child a"))
    == ["/open", "/info/hours", "/visit/opening-hours"]
  tab.click("Shorten all")
  expect tab.is_visible("Shortened 3 chains.")
    and tab.is_visible("Every forward takes just one hop.")
  expect tab.texts(css(".stats dd")) == ["25", "12", "0", "6"]
}

test "a double click mends only the row that it began on" {
  tab = open_tab("/")
  tab.resize(1360, 900)
  (button, left) =
    each(("Forward /visit/tikets to /visit/tickets", "3 4"), ("Shorten /hours.html", "4 3"))
  expect tab.bounding_box(button).width > 0  // This moves the test to a browser that has layout.
  tab.double_click(button)
  expect tab.texts(css("h2 .badge")).join(" ") == left
}
