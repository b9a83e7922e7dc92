import test_tabs { css, open_tab }
import ../tab_helpers { act_on }

with test_tabs

test "only the links that are out of date are listed, with what to change them to" {
  tab = open_tab("/?view=links")
  expect tab.has_text(css("hgroup"), "Out of date: 9 of 29.")
    and tab.count(css("tbody .outcome")) == 9
  tab.type("Search", "contact")
  expect tab.texts(css("tbody a")) == ["/about/contact", "/hours.html", "/visit/opening-hours"]
}

test "ticking off a broken link clears the dead end that only it reached" {
  tab = act_on("links", ["/events", "/learn"], "Mark as edited")
  expect tab.has_text(css("hgroup"), "Out of date: 7 of 28.")
  tab.click("Overview")
  expect tab.texts(css(".dead-ends a"))
    == ["/friends/membership", "/visit/tikets", "/exhibits/model-ships"]
}

test "a link that's edited to point at another website doesn't make that a live page" {
  tab = open_tab("/?view=links")
  for button in ["Select all rows shown", "Mark as edited", "Overview"] { tab.click(button) }
  expect tab.texts(css(".stats dd"))[0] == "25"
}
