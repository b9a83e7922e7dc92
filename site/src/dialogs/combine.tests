import test_tabs { css, open_tab }
import ../tab_helpers { act_on }

with test_tabs

test "the pages that don't stay are forwarded to the one that does" {
  tab = act_on("pages", ["/events/summer-fair-2024", "/events/summer-fair-2027"], "Combine…")
  expect tab.is_checked("Keep /events/summer-fair-2027")
  expect tab.texts(css(".printed li")) == ["/fair → /events/summer-fair-2027"]
  tab.click("Keep /events/summer-fair-2024")
  expect tab.texts(css(".preview li")) == ["/events/summer-fair-2027 → /events/summer-fair-2024"]
  tab.click("Combine")
  expect tab.is_disabled("Retire…")
  tab.type("Search", "summer")
  expect tab.texts(css("tbody a")) == ["/events/summer-fair-2024"]
}

test "it takes two pages to combine, and the second can be found in the dialog" {
  tab = open_tab("/?view=pages")
  tab.click("Select /about")
  tab.click("Combine…")
  expect tab.is_disabled("Combine")
  tab.type("Pages to combine", "work with")
  tab.click(css("[role=option]", text: "/about/jobs"))
  expect tab.texts(css(".added li")) == ["/about/jobs → /about"]
}
