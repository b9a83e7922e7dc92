import test_tabs { css, open_tab }
import ../tab_helpers { start_renaming }

with test_tabs

test "a rename shows its forwards first, and then moves the pages" {
  tab = open_tab("/")
  start_renaming(tab, "/learn", "/discover")
  expect tab.texts(css(".added li")) == [
    "/learn → /discover",
    "/learn/family-trail → /discover/family-trail",
    "/learn/school-visits → /discover/school-visits",
  ]
  expect tab.texts(css(".repointed li")) == [
    "/education → /discover/school-visits",
    "/schools → /discover/school-visits",
    "/trail → /discover/family-trail",
  ]
  expect tab.texts(css(".printed li")) == ["/trail → /discover/family-trail"]
  tab.click("Rename")
  expect tab.is_visible("Moved 3 pages from /learn to /discover.")
  tab.type("Search", "trail")
  expect tab.texts(css("tbody a")) == ["/discover/family-trail"]
}

test "a page can move without those beneath it, onto its own old address" {
  tab = open_tab("/")
  start_renaming(tab, "/support", "/friends")
  tab.click("Move the pages beneath it too")
  expect tab.texts(css(".added li")) == ["/support → /friends"]
  expect tab.texts(css(".removed li")) == ["/friends → /support"]
}

test "a rename that can't be made says why, and Enter doesn't save it" {
  (from, to, why) = each(
    ("/learn", "/visit", "There's already a page at /visit."),
    ("/learn", "/lens", "/lens already forwards to /collection/lighthouse-lens."),
    ("/learn", "/x?a=1", "Leave off the part from ? or #, since only paths are told apart."),
    ("/lear", "/x", "There's no page to move at /lear."),
    ("/learn", "/learn/", "Give it a different address."),
    ("/learn", "https://other.example/a", "https://other.example/a is on another website."),
    ("/learn", "new name", "“new name” isn't an address. One starts with / or https://."),
  )
  tab = open_tab("/")
  start_renaming(tab, from, to)
  tab.press("enter")
  expect tab.is_visible(why) and tab.is_disabled("Rename")
  tab.click("Cancel")
  expect tab.is_disabled("Undo")
}
