import test_tabs { BrowserTab, css, open_tab }

with test_tabs

fn start_renaming(from: Str, to: Str) -> BrowserTab {
  tab = open_tab("/?view=pages")
  tab.click("Rename a section…")
  tab.type("Current address", from)
  tab.type("New address", to)
  tab
}

test "a rename shows its forwards first, and then moves the pages" {
  tab = start_renaming("/learn", "/discover")
  expect tab.texts(css(".added li")) == [
    "/learn → /discover",
    "/learn/family-trail → /discover/family-trail",
    "/learn/school-visits → /discover/school-visits",
  ]
  expect tab.texts(css(".repointed li")) == [
    "/education → /discover/school-visits",
    "/schools → /discover/school-visits",
    "/trail → /discover/family-trail",
  ]
  expect tab.texts(css(".printed li")) == ["/trail → /discover/family-trail"]
  tab.click("Rename")
  expect tab.is_visible("Moved 3 pages from /learn to /discover.")
  tab.type("Search", "trail")
  expect tab.texts(css("tbody a")) == ["/discover/family-trail"]
}

test "a page can move without those beneath it, onto its own old address" {
  tab = start_renaming("/support", "/friends")
  tab.click("Move the pages beneath it too")
  expect tab.texts(css(".added li")) == ["/support → /friends"]
  expect tab.texts(css(".removed li")) == ["/friends → /support"]
}

test "a rename that can't be made says why, and Enter doesn't save it" {
  (from, to, why) = each(
    ("/learn", "/visit", "There's already a page at /visit."),
    ("/learn", "/lens", "/lens already forwards to /collection/lighthouse-lens."),
    ("/learn", "/x?a=1", "Leave off the part from ? or #, since only paths are told apart."),
    ("/lear", "/x", "There's no page to move at /lear."),
    ("/learn", "/learn/", "Give it a different address."),
    ("/learn", "https://other.example/a", "https://other.example/a is on another website."),
    ("/learn", "new name", "“new name” isn't an address. One starts with / or https://."),
  )
  tab = start_renaming(from, to)
  tab.press("enter")
  expect tab.is_visible(why) and tab.is_disabled("Rename")
  tab.click("Cancel")
  expect tab.is_disabled("Undo")
}
