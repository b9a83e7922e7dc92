import test_tabs { css, open_tab }
import ../tab_helpers { fetch, open_backup }

with test_tabs

test "a finished cleanup is copied out in full" {
  tab = open_tab("/?view=copy_out")
  expect tab.has_text(css(".alert"), "has 4 dead ends and 4 chains.")
  for button in [
    "Mend them",
    "Shorten all",
    "Mend several…",
    "Fill blanks with suggestions",
    "Add forwards",
    "Copy out",
    "Netlify",
    "Copy the list",
  ] {
    tab.click(button)
  }

  expect tab.is_visible("There are no dead ends or chains left.")
  expect tab.copied() == """
    /education /learn/school-visits 301
    /events/pirate-week /events 301
    /exhibits/model-ships /collection/ship-models 301
    /fair /events/summer-fair-2024 301
    /friends /support 301
    /friends/membership /support/membership 301
    /hours.html /visit/opening-hours 301
    /info/hours /visit/opening-hours 301
    /join /support/membership 301
    /lens /collection/lighthouse-lens 301
    /models.html /collection/ship-models 301
    /open /visit/opening-hours 301
    /schools /learn/school-visits 301
    /shop https://harbor-gifts.example/ 301
    /trail /learn/family-trail 301
    /visit/tikets /visit/tickets 301
    /visiting /visit 301
    /visiting/hours /visit/opening-hours 301

    """
}

test "the list can be written for pages that end in a slash" {
  tab = open_tab("/?view=copy_out")
  tab.click("My pages end in a slash")
  tab.click("Copy the list")
  expect (tab.copied() else "").lines().has("/friends,/support/,301")
}

test "the nginx list passes on a visitor's query" {
  tab = open_tab("/?view=copy_out")
  for button in ["nginx", "Copy the list"] { tab.click(button) }
  expect (tab.copied() else "").lines()
    .has(`location ~ ^/friends/?$ { return 301 "/support$is_args$args"; }`)
}

test "a backup opens in another browser, and any other file is refused" {
  tab = open_tab("/")
  for button in ["Shorten /open", "Copy out"] { tab.click(button) }
  other = open_tab("/", browser: "colleague")
  open_backup(other, "[]")
  expect other.is_visible("That file isn't a valid backup.")
  open_backup(other, fetch(tab, "Download a backup"))
  expect other.has_text(css(".alert"), "has 4 dead ends and 3 chains.")
}
