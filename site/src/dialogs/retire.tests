import test_tabs { css }
import ../tab_helpers { act_on }

with test_tabs

const fair = "/events/summer-fair-2024"

test "a page that a printed link reaches can't be retired until it has a working replacement" {
  tab = act_on("pages", [fair], "Retire…")
  for (typed, why) in [
    ("", "The printed link /fair relies on {fair}, so that needs a replacement."),
    ("/fair", "Forwarding {fair} to /fair would make a loop."),
    ("/join", "/join doesn't lead to a live page."),
  ] {
    tab.type("Replacement for {fair}", typed)
    expect tab.is_visible(why) and tab.is_disabled("Retire")
  }

  tab.click("Replace {fair} with /events/summer-fair-2027")
  tab.click("Retire")
  tab.visit("/?trace=/fair")
  expect tab.texts(css(".journey a")) == ["/fair", "/events/summer-fair-2027"]
}

test "a page that isn't in print can go with no replacement, after a warning of the dead end" {
  tab = act_on("pages", ["/about/jobs"], "Retire…")
  expect tab.is_visible("This leaves 1 new dead end: /about/jobs")
  tab.click("Retire")
  tab.click("Overview")
  expect tab.texts(css(".dead-ends a")).has("/about/jobs")
}

test "suggestions fill only the blanks, and never with a page that's going" {
  tab = act_on("pages", ["/about", "/about/contact", "/about/jobs"], "Retire…")
  tab.type("Replacement for /about", "/visiting")
  tab.click("Fill blanks with suggestions")
  expect tab.texts(css(".added li")) == ["/about → /visit", "/about/contact → /", "/about/jobs → /"]
  tab.click("Use the first for all")
  expect tab.texts(css(".added b")) == ["/visit", "/visit", "/visit"]
}

test "an open dialog notices that another tab has retired its replacement" {
  first = act_on("pages", [fair], "Retire…")
  first.type("Replacement for {fair}", "/events/whale-songs")
  expect not first.is_disabled("Retire")
  act_on("pages", ["/events/whale-songs"], "Retire…").click("Retire")
  expect first.is_disabled("Retire")
}

test "Escape abandons a half-filled dialog, which starts afresh next time" {
  tab = act_on("pages", [fair], "Retire…")
  tab.click("Replace {fair} with /events")
  tab.press("escape")
  expect tab.is_disabled("Undo")
  tab.click("Retire…")
  expect tab.value("Replacement for {fair}") == ""
}

test "a path that lacks its first slash doesn't pass for a replacement on another website" {
  tab = act_on("pages", [fair], "Retire…")
  for typed in ["index.php/events", "events.html#fair"] {
    tab.type("Replacement for {fair}", typed)
    expect tab.is_disabled("Retire")
  }
}
