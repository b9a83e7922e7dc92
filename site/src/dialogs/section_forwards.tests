import test_tabs { css }
import ../tab_helpers {
  expect_refusal, journey, paste_register, start_forwarding, start_renaming, start_retiring,
}

with test_tabs

const rest_box = "Forward everything else beneath it too"

test "a rename can forward everything else beneath it, and one Undo takes it all back" {
  set_time_limit(120s)
  tab = paste_register(pages: "/news\n/news/a\n/news/old")
  start_retiring(tab, "/news/old", "")
  tab.click("Retire")
  start_renaming(tab, "/news", "/stories")
  expect not tab.is_checked(rest_box)
  tab.click(rest_box)
  expect tab.texts(css(".added li"))
    == ["/news → /stories", "/news/* → /stories/*", "/news/a → /stories/a"]
  for button in ["Rename", "Undo"] { tab.click(button) }
  expect tab.texts(css("tbody a")) == ["/news", "/news/a"]
  tab.click("Forwards")
  expect tab.is_visible("There are no forwards yet.")
  tab.click("Redo")
  expect journey(tab, "/news/2019/report.pdf") == "/news/2019/report.pdf /stories/2019/report.pdf"
  expect journey(tab, "/news/old") == "/news/old" and tab.is_visible("Retired with no replacement")
}

test "a rename is refused if its section forward is, or if it moves a page beneath one" {
  set_time_limit(120s)
  tab = paste_register(pages: "/stories/a", redirects: "/news/* /stories/*")
  start_renaming(tab, "/stories", "/news")
  expect_refusal(tab, "/news/a is beneath /news/*, which already forwards to /stories/*.")
  for (from, to, why) in [
    ("/stories", "/stories/2026", "A forward would hide the live page at /stories/2026/a."),
    ("/stories", "/", "/stories/* would lead into itself, which could loop."),
    ("/", "/en", "There can't be a forward from /*, which is the whole site."),
  ] {
    start_renaming(tab, from, to)
    expect not tab.is_disabled("Rename")
    tab.click(rest_box)
    expect_refusal(tab, why)
  }
}

test "Add a forward takes a section once its pages have gone, and an address beneath another" {
  set_time_limit(120s)
  tab = paste_register(pages: "/events\n/events/fair", redirects: "/d/* /e/*")
  start_forwarding(tab, "/events/*", "/events")
  expect_refusal(tab, "A forward would hide the live page at /events/fair.")
  start_retiring(tab, "/events/fair", "/events")
  tab.click("Retire")
  for from in ["/events/*", "/d/y"] {
    start_forwarding(tab, from, "/events")
    expect tab.texts(css(".added li")) == ["{from} → /events"]
    tab.click("Save forward")
  }

  expect journey(tab, "/events/a/b") == "/events/a/b /events"
  expect journey(tab, "/d/y") == "/d/y /events" and journey(tab, "/d/z") == "/d/z /e/z"
}

test "a section forward's target is refused as any other is" {
  set_time_limit(120s)
  tab = paste_register(pages: "/fair", printed: "bit.ly/fair /fair Bus")
  for (to, why) in [
    (
      "https://bit.ly/*",
      "bit.ly/fair is your short link to /fair, so a forward that ends there could loop.",
    ),
    ("/lost", "/lost doesn't lead to a live page."),
    ("/new/*.html", "A pattern isn't an address. Give one address, without * or /:."),
    (
      "https://shop.example/:splat/a",
      "A pattern isn't an address. Give one address, without * or /:.",
    ),
    (
      "https://find.example/?q=*",
      "The rest of an address can't go after a ?, so the target can't have a * there.",
    ),
    (
      "shop.example/*",
      "“shop.example/*” could be a page here or another website. Start it with / or https://.",
    ),
    ("/new/*?a", "Leave off the part from ? or #, since only paths are told apart."),
    ("new", "“new” isn't an address. One starts with / or https://."),
  ] {
    start_forwarding(tab, "/s/*", to)
    expect_refusal(tab, why)
  }

  start_forwarding(tab, "/s/*", "https://bit.ly/new/:splat")
  tab.click("Save forward")
  expect tab.is_visible("Forwarded /s/* to https://bit.ly/new/*.")
  expect journey(tab, "/s/fair") == "/s/fair https://bit.ly/new/fair"
}
