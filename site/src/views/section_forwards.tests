// What the screens show of section forwards, in registers that are pasted in.
import test_tabs { BrowserTab, css, open_tab }
import ../tab_helpers { fetch, journey, open_backup, paste_register, start_renaming }

with test_tabs

const news = """
  /news/b /events
  /news/tag/* /events
  /news/* /stories/:splat 301
  /shop/* https://shop.example/*
  """

fn expect_news_journeys(tab: BrowserTab) {
  for stops in [
    "/news/a /stories/a",
    "/news/b /events",
    "/news/tag/x/y /events",
    "/news/tag /stories/tag",
    "/shop/mugs/red https://shop.example/mugs/red",
    "/news",
    "/newsletter",
  ] {
    expect journey(tab, stops.cut(' ').0) == stops
  }
}

fn rows(tab: BrowserTab) -> List<Text> {
  tab.texts(css("tbody tr > *")).chunks(6).map(cells => cells[1..].join(" | "))
}

test "section forwards last through a reload, a backup and a pasted CSV" {
  set_time_limit(120s)
  tab = paste_register(pages: "/stories/a\n/events", redirects: news)
  tab.reload()
  expect_news_journeys(tab)
  tab.visit("/?view=copy_out")
  expect tab.has_text(css("main > header"), "The forwarding list has 4 forwards.")
  backup = fetch(tab, "Download a backup")
  tab.click("Copy the list")

  csv = tab.copied() else panic("it was just copied")
  expect_news_journeys(paste_register(pages: "/stories/a\n/events", redirects: csv, browser: "new"))

  other = open_tab("/", browser: "colleague")
  open_backup(other, backup)
  expect_news_journeys(other)
}

test "Forwards lists section forwards and removes them, and says what takes over" {
  set_time_limit(120s)
  tab = paste_register(pages: "/stories/a\n/events", redirects: "{news}\n/x/* /lost\n/y/* /x/*")
  expect tab.texts(css(".dead-ends li a")) == ["/lost"]
  tab.click("Forwards")
  expect rows(tab) == [
    "/news/* | /stories/* | /stories/* | 1 | One hop",
    "/news/b | /events | /events | 1 | One hop",
    "/news/tag/* | /events | /events | 1 | One hop",
    "/shop/* | https://shop.example/* | https://shop.example/* | 1 | One hop",
    "/x/* | /lost | /lost | 1 | Leads nowhere",
    "/y/* | /x/* | /lost | 2 | Leads nowhere",
  ]
  for row in ["/news/b", "/news/tag/*"] { tab.click("Select {row}") }
  expect tab.is_disabled("Shorten")
  tab.click("Select /y/*")
  expect not tab.is_disabled("Shorten")
  tab.click("Remove…")
  expect tab.texts(css(".removed li"))
    == ["/news/b → /events", "/news/tag/* → /events", "/y/* → /x/*"]
  expect tab.texts(css(".taken-over li"))
    == ["/news/b → /stories/b", "/news/tag/* → /stories/tag/*"]
  tab.click("Remove")
  expect rows(tab).map(row => "{row.cut(' ').0}") == ["/news/*", "/shop/*", "/x/*"]
}

test "a journey names its section forward, which isn't shortened and stays while it's in print" {
  set_time_limit(120s)
  redirects = "/stories/a /blog/a\n/news/* /stories/*"
  tab = paste_register(pages: "/blog/a", redirects: redirects, printed: "/news/a Poster")
  expect tab.is_visible(
    "Any chain that's left starts with a section forward, and can't be shortened."
  )
  expect journey(tab, "/news/a") == "/news/a /stories/a /blog/a"
  expect tab.is_visible("Forwards by /news/* to") and not tab.is_visible("Shorten to one hop")
  expect tab.is_visible("1 printed link, 2 forwards")
  tab.click("Remove /news/*…")
  expect tab.is_visible("The printed link /news/a relies on /news/*, so that needs a replacement.")
  expect tab.is_disabled("Remove")

  expect journey(tab, "/news/z") == "/news/z /stories/z"
  expect tab.texts(css("[role=treeitem]")) == ["/stories/z", "/news/z"]
}

test "ordinary forwards are shortened through a section forward, which can then take over" {
  set_time_limit(120s)
  redirects = "/old/x /home\n/new/x /old/x\n/old/* /new/*\n/go /old/a"
  tab = paste_register(pages: "/home\n/new/a", redirects: redirects)
  tab.visit("/?trace=/old/x")
  tab.click("Remove it…")
  expect tab.is_visible("The section forward /old/* would make a loop through /new/x.")
  for button in ["Cancel", "Close", "Shorten all", "Forwards"] { tab.click(button) }
  expect rows(tab) == [
    "/go | /new/a | /new/a | 1 | One hop",
    "/new/x | /home | /home | 1 | One hop",
    "/old/* | /new/* | /new/* | 1 | One hop",
    "/old/x | /home | /home | 1 | One hop",
  ]
  for button in ["Select /old/x", "Remove…", "Remove"] { tab.click(button) }
  expect journey(tab, "/old/x") == "/old/x /new/x /home"
}

test "Copy out gives the all-clear though a section forward leads to where no page is left" {
  set_time_limit(120s)
  tab = paste_register(pages: "/\n/news\n/news/a", printed: "bit.ly/a /news/a")
  start_renaming(tab, "/news", "/stories")
  for button in ["Forward everything else beneath it too", "Rename"] { tab.click(button) }
  start_renaming(tab, "/stories", "/blog")
  for button in ["Rename", "Copy out"] { tab.click(button) }
  expect tab.is_visible("There are no dead ends or chains left.")
  expect journey(tab, "/news/report.pdf") == "/news/report.pdf /stories/report.pdf"
  expect tab.is_visible("Visitors find no page after 1 forward.")
}
