import test_tabs { BrowserTab, css, open_tab }
import ../tab_helpers { act_on }

with test_tabs

fn first_row(tab: BrowserTab) -> Text { tab.texts(css("tbody tr > *"))[1..6].join(" | ") }

test "a row gives the next stop and the last, which shortening makes the same" {
  tab = open_tab("/?view=forwards")
  expect tab.count(css("tbody .outcome")) == 14
  expect first_row(tab) == "/education | /schools | /learn/school-visits | 2 | Chain"
  for row in ["/education", "/fair"] { tab.click("Select {row}") }
  tab.click("Shorten")
  expect tab.is_visible("Shortened 1 chain.")
  expect first_row(tab) == "/education | /learn/school-visits | /learn/school-visits | 1 | One hop"
}

test "a new forward goes straight to the end of the one that it's pointed at" {
  tab = act_on("forwards", [], "Add a forward…")
  tab.type("Old address", "/a")
  tab.type("Forward to", "/open")
  tab.click("Save forward")
  expect first_row(tab) == "/a | /visit/opening-hours | /visit/opening-hours | 1 | One hop"
}

test "a forward that would loop, hide a page or lead nowhere can't be saved" {
  (from, to, why) = each(
    ("/visiting/hours", "/open", "Forwarding /visiting/hours to /open would make a loop."),
    ("/a", "harbormuseum.example/a/", "Forwarding /a to /a would make a loop."),
    ("/visit/", "/about", "A forward would hide the live page at /visit."),
    ("/open", "/nothing", "/nothing doesn't lead to a live page."),
  )
  tab = act_on("forwards", [], "Add a forward…")
  tab.type("Old address", from)
  tab.type("Forward to", to)
  expect tab.is_visible(why) and tab.is_disabled("Save forward")
}

test "a forward can be removed, unless a printed link passes through it" {
  expect act_on("forwards", ["/info/hours"], "Remove…").is_disabled("Remove")
  tab = act_on("forwards", ["/schools"], "Remove…")
  expect tab.is_visible("This leaves 1 new dead end: /schools")
  tab.click("Remove")
  expect first_row(tab) == "/education | /schools | /schools | 1 | Leads nowhere"
}
