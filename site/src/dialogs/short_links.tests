import test_tabs { css, open_tab }
import ../rules/helpers { site_of }
import ../rules/site { Site }
import ../tab_helpers {
  expect_refusal, fetch, go_to, open_backup, open_register, start_forwarding, start_retiring,
}

with test_tabs

const reason = "bit.ly/fair is your short link to /fair, so a forward that ends there could loop."

fn fair_site(redirects: Str = "") -> Site {
  site_of(pages: "/fair\n/visit", redirects: redirects, printed: "bit.ly/fair /fair Bus")
}

test "a page can't be replaced by its own short link, even after a reload or from a backup" {
  set_time_limit(120s)
  first = open_register(fair_site())
  go_to(first, "Copy out")
  second = open_tab("/", browser: "colleague")
  open_backup(second, fetch(first, "Download a backup"))
  for tab in [first, second] {
    start_retiring(tab, "/fair", "https://bit.ly/fair")
    expect_refusal(tab, reason)
    start_forwarding(tab, "/x", "http://www.Bit.ly/fair/?s=1")
    expect_refusal(tab, reason)
  }

  start_retiring(first, "/fair", "https://bit.ly/Fair")
  first.click("Retire")
  expect first.texts(css(".journey a")) == ["/fair", "https://bit.ly/Fair"]
}

test "a journey that ends at a short link is refused too, until its target is out of print" {
  set_time_limit(120s)
  tab = open_register(fair_site(redirects: "/go https://bit.ly/fair"))
  start_retiring(tab, "/fair", "/go")
  expect_refusal(tab, reason)
  tab.visit("/?view=printed")
  for button in ["Select /fair", "Out of print…", "Stop protecting"] { tab.click(button) }
  start_forwarding(tab, "/x", "https://bit.ly/fair")
  tab.click("Save forward")
  tab.visit("/?trace=/x")
  expect tab.texts(css(".journey a")) == ["/x", "https://bit.ly/fair"]
}

test "every field that takes a target refuses a short link, however it's reached" {
  set_time_limit(120s)
  (start, button, earlier, field) = each(
    ("view=forwards", "Add a forward…", "Old address", "Forward to"),
    ("view=printed", "Add a printed link…", "Printed address", "Forward to"),
    ("trace=/go", "Change this forward…", "", "Forward to"),
    ("trace=/visit", "Retire this page…", "", "Replacement for /visit"),
    ("trace=/lost", "Choose a replacement…", "", "Replacement for /lost"),
  )
  tab = open_register(fair_site(redirects: "/go https://bit.ly/fair\n/far /go"))
  tab.visit("/?{start}")
  tab.click(button)
  if not earlier.is_empty() { tab.type(earlier, "/x") }
  for typed in ["https://bit.ly/fair#top", "bit.ly/fair", "/far"] {
    tab.type(field, typed)
    expect tab.is_visible(reason) and tab.is_disabled(css(".change button.primary"))
  }
}
