import test_tabs { css, open_tab }
import ./rules/helpers { site_of }
import ./tab_helpers { fill, go_to, open_register }

with test_tabs

test "an address that the page doesn't know shows the overview" {
  tab = open_tab("/?view=nonsense")
  expect tab.texts(css("nav [aria-current]")) == ["Overview"]
}

test "every screen fits a phone" {
  tab = open_tab("/")
  tab.resize(360, 740)
  for screen in Screen.all {
    go_to(tab, screen.title)
    expect not tab.overflows_horizontally(css("html"))
  }
}

test "a screen starts at its top, but a journey leaves the screen where it was" {
  tab = open_tab("/?view=pages")
  tab.resize(1200, 500)
  tab.click("/visit/tickets")
  tab.click("Close")
  expect tab.bounding_box(css("h1")).y < 0
  tab.click("Forwards")
  expect tab.bounding_box(css("h1")).y > 0
}

test "random use doesn't break any screen" {
  set_time_limit(120s)
  tab = open_tab("/?view={Screen.all[each(0..7)].name}")
  tab.run_random_steps(40)
}

test "a large site's lists say what they leave off, and a change still covers it all" {
  set_time_limit(120s)
  pages = List.filled_by(3000, i => "/news/{i}").join("\n")
  redirects = List.filled_by(60, i => "/old{i} /lost{i}").join("\n")
  tab = open_register(site_of(pages: pages, redirects: redirects))
  expect tab.texts(css(".dots small")) == ["+2960", "+80"] and tab.is_visible("And 55 more.")
  tab.click("Mend several…")
  expect tab.is_visible("Mend 50 dead ends")
  for button in ["Cancel", "Pages", "Rename a section…"] { tab.click(button) }
  tab.type("Current address", "/news")
  tab.type("New address", "/stories")
  expect tab.is_visible("New forwards (3,000)") and tab.count(css(".added li")) == 100
  for button in ["Rename", "Copy out", "Netlify", "Copy the list"] { tab.click(button) }
  expect tab.copied()?.lines().size == 3060
}

test "each empty list says so" {
  tab = open_register(site_of())
  for (screen, sentence) in [
    ("Pages", "There are no pages yet. Paste some in."),
    ("Forwards", "There are no forwards yet."),
    ("In print", "No printed links are registered yet."),
    ("Links", "No links need editing."),
  ] {
    go_to(tab, screen)
    expect tab.is_visible(sentence)
  }
}

test "the browser asks before a reload just if that would lose something" {
  set_time_limit(120s)
  (screen, button, field, finish) = each(
    ("paste", "Redirects", "Redirects to add", "Add to the register"),
    ("paste", "Links between pages", "Links between pages to add", "Add to the register"),
    ("paste", "Printed short links", "Printed short links to add", "Add to the register"),
    ("pages", "Add a page…", "Page address", "Add page"),
  )
  (is_finished, is_full) = each((false, false), (true, false), (true, true))
  tab = open_register(site_of(pages: "/news/0"))
  tab.visit("/?view={screen}")
  tab.set_storage_full(is_full)
  tab.click(button)
  tab.type(field, if button == "Redirects" { "/go /news/0" } else { "/news/0 /go" })
  if is_finished { tab.click(finish) }
  tab.reload()
  expect tab.browser_messages().size == if is_finished and not is_full { 0 } else { 1 }
}

test "the cleanup in README.md runs as it's shown" {
  set_time_limit(120s)
  tab = open_tab("/")
  go_to(tab, "Paste in")
  tab.type(css(".domain input"), "example.org")
  fill(
    tab,
    "Pages",
    "/ Home\n/visit Visit us\n/news News\n/news/fair Summer fair\n/sale Winter sale",
  )
  fill(tab, "Redirects", "/hours.html /times\n/times /visit")
  fill(tab, "Links between pages", "/visit /news")
  fill(tab, "Printed short links", "/fair /news/fair Poster")
  expect tab.count(css(".remarks")) == 0
  for button in ["Start the register", "Pages", "Rename a section…"] { tab.click(button) }
  tab.type("Current address", "/news")
  tab.type("New address", "/stories")
  for button in ["Forward everything else beneath it too", "Rename", "Select /sale", "Retire…"] {
    tab.click(button)
  }

  tab.type("Replacement for /sale", "/")
  for button in ["Retire", "Overview"] { tab.click(button) }
  expect tab.texts(css(".chains .stops li")) == ["/hours.html", "/times", "/visit"]
  tab.click("Shorten all")
  tab.type("Address to trace", "/fair")
  tab.click("Trace")
  expect tab.texts(css(".journey a")) == ["/fair", "/stories/fair"]
  for button in ["Close", "Links"] { tab.click(button) }
  expect tab.texts(css("tbody a")) == ["/visit", "/news", "/stories"]
  for button in ["Copy out", "Netlify", "Copy the list"] { tab.click(button) }
  expect tab.copied() == """
    /fair /stories/fair 301
    /hours.html /visit 301
    /news /stories 301
    /sale / 301
    /times /visit 301
    /news/* /stories/:splat 301

    """
}
