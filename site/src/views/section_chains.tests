// Shortening the chains that start with a section forward.
import test_tabs { BrowserTab, css }
import ../tab_helpers { journey, paste_register, start_renaming }

with test_tabs

const all_clear = "Every forward takes just one hop."

fn chains(tab: BrowserTab) -> List<Text> {
  tab.click("Overview")
  tab.texts(css(".chains .stops li:first-child"))
}

// Each row of Forwards, as its old address and its target.
fn targets(tab: BrowserTab) -> List<Text> {
  tab.click("Forwards")
  tab.texts(css("tbody tr > *")).chunks(6).map(cells => "{cells[1]} {cells[2]}")
}

fn netlify_list(tab: BrowserTab) -> Text? {
  tab.visit("/?view=copy_out")
  for button in ["Netlify", "Copy the list"] { tab.click(button) }
  tab.copied()
}

test "a section that's renamed twice is one chain, and shortening it leaves four rules" {
  set_time_limit(120s)
  tab = paste_register(pages: "/news\n/news/a")
  for (from, to) in [("/news", "/stories"), ("/stories", "/blog")] {
    start_renaming(tab, from, to)
    for button in ["Forward everything else beneath it too", "Rename"] { tab.click(button) }
  }

  tab.click("Copy out")
  expect tab.has_text(css(".alert"), "has 0 dead ends and 1 chain.")
  tab.click("Overview")
  expect tab.texts(css(".chains .badge")) == ["1"] and not tab.is_visible(all_clear)
  expect tab.texts(css(".stops li")) == ["/news/*", "/stories/*", "/blog/*"]
  tab.click("Shorten all")
  expect journey(tab, "/news/report.pdf") == "/news/report.pdf /blog/report.pdf"
  list = """
    /news /blog 301
    /stories /blog 301
    /news/* /blog/:splat 301
    /stories/* /blog/:splat 301

    """
  expect netlify_list(tab) == list
  tab.reload()
  expect netlify_list(tab) == list
}

test "a rename leaves a section forward alone, and Shorten on Forwards takes it" {
  set_time_limit(120s)
  tab = paste_register(pages: "/events", redirects: "/tag/* /events")
  start_renaming(tab, "/events", "/whats-on")
  tab.click("Rename")
  expect targets(tab) == ["/events /whats-on", "/tag/* /events"]
  for button in ["Select /tag/*", "Shorten"] { tab.click(button) }
  expect targets(tab) == ["/events /whats-on", "/tag/* /whats-on"]
  tab.click("Undo")
  expect targets(tab) == ["/events /whats-on", "/tag/* /events"]
  tab.click("Redo")
  expect journey(tab, "/tag/jazz") == "/tag/jazz /whats-on"
}

test "one chain's button shortens it alone, even to another website" {
  set_time_limit(120s)
  redirects = "/a/* /b/x/*\n/b/* /c/*\n/c/* https://shop.example/*"
  tab = paste_register(pages: "/home", redirects: redirects)
  expect chains(tab) == ["/a/*", "/b/*"]
  tab.click("Shorten /a/*")
  expect targets(tab)
    == ["/a/* https://shop.example/x/*", "/b/* /c/*", "/c/* https://shop.example/*"]
  expect chains(tab) == ["/b/*"]
}

test "a chain that ends at one address gets that as its target, even if it leads nowhere" {
  set_time_limit(120s)
  redirects = "/a/* /b/*\n/b/* /events\n/c/* /gone\n/gone /lost"
  tab = paste_register(pages: "/events", redirects: redirects)
  expect tab.texts(css(".dead-ends li a")) == ["/lost"]
  tab.click("Shorten all")
  expect tab.texts(css(".dead-ends li a")) == ["/lost"]
  expect targets(tab) == ["/a/* /events", "/b/* /events", "/c/* /lost", "/gone /lost"]
}

test "both kinds of chain are listed and counted together, and one Undo brings them back" {
  set_time_limit(120s)
  tab = paste_register(pages: "/new", redirects: "Redirect 301 /x1 /x2\nRedirect 301 /x2 /new")
  expect chains(tab) == ["/x1", "/x1/*"]
  tab.click("Shorten all")
  expect tab.is_visible("Shortened 2 chains.") and tab.is_visible(all_clear)
  expect targets(tab) == ["/x1 /new", "/x1/* /new/*", "/x2 /new", "/x2/* /new/*"]
  tab.click("Undo")
  expect chains(tab) == ["/x1", "/x1/*"]
}

test "a chain that would move a printed link stays listed, until that has its own forward" {
  set_time_limit(120s)
  redirects = "/b/x /home\n/a/* /b/*\n/b/* /c/*\n/d/* /b/*\n/e/* /b/x"
  tab = paste_register(pages: "/home", redirects: redirects, printed: "/a/x Poster")
  tab.click("Shorten all")
  expect tab.is_visible("Shortened 1 chain.") and not tab.is_visible(all_clear)
  expect tab.is_visible(
    "/a/* wasn't shortened. That would change where /a/x ends. 1 other chain was left too."
  )
  expect chains(tab) == ["/a/*", "/d/*"]
  expect journey(tab, "/a/x") == "/a/x /b/x /home"

  tab.click("Give it its own forward…")
  tab.type("Forward to", "/home")
  tab.click("Save forward")
  tab.visit("/")
  tab.click("Shorten /d/*")
  expect tab.is_visible("/d/* wasn't shortened. That would change where /d/x ends.")
  expect tab.is_disabled("Undo")
  tab.click("Shorten all")
  expect targets(tab)
    == ["/a/* /c/*", "/a/x /home", "/b/* /c/*", "/b/x /home", "/d/* /b/*", "/e/* /home"]
}
