import test_tabs { BrowserTab, css, open_tab, role }
import ../tab_helpers { fill }

with test_tabs

fn bakery() -> BrowserTab {
  tab = open_tab("/")
  tab.click("Start with your own site")
  fill(tab, "Pages", "https://www.bakery.example/\tHome\nhttps://www.bakery.example/bread/\tBread")
  tab
}

test "a pasted site replaces the sample, without the lines that break a rule" {
  tab = bakery()
  fill(tab, "Redirects", "/a /b\n/b /a\n/bread /\n/loaf /bread\n/bun /loaf")
  fill(tab, "Links between pages", "/ /loaf")
  fill(tab, "Printed short links", "/bag /bread Paper bags")
  expect tab.texts(css(".stats dd")) == ["+2", "+4", "+1", "+1"]
  expect tab.is_visible("2 lines will be left out.")
  expect tab.is_visible("Redirects, line 2: Forwarding /b to /a would make a loop.")
  expect tab.is_visible("Redirects, line 3: A forward would hide the live page at /bread.")
  tab.click("Start the register")
  expect tab.texts(css("h1")) == ["bakery.example"]
  expect tab.texts(css(".stats dd")) == ["2", "2", "1", "2"]
}

test "a later paste adds to the register, unless it's asked to start over" {
  tab = bakery()
  tab.click("Start the register")
  tab.click("Paste in")
  fill(tab, "Pages", "/bread")
  expect tab.is_disabled("Add to the register")
  fill(tab, "Pages", "/bread\n/cake")
  tab.click("Add to the register")
  expect tab.texts(css(".stats dd"))[0] == "3"

  tab.click("Paste in")
  tab.click("Start a new register, in place of bakery.example")
  fill(tab, "Pages", "/tulips")
  expect tab.is_disabled("Start the register") and tab.is_visible("Give your site's domain first.")
  tab.type(css(".domain input"), "florist.example")
  tab.click("Start the register")
  expect tab.texts(css(".stats dd"))[0] == "1"
  tab.click("Undo")
  expect tab.texts(css("h1")) == ["bakery.example"]
}

test "what has been pasted outlasts a look at another screen" {
  tab = bakery()
  tab.click("Forwards")
  tab.click("Paste in")
  expect tab.texts(css(".stats dd"))[0] == "+2"
}

const crawl = """
  Address,Content Type,Status Code,Status,Title 1
  https://example.org/,text/html,200,OK,Home
  https://example.org/new,text/html,200,OK,Opening hours
  https://example.org/old,text/html,301,Moved Permanently,
  https://example.org/lost,text/html,404,Not Found,Page not found
  """

fn crawled(separator: Str = ",", quote: Str = "") -> BrowserTab {
  rows = crawl.lines().map(row => "{quote}{row.replace(",", "{quote}{separator}{quote}")}{quote}")
  tab = open_tab("/?view=paste")
  fill(tab, "Pages", rows.join("\n"))
  fill(tab, "Redirects", "/old /new")
  fill(tab, "Links between pages", "/ /lost")
  fill(tab, "Printed short links", "/flyer /lost Spring flyer\n/card /new Card")
  tab
}

test "a crawler's moved and missing pages aren't taken as live" {
  set_time_limit(120s)
  tab = crawled(separator: each(",", "\t"), quote: each("", `"`))
  expect tab.texts(css(".remarks li")) == [
    "Pages, line 4: Status 301 says that this page has moved.",
    "Pages, line 5: Status 404 says that this page is missing.",
  ]
  tab.click("Start the register")
  expect tab.texts(css(".dead-ends a")) == ["/lost"]
  expect tab.is_visible("Reached by 1 printed link, 1 page link, 1 forward")
  tab.visit("/?view=pages")
  expect tab.texts(css("tbody a")) == ["/", "/new"]
  expect tab.is_visible("Home") and tab.is_visible("Opening hours")
  for button in ["Copy out", "Netlify", "Copy the list"] { tab.click(button) }
  expect tab.has_text(css(".alert"), "has 1 dead end and 0 chains.")
  expect tab.copied() == "/card /new 301\n/flyer /lost 301\n/old /new 301\n"
}

test "a crawler's missing page can't be a replacement" {
  tab = crawled()
  tab.click("Start the register")
  tab.visit("/?view=pages")
  for button in ["Select /new", "Retire…"] { tab.click(button) }
  tab.type("Replacement for /new", "/lost")
  expect tab.is_visible("/lost doesn't lead to a live page.") and tab.is_disabled("Retire")
}

test "a later report that a page is missing doesn't take it away" {
  set_time_limit(120s)
  tab = crawled()
  for button in ["Start the register", "Paste in"] { tab.click(button) }
  fill(tab, "Pages", "URL,status\n/new,404\n/shop,200")
  expect tab.is_visible("1 line will be left out.")
  expect tab.is_visible("Pages, line 2: Status 404 says that this page is missing.")
  tab.click("Add to the register")
  tab.visit("/?view=pages")
  expect tab.texts(css("tbody a")) == ["/", "/new", "/shop"]
  tab.visit("/?trace=/card")
  expect tab.texts(css(".journey a")) == ["/card", "/new"]
  expect tab.is_visible("Visitors arrive after 1 forward.")
}

test "a page that may be locked isn't counted as left out or altered" {
  tab = open_tab("/?view=paste")
  fill(tab, "Pages", "URL,Status\n/a,403\n/b,500\n/c,410")
  fill(tab, "Redirects", "/d /a 302")
  expect tab.texts(css(".remarks > b"))
    == ["1 line will be left out. 2 pages may be locked or down. 1 line will be altered."]
}

test "the hints for Pages and Redirects ask for the heading line" {
  tab = open_tab("/?view=paste")
  tab.click(role(:tab, each("Pages", "Redirects")))
  expect tab.has_text(css("[role=tabpanel] > p"), "paste its heading line too")
}

test "the browser asks before a reload loses lists that haven't been added" {
  tab = bakery()
  tab.click("Forwards")
  tab.reload()
  expect tab.browser_messages() == ["Leave site?"]
}

test "a page whose address is in doubt is counted as altered, and not as locked" {
  set_time_limit(120s)
  tab = open_tab("/?view=paste")
  fill(tab, "Pages", "/new\n/story,12,3.html\n/lost;404;Gone")
  fill(tab, "Redirects", "/x /new; 302")
  expect tab.texts(css(".remarks > b")) == ["3 lines will be altered."]
  expect tab.has_text(css(".remarks"), "Pages, line 2: This is read as /story.")
  expect tab.has_text(css(".remarks"), "kept as a permanent one. This is read as /new%3B.")
}

test "a line that earns several remarks shows them all, and is counted once" {
  set_time_limit(120s)
  tab = open_tab("/?view=paste")
  fill(tab, "Redirects", "Redirect 301 /old.html /new\nRedirect 302 /t.html /new\n/z /new 301")
  expect tab.texts(css(".remarks > b")) == ["2 lines will be altered."]
  expect tab.texts(css(".remarks li")) == [
    "Redirects, line 1: Apache's Redirect also forwards the addresses beneath /old.html, but they aren't covered here.",
    "Redirects, line 2: This temporary redirect is kept as a permanent one. Apache's Redirect also forwards the addresses beneath /t.html, but they aren't covered here.",
  ]
}
