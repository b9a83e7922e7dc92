import test_tabs { css, open_tab }
import ../rules/helpers { site_of }
import ../tab_helpers { journey, open_register }

with test_tabs

test "a whole URL is traced through every stop" {
  tab = open_tab("/")
  tab.type("Address to trace", "https://www.harbormuseum.example/open/")
  tab.click("Trace")
  expect tab.texts(css(".journey a"))
    == ["/open", "/info/hours", "/visiting/hours", "/visit/opening-hours"]
  expect tab.is_visible("Visitors arrive after 3 forwards.")
    and tab.is_visible("Sign on the harbor gate")
  expect tab.is_visible("1 printed link, 2 page links, 4 forwards")
  expect tab.texts(css(".linked-from a")) == ["/about/contact", "/visit"]
  expect tab.texts(css("[role=treeitem][aria-level='3']")) == ["/info/hours"]
  expect tab.count(css("[role=treeitem][aria-level='4']")) == 2
}

test "a stop opens its own journey, and Back returns to the last one" {
  tab = open_tab("/?trace=/education")
  tab.click(css(".journey a", text: "/schools"))
  expect tab.is_visible("Visitors arrive after 1 forward.")
  tab.back()
  expect tab.is_visible("Visitors arrive after 2 forwards.")
  tab.click("Close")
  expect tab.count(css("dialog")) == 0
}

test "an unknown address, another site and plain words are each explained" {
  expect open_tab("/?trace=/nothing").is_visible("Visitors find no page.")
  expect open_tab("/?trace=/shop").is_visible("Visitors leave for another website after 1 forward.")
  expect open_tab("/?trace=hello")
    .is_visible("That isn't an address. One starts with / or https://.")
}

test "a journey follows the changes that are made from it" {
  tab = open_tab("/?trace=/open")
  tab.click("Shorten to one hop")
  expect tab.texts(css(".journey a")) == ["/open", "/visit/opening-hours"]
  tab.click("Change this forward…")
  tab.type("Forward to", "/visit/access")
  tab.click("Save forward")
  expect tab.texts(css(".journey a")) == ["/open", "/visit/access"]
}

test "a pattern has no journey, so no forward or page is offered for it" {
  tab = open_tab("/?trace={each("/events/*", "/events/:slug")}")
  expect tab.is_visible("A pattern isn't an address. Give one address, without * or /:.")
  expect tab.count(css(".trace button")) == 1
}

test "a star in a query, or on another website, isn't taken for a pattern" {
  expect open_tab("/?trace=/visit%3Fq=*").is_visible("Visitors arrive.")
  expect open_tab("/?trace=other.example/*").is_visible("Visitors leave for another website.")
}

test "only a page of this site is called a live page" {
  expect open_tab("/?trace=/visit").texts(css(".verdict")) == ["Live page Visitors arrive."]
  expect open_tab("/?trace=https://other.example/").texts(css(".verdict"))
    == ["Visitors leave for another website."]
}

test "a known short link is traced no further than any other website" {
  tab = open_register(site_of(pages: "/news/a", printed: "bit.ly/a /news/a"))
  expect journey(tab, "https://bit.ly/a") == "https://bit.ly/a"
  expect tab.is_visible("Another website, which isn't checked")
}
