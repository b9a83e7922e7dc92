// Pasting pages in plain text, and the links between them.
import ../paste { Lists }
import ./helpers { pasted, prose_of, remarks_of, titles_of }

test "a page's title is found beside its address, however they're divided" {
  pages = each(
    "/cafe Tea, cake",
    "/cafe\tTea, cake",
    `/cafe,"Tea, cake"`,
    `"Tea, cake",https://example.org/cafe/`,
    "/cafe\t200\tTea, cake\r\n",
  )
  expect pasted(Lists { pages }).site.pages.get("/cafe")?.title == "Tea, cake"
}

test "in plain text, all that follows a page's address is its title" (picks: List<u8>) {
  reading = pasted(Lists { pages: "/a {prose_of(picks)}" })
  expect titles_of(reading.site) == ["/a ({prose_of(picks)})"] and reading.remarks.is_empty()
}

test "pasting the site's pages again doesn't bring back one that was retired" {
  var site = pasted(Lists { pages: "/a\n/sale" }).site
  site.delete_page("/sale")
  reading = paste.read(site, Lists { pages: "/a\n/sale\n/new" })
  expect reading.site.pages.keys() == ["/a", "/new"] and reading.site.retired.has("/sale")
  expect remarks_of(reading) == ["2 out: /sale was retired. To bring it back, use Add a page."]
}

test "links are kept once each, on live pages, and only within the site" {
  links = "/a /b\n/a /b#top\n/old /c\n/a https://other.example/\n/x /a"
  reading = pasted(Lists { pages: "/a", redirects: "/old /a", links })
  expect reading.site.pages["/a"].links == ["/b", "/c"]
  expect remarks_of(reading) == ["5 out: /x isn't a live page."]
}
