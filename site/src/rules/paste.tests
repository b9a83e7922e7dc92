fn pasted(lists: Lists) -> Reading { read(Site("example.org"), lists) }

fn remarks_of(reading: Reading) -> List<Text> {
  reading.remarks.map(
    it => "{it.line_number} {if it.fate is :left_out { "out" } else { "kept" }}: {it.message}"
  )
}

test "a page's title is found beside its address, however they're divided" {
  pages = each(
    "/cafe Tea, cake",
    "/cafe\tTea, cake",
    `/cafe,"Tea, cake"`,
    `"Tea, cake",https://example.org/cafe/`,
    "/cafe\t200\tTea, cake\r\n",
  )
  expect pasted(Lists { pages }).site.pages.get("/cafe")?.title == "Tea, cake"
}

test "a redirect is read in its usual forms, and may be pasted twice" {
  redirect = each(
    "/a /b",
    "/a -> /b",
    "/a,/b,301",
    "/a, /b",
    "/a\t/b\tmoved in May",
    "Redirect 301 /a https://example.org/b/",
  )
  reading = pasted(Lists { redirects: "# Old rules\n{redirect}\n\n{redirect}" })
  expect reading.site.forwards.journey("/a") == ["/a", "/b"]
  expect sections_of(reading.site).join("")
    == if redirect.starts_with("Redirect") { "/a/* /b/*" } else { "" }
  expect reading.remarks.is_empty()
}

test "a redirect that can't be kept as written gets a remark, and the rest are read" {
  redirects = "/a /b\n/b /a\n/home /a\n/a /c\n/old/*.html /new\n/p?id=4 /home\n/annual report /home\n/q /home?from=q\n/t /home 302\nFrom,To"
  reading = pasted(Lists { pages: "/home", redirects })
  expect reading.site.forwards.targets.keys() == ["/a", "/q", "/t"]
  expect remarks_of(reading) == [
    "2 out: Forwarding /b to /a would make a loop.",
    "3 out: A forward would hide the live page at /home.",
    "4 out: /a already forwards to /b.",
    "5 out: A pattern can't be registered. Give each address a line.",
    "6 out: An address with ? or # can't be registered, since only paths are told apart.",
    "7 out: A redirect is an old address and then a new one.",
    "8 kept: This forwards to /home, without the part after ? or #.",
    "9 kept: This temporary redirect is kept as a permanent one.",
    "10 out: There's no address here. One starts with / or https://.",
  ]
}

test "a redirect from part of a page isn't taken for one from the whole page" {
  expect pasted(Lists { redirects: "/a#part /b" }).site.forwards.targets.is_empty()
}

test "a link that's printed in several places keeps each note" {
  site = pasted(Lists { printed: "/a Poster\n/a\n/a Flyer\n/a Poster" }).site
  expect site.printed.get("/a") == "Poster; Flyer"
}

test "links are kept once each, on live pages, and only within the site" {
  links = "/a /b\n/a /b#top\n/old /c\n/a https://other.example/\n/x /a"
  reading = pasted(Lists { pages: "/a", redirects: "/old /a", links })
  expect reading.site.pages["/a"].links == ["/b", "/c"]
  expect remarks_of(reading) == ["5 out: /x isn't a live page."]
}

test "a printed link may bring its forward, or belong to another service" {
  printed = "/go, /a, Poster\ntiny.example/x /b Mug\n/c /a Flyer"
  reading = pasted(Lists { pages: "/a\n/b\n/c", printed })
  expect reading.site.printed.map((path, note) => "{path} {note}")
    == ["/go Poster", "/b Mug (as tiny.example/x)", "/c Flyer"]
  expect reading.site.forwards.targets.keys() == ["/go"]
  expect remarks_of(reading) == [
    "1 kept: {doubt_about("/go and /a")}",
    "3 kept: This is registered without its forward. A forward would hide the live page at /c.",
  ]
}

expect Lists { pages: "URL\nhttps://www.example.org/a" }.guess_domain() == "example.org"
expect Lists { pages: "/a" }.guess_domain() is none

test "any text can be pasted" (lists: Lists) {
  site = pasted(lists).site
  expect site.pages.all((path, _) => address.parse(path, "example.org") == path)
}

fn titles_of(site: Site) -> List<Text> { site.pages.map((path, page) => "{path} ({page.title})") }

test "only a whole number in the status column is a page's status" {
  pages = "Address,Visits,Status,Title\n/a,404,200,1984\n/b,7,403,Members\n/c,301,Published,\n/d,2,410,Sale"
  reading = pasted(Lists { pages })
  expect titles_of(reading.site) == ["/a (1984)", "/b (Members)", "/c ()"]
  expect remarks_of(reading) == [
    "3 kept: This page is kept, but with status 403 it may be locked or down.",
    "5 out: Status 410 says that this page is missing.",
  ]
}

test "with no heading line, a number could be a count" {
  reading = pasted(Lists { pages: "/a,404,Tea" })
  expect titles_of(reading.site) == ["/a (Tea)"]
  expect remarks_of(reading) == ["1 kept: {doubt_about("/a")}"]
}

test "a heading governs the lines with columns below it, until the next heading" {
  pages = """
    /a,404,Tea
    URL,Status
    /b,404

    # Added by hand
    /c Tea, cake
    /d\t404\t1,200
    Address,Visits
    /e,404
    Title\tURL
    404\t/f
    \t/g h.pdf
    """
  reading = pasted(Lists { pages })
  expect titles_of(reading.site) == ["/a (Tea)", "/c (Tea, cake)", "/f (404)", "/g%20h.pdf ()"]
  expect reading.remarks.map(it => it.line_number) == [1, 3, 7, 8, 9]
}

test "a line with an address, or with no columns, isn't a heading" {
  first = each("/x,Status", "Status", "URL Status", `"URL,Status"`)
  expect pasted(Lists { pages: "{first}\n/a,404\n404,/b" }).site.pages
    .keys()
    .ends_with(["/a", "/b"])
}

test "a heading may start with # or a byte order mark, or have spaces around its quotes" {
  first = each("#,URL,Status", "\u{feff}Row,URL,Status", `"Row", "URL", "Status" `)
  expect remarks_of(pasted(Lists { pages: "{first}\r\n1,/a,404\r\n" }))
    == ["2 out: Status 404 says that this page is missing."]
}

test "an untidy row's status is still found" {
  row = each(
    `/a,"Big,404`,
    `/a,"1,200,000",404,"Not`,
    "/a,Tea\tcake,404",
    "/a,Tea,0404",
    "/a?b,Tea,404",
    "/a b, Tea, 404, 7",
  )
  expect remarks_of(pasted(Lists { pages: "URL,Title,Status\n{row}" }))
    == ["2 out: Status 404 says that this page is missing."]
}

test "a row whose status may be on its next line is left out" {
  (closing, why) = each(
    (`"`, "Status 404 says that this page is missing."),
    ("", "A quote isn't closed on this line, so its status can't be read."),
  )
  reading = pasted(Lists { pages: "URL,Title,Status\n/a,\"Not\nfound{closing},404\n/b" })
  expect titles_of(reading.site) == ["/b ()"]
  expect remarks_of(reading)[0] == "2 out: {why}"
}

test "a page stays live when another spelling of it has moved" {
  rows = each("/a,301\n/a/,200", "/a/,200\n/a,301")
  expect pasted(Lists { pages: "URL,Status\n{rows}" }).site.pages.keys() == ["/a"]
}

test "a title is found among the other columns only if there's no title column" {
  pages = "URL,Status,Name\n/a,200,Tea\nURL,Type,Title\n/b,text/html"
  expect titles_of(pasted(Lists { pages }).site) == ["/a (Tea)", "/b ()"]
}

test "links and printed links have no heading lines" {
  reading = pasted(Lists { links: "From,To,Status", printed: "URL,Status,Title\n/a,404,1984,Mug" })
  expect reading.remarks.map(it => it.line_number) == [1, 1, 2]
  expect reading.remarks[2].message == doubt_about("/a")
  expect reading.site.printed.get("/a") == "Mug"
}

expect Lists { pages: "Title,URL\nNode.js/Express,https://example.org/a" }.guess_domain()
  == "example.org"

test "only a redirect's status column says whether it's a redirect, and of which kind" {
  redirects = """
    from,to,hits,status
    /a,/new,302,301
    /b,/new,5,303
    /app,/new,9,200
    /gone,/new,1,410
    /d,/new,307,
    """
  reading = pasted(Lists { pages: "/new", redirects })
  expect reading.site.forwards.targets.map((from, to) => "{from} {to}")
    == ["/a /new", "/b /new", "/d /new"]
  expect remarks_of(reading) == [
    "3 kept: This temporary redirect is kept as a permanent one.",
    "4 out: Status 200 says that this isn't a redirect.",
    "5 out: Status 410 says that this isn't a redirect.",
  ]
}

test "a redirect with no status may still say that it's temporary" {
  redirects = each(
    "From,To,Status\n/a,/b,temp",
    "From,To,Type,Title\n/a,/b,302,Tea",
    "From,To,Status\n/a /b 307",
  )
  expect remarks_of(pasted(Lists { redirects }))
    == ["2 kept: This temporary redirect is kept as a permanent one."]
}

test "a row that's gone has its status given, though it has no target" {
  expect remarks_of(pasted(Lists { redirects: "From,To,Code\n/a,,410" }))
    == ["2 out: Status 410 says that this isn't a redirect."]
}

test "the heading of Pages doesn't govern Redirects" {
  reading = pasted(Lists { pages: "URL,Title,Status", redirects: "/a,/b,410\n/c,/b,303" })
  expect reading.site.forwards.targets.keys() == ["/a", "/c"] and reading.remarks.is_empty()
}

test "a pattern on this site never becomes a page, a printed link or either end of a forward" {
  pattern = each("/a/*", "/a*.html", "/a/:splat", "https://example.org/*?b")
  (lists, printed) = each(
    (Lists { pages: pattern }, ""),
    (Lists { redirects: "{pattern} /b" }, ""),
    (Lists { redirects: "/b {pattern}" }, ""),
    (Lists { printed: pattern }, ""),
    (Lists { printed: "{pattern} /b" }, ""),
    (Lists { printed: "tiny.example/b {pattern}" }, ""),
    (Lists { printed: "/b {pattern}" }, "/b"),
  )
  reading = pasted(lists)
  expect reading.site.pages.is_empty() and reading.site.forwards.targets.is_empty()
  if lists.redirects == "/a/* /b" {
    expect sections_of(reading.site) == ["/a/* /b"] and reading.remarks.is_empty()
    return
  }

  expect reading.site.forwards.sections.is_empty()
  expect reading.site.printed.keys().join(" ") == printed
  expect reading.remarks is [only]
    and only.message.contains("A pattern can't be registered.")
    and (only.fate is :left_out) == printed.is_empty()
}

test "a star in a target's query, or on another website, isn't taken for a pattern" {
  site = pasted(Lists { redirects: "/a /find?q=*\n/b https://archive.example/*/b" }).site
  expect site.forwards.targets.values() == ["/find", "https://archive.example/*/b"]
}

test "a target is on another website just if it says so, and a doubtful one gets a remark" (
  text: Text,
) {
  name = each("index.php", "about.html", "v2.beta", "other.example")
  target = "{name}{each("/", "?", "#")}{text.percent_encode()}"
  for start in ["https://", "HTTP://", "//", ""] {
    row = "/a {start}{target}"
    for lists in [Lists { redirects: row }, Lists { printed: row }] {
      reading = pasted(lists)
      expect reading.site.arrives("/a") == (start != "")
      expect reading.remarks.is_empty() == (start != "")
    }

    expect pasted(Lists { pages: "/a", links: row }).remarks.is_empty() == (start != "")
  }
}

test "a printed link with a query protects its target, and doesn't forward its bare path" {
  var site = pasted(Lists { pages: "/about", printed: "example.org/?p=123 /about Poster" }).site
  expect site.forwards.targets.is_empty()
  expect site.delete_page("/about") fails Refusal.strands_printed("/about", "/about")
  expect site.printed.get("/about") == "Poster (as example.org/?p=123)"
}

test "a printed address that loses its query gets a remark" {
  printed = "/?p=123 Mug\ntiny.example/x /item?id=4\n/go?c=1 /item?id=5\n/go?c=2 /new/*"
  reading = pasted(Lists { printed })
  expect reading.site.printed.keys() == ["/", "/item", "/go"]
  expect remarks_of(reading) == [
    "1 kept: This protects /, without the part after ? or #.",
    "2 kept: This protects /item, without the part after ? or #.",
    "3 kept: This protects /go, without the part after ? or #. It gets no forward, so /item is protected too.",
    "4 kept: This protects /go, without the part after ? or #. It gets no forward.",
  ]
}

test "a slash or a domain in a note isn't the printed link's target" {
  printed = "/map Spring / summer brochure\ntiny.example/x Cards for example.org"
  reading = pasted(Lists { pages: "/\n/faq Questions / answers", printed })
  expect not reading.site.arrives("/map")
  expect reading.site.printed.into_list() == [("/map", "Spring / summer brochure")]
  expect remarks_of(reading) == ["2 out: https://tiny.example/x is on another website."]
  expect reading.site.pages["/faq"].title == "Questions / answers"
}

// Most of these could be mistaken for an address, or for an arrow to one.
const prose: List<Text> = [
  "/", "/shop", "example.org", "Node.js/Express", "https://other.example/a", "to", "->", "sale",
]

fn prose_of(picks: [u8]) -> Text { picks.map(pick => prose[pick % prose.size]).join(" ") }

test "in plain text, all that follows a page's address is its title" (picks: List<u8>) {
  reading = pasted(Lists { pages: "/a {prose_of(picks)}" })
  expect titles_of(reading.site) == ["/a ({prose_of(picks)})"] and reading.remarks.is_empty()
}

test "in plain text, a printed link's note is kept whole, and has no say in where it leads" (
  picks: List<u8>,
) {
  start = each("/go", "/go /a", "/go -> /a", "/go → /a", "/go to /a", "tiny.example/x /a")
  note = "{each("Poster", "Афиша", "2027")} {prose_of(picks)}".trim()
  (bare, noted) = (pasted(Lists { printed: start }), pasted(Lists { printed: "{start} {note}" }))
  expect noted.site.forwards.targets == bare.site.forwards.targets and noted.remarks.is_empty()
  expect noted.site.printed.into_list() is [(link, kept)]
    and kept.contains(note)
    and noted.site.forwards.destination(link) == if start == "/go" { "/go" } else { "/a" }
}

test "the second line of a quoted cell isn't a row of its own" {
  pages = """
    URL,Status,Title,Canonical
    /lost,404,"Not
    found",https://example.org/lost
    /a,200,"Tea
    /cake",/a
    /b,410
    """
  reading = pasted(Lists { pages })
  expect titles_of(reading.site) == ["/a (Tea /cake)"]
  expect reading.remarks.map(it => it.line_number) == [2, 6]
}

test "pasting the site's pages again doesn't bring back one that was retired" {
  var site = pasted(Lists { pages: "/a\n/sale" }).site
  site.delete_page("/sale")
  reading = read(site, Lists { pages: "/a\n/sale\n/new" })
  expect reading.site.pages.keys() == ["/a", "/new"] and reading.site.retired.has("/sale")
  expect remarks_of(reading) == ["2 out: /sale was retired. To bring it back, use Add a page."]
}

test "a note is kept though an earlier one contains it" {
  site = pasted(Lists { printed: "/a Gallery 12\n/a Gallery 1" }).site
  expect site.printed.get("/a") == "Gallery 12; Gallery 1"
}

const short_link_reason =
  "bit.ly/fair is your short link to /fair, so a forward that ends there could loop."

test "a paste makes no forward that would end at a short link that's known" {
  go = "/go https://bit.ly/fair"
  site = pasted(Lists { pages: "/fair", redirects: go, printed: "bit.ly/fair /fair Bus" }).site
  target = each("https://bit.ly/fair", "http://www.Bit.ly/fair/?s=1", "bit.ly/fair", "/go")
  reading = read(site, Lists { redirects: "/y {target}\n{go}", printed: "/z {target} Mug" })
  expect reading.site.forwards.targets.keys() == ["/go"] and reading.site.printed.has("/z")
  expect remarks_of(reading) == [
    "1 out: {short_link_reason}",
    "1 kept: This is registered without its forward. {short_link_reason}",
  ]
}

test "a short link is known for as long as any target that it was pasted with is in print" {
  printed = "bit.ly/a /a\nwww.bit.ly/a/ /b?c\nbit.ly/a /a\nbit.ly/b\nbit.ly/c https://c.example/"
  var site = pasted(Lists { printed: "{printed}\n/d/%2A\nbit.ly/d /d/*" }).site
  expect site.short_links.into_list() == [("bit.ly/a", ["/a", "/b"])]
  site.unmark_printed(["/a"])
  expect site.short_links.into_list() == [("bit.ly/a", ["/b"])]
  site.unmark_printed(["/b"])
  site.mark_printed("/b", "Poster")
  expect site.short_links.is_empty()
}

test "forwards that end at a short link as it becomes known stay, and its line names one" {
  (go, fair) = ("/go http://www.bit.ly/fair/", "bit.ly/fair /fair Bus")
  (earlier, lists) = each(
    (Lists { redirects: go }, Lists { printed: fair }),
    (Lists {}, Lists { redirects: go, printed: fair }),
    (Lists {}, Lists { printed: "{fair}\n{go}" }),
  )
  reading = read(pasted(earlier).site, Lists { ..lists, pages: "/fair" })
  expect reading.site.forwards.targets.keys() == ["/go"] and reading.site.printed.has("/fair")
  expect remarks_of(reading) == [
    "1 kept: /go already ends at bit.ly/fair, which leads to /fair. That forward stays, but it could loop.",
  ]
  expect read(reading.site, lists).remarks.is_empty()
}

test "a short link's line names the forward that loops, beside its other remarks" {
  redirects = "/go https://bit.ly/fair\n/fair /go"
  expect remarks_of(pasted(Lists { redirects, printed: "bit.ly/fair /fair?a\nPoster" })) == [
    "1 kept: This protects /fair, without the part after ? or #. /fair already ends at bit.ly/fair, which leads to /fair. That forward stays, but it could loop.",
    "2 out: There's no address here. One starts with / or https://.",
  ]
}

fn forwards_of(site: Site) -> List<Text> { site.forwards.targets.map((from, to) => "{from} {to}") }

fn sections_of(site: Site) -> List<Text> {
  site.forwards.sections.map((section, target) => "{section}* {target.written()}")
}

test "a report may be divided by semicolons" {
  pages = """
    Address;Status Code;Title 1
    /a;200;Tea, cakes
    /b,2.html;200;"Buns; rolls"
    /lost;404;Gone
    """
  reading = pasted(Lists { pages, redirects: "from;to;code\n/old;/a;301" })
  expect titles_of(reading.site) == ["/a (Tea, cakes)", "/b%2C2.html (Buns; rolls)"]
  expect forwards_of(reading.site) == ["/old /a"]
  expect remarks_of(reading) == ["4 out: Status 404 says that this page is missing."]
}

test "a status may be followed by its name" {
  pages = "URL,Status,Title\n/a,404 Not Found,Gone\n/b,200 OK,B\n/e,403 Forbidden,E\n/f,Published,F"
  redirects = "from,to,status\n/c,/b,301 Moved Permanently\n/d,/b,410 Gone"
  reading = pasted(Lists { pages, redirects })
  expect reading.site.pages.keys() == ["/b", "/e", "/f"] and forwards_of(reading.site) == ["/c /b"]
  expect remarks_of(reading) == [
    "2 out: Status 404 says that this page is missing.",
    "4 kept: This page is kept, but with status 403 it may be locked or down.",
    "3 out: Status 410 says that this isn't a redirect.",
  ]
}

test "semicolons alone divide the lines below their heading, and no others" {
  pages = """
    URL;Title;Status
    /story,12,3.html
    /a;Tea\tcake;404
    /b;Tea,"big;200
    /c;5";404
    /d Tea; cake
    URL,Title,Status
    /e;f,Tea;"big,200
    /g,5",404
    """
  reading = pasted(Lists { pages })
  expect titles_of(reading.site)
    == ["/story%2C12%2C3.html ()", `/b (Tea,"big)`, "/d (Tea; cake)", `/e%3Bf (Tea;"big)`]
  expect reading.remarks.map(it => it.line_number) == [3, 5, 9]
}

test "a heading's own cells may hold the other sign, or a line break" {
  (sign, other) = each((";", ","), (",", ";"))
  name = each("Country{other} code", "\"Page{other}\nnotes\"")
  pages = "URL{other}Status\nURL{sign}{name}{sign}Status\n/a{sign}200{sign}404"
  expect pasted(Lists { pages }).remarks is [only]
    and only.message == "Status 404 says that this page is missing."
}

test "a status's name isn't taken for a title" {
  expect titles_of(pasted(Lists { pages: "URL,Status,Name\n/a,200 OK,Tea" }).site) == ["/a (Tea)"]
}

expect Lists { pages: "Status;URL\n200;https://example.org/a" }.guess_domain() == "example.org"

test "an address that a comma or a semicolon puts in doubt gets a remark" {
  pages = "/new\n/story,12,3.html\n/lost;404;Gone\n/c Tea, cakes; buns\n/tale,4.html\tTale"
  reading = pasted(Lists { pages, redirects: "/x /new;\n/y,/new" })
  expect reading.site.pages.keys()
    == ["/new", "/story", "/lost%3B404%3BGone", "/c", "/tale%2C4.html"]
  expect forwards_of(reading.site) == ["/x /new%3B", "/y /new"]
  expect remarks_of(reading) == [
    "2 kept: {doubt_about("/story")}",
    "3 kept: {doubt_about("/lost%3B404%3BGone")}",
    "1 kept: {doubt_about("/new%3B")}",
  ]
}

fn doubt_about(read_as: Str) -> Text {
  "This is read as {read_as}. A comma or a semicolon may or may not be part of an address, so put tabs between the columns to be sure."
}

test "an address with signs in it is read whole, or else a remark says how it was read" (
  picks: List<u8>,
) {
  written = "/a" + picks.map(pick => [",", ";", "b", "12", ".html", `"`][pick % 6]).join("")
  whole = address.tidy_path(written)
  for ending in ["", " Tea", ",Tea", "\t"] {
    reading = pasted(Lists { pages: "{written}{ending}" })
    [page] = reading.site.pages.keys() else panic("the line has one page")
    if written.has(',') or written.has(';') or ending == ",Tea" {
      expect remarks_of(reading) == ["1 kept: {doubt_about(page)}"]
    } else {
      expect page == whole and reading.remarks.is_empty()
    }
  }

  // A tab settles it.
  reading = pasted(Lists { pages: "{written}\tTea" })
  expect reading.site.pages.keys() == [whole] and reading.remarks.is_empty()
}

test "a semicolon in any kept address gets a remark, unless a tab or a heading line settles it" {
  (from, to, read_as) = each(
    ("/a;", "/b", "/a%3B"),
    ("/a", "/b;c", "/b%3Bc"),
    ("/a;", "https://b.example/;", "/a%3B and https://b.example/;"),
  )
  gap = each(" ", ",", "\t")
  row = "{from}{gap}{to}"
  site = pasted(Lists { pages: "{from}\tTea" }).site

  // In a printed line, the link is in doubt too if it runs into a comma.
  printed_as = if gap == "," and from == "/a" { "/a and {read_as}" } else { copy read_as }
  for (reading, doubted) in [
    (pasted(Lists { redirects: row }), read_as),
    (pasted(Lists { printed: row }), printed_as),
    (read(site, Lists { links: row }), read_as),
  ] {
    expect reading.remarks.map(it => it.message).join("")
      == if gap == "\t" { "" } else { doubt_about(doubted) }
  }

  expect pasted(Lists { redirects: "From,To,Status\n{row}" }).remarks.is_empty()
}

fn beneath(path: Str) -> Text {
  "Apache's Redirect also forwards the addresses beneath {path}, but they aren't covered here."
}

test "Apache's Redirect gives a section forward too, or else a remark" {
  redirects = "Redirect 301 /old /new\nRedirect 301 /kept /new\nRedirect 301 /x.html /new"
  reading = pasted(Lists { pages: "/new\n/new/a\n/kept/a", redirects })
  expect forwards_of(reading.site) == ["/old /new", "/kept /new", "/x.html /new"]
  expect sections_of(reading.site) == ["/old/* /new/*"]
  expect remarks_of(reading) == [
    "2 kept: {beneath("/kept")} A forward would hide the live page at /kept/a.",
    "3 kept: {beneath("/x.html")}",
  ]
}

test "Apache's Redirect says why it can't cover the whole site, or lead to it or to a query" {
  (from, to, why) = each(
    ("/", "https://other.example/", "There can't be a forward from /*, which is the whole site."),
    ("/a", "/", "/a/* would lead into itself, which could loop."),
    ("/a", "https://b.example/?c", "The rest of an address can't go after https://b.example/?c."),
  )
  reading = pasted(Lists { redirects: "Redirect 301 {from} {to}" })
  expect forwards_of(reading.site) == ["{from} {to}"] and sections_of(reading.site) == []
  expect remarks_of(reading) == ["1 kept: {beneath(from)} {why}"]
}

test "a line of Apache's that's left out gives no section forward" {
  reading = pasted(Lists { pages: "/old", redirects: "Redirect 301 /old /new" })
  expect sections_of(reading.site) == []
  expect remarks_of(reading) == ["1 out: A forward would hide the live page at /old."]
}

test "every way of writing Apache's Redirect covers the section or gets the remark, beside others" {
  above = each("", "From,To,Status\n", "From;To;Status\n")
  start = each("Redirect", "  redirect", "REDIRECT permanent", "Redirect 308", "Redirect temp")
  (gap, to) = (each(" ", "\t"), each("/new", "/new?a", "https://other.example/a,b"))
  from = each("/old", "/old.v2")
  reading = pasted(Lists { redirects: above + "{start} {from}/ {to}".replace(" ", gap) })
  expect reading.site.forwards.targets.keys() == [from]
  expect sections_of(reading.site).join("")
    == if from.has('.') { "" } else { "/old/* {to.cut('?').0}/*" }
  said = reading.remarks.map(it => it.message).join("")
  expect reading.remarks.size <= 1
    and reading.remarks.all(it => it.fate is :altered)
    and said.contains(beneath(from)) == from.has('.')
    and said.contains("temporary") == start.ends_with("temp")
    and said.contains("without the part after ?") == to.has('?')
}

test "a line isn't Apache's just for having the word in it" {
  redirects = each(
    "/old redirect /new",
    "/old\t/new\tRedirect",
    "Redirect,/old,/new",
    "Type\tFrom\tTo\tStatus\nRedirect\t/old\t/new\t301",
  )
  reading = pasted(Lists { redirects })
  expect forwards_of(reading.site) == ["/old /new"] and reading.remarks.is_empty()
}

// Apache has this name for it too, which is only read where tabs divide the line.
expect sections_of(pasted(Lists { redirects: "RedirectPermanent\t/old\t/new" }).site)
  == ["/old/* /new/*"]

test "of section forwards and the addresses beneath them, what came first stays" {
  redirects = """
    /events/* /events
    /a/* /a/b/*
    /c/* /*
    /d/* /e/*
    /e/* /d/x/*
    /d/y /events
    /d/z/* /events
    /e/k /d/k
    /f/*/g /events
    /h /e/*
    """
  reading = pasted(Lists { pages: "/events\n/events/fair", redirects })
  expect sections_of(reading.site) == ["/d/* /e/*"] and forwards_of(reading.site) == []
  expect remarks_of(reading) == [
    "1 out: A forward would hide the live page at /events/fair.",
    "2 out: /a/* would lead into itself, which could loop.",
    "3 out: /c/* would lead into itself, which could loop.",
    "5 out: /e/* would lead into itself through /d/*, which could loop.",
    "6 out: /d/y is beneath /d/*, which already forwards to /e/*.",
    "7 out: /d/z/* is beneath /d/*, which already forwards to /e/*.",
    "8 out: Forwarding /e/k to /d/k would make a loop.",
    "9 out: {pattern_remark}",
    "10 out: {pattern_remark}",
  ]
}

test "a later paste puts nothing beneath a section forward, and may repeat what that does" {
  site = pasted(Lists { redirects: "/d/* /e/*" }).site
  redirects = "/d/* /e/:splat\n/d/a /e/a\n/d/* /f/*"
  reading = read(site, Lists { pages: "/d/p", redirects, printed: "/d/q /f Mug" })
  expect reading.site.pages.is_empty() and forwards_of(reading.site) == []
  expect remarks_of(reading) == [
    "1 out: /d/p is beneath /d/*, which already forwards to /e/*.",
    "3 out: /d/* already forwards to /e/*.",
    "1 kept: This is registered without its forward. /d/q is beneath /d/*, which already forwards to /e/*.",
  ]
}

test "a section forward is under the usual rules for statuses and targets" {
  redirects = """
    from,to,status
    /a/*,/new/*,302
    /b/*,/new/*,200
    /c/*,/new/:splat?from=c,301
    /d/*,shop.example/*,301
    /*,https://shop.example/*,301
    /e/*,https://shop.example/:splat/a,301
    """
  reading = pasted(Lists { redirects })
  expect sections_of(reading.site) == ["/a/* /new/*", "/c/* /new/*"]
  expect remarks_of(reading) == [
    "2 kept: This temporary redirect is kept as a permanent one.",
    "3 out: Status 200 says that this isn't a redirect.",
    "4 kept: This forwards to /new/*, without the part after ? or #.",
    "5 out: {address.guess_refusal("shop.example/*")}",
    "6 out: {pattern_remark}",
    "7 out: {pattern_remark}",
  ]
}

test "a section forward to a short link stays only if it came before that was known" {
  (redirects, printed) = ("/s/* https://bit.ly/*", "bit.ly/fair /fair Bus")
  expect remarks_of(pasted(Lists { redirects, printed })) == [
    "1 kept: /s/fair already ends at bit.ly/fair, which leads to /fair. That forward stays, but it could loop.",
  ]
  expect remarks_of(read(pasted(Lists { printed }).site, Lists { redirects }))
    == ["1 out: {short_link_reason}"]
}

test "a rule that isn't a plain redirect is left out, with a remark that says why" {
  (redirects, why) = each(
    ("/app/*\t/index.html\t200", "Status 200 says that this isn't a redirect."),
    ("/lost\t/index.html\t404", "Status 404 says that this isn't a redirect."),
    ("ProxyPass\t/svc\thttps://svc.example/", "ProxyPass isn't a redirect."),
    (`"/news/(.+)","/blog/$1",1,301`, "This looks like a regular expression"),
    (`"/p/(\d+)","/blog",1,301`, "This looks like a regular expression"),
    ("/q/* https://find.example/?q=*", "The rest of an address can't go after a ?"),
  )
  reading = pasted(Lists { pages: "/index.html\n/blog\n/new", redirects })
  expect reading.site.forwards.count() == 0
  expect remarks_of(reading) is [only] and only.starts_with("1 out: {why}")
}

test "a count or a bracket doesn't stop a line from being a plain redirect" {
  redirects = each(
    "/a\t/new\t301",
    "/b\t/new\t57",
    "/c,/new,410",
    "/r(1).pdf /new",
    "from\tto\thits\tcode\n/d\t/new\t404\t301",
  )
  reading = pasted(Lists { pages: "/index.html\n/blog\n/new", redirects })
  expect reading.site.forwards.targets.values() == ["/new"] and reading.remarks.is_empty()
}

test "a comma after a printed link's target is no part of it, and gets a remark" {
  printed = "bit.ly/fair /events/fair, spring poster"
  var reading = pasted(Lists { pages: "/events/fair", printed })
  expect reading.site.printed.into_list() == [("/events/fair", "spring poster (as bit.ly/fair)")]
  expect remarks_of(reading) == ["1 kept: {doubt_about("/events/fair")}"]
  expect reading.site.delete_page("/events/fair") fails Refusal.strands_printed(_, _)

  noted = pasted(Lists { pages: "/events/fair", printed: "/go /events/fair Tea, cakes" })
  expect noted.site.printed.get("/go") == "Tea, cakes" and noted.remarks.is_empty()
}

test "a printed link with commas in it gets a remark, unless a tab settles it" {
  pages = "/story\n/story,12,3.html\tStory"
  expect remarks_of(pasted(Lists { pages, printed: "/story,12,3.html Poster" }))
    == ["1 kept: {doubt_about("/story")}"]
  tabbed = pasted(Lists { pages, printed: "/story,12,3.html\tPoster" })
  expect tabbed.site.printed.keys().map(it => tabbed.site.pages[it].title) == ["Story"]
  expect tabbed.remarks.is_empty()
}

test "a printed line protects the addresses that it has, and any that meets a comma gets a remark" {
  (link, read_as) = each(("/go", "/go"), ("bit.ly/fair", "https://bit.ly/fair"))
  (gap, ending) = each(
    (
      " ",
      each("", " Poster", " Tea, cakes", " Cards for /fair, /go, and more", ", ", ", Tea, cakes"),
    ),
    (" -> ", each(" Poster", ", spring poster")),
    (", ", each("", " Poster", ", Poster", " , Poster", ", Poster, /other, 12")),
    (",", each("", ",Poster")),
    (" , ", each("", ", Poster")),
    ("\t", each("", "\tTea, cakes")),
  )
  reading = pasted(Lists { pages: "/fair", printed: "{link}{gap}/fair{ending}" })
  expect reading.site.printed.keys().map(it => reading.site.forwards.destination(it)) == ["/fair"]
  expect reading.site.short_links.keys().join("") == if link == "/go" { "" } else { link }

  var doubted = List<Text>()
  if gap.starts_with(",") { doubted.push(read_as) }
  if ending.starts_with(",") { doubted.push("/fair") }
  expect reading.remarks.map(it => it.message).join("")
    == if doubted.is_empty() { "" } else { doubt_about(doubted.join(" and ")) }
}

test "a printed address with commas in it is read whole only with a tab, or else says how it was" (
  picks: List<u8>,
) {
  written = "/a," + picks.map(pick => [",", "b", "12", ".html"][pick % 4]).join("")
  for printed in [
    written,
    "{written} Tea",
    `"` + written + `",Tea`,
    "/go {written}",
    "/go {written} Tea",
  ] {
    reading = pasted(Lists { printed })
    [end] = reading.site.printed.keys().map(it => reading.site.forwards.destination(it))
      else panic("the line has one link")
    expect remarks_of(reading) == ["1 kept: {doubt_about(end)}"]
  }

  reading = pasted(Lists { printed: "{written}\tTea" })
  expect reading.site.printed.keys() == [address.tidy_path(written)] and reading.remarks.is_empty()
}
