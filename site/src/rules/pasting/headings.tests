// Pasting a report, whose heading line says which columns have the statuses and titles.
import ../paste { Lists }
import ./helpers { doubt_about, forwards_of, pasted, remarks_of, titles_of }

test "a heading governs the lines with columns below it, until the next heading" {
  pages = """
    /a,404,Tea
    URL,Status
    /b,404

    # Added by hand
    /c Tea, cake
    /d\t404\t1,200
    Address,Visits
    /e,404
    Title\tURL
    404\t/f
    \t/g h.pdf
    """
  reading = pasted(Lists { pages })
  expect titles_of(reading.site) == ["/a (Tea)", "/c (Tea, cake)", "/f (404)", "/g%20h.pdf ()"]
  expect reading.remarks.map(it => it.line_number) == [1, 3, 7, 8, 9]
}

test "a line with an address, or with no columns, isn't a heading" {
  first = each("/x,Status", "Status", "URL Status", `"URL,Status"`)
  expect pasted(Lists { pages: "{first}\n/a,404\n404,/b" }).site.pages
    .keys()
    .ends_with(["/a", "/b"])
}

test "a heading may start with # or a byte order mark, or have spaces around its quotes" {
  first = each("#,URL,Status", "\u{feff}Row,URL,Status", `"Row", "URL", "Status" `)
  expect remarks_of(pasted(Lists { pages: "{first}\r\n1,/a,404\r\n" }))
    == ["2 out: Status 404 says that this page is missing."]
}

test "a heading's own cells may hold the other sign, or a line break" {
  (sign, other) = each((";", ","), (",", ";"))
  name = each("Country{other} code", "\"Page{other}\nnotes\"")
  pages = "URL{other}Status\nURL{sign}{name}{sign}Status\n/a{sign}200{sign}404"
  expect pasted(Lists { pages }).remarks is [only]
    and only.message == "Status 404 says that this page is missing."
}

test "links and printed links have no heading lines" {
  reading = pasted(Lists { links: "From,To,Status", printed: "URL,Status,Title\n/a,404,1984,Mug" })
  expect reading.remarks.map(it => it.line_number) == [1, 1, 2]
  expect reading.remarks[2].message == doubt_about("/a")
  expect reading.site.printed.get("/a") == "Mug"
}

test "the heading of Pages doesn't govern Redirects" {
  reading = pasted(Lists { pages: "URL,Title,Status", redirects: "/a,/b,410\n/c,/b,303" })
  expect reading.site.forwards.targets.keys() == ["/a", "/c"] and reading.remarks.is_empty()
}

test "a report may be divided by semicolons" {
  pages = """
    Address;Status Code;Title 1
    /a;200;Tea, cakes
    /b,2.html;200;"Buns; rolls"
    /lost;404;Gone
    """
  reading = pasted(Lists { pages, redirects: "from;to;code\n/old;/a;301" })
  expect titles_of(reading.site) == ["/a (Tea, cakes)", "/b%2C2.html (Buns; rolls)"]
  expect forwards_of(reading.site) == ["/old /a"]
  expect remarks_of(reading) == ["4 out: Status 404 says that this page is missing."]
}

test "semicolons alone divide the lines below their heading, and no others" {
  pages = """
    URL;Title;Status
    /story,12,3.html
    /a;Tea\tcake;404
    /b;Tea,"big;200
    /c;5";404
    /d Tea; cake
    URL,Title,Status
    /e;f,Tea;"big,200
    /g,5",404
    """
  reading = pasted(Lists { pages })
  expect titles_of(reading.site)
    == ["/story%2C12%2C3.html ()", `/b (Tea,"big)`, "/d (Tea; cake)", `/e%3Bf (Tea;"big)`]
  expect reading.remarks.map(it => it.line_number) == [3, 5, 9]
}

test "with no heading line, a number could be a count" {
  reading = pasted(Lists { pages: "/a,404,Tea" })
  expect titles_of(reading.site) == ["/a (Tea)"]
  expect remarks_of(reading) == ["1 kept: {doubt_about("/a")}"]
}

test "only a whole number in the status column is a page's status" {
  pages = "Address,Visits,Status,Title\n/a,404,200,1984\n/b,7,403,Members\n/c,301,Published,\n/d,2,410,Sale"
  reading = pasted(Lists { pages })
  expect titles_of(reading.site) == ["/a (1984)", "/b (Members)", "/c ()"]
  expect remarks_of(reading) == [
    "3 kept: This page is kept, but with status 403 it may be locked or down.",
    "5 out: Status 410 says that this page is missing.",
  ]
}

test "a status may be followed by its name" {
  pages = "URL,Status,Title\n/a,404 Not Found,Gone\n/b,200 OK,B\n/e,403 Forbidden,E\n/f,Published,F"
  redirects = "from,to,status\n/c,/b,301 Moved Permanently\n/d,/b,410 Gone"
  reading = pasted(Lists { pages, redirects })
  expect reading.site.pages.keys() == ["/b", "/e", "/f"] and forwards_of(reading.site) == ["/c /b"]
  expect remarks_of(reading) == [
    "2 out: Status 404 says that this page is missing.",
    "4 kept: This page is kept, but with status 403 it may be locked or down.",
    "3 out: Status 410 says that this isn't a redirect.",
  ]
}

test "an untidy row's status is still found" {
  row = each(
    `/a,"Big,404`,
    `/a,"1,200,000",404,"Not`,
    "/a,Tea\tcake,404",
    "/a,Tea,0404",
    "/a?b,Tea,404",
    "/a b, Tea, 404, 7",
  )
  expect remarks_of(pasted(Lists { pages: "URL,Title,Status\n{row}" }))
    == ["2 out: Status 404 says that this page is missing."]
}

test "a page stays live when another spelling of it has moved" {
  rows = each("/a,301\n/a/,200", "/a/,200\n/a,301")
  expect pasted(Lists { pages: "URL,Status\n{rows}" }).site.pages.keys() == ["/a"]
}

test "a title is found among the other columns only if there's no title column" {
  pages = "URL,Status,Name\n/a,200,Tea\nURL,Type,Title\n/b,text/html"
  expect titles_of(pasted(Lists { pages }).site) == ["/a (Tea)", "/b ()"]
}

test "a status's name isn't taken for a title" {
  expect titles_of(pasted(Lists { pages: "URL,Status,Name\n/a,200 OK,Tea" }).site) == ["/a (Tea)"]
}

test "the second line of a quoted cell isn't a row of its own" {
  pages = """
    URL,Status,Title,Canonical
    /lost,404,"Not
    found",https://example.org/lost
    /a,200,"Tea
    /cake",/a
    /b,410
    """
  reading = pasted(Lists { pages })
  expect titles_of(reading.site) == ["/a (Tea /cake)"]
  expect reading.remarks.map(it => it.line_number) == [2, 6]
}

test "a row whose status may be on its next line is left out" {
  (closing, why) = each(
    (`"`, "Status 404 says that this page is missing."),
    ("", "A quote isn't closed on this line, so its status can't be read."),
  )
  reading = pasted(Lists { pages: "URL,Title,Status\n/a,\"Not\nfound{closing},404\n/b" })
  expect titles_of(reading.site) == ["/b ()"]
  expect remarks_of(reading)[0] == "2 out: {why}"
}

test "only a redirect's status column says whether it's a redirect, and of which kind" {
  redirects = """
    from,to,hits,status
    /a,/new,302,301
    /b,/new,5,303
    /app,/new,9,200
    /gone,/new,1,410
    /d,/new,307,
    """
  reading = pasted(Lists { pages: "/new", redirects })
  expect reading.site.forwards.targets.map((from, to) => "{from} {to}")
    == ["/a /new", "/b /new", "/d /new"]
  expect remarks_of(reading) == [
    "3 kept: This temporary redirect is kept as a permanent one.",
    "4 out: Status 200 says that this isn't a redirect.",
    "5 out: Status 410 says that this isn't a redirect.",
  ]
}

test "a redirect with no status may still say that it's temporary" {
  redirects = each(
    "From,To,Status\n/a,/b,temp",
    "From,To,Type,Title\n/a,/b,302,Tea",
    "From,To,Status\n/a /b 307",
  )
  expect remarks_of(pasted(Lists { redirects }))
    == ["2 kept: This temporary redirect is kept as a permanent one."]
}

test "a row that's gone has its status given, though it has no target" {
  expect remarks_of(pasted(Lists { redirects: "From,To,Code\n/a,,410" }))
    == ["2 out: Status 410 says that this isn't a redirect."]
}
