import ./pasting/helpers {
  doubt_about, forwards_of, pasted, prose_of, remarks_of, sections_of, short_link_reason,
}

test "a redirect is read in its usual forms, and may be pasted twice" {
  redirect = each(
    "/a /b",
    "/a -> /b",
    "/a,/b,301",
    "/a, /b",
    "/a\t/b\tmoved in May",
    "Redirect 301 /a https://example.org/b/",
  )
  reading = pasted(Lists { redirects: "# Old rules\n{redirect}\n\n{redirect}" })
  expect reading.site.forwards.journey("/a") == ["/a", "/b"]
  expect sections_of(reading.site).join("")
    == if redirect.starts_with("Redirect") { "/a/* /b/*" } else { "" }
  expect reading.remarks.is_empty()
}

test "a redirect that can't be kept as written gets a remark, and the rest are read" {
  redirects = "/a /b\n/b /a\n/home /a\n/a /c\n/old/*.html /new\n/p?id=4 /home\n/annual report /home\n/q /home?from=q\n/t /home 302\nFrom,To"
  reading = pasted(Lists { pages: "/home", redirects })
  expect reading.site.forwards.targets.keys() == ["/a", "/q", "/t"]
  expect remarks_of(reading) == [
    "2 out: Forwarding /b to /a would make a loop.",
    "3 out: A forward would hide the live page at /home.",
    "4 out: /a already forwards to /b.",
    "5 out: A pattern can't be registered. Give each address a line.",
    "6 out: An address with ? or # can't be registered, since only paths are told apart.",
    "7 out: A redirect is an old address and then a new one.",
    "8 kept: This forwards to /home, without the part after ? or #.",
    "9 kept: This temporary redirect is kept as a permanent one.",
    "10 out: There's no address here. One starts with / or https://.",
  ]
}

test "a redirect from part of a page isn't taken for one from the whole page" {
  expect pasted(Lists { redirects: "/a#part /b" }).site.forwards.targets.is_empty()
}

test "a link that's printed in several places keeps each note" {
  site = pasted(Lists { printed: "/a Poster\n/a\n/a Flyer\n/a Poster" }).site
  expect site.printed.get("/a") == "Poster; Flyer"
}

test "a printed link may bring its forward, or belong to another service" {
  printed = "/go, /a, Poster\ntiny.example/x /b Mug\n/c /a Flyer"
  reading = pasted(Lists { pages: "/a\n/b\n/c", printed })
  expect reading.site.printed.map((path, note) => "{path} {note}")
    == ["/go Poster", "/b Mug (as tiny.example/x)", "/c Flyer"]
  expect reading.site.forwards.targets.keys() == ["/go"]
  expect remarks_of(reading) == [
    "1 kept: {doubt_about("/go and /a")}",
    "3 kept: This is registered without its forward. A forward would hide the live page at /c.",
  ]
}

expect Lists { pages: "URL\nhttps://www.example.org/a" }.guess_domain() == "example.org"
expect Lists { pages: "/a" }.guess_domain() is none

test "any text can be pasted" (lists: Lists) {
  site = pasted(lists).site
  expect site.pages.all((path, _) => address.parse(path, "example.org") == path)
}

expect Lists { pages: "Title,URL\nNode.js/Express,https://example.org/a" }.guess_domain()
  == "example.org"

test "a pattern on this site never becomes a page, a printed link or either end of a forward" {
  pattern = each("/a/*", "/a*.html", "/a/:splat", "https://example.org/*?b")
  (lists, printed) = each(
    (Lists { pages: pattern }, ""),
    (Lists { redirects: "{pattern} /b" }, ""),
    (Lists { redirects: "/b {pattern}" }, ""),
    (Lists { printed: pattern }, ""),
    (Lists { printed: "{pattern} /b" }, ""),
    (Lists { printed: "tiny.example/b {pattern}" }, ""),
    (Lists { printed: "/b {pattern}" }, "/b"),
  )
  reading = pasted(lists)
  expect reading.site.pages.is_empty() and reading.site.forwards.targets.is_empty()
  if lists.redirects == "/a/* /b" {
    expect sections_of(reading.site) == ["/a/* /b"] and reading.remarks.is_empty()
    return
  }

  expect reading.site.forwards.sections.is_empty()
  expect reading.site.printed.keys().join(" ") == printed
  expect reading.remarks is [only]
    and only.message.contains("A pattern can't be registered.")
    and (only.fate is :left_out) == printed.is_empty()
}

test "a star in a target's query, or on another website, isn't taken for a pattern" {
  site = pasted(Lists { redirects: "/a /find?q=*\n/b https://archive.example/*/b" }).site
  expect site.forwards.targets.values() == ["/find", "https://archive.example/*/b"]
}

test "a target is on another website just if it says so, and a doubtful one gets a remark" (
  text: Text,
) {
  name = each("index.php", "about.html", "v2.beta", "other.example")
  target = "{name}{each("/", "?", "#")}{text.percent_encode()}"
  for start in ["https://", "HTTP://", "//", ""] {
    row = "/a {start}{target}"
    for lists in [Lists { redirects: row }, Lists { printed: row }] {
      reading = pasted(lists)
      expect reading.site.arrives("/a") == (start != "")
      expect reading.remarks.is_empty() == (start != "")
    }

    expect pasted(Lists { pages: "/a", links: row }).remarks.is_empty() == (start != "")
  }
}

test "a printed link with a query protects its target, and doesn't forward its bare path" {
  var site = pasted(Lists { pages: "/about", printed: "example.org/?p=123 /about Poster" }).site
  expect site.forwards.targets.is_empty()
  expect site.delete_page("/about") fails Refusal.strands_printed("/about", "/about")
  expect site.printed.get("/about") == "Poster (as example.org/?p=123)"
}

test "a printed address that loses its query gets a remark" {
  printed = "/?p=123 Mug\ntiny.example/x /item?id=4\n/go?c=1 /item?id=5\n/go?c=2 /new/*"
  reading = pasted(Lists { printed })
  expect reading.site.printed.keys() == ["/", "/item", "/go"]
  expect remarks_of(reading) == [
    "1 kept: This protects /, without the part after ? or #.",
    "2 kept: This protects /item, without the part after ? or #.",
    "3 kept: This protects /go, without the part after ? or #. It gets no forward, so /item is protected too.",
    "4 kept: This protects /go, without the part after ? or #. It gets no forward.",
  ]
}

test "a slash or a domain in a note isn't the printed link's target" {
  printed = "/map Spring / summer brochure\ntiny.example/x Cards for example.org"
  reading = pasted(Lists { pages: "/\n/faq Questions / answers", printed })
  expect not reading.site.arrives("/map")
  expect reading.site.printed.into_list() == [("/map", "Spring / summer brochure")]
  expect remarks_of(reading) == ["2 out: https://tiny.example/x is on another website."]
  expect reading.site.pages["/faq"].title == "Questions / answers"
}

test "in plain text, a printed link's note is kept whole, and has no say in where it leads" (
  picks: List<u8>,
) {
  start = each("/go", "/go /a", "/go -> /a", "/go → /a", "/go to /a", "tiny.example/x /a")
  note = "{each("Poster", "Афиша", "2027")} {prose_of(picks)}".trim()
  (bare, noted) = (pasted(Lists { printed: start }), pasted(Lists { printed: "{start} {note}" }))
  expect noted.site.forwards.targets == bare.site.forwards.targets and noted.remarks.is_empty()
  expect noted.site.printed.into_list() is [(link, kept)]
    and kept.contains(note)
    and noted.site.forwards.destination(link) == if start == "/go" { "/go" } else { "/a" }
}

test "a note is kept though an earlier one contains it" {
  site = pasted(Lists { printed: "/a Gallery 12\n/a Gallery 1" }).site
  expect site.printed.get("/a") == "Gallery 12; Gallery 1"
}

test "a paste makes no forward that would end at a short link that's known" {
  go = "/go https://bit.ly/fair"
  site = pasted(Lists { pages: "/fair", redirects: go, printed: "bit.ly/fair /fair Bus" }).site
  target = each("https://bit.ly/fair", "http://www.Bit.ly/fair/?s=1", "bit.ly/fair", "/go")
  reading = read(site, Lists { redirects: "/y {target}\n{go}", printed: "/z {target} Mug" })
  expect reading.site.forwards.targets.keys() == ["/go"] and reading.site.printed.has("/z")
  expect remarks_of(reading) == [
    "1 out: {short_link_reason}",
    "1 kept: This is registered without its forward. {short_link_reason}",
  ]
}

test "a short link is known for as long as any target that it was pasted with is in print" {
  printed = "bit.ly/a /a\nwww.bit.ly/a/ /b?c\nbit.ly/a /a\nbit.ly/b\nbit.ly/c https://c.example/"
  var site = pasted(Lists { printed: "{printed}\n/d/%2A\nbit.ly/d /d/*" }).site
  expect site.short_links.into_list() == [("bit.ly/a", ["/a", "/b"])]
  site.unmark_printed(["/a"])
  expect site.short_links.into_list() == [("bit.ly/a", ["/b"])]
  site.unmark_printed(["/b"])
  site.mark_printed("/b", "Poster")
  expect site.short_links.is_empty()
}

test "forwards that end at a short link as it becomes known stay, and its line names one" {
  (go, fair) = ("/go http://www.bit.ly/fair/", "bit.ly/fair /fair Bus")
  (earlier, lists) = each(
    (Lists { redirects: go }, Lists { printed: fair }),
    (Lists {}, Lists { redirects: go, printed: fair }),
    (Lists {}, Lists { printed: "{fair}\n{go}" }),
  )
  reading = read(pasted(earlier).site, Lists { ..lists, pages: "/fair" })
  expect reading.site.forwards.targets.keys() == ["/go"] and reading.site.printed.has("/fair")
  expect remarks_of(reading) == [
    "1 kept: /go already ends at bit.ly/fair, which leads to /fair. That forward stays, but it could loop.",
  ]
  expect read(reading.site, lists).remarks.is_empty()
}

test "a short link's line names the forward that loops, beside its other remarks" {
  redirects = "/go https://bit.ly/fair\n/fair /go"
  expect remarks_of(pasted(Lists { redirects, printed: "bit.ly/fair /fair?a\nPoster" })) == [
    "1 kept: This protects /fair, without the part after ? or #. /fair already ends at bit.ly/fair, which leads to /fair. That forward stays, but it could loop.",
    "2 out: There's no address here. One starts with / or https://.",
  ]
}

expect Lists { pages: "Status;URL\n200;https://example.org/a" }.guess_domain() == "example.org"

fn beneath(path: Str) -> Text {
  "Apache's Redirect also forwards the addresses beneath {path}, but they aren't covered here."
}

test "Apache's Redirect gives a section forward too, or else a remark" {
  redirects = "Redirect 301 /old /new\nRedirect 301 /kept /new\nRedirect 301 /x.html /new"
  reading = pasted(Lists { pages: "/new\n/new/a\n/kept/a", redirects })
  expect forwards_of(reading.site) == ["/old /new", "/kept /new", "/x.html /new"]
  expect sections_of(reading.site) == ["/old/* /new/*"]
  expect remarks_of(reading) == [
    "2 kept: {beneath("/kept")} A forward would hide the live page at /kept/a.",
    "3 kept: {beneath("/x.html")}",
  ]
}

test "Apache's Redirect says why it can't cover the whole site, or lead to it or to a query" {
  (from, to, why) = each(
    ("/", "https://other.example/", "There can't be a forward from /*, which is the whole site."),
    ("/a", "/", "/a/* would lead into itself, which could loop."),
    ("/a", "https://b.example/?c", "The rest of an address can't go after https://b.example/?c."),
  )
  reading = pasted(Lists { redirects: "Redirect 301 {from} {to}" })
  expect forwards_of(reading.site) == ["{from} {to}"] and sections_of(reading.site) == []
  expect remarks_of(reading) == ["1 kept: {beneath(from)} {why}"]
}

test "a line of Apache's that's left out gives no section forward" {
  reading = pasted(Lists { pages: "/old", redirects: "Redirect 301 /old /new" })
  expect sections_of(reading.site) == []
  expect remarks_of(reading) == ["1 out: A forward would hide the live page at /old."]
}

test "every way of writing Apache's Redirect covers the section or gets the remark, beside others" {
  above = each("", "From,To,Status\n", "From;To;Status\n")
  start = each("Redirect", "  redirect", "REDIRECT permanent", "Redirect 308", "Redirect temp")
  (gap, to) = (each(" ", "\t"), each("/new", "/new?a", "https://other.example/a,b"))
  from = each("/old", "/old.v2")
  reading = pasted(Lists { redirects: above + "{start} {from}/ {to}".replace(" ", gap) })
  expect reading.site.forwards.targets.keys() == [from]
  expect sections_of(reading.site).join("")
    == if from.has('.') { "" } else { "/old/* {to.cut('?').0}/*" }
  said = reading.remarks.map(it => it.message).join("")
  expect reading.remarks.size <= 1
    and reading.remarks.all(it => it.fate is :altered)
    and said.contains(beneath(from)) == from.has('.')
    and said.contains("temporary") == start.ends_with("temp")
    and said.contains("without the part after ?") == to.has('?')
}

test "a line isn't Apache's just for having the word in it" {
  redirects = each(
    "/old redirect /new",
    "/old\t/new\tRedirect",
    "Redirect,/old,/new",
    "Type\tFrom\tTo\tStatus\nRedirect\t/old\t/new\t301",
  )
  reading = pasted(Lists { redirects })
  expect forwards_of(reading.site) == ["/old /new"] and reading.remarks.is_empty()
}

// Apache has this name for it too, which is only read where tabs divide the line.
expect sections_of(pasted(Lists { redirects: "RedirectPermanent\t/old\t/new" }).site)
  == ["/old/* /new/*"]

test "of section forwards and the addresses beneath them, what came first stays" {
  redirects = """
    /events/* /events
    /a/* /a/b/*
    /c/* /*
    /d/* /e/*
    /e/* /d/x/*
    /d/y /events
    /d/z/* /events
    /e/k /d/k
    /f/*/g /events
    /h /e/*
    """
  reading = pasted(Lists { pages: "/events\n/events/fair", redirects })
  expect sections_of(reading.site) == ["/d/* /e/*"] and forwards_of(reading.site) == []
  expect remarks_of(reading) == [
    "1 out: A forward would hide the live page at /events/fair.",
    "2 out: /a/* would lead into itself, which could loop.",
    "3 out: /c/* would lead into itself, which could loop.",
    "5 out: /e/* would lead into itself through /d/*, which could loop.",
    "6 out: /d/y is beneath /d/*, which already forwards to /e/*.",
    "7 out: /d/z/* is beneath /d/*, which already forwards to /e/*.",
    "8 out: Forwarding /e/k to /d/k would make a loop.",
    "9 out: {pattern_remark}",
    "10 out: {pattern_remark}",
  ]
}

test "a later paste puts nothing beneath a section forward, and may repeat what that does" {
  site = pasted(Lists { redirects: "/d/* /e/*" }).site
  redirects = "/d/* /e/:splat\n/d/a /e/a\n/d/* /f/*"
  reading = read(site, Lists { pages: "/d/p", redirects, printed: "/d/q /f Mug" })
  expect reading.site.pages.is_empty() and forwards_of(reading.site) == []
  expect remarks_of(reading) == [
    "1 out: /d/p is beneath /d/*, which already forwards to /e/*.",
    "3 out: /d/* already forwards to /e/*.",
    "1 kept: This is registered without its forward. /d/q is beneath /d/*, which already forwards to /e/*.",
  ]
}

test "a section forward is under the usual rules for statuses and targets" {
  redirects = """
    from,to,status
    /a/*,/new/*,302
    /b/*,/new/*,200
    /c/*,/new/:splat?from=c,301
    /d/*,shop.example/*,301
    /*,https://shop.example/*,301
    /e/*,https://shop.example/:splat/a,301
    """
  reading = pasted(Lists { redirects })
  expect sections_of(reading.site) == ["/a/* /new/*", "/c/* /new/*"]
  expect remarks_of(reading) == [
    "2 kept: This temporary redirect is kept as a permanent one.",
    "3 out: Status 200 says that this isn't a redirect.",
    "4 kept: This forwards to /new/*, without the part after ? or #.",
    "5 out: {address.guess_refusal("shop.example/*")}",
    "6 out: {pattern_remark}",
    "7 out: {pattern_remark}",
  ]
}

test "a section forward to a short link stays only if it came before that was known" {
  (redirects, printed) = ("/s/* https://bit.ly/*", "bit.ly/fair /fair Bus")
  expect remarks_of(pasted(Lists { redirects, printed })) == [
    "1 kept: /s/fair already ends at bit.ly/fair, which leads to /fair. That forward stays, but it could loop.",
  ]
  expect remarks_of(read(pasted(Lists { printed }).site, Lists { redirects }))
    == ["1 out: {short_link_reason}"]
}

test "a rule that isn't a plain redirect is left out, with a remark that says why" {
  (redirects, why) = each(
    ("/app/*\t/index.html\t200", "Status 200 says that this isn't a redirect."),
    ("/lost\t/index.html\t404", "Status 404 says that this isn't a redirect."),
    ("ProxyPass\t/svc\thttps://svc.example/", "ProxyPass isn't a redirect."),
    (`"/news/(.+)","/blog/$1",1,301`, "This looks like a regular expression"),
    (`"/p/(\d+)","/blog",1,301`, "This looks like a regular expression"),
    ("/q/* https://find.example/?q=*", "The rest of an address can't go after a ?"),
  )
  reading = pasted(Lists { pages: "/index.html\n/blog\n/new", redirects })
  expect reading.site.forwards.count() == 0
  expect remarks_of(reading) is [only] and only.starts_with("1 out: {why}")
}

test "a count or a bracket doesn't stop a line from being a plain redirect" {
  redirects = each(
    "/a\t/new\t301",
    "/b\t/new\t57",
    "/c,/new,410",
    "/r(1).pdf /new",
    "from\tto\thits\tcode\n/d\t/new\t404\t301",
  )
  reading = pasted(Lists { pages: "/index.html\n/blog\n/new", redirects })
  expect reading.site.forwards.targets.values() == ["/new"] and reading.remarks.is_empty()
}
