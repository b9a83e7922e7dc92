// Pasting section forwards, including those that Apache's Redirect gives.
import ../address
import ../paste { Lists }
import ./helpers { forwards_of, pasted, remarks_of, sections_of, short_link_reason }

const pattern_remark = "A pattern can't be registered. Give each address a line."

fn beneath(path: Str) -> Text {
  "Apache's Redirect also forwards the addresses beneath {path}, but they aren't covered here."
}

test "of section forwards and the addresses beneath them, what came first stays" {
  redirects = """
    /events/* /events
    /a/* /a/b/*
    /c/* /*
    /d/* /e/*
    /e/* /d/x/*
    /d/y /events
    /d/z/* /events
    /e/k /d/k
    /f/*/g /events
    /h /e/*
    """
  reading = pasted(Lists { pages: "/events\n/events/fair", redirects })
  expect sections_of(reading.site) == ["/d/* /e/*"] and forwards_of(reading.site) == []
  expect remarks_of(reading) == [
    "1 out: A forward would hide the live page at /events/fair.",
    "2 out: /a/* would lead into itself, which could loop.",
    "3 out: /c/* would lead into itself, which could loop.",
    "5 out: /e/* would lead into itself through /d/*, which could loop.",
    "6 out: /d/y is beneath /d/*, which already forwards to /e/*.",
    "7 out: /d/z/* is beneath /d/*, which already forwards to /e/*.",
    "8 out: Forwarding /e/k to /d/k would make a loop.",
    "9 out: {pattern_remark}",
    "10 out: {pattern_remark}",
  ]
}

test "a later paste puts nothing beneath a section forward, and may repeat what that does" {
  site = pasted(Lists { redirects: "/d/* /e/*" }).site
  redirects = "/d/* /e/:splat\n/d/a /e/a\n/d/* /f/*"
  reading = paste.read(site, Lists { pages: "/d/p", redirects, printed: "/d/q /f Mug" })
  expect reading.site.pages.is_empty() and forwards_of(reading.site) == []
  expect remarks_of(reading) == [
    "1 out: /d/p is beneath /d/*, which already forwards to /e/*.",
    "3 out: /d/* already forwards to /e/*.",
    "1 kept: This is registered without its forward. /d/q is beneath /d/*, which already forwards to /e/*.",
  ]
}

test "a section forward is under the usual rules for statuses and targets" {
  redirects = """
    from,to,status
    /a/*,/new/*,302
    /b/*,/new/*,200
    /c/*,/new/:splat?from=c,301
    /d/*,shop.example/*,301
    /*,https://shop.example/*,301
    /e/*,https://shop.example/:splat/a,301
    """
  reading = pasted(Lists { redirects })
  expect sections_of(reading.site) == ["/a/* /new/*", "/c/* /new/*"]
  expect remarks_of(reading) == [
    "2 kept: This temporary redirect is kept as a permanent one.",
    "3 out: Status 200 says that this isn't a redirect.",
    "4 kept: This forwards to /new/*, without the part after ? or #.",
    "5 out: {address.guess_refusal("shop.example/*")}",
    "6 out: {pattern_remark}",
    "7 out: {pattern_remark}",
  ]
}

test "a section forward to a short link stays only if it came before that was known" {
  (redirects, printed) = ("/s/* https://bit.ly/*", "bit.ly/fair /fair Bus")
  expect remarks_of(pasted(Lists { redirects, printed })) == [
    "1 kept: /s/fair already ends at bit.ly/fair, which leads to /fair. That forward stays, but it could loop.",
  ]
  expect remarks_of(paste.read(pasted(Lists { printed }).site, Lists { redirects }))
    == ["1 out: {short_link_reason}"]
}

test "Apache's Redirect gives a section forward too, or else a remark" {
  redirects = "Redirect 301 /old /new\nRedirect 301 /kept /new\nRedirect 301 /x.html /new"
  reading = pasted(Lists { pages: "/new\n/new/a\n/kept/a", redirects })
  expect forwards_of(reading.site) == ["/old /new", "/kept /new", "/x.html /new"]
  expect sections_of(reading.site) == ["/old/* /new/*"]
  expect remarks_of(reading) == [
    "2 kept: {beneath("/kept")} A forward would hide the live page at /kept/a.",
    "3 kept: {beneath("/x.html")}",
  ]
}

test "Apache's Redirect says why it can't cover the whole site, or lead to it or to a query" {
  (from, to, why) = each(
    ("/", "https://other.example/", "There can't be a forward from /*, which is the whole site."),
    ("/a", "/", "/a/* would lead into itself, which could loop."),
    ("/a", "https://b.example/?c", "The rest of an address can't go after https://b.example/?c."),
  )
  reading = pasted(Lists { redirects: "Redirect 301 {from} {to}" })
  expect forwards_of(reading.site) == ["{from} {to}"] and sections_of(reading.site) == []
  expect remarks_of(reading) == ["1 kept: {beneath(from)} {why}"]
}

test "a line of Apache's that's left out gives no section forward" {
  reading = pasted(Lists { pages: "/old", redirects: "Redirect 301 /old /new" })
  expect sections_of(reading.site) == []
  expect remarks_of(reading) == ["1 out: A forward would hide the live page at /old."]
}

test "every way of writing Apache's Redirect covers the section or gets the remark, beside others" {
  above = each("", "From,To,Status\n", "From;To;Status\n")
  start = each("Redirect", "  redirect", "REDIRECT permanent", "Redirect 308", "Redirect temp")
  (gap, to) = (each(" ", "\t"), each("/new", "/new?a", "https://other.example/a,b"))
  from = each("/old", "/old.v2")
  reading = pasted(Lists { redirects: above + "{start} {from}/ {to}".replace(" ", gap) })
  expect reading.site.forwards.targets.keys() == [from]
  expect sections_of(reading.site).join("")
    == if from.has('.') { "" } else { "/old/* {to.cut('?').0}/*" }
  said = reading.remarks.map(it => it.message).join("")
  expect reading.remarks.size <= 1
    and reading.remarks.all(it => it.fate is :altered)
    and said.contains(beneath(from)) == from.has('.')
    and said.contains("temporary") == start.ends_with("temp")
    and said.contains("without the part after ?") == to.has('?')
}

test "a line isn't Apache's just for having the word in it" {
  redirects = each(
    "/old redirect /new",
    "/old\t/new\tRedirect",
    "Redirect,/old,/new",
    "Type\tFrom\tTo\tStatus\nRedirect\t/old\t/new\t301",
  )
  reading = pasted(Lists { redirects })
  expect forwards_of(reading.site) == ["/old /new"] and reading.remarks.is_empty()
}

// Apache has this name for it too, which is only read where tabs divide the line.
expect sections_of(pasted(Lists { redirects: "RedirectPermanent\t/old\t/new" }).site)
  == ["/old/* /new/*"]
