// Pasting printed links, their notes, and the short links on other services.
import ../paste { Lists }
import ../refusal { Refusal }
import ./helpers { doubt_about, pasted, prose_of, remarks_of, short_link_reason }

test "a printed link may bring its forward, or belong to another service" {
  printed = "/go, /a, Poster\ntiny.example/x /b Mug\n/c /a Flyer"
  reading = pasted(Lists { pages: "/a\n/b\n/c", printed })
  expect reading.site.printed.map((path, note) => "{path} {note}")
    == ["/go Poster", "/b Mug (as tiny.example/x)", "/c Flyer"]
  expect reading.site.forwards.targets.keys() == ["/go"]
  expect remarks_of(reading) == [
    "1 kept: {doubt_about("/go and /a")}",
    "3 kept: This is registered without its forward. A forward would hide the live page at /c.",
  ]
}

test "a printed link with a query protects its target, and doesn't forward its bare path" {
  var site = pasted(Lists { pages: "/about", printed: "example.org/?p=123 /about Poster" }).site
  expect site.forwards.targets.is_empty()
  expect site.delete_page("/about") fails Refusal.strands_printed("/about", "/about")
  expect site.printed.get("/about") == "Poster (as example.org/?p=123)"
}

test "a printed address that loses its query gets a remark" {
  printed = "/?p=123 Mug\ntiny.example/x /item?id=4\n/go?c=1 /item?id=5\n/go?c=2 /new/*"
  reading = pasted(Lists { printed })
  expect reading.site.printed.keys() == ["/", "/item", "/go"]
  expect remarks_of(reading) == [
    "1 kept: This protects /, without the part after ? or #.",
    "2 kept: This protects /item, without the part after ? or #.",
    "3 kept: This protects /go, without the part after ? or #. It gets no forward, so /item is protected too.",
    "4 kept: This protects /go, without the part after ? or #. It gets no forward.",
  ]
}

test "a link that's printed in several places keeps each note" {
  site = pasted(Lists { printed: "/a Poster\n/a\n/a Flyer\n/a Poster" }).site
  expect site.printed.get("/a") == "Poster; Flyer"
}

test "a printed link's note is kept though an earlier one contains it" {
  site = pasted(Lists { printed: "/a Gallery 12\n/a Gallery 1" }).site
  expect site.printed.get("/a") == "Gallery 12; Gallery 1"
}

test "a slash or a domain in a note isn't the printed link's target" {
  printed = "/map Spring / summer brochure\ntiny.example/x Cards for example.org"
  reading = pasted(Lists { pages: "/\n/faq Questions / answers", printed })
  expect not reading.site.arrives("/map")
  expect reading.site.printed.into_list() == [("/map", "Spring / summer brochure")]
  expect remarks_of(reading) == ["2 out: https://tiny.example/x is on another website."]
  expect reading.site.pages["/faq"].title == "Questions / answers"
}

test "in plain text, a printed link's note is kept whole, and has no say in where it leads" (
  picks: List<u8>,
) {
  start = each("/go", "/go /a", "/go -> /a", "/go → /a", "/go to /a", "tiny.example/x /a")
  note = "{each("Poster", "Афиша", "2027")} {prose_of(picks)}".trim()
  (bare, noted) = (pasted(Lists { printed: start }), pasted(Lists { printed: "{start} {note}" }))
  expect noted.site.forwards.targets == bare.site.forwards.targets and noted.remarks.is_empty()
  expect noted.site.printed.into_list() is [(link, kept)]
    and kept.contains(note)
    and noted.site.forwards.destination(link) == if start == "/go" { "/go" } else { "/a" }
}

test "a paste makes no forward that would end at a short link that's known" {
  go = "/go https://bit.ly/fair"
  site = pasted(Lists { pages: "/fair", redirects: go, printed: "bit.ly/fair /fair Bus" }).site
  target = each("https://bit.ly/fair", "http://www.Bit.ly/fair/?s=1", "bit.ly/fair", "/go")
  reading = paste.read(site, Lists { redirects: "/y {target}\n{go}", printed: "/z {target} Mug" })
  expect reading.site.forwards.targets.keys() == ["/go"] and reading.site.printed.has("/z")
  expect remarks_of(reading) == [
    "1 out: {short_link_reason}",
    "1 kept: This is registered without its forward. {short_link_reason}",
  ]
}

test "a short link is known for as long as any target that it was pasted with is in print" {
  printed = "bit.ly/a /a\nwww.bit.ly/a/ /b?c\nbit.ly/a /a\nbit.ly/b\nbit.ly/c https://c.example/"
  var site = pasted(Lists { printed: "{printed}\n/d/%2A\nbit.ly/d /d/*" }).site
  expect site.short_links.into_list() == [("bit.ly/a", ["/a", "/b"])]
  site.unmark_printed(["/a"])
  expect site.short_links.into_list() == [("bit.ly/a", ["/b"])]
  site.unmark_printed(["/b"])
  site.mark_printed("/b", "Poster")
  expect site.short_links.is_empty()
}

test "forwards that end at a short link as it becomes known stay, and its line names one" {
  (go, fair) = ("/go http://www.bit.ly/fair/", "bit.ly/fair /fair Bus")
  (earlier, lists) = each(
    (Lists { redirects: go }, Lists { printed: fair }),
    (Lists {}, Lists { redirects: go, printed: fair }),
    (Lists {}, Lists { printed: "{fair}\n{go}" }),
  )
  reading = paste.read(pasted(earlier).site, Lists { ..lists, pages: "/fair" })
  expect reading.site.forwards.targets.keys() == ["/go"] and reading.site.printed.has("/fair")
  expect remarks_of(reading) == [
    "1 kept: /go already ends at bit.ly/fair, which leads to /fair. That forward stays, but it could loop.",
  ]
  expect paste.read(reading.site, lists).remarks.is_empty()
}

test "a short link's line names the forward that loops, beside its other remarks" {
  redirects = "/go https://bit.ly/fair\n/fair /go"
  expect remarks_of(pasted(Lists { redirects, printed: "bit.ly/fair /fair?a\nPoster" })) == [
    "1 kept: This protects /fair, without the part after ? or #. /fair already ends at bit.ly/fair, which leads to /fair. That forward stays, but it could loop.",
    "2 out: There's no address here. One starts with / or https://.",
  ]
}
