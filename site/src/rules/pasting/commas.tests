// Commas and semicolons, which may either divide a line or be part of an address.
import ../address
import ../paste { Lists }
import ../refusal { Refusal }
import ./helpers { doubt_about, forwards_of, pasted, remarks_of }

test "an address that a comma or a semicolon puts in doubt gets a remark" {
  pages = "/new\n/story,12,3.html\n/lost;404;Gone\n/c Tea, cakes; buns\n/tale,4.html\tTale"
  reading = pasted(Lists { pages, redirects: "/x /new;\n/y,/new" })
  expect reading.site.pages.keys()
    == ["/new", "/story", "/lost%3B404%3BGone", "/c", "/tale%2C4.html"]
  expect forwards_of(reading.site) == ["/x /new%3B", "/y /new"]
  expect remarks_of(reading) == [
    "2 kept: {doubt_about("/story")}",
    "3 kept: {doubt_about("/lost%3B404%3BGone")}",
    "1 kept: {doubt_about("/new%3B")}",
  ]
}

test "an address with signs in it is read whole, or else a remark says how it was read" (
  picks: List<u8>,
) {
  written = "/a" + picks.map(pick => [",", ";", "b", "12", ".html", `"`][pick % 6]).join("")
  whole = address.tidy_path(written)
  for ending in ["", " Tea", ",Tea", "\t"] {
    reading = pasted(Lists { pages: "{written}{ending}" })
    [page] = reading.site.pages.keys() else panic("the line has one page")
    if written.has(',') or written.has(';') or ending == ",Tea" {
      expect remarks_of(reading) == ["1 kept: {doubt_about(page)}"]
    } else {
      expect page == whole and reading.remarks.is_empty()
    }
  }

  // A tab settles it.
  reading = pasted(Lists { pages: "{written}\tTea" })
  expect reading.site.pages.keys() == [whole] and reading.remarks.is_empty()
}

test "a semicolon in any kept address gets a remark, unless a tab or a heading line settles it" {
  (from, to, read_as) = each(
    ("/a;", "/b", "/a%3B"),
    ("/a", "/b;c", "/b%3Bc"),
    ("/a;", "https://b.example/;", "/a%3B and https://b.example/;"),
  )
  gap = each(" ", ",", "\t")
  row = "{from}{gap}{to}"
  site = pasted(Lists { pages: "{from}\tTea" }).site

  // In a printed line, the link is in doubt too if it runs into a comma.
  printed_as = if gap == "," and from == "/a" { "/a and {read_as}" } else { copy read_as }
  for (reading, doubted) in [
    (pasted(Lists { redirects: row }), read_as),
    (pasted(Lists { printed: row }), printed_as),
    (paste.read(site, Lists { links: row }), read_as),
  ] {
    expect reading.remarks.map(it => it.message).join("")
      == if gap == "\t" { "" } else { doubt_about(doubted) }
  }

  expect pasted(Lists { redirects: "From,To,Status\n{row}" }).remarks.is_empty()
}

test "a comma after a printed link's target is no part of it, and gets a remark" {
  printed = "bit.ly/fair /events/fair, spring poster"
  var reading = pasted(Lists { pages: "/events/fair", printed })
  expect reading.site.printed.into_list() == [("/events/fair", "spring poster (as bit.ly/fair)")]
  expect remarks_of(reading) == ["1 kept: {doubt_about("/events/fair")}"]
  expect reading.site.delete_page("/events/fair") fails Refusal.strands_printed(_, _)

  noted = pasted(Lists { pages: "/events/fair", printed: "/go /events/fair Tea, cakes" })
  expect noted.site.printed.get("/go") == "Tea, cakes" and noted.remarks.is_empty()
}

test "a printed link with commas in it gets a remark, unless a tab settles it" {
  pages = "/story\n/story,12,3.html\tStory"
  expect remarks_of(pasted(Lists { pages, printed: "/story,12,3.html Poster" }))
    == ["1 kept: {doubt_about("/story")}"]
  tabbed = pasted(Lists { pages, printed: "/story,12,3.html\tPoster" })
  expect tabbed.site.printed.keys().map(it => tabbed.site.pages[it].title) == ["Story"]
  expect tabbed.remarks.is_empty()
}

test "a printed line protects the addresses that it has, and any that meets a comma gets a remark" {
  (link, read_as) = each(("/go", "/go"), ("bit.ly/fair", "https://bit.ly/fair"))
  (gap, ending) = each(
    (
      " ",
      each("", " Poster", " Tea, cakes", " Cards for /fair, /go, and more", ", ", ", Tea, cakes"),
    ),
    (" -> ", each(" Poster", ", spring poster")),
    (", ", each("", " Poster", ", Poster", " , Poster", ", Poster, /other, 12")),
    (",", each("", ",Poster")),
    (" , ", each("", ", Poster")),
    ("\t", each("", "\tTea, cakes")),
  )
  reading = pasted(Lists { pages: "/fair", printed: "{link}{gap}/fair{ending}" })
  expect reading.site.printed.keys().map(it => reading.site.forwards.destination(it)) == ["/fair"]
  expect reading.site.short_links.keys().join("") == if link == "/go" { "" } else { link }

  var doubted = List<Text>()
  if gap.starts_with(",") { doubted.push(read_as) }
  if ending.starts_with(",") { doubted.push("/fair") }
  expect reading.remarks.map(it => it.message).join("")
    == if doubted.is_empty() { "" } else { doubt_about(doubted.join(" and ")) }
}

test "a printed address with commas in it is read whole only with a tab, or else says how it was" (
  picks: List<u8>,
) {
  written = "/a," + picks.map(pick => [",", "b", "12", ".html"][pick % 4]).join("")
  for printed in [
    written,
    "{written} Tea",
    `"` + written + `",Tea`,
    "/go {written}",
    "/go {written} Tea",
  ] {
    reading = pasted(Lists { printed })
    [end] = reading.site.printed.keys().map(it => reading.site.forwards.destination(it))
      else panic("the line has one link")
    expect remarks_of(reading) == ["1 kept: {doubt_about(end)}"]
  }

  reading = pasted(Lists { printed: "{written}\tTea" })
  expect reading.site.printed.keys() == [address.tidy_path(written)] and reading.remarks.is_empty()
}
