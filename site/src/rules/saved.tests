import ./changes { Forward }
import ./helpers { section_forward }
import ./paste
import ./sample

test "a saved site comes back as it was" {
  var site = sample.museum()
  site.delete_page("/about/jobs")
  site.mark_printed("/about/jobs", "An old advert")
  restored = json.decode<Saved>(json.encode(Saved(site))).restore() else panic("it was just saved")
  expect restored.pages == site.pages and restored.forwards.targets == site.forwards.targets
  expect restored.printed == site.printed and restored.retired == site.retired
}

test "whatever was pasted can be restored" (lists: paste.Lists) {
  saved = Saved(paste.read(Site("example.org"), lists).site)
  expect saved.restore().map(site => Saved(site)) == saved
}

test "a file with a loop, a hidden page or a second spelling is refused" {
  var saved = Saved(sample.museum())
  (from, to) = each(("/friends/membership", "/join"), ("/visit", "/"), ("/visit/", "/"))
  saved.forwards[from] = to
  expect saved.restore() is none
}

// The proof that a register comes back rests on this, since one odd spelling would lose all of it.
test "a register comes back, whatever addresses were typed" (a: Text, b: Text, c: Text) {
  start = each("/", "/%", "/%2e", "/café ", "https://www.example.org/", "//other.example", "//a.b:")
  typed =
    ["example.org/{a}", "/new/{b}", "{start}{c}"].filter_map(it => address.parse(it, "example.org"))
  [page, section, target] = typed else return
  var site = Site("example.org")
  site.add_page(page, c)
  site.set_links(page, [target])
  site.mark_printed(page, b)
  site = changes.apply(site, :move(changes.section_moves(site, "/", section))) catch Refusal(_) {
    site
  }

  site = changes.apply(site, :forward([Forward { from: "/out", to: target }])) catch Refusal(_) {
    site
  }

  expect Saved(site).restore().map(back => Saved(back)) == Saved(site)
}

// Don't edit these spellings. If they're ever refused, so are the registers that people have saved.
test "a register that was saved with today's spellings still opens" {
  path = each(
    "/Café",
    "/a%20b.pdf",
    "/a%2Fb",
    "/100%25",
    "/old/%2A",
    "/%FF",
    "/a%2Cb",
    "/~a+b@c=d_e",
    "/news/%28.+%29",
  )
  saved = Saved {
    domain: "example.org",
    pages: Map(),
    forwards: Map.of_pairs([(path, "http://www.other.example:8080/A/?b=%24#c")]),
    printed: Map.of_pairs([(path, "Poster")]),
    retired: Map(),
  }

  expect saved.restore() is not none
}

test "a section forward that was saved with a * after its target's ? still opens" {
  var saved = Saved(sample.museum())
  saved.sections["/q/"] = Target { address: "https://find.example/?q=*", keeps_rest: false }
  expect saved.restore().map(site => Saved(site)) == saved
}

test "a short link comes back, but a register from before they were known has none" {
  saved = Saved(paste.read(Site("example.org"), paste.Lists { printed: "bit.ly/a /a Bus" }).site)
  expect saved.restore()?.short_links.into_list() == [("bit.ly/a", ["/a"])]

  older = `{"domain":"example.org","pages":{},"forwards":{},"printed":{"/a":"Bus (as bit.ly/a)"},"retired":{}}`
  expect json.decode<Saved>(older).restore().map(site => Saved(site))
    == Saved { ..saved, short_links: Map() }
}

test "a file with a second spelling of a short link is refused" {
  var saved = Saved(sample.museum())
  saved.short_links[each("Bit.ly/fair", "https://bit.ly/fair", "bit.ly/fair/")] = ["/fair"]
  expect saved.restore() is none
}

test "nested section forwards come back, and a retired address beneath one stays gone" {
  var site = sample.museum()
  site.add_page("/old/sale", "Sale")
  site.delete_page("/old/sale")
  site.add_section(section_forward("/old/tag/*", "/events"))
  site.add_section(section_forward("/old/*", "/visit/*"))
  var saved = Saved(site)
  saved.sections = Map.of_pairs(saved.sections.into_list().reversed())
  back = json.decode<Saved>(json.encode(saved)).restore() else panic("it was just saved")
  expect ["/old/sale", "/old/tag/a", "/old/parking"].map(it => back.forwards.destination(it))
    == ["/old/sale", "/events", "/visit/parking"]
}

test "a file is refused if a section forward in it loops, hides a page or has a second spelling" {
  var saved = Saved(sample.museum())
  (from, to) = each(
    ("/a/*", "/a/b/*"),
    ("/friends/*", "/join"),
    ("/visit/*", "/about"),
    ("/*", "https://other.example/*"),
    ("/a*", "/about"),
    ("/a//*", "/about"),
    ("/a/*", "/about/"),
    ("/a/*", "/about*"),
    ("/a/*", "https://other.example*"),
    ("/a/*", "https://other.example/?a=/*"),
  )
  bad = section_forward(from, to)
  saved.sections[bad.section] = bad.target
  expect saved.restore() is none
}
