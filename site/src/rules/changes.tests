fn newsroom() -> Site {
  var site = Site("example.org")
  for path in ["/news", "/news/may", "/newsletter", "/about"] { site.add_page(path, "") }
  site.add_forward("/blog", "/news")
  site.add_forward("/flyer", "/news/may")
  site.mark_printed("/flyer", "")
  site.set_links("/news/may", ["/about", "/blog", "/lost"])
  site
}

fn forwards_of(site: Site) -> List<Text> {
  site.forwards.targets.map((from, to) => "{from} {to}").sorted()
}

fn renamed(site: Site, from: Str, to: Str) -> Site {
  apply(site, :move(section_moves(site, from, to)))
}

test "renaming a section moves its pages, and older forwards follow in one hop" {
  site = renamed(newsroom(), "/news", "/stories")
  expect site.pages.keys().sorted() == ["/about", "/newsletter", "/stories", "/stories/may"]
  expect forwards_of(site)
    == ["/blog /stories", "/flyer /stories/may", "/news /stories", "/news/may /stories/may"]
}

test "renaming a section back drops the forwards that would hide its pages" {
  site = renamed(renamed(newsroom(), "/news", "/stories"), "/stories", "/news")
  expect site.pages == newsroom().pages
  expect forwards_of(site)
    == ["/blog /news", "/flyer /news/may", "/stories /news", "/stories/may /news/may"]
}

test "a section can move inside itself, unless two of its pages would collide" {
  expect renamed(newsroom(), "/news", "/news/old").pages.has("/news/old/may")
  expect renamed(newsroom(), "/news", "/news/may") fails Refusal.already_a_page("/news/may")
}

test "a section can move onto old addresses that lead nowhere, though one forwards to another" {
  var before = newsroom()
  (from, to) = each(("/stories/may", "/stories"), ("/stories", "/stories/may"))
  before.add_forward(from, to)
  expect forwards_of(renamed(before, "/news", "/stories"))
    == ["/blog /stories", "/flyer /stories/may", "/news /stories", "/news/may /stories/may"]
}

test "combining keeps the links, apart from those between the combined pages" {
  site = apply(newsroom(), :combine(["/news", "/news/may"], "/news"))
  expect forwards_of(site) == ["/blog /news", "/flyer /news", "/news/may /news"]
  expect site.pages["/news"].links == ["/about", "/lost"]
}

test "a replacement can't be deleted by the same change" {
  replaced = Retirement { page: "/news/may", replacement: "/news" }
  deleted = Retirement { page: "/news", replacement: none }
  expect apply(newsroom(), :retire([replaced, deleted])) fails Refusal.leads_nowhere("/news")
}

test "a replacement can itself be replaced" {
  first = Retirement { page: "/news/may", replacement: "/news" }
  site = apply(newsroom(), :retire([first, Retirement { page: "/news", replacement: "/about" }]))
  expect forwards_of(site) == ["/blog /about", "/flyer /about", "/news /about", "/news/may /about"]
}

test "a mended link points at its page, and a broken one is taken out" {
  links = ["/blog", "/lost"].map(target => Link { page: "/news/may", target })
  expect apply(newsroom(), :mend_links(links)).pages["/news/may"].links == ["/about", "/news"]
}

table Spot | path: Str {
  news     | "/news"
  may      | "/news/may"
  about    | "/about"
  blog     | "/blog"
  flyer    | "/flyer"
  free     | "/free"
}

type Verb = rename | combine | replace | delete | add_page | forward | remove | shorten | print

fn change_for(site: Site, verb: Verb, a: Text, b: Text) -> Change {
  match verb {
    :rename => :move(section_moves(site, a, b))
    :combine => :combine([a, b], b)
    :replace => :retire([Retirement { page: a, replacement: b }])
    :delete => :retire([Retirement { page: a, replacement: none }])
    :add_page => :add_page(a, "")
    :forward => :forward([Forward { from: a, to: b }])
    :remove => :remove_forwards([a, b])
    :shorten => :shorten([a, b])
    :print => :mark_printed(a, "", b)
  }
}

// A plain visitor, who is forwarded before any page is shown and gives up after one hop.
fn finds_page(site: Site, start: Text) -> Bool {
  here = site.forwards.targets.get(start) else start
  site.pages.has(here) and not site.forwards.targets.has(here)
}

test "after any changes, pages and printed links are within one hop" (
  steps: List<(Verb, Spot, Spot)>,
) {
  var site = newsroom()
  for (verb, a, b) in steps {
    site = apply(site, change_for(site, verb, a.path, b.path)) catch Refusal(_) { continue }
    expect (site.pages.keys() + site.printed.keys()).all(path => finds_page(site, path))
    expect site.retired.keys()
      .all(path => not site.pages.has(path) and not site.forwards.targets.has(path))
  }
}
