// The rules that a section forward adds to the editor's changes.
import ./changes { Change, Retirement, apply, section_moves }
import ./helpers { section_forward, site_of }
import ./refusal { Refusal }
import ./site { Site }

fn forwarded(site: Site, from: Str, to: Str) -> Site {
  apply(site, :forward_section(section_forward(from, to)))
}

fn reason(site: Site, change: Change) -> Text {
  _ = apply(site, change) catch Refusal(refusal) { return refusal.message() }
  "accepted"
}

fn retiring(page: Text, replacement: Text?) -> Change {
  :retire([Retirement { page, replacement }])
}

test "a printed link is protected through a section forward, and no page goes beneath one" {
  site = forwarded(site_of(pages: "/stories/a", printed: "/news/a Poster"), "/news/*", "/stories/*")
  expect reason(site, retiring("/stories/a", none))
    == "The printed link /news/a relies on /stories/a, so that needs a replacement."
  expect reason(site, retiring("/stories/a", "/news/a"))
    == "Forwarding /stories/a to /news/a would make a loop."
  expect reason(site, :add_page("/news/c", ""))
    == "/news/c is beneath /news/*, which already forwards to /stories/*."
  expect reason(site, :move(section_moves(site, "/stories", "/news")))
    == "/news/a is beneath /news/*, which already forwards to /stories/*."
  expect reason(site, :add_page("/news", "")) == "accepted"

  renamed = apply(site, :move(section_moves(site, "/stories", "/blog")))
  expect renamed.forwards.journey("/news/a") == ["/news/a", "/stories/a", "/blog/a"]
}

test "a section forward that's refused says why" {
  site = forwarded(site_of(pages: "/events\n/events/fair", redirects: "/e/k /k/k"), "/d/*", "/e/*")
  (from, to, why) = each(
    ("/events/*", "/events", "A forward would hide the live page at /events/fair."),
    ("/d/*", "/events", "/d/* already forwards to /e/*."),
    ("/d/z/*", "/events", "/d/z/* is beneath /d/*, which already forwards to /e/*."),
    ("/a/*", "/a/b/*", "/a/* would lead into itself, which could loop."),
    ("/e/*", "/e/k", "/e/* would lead into itself, which could loop."),
    ("/e/*", "/d/x/*", "/e/* would lead into itself through /d/*, which could loop."),
    ("/k/*", "/lost", "/lost doesn't lead to a live page."),
    ("/k/*", "/e/*", "The section forward /k/* would make a loop through /e/k."),
    ("/*", "https://other.example/*", "There can't be a forward from /*, which is the whole site."),
  )
  expect reason(site, :forward_section(section_forward(from, to))) == why
}

test "a new section forward goes straight to a single target's end, and stays until shortened" {
  site = forwarded(site_of(pages: "/a", redirects: "/go /a"), "/old/*", "/go")
  expect site.forwards.journey("/old/x") == ["/old/x", "/a"]
  moved = apply(site, :move(section_moves(site, "/a", "/b")))
  expect apply(moved, :shorten(["/old/x"])).forwards.journey("/old/x") == ["/old/x", "/a", "/b"]
  expect apply(moved, :shorten(["/old/*"])).forwards.journey("/old/x") == ["/old/x", "/b"]
}

test "a rename can forward the rest of its section, which leaves a retired address gone" {
  before = apply(site_of(pages: "/news\n/news/a\n/news/old"), retiring("/news/old", none))
  (moves, rest) =
    (section_moves(before, "/news", "/stories"), section_forward("/news/*", "/stories/*"))
  site = apply(before, :move_section(moves, rest))
  expect ["/news", "/news/a", "/news/old", "/news/2019/report.pdf"].map(
    it => site.forwards.destination(it)
  ) == ["/stories", "/stories/a", "/news/old", "/stories/2019/report.pdf"]
  expect reason(before, :move_section(moves[..1], rest))
    == "A forward would hide the live page at /news/a."
}

test "a section forward is refused just if it would send an address to a known short link" {
  site = site_of(
    pages: "/fair",
    redirects: "/own/fair /fair\n/u/v/go https://bit.ly/fair",
    printed: "bit.ly/fair /fair Bus",
  )
  (from, to, is_refused) = each(
    ("/s/*", "https://bit.ly/*", true),
    ("/s/*", "http://www.bit.ly/*", true),
    ("/s/*", "https://bit.ly/fair", true),
    ("/s/*", "/u/*", true),
    ("/s/*", "https://bit.ly/new/*", false),
    ("/s/*", "https://bit.ly/fair/*", false),
    ("/s/*", "/u/w/*", false),
    ("/own/*", "https://bit.ly/*", false),
  )
  expect reason(site, :forward_section(section_forward(from, to)))
    == if is_refused {
      "bit.ly/fair is your short link to /fair, so a forward that ends there could loop."
    } else {
      "accepted"
    }
}

test "a section forward stays while a printed link relies on it" {
  site = forwarded(site_of(pages: "/stories/a", printed: "/news/a Poster"), "/news/*", "/stories/*")
  expect reason(site, :remove_forwards(["/news/*"]))
    == "The printed link /news/a relies on /news/*, so that needs a replacement."
  unprinted = apply(site, :unmark_printed(["/news/a"]))
  expect apply(unprinted, :remove_forwards(["/news/*"])).forwards.sections.is_empty()
}

test "a forward can't be removed if the section forward that takes over would loop" {
  before = site_of(pages: "/home\n/new/a", redirects: "/old/x /home\n/new/x /old/x\n/go /old/a")
  var site = copy before
  site.add_section(section_forward("/old/*", "/new/*"))
  expect reason(site, :remove_forwards(["/old/x"]))
    == "The section forward /old/* would make a loop through /new/x."
  expect reason(site, :remove_forwards(["/old/x", "/new/x"])) == "accepted"

  site = apply(site, :shorten(["/go", "/new/x"]))
  expect site.forwards.targets.into_list()
    == [("/old/x", "/home"), ("/new/x", "/home"), ("/go", "/new/a")]
  expect apply(site, :remove_forwards(["/old/x"])).forwards.journey("/old/x")
    == ["/old/x", "/new/x", "/home"]
}

test "a printed link's forward can be removed just if the one that takes over works" {
  before = site_of(pages: "/new/a", printed: "/old/a /new/a\n/old/b /new/a")
  site = forwarded(before, "/old/*", "/new/*")
  expect apply(site, :remove_forwards(["/old/a"])).arrives("/old/a")
  expect reason(site, :remove_forwards(["/old/b"]))
    == "The printed link /old/b relies on /old/b, so that needs a replacement."
}

test "a forward can't be removed if the one that takes over would end at a known short link" {
  var site = site_of(
    pages: "/fair",
    redirects: "/s/fair /fair",
    printed: "bit.ly/fair /fair\nbit.ly/a/b /fair",
  )
  site = forwarded(forwarded(site, "/s/a/*", "/fair"), "/s/*", "https://bit.ly/*")
  (from, link) = each(("/s/fair", "bit.ly/fair"), ("/s/a/*", "bit.ly/a/b"))
  expect reason(site, :remove_forwards([from])).starts_with("{link} is your short link")
  expect reason(site, :remove_forwards([from, "/s/*"])) == "accepted"
}

test "a forward can't be removed if the one that takes over has a known short link as its target" {
  site = site_of(redirects: "/s/a /x\n/s/* https://bit.ly/fair", printed: "bit.ly/fair /fair")
  expect reason(site, :remove_forwards(["/s/a"])).starts_with("bit.ly/fair is your short link")
}
