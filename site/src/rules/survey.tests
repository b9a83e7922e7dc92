import random
import ./helpers { draw_site, pick, section_forward, site_of }
import ./refusal { Refusal }

fn surveyed() -> Survey {
  Survey(
    site_of(
      pages: "/home\n/shop",
      redirects: "/older /old\n/old /home\n/out https://other.example/\n/x /y\n/y /gone",
      links: "/shop /older\n/shop /home\n/home /missing",
      printed: "/older\n/poster",
    )
  )
}

test "every known address is listed once, with how it turns out" {
  expect surveyed().routes.map(it => "{it.start} {it.hops} {it.outcome.name}") == [
    "/gone 0 broken", "/home 0 live", "/missing 0 broken", "/old 1 forwarded", "/older 2 chained",
    "/out 1 forwarded", "/poster 0 broken", "/shop 0 live", "/x 2 broken", "/y 1 broken",
  ]
  expect surveyed().chains == ["/older", "/x"]
}

test "dead ends in print come first, and then those that pages link to" {
  expect surveyed().dead_ends == ["/poster", "/missing", "/gone"]
}

test "what leads to a page includes what gets there through forwards" {
  expect surveyed().inbound_to("/home").summary() == "1 printed link, 2 page links, 2 forwards"
  expect surveyed().inbound_to("/shop").summary() == "Nothing leads here"
}

test "the live routes are just the site's pages, before and after its links are mended" (
  seed: u32,
) {
  var rng = random.new(seed)
  drawn = draw_site(edit rng, ["/a", "/b", "/c", "/d"])
  for site in [drawn, changes.apply(drawn, :mend_links(links(drawn)))] {
    live_routes = Survey(site).routes.filter(it => it.outcome is :live)
    expect live_routes.map(it => it.start) == site.pages.keys().sorted()
  }
}

test "links follow section forwards, whose single targets can be dead ends" {
  site = site_of(
    pages: "/home\n/new/a",
    redirects: "/go /old/a\n/new/b /home\n/old/* /new/*\n/sale/* /lost",
    links: "/home /old/b\n/home /old/c",
  )
  expect Survey(site).routes.map(it => "{it.start} {it.hops} {it.outcome.name}") == [
    "/go 2 chained", "/home 0 live", "/lost 0 broken", "/new/a 0 live", "/new/b 1 forwarded",
    "/new/c 0 broken", "/old/a 1 forwarded", "/old/b 2 chained", "/old/c 1 broken",
  ]
  expect Survey(site).dead_ends == ["/new/c", "/lost"] and Survey(site).chains == ["/go"]
  expect Survey(site).inbound_to("/lost").forwards == ["/sale/*"]
}

test "a target loops just if its journey ends at its own short link, by whatever forwards" {
  site = site_of(
    redirects: "/a /s/a\n/s/* http://www.bit.ly/*\n/b https://bit.ly/a",
    printed: "bit.ly/a /live\nbit.ly/a /a\nbit.ly/b /b\nbit.ly/c /s/c",
  )
  expect link_loops(site).map(it => "{it.target} {it.short_link}")
    == ["/a bit.ly/a", "/s/c bit.ly/c"]
}

test "the chains are just the forwards that take two hops or more, in order" (seed: u32) {
  var rng = random.new(seed)
  paths: List<Text> = ["/a", "/a/a", "/a-b", "/b", "/b/a", "/c"]
  var site = draw_site(edit rng, paths)
  for _ in 0..8 {
    to = "{pick(edit rng, paths)}{pick(edit rng, ["", "/*"])}"
    site.add_section(section_forward("{pick(edit rng, paths)}/*", to)) catch Refusal(_) { continue }
  }

  expect Survey(site).chains
    == site.forwards.written().keys().sorted().filter(from => site.forwards.journey(from).size > 2)
}
