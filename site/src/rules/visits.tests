// Follows the Apache and nginx lists as a server would, and expects each visitor to make the
// journey that the register shows. So a loop, a hidden page or a different end fails.
import random
import ./address
import ./formats { Format }
import ./helpers { draw_site, pick, section_forward, site_of }
import ./refusal { Refusal }
import ./server_model { Hosting, Server }
import ./site { Site }
import ./survey { Survey }

fn serve(site: Site, format: Format, hosting: Hosting, ends_in_slash: Bool = false) -> Server {
  list = formats.write(site, format, ends_in_slash)
  if format is :apache {
    Server.apache(list, site.pages.keys(), hosting)
  } else {
    Server.nginx(list, site.pages.keys(), hosting)
  }
}

fn promised(site: Site, start: Text) -> List<Text> {
  stops = site.forwards.journey(start)
  end = stops[stops.size - 1]
  outcome = match end {
    _ if site.pages.has(end) => "200 {end}"
    _ if site.retired.has(end) => "410"
    _ if end.starts_with("/") => "404"
    else => "away"
  }

  stops[1..] + [outcome]
}

// A whole section of another website, to which the rest of an address goes as the visitor spelled
// it.
const shop = "https://shop.example/%C3%A9/"

// Any other website's address has to be exactly as it was given.
fn is_same_stop(seen: Str, b: Str, query: Str) -> Bool {
  // The visitor's query goes along as it was sent, unless the target has its own ? or #.
  if b.has('?') or b.has('#') { return seen == b }
  a = seen.strip_suffix(query) else return false
  a == b
    or (a.starts_with("/") and server_model.parts_of(a) == server_model.parts_of(b))
    or (a.starts_with(shop) and a.bytes.percent_decode() == b.bytes.percent_decode())
}

const printable = ascii_set_where(c => c is '!'..='~')

// The ways in which a link may spell one address, each as a path and a query.
fn requests_for(path: Str) -> List<(Text, Text)> {
  sent = path.percent_encode(printable)
  casual = sent
    .replace("%2C", ",")
    .replace("%28", "(")
    .replace("%29", ")")
    .replace("%2A", "*")
    .replace("+", "%2b")
    .replace("~", "%7E")
    .replace("%C3%A9", "%c3%a9")
    .replace("%2F", "%2f")
  [
    (sent, ""),
    (casual, ""),
    (sent, "?a=%2f+$1&b=?"),
    (if path == "/" { sent } else { "{sent}/" }, "?from=/index.html"),
  ]
}

// Describes each visit that doesn't go as the register says.
fn wrong_visits(site: Site, host: Server, paths: [Text]) -> List<Text> {
  var wrong = List<Text>()
  for path in paths {
    expected = promised(site, path)
    for (sent, query) in requests_for(path) {
      seen = host.visit(sent, query)
      if seen.size != expected.size
          or seen.last() != expected.last()
          or any i, stop in seen[..seen.size - 1] { not is_same_stop(stop, expected[i], query) } {
        wrong.push("{sent}{query} gets {seen.join(" ")}, and not {expected.join(" ")}")
      }
    }
  }

  wrong
}

// Within each family, a rule for one address could be mistaken for another's.
const families: List<Text> = [
  "/ /a /A /ab /a/b /b/a /a/a",
  "/a.b /axb /a+b /aab /a%20b /a%2520b /a%2Cb /café /%FF",
  "/a /a%3Fb /a%23b /a%241 /a%3B /a%22 /%28a%29 /a%2A /a%5C",
  "/a /a/b /a%2Fb /a%2F /%2Fa /b%2F..%2Fa /a%0A /a/%0A",
  "/ /index.html /index.php /index.php/a /a /a/index.html /a.html",
  "/index.old /index.old/index.html /~é%2C+ /~é%2C+/index.html /~é%2C+.html /a%2Fb /a/b.html /a%2Findex.html /a",
]

test "a server sends each visitor where the register does" (
  seed: u32,
  hosting: Hosting,
  ends_in_slash: Bool,
) {
  set_time_limit(120s)
  paths = families[each(0..families.size)].words().list().map(word => "{word}")
  var rng = random.new(seed)
  site = draw_site(edit rng, paths)

  // If the register has never heard of /a%2Fb, a server is free to take it for /a/b.
  known = Survey(site).routes.map(route => route.start) + site.retired.keys()
  visited = paths.filter(it => known.has(it) or not (it.contains("%2F") or it.ends_with("%0A")))
  for format in [Format.apache, :nginx] {
    expect wrong_visits(site, serve(site, format, hosting, ends_in_slash), visited) == []
  }
}

// Each has some addresses, and then the rests that visitors add to them.
const nested_families: List<(Text, Text)> = [
  ("/ /a /ab /a/a /a/b /b /b/a /b/b /c/a", "a b/a index.html z/z"),
  (
    "/a /a/a/b /a/index.html /a.b /axb/a /b /b/a%20b /index.php",
    "a%2Fb a%20b a%2520b a%3Fb a%23b %0Aa",
  ),
  ("/é%2C+ /é%2C+/~ /%28a%29 /%28a%29/é /a%241 /a%2Fb /a/b /a", "é %FF %251 %241 a%2Cb+ %22%5C"),
]

test "with section forwards, a server sends every address where the register does, listed or not" (
  seed: u32,
  hosting: Hosting,
  ends_in_slash: Bool,
) {
  set_time_limit(120s)
  (listed, rests) = nested_families[each(0..nested_families.size)]
  paths = listed.words().list().map(word => "{word}")
  var rng = random.new(seed)
  var site = draw_site(edit rng, paths)
  sections = paths.filter(path => path != "/")
  for _ in 0..6 {
    to = pick(edit rng, paths + sections.map(path => "{path}/*") + ["{shop}*", helpers.other_site])
    site.add_section(section_forward("{pick(edit rng, sections)}/*", to)) catch Refusal(_) {
      continue
    }
  }

  // As above, a server is free to take a %2F that no section forward covers for a slash.
  known = survey.known_addresses(site) + site.retired.keys()
  beneath = site.forwards.sections.keys()
    .flat_map(section => rests.words().list().map(rest => "{section}{rest}"))
  visited = (paths + beneath).filter(path => {
    end = site.forwards.destination(path)
    known.has(end) or not end.contains("%2F") or not known.has(end.replace("%2F", "/"))
  })

  for format in [Format.apache, :nginx] {
    expect wrong_visits(site, serve(site, format, hosting, ends_in_slash), visited) == []
  }
}

test "a renamed section's rule passes escapes on, and leaves a retired address gone" (
  hosting: Hosting,
) {
  site = helpers.renamed_news()
  host = serve(site, each(Format.apache, Format.nginx), hosting)
  expect host.visit("/news/my%20file.pdf") == ["/stories/my%20file.pdf", "404"]
  expect host.visit("/news/a") == ["/stories/a", "200 /stories/a"]
  expect host.visit("/news/old") == ["410"]
  expect host.visit("/news/") == ["/stories", "200 /stories"]
}

test "a section forward doesn't hide the live page at the section's own address" (
  hosting: Hosting,
) {
  format = each(Format.apache, Format.nginx)
  expect visit(format, hosting, "/events", "/events/* /events", "/events/fair")
    == "/events 200 /events"
  expect visit(format, hosting, "/events", "/events/* /events", "/events//") == "200 /events"
}

test "no sign in an address has a meaning of its own to a server" (text: Text, hosting: Hosting) {
  set_time_limit(120s)
  tail = text.percent_encode()
  [from, to, away] = ["/a{tail}", "/b{tail}", "https://other.example/{text}"].filter_map(
    typed => address.parse(typed, "example.org")
  ) else panic("they're addresses")
  var site = Site("example.org")
  site.add_page(to, "")
  site.add_forward(from, to)
  site.add_forward("/out", away)
  for format in [Format.apache, :nginx] {
    expect wrong_visits(site, serve(site, format, hosting), [from, to, "/out"]) == []
  }
}

test "no rule adds a visitor's query to a target that has a ? or a #" {
  to = "https://other.example/a{each("", "?", "?b", "#", "#c?d")}"
  site = site_of(redirects: "/a {to}\n/a/* {to}\n/index.html {to}")
  host = serve(site, each(Format.apache, Format.nginx), :direct)
  expect wrong_visits(site, host, ["/a", "/a/b", "/index.html"]) == []
}

test "the model shows what careless rules would do" {
  pages: List<Text> = ["/", "/a/b"]
  host = each(
    Server.apache(
      "RewriteEngine On\nRewriteRule ^a /c [R=301,NE,L]\nRewriteRule ^index.html$ / [R=301,NE,L]",
      pages,
      :index_file,
    ),
    Server.nginx(
      `location ~ ^/a { return 301 /c; }` + "\n" + `location ~ ^/index.html$ { return 301 /; }`,
      pages,
      :index_file,
    ),
  )
  expect host.visit("/a/b") == ["/c", "404"] and host.visit("/") == ["/", "loop"]
}

fn visit(
  format: Format,
  hosting: Hosting,
  pages: Str,
  redirects: Str,
  path: Str,
  query: Str = "",
) -> Text {
  serve(site_of(pages: pages, redirects: redirects), format, hosting).visit(path, query).join(" ")
}

test "a visitor's query goes along, unless the target has its own" {
  redirects = "/product /item\n/news/* /stories/*\n/tag/* /item\n/x https://shop.example/p?id=4"
  site = site_of(pages: "/item\n/stories/a", redirects: redirects)
  host = serve(site, each(Format.apache, Format.nginx), :direct)
  expect host.visit("/product", "?id=4") == ["/item?id=4", "200 /item"]
  expect host.visit("/product") == ["/item", "200 /item"]
  expect host.visit("/news/a", "?utm_source=qr") == ["/stories/a?utm_source=qr", "200 /stories/a"]
  expect host.visit("/tag/jazz", "?page=2") == ["/item?page=2", "200 /item"]
  expect host.visit("/x", "?from=poster") == ["https://shop.example/p?id=4", "away"]
}

test "a forward between two addresses that a server decodes alike doesn't loop" {
  (from, to) = each(("/a%2Fb", "/a/b"), ("/a/b", "/a%2Fb"), ("/a", "/a%0A"))
  expect visit(each(Format.apache, Format.nginx), :direct, to, "{from} {to}", from)
    == "{to} 200 {to}"
}

test "a forward from a file doesn't loop when the server finds a page in that file" {
  format = each(Format.apache, Format.nginx)
  expect visit(format, :hidden_extension, "/about", "/about.html /about", "/about.html")
    == "/about 200 /about"
  expect visit(format, :index_file, "/", "/index.html /", "/", "?from=/index.html") == "200 /"
}

test "a forward from the script that serves every page hides none of them" {
  page = each("/index.php/about", "/news/index.html")
  expect visit(each(Format.apache, Format.nginx), :one_script, "/\n{page}", "/index.php /", page)
    == "200 {page}"
}
