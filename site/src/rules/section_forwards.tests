fn section_in(typed: Text) -> Text? { read_section(typed, "example.org") }

test section_in {
  " /old/* "                             => "/old/"
  "https://www.example.org/caf%C3%A9//*" => "/café/"
  "/old"                                 => none
  "/old*"                                => none
  "/old/*/"                              => none
  "/old/:splat"                          => none
  "/*"                                   => none
  "/old/../*"                            => none
  "/a/*/b/*"                             => none
  "/a/:year/*"                           => none
  "/a?b=/*"                              => none
  "https://other.example/a/*"            => none
}

fn target_in(typed: Text) -> Text? { Target.read(typed, "example.org")?.written() }

test target_in {
  "/new/*"                         => "/new/*"
  "example.org/new/:splat"         => "/new/*"
  "/new/:splat?a=1"                => "/new/*"
  "/new/"                          => "/new"
  "/*"                             => "/*"
  "https://Shop.example/:splat"    => "https://shop.example/*"
  "https://shop.example/?q=*"      => none
  "https://shop.example/?q=a"      => "https://shop.example/?q=a"
  "/new*"                          => none
  "/new/:slug"                     => none
  "/new/:splat/a"                  => none
  "https://shop.example/*.html"    => none
  "https://shop.example/*?a=1"     => none
  "https://shop.example/?q=:splat" => none
}

// A register with one odd spelling wouldn't open again.
test "whatever is read is well spelled, and so is each address that it gives" (
  a: Text,
  b: Text,
  rest: Text,
) {
  start = each("/new/", "/%2e", "https://shop.example/", "//other.example")
  section = section_in("/old{a}/*") else return
  target = Target.read("{start}{b}{each("", "/*")}", "example.org") else return
  expect is_well_spelled(section, target, "example.org")
  visited = parse("{section}{rest}", "example.org") else panic("it's a path")
  if target.send(section, visited) is some(next) { expect parse(next, "example.org") == next }
}
