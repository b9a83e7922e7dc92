fn read(text: Str) -> Text? { parse(text, "example.org") }

test "every spelling of an address on this site gives the same path" {
  spelling = each(
    "/visit/café",
    " /visit/café/ ",
    "/visit//caf%c3%a9",
    "/shop/../visit/./café",
    "/visit/café?from=poster#menu",
    "HTTP://WWW.Example.org/visit/café",
    "example.org/visit/café",
    "//example.org:443/visit/café",
  )
  expect read(spelling) == "/visit/café"
}

expect read("https://example.org") == "/" and read("example.org?x=1") == "/"
expect read("https://other.example\u{a0}:443") is none
expect read("/Visit") == "/Visit"
expect read("/annual report.pdf") == "/annual%20report.pdf"
expect read("/100%") == "/100%25" and read("/a%2Fb") == "/a%2Fb"
expect read("https://Shop.example.org/Mugs/?a=$1") == "https://shop.example.org/Mugs/?a=%241"
expect read("tiny.example/x") == "https://tiny.example/x"

test "text that's neither a path nor a URL isn't an address" {
  expect read(
    each(
      "",
      "About us",
      "about.html",
      "301",
      "1.5/2",
      "mailto:a@example.org",
      "javascript:a.b/c",
      "https://",
    )
  ) is none
}

test "an address that has been read doesn't change when it's read again" (text: Text) {
  start = each("/", "/%", "https://other.example/")
  if read("{start}{text}") is some(once) { expect read(once) == once }
}

expect parse_domain(" https://www.Example.org/about") == "example.org"
expect parse_domain("my site") is none

expect is_within("/news/may", "/news") and not is_within("/newsletter", "/news")
expect moved("/news/may", "/news", "/about/stories") == "/about/stories/may"
expect moved("/news", "/news", "/") == "/" and moved("/may", "/", "/en") == "/en/may"
expect parent("/news/may") == "/news" and parent("/news") == "/" and parent("/") is none

test "a link on another service has one name, however it's spelled" {
  typed = each("bit.ly/fair", "http://www.Bit.ly/fair/?s=1", "//BIT.LY:443/f%61ir#top")
  expect link_name(read(typed) else "") == "bit.ly/fair"
}

expect link_name("https://bit.ly/Fair") == "bit.ly/Fair" and link_name("/bit.ly/fair") is none

// A register with a name that failed this couldn't be opened again.
test "a link's name is always taken for one" (text: Text) {
  start = each("//", "//www.", "//www.www.", "//İΣ", "//a.b/", "//a.b/%")
  ending = each("", ".example/a")
  if link_name(read("{start}{text}{ending}") else "") is some(name) { expect is_link_name(name) }
}
