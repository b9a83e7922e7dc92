// What holds for all four lists. The tests of each list and each way of writing one are in
// pasting/.
import ./pasting/helpers { pasted, sections_of }

test "any text can be pasted" (lists: Lists) {
  site = pasted(lists).site
  expect site.pages.all((path, _) => address.parse(path, "example.org") == path)
}

test "a pattern on this site never becomes a page, a printed link or either end of a forward" {
  pattern = each("/a/*", "/a*.html", "/a/:splat", "https://example.org/*?b")
  (lists, printed) = each(
    (Lists { pages: pattern }, ""),
    (Lists { redirects: "{pattern} /b" }, ""),
    (Lists { redirects: "/b {pattern}" }, ""),
    (Lists { printed: pattern }, ""),
    (Lists { printed: "{pattern} /b" }, ""),
    (Lists { printed: "tiny.example/b {pattern}" }, ""),
    (Lists { printed: "/b {pattern}" }, "/b"),
  )
  reading = pasted(lists)
  expect reading.site.pages.is_empty() and reading.site.forwards.targets.is_empty()
  if lists.redirects == "/a/* /b" {
    expect sections_of(reading.site) == ["/a/* /b"] and reading.remarks.is_empty()
    return
  }

  expect reading.site.forwards.sections.is_empty()
  expect reading.site.printed.keys().join(" ") == printed
  expect reading.remarks is [only]
    and only.message.contains("A pattern can't be registered.")
    and (only.fate is :left_out) == printed.is_empty()
}

test "a star in a target's query, or on another website, isn't taken for a pattern" {
  site = pasted(Lists { redirects: "/a /find?q=*\n/b https://archive.example/*/b" }).site
  expect site.forwards.targets.values() == ["/find", "https://archive.example/*/b"]
}

test "a target is on another website just if it says so, and a doubtful one gets a remark" (
  text: Text,
) {
  name = each("index.php", "about.html", "v2.beta", "other.example")
  target = "{name}{each("/", "?", "#")}{text.percent_encode()}"
  for start in ["https://", "HTTP://", "//", ""] {
    row = "/a {start}{target}"
    for lists in [Lists { redirects: row }, Lists { printed: row }] {
      reading = pasted(lists)
      expect reading.site.arrives("/a") == (start != "")
      expect reading.remarks.is_empty() == (start != "")
    }

    expect pasted(Lists { pages: "/a", links: row }).remarks.is_empty() == (start != "")
  }
}

expect Lists { pages: "URL\nhttps://www.example.org/a" }.guess_domain() == "example.org"
expect Lists { pages: "/a" }.guess_domain() is none

expect Lists { pages: "Title,URL\nNode.js/Express,https://example.org/a" }.guess_domain()
  == "example.org"

expect Lists { pages: "Status;URL\n200;https://example.org/a" }.guess_domain() == "example.org"
