// Writes a line of Redirects from parts whose meanings are known, in each layout. It has to give a
// forward if every part is a plain redirect's, and otherwise a remark and nothing else.
import ../paste { Lists }
import ../site { Site }

table From  | written: Str                 | is_plain: Bool {
  page      | "/a"                         | true
  whole_url | "https://example.org/a"      | true
  brackets  | "/r(1)[2].pdf"               | true
  plus      | "/c++/a+b."                  | true
  price     | "/$5-off"                    | true
  escaped   | "/a.%2B%5C%24"               | true
  section   | "/a/*"                       | true
  digits    | `/p/(\d+)`                   | false
  dot       | `/a\.html`                   | false
  anything  | "/news/(.+)"                 | false
  class     | "https://example.org/[0-9]+" | false
  ended     | "/a$"                        | false
}

table To    | written: Str                 | is_plain: Bool | suits_section: Bool {
  page      | "/new"                       | true           | true
  price     | "/$5.+"                      | true           | true
  query     | "https://find.example/?q=a"  | true           | true
  star      | "https://find.example/?q=*"  | true           | false
  own_star  | "/find?a=1&q=*#top"          | true           | false
  group     | "/blog/$1"                   | false          | false
  far_group | "https://find.example/?q=$1" | false          | false
}

// These may say that it's no redirect, but only with tabs and no heading line.
const directives: List<(Text, Bool)> = [
  ("", true), ("Moved", true), ("Aliases", true), ("Alias", false), ("proxypass", false),
]

const numbers: List<(Text, Bool)> = [
  ("", true), ("301", true), ("301!", true), ("57", true), ("2000", true), ("403", true),
  ("200", false), ("200!", false), ("404", false), (" 404! ", false), ("410", false),
  ("410!", false),
]

table Layout | heading: Str             | gap: Str {
  tabs       | ""                       | "\t"
  commas     | ""                       | ","
  titled     | "a\tb\tc\td\te\tTitle\n" | "\t"
}

fn expect_reading(layout: Layout, cells: [Text], is_plain: Bool) {
  redirects = layout.heading + cells.filter(cell => not cell.is_empty()).join(layout.gap)
  reading = paste.read(Site("example.org"), Lists { redirects })
  expect reading.site.forwards.count() == if is_plain { 1 } else { 0 }
  expect reading.remarks.count(it => it.fate is :left_out) == if is_plain { 0 } else { 1 }
}

test "a line gives a forward just if both of its addresses are plain" {
  (from, to) = (From.all[each(0..From.all.size)], To.all[each(0..To.all.size)])
  is_plain = from.is_plain and to.is_plain and (to.suits_section or from is not :section)
  for layout in Layout.all { expect_reading(layout, [from.written, to.written], is_plain) }
}

test "with tabs and no heading line, a directive or a status can say that it's no redirect" {
  (directive, allows) = directives[each(0..directives.size)]
  (number, is_count) = numbers[each(0..numbers.size)]
  for from in ["/a", "/a/*"] {
    expect_reading(:tabs, [directive, from, "/new", number, "Tea"], allows and is_count)
    expect_reading(:tabs, [directive, number, from, "/new", "301", number], allows)
    expect_reading(:commas, [directive, from, "/new", number], true)
    expect_reading(:titled, [directive, from, "/new", number], true)
  }
}
