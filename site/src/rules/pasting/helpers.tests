// What the tests of pasting share.
import ../paste { Lists, Reading }
import ../site { Site }

pub const short_link_reason =
  "bit.ly/fair is your short link to /fair, so a forward that ends there could loop."

// Most of these could be mistaken for an address, or for an arrow to one.
const prose: List<Text> = [
  "/", "/shop", "example.org", "Node.js/Express", "https://other.example/a", "to", "->", "sale",
]

pub fn pasted(lists: Lists) -> Reading { paste.read(Site("example.org"), lists) }

pub fn remarks_of(reading: Reading) -> List<Text> {
  reading.remarks.map(
    it => "{it.line_number} {if it.fate is :left_out { "out" } else { "kept" }}: {it.message}"
  )
}

pub fn titles_of(site: Site) -> List<Text> {
  site.pages.map((path, page) => "{path} ({page.title})")
}

pub fn forwards_of(site: Site) -> List<Text> {
  site.forwards.targets.map((from, to) => "{from} {to}")
}

pub fn sections_of(site: Site) -> List<Text> {
  site.forwards.sections.map((section, target) => "{section}* {target.written()}")
}

pub fn doubt_about(read_as: Str) -> Text {
  "This is read as {read_as}. A comma or a semicolon may or may not be part of an address, so put tabs between the columns to be sure."
}

pub fn prose_of(picks: [u8]) -> Text { picks.map(pick => prose[pick % prose.size]).join(" ") }
