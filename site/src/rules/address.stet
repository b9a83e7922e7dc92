// The rules compare addresses as text, so every address is given one spelling as it comes in. One
// on this site becomes a path such as "/visit/hours", and any other stays a whole URL.
import unicode

// These leave out whatever has a special meaning in a web server's configuration.
const plain_in_path = ascii_set_where(
  c => c is 'a'..='z' | 'A'..='Z' | '0'..='9' | '-' | '.' | '_' | '~' | '+' | '@' | '='
)

const plain_in_url =
  ascii_set_where(c => c is '!'..='~' and c is not '"' | '$' | '\\' | '{' | '}' | '<' | '>')

// An address on this site is a path, and any other is a whole URL.
pub spec fn is_path(address: Str) -> Bool { address.bytes.first() == '/' }

pub fn is_outside(address: Str) -> Bool {
  claim result == not is_path(address)

  not address.starts_with("/")
}

pub fn parse(typed: Str, domain: Str) -> Text? {
  text = unicode.trim(typed)
  if text.starts_with("/") and not text.starts_with("//") { return tidy_path(text) }
  (host, rest) = try split_host(text)
  if without_www(host) == domain { return tidy_path(rest) }

  // With no scheme and no path, "about.html" is likelier to be a file than a website.
  if rest.is_empty() and not text.contains("//") { return none }
  scheme = if text.lower_ascii().starts_with("http:") { "http" } else { "https" }
  "{scheme}://{host}{rest.percent_encode(plain_in_url)}"
}

// Reads "example.org" from that, or from a URL such as "https://www.Example.org/about".
pub fn parse_domain(typed: Str) -> Text? {
  (host, _) = try split_host(unicode.trim(typed))
  without_www(host)
}

// The one name of a link on another service, such as "bit.ly/fair" for
// "http://www.Bit.ly/fair/?s=1". A path has none.
pub fn link_name(url: Str) -> Text? {
  if url.starts_with("/") { return none }
  (host, rest) = try split_host(url)
  "{without_www(unicode.lower(host))}{tidy_path(rest)}"
}

// A name has lost one "www.", and may start with another.
pub fn is_link_name(name: Str) -> Bool { link_name("www.{name}") == name }

// Whether the text goes on past its path, with a part that `parse` drops from this site's
// addresses.
pub fn has_ending(typed: Str) -> Bool { typed.has('?') or typed.has('#') }

pub const pattern_refusal = "A pattern isn't an address. Give one address, without * or /:."

// Whether `parsed` is a path on this site that was typed as a pattern, such as "/old/*" or
// "/news/:slug". `parse` escapes those signs, which gives a path that nobody visits.
pub fn is_pattern(typed: Str, parsed: Str) -> Bool {
  parsed.starts_with("/") and has_wildcard(without_ending(typed))
}

pub fn has_wildcard(typed: Str) -> Bool { typed.has('*') or typed.contains("/:") }

// Whether a redirect was written for a plugin or a server that takes regular expressions.
pub fn is_regex_rule(from: Str, to: Str) -> Bool {
  from.has('\\')
    or from.contains(".+")
    or from.contains("]+")
    or from.ends_with("$")
    or to.contains("$1")
}

// Whether `parse` had to guess that this is another website. It can't tell "bit.ly/x" from
// "index.php/x", and a wrong guess would pass for an address that works.
pub fn is_guess(typed: Str, parsed: Str) -> Bool {
  claim if result { parsed.bytes.first() != '/' }

  not parsed.starts_with("/") and host_start(unicode.trim(typed)) == 0
}

pub fn guess_refusal(typed: Str) -> Text {
  "“{typed.trim()}” could be a page here or another website. Start it with / or https://."
}

// "/news" holds itself and "/news/may", but not "/newsletter".
pub fn is_within(path: Str, section: Str) -> Bool {
  claim result
    == (section == "/"
      or (section.bytes.is_prefix_of(path.bytes)
        and path.bytes.get(section.size) is none | some('/')))

  section == "/" or path == section or path.starts_with("{section}/")
}

// Returns what a path becomes when its section is renamed.
pub fn moved(path: Str, from_section: Str, to_section: Str) -> Text {
  require is_within(path, from_section) and to_section.starts_with("/")

  "/" + (segments(to_section) + segments(path)[segments(from_section).size..]).join("/")
}

pub fn segments(path: Str) -> List<Text> {
  path.split('/').list().filter(part => not part.is_empty()).map(part => "{part}")
}

pub fn top_section(path: Str) -> Text { "/{segments(path).first() else ""}" }

pub fn parent(path: Str) -> Text? {
  if path == "/" { return none }
  (before, _) = path.cut_last('/')
  if before.is_empty() { "/" } else { before }
}

// Writes the letters outside ASCII as escapes, as a server has to send them.
pub fn to_ascii(address: Str) -> Text { address.percent_encode(plain_in_url) }

pub spec fn in_ascii(address: Text) -> Text { address.bytes.percent_encoded(plain_in_url, false) }

pub proof fn joins_in_ascii(start: [u8], rest: [u8]) {
  claim (start + rest).percent_encoded(plain_in_url, false)
    == start.percent_encoded(plain_in_url, false) + rest.percent_encoded(plain_in_url, false)
}

fn host_start(text: Str) -> Size {
  lower = text.lower_ascii()
  ["https://", "http://", "//"].first_where(prefix => lower.starts_with(prefix))?.size else 0
}

fn split_host(text: Str) -> (Text, Text)? {
  rest = text[host_start(text)..]
  end = rest.bytes.find_where(c => c is '/' | '?' | '#') else rest.size
  host = rest[..end].lower_ascii()
  if not is_host(host) { return none }
  (host.strip_suffix(":443") else host.strip_suffix(":80") else host, rest[end..])
}

fn is_host(host: Str) -> Bool {
  (name, port) = host.cut(':')
  (start, ending) = name.cut_last('.')
  not start.is_empty()
    and unicode.trim(name) == name
    and ending?.bytes.first() is some('a'..='z' | 0x80..=0xff)
    and name.bytes.all(c => c is 'a'..='z' | '0'..='9' | '-' | '.' | 0x80..=0xff)
    and (port else "").bytes.all(c => c.is_digit())
}

fn without_www(host: Str) -> Text { host.strip_prefix("www.") else host }

pub fn without_ending(text: Str) -> Str { text.cut('#').0.cut('?').0 }

pub fn with_final_slash(text: Str) -> Text {
  if text.ends_with("/") { text } else { "{text}/" }
}

pub fn tidy_path(text: Str) -> Text {
  var parts = List<Text>()
  for part in without_ending(text).split('/') {
    match tidy_segment(part) {
      "" | "." => continue
      ".." => _ = parts.pop()
      segment => parts.push(segment)
    }
  }

  "/" + parts.join("/")
}

// "caf%C3%A9" and "café" are one address, which is kept in the form that people can read.
fn tidy_segment(segment: Str) -> Text {
  bytes: List<u8> = segment.bytes.percent_decode() else (copy segment.bytes)
  decoded = bytes.utf8() else return bytes.percent_encode(plain_in_path)
  var tidy = ""
  for char in decoded.chars {
    letter = "{char}"
    tidy.add(
      if letter.size > 1 and unicode.trim(letter) == letter {
        letter
      } else {
        letter.percent_encode(plain_in_path)
      }
    )
  }

  tidy
}
