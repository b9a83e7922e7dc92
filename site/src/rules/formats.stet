// Writes the forwarding list for a web server or a spreadsheet.
import csv
import ./address { is_outside }
import ./section_forwards { SectionForward, deepest, deepest_first, sent_on }
import ./site { Site }
import ./survey

// `rest` stands for the rest of an address, in a section forward's target.
pub table Format | label: Str | file_name: Str  | rest: Str | advice: Str {
  csv            | "CSV"      | "forwards.csv"  | "*"       | "For a spreadsheet, or a redirect plugin's import."
  apache         | "Apache"   | "htaccess.txt"  | "%1"      | "Put these in the .htaccess file at the top of the site, above any other rewrite rules."
  nginx          | "nginx"    | "forwards.conf" | "$1"      | "Put these in the site's server block, above its other locations."
  netlify        | "Netlify"  | "_redirects"    | ":splat"  | "Save this as _redirects, in the folder that you publish."
}

const hex_digit_patterns: List<Text> = [
  "0", "1", "2", "3", "4", "5", "6", "7", "8", "9", "[Aa]", "[Bb]", "[Cc]", "[Dd]", "[Ee]", "[Ff]",
]

// `ends_in_slash` is for a site whose pages are served as /about/ and not as /about.
pub fn write(site: Site, format: Format, ends_in_slash: Bool = false) -> Text {
  ambiguous = ambiguous_paths(site)
  var lines = List<Text>()
  if format is :csv { lines.push("from,to,status") }
  if format is :apache { lines.push("RewriteEngine On") }
  for from in site.forwards.targets.keys().sorted() {
    target = site.forwards.targets[from]
    if format is not :csv and sent_on(site.forwards.sections, from) == target { continue }
    to = if ends_in_slash { with_slash(target) } else { target }
    lines.push(forward_line(format, from, to, ambiguous.has(from)))
  }

  lines.extend(
    site.retired.keys().sorted().filter_map(path => gone_line(format, path, ambiguous.has(path)))
  )
  lines.extend(
    deepest_first(site.forwards.sections).map(it => section_line(format, it, ends_in_slash))
  )
  lines.map(line => "{line}\n").join("")
}

fn forward_line(format: Format, from: Str, to: Str, is_ambiguous: Bool) -> Text {
  target = address.to_ascii(to)
  match format {
    :csv => csv_line([from, to, "301"])
    :apache => apache_rule(from, is_ambiguous, "{target.replace("%", `\%`)} [R=301,NE,L]")
    :nginx => nginx_rule(from, is_ambiguous, nginx_redirect(target))
    :netlify => "{address.to_ascii(from)} {target} 301"
  }
}

// A server's rule tests what the visitor asked for. That passes the rest on with its escapes, and
// spares a live page at the section's own address, whose index file is beneath it.
fn section_line(format: Format, forward: SectionForward, ends_in_slash: Bool) -> Text {
  SectionForward { section, target } = forward
  to = if ends_in_slash { with_slash(target.address) } else { target.address }
  (from, start) = (section_forwards.pattern(section), address.to_ascii(to))

  // The rest is the one group that's captured. It keeps a final slash only if the pages have one.
  slash = if ends_in_slash and not is_outside(to) { "/?" } else { "" }
  asked = request_pattern(section).replace("(", "(?:") + `/+([^?\s]*[^/?\s]` + "{slash})"
  rest = if target.keeps_rest { format.rest } else { "" }
  match format {
    :csv => csv_line([from, "{to}{rest}", "301"])
    :apache => apache_request_rule(asked, "{start.replace("%", `\%`)}{rest} [R=301,NE,L]")
    :nginx => "{nginx_request_test(asked)} \{ return {nginx_redirect("{start}{rest}")}; }"
    :netlify => "{address.to_ascii(from)} {start}{rest} 301"
  }
}

// Tells search engines that a retired page has gone for good, in the formats that can.
fn gone_line(format: Format, path: Str, is_ambiguous: Bool) -> Text? {
  match format {
    :apache => apache_rule(path, is_ambiguous, "- [G]")
    :nginx => nginx_rule(path, is_ambiguous, "410")
    :csv | :netlify => none
  }
}

fn apache_rule(path: Str, is_ambiguous: Bool, answer: Str) -> Text {
  if is_ambiguous {
    apache_request_rule("{request_pattern(path)}/?[?\\s]", answer)
  } else {
    "RewriteRule ^/?{pattern(path)}$ {answer}"
  }
}

fn apache_request_rule(asked: Str, answer: Str) -> Text {
  `RewriteCond %{THE_REQUEST} \s` + "{asked}\nRewriteRule ^ {answer}"
}

// Unlike Apache, nginx passes on the visitor's query only if it's told to.
fn nginx_redirect(target: Str) -> Text {
  query = if address.has_ending(target) { "" } else { "$is_args$args" }
  "301 \"{target}{query}\""
}

fn nginx_request_test(asked: Str) -> Text { "if ($request_uri ~ \"^{asked}\")" }

fn nginx_rule(path: Str, is_ambiguous: Bool, answer: Str) -> Text {
  condition = if is_ambiguous {
    nginx_request_test("{request_pattern(path)}/?(\\?|$)")
  } else {
    "location ~ ^/{pattern(path)}$"
  }

  "{condition} \{ return {answer}; }"
}

// A server may come to one of these paths when it was asked for another, so a plain rule could loop
// or hide a live page. The rule for one has to test what the visitor asked for. So does one
// beneath a section forward, since nginx tries that forward's rule before any plain one.
fn ambiguous_paths(site: Site) -> Set<Text> {
  known = survey.known_addresses(site) + site.retired.keys()
  disguised = Set.of(known.filter(path => blurred(path) != path).map(path => blurred(path)))
  pages = Set.of(site.pages.keys().map(path => blurred(path)))
  Set.of(
    known.filter(
      path => disguised.has(blurred(path))
        or may_hold_page(blurred(path), pages)
        or deepest(site.forwards.sections, path) is not none
    )
  )
}

// A server decodes %2F to a slash before it tries its rules, and their $ overlooks a final %0A.
fn blurred(path: Str) -> Text {
  if path.has('%') {
    address.tidy_path(path.replace("%2F", "/").replace("%0A", ""))
  } else {
    path
  }
}

// A server looks up /index.html by itself when it's asked for /, and may look up /about.html when
// it's asked for /about.
fn may_hold_page(path: Str, pages: Set<Text>) -> Bool {
  name = path.cut_last('/').1 else ""
  name.starts_with("index.") or (name.has('.') and pages.has(path.cut_last('.').0))
}

// Matches a path after its first slash, once the server has decoded it. Each rule anchors this at
// both ends, since one that matched just the start would hide the live pages beneath it.
fn pattern(path: Str) -> Text {
  escaped = address.to_ascii(path[1..]).replace(".", `\.`).replace("+", `\+`).replace("%", `\x`)
  "{escaped}/?"
}

// Matches a path as a browser sends it, however its signs and accented letters are escaped.
fn request_pattern(path: Str) -> Text {
  parts = address.segments(path).map(part => {
    bytes: List<u8> = part.bytes.percent_decode() else panic("an address is escaped properly")
    bytes.map(byte => sent_byte_pattern(byte)).join("")
  })

  "/{parts.join("/")}"
}

fn sent_byte_pattern(byte: u8) -> Text {
  escaped = "%{hex_digit_patterns[byte / 16]}{hex_digit_patterns[byte % 16]}"
  match byte {
    'a'..='z' | 'A'..='Z' | '0'..='9' | '-' | '_' => "{Char(byte)}"
    '.' => `\.`
    // Written plainly, these would mean something else.
    0..=' ' | '/' | '?' | '#' | '%' => escaped
    else => "({escaped}|\\x{byte.hex(2)})"
  }
}

fn with_slash(to: Str) -> Text {
  name = to.cut_last('/').1 else ""
  if is_outside(to) or name.is_empty() or name.has('.') { to } else { "{to}/" }
}

fn csv_line(cells: [Text]) -> Text {
  var writer = csv.Writer.for_programs(',', line_ending: :lf)
  writer.write_row(cells)
  writer.take_text().trim()
}
