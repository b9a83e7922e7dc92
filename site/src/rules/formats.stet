// Writes the forwarding list for a web server or a spreadsheet.
import csv
import ./address
import ./site { Site, is_outside }

pub table Format | label: Str | file_name: Str  | advice: Str {
  csv            | "CSV"      | "forwards.csv"  | "For a spreadsheet, or a redirect plugin's import."
  apache         | "Apache"   | "htaccess.txt"  | "Put these in the .htaccess file at the top of the site, above any other rewrite rules."
  nginx          | "nginx"    | "forwards.conf" | "Put these in the site's server block, above its other locations."
  netlify        | "Netlify"  | "_redirects"    | "Save this as _redirects, in the folder that you publish."
}

// `ends_in_slash` is for a site whose pages are served as /about/ and not as /about.
pub fn write(site: Site, format: Format, ends_in_slash: Bool = false) -> Text {
  var lines = List<Text>()
  if format is :csv { lines.push("from,to,status") }
  if format is :apache { lines.push("RewriteEngine On") }
  for from in site.forwards.targets.keys().sorted() {
    to = site.forwards.targets[from]
    lines.push(forward_line(format, from, if ends_in_slash { with_slash(to) } else { to }))
  }

  lines.extend(site.retired.keys().sorted().filter_map(path => gone_line(format, path)))
  lines.map(line => "{line}\n").join("")
}

fn forward_line(format: Format, from: Str, to: Str) -> Text {
  target = address.to_ascii(to)
  match format {
    :csv => csv_line([from, to, "301"])
    :apache => "RewriteRule ^/?{pattern(from)} {target.replace("%", `\%`)} [R=301,NE,L]"
    :nginx => "location ~ ^/{pattern(from)} \{ return 301 \"{target}\"; }"
    :netlify => "{address.to_ascii(from)} {target} 301"
  }
}

// Tells search engines that a retired page has gone for good, in the formats that can.
fn gone_line(format: Format, path: Str) -> Text? {
  match format {
    :apache => "RewriteRule ^/?{pattern(path)} - [G]"
    :nginx => "location ~ ^/{pattern(path)} \{ return 410; }"
    :csv | :netlify => none
  }
}

// Matches the whole of a path after its first slash. A rule that matched only the start, as
// Apache's Redirect does, would hide the live pages beneath it. Both servers decode a path before
// matching.
fn pattern(path: Str) -> Text {
  escaped = address.to_ascii(path[1..]).replace(".", `\.`).replace("+", `\+`).replace("%", `\x`)
  "{escaped}/?$"
}

fn with_slash(to: Str) -> Text {
  name = to.cut_last('/').1 else ""
  if is_outside(to) or name.is_empty() or name.has('.') { to } else { "{to}/" }
}

fn csv_line(cells: [Text]) -> Text {
  var writer = csv.Writer.for_programs(',', line_ending: :lf)
  writer.write_row(cells)
  writer.take_text().trim()
}
