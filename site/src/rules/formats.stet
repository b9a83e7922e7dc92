// Writes the forwarding list for a web server or a spreadsheet.
import csv
import ./address
import ./site { Site, is_outside }

pub table Format | label: Str | file_name: Str  | advice: Str {
  csv            | "CSV"      | "forwards.csv"  | "For a spreadsheet, or a redirect plugin's import."
  apache         | "Apache"   | "htaccess.txt"  | "Put these in the .htaccess file at the top of the site, above any other rewrite rules."
  nginx          | "nginx"    | "forwards.conf" | "Put these in the site's server block, above its other locations."
  netlify        | "Netlify"  | "_redirects"    | "Save this as _redirects, in the folder that you publish."
}

// `ends_in_slash` is for a site whose pages are served as /about/ and not as /about.
pub fn write(site: Site, format: Format, ends_in_slash: Bool = false) -> Text {
  var lines = List<Text>()
  if format is :csv { lines.push("from,to,status") }
  if format is :apache { lines.push("RewriteEngine On") }
  for from in site.forwards.targets.keys().sorted() {
    to = site.forwards.targets[from]
    lines.push(forward_line(format, from, if ends_in_slash { with_slash(to) } else { to }))
  }

  lines.extend(site.retired.keys().sorted().filter_map(path => gone_line(format, path)))
  lines.map(line => "{line}\n").join("")
}

fn forward_line(format: Format, from: Str, to: Str) -> Text {
  target = address.to_ascii(to)
  match format {
    :csv => csv_line([from, to, "301"])
    :apache => apache_rule(from, "{target.replace("%", `\%`)} [R=301,NE,L]")
    :nginx => nginx_rule(from, "301 \"{target}\"")
    :netlify => "{address.to_ascii(from)} {target} 301"
  }
}

// Tells search engines that a retired page has gone for good, in the formats that can.
fn gone_line(format: Format, path: Str) -> Text? {
  match format {
    :apache => apache_rule(path, "- [G]")
    :nginx => nginx_rule(path, "410")
    :csv | :netlify => none
  }
}

fn apache_rule(path: Str, answer: Str) -> Text {
  rule = "RewriteRule ^/?{pattern(path)}$ {answer}"
  if is_index_file(path) { `RewriteCond %{THE_REQUEST} /index\.` + "\n{rule}" } else { rule }
}

fn nginx_rule(path: Str, answer: Str) -> Text {
  condition = if is_index_file(path) {
    "if ($request_uri ~ \"^/{pattern(path).replace(`\x`, "%")}(\\?|$)\")"
  } else {
    "location ~ ^/{pattern(path)}$"
  }

  "{condition} \{ return {answer}; }"
}

// A server looks up /index.html by itself when it's asked for /, so a plain rule from the one to
// the other would loop. The rule for such a file has to test what the visitor asked for.
fn is_index_file(path: Str) -> Bool { (path.cut_last('/').1 else "").starts_with("index.") }

// Matches a path after its first slash, once the server has decoded it. Each rule anchors this at
// both ends, since one that matched just the start would hide the live pages beneath it.
fn pattern(path: Str) -> Text {
  escaped = address.to_ascii(path[1..]).replace(".", `\.`).replace("+", `\+`).replace("%", `\x`)
  "{escaped}/?"
}

fn with_slash(to: Str) -> Text {
  name = to.cut_last('/').1 else ""
  if is_outside(to) or name.is_empty() or name.has('.') { to } else { "{to}/" }
}

fn csv_line(cells: [Text]) -> Text {
  var writer = csv.Writer.for_programs(',', line_ending: :lf)
  writer.write_row(cells)
  writer.take_text().trim()
}
