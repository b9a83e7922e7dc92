// Picks the addresses out of a pasted line, whether it has tabs, commas, semicolons or spaces
// between its parts.
import csv
import unicode
import ./address
import ./heading { Heading }
import ./quoting

const apache_redirects: List<Text> = ["redirect", "redirectpermanent", "redirecttemp"]
const other_directives: List<Text> = ["alias", "proxypass"]

// Netlify's statuses for a rewrite and for a missing page.
const other_statuses: List<Text> = ["200", "404", "410"]

// `written` is an address as it was pasted, and `path` is its one spelling.
pub data Found { written: Text, path: Text }

pub data Line {
  number: Size,
  addresses: List<Found> = [],
  words: List<Text> = [],
  has_columns: Bool,
  // The addresses, as they were read, that a comma or a semicolon puts in doubt.
  unsure: List<Text> = [],
  is_apache_redirect: Bool = false,
  // Apache's word for a rule that isn't a redirect, as it was written.
  other_directive: Text? = none,
  // The rest are known only for a line that a heading governs, but a server's rule may have a
  // status.
  title: Text? = none,
  has_status_column: Bool = false,
  status: Text? = none,
  is_status_cut_off: Bool = false,
}

// Reads one list from the top, and remembers the last heading line that it passed.
pub data Reader {
  domain: Text,
  takes_headings: Bool,
  // Whether a line with tabs and no heading line may be a server's rule that isn't a redirect.
  takes_server_rules: Bool = false,
  // Whether a line may be just one address, so that a comma needn't be the end of it.
  doubts_commas: Bool = false,
  // Whether a line is a printed link and its target, which a comma may part from their note.
  is_printed: Bool = false,
  // If the list has titles or notes, this is the most addresses that can come before one.
  addresses_before_label: Size? = none,
  heading: Heading? = none,
  lines_read: Size = 0,
}

// Returns the next row of these lines. A line break in a quoted cell becomes a space.
pub fn Reader.next_row(edit self, lines: [Str]) -> Line? {
  while @lines_read < lines.size {
    first = @lines_read
    @lines_read += @lines_in_row(lines[first..])
    if @read(first + 1, lines[first..@lines_read].join(" ")) is some(row) { return row }
  }

  none
}

fn Reader.lines_in_row(self, lines: [Str]) -> Int {
  if not lines[0].has('"') { return 1 }
  has_semicolons = @heading?.has_semicolons() else false

  // This may be a heading line that changes the separator, and has line breaks of its own.
  if @takes_headings {
    count = quoting.lines_in_row(lines, not has_semicolons)
    if count > 1
        and Heading.read(lines[..count].join(" "), @domain) is some(next)
        and next.has_semicolons() != has_semicolons {
      return count
    }
  }

  quoting.lines_in_row(lines, has_semicolons)
}

// Returns none for a heading line, a blank line or a comment.
fn Reader.read(edit self, number: Size, text: Str) -> Line? {
  // This comes before comments, since a report's first column may be headed "#".
  if @takes_headings and Heading.read(text, @domain) is some(found) {
    @heading = found
    return none
  }

  if text.is_blank() or text.trim().starts_with("#") { return none }
  columns = @columns_of(text)
  var line = Line { number, has_columns: columns is not none }
  if @heading is some(above) and columns is some(cells) {
    line.title = above.title_in(cells)
    line.has_status_column = above.status_column is not none
    line.status = above.status_in(cells)
    line.is_status_cut_off = above.is_status_cut_off(text, cells)
  }

  has_tabs = text.trim().has('\t')
  var is_in_label = false, following: Str = text
  for column, part in columns else text.words().list().map(word => "{word}") {
    trimmed = unicode.trim(part)

    // This part may be a printed link or its target, with no tab to say where it ends.
    is_loose = @is_printed and not has_tabs and not is_in_label and line.addresses.size < 2
    if is_loose and not trimmed.is_empty() {
      following = following.cut_text(trimmed).1 else following
    }

    written = if is_loose { @without_comma(trimmed, following) } else { trimmed }
    if line.status is not none and @heading?.status_column == column { continue }
    is_title = line.has_columns and @heading?.title_column == column
    if not is_title and not is_in_label and address.parse(written, @domain) is some(path) {
      meets_comma = is_loose and (trimmed.has(',') or following.starts_with(","))
      if meets_comma or @is_unsure(text, line, written) { line.unsure.push(path) }
      line.addresses.push(Found { written, path })
    } else if not written.is_empty() {
      line.words.push(written)
    }

    is_in_label = is_in_label or @is_rest_a_label(line, written)
  }

  if @takes_server_rules and @heading is none and has_tabs { read_server_rule(edit line, text) }

  line.is_apache_redirect = is_apache_redirect(text, line)
  line
}

// A comma that ends an address and is followed by a space is no part of it.
fn Reader.without_comma(self, part: Str, following: Str) -> Text {
  start = part.strip_suffix(",") else return part
  if following.starts_with(" ") and address.parse(start, @domain) is not none {
    start
  } else {
    part
  }
}

fn read_server_rule(edit line: Line, text: Str) {
  cells = text.trim().split('\t').list().map(cell => unicode.trim(cell))
  if other_directives.has(cells[0].lower_ascii()) { line.other_directive = cells[0] }
  [_, target] = line.addresses else return
  column = cells.find_last_where(cell => cell == target.written) else return
  after = cells.get(column + 1) else return
  status = after.strip_suffix("!") else after
  if other_statuses.has(status) { line.status = status }
}

// A report's first column may say "Redirect" too, but Apache's line ends with its target.
fn is_apache_redirect(text: Str, line: Line) -> Bool {
  [_, target] = line.addresses else return false
  directive = text.trim().cut(' ').0.cut('\t').0.lower_ascii()
  apache_redirects.has(directive)
    and (not line.has_columns or text.trim().ends_with(target.written))
}

fn Reader.columns_of(self, text: Str) -> List<Text>? {
  above = @heading else return split_columns(text, @domain)
  if above.split_row(text, @domain) is some(cells) { return cells }
  if above.has_semicolons() { none } else { split_columns(text, @domain) }
}

// Only a tab between columns, or a heading line, settles whether a sign is part of an address.
fn Reader.is_unsure(self, text: Str, line: Line, written: Str) -> Bool {
  if @heading is not none or text.trim().has('\t') { return false }
  meets_comma = if line.has_columns { text.contains("{written},") } else { written.has(',') }
  written.has(';') or (@doubts_commas and meets_comma)
}

// In plain text, a title or a note such as "Spring / summer" runs to the end of the line. It begins
// when the line has all its addresses, or at a word after the first that isn't an arrow or "to".
fn Reader.is_rest_a_label(self, line: Line, last_part: Str) -> Bool {
  most = @addresses_before_label else return false
  last_address = line.addresses.last() else return false
  if line.has_columns { return false }
  line.addresses.size == most
    or (last_part != last_address.written
      and last_part != "to"
      and last_part.chars.any(char => unicode.is_word_char(char)))
}

// The title or note that goes with the line's addresses. Unless it's the title column, a column
// that's only a number is taken to be a crawler's status code or count.
pub fn Line.label(self) -> Text {
  if @title is some(title) { return title }
  if @has_columns {
    @words.first_where(word => word.to_int() is none) else ""
  } else {
    @words.join(" ")
  }
}

// A comma may be part of a title or of an address, so commas only divide a line if one of the
// columns that they give is an address and nothing else.
fn split_columns(text: Str, domain: Str) -> List<Text>? {
  if text.trim().has('\t') { return text.split('\t').list().map(cell => "{cell}") }
  rows = csv.rows(text, ',') catch csv.ParseError(_) { return none }
  cells = try rows.first()
  found = cells.filter(cell => address.parse(cell, domain) is not none)
  if cells.size < 2 or found.is_empty() or found.any(cell => cell.trim().has(' ')) { return none }
  cells
}
