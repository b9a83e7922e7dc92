// A report's heading line, which says where the rows below it have their status and their title.
import csv
import unicode
import ./address

// Of several in one line, the first in this order counts.
const status_names: List<Text> = ["status code", "http status", "code", "status"]
const title_names: List<Text> = ["title", "title 1", "page title"]
const all_names = status_names + title_names

pub type Heading {
  separator: csv.Separator,
  column_count: Size,
  pub readonly status_column: Size?,
  pub readonly title_column: Size?,
}

// Returns none if the text isn't a heading line.
pub fn Heading.read(text: Str, domain: Str) -> Heading? {
  // Every line comes here, so most are ruled out before the work of splitting them.
  lower = text.lower_ascii()
  if not all_names.any(name => lower.contains(name)) { return none }

  // Either sign may be in a cell of a line that the other divides. So an address by either makes
  // this a row, as in "404;/a;Error, code", and a heading takes the one that gives more columns.
  separators: List<csv.Separator> = if text.trim().has('\t') { ['\t'] } else { [',', ';'] }
  var found: Heading? = none
  for separator in separators {
    if not text.has(separator) { continue }
    cells = split_cells(text, separator)
    if cells.any(cell => is_address(cell, domain)) { return none }
    if cells.size > (found?.column_count else 0) and from_cells(cells, separator) is some(heading) {
      found = heading
    }
  }

  found
}

fn from_cells(cells: [Text], separator: csv.Separator) -> Heading? {
  names = cells.map(cell => unicode.trim(cell).lower_ascii())
  status_column = status_names.filter_map(name => names.find(name)).first()
  title_column = title_names.filter_map(name => names.find(name)).first()
  if status_column is none and title_column is none { return none }
  Heading { separator, column_count: cells.size, status_column, title_column }
}

pub fn Heading.has_semicolons(self) -> Bool { @separator == ';' }

// Returns none for plain text such as "/cafe Tea, cake". A row may have a space in its address too,
// so it's also known by its status, or by having the heading's shape and not the spacing of prose.
pub fn Heading.split_row(self, text: Str, domain: Str) -> List<Text>? {
  separators: List<csv.Separator> = match @separator {
    ';' => [';']
    ',' => [',', '\t']
    else => ['\t', ',']
  }

  for separator in separators {
    cells = split_cells(text, separator)
    hides_tabs =
      separator != ';' and cells.any(cell => cell.trim().has('\t') and is_address(cell, domain))
    if cells.size < 2 or hides_tabs { continue }

    has_same_shape = separator == @separator
      and cells.size == @column_count
      and not cells[1..].all(cell => cell.starts_with(" "))
    if has_same_shape
        or @status_in(cells) is not none
        or cells.any(cell => not cell.trim().has(' ') and is_address(cell, domain)) {
      return cells
    }
  }

  none
}

// A status is a whole number of any size, so it's kept as its digits. One of three digits may have
// a space and its name after it.
pub fn Heading.status_in(self, cells: [Text]) -> Text? {
  cell = unicode.trim(try cells.get(try @status_column))
  end = cell.bytes.find_where(c => not c.is_digit()) else cell.size
  (digits, rest) = (cell[..end], cell[end..])
  is_named = digits.size == 3 and unicode.trim(rest) != rest
  if digits.is_empty() or not (rest.is_empty() or is_named) { return none }
  if digits.to_int() is some(number) { "{number}" } else { digits }
}

pub fn Heading.title_in(self, cells: [Text]) -> Text? {
  unicode.trim(cells.get(try @title_column) else "")
}

// A quoted cell may run on to the next line, and take the row's status with it.
pub fn Heading.is_status_cut_off(self, text: Str, cells: [Text]) -> Bool {
  column = @status_column else return false
  opened = cells.find_where(cell => cell.trim().starts_with(`"`)) else return false
  opened < column and text.bytes.count(c => c == '"') % 2 == 1 and @status_in(cells) is none
}

fn is_address(cell: Str, domain: Str) -> Bool { address.parse(cell, domain) is not none }

// A stray quote in a title mustn't hide the row's status, so this never refuses a line. From a
// quote that isn't closed onward, every separator divides it.
fn split_cells(text: Str, separator: csv.Separator) -> List<Text> {
  if not text.has('"') { return split_plainly(text, separator) }
  if parse_cells(text, separator) is some(cells) { return cells }
  if text.bytes.find_last_bytes([separator, '"']) is some(at)
      and parse_cells(text[..at], separator) is some(cells) {
    return cells + split_plainly(text[at + 1..], separator)
  }

  split_plainly(text, separator)
}

fn split_plainly(text: Str, separator: csv.Separator) -> List<Text> {
  text.split(separator).list().map(cell => "{cell}")
}

fn parse_cells(text: Str, separator: csv.Separator) -> List<Text>? {
  leniency = csv.Leniency { quotes: :allow_stray, trim_around_quotes: true }
  rows = csv.rows(csv.repair(text, separator, leniency), separator) catch csv.ParseError(_) {
    return none
  }

  rows.first()
}
