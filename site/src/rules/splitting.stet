// Splits a pasted list into its lines, and each line into its parts, whether it has tabs, commas,
// semicolons or spaces between them. line.stet says what those parts mean in each list.
import csv
import unicode
import ./address
import ./heading { Heading }
import ./quoting

pub data SplitLine {
  number: Size,
  text: Text,
  // Its columns as they were written, or else its words.
  parts: List<Text>,
  has_columns: Bool,
  has_tabs: Bool,
  // The last heading line above it, which only governs it if it has columns.
  heading: Heading?,
}

pub fn SplitLine.part(self, column: Size) -> Str { unicode.trim(@parts[column]) }

// The rest of the line's text, from the end of this part.
pub fn SplitLine.text_after(self, column: Size) -> Str {
  var rest: Str = @text
  for passed in 0..=column {
    part = @part(passed)
    if not part.is_empty() { rest = rest.cut_text(part).1 else rest }
  }

  rest
}

// Goes through one list from the top, and remembers the last heading line that it passed.
pub data Splitter {
  domain: Text,
  takes_headings: Bool,
  heading: Heading? = none,
  lines_read: Size = 0,
}

// Skips heading lines, blank lines and comments. A line break in a quoted cell becomes a space.
pub fn Splitter.next(edit self, lines: [Str]) -> SplitLine? {
  while @lines_read < lines.size {
    first = @lines_read
    @lines_read += @lines_in_row(lines[first..])
    text = lines[first..@lines_read].join(" ")

    // This comes before comments, since a report's first column may be headed "#".
    if @takes_headings and Heading.read(text, @domain) is some(found) {
      @heading = found
    } else if not text.is_blank() and not text.trim().starts_with("#") {
      return @split(first + 1, text)
    }
  }

  none
}

fn Splitter.lines_in_row(self, lines: [Str]) -> Int {
  if not lines[0].has('"') { return 1 }
  has_semicolons = @heading?.has_semicolons() else false

  // This may be a heading line that changes the separator, and has line breaks of its own.
  if @takes_headings {
    count = quoting.lines_in_row(lines, not has_semicolons)
    if count > 1
        and Heading.read(lines[..count].join(" "), @domain) is some(next)
        and next.has_semicolons() != has_semicolons {
      return count
    }
  }

  quoting.lines_in_row(lines, has_semicolons)
}

fn Splitter.split(self, number: Size, take text: Text) -> SplitLine {
  columns = @columns_of(text)
  (has_columns, has_tabs) = (columns is not none, text.trim().has('\t'))
  parts = columns else text.words().list().map(word => "{word}")
  SplitLine { number, text, parts, has_columns, has_tabs, heading: @heading }
}

fn Splitter.columns_of(self, text: Str) -> List<Text>? {
  above = @heading else return split_columns(text, @domain)
  if above.split_row(text, @domain) is some(cells) { return cells }
  if above.has_semicolons() { none } else { split_columns(text, @domain) }
}

// A comma may be part of a title or of an address, so commas only divide a line if one of the
// columns that they give is an address and nothing else.
fn split_columns(text: Str, domain: Str) -> List<Text>? {
  if text.trim().has('\t') { return text.split('\t').list().map(cell => "{cell}") }
  rows = csv.rows(text, ',') catch csv.ParseError(_) { return none }
  cells = try rows.first()
  found = cells.filter(cell => address.parse(cell, domain) is not none)
  if cells.size < 2 or found.is_empty() or found.any(cell => cell.trim().has(' ')) { return none }
  cells
}
