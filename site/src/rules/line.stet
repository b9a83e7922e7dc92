// Picks the addresses out of a pasted line, whether it has tabs, commas or spaces between its
// parts.
import csv
import unicode
import ./address

// `written` is an address as it was pasted, and `path` is its one spelling.
pub data Found { written: Text, path: Text }
pub data Line { addresses: List<Found>, words: List<Text>, has_columns: Bool }

pub fn read(text: Str, domain: Str) -> Line {
  columns = split_columns(text, domain)
  var line = Line { addresses: [], words: [], has_columns: columns is not none }
  for part in columns else text.words().list().map(word => "{word}") {
    written = unicode.trim(part)
    if address.parse(written, domain) is some(path) {
      line.addresses.push(Found { written, path })
    } else if not written.is_empty() {
      line.words.push(written)
    }
  }

  line
}

// The title or note that goes with the line's addresses. A column that's only a number is taken to
// be a crawler's status code or count.
pub fn Line.label(self) -> Text {
  if @has_columns {
    @words.first_where(word => word.to_int() is none) else ""
  } else {
    @words.join(" ")
  }
}

// A comma may be part of a title or of an address, so commas only divide a line if one of the
// columns that they give is an address and nothing else.
fn split_columns(text: Str, domain: Str) -> List<Text>? {
  if text.trim().has('\t') { return text.split('\t').list().map(cell => "{cell}") }
  rows = csv.rows(text, ',') catch csv.ParseError(_) { return none }
  cells = try rows.first()
  found = cells.filter(cell => address.parse(cell, domain) is not none)
  if cells.size < 2 or found.is_empty() or found.any(cell => cell.trim().has(' ')) { return none }
  cells
}
