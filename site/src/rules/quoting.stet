// Finds where each pasted row ends. That's at the end of its line, unless a spreadsheet has quoted
// a cell that has line breaks. csv.rows won't do, since a paste may mix tabs, commas and prose.

type Place = cell_start | unquoted | quoted | after_quote

// A cell runs on only if its quote is closed at its very end, with no tab on the way. So a stray
// quote in a title doesn't swallow the rows below it. Where semicolons divide cells, nothing else
// does.
pub fn lines_in_row(lines: [Str], has_semicolons: Bool) -> Int {
  var place = Place.cell_start, line_count = 1
  for index, line in lines {
    for byte in line.bytes {
      next = step(place, byte, has_semicolons)
      if index >= line_count and next is :cell_start | :unquoted {
        if place is :quoted or next is :unquoted { return line_count }
        line_count = index + 1
      }

      place = next
    }

    if place is not :quoted { return index + 1 }
  }

  line_count
}

table step(place: Place, byte: u8, has_semicolons: Bool) -> Place {
  _                           | '\t' | false => :cell_start
  :quoted                     | '"'  | _     => :after_quote
  :quoted                     | _    | _     => :quoted
  _                           | ','  | false => :cell_start
  _                           | ';'  | true  => :cell_start
  :cell_start or :after_quote | '"'  | _     => :quoted
  _                           | _    | _     => :unquoted
}
