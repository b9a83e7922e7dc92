// Finds where each pasted row ends. That's at the end of its line, unless a spreadsheet has quoted
// a cell that has line breaks. csv.rows won't do, since a paste may mix tabs, commas and prose.

type Place = cell_start | unquoted | quoted | after_quote

// Returns each row with the number of its first line. A line break in a cell becomes a space.
pub fn split_rows(text: Str) -> List<(Size, Text)> {
  lines = text.lines()
  var rows = List<(Size, Text)>(), first = 0
  while first < lines.size {
    end = first + lines_in_row(lines[first..])
    rows.push((first + 1, lines[first..end].join(" ")))
    first = end
  }

  rows
}

// A cell runs on only if its quote is closed at its very end, with no tab on the way. So a stray
// quote in a title doesn't swallow the rows below it.
fn lines_in_row(lines: [Str]) -> Int {
  var place = Place.cell_start, line_count = 1
  for index, line in lines {
    for byte in line.bytes {
      next = step(place, byte)
      if index >= line_count and next is :cell_start | :unquoted {
        if place is :quoted or next is :unquoted { return line_count }
        line_count = index + 1
      }

      place = next
    }

    if place is not :quoted { return index + 1 }
  }

  line_count
}

table step(place: Place, byte: u8) -> Place {
  _                           | '\t' => :cell_start
  :quoted                     | '"'  => :after_quote
  :quoted                     | _    => :quoted
  _                           | ','  => :cell_start
  :cell_start or :after_quote | '"'  => :quoted
  _                           | _    => :unquoted
}

expect split_rows("a,\"b\r\nc\",\"d\ne\"\nf") == [(1, `a,"b c","d e"`), (4, "f")]

test "a stray quote leaves each line a row" {
  first = each(`/a,"Big`, "/a\t\"Big", `/a "Big`)
  second = each("/b", `/b,"Tea"`, `"/b",200`, `/b,5" nails`, "/b\tNails 5\"")
  expect split_rows("{first}\n{second}") == [(1, first), (2, second)]
}

test "no text is lost between the rows" (picks: List<u8>) {
  text = picks.map(pick => ["a", ",", "\t", "\n", `"`][pick % 5]).join("")
  expect split_rows(text).map(row => row.1).join(" ") == text.lines().join(" ")
}
