// Returns each row with the number of its first line, as a list with no heading line has them.
fn split_rows(text: Str) -> List<(Size, Text)> {
  lines = text.lines()
  var rows = List<(Size, Text)>(), first = 0
  while first < lines.size {
    end = first + lines_in_row(lines[first..], false)
    rows.push((first + 1, lines[first..end].join(" ")))
    first = end
  }

  rows
}

expect split_rows("a,\"b\r\nc\",\"d\ne\"\nf") == [(1, `a,"b c","d e"`), (4, "f")]

test "a stray quote leaves each line a row" {
  first = each(`/a,"Big`, "/a\t\"Big", `/a "Big`)
  second = each("/b", `/b,"Tea"`, `"/b",200`, `/b,5" nails`, "/b\tNails 5\"")
  expect split_rows("{first}\n{second}") == [(1, first), (2, second)]
}

test "no text is lost between the rows" (picks: List<u8>) {
  text = picks.map(pick => ["a", ",", "\t", "\n", `"`][pick % 5]).join("")
  expect split_rows(text).map(row => row.1).join(" ") == text.lines().join(" ")
}
