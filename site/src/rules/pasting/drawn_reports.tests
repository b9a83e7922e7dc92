// Draws reports with their columns in any order, in each way of writing them, and works out from
// the rows themselves what pasting them should give.
import ../paste { Lists, Reading }
import ../site { Site }

type Meaning = ok | unsaid | doubtful | permanent | temporary | missing

table Status | cell: Str              | meaning: Meaning {
  ok         | "200"                  | :ok
  blank      | ""                     | :unsaid
  word       | "Published"            | :unsaid
  fraction   | "404.5"                | :unsaid
  no_answer  | "0"                    | :doubtful
  unchanged  | "304"                  | :doubtful
  locked     | "403"                  | :doubtful
  down       | "503"                  | :doubtful
  huge       | "99999999999999999999" | :doubtful
  moved      | "301"                  | :permanent
  permanent  | "308"                  | :permanent
  found      | "302"                  | :temporary
  see_other  | "303"                  | :temporary
  temporary  | "307"                  | :temporary
  not_found  | "404"                  | :missing
  padded     | " 404 "                | :missing
  gone       | "410"                  | :missing
  named_ok   | "200 OK"               | :ok
  forbidden  | "403 Forbidden"        | :doubtful
  named_move | "301 Moved; for good"  | :permanent
  named_temp | "302 Found"            | :temporary
  named_lost | "404 Not Found"        | :missing
  hard_space | "410\u{a0}Gone"        | :missing
  longer     | "4040 views"           | :unsaid
  shorter    | "40 views"             | :unsaid
  joined     | "404s"                 | :unsaid
}

// Most of these could be mistaken for a status, an address, a heading or the end of a column or
// row.
const titles: List<Text> = [
  "Tea", "", "404", "Status", "Tea, cake", `5" nails`, `"Big" sale`, "example.org",
  "Node.js/Express guide", "Read / write", "Not\nfound", "See\n/shop\n\nURL,Status\n# \"5\"\n",
  "Buns; rolls", "Error, code", "Tea; status", `Tea,"big`, `Tea;"big`, `5"`, "a;\nURL;Status",
]

const path_endings: List<Text> = ["", " report.pdf", ",2", ";2"]
const status_headings: List<Text> = ["Status Code", "HTTP STATUS", "code", "Status", "Visits"]
const title_headings: List<Text> = ["TITLE", "Title 1", "page title", "Content Type"]

data Row { status: Status, count: Status, title_pick: u8, path_pick: u8 }

table Separator | sign: Str {
  tab           | "\t"
  comma         | ","
  semicolon     | ";"
}

data Layout {
  separator: Separator,
  quotes_all: Bool,
  status_pick: u8,
  title_pick: u8,
  column_order: [u8; 5],
}

fn Row.title(self) -> Text { titles[@title_pick % titles.size] }

fn Row.path(self, index: Int) -> Text { "/p{index}{path_endings[@path_pick % path_endings.size]}" }

fn Row.cells(self, index: Int) -> List<Text> {
  [@path(index), @status.cell, @count.cell, @title(), "text/html"]
}

// The status that a remark should give.
fn Status.number(self) -> Text { @cell.trim().replace("\u{a0}", " ").cut(' ').0 }

// Each heading that counts comes with the next in rank, which doesn't.
fn Layout.heading(self) -> Text {
  (status, title) = (@status_pick % 4, @title_pick % 3)
  @write(["URL"] + status_headings[status..status + 2] + title_headings[title..title + 2])
}

fn Layout.write(self, cells: [Text]) -> Text {
  order = List.filled_by(5, i => i).sorted_by(i => @column_order[i])
  order.map(i => @quoted(cells[i])).join(@separator.sign)
}

fn Layout.quoted(self, cell: Str) -> Text {
  needs_quotes = @quotes_all or cell.has('\n') or cell.contains(@separator.sign)
  if needs_quotes { `"` + cell.replace(`"`, `""`) + `"` } else { cell }
}

fn unescaped(path: Str) -> Text {
  path.replace("%20", " ").replace("%2C", ",").replace("%3B", ";")
}

// Says "none", or else whether the row was "kept" or left "out", and then the remark.
fn remark_on(reading: Reading, rows: [Row], index: Int) -> (Text, Text) {
  number = 2 + rows[..index].sum(row => row.title().split('\n').list().size)
  remark = reading.remarks.first_where(it => it.line_number == number) else return ("none", "")
  (if remark.fate is :left_out { "out" } else { "kept" }, remark.message)
}

test "a report's pages are just its rows that haven't moved or gone missing" (
  layout: Layout,
  rows: List<Row>,
) {
  var lines: List<Text> = [layout.heading()], live_pages = List<(Text, Text)>()
  for i, row in rows {
    lines.push(layout.write(row.cells(i)))
    if row.status.meaning is :ok | :unsaid | :doubtful {
      live_pages.push((row.path(i), row.title().replace("\n", " ").trim()))
    }
  }

  reading = paste.read(Site("example.org"), Lists { pages: lines.join("\n") })
  expect reading.site.pages.map((path, page) => (unescaped(path), page.title)) == live_pages
  expect reading.remarks.all(it => it.line_number > 1)
  for i, row in rows {
    (verdict, message) = remark_on(reading, rows, i)
    expect verdict == match row.status.meaning {
      :ok | :unsaid => "none"
      :doubtful => "kept"
      :permanent | :temporary | :missing => "out"
    }

    expect verdict == "none" or message.contains(row.status.number())
  }
}

test "a report's forwards are just its rows with a redirect's status, or with none" (
  layout: Layout,
  rows: List<Row>,
) {
  var lines: List<Text> = ["{layout.heading()}{layout.separator.sign}To"]
  var forwards = List<(Text, Text)>()
  for i, row in rows {
    lines.push("{layout.write(row.cells(i))}{layout.separator.sign}{layout.quoted("/new{i}")}")
    if row.status.meaning is :permanent | :temporary | :unsaid {
      forwards.push((row.path(i), "/new{i}"))
    }
  }

  reading = paste.read(Site("example.org"), Lists { redirects: lines.join("\n") })
  expect reading.site.forwards.targets.map((from, to) => (unescaped(from), to)) == forwards
  expect reading.remarks.all(it => it.line_number > 1)
  for i, row in rows {
    (verdict, message) = remark_on(reading, rows, i)
    expect match row.status.meaning {
      :permanent | :unsaid => verdict == "none"
      :temporary => verdict == "kept" and message.contains("temporary")
      :ok | :doubtful | :missing => verdict == "out" and message.contains(row.status.number())
    }
  }
}
