// Picks the addresses, the title and the status out of each pasted line. Each of the four lists has
// a function here that says how its lines are read.
import unicode
import ./address
import ./splitting { SplitLine, Splitter }

// A paste takes the lists in this order, so that a live page wins over a redirect that would hide
// it.
pub table Kind | title: Str            | takes_headings: Bool {
  pages        | "Pages"               | true
  redirects    | "Redirects"           | true
  links        | "Links between pages" | false
  printed      | "Printed short links" | false
}

const apache_redirects: List<Text> = ["redirect", "redirectpermanent", "redirecttemp"]
const other_directives: List<Text> = ["alias", "proxypass"]

// Netlify's statuses for a rewrite and for a missing page.
const other_statuses: List<Text> = ["200", "404", "410"]

// `written` is an address as it was pasted, and `path` is its one spelling.
pub data Found { written: Text, path: Text }

pub data Line {
  number: Size,
  addresses: List<Found> = [],
  words: List<Text> = [],
  has_columns: Bool,
  // The addresses, as they were read, that a comma or a semicolon puts in doubt.
  unsure: List<Text> = [],
  is_apache_redirect: Bool = false,
  // Apache's word for a rule that isn't a redirect, as it was written.
  other_directive: Text? = none,
  // The rest are known only for a line that a heading governs, but a server's rule may have a
  // status.
  title: Text? = none,
  has_status_column: Bool = false,
  status: Text? = none,
  is_status_cut_off: Bool = false,
}

// Starts a line with what its heading says about it, if one governs it.
fn Line.new(split: SplitLine) -> Line {
  var line = Line { number: split.number, has_columns: split.has_columns }
  if split.has_columns and split.heading is some(above) {
    line.title = above.title_in(split.parts)
    line.has_status_column = above.status_column is not none
    line.status = above.status_in(split.parts)
    line.is_status_cut_off = above.is_status_cut_off(split.text, split.parts)
  }

  line
}

fn Line.add_word(edit self, word: Str) {
  if not word.is_empty() { @words.push(word) }
}

// The title or note that goes with the line's addresses. Unless it's the title column, a column
// that's only a number is taken to be a crawler's status code or count.
pub fn Line.label(self) -> Text {
  if @title is some(title) { return title }
  if @has_columns {
    @words.first_where(word => word.to_int() is none) else ""
  } else {
    @words.join(" ")
  }
}

// Reads one list from the top.
pub type Reader { kind: Kind, splitter: Splitter }

pub fn Reader.new(kind: Kind, domain: Str) -> Reader {
  Reader { kind, splitter: Splitter { domain, takes_headings: kind.takes_headings } }
}

pub fn Reader.next_row(edit self, lines: [Str]) -> Line? {
  split = try @splitter.next(lines)
  match @kind {
    :pages => @read_page(split)
    :redirects => @read_redirect(split)
    :links => @read_every_part(split)
    :printed => @read_printed(split)
  }
}

// In plain text, all that follows a page's address is its title, even "Questions / answers".
fn Reader.read_page(self, split: SplitLine) -> Line {
  if split.has_columns { return @read_every_part(split) }
  var line = Line(split)
  for column in 0..split.parts.size {
    word = split.part(column)
    if line.addresses.is_empty() {
      @add_part(edit line, split, column, word)
    } else {
      line.add_word(word)
    }
  }

  line
}

// With tabs and no heading line, this may be a server's rule that isn't a redirect.
fn Reader.read_redirect(self, split: SplitLine) -> Line {
  var line = @read_every_part(split)
  line.is_apache_redirect = is_apache_redirect(split.text, line)
  if split.has_tabs and split.heading is none {
    line.other_directive = other_directive_in(split)
    line.status = other_status_in(split, line.addresses)
  }

  line
}

// In plain text, a printed link's note runs to the end of the line, even "Spring / summer".
fn Reader.read_printed(self, split: SplitLine) -> Line {
  var line = Line(split), is_in_note = false
  for column in 0..split.parts.size {
    if is_in_note {
      line.add_word(split.part(column))
      continue
    }

    may_lose_comma = not split.has_tabs and lacks_target(line)
    written = if may_lose_comma { @without_comma(split, column) } else { split.part(column) }
    @add_part(edit line, split, column, written)
    is_in_note = not split.has_columns and is_rest_a_note(line, written)
  }

  line
}

// Any part may be an address, apart from a status and the title column.
fn Reader.read_every_part(self, split: SplitLine) -> Line {
  var line = Line(split)
  for column in 0..split.parts.size {
    if line.status is not none and split.heading?.status_column == column { continue }
    if split.has_columns and split.heading?.title_column == column {
      line.add_word(split.part(column))
    } else {
      @add_part(edit line, split, column, split.part(column))
    }
  }

  line
}

// Adds a part as an address if it's one, and otherwise as a word.
fn Reader.add_part(self, edit line: Line, split: SplitLine, column: Size, written: Str) {
  path = address.parse(written, @splitter.domain) else return line.add_word(written)
  if @is_in_doubt(line, split, column) { line.unsure.push(path) }
  line.addresses.push(Found { written, path })
}

// Whether the line's next address, which is in this column, may have been misread. Only a tab
// between columns, or a heading line, settles whether a sign is part of an address.
fn Reader.is_in_doubt(self, line: Line, split: SplitLine, column: Size) -> Bool {
  if split.has_tabs or split.heading is not none { return false }
  part = split.part(column)
  part.has(';') or match @kind {
    // These two lists may have just one address on a line, so a comma needn't be the end of it.
    :pages => if split.has_columns { split.text.contains("{part},") } else { part.has(',') }
    :printed => lacks_target(line) and (part.has(',') or split.text_after(column).starts_with(","))
    :redirects | :links => false
  }
}

// A report's first column may say "Redirect" too, but Apache's line ends with its target.
fn is_apache_redirect(text: Str, line: Line) -> Bool {
  [_, target] = line.addresses else return false
  directive = text.trim().cut(' ').0.cut('\t').0.lower_ascii()
  apache_redirects.has(directive)
    and (not line.has_columns or text.trim().ends_with(target.written))
}

// The rule may be indented with tabs.
fn other_directive_in(split: SplitLine) -> Text? {
  name = split.part(try split.parts.find_where(part => not part.trim().is_empty()))
  if other_directives.has(name.lower_ascii()) { name } else { none }
}

// A number only counts as a status straight after the target.
fn other_status_in(split: SplitLine, addresses: [Found]) -> Text? {
  [_, target] = addresses else return none
  column = try split.parts.find_last_where(part => unicode.trim(part) == target.written)
  after = unicode.trim(try split.parts.get(column + 1))
  status = after.strip_suffix("!") else after
  if other_statuses.has(status) { status } else { none }
}

// A printed line's first address is its link, and its second is that link's target.
fn lacks_target(line: Line) -> Bool { line.addresses.size < 2 }

// A comma that ends an address and is followed by a space is no part of it.
fn Reader.without_comma(self, split: SplitLine, column: Size) -> Str {
  part = split.part(column)
  start = part.strip_suffix(",") else return part
  if address.parse(start, @splitter.domain) is none { return part }
  if split.text_after(column).starts_with(" ") { start } else { part }
}

// The note begins after the target, or at a word after the link that isn't an arrow or "to".
fn is_rest_a_note(line: Line, last_part: Str) -> Bool {
  last_address = line.addresses.last() else return false
  not lacks_target(line)
    or (last_part != last_address.written
      and last_part != "to"
      and last_part.chars.any(char => unicode.is_word_char(char)))
}
