// The common part of PCRE, on bytes, for following a server's rules. It panics at any other syntax.

pub type Regex =
  | one_of(List<u8>)
  | none_of(List<u8>)
  | text_start
  | text_end
  | choice(List<List<Regex>>)
  | repeated(Regex)

const spaces = " \t\r\n"

pub fn Regex.new(pattern: Str) -> Regex {
  var rest = pattern.bytes.reversed()
  regex = read_choice(edit rest)
  if not rest.is_empty() { panic("a bracket wasn't opened") }
  regex
}

pub fn Regex.is_found_in(self, text: [u8]) -> Bool {
  not @ends(text, List.filled_by(text.size + 1, at => Int(at))).is_empty()
}

// Returns everywhere that a match can end, if it begins at one of `starts`.
fn Regex.ends(self, text: [u8], starts: [Int]) -> List<Int> {
  if starts.is_empty() { return [] }
  match self {
    :one_of(bytes) => starts.filter(at => at < text.size and bytes.has(text[at])).map(at => at + 1)
    :none_of(bytes) =>
      starts.filter(at => at < text.size and not bytes.has(text[at])).map(at => at + 1)
    :text_start => starts.filter(at => at == 0)
    :text_end => starts.filter(at => at == text.size or text[at..] == "\n".bytes)
    :choice(branches) => branches.flat_map(branch => {
      var reached: List<Int> = starts
      for piece in branch { reached = piece.ends(text, reached) }
      reached
    })
    :repeated(piece) => starts + @ends(text, piece.ends(text, starts))
  }
}

// In these, `rest` is what's left of the pattern, last byte first.
fn read_choice(edit rest: List<u8>) -> Regex {
  var branches = List<List<Regex>>(), branch = List<Regex>()
  while rest.last() is some(next) and next != ')' {
    if skip(edit rest, '|') {
      branches.push(replace(edit branch, []))
      continue
    }

    piece = read_piece(edit rest)
    if skip(edit rest, '?') {
      branch.push(:choice([[piece], []]))
    } else if skip(edit rest, '*') {
      branch.push(:repeated(piece))
    } else {
      branch.push(piece)
      if skip(edit rest, '+') { branch.push(:repeated(piece)) }
    }
  }

  :choice(branches + [branch])
}

fn read_piece(edit rest: List<u8>) -> Regex {
  match next_byte(edit rest) {
    '^' => :text_start
    '$' => :text_end
    '.' => :none_of(['\n'])
    '(' => {
      group = read_choice(edit rest)
      if not skip(edit rest, ')') { panic("a bracket isn't closed") }
      group
    }
    '[' => {
      is_negated = skip(edit rest, '^')
      var bytes = List<u8>()
      while not skip(edit rest, ']') {
        match next_byte(edit rest) {
          '-' => panic("ranges aren't modeled")
          '\\' => bytes.extend(read_escape(edit rest))
          byte => bytes.push(byte)
        }
      }

      if is_negated { :none_of(bytes) } else { :one_of(bytes) }
    }
    '\\' => if skip(edit rest, 'S') {
      :none_of(spaces.bytes)
    } else {
      :one_of(read_escape(edit rest))
    }
    '?' | '*' | '+' | '{' => panic("this repeat isn't modeled")
    byte => :one_of([byte])
  }
}

fn read_escape(edit rest: List<u8>) -> List<u8> {
  match next_byte(edit rest) {
    's' => spaces.bytes
    'x' => ['%', next_byte(edit rest), next_byte(edit rest)].percent_decode() else panic("not hex")
    'a'..='z' | 'A'..='Z' | '0'..='9' => panic("this escape isn't modeled")
    byte => [byte]
  }
}

fn next_byte(edit rest: List<u8>) -> u8 { rest.pop() else panic("the pattern ends too soon") }

fn skip(edit rest: List<u8>, byte: u8) -> Bool { rest.last() == byte and rest.pop() is not none }

fn finds(pattern: Text, text: Text) -> Bool { Regex(pattern).is_found_in(text) }

test finds {
  `b`, "abc"                           => true
  `^b`, "abc"                          => false
  `b$`, "abc"                          => false
  `b$`, "ab\n"                         => true
  `^a.c$`, "abc"                       => true
  `^a\.c$`, "abc"                      => false
  `^a+b$`, "aab"                       => true
  `^a+b$`, "a+b"                       => false
  `^/?caf\xC3\xA9/?$`, "café/"         => true
  `^/a(\?|$)`, "/a?b"                  => true
  `^/a(\?|$)`, "/ab"                   => false
  `^\S+\s[^?]*c[?\s]`, "GET /abc HTTP" => true
  `^\S+\s[^?]*c[?\s]`, "GET /a?c HTTP" => false
}
