// The common part of PCRE, on bytes, for following a server's rules. It panics at any other syntax.

pub type Regex =
  | one_of(List<u8>)
  | none_of(List<u8>)
  | text_start
  | text_end
  | choice(List<List<Regex>>)
  | repeated(Regex)
  | captured(Regex)

// How far a match has got. Groups are listed as they close, so one inside another isn't modeled.
data Progress { at: Int, groups: List<List<u8>> = [] }

const spaces = " \t\r\n"

pub fn Regex.new(pattern: Str) -> Regex {
  var rest = pattern.bytes.reversed()
  regex = read_choice(edit rest)
  if not rest.is_empty() { panic("a bracket wasn't opened") }
  regex
}

pub fn Regex.is_found_in(self, text: [u8]) -> Bool { @groups_in(text) is not none }

// Returns what the first match captures.
pub fn Regex.groups_in(self, text: [u8]) -> List<List<u8>>? {
  for at in 0..=text.size {
    if @ends(text, Progress { at }).first() is some(found) { return found.groups }
  }

  none
}

// Returns everywhere that a match can end, in the order that PCRE tries them.
fn Regex.ends(self, text: [u8], start: Progress) -> List<Progress> {
  at = start.at
  match self {
    :one_of(bytes) | :none_of(bytes) => if at < text.size
        and bytes.has(text[at]) == (self is :one_of(_)) {
      [Progress { ..start, at: at + 1 }]
    } else {
      []
    }
    :text_start => if at == 0 { [start] } else { [] }
    :text_end => if at == text.size or text[at..] == "\n".bytes { [start] } else { [] }
    :choice(branches) => branches.flat_map(branch => {
      var reached: List<Progress> = [start]
      for piece in branch {
        if reached.is_empty() { break }
        reached = reached.flat_map(it => piece.ends(text, it))
      }

      reached
    })
    :repeated(piece) => piece.ends(text, start).flat_map(it => @ends(text, it)) + [start]
    :captured(group) => group.ends(text, start)
      .map(end => Progress { ..end, groups: end.groups + [copy text[at..end.at]] })
  }
}

// In these, `rest` is what's left of the pattern, last byte first.
fn read_choice(edit rest: List<u8>) -> Regex {
  var branches = List<List<Regex>>(), branch = List<Regex>()
  while rest.last() is some(next) and next != ')' {
    if skip(edit rest, '|') {
      branches.push(replace(edit branch, []))
      continue
    }

    piece = read_piece(edit rest)
    if skip(edit rest, '?') {
      branch.push(:choice([[piece], []]))
    } else if skip(edit rest, '*') {
      branch.push(:repeated(piece))
    } else {
      branch.push(piece)
      if skip(edit rest, '+') { branch.push(:repeated(piece)) }
    }
  }

  :choice(branches + [branch])
}

fn read_piece(edit rest: List<u8>) -> Regex {
  match next_byte(edit rest) {
    '^' => :text_start
    '$' => :text_end
    '.' => :none_of(['\n'])
    '(' => {
      is_plain = skip(edit rest, '?') and next_byte(edit rest) == ':'
      group = read_choice(edit rest)
      if not skip(edit rest, ')') { panic("a bracket isn't closed") }
      if is_plain { group } else { :captured(group) }
    }
    '[' => {
      is_negated = skip(edit rest, '^')
      var bytes = List<u8>()
      while not skip(edit rest, ']') {
        match next_byte(edit rest) {
          '-' => panic("ranges aren't modeled")
          '\\' => bytes.extend(read_escape(edit rest))
          byte => bytes.push(byte)
        }
      }

      if is_negated { :none_of(bytes) } else { :one_of(bytes) }
    }
    '\\' => if skip(edit rest, 'S') {
      :none_of(spaces.bytes)
    } else {
      :one_of(read_escape(edit rest))
    }
    '?' | '*' | '+' | '{' => panic("this repeat isn't modeled")
    byte => :one_of([byte])
  }
}

fn read_escape(edit rest: List<u8>) -> List<u8> {
  match next_byte(edit rest) {
    's' => spaces.bytes
    'x' => ['%', next_byte(edit rest), next_byte(edit rest)].percent_decode() else panic("not hex")
    'a'..='z' | 'A'..='Z' | '0'..='9' => panic("this escape isn't modeled")
    byte => [byte]
  }
}

fn next_byte(edit rest: List<u8>) -> u8 { rest.pop() else panic("the pattern ends too soon") }

fn skip(edit rest: List<u8>, byte: u8) -> Bool { rest.last() == byte and rest.pop() is not none }

fn finds(pattern: Text, text: Text) -> Bool { Regex(pattern).is_found_in(text) }

test finds {
  `b`, "abc"                           => true
  `^b`, "abc"                          => false
  `b$`, "abc"                          => false
  `b$`, "ab\n"                         => true
  `^a.c$`, "abc"                       => true
  `^a\.c$`, "abc"                      => false
  `^a+b$`, "aab"                       => true
  `^a+b$`, "a+b"                       => false
  `^/?caf\xC3\xA9/?$`, "café/"         => true
  `^/a(\?|$)`, "/a?b"                  => true
  `^/a(\?|$)`, "/ab"                   => false
  `^\S+\s[^?]*c[?\s]`, "GET /abc HTTP" => true
  `^\S+\s[^?]*c[?\s]`, "GET /a?c HTTP" => false
}

expect Regex(`(?:a|b)/+([^?]*[^/?])`).groups_in("b//c/d/?e") == [copy "c/d".bytes]
