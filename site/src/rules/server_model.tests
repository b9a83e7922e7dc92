// A small model of Apache's mod_rewrite and of nginx, which answers requests from the text of a
// copied list. It shares no code with formats.stet, and panics at a line that it doesn't know.
import ./regex { Regex }

pub type Answer = page(Text) | redirect(Text) | gone | missing

// How a server finds the file for /about: as that, /about/index.html, /about.html or /index.php.
// It then runs its rules again on the file's path, as Apache does and nginx may.
pub type Hosting = direct | index_file | hidden_extension | one_script

// In a target, this stands for the first group that `asked` captured. No address has it.
const group_mark = "\t"

// In a target, this stands for the visitor's `?…`, if there's one.
const query_mark = "\n"

// `asked` tests the request as it was sent, and `path` tests its path once that's been decoded.
data Rule { asked: Regex?, path: Regex?, answer: Answer }

pub type Server { is_apache: Bool, rules: List<Rule>, pages: List<Text>, hosting: Hosting }

// The list is in .htaccess, and AllowEncodedSlashes is on.
pub fn Server.apache(list: Str, pages: [Text], hosting: Hosting) -> Server {
  var rules = List<Rule>(), asked: Regex? = none, is_on = false
  for line in list.lines() {
    match words_of(line) {
      ["RewriteEngine", "On"] => is_on = true
      ["RewriteCond", `%{THE_REQUEST}`, pattern] if asked is none => asked = Regex(pattern)
      ["RewriteRule", pattern, target, flags] if is_on => {
        answer: Answer = match flags {
          "[G]" => :gone
          "[R=301,NE,L]" => :redirect(
            apache_target(target) + if target.has('?') or target.has('#') { "" } else { query_mark }
          )
          else => panic("these flags aren't modeled")
        }

        rules.push(Rule { asked: asked.take(), path: Regex(pattern), answer })
      }
      else => panic("this line isn't modeled")
    }
  }

  Server { is_apache: true, rules, pages, hosting }
}

// A server block's `if` lines run before any location is chosen.
pub fn Server.nginx(list: Str, pages: [Text], hosting: Hosting) -> Server {
  var ifs = List<Rule>(), locations = List<Rule>()
  for line in list.lines() {
    (head, body) = line.cut_text(` { return `)
    answer: Answer = match words_of(body?.strip_suffix("; }") else "") {
      ["410"] => :gone
      ["301", target] => :redirect(nginx_target(nginx_word(target)))
      else => panic("this answer isn't modeled")
    }

    match words_of(head) {
      ["location", "~", pattern] =>
        locations.push(Rule { asked: none, path: Regex(nginx_word(pattern)), answer })
      ["if", "($request_uri", "~", rest] if rest.ends_with(")") =>
        ifs.push(Rule { asked: Regex(nginx_word(rest[..rest.size - 1])), path: none, answer })
      else => panic("this line isn't modeled")
    }
  }

  Server { is_apache: false, rules: ifs + locations, pages, hosting }
}

// Lists each place that a browser is sent to, and then how it ends: "200 /page", "404", "410",
// "away" or "loop". A place has a query only if the server has put one there.
pub fn Server.visit(self, start: Str, first_query: Str = "") -> List<Text> {
  var stops = List<Text>(), here = "{start}{first_query}"
  loop {
    path = "{here.cut('?').0}"
    query = "{here[path.size..]}"
    match @answer(path, query) {
      :page(page) => return stops + ["200 {page}"]
      :gone => return stops + ["410"]
      :missing => return stops + ["404"]
      :redirect(next) => here = next.replace(query_mark, query)
    }

    if stops.has(here) { return stops + ["loop"] }
    stops.push(here)
    if not here.starts_with("/") or here.starts_with("//") { return stops + ["away"] }
  }
}

// Two spellings name the same page if these are equal. An escaped slash doesn't divide a path.
pub fn parts_of(path: Str) -> List<List<u8>> {
  path.split('/').list().filter(part => not part.is_empty()).map(part => decoded(part))
}

fn Server.answer(self, path: Str, query: Str) -> Answer {
  asked = if @is_apache { "GET {path}{query} HTTP/1.1" } else { "{path}{query}" }
  if @first_match(asked, path) is some(answer) { return answer }
  page = @pages.first_where(it => parts_of(it) == parts_of(path)) else return :missing
  @first_match(asked, @file_of(page)) else :page(page)
}

fn Server.first_match(self, asked: Str, path: Str) -> Answer? {
  var seen = decoded(path)
  while seen.contains("//") { seen = seen.replace("//", "/") }
  if @is_apache { seen.remove(0) }
  rule = try @rules.first_where(
    rule => (rule.path?.is_found_in(seen) else true) and (rule.asked?.is_found_in(asked) else true)
  )
  if rule.answer is :redirect(to) and to.contains(group_mark) {
    group = rule.asked?.groups_in(asked)?.first() else panic("nothing was captured")
    return :redirect(to.replace(group_mark, group.utf8_lossy()))
  }

  rule.answer
}

fn Server.file_of(self, page: Str) -> Text {
  match @hosting {
    :one_script => "/index.php"
    _ if page.ends_with(".html") or page.ends_with(".php") => page
    :direct => page
    :hidden_extension if page != "/" => "{page}.html"
    else => "{page}/index.html"
  }
}

// Unless a backslash comes first, $ and % begin a variable or a part of the match.
fn apache_target(written: Str) -> Text {
  if written.strip_suffix("/%1") is some(start) { return "{apache_target(start)}/{group_mark}" }
  if written.replace(`\%`, "").bytes.any(c => c is '%' | '$' | '\\') {
    panic("Apache would expand this target")
  }

  written.replace(`\%`, "%")
}

// Unlike Apache, nginx's `return` adds no query by itself.
fn nginx_target(written: Str) -> Text {
  target = written.replace("$1", group_mark).replace("$is_args$args", query_mark)
  if target.has('$') { panic("this variable isn't modeled") }
  target
}

fn nginx_word(written: Str) -> Text {
  quoted = written.strip_prefix(`"`)?.strip_suffix(`"`)
  word = quoted else written
  if word.has('"') or word.contains(`\\`) or (quoted is none and (word.has(';') or word.has('{'))) {
    panic("nginx wouldn't read this as one word")
  }

  word
}

fn decoded(text: Str) -> List<u8> { text.bytes.percent_decode() else panic("a bad request") }

fn words_of(line: Str) -> List<Text> { line.words().list().map(word => "{word}") }
