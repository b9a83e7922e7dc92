// Adds pasted lists to a site. A line that breaks a rule is left out, with a remark that says why.
import ./address
import ./line { Line }
import ./site { Refusal, Site, is_outside }

// The lists are read in this order, so that a live page wins over a redirect that would hide it.
pub table Kind | title: Str {
  pages        | "Pages"
  redirects    | "Redirects"
  links        | "Links between pages"
  printed      | "Printed short links"
}

pub data Lists { pages: Text = "", redirects: Text = "", links: Text = "", printed: Text = "" }
pub data Remark { kind: Kind, line_number: Size, message: Text, is_left_out: Bool }
pub data Reading { site: Site, remarks: List<Remark> }

type Unreadable { why: Text }
type Meaning = ok | permanent | temporary | missing | doubtful

table meaning_of(status: Str) -> Meaning {
  "200"                   => :ok
  "301" or "308"          => :permanent
  "302" or "303" or "307" => :temporary
  "404" or "410"          => :missing
  else                    => :doubtful
}

const pattern_remark = "A pattern can't be registered. Give each address a line."

const redirect_words: List<Text> = [
  "redirect", "permanent", "to", "->", "=>", "→", "301", "301!", "308",
]

const temporary_words: List<Text> = ["temp", "302", "302!", "307"]

pub fn Kind.count_in(self, site: Site) -> Int {
  match self {
    :pages => site.pages.size
    :redirects => site.forwards.targets.size
    :links => site.pages.map((_, page) => page.links.size).sum()
    :printed => site.printed.size
  }
}

pub fn Lists.text(self, kind: Kind) -> Str {
  match kind {
    :pages => @pages
    :redirects => @redirects
    :links => @links
    :printed => @printed
  }
}

// The site's domain, if its pages were pasted as whole URLs.
pub fn Lists.guess_domain(self) -> Text? {
  var reader = line.Reader { domain: "", takes_headings: true }
  for text in @pages.lines() {
    if reader.read(text)?.addresses.first() is some(found) {
      return address.parse_domain(found.path)
    }
  }

  none
}

// Every page is still there with its title, every forward with its target, and every printed link.
spec fn takes_nothing_away(was: Site, now: Site) -> Bool {
  (every path, page in was.pages { now.pages.get(path)?.title == page.title })
    and (every from, to in was.forwards.targets { now.forwards.targets.get(from) == to })
    and (every link, _ in was.printed { now.printed.has(link) })
}

// Every address that worked, whether or not it's in print, still works and ends where it did.
spec fn keeps_ends(was: Site, now: Site) -> Bool {
  every start: Text {
    if was.works(start) { now.works(start) and now.end_of(start) == was.end_of(start) }
  }
}

pub fn read(take site: Site, lists: Lists) -> Reading {
  claim takes_nothing_away(old site, result.site)
  claim keeps_ends(old site, result.site)

  var remarks = List<Remark>()
  for kind in Kind.all {
    var reader = line.Reader { domain: site.domain, takes_headings: kind is :pages | :redirects }
    for index, text in lists.text(kind).lines() {
      pasted = reader.read(text) else continue
      line_number = index + 1
      caveat = add_line(edit site, kind, pasted) catch e {
        message = match e {
          Refusal(refusal) => refusal.message()
          Unreadable(unreadable) => unreadable.why
        }

        remarks.push(Remark { kind, line_number, message, is_left_out: true })
        continue
      }

      if caveat is some(message) {
        remarks.push(Remark { kind, line_number, message, is_left_out: false })
      }
    }
  }

  Reading { site, remarks }
}

// Returns a caveat if the line was kept, but with a doubt or not quite as it was written.
fn add_line(edit site: Site, kind: Kind, pasted: Line) -> Text? {
  claim takes_nothing_away(old site, site) and keeps_ends(old site, site)

  // A row that has moved or is missing never becomes a live page, and in Pages it changes nothing.
  spec is_gone = pasted.status is some("301" | "302" | "303" | "307" | "308" | "404" | "410")
  claim if is_gone {
    every path, _ in site.pages { (old site.pages).has(path) }
  }

  claim if is_gone and kind is :pages { fails and identical(site, old site) }

  // A row whose status isn't a redirect's never becomes a forward.
  claim if kind is :redirects
      and pasted.status is not none | some("301" | "302" | "303" | "307" | "308") {
    fails and identical(site, old site)
  }

  if pasted.addresses.is_empty() {
    fail Unreadable { why: "There's no address here. One starts with / or https://." }
  }

  if pasted.is_status_cut_off {
    fail Unreadable { why: "A quote isn't closed on this line, so its status can't be read." }
  }

  match kind {
    :pages => return add_page(edit site, pasted)
    :redirects => return add_redirect(edit site, pasted)
    :links => add_link(edit site, pasted)
    :printed => return add_printed(edit site, pasted)
  }

  none
}

fn add_page(edit site: Site, pasted: Line) -> Text? {
  var caveat: Text? = none
  if pasted.status is some(status) {
    match meaning_of(status) {
      :permanent | :temporary => fail Unreadable {
        why: "Status {status} says that this page has moved.",
      }
      :missing => fail Unreadable { why: "Status {status} says that this page is missing." }
      :ok => {}
      :doubtful => caveat = "This page is kept, but with status {status} it may be locked or down."
    }
  }

  path = exact_path(pasted.addresses[0])
  if not site.pages.has(path) { site.add_page(path, pasted.label()) }
  caveat
}

fn add_redirect(edit site: Site, pasted: Line) -> Text? {
  if pasted.status is some(status) and meaning_of(status) is not :permanent | :temporary {
    fail Unreadable { why: "Status {status} says that this isn't a redirect." }
  }

  words = pasted.words.map(word => word.lower_ascii())
  is_plain =
    pasted.has_columns or words.all(word => redirect_words.has(word) or temporary_words.has(word))
  if pasted.addresses.size != 2 or not is_plain {
    fail Unreadable { why: "A redirect is an old address and then a new one." }
  }

  caveat = add_forward(edit site, exact_path(pasted.addresses[0]), pasted.addresses[1])

  // Where there's a status column, a number in any other is only a count.
  clues = words.filter(word => not pasted.has_status_column or word.to_int() is none)
  is_temporary = pasted.status.map(meaning_of) is some(:temporary)
    or clues.any(word => temporary_words.has(word))
  if not is_temporary { return caveat }
  "This temporary redirect is kept as a permanent one. {caveat else ""}".trim()
}

fn add_forward(edit site: Site, from: Text, to: line.Found) -> Text? {
  refuse_pattern(to)
  if site.forwards.targets.get(from) != to.path { site.add_forward(from, to.path) }
  if is_outside(to.path) or not address.has_ending(to.written) { return none }
  "This forwards to {to.path}, without the part after ? or #."
}

fn add_link(edit site: Site, pasted: Line) {
  [from, to, ..] = pasted.addresses
    else fail Unreadable { why: "A link is a page and then the address that it links to." }
  page = site.forwards.destination(from.path)
  known = site.pages.get(page) else fail Refusal.not_a_page(from.path)
  if not is_outside(to.path) { site.set_links(page, known.links + [to.path]) }
}

// A link that's in print is registered even if its forward is refused, since it still needs care.
fn add_printed(edit site: Site, pasted: Line) -> Text? {
  link = pasted.addresses[0]
  target = pasted.addresses.get(1)

  // Another service's short link can't be changed from here, so its target is what has to last.
  if is_outside(link.path) and target is some(to) {
    refuse_pattern(to)
    site.mark_printed(to.path, "{pasted.label()} (as {link.written})".trim())
    return none
  }

  refuse_pattern(link)
  site.mark_printed(link.path, pasted.label())
  add_forward(edit site, link.path, try target) catch e {
    why = match e {
      Refusal(refusal) => refusal.message()
      Unreadable(unreadable) => unreadable.why
    }

    return "This is registered without its forward. {why}"
  }
}

fn refuse_pattern(found: line.Found) {
  if address.is_pattern(found.written, found.path) { fail Unreadable { why: pattern_remark } }
}

// A pattern or a query would be mistaken for the plain path that it starts with.
fn exact_path(found: line.Found) -> Text {
  if address.has_wildcard(found.written) { fail Unreadable { why: pattern_remark } }
  if address.has_ending(found.written) {
    fail Unreadable {
      why: "An address with ? or # can't be registered, since only paths are told apart.",
    }
  }

  found.path
}
