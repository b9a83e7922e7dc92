// Adds pasted lists to a site. A line that breaks a rule is left out, with a remark that says why.
import ./address { is_outside, is_path }
import ./line { Kind, Line }
import ./paste_promises {
  adds_only, gives_forward, gives_page, has_taken, is_gone, learns_short_links, may_redirect,
  only_extends, protects_target, takes_nothing_away,
}
import ./refusal { Refusal }
import ./section_forwards { SectionForward, Target, has_star_in_query, read_section, star_refusal }
import ./short_link_search
import ./site { Site, avoids_short_links, keeps_ends, keeps_sections }

// What becomes of a line that has a remark. A doubtful one is a page that may be locked or down.
pub type Fate = left_out | doubtful | altered

pub data Lists { pages: Text = "", redirects: Text = "", links: Text = "", printed: Text = "" }
pub data Remark { kind: Kind, line_number: Size, message: Text, fate: Fate }
pub data Reading { site: Site, remarks: List<Remark> }

// A doubt about a line that's kept, or a way in which it isn't kept quite as it was written.
data Caveat { message: Text, fate: Fate = :altered }

type Outcome = kept(List<Caveat>) | refused(why: Text)
type Unreadable { why: Text }
type Meaning = ok | permanent | temporary | missing | doubtful

// A short link that this paste makes known.
data NewShortLink { line_number: Size, name: Text, target: Text }

table meaning_of(status: Str) -> Meaning {
  "200"                   => :ok
  "301" or "308"          => :permanent
  "302" or "303" or "307" => :temporary
  "404" or "410"          => :missing
  else                    => :doubtful
}

const pattern_remark = "A pattern can't be registered. Give each address a line."

const regex_remark =
  "This looks like a regular expression, which can't be registered. Keep that rule on your server."

const unsure_advice = "A comma or a semicolon may or may not be part of an address, so put tabs between the columns to be sure."

const redirect_words: List<Text> = [
  "redirect", "permanent", "to", "->", "=>", "→", "301", "301!", "308",
]

const temporary_words: List<Text> = ["temp", "302", "302!", "307"]

pub fn count_in(site: Site, kind: Kind) -> Int {
  match kind {
    :pages => site.pages.size
    :redirects => site.forwards.count()
    :links => site.pages.map((_, page) => page.links.size).sum()
    :printed => site.printed.size
  }
}

pub fn Lists.text(self, kind: Kind) -> Str {
  match kind {
    :pages => @pages
    :redirects => @redirects
    :links => @links
    :printed => @printed
  }
}

// The site's domain, if its pages were pasted as whole URLs.
pub fn Lists.guess_domain(self) -> Text? {
  var reader = line.Reader(:pages, "")
  lines = @pages.lines()
  while reader.next_row(lines) is some(row) {
    if row.addresses.first() is some(found) { return address.parse_domain(found.path) }
  }

  none
}

pub fn read(take site: Site, lists: Lists) -> Reading {
  claim takes_nothing_away(old site, result.site)
  claim keeps_ends(old site, result.site)
  claim if keeps_sections(old site, result.site) { avoids_short_links(old site, result.site) }
  claim learns_short_links(old site, result.site, lists.rows(:printed, old site.domain))

  // Each new page is from a row of Pages whose status doesn't say that it has moved or is missing.
  claim every path, _ in result.site.pages {
    (old site.pages).has(path)
      or any row in lists.rows(:pages, old site.domain) { gives_page(row, path) }
  }

  // Each new forward is from a row of Redirects that's a plain redirect, or from a printed link.
  claim every from, to in result.site.forwards.targets {
    (old site.forwards.targets).has(from)
      or (any row in lists.rows(:redirects, old site.domain) {
        gives_forward(row, from, to) and may_redirect(row)
      })
      or any row in lists.rows(:printed, old site.domain) { gives_forward(row, from, to) }
  }

  claim every kind: Kind {
    every row in lists.rows(kind, old site.domain) { has_taken(old site, result.site, kind, row) }
  }

  claim every row in lists.rows(:printed, old site.domain) { protects_target(result.site, row) }

  var remarks = List<Remark>()
  for i, kind in Kind.all {
    invariant i > 0 or identical(site, old site)
    invariant takes_nothing_away(old site, site) and only_extends(old site, site)
    invariant if keeps_sections(old site, site) { avoids_short_links(old site, site) }
    invariant if i < Kind.all.size {
      identical(site.short_links, old site.short_links)
    } else {
      learns_short_links(old site, site, lists.rows(:printed, old site.domain))
    }

    invariant every done in Kind.all[..i] {
      every row in lists.rows(done, old site.domain) { has_taken(old site, site, done, row) }
    }

    rows = lists.rows(kind, site.domain)
    var found = add_rows(edit site, kind, rows)

    // These come last, so that they refuse no forward of the same paste.
    if kind is :printed and not rows.is_empty() { found.append(add_short_links(edit site, rows)) }
    remarks.append(one_for_each_line(found))
  }

  Reading { site, remarks }
}

// Joins the remarks of each line in one list. The first of them gives the line's fate.
fn one_for_each_line(remarks: [Remark]) -> List<Remark> {
  var joined = List<Remark>()
  for remark in remarks.sorted_by(it => it.line_number) {
    if joined.last()?.line_number == remark.line_number {
      joined[joined.size - 1].message.add(" {remark.message}")
    } else {
      joined.push(remark)
    }
  }

  joined
}

// The lines of one list, apart from its headings, comments and blank lines.
fn Lists.rows(self, kind: Kind, domain: Str) -> List<Line> {
  claim never panics
  claim terminates

  var reader = line.Reader(kind, domain), rows = List<Line>()
  lines = @text(kind).lines()
  while reader.next_row(lines) is some(row) { rows.push(row) }

  rows
}

fn add_rows(edit site: Site, kind: Kind, rows: [Line]) -> List<Remark> {
  claim takes_nothing_away(old site, site) and keeps_ends(old site, site)
  claim only_extends(old site, site)
  claim if keeps_sections(old site, site) { avoids_short_links(old site, site) }
  claim identical(site.short_links, old site.short_links)
  claim adds_only(old site, site, kind, rows)
  claim every row in rows { has_taken(old site, site, kind, row) }
  claim every row in rows { kind is not :printed or protects_target(site, row) }

  var remarks = List<Remark>()
  for i, row in rows {
    invariant takes_nothing_away(old site, site) and only_extends(old site, site)
    invariant if keeps_sections(old site, site) { avoids_short_links(old site, site) }
    invariant adds_only(old site, site, kind, rows)
    invariant every done in rows[..i] { has_taken(old site, site, kind, done) }

    outcome = outcome_of(() => add_line(edit site, kind, row))
    remarks.append(remarks_on(kind, row, outcome))
  }

  remarks
}

// Puts any failure into words, whether it's the site's rules or the line's own text that's at
// fault.
fn outcome_of(add: fn() -> List<Caveat> fails Refusal | Unreadable) -> Outcome {
  caveats = add() catch e {
    return :refused(match e {
      Refusal(refusal) => refusal.message()
      Unreadable(unreadable) => unreadable.why
    })
  }

  :kept(caveats)
}

fn remarks_on(kind: Kind, row: Line, outcome: Outcome) -> List<Remark> {
  line_number = row.number
  match outcome {
    :refused(why) => [Remark { kind, line_number, message: why, fate: :left_out }]
    :kept(caveats) => (caveats + doubts_about(row)).map(it => Remark {
      kind,
      line_number,
      message: it.message,
      fate: it.fate,
    })
  }
}

fn doubts_about(row: Line) -> List<Caveat> {
  if row.unsure.is_empty() { return [] }
  [Caveat { message: "This is read as {row.unsure.join(" and ")}. {unsure_advice}" }]
}

// Fails if the line is left out.
fn add_line(edit site: Site, kind: Kind, pasted: Line) -> List<Caveat> {
  claim takes_nothing_away(old site, site) and keeps_ends(old site, site)
  claim only_extends(old site, site)
  claim if keeps_sections(old site, site) { avoids_short_links(old site, site) }
  claim identical(site.short_links, old site.short_links)
  claim adds_only(old site, site, kind, [pasted])
  claim has_taken(old site, site, kind, pasted)
  claim if kind is :printed { protects_target(site, pasted) }

  // A row that has moved or is missing never becomes a live page, and in Pages it changes nothing.
  claim if is_gone(pasted) {
    every path, _ in site.pages { (old site.pages).has(path) }
  }

  claim if is_gone(pasted) and kind is :pages { fails and identical(site, old site) }

  // A row that isn't a plain redirect never becomes a forward.
  claim if kind is :redirects and not may_redirect(pasted) { fails and identical(site, old site) }

  // Except in a link between pages, no address loses its ? or # without a remark.
  claim every i, found in pasted.addresses {
    if succeeds and is_path(found.path) and address.has_ending(found.written) {
      not result.is_empty() or kind is :links or i >= if kind is :pages { 1 } else { 2 }
    }
  }

  if pasted.addresses.is_empty() {
    fail Unreadable { why: "There's no address here. One starts with / or https://." }
  }

  if pasted.is_status_cut_off {
    fail Unreadable { why: "A quote isn't closed on this line, so its status can't be read." }
  }

  match kind {
    :pages => return add_page(edit site, pasted)
    :redirects => return add_redirect(edit site, pasted)
    :links => add_link(edit site, pasted)
    :printed => return add_printed(edit site, pasted)
  }

  []
}

fn add_page(edit site: Site, pasted: Line) -> List<Caveat> {
  var caveats = List<Caveat>()
  if pasted.status is some(status) {
    match meaning_of(status) {
      :permanent | :temporary => fail Unreadable {
        why: "Status {status} says that this page has moved.",
      }
      :missing => fail Unreadable { why: "Status {status} says that this page is missing." }
      :ok => {}
      :doubtful => {
        message = "This page is kept, but with status {status} it may be locked or down."
        caveats.push(Caveat { message, fate: :doubtful })
      }
    }
  }

  path = exact_path(pasted.addresses[0])
  if site.retired.has(path) {
    fail Unreadable { why: "{path} was retired. To bring it back, use Add a page." }
  }

  if not site.pages.has(path) { site.add_page(path, pasted.label()) }
  caveats
}

fn add_redirect(edit site: Site, pasted: Line) -> List<Caveat> {
  refuse_other_rule(pasted)
  (from, to) = (pasted.addresses[0], pasted.addresses[1])
  var caveats = List<Caveat>()
  if is_temporary(pasted) {
    caveats.push(Caveat { message: "This temporary redirect is kept as a permanent one." })
  }

  if read_section(from.written, site.domain) is some(section) {
    caveats.append(add_section_redirect(edit site, section, to))
  } else {
    caveats.append(add_forward(edit site, exact_path(from), to))
    if pasted.is_apache_redirect { caveats.append(cover_beneath(edit site, from.path, to.path)) }
  }

  caveats
}

// Refuses a line that isn't a plain redirect from one address to another, for the first reason that
// applies.
fn refuse_other_rule(pasted: Line) {
  if pasted.status is some(status) and meaning_of(status) is not :permanent | :temporary {
    fail Unreadable { why: "Status {status} says that this isn't a redirect." }
  }

  if pasted.other_directive is some(name) { fail Unreadable { why: "{name} isn't a redirect." } }
  is_plain = pasted.has_columns or pasted.words.all(word => is_redirect_word(word))
  if pasted.addresses.size != 2 or not is_plain {
    fail Unreadable { why: "A redirect is an old address and then a new one." }
  }

  if address.is_regex_rule(pasted.addresses[0].written, pasted.addresses[1].written) {
    fail Unreadable { why: regex_remark }
  }
}

fn is_redirect_word(word: Str) -> Bool {
  lower = word.lower_ascii()
  redirect_words.has(lower) or temporary_words.has(lower)
}

fn is_temporary(pasted: Line) -> Bool {
  // Where there's a status column, a number in any other is only a count.
  clues = pasted.words.filter(word => not pasted.has_status_column or word.to_int() is none)
  pasted.status.map(meaning_of) is some(:temporary)
    or clues.any(word => temporary_words.has(word.lower_ascii()))
}

fn add_forward(edit site: Site, from: Text, to: line.Found) -> List<Caveat> {
  refuse_pattern(to)
  if not site.knows_link(to.path) { refuse_guess(to) }
  if site.forwards.hop(from) != to.path { site.add_forward(from, to.path) }
  lost_ending(to, to.path)
}

fn add_section_redirect(edit site: Site, section: Text, to: line.Found) -> List<Caveat> {
  if has_star_in_query(to.written) { fail Unreadable { why: star_refusal } }
  target = Target.read(to.written, site.domain) else fail Unreadable { why: pattern_remark }
  if not site.knows_link(target.address) { refuse_guess(to) }
  add_section(edit site, SectionForward { section, target })
  lost_ending(to, target.written())
}

fn add_section(edit site: Site, new: SectionForward) {
  claim takes_nothing_away(old site, site) and keeps_ends(old site, site)
  claim only_extends(old site, site)
  claim identical(site, old site) or not keeps_sections(old site, site)

  if site.forwards.sections.get(new.section) != new.target { site.add_section(new) }
}

// Adds the section forward that Apache's Redirect gives too, or else returns a caveat.
fn cover_beneath(edit site: Site, from: Str, to: Str) -> List<Caveat> {
  uncovered = Caveat {
    message: "Apache's Redirect also forwards the addresses beneath {from}, but they aren't covered here.",
  }

  // An address with a dot is taken for a file's, which needs no reason.
  if from.has('.') { return [uncovered] }
  new = SectionForward.between(from, to)
  if Target.read(new.target.written(), site.domain) != new.target {
    return [uncovered, Caveat { message: "The rest of an address can't go after {to}." }]
  }

  add_section(edit site, new) catch Refusal(refusal) {
    return [uncovered, Caveat { message: refusal.message() }]
  }

  []
}

fn lost_ending(to: line.Found, kept: Str) -> List<Caveat> {
  if is_outside(to.path) or not address.has_ending(to.written) { return [] }
  [Caveat { message: "This forwards to {kept}, without the part after ? or #." }]
}

fn add_link(edit site: Site, pasted: Line) {
  [from, to, ..] = pasted.addresses
    else fail Unreadable { why: "A link is a page and then the address that it links to." }
  page = site.forwards.destination(from.path)
  known = site.pages.get(page) else fail Refusal.not_a_page(from.path)
  refuse_guess(to)
  if not is_outside(to.path) { site.set_links(page, known.links + [to.path]) }
}

// A link that's in print is registered even if its forward is refused, since it still needs care.
fn add_printed(edit site: Site, pasted: Line) -> List<Caveat> {
  link = pasted.addresses[0]
  target = pasted.addresses.get(1)

  // A link on another service, or with a query, can't be forwarded from here, so its target is what
  // has to last.
  target_note = "{pasted.label()} (as {link.written})"
  if is_outside(link.path) and target is some(to) { return protect(edit site, to, target_note) }
  caveats = protect(edit site, link, pasted.label())
  to = target else return caveats
  if address.has_ending(link.written) {
    _ = protect(edit site, to, target_note) catch _ {
      return caveats + [Caveat { message: "It gets no forward." }]
    }

    return caveats + [Caveat { message: "It gets no forward, so {to.path} is protected too." }]
  }

  match outcome_of(() => add_forward(edit site, exact_path(link), to)) {
    :kept(of_forward) => of_forward
    :refused(why) => [Caveat { message: "This is registered without its forward. {why}" }]
  }
}

// A row gets a remark if forwards already end at the link that it makes known.
fn add_short_links(edit site: Site, rows: [Line]) -> List<Remark> {
  proved require every row in rows { protects_target(site, row) }
  claim learns_short_links(old site, site, rows)

  var learned = List<NewShortLink>()
  for i, row in rows {
    invariant learns_short_links(old site, site, rows[..i])

    [link, to, ..] = row.addresses else continue
    name = address.link_name(link.path) else continue
    if is_outside(to.path) or row.is_status_cut_off { continue }
    if address.is_pattern(to.written, to.path) { continue }
    if not site.short_links.has(name) {
      learned.push(NewShortLink { line_number: row.number, name, target: to.path })
    }

    site.add_short_link(name, to.path)
  }

  loop_remarks(site, learned)
}

fn loop_remarks(site: Site, learned: [NewShortLink]) -> List<Remark> {
  var remarks = List<Remark>()
  if learned.is_empty() { return remarks }
  forwarded = short_link_search.first_to_each(site.forwards, site.short_links)
  for link in learned {
    NewShortLink { line_number, name, target } = link
    first = forwarded.get(name) else continue

    // If the target ends there too, it loops already.
    start = if site.ends_at_link(target, name) { target } else { first }
    message = "{start} already ends at {name}, which leads to {target}. That forward stays, but it could loop."
    remarks.push(Remark { kind: :printed, line_number, message, fate: :altered })
  }

  remarks
}

// Puts an address in print, and returns a caveat if it has lost a ? or #.
fn protect(edit site: Site, found: line.Found, note: Str) -> List<Caveat> {
  refuse_pattern(found)
  site.mark_printed(found.path, note.trim())
  if not address.has_ending(found.written) { return [] }
  [Caveat { message: "This protects {found.path}, without the part after ? or #." }]
}

fn refuse_pattern(found: line.Found) {
  if address.is_pattern(found.written, found.path) { fail Unreadable { why: pattern_remark } }
}

fn refuse_guess(found: line.Found) {
  if address.is_guess(found.written, found.path) {
    fail Unreadable { why: address.guess_refusal(found.written) }
  }
}

// A pattern or a query would be mistaken for the plain path that it starts with.
fn exact_path(found: line.Found) -> Text {
  if address.has_wildcard(found.written) { fail Unreadable { why: pattern_remark } }
  if address.has_ending(found.written) {
    fail Unreadable {
      why: "An address with ? or # can't be registered, since only paths are told apart.",
    }
  }

  found.path
}
