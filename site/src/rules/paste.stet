// Adds pasted lists to a site. A line that breaks a rule is left out, with a remark that says why.
import ./address
import ./line { Kind, Line }
import ./paste_promises {
  adds_only, gives_forward, gives_page, has_taken, is_gone, learns_short_links, may_redirect,
  only_extends, protects_target, takes_nothing_away,
}
import ./section_forwards { SectionForward, Target, has_star_in_query, read_section, star_refusal }
import ./section_samples
import ./site { Refusal, Site, avoids_short_links, is_outside, is_path, keeps_ends, keeps_sections }

// What becomes of a line that has a remark. A doubtful one is a page that may be locked or down.
pub type Fate = left_out | doubtful | altered

pub data Lists { pages: Text = "", redirects: Text = "", links: Text = "", printed: Text = "" }
pub data Remark { kind: Kind, line_number: Size, message: Text, fate: Fate }
pub data Reading { site: Site, remarks: List<Remark> }

type Unreadable { why: Text }
type Meaning = ok | permanent | temporary | missing | doubtful

table meaning_of(status: Str) -> Meaning {
  "200"                   => :ok
  "301" or "308"          => :permanent
  "302" or "303" or "307" => :temporary
  "404" or "410"          => :missing
  else                    => :doubtful
}

const pattern_remark = "A pattern can't be registered. Give each address a line."

const regex_remark =
  "This looks like a regular expression, which can't be registered. Keep that rule on your server."

const unsure_advice = "A comma or a semicolon may or may not be part of an address, so put tabs between the columns to be sure."

const redirect_words: List<Text> = [
  "redirect", "permanent", "to", "->", "=>", "→", "301", "301!", "308",
]

const temporary_words: List<Text> = ["temp", "302", "302!", "307"]

pub fn count_in(site: Site, kind: Kind) -> Int {
  match kind {
    :pages => site.pages.size
    :redirects => site.forwards.count()
    :links => site.pages.map((_, page) => page.links.size).sum()
    :printed => site.printed.size
  }
}

pub fn Lists.text(self, kind: Kind) -> Str {
  match kind {
    :pages => @pages
    :redirects => @redirects
    :links => @links
    :printed => @printed
  }
}

// The site's domain, if its pages were pasted as whole URLs.
pub fn Lists.guess_domain(self) -> Text? {
  var reader = line.Reader(:pages, "")
  lines = @pages.lines()
  while reader.next_row(lines) is some(row) {
    if row.addresses.first() is some(found) { return address.parse_domain(found.path) }
  }

  none
}

pub fn read(take site: Site, lists: Lists) -> Reading {
  claim takes_nothing_away(old site, result.site)
  claim keeps_ends(old site, result.site)
  claim if keeps_sections(old site, result.site) { avoids_short_links(old site, result.site) }
  claim learns_short_links(old site, result.site, lists.rows(:printed, old site.domain))

  // Each new page is from a row of Pages whose status doesn't say that it has moved or is missing.
  claim every path, _ in result.site.pages {
    (old site.pages).has(path)
      or any row in lists.rows(:pages, old site.domain) { gives_page(row, path) }
  }

  // Each new forward is from a row of Redirects that's a plain redirect, or from a printed link.
  claim every from, to in result.site.forwards.targets {
    (old site.forwards.targets).has(from)
      or (any row in lists.rows(:redirects, old site.domain) {
        gives_forward(row, from, to) and may_redirect(row)
      })
      or any row in lists.rows(:printed, old site.domain) { gives_forward(row, from, to) }
  }

  claim every kind: Kind {
    every row in lists.rows(kind, old site.domain) { has_taken(old site, result.site, kind, row) }
  }

  claim every row in lists.rows(:printed, old site.domain) { protects_target(result.site, row) }

  var remarks = List<Remark>()
  for i, kind in Kind.all {
    invariant i > 0 or identical(site, old site)
    invariant takes_nothing_away(old site, site) and only_extends(old site, site)
    invariant if keeps_sections(old site, site) { avoids_short_links(old site, site) }
    invariant if i < Kind.all.size {
      identical(site.short_links, old site.short_links)
    } else {
      learns_short_links(old site, site, lists.rows(:printed, old site.domain))
    }

    invariant every done in Kind.all[..i] {
      every row in lists.rows(done, old site.domain) { has_taken(old site, site, done, row) }
    }

    rows = lists.rows(kind, site.domain)
    var found = add_rows(edit site, kind, rows)

    // These come last, so that they refuse no forward of the same paste.
    if kind is :printed and not rows.is_empty() { found.append(add_short_links(edit site, rows)) }
    remarks.append(one_for_each_line(found))
  }

  Reading { site, remarks }
}

// Joins the remarks of each line in one list.
fn one_for_each_line(remarks: [Remark]) -> List<Remark> {
  var joined = List<Remark>()
  for remark in remarks.sorted_by(it => it.line_number) {
    if joined.last()?.line_number == remark.line_number {
      joined[joined.size - 1].message.add(" {remark.message}")
    } else {
      joined.push(remark)
    }
  }

  joined
}

// The lines of one list, apart from its headings, comments and blank lines.
fn Lists.rows(self, kind: Kind, domain: Str) -> List<Line> {
  var reader = line.Reader(kind, domain), rows = List<Line>()
  lines = @text(kind).lines()
  while reader.next_row(lines) is some(row) { rows.push(row) }

  rows
}

fn add_rows(edit site: Site, kind: Kind, rows: [Line]) -> List<Remark> {
  claim takes_nothing_away(old site, site) and keeps_ends(old site, site)
  claim only_extends(old site, site)
  claim if keeps_sections(old site, site) { avoids_short_links(old site, site) }
  claim identical(site.short_links, old site.short_links)
  claim adds_only(old site, site, kind, rows)
  claim every row in rows { has_taken(old site, site, kind, row) }
  claim every row in rows { kind is not :printed or protects_target(site, row) }

  var remarks = List<Remark>()
  for i, row in rows {
    invariant takes_nothing_away(old site, site) and only_extends(old site, site)
    invariant if keeps_sections(old site, site) { avoids_short_links(old site, site) }
    invariant adds_only(old site, site, kind, rows)
    invariant every done in rows[..i] { has_taken(old site, site, kind, done) }

    caveat = add_line(edit site, kind, row) catch e {
      message = match e {
        Refusal(refusal) => refusal.message()
        Unreadable(unreadable) => unreadable.why
      }

      remarks.push(Remark { kind, line_number: row.number, message, fate: :left_out })
      continue
    }

    if caveat is some(message) {
      // A page has a caveat only for its status.
      fate: Fate = if kind is :pages { :doubtful } else { :altered }
      remarks.push(Remark { kind, line_number: row.number, message, fate })
    }

    if not row.unsure.is_empty() {
      message = "This is read as {row.unsure.join(" and ")}. {unsure_advice}"
      remarks.push(Remark { kind, line_number: row.number, message, fate: :altered })
    }
  }

  remarks
}

// Returns a caveat if the line was kept, but with a doubt or not quite as it was written.
fn add_line(edit site: Site, kind: Kind, pasted: Line) -> Text? {
  claim takes_nothing_away(old site, site) and keeps_ends(old site, site)
  claim only_extends(old site, site)
  claim if keeps_sections(old site, site) { avoids_short_links(old site, site) }
  claim identical(site.short_links, old site.short_links)
  claim adds_only(old site, site, kind, [pasted])
  claim has_taken(old site, site, kind, pasted)
  claim if kind is :printed { protects_target(site, pasted) }

  // A row that has moved or is missing never becomes a live page, and in Pages it changes nothing.
  claim if is_gone(pasted) {
    every path, _ in site.pages { (old site.pages).has(path) }
  }

  claim if is_gone(pasted) and kind is :pages { fails and identical(site, old site) }

  // A row that isn't a plain redirect never becomes a forward.
  claim if kind is :redirects and not may_redirect(pasted) { fails and identical(site, old site) }

  // Except in a link between pages, no address loses its ? or # without a remark.
  claim every i, found in pasted.addresses {
    if succeeds and is_path(found.path) and address.has_ending(found.written) {
      result is not none or kind is :links or i >= if kind is :pages { 1 } else { 2 }
    }
  }

  if pasted.addresses.is_empty() {
    fail Unreadable { why: "There's no address here. One starts with / or https://." }
  }

  if pasted.is_status_cut_off {
    fail Unreadable { why: "A quote isn't closed on this line, so its status can't be read." }
  }

  match kind {
    :pages => return add_page(edit site, pasted)
    :redirects => return add_redirect(edit site, pasted)
    :links => add_link(edit site, pasted)
    :printed => return add_printed(edit site, pasted)
  }

  none
}

fn add_page(edit site: Site, pasted: Line) -> Text? {
  var caveat: Text? = none
  if pasted.status is some(status) {
    match meaning_of(status) {
      :permanent | :temporary => fail Unreadable {
        why: "Status {status} says that this page has moved.",
      }
      :missing => fail Unreadable { why: "Status {status} says that this page is missing." }
      :ok => {}
      :doubtful => caveat = "This page is kept, but with status {status} it may be locked or down."
    }
  }

  path = exact_path(pasted.addresses[0])
  if site.retired.has(path) {
    fail Unreadable { why: "{path} was retired. To bring it back, use Add a page." }
  }

  if not site.pages.has(path) { site.add_page(path, pasted.label()) }
  caveat
}

fn add_redirect(edit site: Site, pasted: Line) -> Text? {
  if pasted.status is some(status) and meaning_of(status) is not :permanent | :temporary {
    fail Unreadable { why: "Status {status} says that this isn't a redirect." }
  }

  if pasted.other_directive is some(name) { fail Unreadable { why: "{name} isn't a redirect." } }

  words = pasted.words.map(word => word.lower_ascii())
  is_plain =
    pasted.has_columns or words.all(word => redirect_words.has(word) or temporary_words.has(word))
  if pasted.addresses.size != 2 or not is_plain {
    fail Unreadable { why: "A redirect is an old address and then a new one." }
  }

  (from, to) = (pasted.addresses[0], pasted.addresses[1])
  if address.is_regex_rule(from.written, to.written) { fail Unreadable { why: regex_remark } }

  var caveat: Text? = none
  if read_section(from.written, site.domain) is some(section) {
    if has_star_in_query(to.written) { fail Unreadable { why: star_refusal } }
    target = Target.read(to.written, site.domain) else fail Unreadable { why: pattern_remark }
    if not site.knows_link(target.address) { refuse_guess(to) }
    add_section(edit site, SectionForward { section, target })
    caveat = lost_ending(to, target.written())
  } else {
    caveat = add_forward(edit site, exact_path(from), to)
    if pasted.is_apache_redirect and cover_beneath(edit site, from.path, to.path) is some(why) {
      caveat = "{caveat else ""} Apache's Redirect also forwards the addresses beneath {from.path}, but they aren't covered here. {why}".trim()
    }
  }

  // Where there's a status column, a number in any other is only a count.
  clues = words.filter(word => not pasted.has_status_column or word.to_int() is none)
  is_temporary = pasted.status.map(meaning_of) is some(:temporary)
    or clues.any(word => temporary_words.has(word))
  if not is_temporary { return caveat }
  "This temporary redirect is kept as a permanent one. {caveat else ""}".trim()
}

fn add_forward(edit site: Site, from: Text, to: line.Found) -> Text? {
  refuse_pattern(to)
  if not site.knows_link(to.path) { refuse_guess(to) }
  if site.forwards.hop(from) != to.path { site.add_forward(from, to.path) }
  lost_ending(to, to.path)
}

fn add_section(edit site: Site, new: SectionForward) {
  claim takes_nothing_away(old site, site) and keeps_ends(old site, site)
  claim only_extends(old site, site)
  claim identical(site, old site) or not keeps_sections(old site, site)

  if site.forwards.sections.get(new.section) != new.target { site.add_section(new) }
}

// Adds the section forward that Apache's Redirect gives, or else returns why not. A file's address
// needs no reason.
fn cover_beneath(edit site: Site, from: Str, to: Str) -> Text? {
  if from.has('.') { return "" }
  new = SectionForward.between(from, to)
  if Target.read(new.target.written(), site.domain) != new.target {
    return "The rest of an address can't go after {to}."
  }

  add_section(edit site, new) catch Refusal(refusal) { return refusal.message() }
  none
}

fn lost_ending(to: line.Found, kept: Str) -> Text? {
  if is_outside(to.path) or not address.has_ending(to.written) { return none }
  "This forwards to {kept}, without the part after ? or #."
}

fn add_link(edit site: Site, pasted: Line) {
  [from, to, ..] = pasted.addresses
    else fail Unreadable { why: "A link is a page and then the address that it links to." }
  page = site.forwards.destination(from.path)
  known = site.pages.get(page) else fail Refusal.not_a_page(from.path)
  refuse_guess(to)
  if not is_outside(to.path) { site.set_links(page, known.links + [to.path]) }
}

// A link that's in print is registered even if its forward is refused, since it still needs care.
fn add_printed(edit site: Site, pasted: Line) -> Text? {
  link = pasted.addresses[0]
  target = pasted.addresses.get(1)

  // A link on another service, or with a query, can't be forwarded from here, so its target is what
  // has to last.
  target_note = "{pasted.label()} (as {link.written})"
  if is_outside(link.path) and target is some(to) { return protect(edit site, to, target_note) }
  if protect(edit site, link, pasted.label()) is some(caveat) {
    to = target else return caveat
    _ = protect(edit site, to, target_note) catch _ { return "{caveat} It gets no forward." }
    return "{caveat} It gets no forward, so {to.path} is protected too."
  }

  add_forward(edit site, exact_path(link), try target) catch e {
    why = match e {
      Refusal(refusal) => refusal.message()
      Unreadable(unreadable) => unreadable.why
    }

    return "This is registered without its forward. {why}"
  }
}

// A row gets a remark if forwards already end at the link that it makes known.
fn add_short_links(edit site: Site, rows: [Line]) -> List<Remark> {
  proved require every row in rows { protects_target(site, row) }
  claim learns_short_links(old site, site, rows)

  var learned = List<(Size, Text, Text)>()
  for i, row in rows {
    invariant learns_short_links(old site, site, rows[..i])

    [link, to, ..] = row.addresses else continue
    name = address.link_name(link.path) else continue
    if is_outside(to.path) or row.is_status_cut_off { continue }
    if address.is_pattern(to.written, to.path) { continue }
    if not site.short_links.has(name) { learned.push((row.number, name, to.path)) }
    site.add_short_link(name, to.path)
  }

  loop_remarks(site, learned)
}

// Each short link comes with its line's number and its target.
fn loop_remarks(site: Site, learned: [(Size, Text, Text)]) -> List<Remark> {
  var remarks = List<Remark>()
  if learned.is_empty() { return remarks }
  forwarded = section_samples.first_to_each(site.forwards, site.short_links)
  for (line_number, name, to) in learned {
    first = forwarded.get(name) else continue

    // If the target ends there too, it loops already.
    start = if site.ends_at_link(to, name) { to } else { first }
    message =
      "{start} already ends at {name}, which leads to {to}. That forward stays, but it could loop."
    remarks.push(Remark { kind: :printed, line_number, message, fate: :altered })
  }

  remarks
}

// Puts an address in print, and returns a caveat if it has lost a ? or #.
fn protect(edit site: Site, found: line.Found, note: Str) -> Text? {
  refuse_pattern(found)
  site.mark_printed(found.path, note.trim())
  if not address.has_ending(found.written) { return none }
  "This protects {found.path}, without the part after ? or #."
}

fn refuse_pattern(found: line.Found) {
  if address.is_pattern(found.written, found.path) { fail Unreadable { why: pattern_remark } }
}

fn refuse_guess(found: line.Found) {
  if address.is_guess(found.written, found.path) {
    fail Unreadable { why: address.guess_refusal(found.written) }
  }
}

// A pattern or a query would be mistaken for the plain path that it starts with.
fn exact_path(found: line.Found) -> Text {
  if address.has_wildcard(found.written) { fail Unreadable { why: pattern_remark } }
  if address.has_ending(found.written) {
    fail Unreadable {
      why: "An address with ? or # can't be registered, since only paths are told apart.",
    }
  }

  found.path
}
