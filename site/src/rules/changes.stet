// The bulk changes that an editor makes. Each is worked out on a copy of the site, so it can be
// shown before it's saved, and it's either made in full or refused.
import ./address
import ./forwards { untouched_journeys }
import ./promises
import ./refusal { Refusal }
import ./section_forwards { Address, SectionForward }
import ./site {
  Site, avoids_short_links, is_ordinary_edit, keeps_forwards, keeps_sections, keeps_short_links,
}

pub data Forward { from: Text, to: Text }
pub data Link { page: Text, target: Text }
pub data Retirement { page: Text, replacement: Text? }
pub data Unshortened { section: Text, reason: Refusal }

pub type Change =
  | move(List<Forward>)
  | move_section(moves: List<Forward>, rest: SectionForward)
  | combine(pages: List<Text>, into: Text)
  | retire(List<Retirement>)
  | add_page(path: Text, title: Text)
  | forward(List<Forward>)
  | forward_section(SectionForward)
  | remove_forwards(List<Text>)
  | shorten(List<Text>)
  | mark_printed(path: Text, note: Text, target: Text?)
  | unmark_printed(List<Text>)
  | mend_links(List<Link>)

// Every printed link is still registered, and each one that worked still does.
spec fn honors_print(was: Site, now: Site) -> Bool {
  every link, _ in was.printed {
    now.printed.has(link) and (now.works(link) or not was.works(link))
  }
}

spec fn keeps_working(was: Site, now: Site) -> Bool {
  every start: Address {
    if was.works(start) { now.works(start) }
  }
}

spec fn has_same_ends(was: Site, now: Site) -> Bool {
  identical(now.pages, was.pages)
    and identical(now.printed, was.printed)
    and promises.ends_alike(was, now)
}

// The editor chose this page to be moved, combined into another or retired.
spec fn Change.takes_away(self, page: Text) -> Bool {
  match self {
    :move(moves) | :move_section(moves, _) => moves.any(move => move.from == page)
    :combine(pages, into) => pages.has(page) and page != into
    :retire(retirements) => retirements.any(it => it.page == page)
    else => false
  }
}

// The editor gave this as the address of a page that's new or has moved.
spec fn Change.brings(self, page: Text) -> Bool {
  match self {
    :move(moves) | :move_section(moves, _) => moves.any(move => move.to == page)
    :add_page(path, _) => path == page
    else => false
  }
}

// The change may add a section forward, remove one, or let one take over from another forward.
spec fn Change.involves_sections(self, site: Site) -> Bool {
  self is :move_section(_, _) | :forward_section(_)
    or (self is :remove_forwards(_) and not site.has_no_sections())
}

pub fn apply(before: Site, change: Change) -> Site {
  // A valid change is accepted, and one that's accepted has been made in full.
  claim if promises.is_valid(before, change) { succeeds }
  claim if succeeds { promises.is_done(before, result, change) }

  claim if succeeds and change is not :unmark_printed(_) { honors_print(before, result) }
  claim if change is :shorten(_) { succeeds and has_same_ends(before, result) }

  // Only retiring a page or removing a forward can leave any visitor at a new dead end.
  claim if succeeds and change is not :retire(_) | :remove_forwards(_) {
    keeps_working(before, result)
  }

  claim if succeeds and not change.involves_sections(before) {
    avoids_short_links(before, result) and (change is :shorten(_) or keeps_sections(before, result))
  }

  claim if succeeds { keeps_short_links(before, result) }

  // A section forward changes only when it's chosen to be shortened, and goes only when it's chosen
  // to be removed.
  claim if succeeds {
    every section, target in result.forwards.sections {
      before.forwards.sections.get(section) == target
        or not before.forwards.sections.has(section)
        or (change is :shorten(paths) and paths.has(section + "*"))
    }
  }

  claim if succeeds {
    every section, _ in before.forwards.sections {
      result.forwards.sections.has(section)
        or (change is :remove_forwards(paths) and paths.has(section + "*"))
    }
  }

  // No page goes, comes or is retitled unless the editor chose it.
  claim if succeeds {
    every page, kept in before.pages {
      result.pages.get(page)?.title == kept.title or change.takes_away(page)
    }
  }

  claim if succeeds {
    every page, _ in result.pages { before.pages.has(page) or change.brings(page) }
  }

  // A forward that ends somewhere new gets there in one hop.
  claim if succeeds {
    every from, to in result.forwards.targets {
      result.end_of(from) == before.end_of(from) or to == result.end_of(from)
    }
  }

  var site = copy before
  match change {
    :move(moves) => move_pages(edit site, moves)
    :move_section(moves, rest) => {
      move_pages(edit site, moves)
      site.point_section(rest)
    }
    :combine(pages, into) => combine(edit site, pages, into)
    :retire(retirements) => retire(edit site, retirements)
    :add_page(path, title) => site.add_page(path, title)
    :forward(forwards) => point_forwards(edit site, forwards)
    :forward_section(new) => site.point_section(new)
    :remove_forwards(paths) => {
      site.remove_forwards(paths)
      proof untouched_journeys(before.forwards, site.forwards)
    }
    :shorten(paths) => _ = shorten_chains(edit site, paths)
    :mark_printed(path, note, target) => {
      if target is some(to) { site.point_forward(path, to) }
      proof untouched_journeys(before.forwards, site.forwards)
      site.mark_printed(path, note)
    }
    :unmark_printed(paths) => site.unmark_printed(paths)
    :mend_links(links) => mend_links(edit site, links)
  }

  shorten_rerouted(edit site, before)
  site
}

// Older forwards follow a page to its new address, so that a change adds no chain.
fn shorten_rerouted(edit site: Site, before: Site) {
  claim has_same_ends(old site, site) and identical(site.retired, old site.retired)
  claim every from: Text {
    site.forwards.targets.get(from)
      == if (old site.forwards.targets).has(from) and site.end_of(from) != before.end_of(from) {
        some(site.end_of(from))
      } else {
        (old site.forwards.targets).get(from)
      }
  }

  rerouted = site.forwards.targets.keys()
    .filter(from => site.forwards.destination(from) != before.forwards.destination(from))
  shorten(edit site, rerouted)
}

// Lists the moves that rename a section, with every page in it.
pub fn section_moves(site: Site, from: Str, to: Str) -> List<Forward> {
  claim every path: Text {
    result.any(move => move.from == path)
      == (site.pages.has(path) and address.is_within(path, from))
  }

  claim result.all_distinct(move => move.from)

  pages = site.pages.keys().filter(path => address.is_within(path, from))
  prove pages.all_distinct(path => path)
  proof permutation_distinct(pages.sorted(), pages, path => path)
  pages.sorted().map(path => Forward { from: path, to: address.moved(path, from, to) })
}

fn move_pages(edit site: Site, moves: [Forward]) {
  claim succeeds == promises.can_move(old site, moves)
  claim if succeeds { promises.has_moved(old site, site, moves) }
  claim every path, page in old site.pages {
    site.pages.get(path) == page or moves.any(it => it.from == path)
  }

  claim every path, _ in site.pages { (old site.pages).has(path) or moves.any(it => it.to == path) }
  claim keeps_working(old site, site) and identical(site.printed, old site.printed)
  claim is_ordinary_edit(old site, site)

  // One new address may forward to another, and would seem to be taken once a page had moved there.
  for i, move in moves {
    invariant identical(site.pages, old site.pages)
    invariant every it in moves[..i] {
      site.pages.has(it.from) and ((old site).works(it.to) or not site.forwards.targets.has(it.to))
    }

    invariant every start: Address {
      if (old site).works(start) {
        site.end_of(start) == (old site).end_of(start)
      } else {
        not site.works(start)
      }
    }

    if not site.pages.has(move.from) { fail Refusal.not_a_page(move.from) }
    site.refuse_covered(move.to)
    site.remove_dead_forward(move.to)
  }

  for i, move in moves {
    invariant promises.can_move(old site, moves[..i])
    invariant promises.has_moved(old site, site, moves[..i]) and avoids_short_links(old site, site)
    invariant every path: Text {
      if not moves[..i].any(it => it.from == path or it.to == path) {
        site.pages.get(path) == (old site.pages).get(path)
      }
    }

    invariant every it in moves {
      (old site).works(it.to) or not site.forwards.targets.has(it.to)
    }

    // The earlier moves only get in this one's way if they share its page or its new address.
    prove (old site.pages).has(move.from)
    prove every it in moves[..i] { it.to != move.from }
    prove site.pages.has(move.from) == every j in 0..i { moves[j].from != move.from }
    prove if site.can_move(move.from, move.to) {
      every j in 0..i { moves[j].to != move.to }
    }

    prove if site.can_move(move.from, move.to) { (old site).can_move(move.from, move.to) }
    prove if promises.can_move(old site, moves) { site.can_move(move.from, move.to) }
    site.move_page(move.from, move.to)
  }
}

// The page that stays takes on the others' links, since it takes on their content.
fn combine(edit site: Site, pages: [Text], into: Text) {
  claim succeeds == promises.can_combine(old site, pages, into)
  claim if succeeds { promises.has_combined(old site, site, pages, into) }
  claim every path, page in old site.pages {
    site.pages.get(path)?.title == page.title or (pages.has(path) and path != into)
  }

  claim keeps_working(old site, site) and identical(site.printed, old site.printed)

  var links = copy (site.pages.get(into) else fail Refusal.not_a_page(into)).links
  for i, page in pages {
    invariant promises.has_combined(old site, site, pages[..i], into)

    if page == into { continue }
    inherited = (site.pages.get(page) else fail Refusal.not_a_page(page)).links
    links.extend(inherited.filter(target => not pages.has(site.forwards.destination(target))))
    site.replace_page(page, into)
  }

  site.set_links(into, links)
}

// Deletions go first, so that a page that's being deleted is refused as a replacement.
fn retire(edit site: Site, retirements: [Retirement]) {
  claim every path, page in old site.pages {
    site.pages.get(path) == page or retirements.any(it => it.page == path)
  }

  claim every path, _ in site.pages { (old site.pages).has(path) }
  claim honors_print(old site, site) and is_ordinary_edit(old site, site)
  claim if promises.can_retire(old site, retirements) { succeeds }
  claim if succeeds { promises.has_retired(old site, site, retirements) }

  for i, retirement in retirements {
    invariant keeps_forwards(old site, site) and identical(site.printed, old site.printed)
    invariant every path: Text {
      site.pages.has(path)
        == ((old site.pages).has(path)
          and not retirements[..i].any(it => it.page == path and it.replacement is none))
    }

    invariant every it in retirements[..i] {
      if it.replacement is none {
        site.retired.has(it.page) and not (old site).is_in_print(it.page)
      }
    }

    if retirement.replacement is none { site.delete_page(retirement.page) }
  }

  spec deleted = site
  for i, retirement in retirements {
    invariant every path: Text {
      site.pages.has(path)
        == (deleted.pages.has(path) and not retirements[..i].any(it => it.page == path))
    }

    invariant promises.has_retired(old site, site, retirements[..i])
    invariant identical(site.printed, old site.printed) and identical(site.retired, deleted.retired)
    invariant honors_print(old site, site) and is_ordinary_edit(old site, site)
    invariant every path, page in site.pages { (old site.pages).get(path) == page }

    if retirement.replacement is some(replacement) {
      site.replace_page(retirement.page, replacement)
    }
  }
}

fn point_forwards(edit site: Site, forwards: [Forward]) {
  claim identical(site.pages, old site.pages)
  claim keeps_working(old site, site) and identical(site.printed, old site.printed)
  claim is_ordinary_edit(old site, site)
  claim if promises.can_forward(old site, forwards) {
    succeeds and promises.has_forwarded(old site, site, forwards)
  }

  for i, forward in forwards {
    invariant every path: Text {
      site.forwards.next(path) == (old site.forwards).next(path)
        or forwards[..i].any(it => it.from == path)
    }

    invariant if promises.can_forward(old site, forwards) {
      every it in forwards[..i] {
        site.forwards.targets.get(it.from) == (old site).end_of(it.to)
      }
    }

    proof untouched_journeys(old site.forwards, site.forwards)
    site.point_forward(forward.from, forward.to)
  }

  proof untouched_journeys(old site.forwards, site.forwards)
}

// A section forward is named by its pattern. Returns those that had to be left as they were.
pub fn shorten_chains(edit site: Site, paths: [Text]) -> List<Unshortened> {
  claim has_same_ends(old site, site)
  claim promises.has_shortened(old site, site, paths)
  claim promises.shortens_only(old site, site, paths)

  shorten(edit site, paths)

  // Shortening one may clear the way for another, which would have led into itself through it.
  var waiting = paths.filter_map(path => path.strip_suffix("*").map(section => "{section}"))
  loop {
    invariant has_same_ends(old site, site) and promises.shortens_only(old site, site, paths)
    invariant every section in waiting { paths.has(section + "*") }

    var left = List<Unshortened>()
    for section in waiting {
      invariant has_same_ends(old site, site) and promises.shortens_only(old site, site, paths)
      invariant every it in left { paths.has(it.section + "*") }

      site.shorten_section(section) catch Refusal(reason) {
        left.push(Unshortened { section, reason })
      }
    }

    if left.size == waiting.size { return left }
    waiting = left.map(it => it.section)
  }
}

fn shorten(edit site: Site, paths: [Text]) {
  claim has_same_ends(old site, site) and identical(site.retired, old site.retired)

  // Each of these forwards now points at its end, which nothing sends on, and so takes one hop.
  claim every path: Text {
    site.forwards.targets.get(path)
      == if paths.has(path) and (old site.forwards.targets).has(path) {
        some((old site).end_of(path))
      } else {
        (old site.forwards.targets).get(path)
      }
  }

  for path in paths { site.shorten(path) }
}

// Records that each link now points straight at its page, or has been taken out if it has none.
fn mend_links(edit site: Site, links: [Link]) {
  claim succeeds == every link in links { (old site.pages).has(link.page) }
  claim every path: Text {
    site.pages.get(path)?.title == (old site.pages).get(path)?.title
  }

  claim identical(site.forwards, old site.forwards)
  claim keeps_working(old site, site) and identical(site.printed, old site.printed)

  for link in links {
    page = site.pages.get(link.page) else fail Refusal.not_a_page(link.page)
    var targets = page.links.filter(target => target != link.target)
    if site.arrives(link.target) { targets.push(site.forwards.destination(link.target)) }
    site.set_links(link.page, targets)
  }
}
