// What `changes.apply` promises for each change: when it's accepted, and what it has then done.
// Nothing here runs, and each promise compares just the sites before and after the whole change.
import ./address { is_path }
import ./changes { Change, Forward, Retirement }
import ./section_chains { is_straight }
import ./section_forwards { Address, SectionForward }
import ./site { Site, adds_section, keeps_ends }

// A valid change is always accepted. When a section forward is accepted is only tested.
pub spec fn is_valid(site: Site, change: Change) -> Bool {
  match change {
    :move(moves) => can_move(site, moves)
    :combine(pages, into) => can_combine(site, pages, into)
    :retire(retirements) => can_retire(site, retirements)
    :add_page(path, _) => site.can_add_page(path)
    :forward(forwards) => can_forward(site, forwards)
    :move_section(_, _) | :forward_section(_) => false
    :remove_forwards(paths) => can_remove(site, paths)
    :mark_printed(from, _, some(to)) => can_forward(site, [Forward { from, to }])
    :mark_printed(path, _, none) => is_path(path)
    :shorten(_) | :unmark_printed(_) => true
    :mend_links(links) => every link in links { site.pages.has(link.page) }
  }
}

// This is true of every change that's accepted.
pub spec fn is_done(was: Site, now: Site, change: Change) -> Bool {
  match change {
    :move(moves) => has_moved(was, now, moves)
    :move_section(moves, rest) =>
      has_moved(was, now, moves) and has_forwarded_section(was, now, rest)
    :forward_section(new) => has_forwarded_section(was, now, new) and keeps_ends(was, now)
    :combine(pages, into) => has_combined(was, now, pages, into)
    :retire(retirements) => has_retired(was, now, retirements)
    :add_page(path, title) => now.pages.get(path)?.title == title and ends_alike(was, now)
    :forward(forwards) => if can_forward(was, forwards) { has_forwarded(was, now, forwards) }
    :remove_forwards(paths) => has_removed(was, now, paths)
    :shorten(paths) => has_shortened(was, now, paths) and shortens_only(was, now, paths)
    :mark_printed(path, _, some(to)) =>
      now.printed.has(path) and has_forwarded(was, now, [Forward { from: path, to }])
    :mark_printed(path, _, none) => now.printed.has(path) and ends_alike(was, now)
    :unmark_printed(paths) => has_unmarked(was, now, paths) and ends_alike(was, now)
    :mend_links(_) => ends_alike(was, now)
  }
}

// Each move would be fine alone, and no two have the same page or the same new address.
pub spec fn can_move(site: Site, moves: [Forward]) -> Bool {
  (every move in moves { site.can_move(move.from, move.to) })
    and moves.all_distinct(move => move.from)
    and moves.all_distinct(move => move.to)
}

// Each page is at its new address, with its title, links and visitors. No other visitors are moved.
pub spec fn has_moved(was: Site, now: Site, moves: [Forward]) -> Bool {
  (every move in moves {
    now.pages.has(move.to)
      and now.pages.get(move.to) == was.pages.get(move.from)
      and not now.pages.has(move.from)
      and every start: Address {
        if was.end_of(start) == move.from { now.end_of(start) == move.to }
      }
  })
    and every start: Address {
      if was.works(start) and not moves.any(move => move.from == was.end_of(start)) {
        now.end_of(start) == was.end_of(start)
      }
    }
}

// They're all live pages, and none that goes is listed twice.
pub spec fn can_combine(site: Site, pages: [Text], into: Text) -> Bool {
  site.pages.has(into) and every i, page in pages {
    site.pages.has(page) and (page == into or not pages[..i].has(page))
  }
}

// The page that stays has the others' visitors. No other visitors are moved.
pub spec fn has_combined(was: Site, now: Site, pages: [Text], into: Text) -> Bool {
  now.pages.has(into)
    and (every path: Text {
      now.pages.has(path) == (was.pages.has(path) and (path == into or not pages.has(path)))
    })
    and every start: Address {
      now.end_of(start) == if pages.has(was.end_of(start)) { into } else { was.end_of(start) }
    }
}

// Each is a different live page, and either isn't in print or has a replacement that works and
// doesn't end at a known short link. This leaves out a replacement that's replaced in its turn,
// though that can be accepted too.
pub spec fn can_retire(site: Site, retirements: [Retirement]) -> Bool {
  retirements.all_distinct(it => it.page) and every retirement in retirements {
    site.pages.has(retirement.page) and match retirement.replacement {
      some(to) => site.works(to)
        and not site.leads_to_short_link(to)
        and not retirements.any(it => it.page == site.end_of(to))
      none => not site.is_in_print(retirement.page)
    }
  }
}

// Each page has gone, and its visitors end where its replacement leads. One that has no replacement
// wasn't in print. No other visitors are moved.
pub spec fn has_retired(was: Site, now: Site, retirements: [Retirement]) -> Bool {
  (every retirement in retirements {
    not now.pages.has(retirement.page) and match retirement.replacement {
      some(to) => now.works(to) and now.end_of(retirement.page) == now.end_of(to)
      none => now.retired.has(retirement.page) and not was.is_in_print(retirement.page)
    }
  })
    and every start: Address {
      now.end_of(start) == now.end_of(was.end_of(start))
        and (now.end_of(start) == was.end_of(start)
          or retirements.any(it => it.page == was.end_of(start)))
    }
}

// Each forward would be fine alone, no two are from one address, and no target leads through one.
pub spec fn can_forward(site: Site, forwards: [Forward]) -> Bool {
  forwards.all_distinct(it => it.from) and every forward in forwards {
    site.can_forward(forward.from, forward.to)
      and every other in forwards { not site.forwards.passes(forward.to, other.from) }
  }
}

// Each address ends where its target did. No visitors are moved but those who passed through one.
pub spec fn has_forwarded(was: Site, now: Site, forwards: [Forward]) -> Bool {
  (every forward in forwards { now.end_of(forward.from) == was.end_of(forward.to) })
    and every start: Address {
      now.end_of(start) == was.end_of(start)
        or any forward in forwards { was.forwards.passes(start, forward.from) }
    }
}

// The section goes to its target, or straight to the end of a single one, which works.
pub spec fn has_forwarded_section(was: Site, now: Site, new: SectionForward) -> Bool {
  now.forwards.sections.get(new.section) is some(target)
    and adds_section(was, now, SectionForward { ..new, target })
    and if new.target.keeps_rest {
      target == new.target
    } else {
      not target.keeps_rest
        and now.works(target.address)
        and target.address == now.end_of(new.target.address)
    }
}

pub spec fn can_remove(site: Site, paths: [Text]) -> Bool {
  site.has_no_sections() and every path in paths { not site.carries_print(path) }
}

// These ordinary forwards have gone and no others. With no section forwards, no visitors are moved
// but those who passed through one.
pub spec fn has_removed(was: Site, now: Site, paths: [Text]) -> Bool {
  every start: Address {
    now.forwards.targets.has(start) == (was.forwards.targets.has(start) and not paths.has(start))
      and (now.end_of(start) == was.end_of(start)
        or not was.has_no_sections()
        or any path in paths { was.forwards.passes(start, path) })
  }
}

// Each of these forwards points straight at where it used to end.
pub spec fn has_shortened(was: Site, now: Site, paths: [Text]) -> Bool {
  every path in paths {
    if was.forwards.targets.has(path) { now.forwards.targets.get(path) == was.end_of(path) }
  }
}

// No section forward comes or goes. One only changes if it's chosen, and then it points straight at
// where its pattern used to end.
pub spec fn shortens_only(was: Site, now: Site, paths: [Text]) -> Bool {
  every section: Text {
    now.forwards.sections.get(section) == was.forwards.sections.get(section)
      or (paths.has(section + "*")
        and was.forwards.sections.has(section)
        and now.forwards.sections.get(section) is some(target)
        and is_straight(was.forwards, section, target))
  }
}

// These links are out of print, and no others.
pub spec fn has_unmarked(was: Site, now: Site, paths: [Text]) -> Bool {
  every link: Text {
    now.printed.has(link) == (was.printed.has(link) and not paths.has(link))
  }
}

pub spec fn ends_alike(was: Site, now: Site) -> Bool {
  every start: Address { now.end_of(start) == was.end_of(start) }
}
