// What the claims in paste.stet say of a paste. Nothing here runs.
import ./address { is_path }
import ./line { Kind, Line }
import ./section_forwards { Address }
import ./site { Site, name_of }

// Every page is still there with its title, every forward with its target, and every printed link
// and short link. A retired page stays retired, though it may be given a forward.
pub spec fn takes_nothing_away(was: Site, now: Site) -> Bool {
  (every path, page in was.pages { now.pages.get(path)?.title == page.title })
    and (every from, to in was.forwards.targets { now.forwards.targets.get(from) == to })
    and (every section, to in was.forwards.sections { now.forwards.sections.get(section) == to })
    and (every link, _ in was.printed { now.printed.has(link) })
    and (every name: Text, target: Text {
      if was.has_short_link(name, target) { now.has_short_link(name, target) }
    })
    and (every path, _ in was.retired { now.retired.has(path) or now.forwards.targets.has(path) })
}

pub spec fn is_gone(row: Line) -> Bool {
  row.status is some("301" | "302" | "303" | "307" | "308" | "404" | "410")
}

// The row has a redirect's status or none, and is no other kind of rule.
pub spec fn may_redirect(row: Line) -> Bool {
  row.status is none | some("301" | "302" | "303" | "307" | "308")
    and row.other_directive is none
    and not (row.addresses is [from, to] and address.is_regex_rule(from.written, to.written))
}

pub spec fn gives_page(row: Line, path: Text) -> Bool {
  is_readable(row) and row.addresses[0].path == path and not is_gone(row)
}

pub spec fn gives_forward(row: Line, from: Text, to: Text) -> Bool {
  is_readable(row) and row.addresses[0].path == from and row.addresses.get(1)?.path == to
}

// The row starts with an address on this site, which is no pattern and has no ? or #.
spec fn is_readable(row: Line) -> Bool {
  row.addresses.first() is some(first)
    and is_path(first.path)
    and not address.has_wildcard(first.written)
    and not address.has_ending(first.written)
    and not row.is_status_cut_off
}

// The site has what a readable row asks for, though this says nothing of links between pages.
// - A page is only left out for its status, or for a forward, a section forward or a retirement
//   from before the paste.
// - A redirect, in columns or as just two addresses, is only left out for its status or directive,
//   a regular expression, a pattern, a target with no / or https://, a loop, a short link that was
//   known before the paste, or a page or another forward at its address, which may be a section
//   forward.
pub spec fn has_taken(was: Site, now: Site, kind: Kind, row: Line) -> Bool {
  if not is_readable(row) { return true }
  path = row.addresses[0].path
  match kind {
    :pages => now.pages.has(path)
      or is_gone(row)
      or was.forwards.targets.has(path)
      or was.forwards.covers(path)
      or was.retired.has(path)
    :printed => now.printed.has(path)
    :links => true
    :redirects => if may_redirect(row)
        and (row.has_columns or row.words.is_empty())
        and row.addresses is [_, to]
        and not address.is_pattern(to.written, to.path)
        and not address.is_guess(to.written, to.path) {
      now.forwards.sends(path)
        or now.pages.has(path)
        or now.end_of(to.path) == path
        or was.is_short_link(now.end_of(to.path))
    }
  }
}

// The register can't follow a printed link that's on another service or has a ? or #. So if the row
// gives its target on this site, that target is in print.
pub spec fn protects_target(now: Site, row: Line) -> Bool {
  if row.addresses is [link, to, ..]
      and (not is_path(link.path) or address.has_ending(link.written))
      and is_path(to.path)
      and not address.is_pattern(link.written, link.path)
      and not address.is_pattern(to.written, to.path)
      and not row.is_status_cut_off {
    now.printed.has(to.path)
  }
}

// The row pastes this short link on another service with this target on the site.
pub spec fn gives_short_link(row: Line, name: Text, target: Text) -> Bool {
  row.addresses is [link, to, ..]
    and not is_path(link.path)
    and name_of(link.path) == name
    and to.path == target
    and is_path(target)
    and not address.is_pattern(to.written, to.path)
    and not row.is_status_cut_off
}

// The known short links are just those that were known, and those of these rows.
pub spec fn learns_short_links(was: Site, now: Site, rows: [Line]) -> Bool {
  every name: Text, target: Text {
    now.has_short_link(name, target)
      == (was.has_short_link(name, target)
        or any row in rows { gives_short_link(row, name, target) })
  }
}

// It's the same site, whatever was sent on still is, and a journey only goes further if its end is.
pub spec fn only_extends(was: Site, now: Site) -> Bool {
  now.domain == was.domain and every start: Address {
    (now.forwards.sends(start) or not was.forwards.sends(start))
      and (now.end_of(start) == was.end_of(start) or now.forwards.sends(was.end_of(start)))
  }
}

// Each new page or forward is from one of these rows, only Redirects adds section forwards, and
// nothing is newly retired.
pub spec fn adds_only(was: Site, now: Site, kind: Kind, rows: [Line]) -> Bool {
  (every path, _ in now.pages {
    was.pages.has(path) or (kind is :pages and any row in rows { gives_page(row, path) })
  })
    and (kind is :redirects or identical(now.forwards.sections, was.forwards.sections))
    and (every path, _ in now.retired { was.retired.has(path) })
    and every from, to in now.forwards.targets {
      was.forwards.targets.has(from) or any row in rows {
        gives_forward(row, from, to)
          and (kind is :printed or (kind is :redirects and may_redirect(row)))
      }
    }
}
