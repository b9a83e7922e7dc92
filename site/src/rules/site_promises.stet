// The words that claims use of a site and of the changes to it. Nothing here runs. It's a part of
// site.stet, so that they can be Site's methods.
part of site

// How a site stands.

// A visitor to this address ends up on a live page, or is handed on to another website.
pub spec fn Site.works(self, address: Text) -> Bool {
  @pages.has(@end_of(address)) or not is_path(@end_of(address))
}

pub spec fn Site.end_of(self, address: Text) -> Text { @forwards.end_of(address) }

pub spec fn Site.has_no_sections(self) -> Bool { @forwards.sections.is_empty() }

pub spec fn Site.is_in_print(self, address: Text) -> Bool {
  any link, _ in @printed { @end_of(link) == address }
}

// A printed link that works is forwarded at this address.
pub spec fn Site.carries_print(self, address: Text) -> Bool {
  @forwards.targets.has(address)
    and any link, _ in @printed { @works(link) and @forwards.passes(link, address) }
}

pub spec fn Site.has_short_link(self, name: Text, target: Text) -> Bool {
  lists_target(@short_links, name, target)
}

pub spec fn lists_target(short_links: Map<Text, List<Text>>, name: Text, target: Text) -> Bool {
  short_links.get(name) is some(targets) and targets.has(target)
}

// A proof's text can be of any size, but `link_name` only takes what a program can hold.
pub spec fn name_of(url: Text) -> Text? {
  opaque

  if url.size <= 1 << 48 { link_name(url) } else { none }
}

pub spec fn Site.is_short_link(self, address: Text) -> Bool {
  not is_path(address) and name_of(address) is some(name) and @short_links.has(name)
}

pub spec fn Site.leads_to_short_link(self, address: Text) -> Bool {
  @is_short_link(@end_of(address))
}

// Which changes it allows.

// An address on this site that has no page, and isn't sent on.
pub spec fn Site.is_free(self, address: Text) -> Bool {
  is_path(address) and not @pages.has(address) and not @forwards.sends(address)
}

pub spec fn Site.can_add_page(self, address: Text) -> Bool {
  @is_free(address) and not @forwards.covers(address)
}

// A page can move onto an old address only if that takes no visitors away from another page.
pub spec fn Site.can_move(self, from: Text, to: Text) -> Bool {
  @pages.has(from)
    and is_path(to)
    and not @pages.has(to)
    and not @forwards.covers(to)
    and (@end_of(to) == from or not @works(to))
}

pub spec fn Site.can_forward(self, from: Text, to: Text) -> Bool {
  is_path(from)
    and not @pages.has(from)
    and @works(to)
    and not @forwards.passes(to, from)
    and not @leads_to_short_link(to)
}

// What a change has done, or has left alone.

// A printed link that worked still works, for as long as it's registered as printed.
pub spec fn keeps_printed_links(was: Site, now: Site) -> Bool {
  every link, _ in now.printed {
    if was.works(link) { now.works(link) }
  }
}

// Every address that worked, whether or not it's in print, still works and ends where it did.
pub spec fn keeps_ends(was: Site, now: Site) -> Bool {
  every start: Address {
    if was.works(start) { now.works(start) and now.end_of(start) == was.end_of(start) }
  }
}

// No address is sent to a known short link that it didn't already end at.
pub spec fn avoids_short_links(was: Site, now: Site) -> Bool {
  every start: Address {
    if was.is_short_link(now.end_of(start)) { was.end_of(start) == now.end_of(start) }
  }
}

pub spec fn keeps_sections(was: Site, now: Site) -> Bool {
  every section: Text {
    now.forwards.sections.get(section) == was.forwards.sections.get(section)
  }
}

// The section forwards are as they were, and no address is sent to a known short link.
pub spec fn is_ordinary_edit(was: Site, now: Site) -> Bool {
  identical(now.forwards.sections, was.forwards.sections) and avoids_short_links(was, now)
}

// Every forward is as it was, and so is the end of every journey.
pub spec fn keeps_forwards(was: Site, now: Site) -> Bool {
  identical(now.forwards.sections, was.forwards.sections) and every start: Address {
    now.forwards.targets.get(start) == was.forwards.targets.get(start)
      and now.forwards.next(start) == was.forwards.next(start)
      and now.end_of(start) == was.end_of(start)
  }
}

// A short link stays known for just as long as its target is in print.
pub spec fn keeps_short_links(was: Site, now: Site) -> Bool {
  every name: Text, target: Text {
    now.has_short_link(name, target)
      == (was.has_short_link(name, target) and now.printed.has(target))
  }
}

// Whoever ended up at `from` now ends up at `to`, and no other working address is affected.
pub spec fn reroutes(was: Site, now: Site, from: Text, to: Text) -> Bool {
  every start: Address {
    if was.works(start) {
      now.end_of(start) == if was.end_of(start) == from { to } else { was.end_of(start) }
    }
  }
}

// The site has this section forward, and its others are as they were.
pub spec fn adds_section(was: Site, now: Site, new: SectionForward) -> Bool {
  not was.forwards.sections.has(new.section) and every section: Text {
    now.forwards.sections.get(section)
      == if section == new.section { some(new.target) } else { was.forwards.sections.get(section) }
  }
}
