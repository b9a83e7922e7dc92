// A website's pages, forwards and printed links. Other modules can't write these fields, so the
// claims below hold for whatever a dialog, a paste or a saved file does.
import ./address { is_outside, is_path, link_name }
import ./forward_edits { keeps_other_sections, lacks_only, repoints_only }
import ./forwards { Forwards }
import ./refusal { Refusal }
import ./section_chains
import ./section_forwards { Address, SectionForward, Target, deepest, is_beneath, pattern }
import ./section_loops
import ./short_link_search

part site_promises

pub data Page { title: Text, links: List<Text> = [] }

pub type Site {
  pub readonly domain: Text,
  pub readonly pages: Map<Text, Page> = Map(),
  pub readonly forwards: Forwards = Forwards(),
  // Each printed address has a note of where it's printed.
  pub readonly printed: Map<Text, Text> = Map(),
  // The short links on other services, by `link_name`, each with the targets it was pasted with.
  pub readonly short_links: Map<Text, List<Text>> = Map(),
  // The titles of pages that were retired with no replacement, which help to suggest one later.
  pub readonly retired: Map<Text, Text> = Map(),
}
  // No forward hides a live page.
  claim every address, _ in @pages { not @forwards.targets.has(address) }
  claim every address, _ in @pages { not @forwards.covers(address) }
  // A retired address is copied out as gone, which would hide a page or a forward there.
  claim every address, _ in @retired {
    not @pages.has(address) and not @forwards.targets.has(address)
  }
  // No section forward sends on a retired address.
  claim every address: Text { @forwards.gone.has(address) == @retired.has(address) }
  // Only a forward's target or a link can be on another website.
  claim every address, _ in @pages { is_path(address) }
  claim every address, _ in @forwards.targets { is_path(address) }
  claim every section, _ in @forwards.sections { is_path(section) }
  claim every address, _ in @printed { is_path(address) }
  claim every address, _ in @retired { is_path(address) }
  // A short link is known only while it has a target in print.
  claim every _, targets in @short_links {
    not targets.is_empty() and every target in targets { @printed.has(target) }
  }
  claim every method { @domain == old @domain }
  claim every method { keeps_printed_links(old self, self) }
  claim every method {
    if (old self).has_no_sections() and @has_no_sections() { avoids_short_links(old self, self) }
  }

pub fn Site.new(domain: Str) -> Site { Site { domain } }

pub fn Site.arrives(self, address: Text) -> Bool {
  claim result == @works(address)

  end = @forwards.destination(address)
  @pages.has(end) or is_outside(end)
}

pub fn Site.knows_link(self, address: Text) -> Bool {
  claim result == @is_short_link(address)

  link_name(address) is some(name) and @short_links.has(name)
}

pub fn Site.ends_at_link(self, start: Text, name: Text) -> Bool {
  link_name(@forwards.destination(start)) == name
}

fn Site.refuse_short_link(self, end: Text) {
  claim fails == @is_short_link(end)

  if link_name(end) is some(name) and @short_links.get(name) is some(targets) {
    fail Refusal.ends_at_short_link(name, targets[0])
  }
}

// No page can be beneath a section forward, even where that sends nobody on.
pub fn Site.refuse_covered(self, address: Text) {
  claim fails == @forwards.covers(address)

  if deepest(@forwards.sections, address) is some(section) {
    fail Refusal.beneath_section(address, section, @forwards.sections[section].written())
  }
}

pub fn Site.add_page(edit self, address: Text, title: Str) {
  claim succeeds == (old self).can_add_page(address)
  claim if fails { identical(self, old self) } else { @pages.get(address)?.title == title }
  claim keeps_forwards(old self, self)
  claim every other: Text {
    other == address
      or (@pages.get(other) == (old @pages).get(other)
        and @retired.get(other) == (old @retired).get(other))
  }

  if is_outside(address) { fail Refusal.outside_site(address) }
  if @pages.has(address) { fail Refusal.already_a_page(address) }
  @refuse_covered(address)
  if @forwards.targets.get(address) is some(to) { fail Refusal.already_forwards(address, to) }
  @pages[address] = Page { title }
  @forwards.remove(address)
  @retired.swap_remove(address)
}

pub fn Site.set_links(edit self, address: Text, links: [Text]) {
  claim succeeds == (old @pages).has(address)
  claim every other: Text {
    other == address or @pages.get(other) == (old @pages).get(other)
  }

  claim if @pages.get(address) is some(page) {
    (old @pages).get(address)?.title == page.title
      and every link: Text { page.links.has(link) == links.has(link) }
  }

  edit page = @pages.get(address) else fail Refusal.not_a_page(address)
  page.links = Set.of(links).into_list()
}

pub fn Site.mark_printed(edit self, address: Text, note: Str) {
  claim succeeds == is_path(address)
  claim if succeeds { @printed.has(address) }
  claim if succeeds and not (old @printed).has(address) { @printed.get(address) == note }
  claim every other: Text {
    other == address or @printed.get(other) == (old @printed).get(other)
  }

  if is_outside(address) { fail Refusal.outside_site(address) }
  @printed[address] = join_notes(@printed.get(address) else "", note)
}

fn join_notes(earlier: Str, note: Str) -> Text {
  if note.is_empty() or "; {earlier}; ".contains("; {note}; ") {
    earlier
  } else if earlier.is_empty() {
    note
  } else {
    "{earlier}; {note}"
  }
}

// This does nothing unless the target is in print.
pub fn Site.add_short_link(edit self, name: Text, target: Text) {
  claim every link: Text, to: Text {
    @has_short_link(link, to)
      == ((old self).has_short_link(link, to)
        or (link == name and to == target and @printed.has(to)))
  }

  if not @printed.has(target) { return }
  edit targets = @short_links.get_or_insert(name, [])
  if not targets.has(target) { targets.push(target) }
}

pub fn Site.unmark_printed(edit self, addresses: [Text]) {
  claim every link: Text {
    @printed.has(link) == ((old @printed).has(link) and not addresses.has(link))
  }

  claim keeps_short_links(old self, self)

  for i, address in addresses {
    invariant every link: Text {
      @printed.has(link) == ((old @printed).has(link) and not addresses[..i].has(link))
    }

    @printed.swap_remove(address)
  }

  @short_links = still_in_print(@short_links, @printed)
}

fn still_in_print(links: Map<Text, List<Text>>, printed: Map<Text, Text>) -> Map<Text, List<Text>> {
  claim every _, targets in result { not targets.is_empty() }
  claim every name: Text, target: Text {
    lists_target(result, name, target)
      == (lists_target(links, name, target) and printed.has(target))
  }

  var kept = Map<Text, List<Text>>()
  for name, targets in links {
    invariant every other: Text, target: Text {
      lists_target(kept, other, target)
        == (not _rest.has(other) and lists_target(links, other, target) and printed.has(target))
    }

    in_print = targets.filter(target => printed.has(target))
    if not in_print.is_empty() { kept[name] = in_print }
  }

  kept
}

// Records a forward as it is, even if it leads nowhere, since a real site's redirects may.
pub fn Site.add_forward(edit self, from: Text, to: Text) {
  claim is_ordinary_edit(old self, self)
  claim succeeds
    == ((old self).is_free(from)
      and (old self).end_of(to) != from
      and not (old self).leads_to_short_link(to))
  claim if fails { identical(self, old self) } else { @forwards.targets.get(from) == to }
  claim forwards.edits_only(old @forwards, @forwards, from)
  claim every other: Text {
    other == from or @retired.get(other) == (old @retired).get(other)
  }

  claim identical(@pages, old @pages) and identical(@printed, old @printed)

  if is_outside(from) { fail Refusal.outside_site(from) }
  if @pages.has(from) { fail Refusal.hides_page(from) }
  if @forwards.targets.get(from) is some(target) { fail Refusal.already_forwards(from, target) }
  if @forwards.hop(from) is not none { @refuse_covered(from) }
  end = @forwards.destination(to)
  if end == from { fail Refusal.makes_loop(from, to) }
  @refuse_short_link(end)
  @forwards.add(from, to)
  @retired.swap_remove(from)
}

// Records a section forward as it is, even if its target leads nowhere.
pub fn Site.add_section(edit self, new: SectionForward) {
  claim if fails { identical(self, old self) } else { adds_section(old self, self, new) }
  claim keeps_ends(old self, self)

  @refuse_section(new)
  @forwards.add_section(new)
}

// Adds a section forward. A single target has to work, and the forward goes straight to its end.
pub fn Site.point_section(edit self, new: SectionForward) {
  claim if fails { identical(self, old self) } else { @forwards.sections.has(new.section) }
  claim keeps_ends(old self, self)

  if new.target.keeps_rest { return @add_section(new) }
  to = new.target.address
  @refuse_section(new)
  if not @arrives(to) { fail Refusal.leads_nowhere(to) }
  target = Target { address: @forwards.destination(to), keeps_rest: false }
  @add_section(SectionForward { ..new, target })
}

fn Site.refuse_section(self, new: SectionForward) {
  if is_outside(new.section) { fail Refusal.outside_site(pattern(new.section)) }
  if new.section == "/" { fail Refusal.whole_site }
  for page, _ in @pages {
    if is_beneath(page, new.section) { fail Refusal.hides_page(page) }
  }

  section_loops.refuse_clash(@forwards, new)
  if short_link_search.end_by_adding(@forwards, @short_links, new) is some(end) {
    @refuse_short_link(end)
  }
}

// Sends a dead end, or an existing forward, straight to the page that `to` leads to.
pub fn Site.point_forward(edit self, from: Text, to: Text) {
  claim is_ordinary_edit(old self, self)
  claim succeeds == (old self).can_forward(from, to)
  claim if succeeds { @forwards.targets.get(from) == (old self).end_of(to) }
  claim forwards.edits_only(old @forwards, @forwards, from)
  claim if fails {
    identical(self, old self)
  } else {
    @end_of(from) == (old self).end_of(to) and @works(from)
  }

  claim every start: Address {
    if (old self).works(start) { @works(start) }
  }

  claim identical(@pages, old @pages) and identical(@printed, old @printed)

  if is_outside(from) { fail Refusal.outside_site(from) }
  if @pages.has(from) { fail Refusal.hides_page(from) }
  end = @forwards.destination(to)
  @refuse_short_link(end)
  if @forwards.journey(to).has(from) { fail Refusal.makes_loop(from, to) }
  if not @arrives(to) { fail Refusal.leads_nowhere(to) }

  // The old forward has to go before the new one is added. Marking the address as gone keeps a
  // section forward from taking over in between, and adding clears that mark.
  @forwards.remove(from, is_gone: true)
  @forwards.add(from, end)
  @retired.swap_remove(from)
}

// A section forward is named by its pattern. They all go at once, since a section forward that
// takes over from one of them may lead through another.
pub fn Site.remove_forwards(edit self, paths: [Text]) {
  claim if (old self).has_no_sections() {
    @has_no_sections() and avoids_short_links(old self, self)
  }

  claim if (old self).has_no_sections() {
    succeeds or any path in paths { (old self).carries_print(path) }
  }

  claim if fails { identical(self, old self) } else { lacks_only(old @forwards, @forwards, paths) }
  claim keeps_other_sections(old @forwards, @forwards, paths)
  claim identical(@pages, old @pages) and identical(@printed, old @printed)

  rest = forward_edits.without(@forwards, paths)
  proof forwards.untouched_journeys(@forwards, rest)
  for link, _ in @printed {
    end = rest.destination(link)
    if @arrives(link) and not @pages.has(end) and not is_outside(end) {
      prove every stop: Address {
        if @has_no_sections()
            and @forwards.passes(link, stop)
            and rest.next(stop) != @forwards.next(stop) {
          paths.has(stop) and @carries_print(stop)
        }
      }

      fail Refusal.strands_printed(@first_removed(link, paths), link)
    }
  }

  if short_link_search.end_by_removing(@forwards, rest, @short_links, paths) is some(end) {
    @refuse_short_link(end)
  }

  @forwards = rest
}

// The first of these forwards that the link's journey takes.
fn Site.first_removed(self, link: Text, paths: [Text]) -> Text {
  @forwards.journey(link)
      .map(stop => @forwards.sending_section(stop).map(section => pattern(section)) else stop)
      .first_where(from => paths.has(from))
    else panic("only a removed forward changes a journey")
}

// Removes a forward if it leads nowhere, and otherwise does nothing.
pub fn Site.remove_dead_forward(edit self, from: Text) {
  proved require not @forwards.covers(from)
  claim (old self).works(from) or not @forwards.targets.has(from)
  claim every start: Address {
    if (old self).works(start) {
      @end_of(start) == (old self).end_of(start)
    } else {
      not @works(start)
    }
  }

  if @forwards.targets.has(from) and not @arrives(from) { @forwards.remove(from) }
}

pub fn Site.shorten(edit self, from: Text) {
  claim every start: Address { @end_of(start) == (old self).end_of(start) }
  claim identical(@pages, old @pages) and identical(@printed, old @printed)
  claim if (old @forwards.targets).has(from) { @forwards.targets.get(from) == @end_of(from) }

  @forwards.shorten(from)
}

pub fn Site.shorten_section(edit self, section: Text) {
  claim every start: Address { @end_of(start) == (old self).end_of(start) }
  claim repoints_only(old @forwards, @forwards, section)
  claim if fails { identical(self, old self) }
  claim if succeeds and @forwards.sections.get(section) is some(target) {
    section_chains.is_straight(old @forwards, section, target)
  }

  @forwards = section_chains.shortened(@forwards, section)
}

pub fn Site.move_page(edit self, from: Text, to: Text) {
  claim is_ordinary_edit(old self, self)
  claim succeeds == (old self).can_move(from, to)
  claim if fails { identical(self, old self) } else { reroutes(old self, self, from, to) }
  claim if succeeds { @pages.has(to) and @pages.get(to) == (old @pages).get(from) }
  claim if succeeds { not @pages.has(from) }
  claim every other, page in old @pages { other == from or @pages.get(other) == page }
  claim every other, _ in @pages { other == to or (old @pages).has(other) }
  claim every other, _ in @forwards.targets { other == from or (old @forwards.targets).has(other) }
  claim identical(@printed, old @printed)

  page = copy (@pages.get(from) else fail Refusal.not_a_page(from))
  if is_outside(to) { fail Refusal.outside_site(to) }
  if @pages.has(to) { fail Refusal.already_a_page(to) }
  @refuse_covered(to)
  end = @forwards.destination(to)
  if end != from and @arrives(to) { fail Refusal.already_forwards(to, end) }

  @forwards.remove(to)
  @forwards.add(from, to)
  @pages.swap_remove(from)
  @pages[to] = page
  @retired.swap_remove(to)
}

// Deletes a page, and sends its visitors to wherever `replacement` leads.
pub fn Site.replace_page(edit self, address: Text, replacement: Text) {
  claim is_ordinary_edit(old self, self)
  claim succeeds
    == ((old @pages).has(address)
      and (old self).works(replacement)
      and (old self).end_of(replacement) != address
      and not (old self).leads_to_short_link(replacement))
  claim if fails {
    identical(self, old self)
  } else {
    reroutes(old self, self, address, (old self).end_of(replacement))
  }

  claim if succeeds { not @pages.has(address) }
  claim identical(@retired, old @retired) and every other, _ in @pages { (old @pages).has(other) }
  claim every start: Address {
    if not (old self).works(start) { @end_of(start) == (old self).end_of(start) }
  }

  claim every start: Address {
    if (old self).works(start) { @works(start) }
  }

  claim every other, page in old @pages { other == address or @pages.get(other) == page }
  claim identical(@printed, old @printed)

  if not @pages.has(address) { fail Refusal.not_a_page(address) }
  end = @forwards.destination(replacement)
  if end == address { fail Refusal.makes_loop(address, replacement) }
  if not @arrives(replacement) { fail Refusal.leads_nowhere(replacement) }
  @refuse_short_link(end)
  @forwards.add(address, end)
  @pages.swap_remove(address)
}

// Deletes a page and leaves nothing in its place.
pub fn Site.delete_page(edit self, address: Text) {
  claim succeeds == ((old @pages).has(address) and not (old self).is_in_print(address))
  claim if fails { identical(self, old self) } else { not @pages.has(address) }
  claim every other: Text {
    @retired.has(other) == ((old @retired).has(other) or (succeeds and other == address))
  }

  claim keeps_forwards(old self, self)
  claim every other, _ in @pages { (old @pages).has(other) }
  claim every other, page in old @pages { other == address or @pages.get(other) == page }
  claim identical(@printed, old @printed)

  title = copy (@pages.get(address) else fail Refusal.not_a_page(address)).title
  for link, _ in @printed {
    if @forwards.destination(link) == address { fail Refusal.strands_printed(address, link) }
  }

  @pages.swap_remove(address)
  @forwards.remove(address, is_gone: true)
  @retired[address] = title
}
