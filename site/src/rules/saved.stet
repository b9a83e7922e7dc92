// A site as it's kept in the browser or in a backup file.
import json { Json }
import ./address
import ./forwards { has_same_journey, part_has_no_loop, untouched_journeys }
import ./refusal { Refusal }
import ./section_forwards { Address, Target, deepest_first }
import ./site { Page, Site, lists_target }
import ./walks

pub data SavedPage { title: Text, links: List<Text> }

pub data Saved {
  domain: Text,
  pages: Map<Text, SavedPage>,
  forwards: Map<Text, Text>,
  printed: Map<Text, Text>,
  retired: Map<Text, Text>,
  short_links: Map<Text, List<Text>> = Map(),
  sections: Map<Text, Target> = Map(),
}

pub data Reopened { saved: Saved, site: Site }

pub SavedPage is Json
pub Saved is Json

// The site has just what's saved here. A page's links are compared in any order, and an address
// that has a page or a forward doesn't count as retired.
pub spec fn Saved.describes(self, site: Site) -> Bool {
  site.domain == @domain and @has_short_links_of(site) and every path: Text {
    is_same_page(@pages.get(path), site.pages.get(path))
      and site.forwards.targets.get(path) == @forwards.get(path)
      and site.forwards.sections.get(path) == @sections.get(path)
      and site.printed.get(path) == @printed.get(path)
      and site.retired.get(path)
        == if @pages.has(path) or @forwards.has(path) { none } else { @retired.get(path) }
  }
}

// A short link's target only counts if it's in print.
spec fn Saved.has_short_links_of(self, site: Site) -> Bool {
  every name: Text, target: Text {
    site.has_short_link(name, target)
      == (@printed.has(target) and lists_target(@short_links, name, target))
  }
}

spec fn is_same_page(saved: SavedPage?, page: Page?) -> Bool {
  page?.title == saved?.title
    and every link: Text { page?.links.has(link) == saved?.links.has(link) }
}

// A register that comes back has the same printed links and short links, and every address has the
// same journey and works if it did. If it has no section forward, only an address's spelling can
// stop it from coming back.
pub proof fn survives_a_reload(site: Site) {
  claim if Saved(site) returns saved
      and saved.restore() returns restored
      and saved.is_well_spelled() returns is_well_spelled {
    match restored {
      some(back) => every start: Address {
        back.printed.get(start) == site.printed.get(start)
          and (every name: Text {
            back.has_short_link(name, start) == site.has_short_link(name, start)
          })
          and has_same_journey(site.forwards, back.forwards, start)
          and back.works(start) == site.works(start)
      }
      none => not is_well_spelled or not site.has_no_sections()
    }
  }

  if Saved(site) returns saved and saved.restore() returns some(back) {
    walks.reordering(site.forwards.sections, back.forwards.sections)
    prove every stop: Address { back.forwards.next(stop) == site.forwards.next(stop) }
    untouched_journeys(site.forwards, back.forwards)
  }
}

pub proof fn reads_back_from_json(saved: Saved) {
  claim json.try_decode<Saved>(json.encode(saved)) == saved
}

pub fn Saved.new(site: Site) -> Saved {
  claim result.describes(site)

  Saved {
    domain: site.domain,
    pages: Map.of_pairs(
      site.pages.map((path, page) => (path, SavedPage { title: page.title, links: page.links }))
    ),
    forwards: site.forwards.targets,
    printed: site.printed,
    retired: site.retired,
    short_links: site.short_links,
    sections: site.forwards.sections,
  }
}

// Reads the text of a stored register or a backup. Returns none if it isn't one, or breaks a rule.
pub fn reopen(text: Str) -> Reopened? {
  saved = try json.try_decode<Saved>(text)
  site = try saved.restore()
  Reopened { saved, site }
}

// A file may have been edited by hand, so the site is built again through its rules. Returns none
// if it breaks one.
pub fn Saved.restore(self) -> Site? {
  claim if result is some(site) { @describes(site) and @is_well_spelled() }

  // What was saved from a real site is never refused for a loop or a hidden page. With section
  // forwards, that's only tested.
  claim if @is_well_spelled() and @sections.is_empty() and any site: Site { @describes(site) } {
    result is not none
  }

  if not @is_well_spelled() { return none }
  @rebuild() catch Refusal(_) { return none }
}

pub fn Saved.is_well_spelled(self) -> Bool {
  @addresses().all(it => address.parse(it, @domain) == it)
    and @short_links.keys().all(name => address.is_link_name(name))
    and @sections.all(
      (section, target) => section_forwards.is_well_spelled(section, target, @domain)
    )
}

fn Saved.addresses(self) -> List<Text> {
  links = @pages.values().flat_map(page => page.links)
  @pages.keys() + @forwards.keys() + @forwards.values() + @printed.keys() + @retired.keys() + links
}

fn Saved.add_short_links(self, edit site: Site) {
  claim every name: Text, to: Text {
    site.has_short_link(name, to)
      == ((old site).has_short_link(name, to)
        or (site.printed.has(to) and lists_target(@short_links, name, to)))
  }

  for name, targets in @short_links {
    invariant every other: Text, to: Text {
      site.has_short_link(other, to)
        == ((old site).has_short_link(other, to)
          or (site.printed.has(to)
            and not _rest.has(other)
            and lists_target(@short_links, other, to)))
    }

    spec earlier = site
    for i, target in targets {
      invariant every other: Text, to: Text {
        site.has_short_link(other, to)
          == (earlier.has_short_link(other, to)
            or (site.printed.has(to) and other == name and targets[..i].has(to)))
      }

      site.add_short_link(name, target)
    }
  }
}

fn Saved.add_sections(self, edit site: Site) {
  proved require site.has_no_sections()
  claim if @sections.is_empty() { succeeds }
  claim if succeeds {
    every section: Text {
      site.forwards.sections.get(section) == @sections.get(section)
    }
  }

  for new in deepest_first(@sections) { site.add_section(new) }
}

fn Saved.rebuild(self) -> Site {
  claim if succeeds { @describes(result) }
  claim every original: Site {
    if @describes(original) and @sections.is_empty() { succeeds }
  }

  var site = Site(@domain)

  // Site's rules only retire a live page, so each of these is added and then deleted. That comes
  // first, since a printed link to the address would refuse the deletion.
  for path, title in @retired {
    invariant site.has_no_sections() and every other: Text { not site.forwards.targets.has(other) }
    invariant every other: Text {
      not site.pages.has(other)
        and site.retired.get(other) == if _rest.has(other) { none } else { @retired.get(other) }
    }

    site.add_page(path, title)
    site.delete_page(path)
  }

  for path, page in @pages {
    invariant site.has_no_sections() and every other: Text { not site.forwards.targets.has(other) }
    invariant every other: Text {
      if _rest.has(other) {
        not site.pages.has(other)
      } else {
        is_same_page(@pages.get(other), site.pages.get(other))
      }
    }

    invariant every other: Text {
      site.pages.has(other) or site.retired.get(other) == @retired.get(other)
    }

    site.add_page(path, page.title)
    site.set_links(path, page.links)
  }

  for from, to in @forwards {
    invariant site.has_no_sections()
    invariant every other: Text {
      site.forwards.targets.get(other) == if _rest.has(other) { none } else { @forwards.get(other) }
    }

    invariant every other: Text {
      site.pages.has(other)
        or site.forwards.targets.has(other)
        or site.retired.get(other) == @retired.get(other)
    }

    prove every original: Site {
      if @describes(original) { site.end_of(to) != from }
    } by {
      part_has_no_loop(original.forwards, site.forwards, from, to)
    }

    site.add_forward(from, to)
  }

  for path, note in @printed {
    invariant every other: Text {
      site.printed.get(other) == if _rest.has(other) { none } else { @printed.get(other) }
    }

    site.mark_printed(path, note)
  }

  @add_sections(edit site)
  @add_short_links(edit site)

  site
}
