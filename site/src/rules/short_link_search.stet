// Searches for the addresses whose journeys end at a known short link.
//
// A section forward covers endlessly many addresses, but sends them only so many ways, so the
// search follows a sample of each way. Sections that lead into each other multiply those ways, so
// it skips each folder that can't hold what it's looking for.
import ./address { is_outside, link_name, with_final_slash }
import ./forwards { Forwards }
import ./section_forwards { SectionForward, Target, pattern }

type ShortLinks = Map<Text, List<Text>>

// One address, or all those beneath a folder such as "/old/".
type Addresses = single(Text) | beneath(folder: Text)

// The first address whose journey ends at each of these short links, by the link's name.
pub fn first_to_each(all: Forwards, short_links: ShortLinks) -> Map<Text, Text> {
  var search = Search { all, links: Links { short_links } }
  for from, _ in all.targets { search.sample(from, _ => true) }
  for section, target in all.sections { search.walk(all, section, target, _ => true) }
  search.links.found
}

// The first of these short links at which a new section forward would make an address end.
pub fn end_by_adding(all: Forwards, short_links: ShortLinks, new: SectionForward) -> Text? {
  if short_links.is_empty() { return none }
  var search = Search { all, links: Links { short_links }, wants_one: true }
  start = new.target.address

  // This runs for each pasted line, and few registers have a forward to a short link's service.
  if not all.sections_reached(new.target).is_empty() and not search.links.meets_a_service(all) {
    return none
  }

  if not new.target.keeps_rest {
    search.sample(start, _ => true)
  } else {
    search.walk(all, start, new.target, landings => {
      :single(landing) = landings else return true
      sent = "{new.section}{landing[start.size..]}"
      all.hop(sent) is none and not all.gone.has(sent)
    })
  }

  search.first_end()
}

// The first of these short links at which an address ends only once these forwards are removed.
pub fn end_by_removing(
  was: Forwards,
  now: Forwards,
  short_links: ShortLinks,
  removed: [Text],
) -> Text? {
  // With no section forward to take over, a removal only cuts journeys short.
  claim if now.sections.is_empty() { result is none }

  if short_links.is_empty() or now.sections.is_empty() { return none }
  for start in removed {
    end = now.destination(start)
    if end != was.destination(start) and link_name(end) is some(name) and short_links.has(name) {
      return end
    }
  }

  var search = Search { all: now, links: Links { short_links }, wants_one: true }
  var rerouted_folders = Map<Text, Bool>()
  for ways in [was, now] {
    for section, target in ways.sections {
      search.walk(
        ways,
        section,
        target,
        it => may_lead_to(was, it, edit rerouted_folders, met => is_rerouted(was, now, met)),
      )
    }
  }

  search.first_end()
}

// Whether they meet a removed section forward that another takes over from. A single address also
// has to end somewhere new.
fn is_rerouted(was: Forwards, now: Forwards, addresses: Addresses) -> Bool {
  match addresses {
    :beneath(folder) => sections_meeting(was, folder).any(it => is_taken_over(now, it))
    :single(start) => {
      stops = was.journey(start)
      stops.any(stop => was.sending_section(stop) is some(it) and is_taken_over(now, it))
        and stops.last() != now.destination(start)
    }
  }
}

fn is_taken_over(now: Forwards, section: Text) -> Bool {
  not now.sections.has(section) and now.hop(pattern(section)) is not none
}

data Search {
  all: read Forwards,
  links: Links,
  wants_one: Bool = false,
  // Whether each folder that has been looked at may lead to a link that hasn't been found.
  folders: Map<Text, Bool> = Map(),
}

fn Search.first_end(self) -> Text? {
  @links.found.values().first().map(it => @all.destination(it))
}

// Samples the addresses beneath `from`, which `target` sends on through `ways`. Those are each that
// meets a short link, a forward of its own or a retired address. Patterns such as "/old/*" stand
// for all the others. `counts` is asked about a folder too, and says if any address in it might.
fn Search.walk(
  edit self,
  ways: Forwards,
  from: Str,
  target: Target,
  counts: fn(Addresses) -> Bool,
) {
  folder = Addresses.beneath(from)
  if not counts(folder) or not @may_find(folder) { return }
  @sample(pattern(from), counts)
  if not target.keeps_rest { return }

  (start, landings) = match link_name(target.address) {
    some(name) => (with_final_slash(name), @links.short_links.keys())
    none => (target.address, ways.targets.keys() + ways.gone.keys())
  }

  for landing in landings {
    if landing.strip_prefix(start) is some(rest) and not rest.is_empty() {
      @sample("{from}{rest}", counts)
    }
  }

  for section in ways.sections_reached(target) {
    deeper = section.strip_prefix(start) else ""
    @walk(ways, "{from}{deeper}", target_within(ways, section, start), counts)
  }
}

fn Search.sample(edit self, start: Text, counts: fn(Addresses) -> Bool) {
  single = Addresses.single(start)
  if not @may_find(single) or not counts(single) { return }
  @links.found[link_name(@all.destination(start)) else panic("it ends at a link")] = start

  // A folder may have led only to this link, so it's looked at again. One that led to none still
  // does.
  @folders.retain((_, may_lead) => not may_lead)
}

fn Search.may_find(edit self, addresses: Addresses) -> Bool {
  if @wants_one and not @links.found.is_empty() { return false }
  edit links = @links
  all = @all
  may_lead_to(all, addresses, edit @folders, it => links.has_unfound(all, it))
}

// The short links that are looked for.
data Links {
  short_links: read ShortLinks,
  // The first sample that ends at each link, by the link's name.
  found: Map<Text, Text> = Map(),
  // Whether each website that has been met has any of the links.
  services: Map<Text, Bool> = Map(),
}

// Whether a link that hasn't been found is at the end of this address's journey, or in this folder.
fn Links.has_unfound(edit self, all: Forwards, addresses: Addresses) -> Bool {
  match addresses {
    :single(start) => @name_on_a_service(all.destination(start)) is some(name)
      and @short_links.has(name)
      and not @found.has(name)
    :beneath(folder) => {
      start = with_final_slash(@name_on_a_service(folder) else return false)
      @short_links.any((link, _) => link.starts_with(start) and not @found.has(link))
    }
  }
}

fn Links.meets_a_service(edit self, all: Forwards) -> Bool {
  all.targets.any((_, to) => @is_on_a_service(to))
    or all.sections.any((_, target) => @is_on_a_service(target.address))
}

// Naming a link is slow, and most websites have no short link.
fn Links.name_on_a_service(edit self, url: Str) -> Text? {
  if @is_on_a_service(url) { link_name(url) } else { none }
}

fn Links.is_on_a_service(edit self, url: Str) -> Bool {
  if not is_outside(url) { return false }
  after_scheme = url.cut_text("//").1 else url
  host = after_scheme.cut('/').0
  if @services.get(host) is some(answer) { return answer }
  answer = link_name("https://{host}") is some(home)
    and @short_links.any((link, _) => link.starts_with(home))
  @services[host] = answer
  answer
}

// Whether these addresses, or any that their visitors may go on to, are ones that are looked for.
// `folders` keeps the answer for each folder, so it's only good for one `is_sought`.
fn may_lead_to(
  all: Forwards,
  addresses: Addresses,
  edit folders: Map<Text, Bool>,
  is_sought: fn(Addresses) -> Bool,
) -> Bool {
  :beneath(folder) = addresses else return is_sought(addresses)
  if folders.get(folder) is some(answer) { return answer }
  answer = is_sought(addresses)
    or all.own_reached(into_folder(folder)).any(address => is_sought(:single(address)))
    or sections_meeting(all, folder).any(section => {
      next = Addresses.given_by(target_within(all, section, folder))
      may_lead_to(all, next, edit folders, is_sought)
    })

  folders[folder] = answer
  answer
}

fn Addresses.given_by(take target: Target) -> Addresses {
  if target.keeps_rest { :beneath(target.address) } else { :single(target.address) }
}

// The sections that hold this folder or lie beneath it.
fn sections_meeting(all: Forwards, folder: Str) -> List<Text> {
  all.sections_reached(into_folder(folder))
}

// The target of a section forward that would send visitors all over this folder.
fn into_folder(folder: Str) -> Target { Target { address: folder, keeps_rest: true } }

// Where a section's forward sends those of its addresses that are also beneath this folder.
fn target_within(all: Forwards, section: Str, folder: Str) -> Target {
  target = all.sections[section]
  if folder.strip_prefix(section) is some(rest) { target.narrowed(rest) } else { target }
}
