// A section forward covers endlessly many addresses, but sends them only so many ways. The rule on
// short links is checked by following a sample of each way. Sections that lead into each other
// multiply those ways, so the search skips each folder that can't hold what it's looking for.
// Here a Target also stands for the addresses that it gives, which are one, or a whole folder's.
import ./address { is_outside, link_name, with_final_slash }
import ./forwards { Forwards }
import ./section_forwards { SectionForward, Target, pattern }

type ShortLinks = Map<Text, List<Text>>

// The first address whose journey ends at each of these short links, by the link's name.
pub fn first_to_each(all: Forwards, short_links: ShortLinks) -> Map<Text, Text> {
  var search = Search { all, short_links }
  for from, _ in all.targets { search.sample(from, _ => true) }
  for section, target in all.sections { search.walk(all, section, target, _ => true) }
  search.found
}

// The first of these short links at which a new section forward would make an address end.
pub fn end_by_adding(all: Forwards, short_links: ShortLinks, new: SectionForward) -> Text? {
  var search = Search { all, short_links, wants_one: true }
  start = new.target.address

  // This runs for each pasted line, and few registers have a forward to a short link's service.
  if not all.sections_reached(new.target).is_empty() and not search.meets_a_service() {
    return none
  }

  if not new.target.keeps_rest {
    search.sample(start, _ => true)
  } else {
    search.walk(all, start, new.target, landing => {
      sent = "{new.section}{landing.address[start.size..]}"
      landing.keeps_rest or (all.hop(sent) is none and not all.gone.has(sent))
    })
  }

  search.first_end()
}

// The first of these short links at which an address ends only once a section forward is removed.
pub fn end_by_removing(was: Forwards, now: Forwards, short_links: ShortLinks) -> Text? {
  var search = Search { all: now, short_links, wants_one: true }, known = Map<Text, Bool>()
  for ways in [was, now] {
    for section, target in ways.sections {
      search.walk(
        ways,
        section,
        target,
        it => reaches(was, it, edit known, met => changes(was, now, met)),
      )
    }
  }

  search.first_end()
}

// Whether the target leads into a removed section forward that another takes over from. A single
// address also has to end somewhere new.
fn changes(was: Forwards, now: Forwards, target: Target) -> Bool {
  if target.keeps_rest {
    return was.sections_reached(target).any(it => is_taken_over(now, it))
  }

  stops = was.journey(target.address)
  stops.any(stop => was.sending_section(stop) is some(it) and is_taken_over(now, it))
    and stops.last() != now.destination(target.address)
}

fn is_taken_over(now: Forwards, section: Text) -> Bool {
  not now.sections.has(section) and now.hop(pattern(section)) is not none
}

data Search {
  all: read Forwards,
  short_links: read ShortLinks,
  wants_one: Bool = false,
  // The first sample that ends at each link, by the link's name.
  found: Map<Text, Text> = Map(),
  // Whether a folder may lead to a link that hasn't been found.
  known: Map<Text, Bool> = Map(),
  // Whether a website has any of the links.
  services: Map<Text, Bool> = Map(),
}

fn Search.first_end(self) -> Text? { @found.values().first().map(it => @all.destination(it)) }

// Samples the addresses beneath `from`, which `target` sends on through `ways`. Those are each that
// meets a short link, a forward of its own or a retired address. Patterns such as "/old/*" stand
// for all the others. `counts` is asked about a folder too, and says if any address in it might.
fn Search.walk(edit self, ways: Forwards, from: Str, target: Target, counts: fn(Target) -> Bool) {
  folder = Target { address: from, keeps_rest: true }
  if not counts(folder) or not @may_find(folder) { return }
  @sample(pattern(from), counts)
  if not target.keeps_rest { return }

  (start, landings) = match link_name(target.address) {
    some(name) => (with_final_slash(name), @short_links.keys())
    none => (target.address, ways.targets.keys() + ways.gone.keys())
  }

  for landing in landings {
    if landing.strip_prefix(start) is some(rest) and not rest.is_empty() {
      @sample("{from}{rest}", counts)
    }
  }

  for section in ways.sections_reached(target) {
    deeper = section.strip_prefix(start) else ""
    @walk(ways, "{from}{deeper}", onward(ways, section, start), counts)
  }
}

fn Search.sample(edit self, start: Text, counts: fn(Target) -> Bool) {
  single = Target { address: start, keeps_rest: false }
  if not @may_find(single) or not counts(single) { return }
  @found[link_name(@all.destination(start)) else panic("it ends at a link")] = start
  @known.retain((_, may_lead) => not may_lead)
}

fn Search.may_find(edit self, target: Target) -> Bool {
  if @wants_one and not @found.is_empty() { return false }
  var known = replace(edit @known, Map())
  answer = reaches(@all, target, edit known, it => @is_unfound_link(it))
  @known = known
  answer
}

fn Search.is_unfound_link(edit self, target: Target) -> Bool {
  end = if target.keeps_rest { target.address } else { @all.destination(target.address) }
  if not @is_on_a_service(end) { return false }
  name = link_name(end) else return false
  if not target.keeps_rest { return @short_links.has(name) and not @found.has(name) }
  start = with_final_slash(name)
  @short_links.any((link, _) => link.starts_with(start) and not @found.has(link))
}

fn Search.meets_a_service(edit self) -> Bool {
  all = @all
  all.targets.any((_, to) => @is_on_a_service(to))
    or all.sections.any((_, target) => @is_on_a_service(target.address))
}

// Naming a link is slow, and most websites have no short link.
fn Search.is_on_a_service(edit self, url: Str) -> Bool {
  if not is_outside(url) { return false }
  after_scheme = url.cut_text("//").1 else url
  host = after_scheme.cut('/').0
  if @services.get(host) is some(answer) { return answer }
  answer = link_name("https://{host}") is some(home)
    and @short_links.any((link, _) => link.starts_with(home))
  @services[host] = answer
  answer
}

// Whether the target, or any that its visitors may go on to, is one that's looked for. `known`
// keeps the answers for folders.
fn reaches(
  all: Forwards,
  target: Target,
  edit known: Map<Text, Bool>,
  is_sought: fn(Target) -> Bool,
) -> Bool {
  if not target.keeps_rest { return is_sought(target) }
  if known.get(target.address) is some(answer) { return answer }
  answer = is_sought(target)
    or all.own_reached(target).any(address => is_sought(Target { address, keeps_rest: false }))
    or all.sections_reached(target)
      .any(it => reaches(all, onward(all, it, target.address), edit known, is_sought))
  known[target.address] = answer
  answer
}

// Where a section's forward sends those of its addresses that are also beneath this folder.
fn onward(all: Forwards, section: Str, folder: Str) -> Target {
  target = all.sections[section]
  if folder.strip_prefix(section) is some(rest) { target.narrowed(rest) } else { target }
}
