// Works out where every known address leads, and what leads to each page.
import ./address { is_outside }
import ./changes { Link }
import ./section_forwards { is_section_pattern, pattern }
import ./site { Site }

pub table Outcome | label: Str {
  live            | "Live page"
  forwarded       | "One hop"
  chained         | "Chain"
  broken          | "Leads nowhere"
}

// `section` is that of the section forward that makes the first hop, if one does.
pub data Route { start: Text, end: Text, hops: Int, outcome: Outcome, section: Text? }

// Everything that sends visitors to one final address, whether directly or through forwards.
// `forwards` has each known address that's sent there, and each section forward's pattern.
pub data Inbound { forwards: List<Text> = [], links: List<Link> = [], printed: List<Text> = [] }

// A printed target whose journey ends at its own short link, which leads back to it.
pub data LinkLoop { target: Text, short_link: Text }

pub type Survey {
  // One for each page, and for each address on this site that a forward, a link or print
  // names or leads to.
  pub readonly routes: List<Route>,
  // The addresses where visitors are left with no page, starting with the most urgent.
  pub readonly dead_ends: List<Text>,
  // Each forward that takes two hops or more, with a section forward named by its pattern.
  pub readonly chains: List<Text>,
  inbound: Map<Text, Inbound>,
}

// A section forward's pattern may end at another pattern, which is no dead end.
pub fn route(site: Site, start: Text) -> Route {
  stops = site.forwards.journey(start)
  hops = stops.size - 1
  outcome: Outcome = match hops {
    _ if not site.arrives(start) and not is_section_pattern(stops[hops]) => :broken
    0 => :live
    1 => :forwarded
    else => :chained
  }

  Route { start, end: stops[hops], hops, outcome, section: site.forwards.sending_section(start) }
}

// A chain starts at an address's own forward or at a section forward's pattern, and may lead
// nowhere.
pub fn Route.is_chain(self) -> Bool {
  @hops > 1 and (@section is none or is_section_pattern(@start))
}

pub fn links(site: Site) -> List<Link> {
  site.pages.keys()
    .sorted()
    .flat_map(page => site.pages[page].links.map(target => Link { page, target }))
}

pub fn link_loops(site: Site) -> List<LinkLoop> {
  site.short_links.keys()
    .sorted()
    .flat_map(
      short_link => site.short_links[short_link]
        .filter(target => site.ends_at_link(target, short_link))
        .map(target => LinkLoop { target, short_link })
    )
}

pub fn Survey.new(site: Site) -> Survey {
  routes = known_addresses(site).map(start => route(site, start))
  inbound = gather_inbound(site, routes)
  var dead_ends = inbound.keys().filter(end => not site.arrives(end)).sorted()
  dead_ends.sort_by(
    end => (-inbound[end].printed.size, -inbound[end].links.size, -inbound[end].forwards.size)
  )
  section_routes = site.forwards.sections.keys().map(section => route(site, pattern(section)))
  Survey {
    routes,
    dead_ends,
    chains: (chain_starts(routes) + chain_starts(section_routes)).sorted(),
    inbound,
  }
}

pub fn Survey.inbound_to(self, end: Str) -> Inbound { @inbound.get(end) else Inbound {} }

fn chain_starts(routes: [Route]) -> List<Text> {
  routes.filter(it => it.is_chain()).map(it => it.start)
}

pub fn Inbound.summary(self) -> Text {
  var parts = List<Text>()
  if @printed.size > 0 {
    parts.push(@printed.size.with_noun("printed link", "printed links"))
  }

  if @links.size > 0 { parts.push(@links.size.with_noun("page link", "page links")) }
  if @forwards.size > 0 { parts.push(@forwards.size.with_noun("forward", "forwards")) }
  if parts.is_empty() { "Nothing leads here" } else { parts.join(", ") }
}

pub fn known_addresses(site: Site) -> List<Text> {
  var known = Set.of(site.pages.keys() + site.forwards.targets.keys() + site.printed.keys())
  known.extend(site.forwards.targets.values())
  for _, page in site.pages { known.extend(page.links) }
  for _, target in site.forwards.sections {
    if not target.keeps_rest { known.add(target.address) }
  }

  for start in known.filter(it => site.forwards.sending_section(it) is not none) {
    known.extend(site.forwards.journey(start))
  }

  known.into_list().filter(address => not is_outside(address)).sorted()
}

fn gather_inbound(site: Site, routes: [Route]) -> Map<Text, Inbound> {
  var forwarded = routes.filter_map(it => if it.hops > 0 { some(it.start) } else { none })
  for section, target in site.forwards.sections {
    if not target.keeps_rest { forwarded.push(pattern(section)) }
  }

  var inbound = Map<Text, Inbound>()
  for from in forwarded {
    inbound.get_or_insert(site.forwards.destination(from), Inbound {}).forwards.push(from)
  }

  for link in links(site) {
    inbound.get_or_insert(site.forwards.destination(link.target), Inbound {}).links.push(link)
  }

  for path in site.printed.keys().sorted() {
    inbound.get_or_insert(site.forwards.destination(path), Inbound {}).printed.push(path)
  }

  inbound
}
