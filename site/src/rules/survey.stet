// Works out where every known address leads, and what leads to each page.
import ./changes { Link }
import ./site { Site, is_outside }

pub table Outcome | label: Str {
  live            | "Live page"
  forwarded       | "One hop"
  chained         | "Chain"
  broken          | "Leads nowhere"
}

pub data Route { start: Text, end: Text, hops: Int, outcome: Outcome }

// Everything that sends visitors to one final address, whether directly or through forwards.
pub data Inbound { forwards: List<Text> = [], links: List<Link> = [], printed: List<Text> = [] }

pub type Survey {
  // One for each page, and for each address on this site that a forward, a link or print names.
  pub readonly routes: List<Route>,
  // The addresses where visitors are left with no page, starting with the most urgent.
  pub readonly dead_ends: List<Text>,
  inbound: Map<Text, Inbound>,
}

pub fn route(site: Site, start: Text) -> Route {
  stops = site.forwards.journey(start)
  hops = stops.size - 1
  outcome: Outcome = match hops {
    _ if not site.arrives(start) => :broken
    0 => :live
    1 => :forwarded
    else => :chained
  }

  Route { start, end: stops[hops], hops, outcome }
}

pub fn links(site: Site) -> List<Link> {
  site.pages.keys()
    .sorted()
    .flat_map(page => site.pages[page].links.map(target => Link { page, target }))
}

pub fn Survey.new(site: Site) -> Survey {
  inbound = gather_inbound(site)
  var dead_ends = inbound.keys().filter(end => not site.arrives(end)).sorted()
  dead_ends.sort_by(
    end => (-inbound[end].printed.size, -inbound[end].links.size, -inbound[end].forwards.size)
  )
  Survey { routes: known_addresses(site).map(start => route(site, start)), dead_ends, inbound }
}

pub fn Survey.inbound_to(self, end: Str) -> Inbound { @inbound.get(end) else Inbound {} }

// The forwards that can be shortened, including those whose chain leads nowhere.
pub fn Survey.chains(self) -> List<Text> { @routes.filter(it => it.hops > 1).map(it => it.start) }

pub fn Inbound.summary(self) -> Text {
  var parts = List<Text>()
  if @printed.size > 0 {
    parts.push(@printed.size.with_noun("printed link", "printed links"))
  }

  if @links.size > 0 { parts.push(@links.size.with_noun("page link", "page links")) }
  if @forwards.size > 0 { parts.push(@forwards.size.with_noun("forward", "forwards")) }
  if parts.is_empty() { "Nothing leads here" } else { parts.join(", ") }
}

pub fn known_addresses(site: Site) -> List<Text> {
  var known = Set.of(site.pages.keys() + site.forwards.targets.keys() + site.printed.keys())
  known.extend(site.forwards.targets.values())
  for _, page in site.pages { known.extend(page.links) }
  known.into_list().filter(address => not is_outside(address)).sorted()
}

fn gather_inbound(site: Site) -> Map<Text, Inbound> {
  var inbound = Map<Text, Inbound>()
  for from in site.forwards.targets.keys().sorted() {
    inbound.get_or_insert(site.forwards.destination(from), Inbound {}).forwards.push(from)
  }

  for link in links(site) {
    inbound.get_or_insert(site.forwards.destination(link.target), Inbound {}).links.push(link)
  }

  for path in site.printed.keys().sorted() {
    inbound.get_or_insert(site.forwards.destination(path), Inbound {}).printed.push(path)
  }

  inbound
}
