// Groups a site's addresses by the sections that they're in.
import ./address
import ./survey { Route }

pub data Group { key name: Text, routes: List<Route> }

// There's a group for each top section that has several addresses, largest first. The addresses
// that are left share a last group, and so do the sections past `max_groups`.
pub fn group_routes(routes: [Route], max_groups: Size) -> List<Group> {
  var by_section = Map<Text, List<Route>>()
  for route in routes {
    by_section.get_or_insert(address.top_section(route.start), []).push(route)
  }

  var groups = List<Group>(), others = List<Route>()
  for (name, members) in by_section.into_list().sorted_by(section => -section.1.size) {
    if members.size > 1 and groups.size < max_groups {
      groups.push(Group { name, routes: members })
    } else {
      others.extend(members)
    }
  }

  if not others.is_empty() { groups.push(Group { name: "Others", routes: others }) }
  for edit group in groups { group.routes.sort_by(route => -Int(route.outcome)) }
  groups
}

// Returns the pages and every section above them, whether or not that has a page of its own.
pub fn all_paths(pages: [Text]) -> List<Text> {
  var paths = Set<Text>()
  for page in pages {
    var next: Text? = page
    while next is some(path) and paths.add(path) { next = address.parent(path) }
  }

  paths.into_list().sorted()
}

expect all_paths(["/a/b/c", "/a/d"]) == ["/", "/a", "/a/b", "/a/b/c", "/a/d"]
