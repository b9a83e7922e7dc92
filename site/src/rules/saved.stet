// A site as it's kept in the browser or in a backup file.
import json { Json }
import ./address
import ./site { Refusal, Site }

pub data SavedPage { title: Text, links: List<Text> }

pub data Saved {
  domain: Text,
  pages: Map<Text, SavedPage>,
  forwards: Map<Text, Text>,
  printed: Map<Text, Text>,
  retired: Map<Text, Text>,
}

pub SavedPage is Json
pub Saved is Json

pub fn Saved.new(site: Site) -> Saved {
  Saved {
    domain: site.domain,
    pages: Map.of_pairs(
      site.pages.map((path, page) => (path, SavedPage { title: page.title, links: page.links }))
    ),
    forwards: site.forwards.targets,
    printed: site.printed,
    retired: site.retired,
  }
}

// A file may have been edited by hand, so the site is built again through its rules. Returns none
// if it breaks one.
pub fn Saved.restore(self) -> Site? {
  if not @addresses().all(it => address.parse(it, @domain) == it) { return none }
  @rebuild() catch Refusal(_) { return none }
}

fn Saved.addresses(self) -> List<Text> {
  links = @pages.values().flat_map(page => page.links)
  @pages.keys() + @forwards.keys() + @forwards.values() + @printed.keys() + @retired.keys() + links
}

fn Saved.rebuild(self) -> Site {
  var site = Site(@domain)
  for path, title in @retired {
    site.add_page(path, title)
    site.delete_page(path)
  }

  for path, page in @pages {
    site.add_page(path, page.title)
    site.set_links(path, page.links)
  }

  for from, to in @forwards { site.add_forward(from, to) }
  for path, note in @printed { site.mark_printed(path, note) }
  site
}
