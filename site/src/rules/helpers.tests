import ./paste { Lists }
import ./site { Site }

pub fn site_of(pages: Str = "", redirects: Str = "", links: Str = "", printed: Str = "") -> Site {
  paste.read(Site("example.org"), Lists { pages, redirects, links, printed }).site
}
