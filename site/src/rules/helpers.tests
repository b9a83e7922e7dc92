import random { Rng }
import ./changes
import ./paste { Lists }
import ./refusal { Refusal }
import ./section_forwards { SectionForward, Target }
import ./site { Site }

pub fn site_of(pages: Str = "", redirects: Str = "", links: Str = "", printed: Str = "") -> Site {
  paste.read(Site("example.org"), Lists { pages, redirects, links, printed }).site
}

// Takes the two as they're written, such as "/old/*" and "/new/*".
pub fn section_forward(from: Str, to: Str) -> SectionForward {
  target = Target { address: to.strip_suffix("*") else to, keeps_rest: to.ends_with("*") }
  SectionForward { section: from.strip_suffix("*") else panic("it's a pattern"), target }
}

// /news/old is retired, and then /news becomes /stories, with all that's beneath it.
pub fn renamed_news() -> Site {
  var site = site_of(pages: "/news\n/news/a\n/news/old")
  site.delete_page("/news/old")
  moves = changes.section_moves(site, "/news", "/stories")
  changes.apply(site, :move_section(moves, section_forward("/news/*", "/stories/*")))
}

pub const other_site = "https://other.example/a%20b?c=1&d=2#e"

pub fn pick(edit rng: Rng, choices: [Text]) -> Text { choices[rng.below(choices.size)] }

// Each path may be a page, retired, forwarded or unused, and may be in print. So there are chains,
// dead ends and printed links that are broken already.
pub fn draw_site(edit rng: Rng, paths: [Text]) -> Site {
  var site = Site("example.org")
  for path in paths {
    use_address(edit rng, edit site, path, paths) catch Refusal(_) { continue }
  }

  for path in paths {
    if rng.below(4) == 0 { site.mark_printed(path, "Poster of {path}") }
  }

  site
}

fn use_address(edit rng: Rng, edit site: Site, path: Text, paths: [Text]) {
  match rng.below(8) {
    0..=2 => {
      site.add_page(path, "First at {path}")
      site.set_links(path, [pick(edit rng, paths)])
    }
    3..=5 => site.add_forward(path, pick(edit rng, paths + [other_site]))
    6 => {
      site.add_page(path, "Once at {path}")
      site.delete_page(path)
    }
    else => {}
  }
}
