// Draws sessions of pastes, changes and reloads, and keeps its own list of the short links that
// should be known.
import json
import random { Rng }
import ./address
import ./changes { Change, Forward, Retirement }
import ./helpers { draw_site, pick }
import ./paste { Lists }
import ./refusal { Refusal }
import ./saved { Saved }
import ./site { Site }

const paths: List<Text> = ["/a", "/b", "/c", "/d", "/e"]

// Each row spells one link in several ways.
const spellings: List<List<Text>> = [
  ["https://bit.ly/fair", "http://www.Bit.ly/fair/?s=1", "//BIT.LY/fair#top"],
  ["https://bit.ly/Fair", "https://www.bit.ly/Fair/"],
  ["https://bücher.example", "http://BÜCHER.example/?p=1"],
]

const urls: List<Text> = spellings.flat_map(row => copy row)

data Pasted { url: Text, target: Text }

fn parsed(typed: Str) -> Text {
  address.parse(typed, "example.org") else panic("it's an address")
}

fn is_known(pasted: [Pasted], end: Str) -> Bool {
  row = spellings.first_where(it => it.any(url => parsed(url) == end)) else return false
  pasted.any(it => row.has(it.url))
}

fn changed(site: Site, change: Change) -> Site? {
  changes.apply(site, change) catch Refusal(_) { return none }
}

fn take_step(edit rng: Rng, site: Site, edit pasted: List<Pasted>) -> Site? {
  (from, url) = (pick(edit rng, paths), pick(edit rng, urls))
  to = parsed(pick(edit rng, paths + urls))
  match rng.below(10) {
    0 => {
      pasted.push(Pasted { url, target: from })
      paste.read(site, Lists { printed: "{url} {from} Bus" }).site
    }
    1 => {
      pasted.retain(it => it.target != from)
      changed(site, :unmark_printed([from]))
    }
    2 => paste.read(site, Lists { redirects: "{from} {to}" }).site
    3 => paste.read(site, Lists { printed: "{from} {to} Mug" }).site
    4 => changed(site, :forward([Forward { from, to }]))
    5 => changed(site, :mark_printed(from, "Mug", to))
    6 => changed(site, :retire([Retirement { page: from, replacement: to }]))
    7 => changed(site, :remove_forwards([from]))
    8 => changed(site, :shorten([from]))
    else => json.decode<Saved>(json.encode(Saved(site))).restore() else panic("it was just saved")
  }
}

test "nothing sends an address to a known short link, and any other link can be a target" (
  seed: u32,
) {
  set_time_limit(120s)
  var rng = random.new(seed), pasted = List<Pasted>()
  var site = draw_site(edit rng, paths)
  for _ in 0..30 {
    after = take_step(edit rng, site, edit pasted) else continue
    for path in paths {
      end = after.forwards.destination(path)
      expect end == site.forwards.destination(path) or not is_known(pasted, end)
    }

    site = after
    to = parsed(pick(edit rng, urls))
    expect (changed(site, :forward([Forward { from: "/new", to }])) is none) == is_known(pasted, to)
  }
}
