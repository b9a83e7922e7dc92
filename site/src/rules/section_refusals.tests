// Compares the checks of section forwards with a plain model, which tries everything against
// everything else. A quicker check has to give the same refusals and remarks, in the same words.
import random { Rng }
import ./address { link_name, with_final_slash }
import ./forwards { Forwards }
import ./helpers { pick, section_forward }
import ./paste { Lists }
import ./refusal { Refusal }
import ./section_forwards { SectionForward, Target, pattern }
import ./site { Site }

const links = "bit.ly/a /p\nbit.ly/b /p\nbit.ly/a/c /p\nbit.ly/c/b/a /p"

const outside: List<Text> = [
  "https://bit.ly/a", "https://www.bit.ly/b/", "https://bit.ly/z", "https://shop.example/a",
]

fn draw_path(edit rng: Rng) -> Text {
  var path = pick(edit rng, ["/a", "/b", "/c", "/d", "/e"])
  for _ in 0..rng.below(3) { path.add(pick(edit rng, ["/a", "/b", "/c"])) }
  path
}

fn draw_section(edit rng: Rng) -> SectionForward {
  to = match rng.below(12) {
    0 => pick(edit rng, outside)
    1 => pick(edit rng, ["https://bit.ly/*", "https://bit.ly/a/*", "https://shop.example/*", "/*"])
    2 | 3 => draw_path(edit rng)
    else => "{draw_path(edit rng)}/*"
  }

  section_forward("{draw_path(edit rng)}/*", to)
}

// Removing and shortening change the order of the forwards, which decides what a refusal names.
fn change_at_random(edit rng: Rng, edit site: Site) {
  path = draw_path(edit rng)
  match rng.below(12) {
    0..=2 => site.add_forward(path, draw_path(edit rng))
    3 => site.add_forward(path, pick(edit rng, outside))
    4 => site.remove_forwards([path, "{path}/*"])
    5 => site.shorten_section("{path}/")
    6 => {
      site.add_page(path, "")
      site.delete_page(path)
    }
    else => site.add_section(draw_section(edit rng))
  }
}

fn draw_site(edit rng: Rng) -> Site {
  var site = Site("example.org")
  for _ in 0..5 + rng.below(45) {
    change_at_random(edit rng, edit site) catch Refusal(_) { continue }
  }

  site
}

fn plain_clash(all: Forwards, new: SectionForward) -> Refusal? {
  var onward: List<SectionForward> = [new], done = 0
  while done < onward.size {
    for section, target in all.sections {
      next = SectionForward { section, target }
      if onward[done].target.could_lie_beneath(section) and not onward.has(next) {
        onward.push(next)
      }
    }

    done += 1
  }

  if onward.first_where(it => it.target.could_lie_beneath(new.section)) is some(last) {
    return :leads_into_itself(new.section, last.section)
  }

  from = try all.targets.keys()
    .first_where(it => onward.any(by => by.target.could_be(it)) and circles(all, new, it))
  :section_loops(new.section, from)
}

fn circles(all: Forwards, new: SectionForward, start: Text) -> Bool {
  var here = copy start
  for _ in 0..=all.targets.size {
    end = all.destination(here)
    if all.gone.has(end) { return false }
    here = new.target.send(new.section, end) else return false
  }

  true
}

// An address for each way in which a section forward sends its visitors.
fn plain_samples(all: Forwards, names: [Text], section: Str, target: Target) -> List<Text> {
  if not target.keeps_rest { return [pattern(section)] }
  var start = copy target.address, landings = all.targets.keys() + all.gone.keys()
  for next, onward in all.sections {
    if target.could_lie_beneath(next) { landings.append(plain_samples(all, names, next, onward)) }
  }

  if link_name(start) is some(name) { (start, landings) = (with_final_slash(name), names) }
  [pattern(section)]
    + landings.filter(it => it.starts_with(start)).map(it => "{section}{it[start.size..]}")
}

fn every_sample(all: Forwards, names: [Text]) -> List<Text> {
  all.sections.into_list().flat_map(((section, to)) => plain_samples(all, names, section, to))
}

fn refusal_at(site: Site, ends: [Text]) -> Refusal? {
  name = try ends.filter_map(end => link_name(end)).first_where(it => site.short_links.has(it))
  :ends_at_short_link(name, "/p")
}

fn with_links(site: Site) -> Site { paste.read(site, Lists { printed: links }).site }

fn refusal_of(change: fn() fails Refusal) -> Refusal? {
  change() catch refusal { return refusal }
  none
}

test "a section forward is refused just as the plain model says" (seed: u32) {
  set_time_limit(120s)
  var rng = random.new(seed)
  site = with_links(draw_site(edit rng))
  all = site.forwards
  for _ in 0..20 {
    new = draw_section(edit rng)
    if all.sections.any((section, _) => new.section.starts_with(section)) { continue }
    ends = plain_samples(all, site.short_links.keys(), new.section, new.target)
      .filter(start => all.hop(start) is none and not site.retired.has(start))
      .filter_map(start => new.target.send(new.section, start).map(it => all.destination(it)))
    var changed = copy site
    expect refusal_of(() => changed.add_section(new))
      == (plain_clash(all, new) else refusal_at(site, ends))
  }
}

test "a removal is refused for the short link that the plain model names" (seed: u32) {
  set_time_limit(120s)
  var rng = random.new(seed)
  bare = draw_site(edit rng)
  site = with_links(bare)
  (all, names) = (site.forwards, site.short_links.keys())
  for from in all.written().keys() {
    paths = [from] + all.written().keys().filter(_ => rng.below(10) == 0)
    var rest = copy bare, changed = copy site
    rest.remove_forwards(paths) catch Refusal(_) { continue }
    ends = (paths + every_sample(all, names) + every_sample(rest.forwards, names))
      .filter(start => rest.forwards.destination(start) != all.destination(start))
      .map(start => rest.forwards.destination(start))
    expect refusal_of(() => changed.remove_forwards(paths)) == refusal_at(site, ends)
  }
}

test "a new short link's remark names the address that the plain model does" (seed: u32) {
  set_time_limit(120s)
  var rng = random.new(seed)
  reading = paste.read(draw_site(edit rng), Lists { printed: links })
  (all, names) = (reading.site.forwards, reading.site.short_links.keys())
  starts = all.targets.keys() + every_sample(all, names)
  expect reading.remarks.map(it => "{it.message.cut(',').0}") == names.filter_map(name => {
    start = try starts.first_where(it => link_name(all.destination(it)) == name)
    "{start} already ends at {name}"
  })
}
