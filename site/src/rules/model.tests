// Compares bulk changes with a plain model, which makes its edits all at once and then looks at
// what happens to visitors. Unlike the claims, it says of every change whether it's accepted.
import random { Rng }
import ./changes { Change, Forward, Retirement }
import ./helpers { draw_site, other_site, pick, section_forward }
import ./paste { Lists }
import ./refusal { Refusal }
import ./saved { Saved }
import ./site { Site }

const flat_paths: List<Text> = ["/a", "/b", "/c", "/d", "/e", "/f"]

// A section is written as "/old", and its target as "/new/*" or one address.
data Model {
  titles: Map<Text, Text>,
  forwards: Map<Text, Text>,
  sections: Map<Text, Text>,
  gone: Set<Text>,
  printed: Set<Text>,
  short_links: List<Text>,
}

fn Model.new(site: Site) -> Model {
  Model {
    titles: Map.of_pairs(site.pages.map((path, page) => (path, page.title))),
    forwards: site.forwards.targets,
    sections: Map.of_pairs(
      site.forwards.sections.map((section, to) => ("{section[..section.size - 1]}", to.written()))
    ),
    gone: Set.of(site.retired.keys()),
    printed: Set.of(site.printed.keys()),
    short_links: site.short_links.keys().map(name => "https://{name}"),
  }
}

fn is_under(path: Str, section: Str) -> Bool { path.starts_with("{section}/") }

fn Model.next(self, here: Text) -> Text? {
  if @forwards.has(here) or @gone.has(here) { return @forwards.get(here) }
  section = try @sections.keys().filter(it => is_under(here, it)).max_by(it => it.size)
  to = @sections[section]
  if to.strip_suffix("/*") is some(start) { "{start}{here[section.size..]}" } else { to }
}

// Returns none for a loop.
fn Model.end(self, start: Text) -> Text? {
  var here = copy start
  for _ in 0..60 { here = @next(here) else return here }
  none
}

fn Model.works(self, start: Text) -> Bool {
  @end(start) is some(end) and (@titles.has(end) or end.starts_with("https:"))
}

fn Model.ends_at_short_link(self, start: Text) -> Bool {
  @end(start) is some(end) and @short_links.has(end.cut('?').0)
}

// A forward that's set has to work, and can't end at a known short link.
fn Model.may_be_set(self, from: Text) -> Bool { @works(from) and not @ends_at_short_link(from) }

// The rests are as long as any that could meet a forward or a short link, and no rule has a z.
fn Model.covered_addresses(self) -> List<Text> {
  var found = List<Text>(), level = @sections.keys()
  for _ in 0..4 {
    found.append(level.map(path => "{path}/z"))
    level = level.flat_map(path => ["{path}/a", "{path}/b"])
    found.extend(level)
  }

  found
}

// These return none for a change that should be refused.
fn Model.changed(self, change: Change) -> Model? {
  now = try match change {
    :move(moves) => @moved(moves)
    :combine(pages, into) => @combined(pages, into)
    :retire(retirements) => @retired(retirements)
    :forward(forwards) => @forwarded(forwards)
    :remove_forwards(removed) => some(Model {
      ..self,
      forwards: @forwards.filter((from, _) => not removed.has(from)),
      sections: @sections.filter((from, _) => not removed.has("{from}/*")),
    })
    :add_page(path, title) => @with_page(path, title)
    :forward_section(new) => @with_section(new.section, new.target.written())
    :move_section(moves, rest) =>
      (try @moved(moves)).with_section(rest.section, rest.target.written())
    else => panic("no other change is drawn")
  }

  for link in @printed {
    if @works(link) and not now.works(link) { return none }
  }

  for start in @covered_addresses() + now.covered_addresses() {
    end = try now.end(start)
    if now.titles.has(start) and now.sections.keys().any(it => is_under(start, it)) { return none }
    if now.ends_at_short_link(start) and @end(start) != end { return none }
  }

  now
}

fn Model.with_page(self, path: Text, title: Text) -> Model? {
  if @titles.has(path) or @forwards.has(path) { return none }
  var now = copy self
  now.titles[path] = title
  now
}

fn Model.with_section(self, from: Str, to: Text) -> Model? {
  section: Text = from[..from.size - 1]
  if @sections.keys().any(it => it == section or is_under(section, it)) { return none }
  var now = copy self
  now.sections[section] = to
  if now.leads_into_itself(section) { return none }
  if to.ends_with("*") or @may_be_set(to) { now } else { none }
}

fn Model.leads_into_itself(self, section: Text) -> Bool {
  var reached: List<Text> = [section]
  for _ in 0..@sections.size {
    reached = @sections.keys().filter(it => reached.any(by => could_lie_under(@sections[by], it)))
    if reached.has(section) { return true }
  }

  false
}

// The section goes to where its pattern ends, unless that changes where any address ends.
fn Model.shortened(self, section: Text) -> Model {
  var now = copy self
  now.sections[section] = @end("{section}/*") else panic("a register has no loop")
  keeps_ends = @covered_addresses().all(start => now.end(start) == @end(start))
  if keeps_ends and not now.leads_into_itself(section) { now } else { self }
}

fn could_lie_under(to: Str, section: Str) -> Bool {
  is_under(to, section) or (to.strip_suffix("/*") is some(start) and is_under(section, start))
}

fn Model.moved(self, moves: [Forward]) -> Model? {
  var now = copy self
  for move in moves {
    if @titles.has(move.to) or (@works(move.to) and @end(move.to) != move.from) { return none }
    if moves.count(other => other.from == move.from or other.to == move.to) > 1 { return none }
    now.titles[move.to] = try @titles.get(move.from)
    now.titles.swap_remove(move.from)
    now.forwards[move.from] = move.to
    now.forwards.swap_remove(move.to)
  }

  now
}

fn Model.combined(self, pages: [Text], into: Text) -> Model? {
  if not @titles.has(into) { return none }
  @retired(pages.filter(page => page != into).map(page => Retirement { page, replacement: into }))
}

fn Model.retired(self, retirements: [Retirement]) -> Model? {
  var now = copy self
  for retirement in retirements {
    _ = try now.titles.swap_remove(retirement.page)
    if retirement.replacement is some(to) {
      now.forwards[retirement.page] = to
    } else {
      now.gone.add(retirement.page)
    }
  }

  if retirements.all(it => it.replacement is none or now.may_be_set(it.page)) { now } else { none }
}

// Forwards alone are made in turn, each to where its target leads by then.
fn Model.forwarded(self, forwards: [Forward]) -> Model? {
  var now = copy self
  for forward in forwards {
    now.forwards[forward.from] = forward.to
    if now.titles.has(forward.from) or not now.may_be_set(forward.from) { return none }
    now.forwards[forward.from] = try now.end(forward.from)
  }

  now
}

fn draw_change(edit rng: Rng, kind: Str, paths: [Text]) -> Change {
  pairs = List.filled_by(rng.below(4), _ => Forward {
    from: pick(edit rng, paths),
    to: pick(edit rng, paths + [other_site]),
  })

  match kind {
    "move" => :move(pairs)
    "combine" => :combine(pairs.map(it => it.from), pick(edit rng, paths))
    "retire" => :retire(pairs.map(it => Retirement {
      page: it.from,
      replacement: if rng.below(3) > 0 { it.to } else { none },
    }))
    "forward" => :forward(pairs)
    else => :remove_forwards(pairs.map(it => it.from))
  }
}

test "a bulk change is accepted just when the model's is, and leaves visitors where that does" (
  seed: u32,
) {
  set_time_limit(120s)
  kind = each("move", "combine", "retire", "forward", "remove")
  var rng = random.new(seed)
  drawn = draw_site(edit rng, flat_paths)
  printed: Text = if rng.below(3) == 0 { "{other_site} {pick(edit rng, flat_paths)}" } else { "" }
  before = paste.read(drawn, Lists { printed }).site
  for _ in 0..200 {
    change = draw_change(edit rng, kind, flat_paths)
    expected = Model(before).changed(change)
    after = Model(changes.apply(before, change)) catch Refusal(_) {
      expect expected is none
      continue
    }

    expect expected?.titles == after.titles and expected?.printed == after.printed
    for path in flat_paths { expect expected?.end(path) == after.end(path) }
  }
}

const nested_paths: List<Text> = ["/a", "/a/a", "/a/b", "/b", "/b/a", "/b/b", "/c", "/c/a", "/c/b"]
const elsewhere: List<Text> = ["https://bit.ly/a", "https://bit.ly/b", "https://bit.ly"]

fn draw_section_change(edit rng: Rng, site: Site) -> Change {
  (from, to) = (pick(edit rng, nested_paths), pick(edit rng, nested_paths + elsewhere))
  whole = section_forward("{from}/*", "{to}/*")
  patterns = site.forwards.sections.keys().map(section => "{section}*")
  match rng.below(14) {
    0..=3 => :forward_section(whole)
    4 if to != "https://bit.ly" => :forward_section(section_forward("{from}/*", to))
    5 if to.starts_with("/") => :move_section(changes.section_moves(site, from, to), whole)
    6 => :add_page(from, "New")
    7..=9 => draw_change(edit rng, "remove", [from] + site.forwards.targets.keys() + patterns)
    else => draw_change(edit rng, pick(edit rng, ["move", "retire", "forward"]), nested_paths)
  }
}

test "with section forwards too, a change is accepted just when the model's is, and lasts" (
  seed: u32,
) {
  set_time_limit(120s)
  var rng = random.new(seed)
  var site = draw_site(edit rng, nested_paths)
  for step in 0..40 {
    if step % 10 == 5 {
      printed = "bit.ly/{pick(edit rng, ["a", "b/a"])} {pick(edit rng, nested_paths)}"
      redirects = "{pick(edit rng, nested_paths)} {pick(edit rng, nested_paths + elsewhere[..2])}"
      site = paste.read(site, Lists { redirects, printed }).site
    }

    before = Model(site)
    change = draw_section_change(edit rng, site)
    expected = before.changed(change)
    site = changes.apply(site, change) catch Refusal(_) {
      expect expected is none
      continue
    }

    expect expected?.titles == Model(site).titles
    back = Saved(site).restore() else panic("it was just saved")
    for path in nested_paths + Model(site).covered_addresses() {
      expect expected?.end(path) == site.forwards.destination(path)
      expect back.forwards.journey(path) == site.forwards.journey(path)
    }
  }
}

// Most of its section forwards lead into others, and some addresses leave those chains on the way.
fn draw_chains(edit rng: Rng) -> Site {
  paths = nested_paths + ["/d", "/d/a", "/d/b", "/b/a/a", "/c/a/b"]
  var site = draw_site(edit rng, paths.filter(_ => rng.below(3) == 0))
  for _ in 0..16 {
    (from, to) = (pick(edit rng, paths), pick(edit rng, paths + elsewhere[..1]))
    target = if rng.below(4) == 0 { copy to } else { "{to}/*" }
    site.add_section(section_forward("{from}/*", target)) catch Refusal(_) { continue }
  }

  site
}

test "a section forward is shortened just when the model's is, and to the same target" (seed: u32) {
  set_time_limit(120s)
  var rng = random.new(seed)
  site = draw_chains(edit rng)
  for section, _ in Model(site).sections {
    expect Model(changes.apply(site, :shorten(["{section}/*"]))) == Model(site).shortened(section)
  }
}

test "shortening everything moves no end, leaves only what the model does, and lasts" (seed: u32) {
  set_time_limit(120s)
  var rng = random.new(seed)
  site = draw_chains(edit rng)
  shortened = changes.apply(site, :shorten(site.forwards.written().keys()))
  (before, after) = (Model(site), Model(shortened))
  for start in before.covered_addresses() + before.forwards.keys() {
    expect after.end(start) == before.end(start)
  }

  for section, _ in before.sections { expect after.shortened(section) == after }
  expect Saved(shortened).restore().map(back => Model(back)) == after
}
