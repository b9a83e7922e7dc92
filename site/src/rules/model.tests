// Compares bulk changes with a plain model, which makes its edits all at once and then looks at
// what happens to visitors. Unlike the claims, it says of every change whether it's accepted.
import random { Rng }
import ./changes { Change, Forward, Retirement }
import ./helpers { draw_site, other_site, pick }
import ./paste { Lists }
import ./site { Refusal, Site }

const paths: List<Text> = ["/a", "/b", "/c", "/d", "/e", "/f"]

data Model {
  titles: Map<Text, Text>,
  forwards: Map<Text, Text>,
  printed: Set<Text>,
  is_other_site_known: Bool,
}

fn Model.new(site: Site) -> Model {
  Model {
    titles: Map.of_pairs(site.pages.map((path, page) => (path, page.title))),
    forwards: site.forwards.targets,
    printed: Set.of(site.printed.keys()),
    is_other_site_known: not site.short_links.is_empty(),
  }
}

// Returns none for a loop.
fn Model.end(self, start: Text) -> Text? {
  var here = copy start
  for _ in 0..=paths.size { here = @forwards.get(here) else return here }
  none
}

fn Model.works(self, start: Text) -> Bool {
  @end(start) is some(end) and (@titles.has(end) or end == other_site)
}

// A forward that's set has to work, and can't end at a known short link.
fn Model.may_be_set(self, from: Text) -> Bool {
  @works(from) and not (@is_other_site_known and @end(from) == other_site)
}

// These return none for a change that should be refused.
fn Model.changed(self, change: Change) -> Model? {
  now = try match change {
    :move(moves) => @moved(moves)
    :combine(pages, into) => @combined(pages, into)
    :retire(retirements) => @retired(retirements)
    :forward(forwards) => @forwarded(forwards)
    :remove_forwards(gone) =>
      some(Model { ..self, forwards: @forwards.filter((from, _) => not gone.has(from)) })
    else => panic("no other change is drawn")
  }

  for link in @printed {
    if @works(link) and not now.works(link) { return none }
  }

  now
}

fn Model.moved(self, moves: [Forward]) -> Model? {
  var now = copy self
  for move in moves {
    if @titles.has(move.to) or (@works(move.to) and @end(move.to) != move.from) { return none }
    if moves.count(other => other.from == move.from or other.to == move.to) > 1 { return none }
    now.titles[move.to] = try @titles.get(move.from)
    now.titles.swap_remove(move.from)
    now.forwards[move.from] = move.to
    now.forwards.swap_remove(move.to)
  }

  now
}

fn Model.combined(self, pages: [Text], into: Text) -> Model? {
  if not @titles.has(into) { return none }
  @retired(pages.filter(page => page != into).map(page => Retirement { page, replacement: into }))
}

fn Model.retired(self, retirements: [Retirement]) -> Model? {
  var now = copy self
  for retirement in retirements {
    _ = try now.titles.swap_remove(retirement.page)
    if retirement.replacement is some(to) { now.forwards[retirement.page] = to }
  }

  if retirements.all(it => it.replacement is none or now.may_be_set(it.page)) { now } else { none }
}

// Forwards alone are made in turn, each to where its target leads by then.
fn Model.forwarded(self, forwards: [Forward]) -> Model? {
  var now = copy self
  for forward in forwards {
    now.forwards[forward.from] = forward.to
    if now.titles.has(forward.from) or not now.may_be_set(forward.from) { return none }
    now.forwards[forward.from] = try now.end(forward.from)
  }

  now
}

fn draw_change(edit rng: Rng, kind: Str) -> Change {
  pairs = List.filled_by(rng.below(4), _ => Forward {
    from: pick(edit rng, paths),
    to: pick(edit rng, paths + [other_site]),
  })

  match kind {
    "move" => :move(pairs)
    "combine" => :combine(pairs.map(it => it.from), pick(edit rng, paths))
    "retire" => :retire(pairs.map(it => Retirement {
      page: it.from,
      replacement: if rng.below(3) > 0 { it.to } else { none },
    }))
    "forward" => :forward(pairs)
    else => :remove_forwards(pairs.map(it => it.from))
  }
}

test "a bulk change is accepted just when the model's is, and leaves visitors where that does" (
  seed: u32,
) {
  set_time_limit(120s)
  kind = each("move", "combine", "retire", "forward", "remove")
  var rng = random.new(seed)
  drawn = draw_site(edit rng, paths)
  printed: Text = if rng.below(3) == 0 { "{other_site} {pick(edit rng, paths)}" } else { "" }
  before = paste.read(drawn, Lists { printed }).site
  for _ in 0..200 {
    change = draw_change(edit rng, kind)
    expected = Model(before).changed(change)
    after = Model(changes.apply(before, change)) catch Refusal(_) {
      expect expected is none
      continue
    }

    expect expected?.titles == after.titles and expected?.printed == after.printed
    for path in paths { expect expected?.end(path) == after.end(path) }
  }
}
