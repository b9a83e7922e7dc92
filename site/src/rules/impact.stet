// Compares a site before and after a change, for the editor to read before she saves it.
import ./changes { Forward }
import ./site { Site }
import ./survey { Survey }

pub data Impact {
  added: List<Forward> = [],
  repointed: List<Forward> = [],
  removed: List<Forward> = [],
  // Each forward that's removed, with where a section forward sends its visitors instead.
  taken_over: List<Forward> = [],
  // Each printed link that ends somewhere new, with where that is.
  printed: List<Forward> = [],
  new_dead_ends: List<Text> = [],
}

pub fn Impact.new(before: Site, after: Site) -> Impact {
  var impact = Impact {}
  (earlier, later) = (before.forwards.written(), after.forwards.written())
  for forward in sorted_forwards(later) {
    match earlier.get(forward.from) {
      none => impact.added.push(forward)
      some(was) => if was != forward.to { impact.repointed.push(forward) }
    }
  }

  for from in after.printed.keys().sorted() {
    to = after.forwards.destination(from)
    if to != before.forwards.destination(from) { impact.printed.push(Forward { from, to }) }
  }

  impact.removed = sorted_forwards(earlier).filter(it => not later.has(it.from))
  impact.taken_over =
    impact.removed.filter_map(it => after.forwards.hop(it.from).map(to => Forward { ..it, to }))
  known = Set.of(Survey(before).dead_ends)
  impact.new_dead_ends = Survey(after).dead_ends.filter(end => not known.has(end))
  impact
}

fn sorted_forwards(targets: Map<Text, Text>) -> List<Forward> {
  targets.keys().sorted().map(from => Forward { from, to: targets[from] })
}
