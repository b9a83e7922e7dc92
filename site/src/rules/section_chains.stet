// Shortens a section forward's chain. Its pattern shows how most of its addresses go, but some may
// leave that chain on the way, and shortening mustn't change where any of them ends.
import ./forwards { Forwards }
import ./section_forwards { Target, deepest, deepest_first, pattern }
import ./section_loops
import ./site { Refusal, is_outside }

// Points a section forward straight at where its pattern ends.
pub fn shortened(all: Forwards, section: Text) -> Forwards {
  current = all.sections.get(section) else return all
  straight = final_target(all, section)
  if find_parting(all, section, Fork { from: section, one: current, other: straight })
      is some(start) {
    fail Refusal.changes_end(start)
  }

  // It's added again as a reload would add it, which finds any loop.
  var rest = copy all
  var holders = rest.take_holders(section)
  holders[section] = straight
  for kept in deepest_first(holders) {
    section_loops.refuse_clash(rest, kept)
    rest.add_section(kept)
  }

  rest
}

// An end on another website may have a * of its own, so it's the hops that say if the rest is kept.
fn final_target(all: Forwards, section: Text) -> Target {
  stops = all.journey(pattern(section))
  end = stops[stops.size - 1]
  keeps_rest = stops[..stops.size - 1].all(
    stop => all.sending_section(stop) is some(by) and all.sections[by].keeps_rest
  )
  if keeps_rest and end.strip_suffix("*") is some(address) {
    Target { address, keeps_rest }
  } else {
    Target { address: end, keeps_rest: false }
  }
}

// Two ways of sending on the addresses that start with `from`.
data Fork { from: Text, one: Target, other: Target }

fn Fork.narrowed(self, folder: Str) -> Fork {
  Fork { from: @from + folder, one: @one.narrowed(folder), other: @other.narrowed(folder) }
}

// Follows both ways until they meet, and returns an address or a pattern whose two ends differ.
// Only the addresses that the section's own forward sends on count.
fn find_parting(all: Forwards, section: Text, fork: Fork) -> Text? {
  if fork.one == fork.other { return none }
  next = onward(all, fork.one) else {
    if onward(all, fork.other) is none { return pattern(fork.from) }
    return find_parting(all, section, Fork { ..fork, one: fork.other, other: fork.one })
  }

  if fork.one.keeps_rest {
    for rest in own_rests(all, fork.one.address) {
      start = fork.from + rest
      if all.sending_section(start) != section { continue }
      if all.destination(fork.one.with_rest(rest)) != all.destination(fork.other.with_rest(rest)) {
        return start
      }
    }

    for deeper, _ in all.sections {
      folder = deeper.strip_prefix(fork.one.address) else continue
      if folder.is_empty() or deepest(all.sections, fork.from + folder) != section { continue }
      if find_parting(all, section, fork.narrowed(folder)) is some(start) { return start }
    }
  }

  find_parting(all, section, Fork { ..fork, one: next })
}

// Where this target's visitors go on to, unless they meet a forward or a retirement of their own,
// or a deeper section forward. Returns none if they stop.
fn onward(all: Forwards, target: Target) -> Target? {
  if not target.keeps_rest {
    end = all.destination(target.address)
    return if end == target.address { none } else { Target { ..target, address: end } }
  }

  if is_outside(target.address) { return none }
  section = try deepest(all.sections, target.address)
  all.sections[section].narrowed(target.address[section.size..])
}

// What follows `start` in each address that has a forward of its own, or is retired.
fn own_rests(all: Forwards, start: Str) -> List<Text> {
  var rests = List<Text>()
  for from, _ in all.targets {
    if from.strip_prefix(start) is some(rest) { rests.push(rest) }
  }

  for path in all.gone {
    if path.strip_prefix(start) is some(rest) { rests.push(rest) }
  }

  rests
}
