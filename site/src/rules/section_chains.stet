// Shortens a section forward's chain. Its pattern shows how most of its addresses go, but some may
// leave that chain on the way, and shortening mustn't change where any of them ends.
import ./address { is_outside }
import ./forward_edits { repointed, repoints_only }
import ./forwards { Forwards, first_hop }
import ./refusal { Refusal }
import ./section_forwards { Address, Target, deepest, is_deepest, lies_beneath, pattern, rest_of }
import ./walks { ends_within }

// Points a section forward straight at where its pattern ends.
pub fn shortened(all: Forwards, section: Text) -> Forwards {
  claim if succeeds {
    every start: Address { result.end_of(start) == all.end_of(start) }
  }

  claim if succeeds { repoints_only(all, result, section) }
  claim if succeeds and result.sections.get(section) is some(target) {
    is_straight(all, section, target)
  }

  current = all.sections.get(section) else return all
  if not section.ends_with("/") { panic("a section is kept with its final slash") }
  straight = final_target(all, section)
  fork = Fork { from: section, one: current, other: straight }
  if find_parting(all, section, fork) is some(start) { fail Refusal.changes_end(start) }

  now = repointed(all, section, straight)
  prove every start: Address { now.end_of(start) == all.end_of(start) } by {
    rejoining(all, now, fork, start, now.most_hops())
  }

  now
}

// An end on another website may have a * of its own, so it's the hops that say if the rest is kept.
fn final_target(all: Forwards, section: Text) -> Target {
  claim is_straight(all, section, result)

  stops = all.journey(pattern(section))
  end = stops[stops.size - 1]
  keeps_rest = stops[..stops.size - 1].all(
    stop => all.sending_section(stop) is some(by) and all.sections[by].keeps_rest
  )
  if keeps_rest and end.strip_suffix("*") is some(address) {
    Target { address, keeps_rest }
  } else {
    Target { address: end, keeps_rest: false }
  }
}

// Two ways of sending on the addresses that start with `from`.
data Fork { from: Text, one: Target, other: Target }

fn Fork.narrowed(self, folder: Str) -> Fork {
  claim result.from == @from + folder
  claim every rest: Address {
    result.one.place(rest) == @one.place(folder + rest)
      and result.other.place(rest) == @other.place(folder + rest)
  }

  Fork { from: @from + folder, one: @one.narrowed(folder), other: @other.narrowed(folder) }
}

// Follows both ways until they meet, and returns an address or a pattern whose two ends differ.
// Only the addresses that the section's own forward sends on count.
fn find_parting(all: Forwards, section: Text, fork: Fork) -> Text? {
  proved require all.sections.has(section) and lies_beneath(fork.from, section)
  claim if result is none { fork.always_meets(all, section) }

  if fork.one == fork.other { return none }
  next = onward(all, fork.one) else {
    if onward(all, fork.other) is none { return pattern(fork.from) }
    swapped = Fork { ..fork, one: fork.other, other: fork.one }
    prove every rest: Address {
      fork.meets(all, section, rest) == swapped.meets(all, section, rest)
    }

    return find_parting(all, section, swapped)
  }

  if fork.one.keeps_rest {
    if parting_at_own(all, section, fork) is some(start) { return start }
    if parting_deeper(all, section, fork) is some(start) { return start }
  }

  ahead = Fork { ..fork, one: next }

  // Everyone else takes the next hop, which doesn't change where they end.
  prove every rest: Address {
    if ahead.meets(all, section, rest) { fork.meets(all, section, rest) }
  } by {
    prove goes_on(all, fork.one, ahead.one, rest)
  }

  find_parting(all, section, ahead)
}

// Looks among those whom the first way brings to a forward of their own, or to a retired address.
fn parting_at_own(all: Forwards, section: Text, fork: Fork) -> Text? {
  claim if result is none {
    every rest: Address {
      if is_own(all, fork.one.address + rest) { fork.meets(all, section, rest) }
    }
  }

  rests = own_rests(all, fork.one.address)
  for i, rest in rests {
    invariant every it in rests[..i] { fork.meets(all, section, it) }

    start = fork.from + rest
    if all.sending_section(start) != section { continue }
    if all.destination(fork.one.with_rest(rest)) != all.destination(fork.other.with_rest(rest)) {
      return start
    }
  }

  none
}

// Looks among those whom the first way brings beneath a deeper section forward.
fn parting_deeper(all: Forwards, section: Text, fork: Fork) -> Text? {
  proved require all.sections.has(section) and lies_beneath(fork.from, section)
  claim if result is none {
    every deeper, _ in all.sections { fork.meets_beneath(all, section, deeper) }
  }

  for deeper, _ in all.sections {
    invariant every it, _ in all.sections { _rest.has(it) or fork.meets_beneath(all, section, it) }

    folder = deeper.strip_prefix(fork.one.address) else continue
    if folder.is_empty() or deepest(all.sections, fork.from + folder) != section { continue }
    narrower = fork.narrowed(folder)
    if find_parting(all, section, narrower) is some(start) { return start }
    prove every rest: Address {
      if lies_beneath(fork.one.address + rest, deeper) { fork.meets(all, section, rest) }
    } by {
      tail = rest_of(fork.one.address + rest, deeper)
      prove narrower.meets(all, section, tail)
    }
  }

  none
}

// Where this target's visitors go on to, unless they meet a forward or a retirement of their own,
// or a deeper section forward. Returns none if they stop.
fn onward(all: Forwards, target: Target) -> Target? {
  claim if result is some(next) {
    every rest: Address { goes_on(all, target, next, rest) }
  }

  if not target.keeps_rest {
    end = all.destination(target.address)
    return if end == target.address { none } else { Target { ..target, address: end } }
  }

  if is_outside(target.address) { return none }
  section = try deepest(all.sections, target.address)
  folder = target.address[section.size..]
  next = all.sections[section].narrowed(folder)
  prove every rest: Address { goes_on(all, target, next, rest) } by {
    if is_sent_by(all, target.address + rest, section) {
      first_hop(all, target.address + rest, next.place(rest))
    }
  }

  next
}

// What follows `start` in each address that has a forward of its own, or is retired.
fn own_rests(all: Forwards, start: Str) -> List<Text> {
  claim every rest: Address {
    if is_own(all, start + rest) { result.has(rest) }
  }

  var rests = List<Text>()
  for from, _ in all.targets {
    invariant every rest: Address {
      if all.targets.has(start + rest) { _rest.has(start + rest) or rests.has(rest) }
    }

    if from.strip_prefix(start) is some(rest) { rests.push(rest) }
  }

  for path in all.gone {
    invariant every rest: Address {
      if is_own(all, start + rest) { _rest.has(start + rest) or rests.has(rest) }
    }

    if path.strip_prefix(start) is some(rest) { rests.push(rest) }
  }

  rests
}

// Nothing below here runs.

// It's written just as Forwards shows the end of the section's pattern.
pub spec fn is_straight(all: Forwards, section: Text, target: Target) -> Bool {
  all.end_of(section + "*") == if target.keeps_rest { target.address + "*" } else { target.address }
}

// The address has a forward of its own, or is retired.
spec fn is_own(all: Forwards, address: Text) -> Bool {
  all.targets.has(address) or all.gone.has(address)
}

spec fn is_sent_by(all: Forwards, address: Text, section: Text) -> Bool {
  not is_own(all, address) and is_deepest(all.sections, address, section)
}

// Both ways end in one place, for the address that has this rest.
spec fn Fork.meets(self, all: Forwards, section: Text, rest: Text) -> Bool {
  opaque

  if is_sent_by(all, @from + rest, section) {
    all.end_of(@one.place(rest)) == all.end_of(@other.place(rest))
  }
}

spec fn Fork.always_meets(self, all: Forwards, section: Text) -> Bool {
  every rest: Address { @meets(all, section, rest) }
}

spec fn Fork.meets_beneath(self, all: Forwards, section: Text, deeper: Text) -> Bool {
  every rest: Address {
    if lies_beneath(@one.address + rest, deeper) and deeper.size > @one.address.size {
      @meets(all, section, rest)
    }
  }
}

// `next` takes this rest to the same end as `target`, unless something is in its way.
spec fn goes_on(all: Forwards, target: Target, next: Target, rest: Text) -> Bool {
  opaque

  all.end_of(target.place(rest)) == all.end_of(next.place(rest))
    or (target.keeps_rest
      and (is_own(all, target.address + rest) or any deeper, _ in all.sections {
        lies_beneath(target.address + rest, deeper) and deeper.size > target.address.size
      }))
}

// If each hop keeps a visitor's end, so does the whole journey.
proof fn rejoining(was: Forwards, now: Forwards, fork: Fork, start: Text, hops: Int) {
  require repoints_only(was, now, fork.from) and fork.always_meets(was, fork.from)
  require was.sections.get(fork.from) == fork.one and now.sections.get(fork.from) == fork.other
  require hops >= 0 and ends_within(now.rules(), start, hops)
  claim now.end_of(start) == was.end_of(start)
  decreases hops

  if is_sent_by(was, start, fork.from) {
    rest = rest_of(start, fork.from)
    prove fork.meets(was, fork.from, rest)
    prove is_deepest(now.sections, start, fork.from)
    prove was.next(start) == fork.one.place(rest) and now.next(start) == fork.other.place(rest)
  } else {
    prove now.next(start) == was.next(start)
  }

  if was.next(start) is some(next) { first_hop(was, start, next) }
  if now.next(start) is some(next) {
    first_hop(now, start, next)
    rejoining(was, now, fork, next, hops - 1)
  }
}
