// What it means to follow forwards, and how each edit of the list changes where that ends. Nothing
// here runs. Each lemma is an induction that takes the visitor's first hop and then calls itself.
import ./section_forwards { Address, Target, is_deepest, lies_beneath, rest_of }

pub spec data Rules { targets: Map<Text, Text>, sections: Map<Text, Target>, gone: Set<Text> }

// An address's own forward wins over a section forward, and a retired address stays gone.
pub spec fn Rules.next(self, address: Text) -> Text? {
  if @targets.has(address) { return @targets.get(address) }
  if @gone.has(address) { none } else { section_hop(@sections, address) }
}

// The deepest section forward puts the rest of the address in its place.
pub spec fn section_hop(sections: Map<Text, Target>, address: Text) -> Text? {
  opaque

  claim if result is some(next) {
    any section, target in sections {
      is_deepest(sections, address, section) and target.gives(next)
    }
  }

  claim every section, target in sections {
    if is_deepest(sections, address, section) { result == target.place(rest_of(address, section)) }
  }

  section = try sections.keys().first_where(it => is_deepest(sections, address, it))
  sections[section].place(rest_of(address, section))
}

// Where a visitor is after `hops` forwards. One who isn't forwarded stays put.
pub spec fn after(rules: Rules, start: Text, hops: Int) -> Text {
  decreases max(hops, 0)

  if hops > 0 and rules.next(start) is some(next) { after(rules, next, hops - 1) } else { start }
}

pub spec fn ends_within(rules: Rules, start: Text, hops: Int) -> Bool {
  rules.next(after(rules, start, hops)) is none
}

// Whether a visitor is at `stop` at some time, counting the start, within `hops` forwards.
pub spec fn passes(rules: Rules, start: Text, stop: Text, hops: Int) -> Bool {
  decreases max(hops, 0)

  start == stop
    or (hops > 0 and rules.next(start) is some(next) and passes(rules, next, stop, hops - 1))
}

pub spec fn differ_only_at(was: Rules, now: Rules, from: Text) -> Bool {
  every other: Address { other == from or now.next(other) == was.next(other) }
}

pub spec fn is_part_of(some_of: Rules, whole: Rules) -> Bool {
  every here: Address {
    some_of.next(here) is none or some_of.next(here) == whole.next(here)
  }
}

// The order of the section forwards makes no difference.
pub proof fn reordering(one: Map<Text, Target>, other: Map<Text, Target>) {
  require every section: Text { one.get(section) == other.get(section) }
  claim every address: Address { section_hop(one, address) == section_hop(other, address) }
}

// If each section forward that's left is as it was, and so are those beneath it, no hop is new.
pub proof fn uncovering(was: Rules, now: Rules) {
  require identical(now.targets, was.targets) and identical(now.gone, was.gone)
  require every section, target in now.sections { was.sections.get(section) == target }
  require every outer, _ in now.sections {
    every inner, _ in was.sections {
      if lies_beneath(inner, outer) { now.sections.has(inner) }
    }
  }

  claim is_part_of(now, was)
}

// Once a journey has ended, more hops change nothing.
pub proof fn staying(rules: Rules, start: Text, hops: Int, more: Int) {
  require 0 <= hops <= more and ends_within(rules, start, hops)
  claim after(rules, start, more) == after(rules, start, hops)
  claim every stop: Address {
    passes(rules, start, stop, more) == passes(rules, start, stop, hops)
  }

  decreases hops

  if rules.next(start) is some(next) { staying(rules, next, hops - 1, more - 1) }
}

// A new forward doesn't affect a journey that ended somewhere else.
proof fn passing_by(was: Rules, now: Rules, from: Text, start: Text, hops: Int) {
  require differ_only_at(was, now, from) and was.next(from) is none
  require hops >= 0 and after(was, start, hops) != from
  claim after(now, start, hops) == after(was, start, hops)
  decreases hops

  if hops > 0 and was.next(start) is some(next) { passing_by(was, now, from, next, hops - 1) }
}

pub proof fn adding(
  was: Rules,
  now: Rules,
  from: Text,
  to: Text,
  start: Text,
  hops: Int,
  onward: Int,
) {
  require differ_only_at(was, now, from) and was.next(from) is none and now.next(from) == to
  require onward >= 0 and ends_within(was, to, onward) and after(was, to, onward) != from
  require hops >= 0 and ends_within(was, start, hops)
  claim after(now, start, hops + 1 + onward)
    == if after(was, start, hops) == from {
      after(was, to, onward)
    } else {
      after(was, start, hops)
    }

  decreases hops

  if was.next(start) is some(next) {
    adding(was, now, from, to, next, hops - 1, onward)
  } else if start == from {
    passing_by(was, now, from, to, onward)
    staying(now, to, onward, hops + onward)
  }
}

pub proof fn removing(was: Rules, now: Rules, from: Text, start: Text, hops: Int, most: Int) {
  require differ_only_at(was, now, from) and now.next(from) is none
  require 0 <= hops <= most and ends_within(was, start, hops)
  claim after(now, start, hops) == after(was, start, hops)
    or (after(now, start, hops) == from and after(was, start, hops) == after(was, from, most))
  decreases hops

  if start == from {
    staying(was, from, hops, most)
  } else if was.next(start) is some(next) {
    removing(was, now, from, next, hops - 1, most)
  }
}

// With more hops to take, a journey is as it was unless its end has gained one.
pub proof fn keeping(was: Rules, now: Rules, start: Text, hops: Int, more: Int) {
  require is_part_of(was, now) and 0 <= hops <= more and now.next(after(was, start, hops)) is none
  claim after(now, start, more) == after(was, start, hops)
  decreases hops

  if hops > 0 and was.next(start) is some(next) { keeping(was, now, next, hops - 1, more - 1) }
}

// With fewer hops to take, no journey is longer.
pub proof fn thinning(was: Rules, now: Rules, start: Text, hops: Int) {
  require is_part_of(now, was) and hops >= 0 and ends_within(was, start, hops)
  claim ends_within(now, start, hops)
  decreases hops

  if now.next(start) is some(next) { thinning(was, now, next, hops - 1) }
}

pub proof fn shortening(was: Rules, now: Rules, from: Text, start: Text, hops: Int, most: Int) {
  require differ_only_at(was, now, from)
    and was.next(from) is not none
    and now.next(from) == after(was, from, most)
  require 0 <= hops <= most and ends_within(was, start, hops)
  claim after(now, start, hops) == after(was, start, hops)
  decreases hops

  if start == from {
    staying(was, from, hops, most)
  } else if was.next(start) is some(next) {
    shortening(was, now, from, next, hops - 1, most)
  }
}

// If some of the forwards lead from `to` back to `from`, whoever they bring there never stops.
pub proof fn circling(
  whole: Rules,
  some_of: Rules,
  from: Text,
  to: Text,
  lap: Int,
  start: Text,
  ahead: Int,
  hops: Int,
) {
  require is_part_of(some_of, whole)
  require whole.next(from) == to and after(some_of, to, lap) == from
  require hops >= 0 and after(some_of, start, ahead) == from
  claim not ends_within(whole, start, hops)
  decreases hops

  if hops > 0 and whole.next(start) is some(next) {
    circling(
      whole,
      some_of,
      from,
      to,
      lap,
      next,
      if start == from { lap } else { ahead - 1 },
      hops - 1,
    )
  }
}
