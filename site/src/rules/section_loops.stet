// Finds out whether a new section forward would make any address loop, though it covers endlessly
// many. If it doesn't lead into itself, a visitor can only come back to it by way of an ordinary
// forward, so it's enough to follow those.
import ./forwards { Forwards, first_hop }
import ./section_forwards { Address, SectionForward, deepest, lies_beneath, pattern, rest_of }
import ./site { Refusal }
import ./walks { Rules, ends_within }

// Refuses a section forward that can't go with the forwards that there are.
pub fn refuse_clash(forwards: Forwards, new: SectionForward) {
  claim if succeeds {
    not forwards.sections.has(new.section) and not forwards.covers(new.section)
  }

  claim if succeeds { makes_no_loop(forwards, new) }

  if forwards.sections.get(new.section) is some(target) {
    fail Refusal.already_forwards(pattern(new.section), target.written())
  }

  if deepest(forwards.sections, new.section) is some(outer) {
    fail Refusal.beneath_section(pattern(new.section), outer, forwards.sections[outer].written())
  }

  onward = led_into(forwards, new)
  if onward.first_where(it => it.target.could_lie_beneath(new.section)) is some(last) {
    fail Refusal.leads_into_itself(new.section, last.section)
  }

  // A visitor who took more laps than there are ordinary forwards would have met one of them twice.
  for from, _ in forwards.targets {
    if not onward.any(it => it.target.could_be(from)) { continue }
    if not stops(forwards, new, from, forwards.targets.size) {
      fail Refusal.section_loops(new.section, from)
    }
  }

  prove every start: Address { settles(forwards, new, start, forwards.targets.size + 1) } by {
    if taken_on(forwards, new, start) is some(next) {
      reaching(forwards, new, onward, next, forwards.most_hops())
    }
  }
}

// The new section forward, and each one that it leads into, directly or through others.
fn led_into(forwards: Forwards, new: SectionForward) -> List<SectionForward> {
  claim result.has(new) and is_closed(forwards, result, result)

  var found: List<SectionForward> = [new], done = 0
  while done < found.size {
    // Whatever the first `done` of them lead into has been found.
    invariant 0 <= done <= found.size and is_closed(forwards, found[..done], found)

    leading = copy found[done].target
    for section, target in forwards.sections {
      invariant every other, its in forwards.sections {
        if not _rest.has(other) and leading.leads_beneath(other) {
          found.has(SectionForward { section: other, target: its })
        }
      }

      if not leading.could_lie_beneath(section) { continue }
      next = SectionForward { section, target }
      if not found.has(next) { found.push(next) }
    }

    done += 1
  }

  found
}

// A lap follows the old forwards to their end, and then takes the new section forward from there.
fn stops(forwards: Forwards, new: SectionForward, start: Text, max_laps: Size) -> Bool {
  claim result == settles(forwards, new, start, max_laps)

  var here = copy start
  for laps in 0..max_laps + 1 {
    invariant settles(forwards, new, start, max_laps)
      == (laps <= max_laps and settles(forwards, new, here, max_laps - laps))

    end = forwards.destination(here)
    if forwards.gone.has(end) { return true }
    here = new.target.send(new.section, end) else return true
  }

  false
}

// Nothing below here runs.

pub spec fn makes_no_loop(was: Forwards, new: SectionForward) -> Bool {
  every start: Address { settles(was, new, start, was.targets.size + 1) }
}

// The visitor takes the new section forward at most this many times.
spec fn settles(was: Forwards, new: SectionForward, start: Text, laps: Int) -> Bool {
  decreases max(laps, 0)

  next = taken_on(was, new, start) else return true
  laps > 0 and settles(was, new, next, laps - 1)
}

spec fn taken_on(was: Forwards, new: SectionForward, start: Text) -> Text? {
  new_hop(was, new, was.end_of(start))
}

spec fn new_hop(was: Forwards, new: SectionForward, address: Text) -> Text? {
  opaque

  claim if result is some(next) {
    lies_beneath(address, new.section) and new.target.gives(next)
  }

  if was.gone.has(address) or not lies_beneath(address, new.section) { return none }
  new.target.place(rest_of(address, new.section))
}

spec fn reaches(onward: [SectionForward], address: Text) -> Bool {
  any it in onward { it.target.gives(address) }
}

spec fn is_closed(was: Forwards, leading: [SectionForward], all: [SectionForward]) -> Bool {
  every it in leading {
    every section, target in was.sections {
      if it.target.leads_beneath(section) { all.has(SectionForward { section, target }) }
    }
  }
}

// Every hop is as it was, except that an address that had none may take the new section forward.
pub spec fn extends(was: Forwards, now: Rules, new: SectionForward) -> Bool {
  every address: Address {
    now.next(address) == was.next(address)
      or (not was.sends(address) and now.next(address) == new_hop(was, new, address))
  }
}

pub proof fn extending(was: Forwards, now: Rules, new: SectionForward) {
  require not was.covers(new.section) and not was.sections.has(new.section)
  require identical(now.targets, was.targets) and identical(now.gone, was.gone)
  require every section: Text {
    now.sections.get(section)
      == if section == new.section { some(new.target) } else { was.sections.get(section) }
  }

  claim extends(was, now, new)
}

// Whoever is sent on by the new section forward meets an ordinary forward, or never comes back.
proof fn reaching(
  was: Forwards,
  new: SectionForward,
  onward: [SectionForward],
  start: Text,
  hops: Int,
) {
  require is_closed(was, onward, onward)
  require every it in onward { not it.target.leads_beneath(new.section) }
  require every from, _ in was.targets {
    if reaches(onward, from) { settles(was, new, from, was.targets.size) }
  }

  require reaches(onward, start) and hops >= 0 and ends_within(was.rules(), start, hops)
  claim settles(was, new, start, was.targets.size)
  decreases hops

  if not was.targets.has(start) and was.next(start) is some(next) {
    first_hop(was, start, next)
    reaching(was, new, onward, next, hops - 1)
  }
}

// A visitor who takes only so many laps takes only so many hops.
pub proof fn settling(
  was: Forwards,
  now: Rules,
  new: SectionForward,
  start: Text,
  laps: Int,
  hops: Int,
  most: Int,
) {
  require extends(was, now, new) and laps >= 0 and settles(was, new, start, laps)
  require hops >= 0 and ends_within(was.rules(), start, hops)
  require most >= hops + laps * (was.most_hops() + 1)
  claim ends_within(now, start, most)
  decreases (laps, hops)

  if was.next(start) is some(next) {
    first_hop(was, start, next)
    settling(was, now, new, next, laps, hops - 1, most - 1)
  } else if now.next(start) is some(next) {
    settling(was, now, new, next, laps - 1, was.most_hops(), most - 1)
  }
}
