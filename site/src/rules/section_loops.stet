// Finds out whether a new section forward would make any address loop, though it covers endlessly
// many. If it doesn't lead into itself, a visitor can only come back to it by way of an ordinary
// forward, so it's enough to follow those.
import ./forwards { Forwards, first_hop }
import ./refusal { Refusal }
import ./section_forwards {
  Address, SectionForward, Target, deepest, is_beneath, lies_beneath, pattern, rest_of,
}
import ./walks { Rules, ends_within }

// Refuses a section forward that can't go with the forwards that there are.
pub fn refuse_clash(forwards: Forwards, new: SectionForward) {
  claim if succeeds {
    not forwards.sections.has(new.section) and not forwards.covers(new.section)
  }

  claim if succeeds { makes_no_loop(forwards, new) }

  if forwards.sections.get(new.section) is some(target) {
    fail Refusal.already_forwards(pattern(new.section), target.written())
  }

  if deepest(forwards.sections, new.section) is some(outer) {
    fail Refusal.beneath_section(pattern(new.section), outer, forwards.sections[outer].written())
  }

  if not is_entered(forwards, new) {
    prove every start: Address { settles(forwards, new, start, forwards.targets.size + 1) } by {
      if taken_on(forwards, new, start) is some(next) {
        staying_out(forwards, new.section, next, forwards.most_hops())
      }
    }

    return
  }

  onward = led_into(forwards, new)
  var reached = Set<Text>()
  for i, target in onward {
    invariant every from, _ in forwards.targets {
      if reaches(onward[..i], from) { reached.has(from) }
    }

    reached.extend(forwards.own_reached(target))
  }

  // A visitor who took more laps than there are ordinary forwards would have met one of them twice.
  for from, _ in forwards.targets {
    if reached.has(from) and not stops(forwards, new, from, forwards.targets.size) {
      fail Refusal.section_loops(new.section, from)
    }
  }

  prove every start: Address { settles(forwards, new, start, forwards.targets.size + 1) } by {
    if taken_on(forwards, new, start) is some(next) {
      reaching(forwards, new, onward, next, forwards.most_hops())
    }
  }
}

// Whether any forward, or the new one, could send a visitor beneath the new section.
fn is_entered(forwards: Forwards, new: SectionForward) -> Bool {
  new.target.could_lie_beneath(new.section)
    or forwards.sections.any((_, target) => target.could_lie_beneath(new.section))
    or forwards.targets.any((_, to) => is_beneath(to, new.section))
}

// The targets of the new section forward and of each that it leads into, directly or through
// others. It's refused if one leads back into it.
fn led_into(forwards: Forwards, new: SectionForward) -> List<Target> {
  claim if succeeds {
    result.has(new.target) and is_closed(forwards, result, result)
  }

  claim if succeeds {
    every it in result { not it.leads_beneath(new.section) }
  }

  var found = Targets { section: new.section }, done = 0
  found.add(new.section, new.target)
  while done < found.list.size {
    // Whatever the first `done` of them lead into has been found.
    invariant 0 <= done <= found.list.size and is_closed(forwards, found.list[..done], found.list)

    sections = forwards.sections_reached(found.list[done])
    for i, section in sections {
      invariant every it in sections[..i] {
        forwards.sections.get(it) is some(target) and found.list.has(target)
      }

      found.add(section, forwards.sections[section])
    }

    done += 1
  }

  found.list
}

// Targets that don't lead beneath `section`, each listed once. The sets have their addresses, since
// a browser looks up a text far faster than a record.
type Targets {
  section: Text,
  list: List<Target> = [],
  starts: Set<Text> = Set(),
  singles: Set<Text> = Set(),
}
  claim every it in @list { not it.leads_beneath(@section) }
  claim every address in @starts { @list.has(Target { address, keeps_rest: true }) }
  claim every address in @singles { @list.has(Target { address, keeps_rest: false }) }

fn Targets.add(edit self, from: Str, target: Target) {
  claim (old @list).is_prefix_of(@list) and @section == old @section
  claim if succeeds { @list.has(target) }

  if target.could_lie_beneath(@section) { fail Refusal.leads_into_itself(@section, from) }
  edit seen = if target.keeps_rest { @starts } else { @singles }
  if seen.add(target.address) { @list.push(target) }
}

// A lap follows the old forwards to their end, and then takes the new section forward from there.
fn stops(forwards: Forwards, new: SectionForward, start: Text, max_laps: Size) -> Bool {
  claim result == settles(forwards, new, start, max_laps)

  var here = copy start
  for laps in 0..max_laps + 1 {
    invariant settles(forwards, new, start, max_laps)
      == (laps <= max_laps and settles(forwards, new, here, max_laps - laps))

    end = forwards.destination(here)
    if forwards.gone.has(end) { return true }
    here = new.target.send(new.section, end) else return true
  }

  false
}

// Nothing below here runs.

pub spec fn makes_no_loop(was: Forwards, new: SectionForward) -> Bool {
  every start: Address { settles(was, new, start, was.targets.size + 1) }
}

// The visitor takes the new section forward at most this many times.
spec fn settles(was: Forwards, new: SectionForward, start: Text, laps: Int) -> Bool {
  decreases max(laps, 0)

  next = taken_on(was, new, start) else return true
  laps > 0 and settles(was, new, next, laps - 1)
}

spec fn taken_on(was: Forwards, new: SectionForward, start: Text) -> Text? {
  new_hop(was, new, was.end_of(start))
}

spec fn new_hop(was: Forwards, new: SectionForward, address: Text) -> Text? {
  opaque

  claim if result is some(next) {
    lies_beneath(address, new.section) and new.target.gives(next)
  }

  if was.gone.has(address) or not lies_beneath(address, new.section) { return none }
  new.target.place(rest_of(address, new.section))
}

spec fn reaches(onward: [Target], address: Text) -> Bool {
  any it in onward { it.gives(address) }
}

spec fn is_closed(was: Forwards, leading: [Target], all: [Target]) -> Bool {
  every it in leading {
    every section, target in was.sections {
      if section.bytes.last() == '/' and it.leads_beneath(section) { all.has(target) }
    }
  }
}

// Every hop is as it was, except that an address that had none may take the new section forward.
pub spec fn extends(was: Forwards, now: Rules, new: SectionForward) -> Bool {
  every address: Address {
    now.next(address) == was.next(address)
      or (not was.sends(address) and now.next(address) == new_hop(was, new, address))
  }
}

pub proof fn extending(was: Forwards, now: Rules, new: SectionForward) {
  require not was.covers(new.section) and not was.sections.has(new.section)
  require identical(now.targets, was.targets) and identical(now.gone, was.gone)
  require every section: Text {
    now.sections.get(section)
      == if section == new.section { some(new.target) } else { was.sections.get(section) }
  }

  claim extends(was, now, new)
}

// If no forward leads beneath a section, no journey from elsewhere ends there.
proof fn staying_out(was: Forwards, section: Text, start: Text, hops: Int) {
  require every _, target in was.sections { not target.leads_beneath(section) }
  require every _, to in was.targets { not lies_beneath(to, section) }
  require not lies_beneath(start, section) and hops >= 0 and ends_within(was.rules(), start, hops)
  claim not lies_beneath(was.end_of(start), section)
  decreases hops

  if was.next(start) is some(next) {
    first_hop(was, start, next)
    staying_out(was, section, next, hops - 1)
  }
}

// Whoever is sent on by the new section forward meets an ordinary forward, or never comes back.
proof fn reaching(was: Forwards, new: SectionForward, onward: [Target], start: Text, hops: Int) {
  require is_closed(was, onward, onward)
  require every it in onward { not it.leads_beneath(new.section) }
  require every from, _ in was.targets {
    if reaches(onward, from) { settles(was, new, from, was.targets.size) }
  }

  require reaches(onward, start) and hops >= 0 and ends_within(was.rules(), start, hops)
  claim settles(was, new, start, was.targets.size)
  decreases hops

  if not was.targets.has(start) and was.next(start) is some(next) {
    first_hop(was, start, next)
    reaching(was, new, onward, next, hops - 1)
  }
}

// A visitor who takes only so many laps takes only so many hops.
pub proof fn settling(
  was: Forwards,
  now: Rules,
  new: SectionForward,
  start: Text,
  laps: Int,
  hops: Int,
  most: Int,
) {
  require extends(was, now, new) and laps >= 0 and settles(was, new, start, laps)
  require hops >= 0 and ends_within(was.rules(), start, hops)
  require most >= hops + laps * (was.most_hops() + 1)
  claim ends_within(now, start, most)
  decreases (laps, hops)

  if was.next(start) is some(next) {
    first_hop(was, start, next)
    settling(was, now, new, next, laps, hops - 1, most - 1)
  } else if now.next(start) is some(next) {
    settling(was, now, new, next, laps - 1, was.most_hops(), most - 1)
  }
}
