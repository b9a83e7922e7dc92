// The forwarding list, which can never hold a loop.
import ./folders { Folders }
import ./section_forwards {
  Address, SectionForward, Target, deepest, lies_beneath, pattern, sent_on,
}
import ./section_loops
import ./walks { Rules, after, ends_within }

// `max_hops` is the evidence that there's no loop: a visitor who starts at any address has stopped
// being forwarded after that many hops. It exists only in proofs.
pub type Forwards {
  pub readonly targets: Map<Text, Text> = Map(),
  pub readonly sections: Map<Text, Target> = Map(),
  // The retired addresses, which no section forward sends on.
  pub readonly gone: Set<Text> = Set(),
  // These find what lies beneath a target. The first may still have a forward that was removed.
  target_folders: Folders = Folders(),
  section_folders: Folders = Folders(),
  max_hops: ProofOnly<Hops>,
}
  claim every from, _ in @targets { not @gone.has(from) }
  claim every from, _ in @targets { @target_folders.has(from) }
  claim every section, _ in @sections { @section_folders.has(section) }
  claim @max_hops.count >= 0
  claim every start: Address {
    ends_within(
      Rules { targets: @targets, sections: @sections, gone: @gone },
      start,
      @max_hops.count,
    )
  }

spec data Hops { count: Int }

pub fn Forwards.new() -> Forwards {
  claim result.targets.is_empty() and result.sections.is_empty() and result.gone.is_empty()

  Forwards { max_hops: proof_only(Hops { count: 0 }) }
}

pub spec fn Forwards.rules(self) -> Rules {
  Rules { targets: @targets, sections: @sections, gone: @gone }
}

pub spec fn Forwards.most_hops(self) -> Int {
  claim result >= 0 and every start: Address { ends_within(@rules(), start, result) }

  @max_hops.count
}

pub spec fn Forwards.next(self, address: Text) -> Text? { @rules().next(address) }

// The address is sent on, by a forward of its own or by a section forward.
pub spec fn Forwards.sends(self, address: Text) -> Bool { @next(address) is not none }

// The address lies beneath a section forward, whether or not that's what sends it on.
pub spec fn Forwards.covers(self, address: Text) -> Bool {
  any section, _ in @sections { lies_beneath(address, section) }
}

// No forward, section forward or retirement has changed, apart from those of this one address.
pub spec fn edits_only(was: Forwards, now: Forwards, from: Text) -> Bool {
  identical(now.sections, was.sections) and every other: Text {
    other == from
      or (now.targets.get(other) == was.targets.get(other)
        and now.gone.has(other) == was.gone.has(other))
  }
}

// Where a visitor ends up, by following the forwards one at a time until there are no more.
pub spec fn Forwards.end_of(self, start: Text) -> Text {
  claim not @sends(result)
  claim @sends(start) or result == start

  after(@rules(), start, @max_hops.count)
}

// Whether `stop` is on the journey from `start`, counting both of its ends.
pub spec fn Forwards.passes(self, start: Text, stop: Text) -> Bool {
  walks.passes(@rules(), start, stop, @max_hops.count)
}

pub fn Forwards.count(self) -> Int { @targets.size + @sections.size }

// Every forward as it's written, such as "/old/*" with "/new/*" for a section forward.
pub fn Forwards.written(self) -> Map<Text, Text> {
  var all = copy @targets
  for section, target in @sections { all[pattern(section)] = target.written() }
  all
}

pub fn Forwards.hop(self, address: Text) -> Text? {
  claim result == @next(address)

  if @targets.get(address) is some(target) { return target }
  if @gone.has(address) { none } else { sent_on(@sections, address) }
}

// The section whose forward sends this address on, if one does.
pub fn Forwards.sending_section(self, address: Text) -> Text? {
  if @targets.has(address) or @gone.has(address) { return none }
  try deepest(@sections, address)
}

// Includes each address with a forward of its own that this target could send a visitor to.
pub fn Forwards.own_reached(self, target: Target) -> List<Text> {
  claim every from, _ in @targets {
    if target.gives(from) { result.has(from) }
  }

  var found = List<Text>()
  if target.keeps_rest { found.extend(@target_folders.beneath(target.address)) }
  if @targets.has(target.address) { found.push(target.address) }
  found
}

// The sections whose forwards this target leads into. They're in the order of `sections`, since one
// can't be added after one that holds it.
pub fn Forwards.sections_reached(self, target: Target) -> List<Text> {
  claim every section, _ in @sections {
    if section.bytes.last() == '/' and target.leads_beneath(section) { result.has(section) }
  }

  address = target.address
  var found = List<Text>()
  if target.keeps_rest { found.extend(@section_folders.beneath(address)) }
  for i in reverse 0..address.size {
    invariant every section, _ in @sections {
      if section.bytes.last() == '/' and target.leads_beneath(section) and section.size > i {
        found.has(section)
      }
    }

    if address[i] == '/' and @sections.has(address[..i + 1]) { found.push(address[..i + 1]) }
  }

  found
}

// Returns every address that a visitor passes, from `start` to the end.
pub fn Forwards.journey(self, start: Text) -> List<Text> {
  claim terminates
  claim result.first() == start and result.last() == @end_of(start)
  claim every i in 1..result.size { @next(result[i - 1]) == result[i] }
  claim every stop: Address { result.has(stop) == @passes(start, stop) }

  var stops: List<Text> = [start], here = copy start
  spec var hops_left = @max_hops.count
  while @hop(here) is some(next) {
    invariant hops_left >= 0 and after(@rules(), here, hops_left) == @end_of(start)
    invariant stops.first() == start and stops.last() == here
    invariant every stop: Address {
      @passes(start, stop) == (stops.has(stop) or walks.passes(@rules(), here, stop, hops_left))
    }

    decreases hops_left

    stops.push(next)
    here = next
    spec hops_left -= 1
  }

  stops
}

pub fn Forwards.destination(self, start: Text) -> Text {
  claim result == @end_of(start)

  @journey(start).last() else panic("a journey includes its start")
}

// Those who used to stop at `from` now go on to wherever `to` leads.
pub fn Forwards.add(edit self, from: Text, to: Text) {
  proved require not @sends(from) and @end_of(to) != from
  claim edits_only(old self, self, from) and @targets.get(from) == to and not @gone.has(from)
  claim every start: Address {
    @end_of(start) == (old self).end_of(if (old self).end_of(start) == from { to } else { start })
  }

  spec before = @rules()
  spec hops = @max_hops.count
  @targets[from] = to
  @target_folders.add(from)
  @gone.swap_remove(from)
  @max_hops = proof_only(Hops { count: 2 * hops + 1 })
  spec now = Rules { targets: @targets, sections: @sections, gone: @gone }
  prove every start: Address {
    after(now, start, 2 * hops + 1)
      == after(before, if after(before, start, hops) == from { to } else { start }, hops)
  } by {
    walks.adding(before, now, from, to, start, hops, hops)
  }
}

// Those who used to pass through `from` now stop there. Beneath a section forward, only an address
// that's gone can stop them.
pub fn Forwards.remove(edit self, from: Text, is_gone: Bool = false) {
  proved require is_gone or not @covers(from)
  claim edits_only(old self, self, from) and not @targets.has(from) and @gone.has(from) == is_gone
  claim every start: Address {
    @end_of(start) == (old self).end_of(start)
      or (@end_of(start) == from and (old self).end_of(start) == (old self).end_of(from))
  }

  spec before = @rules()
  spec hops = @max_hops.count
  @targets.swap_remove(from)
  if is_gone { @gone.add(from) } else { @gone.swap_remove(from) }
  spec now = Rules { targets: @targets, sections: @sections, gone: @gone }
  prove every start: Address {
    after(now, start, hops) == after(before, start, hops)
      or (after(now, start, hops) == from
        and after(before, start, hops) == after(before, from, hops))
  } by {
    walks.removing(before, now, from, start, hops, hops)
  }
}

// Points a forward straight at the end of its chain.
pub fn Forwards.shorten(edit self, from: Text) {
  claim every start: Address { @end_of(start) == (old self).end_of(start) }
  claim edits_only(old self, self, from) and identical(@gone, old @gone)
  claim if (old @targets).has(from) {
    @targets.get(from) == @end_of(from)
  } else {
    not @targets.has(from)
  }

  if not @targets.has(from) { return }
  spec before = @rules()
  spec hops = @max_hops.count
  end = @destination(from)
  @targets[from] = end
  spec now = Rules { targets: @targets, sections: @sections, gone: @gone }
  prove every start: Address { after(now, start, hops) == after(before, start, hops) } by {
    walks.shortening(before, now, from, start, hops, hops)
  }
}

// Those who used to stop beneath the section now go on, unless their address is gone.
pub fn Forwards.add_section(edit self, new: SectionForward) {
  proved require not @covers(new.section) and not @sections.has(new.section)
  proved require section_loops.makes_no_loop(self, new)
  claim identical(@targets, old @targets) and identical(@gone, old @gone)
  claim every section: Text {
    @sections.get(section)
      == if section == new.section { some(new.target) } else { (old @sections).get(section) }
  }

  claim section_loops.extends(old self, @rules(), new)
  claim every start: Address {
    @sends((old self).end_of(start)) or @end_of(start) == (old self).end_of(start)
  }

  spec was = self
  spec laps = @targets.size + 1
  spec hops = @max_hops.count + laps * (@max_hops.count + 1)
  @sections[new.section] = new.target
  @section_folders.add(new.section)
  @max_hops = proof_only(Hops { count: hops })
  spec now = Rules { targets: @targets, sections: @sections, gone: @gone }
  proof section_loops.extending(was, now, new)
  prove every start: Address { ends_within(now, start, hops) } by {
    section_loops.settling(was, now, new, start, laps, was.most_hops(), hops)
  }

  prove every start: Address {
    now.next(was.end_of(start)) is not none or after(now, start, hops) == was.end_of(start)
  } by {
    if now.next(was.end_of(start)) is none {
      walks.keeping(was.rules(), now, start, was.most_hops(), hops)
    }
  }
}

// Any section forward that holds one of these has to go too, so that none is left to take over its
// addresses.
pub fn Forwards.remove_sections(edit self, going: Map<Text, Target>) {
  proved require every inner, _ in going {
    every outer, _ in @sections {
      if lies_beneath(inner, outer) { going.has(outer) }
    }
  }

  claim identical(@targets, old @targets) and identical(@gone, old @gone)
  claim every section: Text {
    @sections.get(section) == if going.has(section) { none } else { (old @sections).get(section) }
  }

  spec before = @rules()
  if @sections.all((section, _) => going.has(section)) {
    // It would be slow to take thousands out one at a time.
    (@sections, @section_folders) = (Map(), Folders())
  } else {
    for section, _ in going {
      invariant every kept, _ in @sections { @section_folders.has(kept) }
      invariant every it: Text {
        @sections.get(it)
          == if going.has(it) and not _rest.has(it) { none } else { (old @sections).get(it) }
      }

      @sections.retain((kept, _) => kept != section)
      @section_folders.remove(section)
    }
  }

  spec now = Rules { targets: @targets, sections: @sections, gone: @gone }
  proof walks.uncovering(before, now)
  prove every start: Address { ends_within(now, start, @max_hops.count) } by {
    walks.thinning(before, now, start, @max_hops.count)
  }
}

// No forward has been added, changed or removed along the journey from `start`.
pub spec fn is_untouched(was: Forwards, now: Forwards, start: Text) -> Bool {
  every stop: Address {
    if was.passes(start, stop) { now.next(stop) == was.next(stop) }
  }
}

pub spec fn has_same_journey(was: Forwards, now: Forwards, start: Text) -> Bool {
  now.end_of(start) == was.end_of(start)
    and every stop: Address { now.passes(start, stop) == was.passes(start, stop) }
}

// However many edits were made, a journey that met none of them is as it was.
pub proof fn untouched_journeys(was: Forwards, now: Forwards) {
  claim every start: Address {
    if is_untouched(was, now, start) { has_same_journey(was, now, start) }
  } by {
    retracing(was, now, start, was.max_hops.count)
  }
}

proof fn retracing(was: Forwards, now: Forwards, start: Text, hops: Int) {
  require hops >= 0 and ends_within(was.rules(), start, hops) and is_untouched(was, now, start)
  claim has_same_journey(was, now, start)
  decreases hops

  if was.next(start) is some(next) {
    first_hop(was, start, next)
    first_hop(now, start, next)
    retracing(was, now, next, hops - 1)
  }
}

// Forwards that are taken from a list with no loop can be added in any order, and none is refused.
pub proof fn part_has_no_loop(whole: Forwards, some_of: Forwards, from: Text, to: Text) {
  require some_of.sections.is_empty()
  require every start, next in some_of.targets { whole.targets.get(start) == next }
  require whole.targets.get(from) == to
  claim some_of.end_of(to) != from

  hops = some_of.max_hops.count
  if some_of.end_of(to) == from {
    walks.circling(whole.rules(), some_of.rules(), from, to, hops, to, hops, whole.max_hops.count)
  }
}

// A journey is its first address, and then the journey from the next.
pub proof fn first_hop(forwards: Forwards, start: Text, next: Text) {
  require forwards.next(start) == next
  claim forwards.end_of(start) == forwards.end_of(next)
  claim every stop: Address {
    forwards.passes(start, stop) == (stop == start or forwards.passes(next, stop))
  }

  prove ends_within(forwards.rules(), start, forwards.most_hops())

  walks.staying(forwards.rules(), next, forwards.max_hops.count - 1, forwards.max_hops.count)
}
