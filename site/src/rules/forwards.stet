// The forwarding list, which can never hold a loop.
import ./walks { after, ends_within }

// `max_hops` is the evidence that there's no loop: a visitor who starts at any address has stopped
// being forwarded after that many hops. It exists only in proofs.
pub type Forwards { pub readonly targets: Map<Text, Text>, max_hops: ProofOnly<Hops> }
  claim @max_hops.count >= 0
  claim every start: Text { ends_within(@targets, start, @max_hops.count) }

spec data Hops { count: Int }

pub fn Forwards.new() -> Forwards {
  claim result.targets.is_empty()

  Forwards { targets: Map(), max_hops: proof_only(Hops { count: 0 }) }
}

// Where a visitor ends up, by following the forwards one at a time until there are no more.
pub spec fn Forwards.end_of(self, start: Text) -> Text {
  claim not @targets.has(result)
  claim @targets.has(start) or result == start

  after(@targets, start, @max_hops.count)
}

// Whether `stop` is on the journey from `start`, counting both of its ends.
pub spec fn Forwards.passes(self, start: Text, stop: Text) -> Bool {
  walks.passes(@targets, start, stop, @max_hops.count)
}

// Returns every address that a visitor passes, from `start` to the end.
pub fn Forwards.journey(self, start: Text) -> List<Text> {
  claim terminates
  claim result.first() == start and result.last() == @end_of(start)
  claim every i in 1..result.size { @targets.get(result[i - 1]) == result[i] }
  claim every stop: Text { result.has(stop) == @passes(start, stop) }

  var stops: List<Text> = [start], here = copy start
  spec var hops_left = @max_hops.count
  while @targets.get(here) is some(next) {
    invariant hops_left >= 0 and after(@targets, here, hops_left) == @end_of(start)
    invariant stops.first() == start and stops.last() == here
    invariant every stop: Text {
      @passes(start, stop) == (stops.has(stop) or walks.passes(@targets, here, stop, hops_left))
    }

    decreases hops_left

    stops.push(next)
    here = next
    spec hops_left -= 1
  }

  stops
}

pub fn Forwards.destination(self, start: Text) -> Text {
  claim result == @end_of(start)

  @journey(start).last() else panic("a journey includes its start")
}

// Those who used to stop at `from` now go on to wherever `to` leads.
pub fn Forwards.add(edit self, from: Text, to: Text) {
  proved require not @targets.has(from) and @end_of(to) != from
  claim walks.differ_only_at(old @targets, @targets, from) and @targets.get(from) == to
  claim every start: Text {
    @end_of(start) == (old self).end_of(if (old self).end_of(start) == from { to } else { start })
  }

  spec before = @targets
  spec hops = @max_hops.count
  @targets[from] = to
  @max_hops = proof_only(Hops { count: 2 * hops + 1 })
  prove every start: Text {
    after(@targets, start, 2 * hops + 1)
      == after(before, if after(before, start, hops) == from { to } else { start }, hops)
  } by {
    walks.adding(before, @targets, from, to, start, hops, hops)
  }
}

// Those who used to pass through `from` now stop there.
pub fn Forwards.remove(edit self, from: Text) {
  claim walks.differ_only_at(old @targets, @targets, from) and not @targets.has(from)
  claim every start: Text {
    @end_of(start) == (old self).end_of(start)
      or (@end_of(start) == from and (old self).end_of(start) == (old self).end_of(from))
  }

  spec before = @targets
  spec hops = @max_hops.count
  @targets.swap_remove(from)
  prove every start: Text {
    after(@targets, start, hops) == after(before, start, hops)
      or (after(@targets, start, hops) == from
        and after(before, start, hops) == after(before, from, hops))
  } by {
    walks.removing(before, @targets, from, start, hops, hops)
  }
}

// Points a forward straight at the end of its chain.
pub fn Forwards.shorten(edit self, from: Text) {
  claim every start: Text { @end_of(start) == (old self).end_of(start) }
  claim walks.differ_only_at(old @targets, @targets, from)
  claim if (old @targets).has(from) {
    @targets.get(from) == @end_of(from)
  } else {
    not @targets.has(from)
  }

  if not @targets.has(from) { return }
  spec before = @targets
  spec hops = @max_hops.count
  end = @destination(from)
  @targets[from] = end
  prove every start: Text { after(@targets, start, hops) == after(before, start, hops) } by {
    walks.shortening(before, @targets, from, start, hops, hops)
  }
}

// No forward has been added, changed or removed along the journey from `start`.
pub spec fn is_untouched(was: Forwards, now: Forwards, start: Text) -> Bool {
  every stop: Text {
    if was.passes(start, stop) { now.targets.get(stop) == was.targets.get(stop) }
  }
}

pub spec fn has_same_journey(was: Forwards, now: Forwards, start: Text) -> Bool {
  now.end_of(start) == was.end_of(start)
    and every stop: Text { now.passes(start, stop) == was.passes(start, stop) }
}

// However many edits were made, a journey that met none of them is as it was.
pub proof fn untouched_journeys(was: Forwards, now: Forwards) {
  claim every start: Text {
    if is_untouched(was, now, start) { has_same_journey(was, now, start) }
  } by {
    retracing(was, now, start, was.max_hops.count)
  }
}

proof fn retracing(was: Forwards, now: Forwards, start: Text, hops: Int) {
  require hops >= 0 and ends_within(was.targets, start, hops) and is_untouched(was, now, start)
  claim has_same_journey(was, now, start)
  decreases hops

  if was.targets.get(start) is some(next) {
    first_hop(was, start, next)
    first_hop(now, start, next)
    retracing(was, now, next, hops - 1)
  }
}

// Forwards that are taken from a list with no loop can be added in any order, and none is refused.
pub proof fn part_has_no_loop(whole: Forwards, some_of: Forwards, from: Text, to: Text) {
  require every start, next in some_of.targets { whole.targets.get(start) == next }
  require whole.targets.get(from) == to
  claim some_of.end_of(to) != from

  hops = some_of.max_hops.count
  if some_of.end_of(to) == from {
    walks.circling(whole.targets, some_of.targets, from, to, hops, to, hops, whole.max_hops.count)
  }
}

// A journey is its first address, and then the journey from the next.
proof fn first_hop(forwards: Forwards, start: Text, next: Text) {
  require forwards.targets.get(start) == next
  claim forwards.end_of(start) == forwards.end_of(next)
  claim every stop: Text {
    forwards.passes(start, stop) == (stop == start or forwards.passes(next, stop))
  }

  walks.staying(forwards.targets, next, forwards.max_hops.count - 1, forwards.max_hops.count)
}
