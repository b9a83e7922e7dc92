// What it means to follow forwards, and how each edit of the list changes where that ends. Nothing
// here runs. Each lemma is an induction that takes the visitor's first hop and then calls itself.

// Where a visitor is after `hops` forwards. One who isn't forwarded stays put.
pub spec fn after(targets: Map<Text, Text>, start: Text, hops: Int) -> Text {
  decreases max(hops, 0)

  if hops > 0 and targets.get(start) is some(next) { after(targets, next, hops - 1) } else { start }
}

pub spec fn ends_within(targets: Map<Text, Text>, start: Text, hops: Int) -> Bool {
  not targets.has(after(targets, start, hops))
}

// Whether a visitor is at `stop` at some time, counting the start, within `hops` forwards.
pub spec fn passes(targets: Map<Text, Text>, start: Text, stop: Text, hops: Int) -> Bool {
  decreases max(hops, 0)

  start == stop
    or (hops > 0 and targets.get(start) is some(next) and passes(targets, next, stop, hops - 1))
}

pub spec fn differ_only_at(was: Map<Text, Text>, now: Map<Text, Text>, from: Text) -> Bool {
  every other: Text { other == from or now.get(other) == was.get(other) }
}

// Once a journey has ended, more hops change nothing.
pub proof fn staying(targets: Map<Text, Text>, start: Text, hops: Int, more: Int) {
  require 0 <= hops <= more and ends_within(targets, start, hops)
  claim after(targets, start, more) == after(targets, start, hops)
  claim every stop: Text {
    passes(targets, start, stop, more) == passes(targets, start, stop, hops)
  }

  decreases hops

  if targets.get(start) is some(next) { staying(targets, next, hops - 1, more - 1) }
}

// A new forward doesn't affect a journey that ended somewhere else.
proof fn passing_by(
  was: Map<Text, Text>,
  now: Map<Text, Text>,
  from: Text,
  start: Text,
  hops: Int,
) {
  require differ_only_at(was, now, from) and not was.has(from)
  require hops >= 0 and after(was, start, hops) != from
  claim after(now, start, hops) == after(was, start, hops)
  decreases hops

  if hops > 0 and was.get(start) is some(next) { passing_by(was, now, from, next, hops - 1) }
}

pub proof fn adding(
  was: Map<Text, Text>,
  now: Map<Text, Text>,
  from: Text,
  to: Text,
  start: Text,
  hops: Int,
  onward: Int,
) {
  require differ_only_at(was, now, from) and not was.has(from) and now.get(from) == to
  require onward >= 0 and ends_within(was, to, onward) and after(was, to, onward) != from
  require hops >= 0 and ends_within(was, start, hops)
  claim after(now, start, hops + 1 + onward)
    == if after(was, start, hops) == from {
      after(was, to, onward)
    } else {
      after(was, start, hops)
    }

  decreases hops

  if was.get(start) is some(next) {
    adding(was, now, from, to, next, hops - 1, onward)
  } else if start == from {
    passing_by(was, now, from, to, onward)
    staying(now, to, onward, hops + onward)
  }
}

pub proof fn removing(
  was: Map<Text, Text>,
  now: Map<Text, Text>,
  from: Text,
  start: Text,
  hops: Int,
  most: Int,
) {
  require differ_only_at(was, now, from) and not now.has(from)
  require 0 <= hops <= most and ends_within(was, start, hops)
  claim after(now, start, hops) == after(was, start, hops)
    or (after(now, start, hops) == from and after(was, start, hops) == after(was, from, most))
  decreases hops

  if start == from {
    staying(was, from, hops, most)
  } else if was.get(start) is some(next) {
    removing(was, now, from, next, hops - 1, most)
  }
}

pub proof fn shortening(
  was: Map<Text, Text>,
  now: Map<Text, Text>,
  from: Text,
  start: Text,
  hops: Int,
  most: Int,
) {
  require differ_only_at(was, now, from)
    and was.has(from)
    and now.get(from) == after(was, from, most)
  require 0 <= hops <= most and ends_within(was, start, hops)
  claim after(now, start, hops) == after(was, start, hops)
  decreases hops

  if start == from {
    staying(was, from, hops, most)
  } else if was.get(start) is some(next) {
    shortening(was, now, from, next, hops - 1, most)
  }
}

// If some of the forwards lead from `to` back to `from`, whoever they bring there never stops.
pub proof fn circling(
  whole: Map<Text, Text>,
  some_of: Map<Text, Text>,
  from: Text,
  to: Text,
  lap: Int,
  start: Text,
  ahead: Int,
  hops: Int,
) {
  require every here, next in some_of { whole.get(here) == next }
  require whole.get(from) == to and after(some_of, to, lap) == from
  require hops >= 0 and after(some_of, start, ahead) == from
  claim not ends_within(whole, start, hops)
  decreases hops

  if hops > 0 and whole.get(start) is some(next) {
    circling(
      whole,
      some_of,
      from,
      to,
      lap,
      next,
      if start == from { lap } else { ahead - 1 },
      hops - 1,
    )
  }
}
