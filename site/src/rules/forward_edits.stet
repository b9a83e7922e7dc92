// The two edits that can make a section forward send visitors somewhere new. Each takes out the
// section forwards that it may affect, and adds them again as a reload would, which finds any loop.
import ./forwards { Forwards }
import ./section_forwards { Address, Target, deepest_first, is_beneath, pattern }
import ./section_loops

// A section forward is named by its pattern. Any that stays may take over from a forward that goes.
pub fn without(all: Forwards, paths: [Text]) -> Forwards {
  claim if succeeds {
    lacks_only(all, result, paths) and keeps_other_sections(all, result, paths)
  }

  claim if succeeds {
    every path: Text { result.gone.has(path) == all.gone.has(path) }
  }

  claim if all.sections.is_empty() {
    succeeds and result.sections.is_empty() and stops_short(all, result)
  }

  var rest = copy all
  rest.remove_sections(all.sections)
  proof forwards.untouched_journeys(all, rest)
  for i, path in paths {
    invariant rest.sections.is_empty() and lacks_only(all, rest, paths[..i])
    invariant if all.sections.is_empty() { stops_short(all, rest) }

    if rest.targets.has(path) { rest.remove(path) }
  }

  staying = all.sections.filter((section, _) => not paths.has(pattern(section)))
  prove every section, _ in all.sections { staying.has(section) or paths.has(section + "*") }
  add_again(edit rest, staying)
  rest
}

// Gives a section forward another target. Those that hold it come out too, since it can't be added
// after them.
pub fn repointed(all: Forwards, section: Text, target: Target) -> Forwards {
  proved require all.sections.has(section)
  claim if succeeds {
    repoints_only(all, result, section) and result.sections.get(section) == target
  }

  var rest = copy all
  var holders = all.sections.filter((outer, _) => is_beneath(section, outer))
  rest.remove_sections(holders)
  holders[section] = target
  add_again(edit rest, holders)
  rest
}

fn add_again(edit rest: Forwards, sections: Map<Text, Target>) {
  claim identical(rest.targets, old rest.targets) and identical(rest.gone, old rest.gone)
  claim if sections.is_empty() { succeeds and identical(rest, old rest) }
  claim if succeeds {
    every section: Text {
      rest.sections.get(section)
        == if sections.has(section) {
          sections.get(section)
        } else {
          (old rest.sections).get(section)
        }
    }
  }

  order = deepest_first(sections)
  for i, kept in order {
    invariant every it in order[..i] { rest.sections.get(it.section) == it.target }
    invariant every other: Text {
      sections.has(other) or rest.sections.get(other) == (old rest.sections).get(other)
    }

    section_loops.refuse_clash(rest, kept)
    rest.add_section(kept)
  }
}

// Nothing below here runs.

// These forwards have gone, and the others are as they were.
pub spec fn lacks_only(was: Forwards, now: Forwards, paths: [Text]) -> Bool {
  every from: Text {
    now.targets.get(from) == (if paths.has(from) { none } else { was.targets.get(from) })
      and (now.sections.get(from) is none or now.sections.get(from) == was.sections.get(from))
  }
}

// No section forward has gone but those that are named here.
pub spec fn keeps_other_sections(was: Forwards, now: Forwards, paths: [Text]) -> Bool {
  every section, _ in was.sections { now.sections.has(section) or paths.has(section + "*") }
}

// Every journey ends where it did, or else at an address that has lost its forward.
spec fn stops_short(was: Forwards, now: Forwards) -> Bool {
  every start: Address {
    now.end_of(start) == was.end_of(start) or was.targets.has(now.end_of(start))
  }
}

// Nothing has changed but this section forward's target.
pub spec fn repoints_only(was: Forwards, now: Forwards, section: Text) -> Bool {
  identical(now.targets, was.targets)
    and identical(now.gone, was.gone)
    and now.sections.has(section) == was.sections.has(section)
    and every other: Text {
      other == section or now.sections.get(other) == was.sections.get(other)
    }
}
