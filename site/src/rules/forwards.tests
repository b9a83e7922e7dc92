import ./refusal { Refusal }

fn chain_of(stops: [Text]) -> Forwards {
  var forwards = Forwards()
  for i in 1..stops.size {
    (from, to) = (stops[i - 1], stops[i])
    if not forwards.targets.has(from) and forwards.destination(to) != from {
      forwards.add(from, to)
    }
  }

  forwards
}

test "a journey lists every stop, and one that isn't forwarded has only its start" {
  forwards = chain_of(["/a", "/b", "/c"])
  expect forwards.journey("/a") == ["/a", "/b", "/c"]
  expect forwards.journey("/unknown") == ["/unknown"]
}

test "shortening skips the middle of a chain, and leaves the other forwards alone" {
  var forwards = chain_of(["/a", "/b", "/c", "/d"])
  forwards.shorten("/a")
  expect forwards.journey("/a") == ["/a", "/d"]
  expect forwards.journey("/b") == ["/b", "/c", "/d"]
}

test "removing a forward ends the journeys that passed through it" {
  var forwards = chain_of(["/a", "/b", "/c"])
  forwards.remove("/b")
  expect forwards.destination("/a") == "/b"
}

// A section and a target that keeps the rest are written with their final slashes.
fn with_sections(take forwards: Forwards, pairs: [(Text, Text)]) -> Forwards {
  for (section, address) in pairs {
    new = SectionForward { section, target: Target { address, keeps_rest: address.ends_with("/") } }
    section_loops.refuse_clash(forwards, new)
    forwards.add_section(new)
  }

  forwards
}

test "an address's own forward wins, then its being gone, and then the deepest section forward" {
  var forwards = chain_of(["/a/own", "/x"])
  forwards.remove("/a/gone", is_gone: true)
  forwards = with_sections(forwards, [("/a/b/", "/one"), ("/a/", "/n/")])
  expect ["/a/own", "/a/gone", "/a/gone/c", "/a/b", "/a/b/c/d", "/a", "/ab"].map(
    start => forwards.destination(start)
  ) == ["/x", "/a/gone", "/n/gone/c", "/n/b", "/one", "/a", "/ab"]
}

test "the rest of an address is spelled in ASCII on another website" {
  forwards = with_sections(Forwards(), [("/a/", "/b/"), ("/b/", "https://shop.example/")])
  expect forwards.journey("/a/café%20x")
    == ["/a/café%20x", "/b/café%20x", "https://shop.example/caf%C3%A9%20x"]
}

test "a section forward can't lead into itself, whatever forwards single addresses have" {
  forwards = with_sections(chain_of(["/a/own", "/x"]), [("/c/", "/a/c/"), ("/d/e/", "/c/k")])
  (target, through) = each(("/a/b/", "/a/"), ("/", "/a/"), ("/a/own", "/a/"), ("/d/", "/c/"))
  expect with_sections(forwards, [("/a/", target)]) fails Refusal.leads_into_itself("/a/", through)
}

test "a visitor may take a section forward twice, but not for ever" {
  var forwards = chain_of(["/new/x", "/old/y"])
  expect with_sections(forwards, [("/old/", "/new/")]).journey("/old/x")
    == ["/old/x", "/new/x", "/old/y", "/new/y"]
  forwards.add("/new/y", "/old/x")
  expect with_sections(forwards, [("/old/", "/new/")]) fails Refusal.section_loops(
    "/old/",
    "/new/x",
  )
}
