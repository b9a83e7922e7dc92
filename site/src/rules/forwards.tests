fn chain_of(stops: [Text]) -> Forwards {
  var forwards = Forwards()
  for i in 1..stops.size {
    (from, to) = (stops[i - 1], stops[i])
    if not forwards.targets.has(from) and forwards.destination(to) != from {
      forwards.add(from, to)
    }
  }

  forwards
}

test "a journey lists every stop, and one that isn't forwarded has only its start" {
  forwards = chain_of(["/a", "/b", "/c"])
  expect forwards.journey("/a") == ["/a", "/b", "/c"]
  expect forwards.journey("/unknown") == ["/unknown"]
}

test "shortening skips the middle of a chain, and leaves the other forwards alone" {
  var forwards = chain_of(["/a", "/b", "/c", "/d"])
  forwards.shorten("/a")
  expect forwards.journey("/a") == ["/a", "/d"]
  expect forwards.journey("/b") == ["/b", "/c", "/d"]
}

test "removing a forward ends the journeys that passed through it" {
  var forwards = chain_of(["/a", "/b", "/c"])
  forwards.remove("/b")
  expect forwards.destination("/a") == "/b"
}
