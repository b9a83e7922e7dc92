// The poster's link reaches /hours by way of /times.
fn small_site() -> Site {
  var site = Site("example.org")
  site.add_page("/hours", "Hours")
  site.add_page("/visit", "Visit")
  site.add_forward("/times", "/hours")
  site.add_forward("/poster", "/times")
  site.mark_printed("/poster", "Bus stop")
  site
}

test "a forward can't close a loop, hide a page or replace another" {
  var site = small_site()
  site.add_forward("/a", "/b")
  site.add_forward("/b", "/c")
  expect site.add_forward("/c", "/a") fails Refusal.makes_loop("/c", "/a")
  expect site.add_forward("/c", "/c") fails Refusal.makes_loop("/c", "/c")
  expect site.point_forward("/times", "/poster") fails Refusal.makes_loop("/times", "/poster")
  expect site.add_forward("/hours", "/visit") fails Refusal.hides_page("/hours")
  expect site.add_forward("/a", "/visit") fails Refusal.already_forwards("/a", "/b")
  expect site.add_page("/times", "Times") fails Refusal.already_forwards("/times", "/hours")
}

test "a page that a printed link reaches can go only with a replacement" {
  var site = small_site()
  expect site.delete_page("/hours") fails Refusal.strands_printed("/hours", "/poster")
  expect site.replace_page("/hours", "/missing") fails Refusal.leads_nowhere("/missing")
  expect site.replace_page("/hours", "/times") fails Refusal.makes_loop("/hours", "/times")
  site.replace_page("/hours", "/visit")
  expect site.forwards.destination("/poster") == "/visit"
  expect site.delete_page("/visit") fails Refusal.strands_printed("/visit", "/poster")
}

test "a forward that a printed link passes through stays until the link is out of print" {
  var site = small_site()
  expect site.remove_forwards(["/times"]) fails Refusal.strands_printed("/times", "/poster")
  site.unmark_printed(["/poster"])
  site.remove_forwards(["/times"])
  expect not site.arrives("/poster")
}

test "removing a forward that isn't there strands no printed link" {
  var site = small_site()
  site.remove_forwards(["/hours"])
  expect site.forwards.targets == small_site().forwards.targets
}

test "a page can move back to its own old address, but not onto another page's" {
  var site = small_site()
  expect site.move_page("/visit", "/times") fails Refusal.already_forwards("/times", "/hours")
  expect site.move_page("/visit", "/hours") fails Refusal.already_a_page("/hours")
  site.move_page("/hours", "/times")
  expect site.forwards.journey("/poster") == ["/poster", "/times"]
  expect site.forwards.journey("/hours") == ["/hours", "/times"]
}

test "a deleted page is remembered until its address is used again" {
  var site = small_site()
  site.delete_page("/visit")
  expect site.retired.get("/visit") == "Visit"
  site.point_forward("/visit", "/poster")
  expect site.retired.is_empty() and site.forwards.targets.get("/visit") == "/hours"
}

test "a printed link has each of its notes once, in order" (picks: List<u8>) {
  notes = picks.map(pick => ["", "1", "2", "12", "Room 1", "Room 12"][pick % 6])
  var site = Site("example.org")
  for note in notes { site.mark_printed("/a", note) }
  distinct = Set.of(notes.filter(note => note != "")).into_list()
  expect (site.printed.get("/a") else "") == distinct.join("; ")
}
