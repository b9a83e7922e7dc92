import ./paste
import ./sample

test "a saved site comes back as it was" {
  var site = sample.museum()
  site.delete_page("/about/jobs")
  site.mark_printed("/about/jobs", "An old advert")
  restored = json.decode<Saved>(json.encode(Saved(site))).restore() else panic("it was just saved")
  expect restored.pages == site.pages and restored.forwards.targets == site.forwards.targets
  expect restored.printed == site.printed and restored.retired == site.retired
}

test "whatever was pasted can be restored" (lists: paste.Lists) {
  saved = Saved(paste.read(Site("example.org"), lists).site)
  expect saved.restore().map(site => Saved(site)) == saved
}

test "a file with a loop, a hidden page or a second spelling is refused" {
  var saved = Saved(sample.museum())
  (from, to) = each(("/friends/membership", "/join"), ("/visit", "/"), ("/visit/", "/"))
  saved.forwards[from] = to
  expect saved.restore() is none
}
