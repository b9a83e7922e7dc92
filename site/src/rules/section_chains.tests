import ./changes { Retirement, apply }
import ./helpers { site_of }
import ./saved { Saved }
import ./site { Site }
import ./paste

// Shortens these chains, and gives each one's target, or the reason why it was left.
fn outcomes(before: Site, paths: [Text]) -> List<Text> {
  var site = copy before
  left = changes.shorten_chains(edit site, paths)
  expect Saved(site).restore() is not none
  expect site.forwards.count() == before.forwards.count()
  paths.map(path => {
    refused = left.first_where(it => pattern(it.section) == path)
    refused?.reason.message() else site.forwards.written()[path]
  })
}

// These pages are retired before the redirects are pasted.
fn retired_site(retired: Str, redirects: Str) -> Site {
  pages = retired.words().list().map(page => "{page}")
  site = site_of(pages: "/home\n{pages.join("\n")}")
  emptied = apply(site, :retire(pages.map(page => Retirement { page, replacement: none })))
  paste.read(emptied, paste.Lists { redirects }).site
}

test "a section forward is pointed at where its pattern ends" {
  (redirects, target) = each(
    ("/a/* /b/*", "/b/*"),
    ("/a/* /b/*\n/b/* /c/*", "/c/*"),
    ("/a/* /b/é/*\n/b/* https://shop.example/*", "https://shop.example/%C3%A9/*"),
    ("/a/* /b/x/*\n/b/x/* /home\n/b/* /c/*", "/home"),
    ("/a/* /b/x\n/b/* /c/*", "/c/x"),
    ("/a/* /gone\n/gone /lost", "/lost"),
  )
  expect outcomes(site_of(pages: "/home", redirects: redirects), ["/a/*"]) == [target]
}

test "an end on another website stays a single target, even if it has a * of its own" {
  before = site_of(redirects: "/a/* /x\n/x https://archive.example/*")
  site = Saved(apply(before, :shorten(["/a/*"]))).restore() else panic("it was just saved")
  expect site.forwards.journey("/a/b") == ["/a/b", "https://archive.example/*"]
}

test "a chain that already ends at a known short link can be shortened" {
  site = site_of(redirects: "/a/* /x\n/x https://bit.ly/fair", printed: "bit.ly/fair /fair")
  expect outcomes(site, ["/a/*"]) == ["https://bit.ly/fair"]
}

test "a section forward is left if any address would end somewhere else" {
  (retired, redirects, moved) = each(
    ("", "/b/x /home\n/b/* /c/*", "/a/x"),
    ("", "/b/x /lost\n/b/* /home", "/a/x"),
    ("/b/x", "/b/* /c/*", "/a/x"),
    ("", "/b/tag/* /home\n/b/* /c/*", "/a/tag/*"),
    ("", "/c/x /home\n/b/* /c/*\n/c/* https://shop.example/*", "/a/x"),
    ("", "/d/x /home\n/b/tag/* /d/*\n/d/* /c/tag/*\n/b/* /c/*", "/a/tag/x"),
    ("", "/c/tag/x /lost\n/b/tag/* /home\n/c/tag/* /home\n/b/* /c/*", "/a/tag/x"),
  )
  expect outcomes(retired_site(retired, "{redirects}\n/a/* /b/*"), ["/a/*"])
    == ["That would change where {moved} ends."]
}

test "a section forward is shortened if those who leave its chain end alike, or never take it" {
  (retired, redirects) = each(
    ("", "/b/x /c/x"),
    ("", "/b/x /home\n/c/x /home"),
    ("", "/b/x /home\n/a/x /home"),
    ("/a/x", "/b/x /home"),
    ("", "/c/x /home\n/b /home"),
    ("", "/b/tag/* /home\n/a/tag/* /home"),
    ("", "/b/tag/* /d/*\n/c/tag/* /d/*"),
    ("", "/b/tag/* /d/*\n/d/* /c/tag/*"),
  )
  expect outcomes(retired_site(retired, "{redirects}\n/a/* /b/*\n/b/* /c/*"), ["/a/*"]) == ["/c/*"]
}

test "a section forward is left if it would loop, unless the forward in its way is shortened too" {
  site = site_of(pages: "/home", redirects: "/b/x /home\n/c/x /a/x\n/a/* /b/*\n/b/* /c/*")
  expect outcomes(site, ["/a/*"]) == ["The section forward /a/* would make a loop through /c/x."]
  expect outcomes(site, ["/a/*", "/c/x"]) == ["/c/*", "/home"]
}

test "a section forward is left if it would lead into itself, which no register could open with" {
  expect outcomes(retired_site("/a/old", "/x /a/old\n/a/* /x"), ["/a/*"])
    == ["/a/* would lead into itself, which could loop."]

  site = retired_site("/b/old", "/x /b/old\n/a/y /home\n/a/* /x\n/b/* /a/y")
  expect outcomes(site, ["/a/*"]) == ["/a/* would lead into itself through /b/*, which could loop."]
  expect outcomes(site, ["/a/*", "/b/*"]) == ["/b/old", "/home"]
}

test "a nested section forward is shortened, and the one that holds it stays as it is" {
  before = site_of(pages: "/home", redirects: "/a/b/* /x\n/x /home\n/a/* /y\n/y /lost")
  site = apply(before, :shorten(["/a/b/*"]))
  expect site.forwards.journey("/a/b/z") == ["/a/b/z", "/home"]
  expect site.forwards.journey("/a/z") == ["/a/z", "/y", "/lost"]
}
