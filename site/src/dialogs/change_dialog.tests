import test_tabs { css, open_tab }
import ../rules/helpers { site_of }
import ../tab_helpers { go_to, open_register }

with test_tabs

const pattern_refusal = "A pattern isn't an address. Give one address, without * or /:."

test "a pattern can't be forwarded, or be a page's new address" {
  (screen, button, fields) = each(
    ("Forwards", "Add a forward…", [("Forward to", "/new"), ("Old address", "/old/*.html")]),
    ("Pages", "Rename a section…", [("Current address", "/new"), ("New address", "/news/*")]),
    ("Pages", "Rename a section…", [("Current address", "/new"), ("New address", "/news/:slug")]),
  )
  tab = open_register(site_of(pages: "/new"))
  go_to(tab, screen)
  tab.click(button)
  for (field, text) in fields { tab.type(field, text) }
  tab.press("enter")
  expect tab.is_visible(pattern_refusal)
  tab.click("Cancel")
  expect tab.is_disabled("Undo")
}

test "a saved forward that was typed as a pattern still opens, and can be changed" {
  tab = open_register(site_of(pages: "/new", redirects: "/old/%2A /new"))
  go_to(tab, "Forwards")
  tab.click("/old/%2A")
  expect tab.texts(css(".journey a")) == ["/old/%2A", "/new"]
  tab.click("Change this forward…")
  tab.type("Forward to", "https://archive.example/*/old")
  tab.click("Save forward")
  expect tab.texts(css(".journey a")) == ["/old/%2A", "https://archive.example/*/old"]
}

test "every field that takes an address refuses a pattern on this site" {
  (start, button, earlier, field) = each(
    ("view=pages", "Add a page…", "", "Page address"),
    ("view=pages", "Rename a section…", "", "Current address"),
    ("view=pages", "Rename a section…", "Current address", "New address"),
    ("view=forwards", "Add a forward…", "", "Old address"),
    ("view=forwards", "Add a forward…", "Old address", "Forward to"),
    ("view=printed", "Add a printed link…", "", "Printed address"),
    ("view=printed", "Add a printed link…", "Printed address", "Forward to"),
    ("trace=/about", "Retire this page…", "", "Replacement for /about"),
    ("trace=/lost", "Choose a replacement…", "", "Replacement for /lost"),
  )
  tab = open_tab("/?{start}")
  tab.click(button)
  if not earlier.is_empty() { tab.type(earlier, "/learn") }
  for pattern in ["/a/*", "/a*.html", " /a/:slug/b", "https://www.harbormuseum.example/*"] {
    // This one starts a section forward.
    if field == "Old address" and pattern == "/a/*" { continue }
    tab.type(field, pattern)
    expect tab.is_visible(pattern_refusal) and tab.is_disabled(css(".change button.primary"))
  }
}

test "every field that takes a target takes another website just if it's typed as one" {
  (start, button, earlier, field) = each(
    ("view=forwards", "Add a forward…", "Old address", "Forward to"),
    ("view=printed", "Add a printed link…", "Printed address", "Forward to"),
    ("trace=/about", "Retire this page…", "", "Replacement for /about"),
    ("trace=/lost", "Choose a replacement…", "", "Replacement for /lost"),
  )
  tab = open_tab("/?{start}")
  tab.click(button)
  if not earlier.is_empty() { tab.type(earlier, "/go") }
  for (typed, is_taken) in [
    (" HTTPS://other.example/a", true),
    ("other.example/a", false),
    ("harbormuseum.example/visit", true),
    ("go.php?to=https://other.example", false),
  ] {
    tab.type(field, typed)
    expect tab.is_disabled(css(".change button.primary")) != is_taken
    expect tab.has_text(css(".preview"), "Start it with / or https://.") != is_taken
  }
}
