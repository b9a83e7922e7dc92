import test_tabs { css, open_tab }
import ../tab_helpers { paste_register }

with test_tabs

// The sample has 25 pages, 14 forwards and 4 dead ends. Two of the forwards lead to dead ends.
test "the figures count every known address once" {
  tab = open_tab("/")
  expect tab.texts(css(".stats dt")) == ["Live page", "One hop", "Chain", "Leads nowhere"]
  expect tab.texts(css(".stats dd")) == ["25", "8", "4", "6"]
  expect tab.is_visible(
    "This is a sample site to try things on. 37 of 43 known addresses lead somewhere."
  )
}

test "the map has a dot for each address, which opens its journey" {
  tab = open_tab("/")
  expect tab.texts(css(".address-map .address")) == [
    "/visit", "/events", "/collection", "/about", "/learn", "/support", "/friends", "/visiting",
    "Others",
  ]
  expect tab.count(css(".dot")) == 43 and tab.count(css(".dot.is-broken")) == 6
  expect tab.count(css(".address-map li:first-child .dot.is-live")) == 6
  tab.click("/education: Chain")
  expect tab.texts(css(".journey a")) == ["/education", "/schools", "/learn/school-visits"]
}

test "a target that loops through its own short link is warned of until it's forwarded elsewhere" {
  set_time_limit(120s)
  redirects = "/fair https://bit.ly/fair"
  tab = paste_register(
    pages: "/visit",
    redirects: redirects,
    printed: "bit.ly/fair /fair Bus",
    remarks: 1,
  )
  for view_name in ["overview", "copy_out"] {
    tab.visit("/?view={view_name}")
    tab.reload()
    expect tab.texts(css(".link-loops li"))
      == ["/fair loops through bit.ly/fair, its own short link. Forward it somewhere else."]
  }

  for button in ["/fair", "Change this forward…"] { tab.click(button) }
  tab.type("Forward to", "/visit")
  tab.click("Save forward")
  for view_name in ["overview", "copy_out"] {
    tab.visit("/?view={view_name}")
    expect tab.count(css(".link-loops")) == 0
  }
}
