import test_tabs { css, open_tab }
import ../tab_helpers { act_on }

with test_tabs

test "each printed link shows where it ends" {
  tab = open_tab("/?view=printed")
  expect tab.texts(css("tbody tr > *"))[1..4]
    == ["/fair", "Tote bags from 2024", "/events/summer-fair-2024"]
  expect tab.texts(css("tbody .outcome"))
    == ["One hop", "Leads nowhere", "One hop", "Chain", "One hop"]
}

test "a new printed link protects its page" {
  tab = act_on("printed", [], "Add a printed link…")
  tab.type("Printed address", "harbormuseum.example/jobs")
  expect tab.is_visible("This leaves 1 new dead end: /jobs")
  tab.type("Forward to", "/about/jobs")
  tab.click("Register link")
  expect act_on("pages", ["/about/jobs"], "Retire…").is_disabled("Retire")
}

test "a link that's out of print no longer protects its page" {
  act_on("printed", ["/fair"], "Out of print…").click("Stop protecting")
  expect not act_on("pages", ["/events/summer-fair-2024"], "Retire…").is_disabled("Retire")
}
