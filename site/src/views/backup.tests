import json
import random
import test_tabs { BrowserTab, css, open_tab }
import ../rules/helpers { site_of }
import ../rules/saved { Saved }
import ../rules/site { Site }
import ../tab_helpers { empty_backup, fetch, listed, open_backup, open_register }

with test_tabs

const download_replaced = "Download the replaced register"
const download_unreadable = "Download the unreadable register"

fn start_register(tab: BrowserTab, domain: Str, page: Str, in_place_of: Str = "") {
  tab.click("Paste in")
  if not in_place_of.is_empty() { tab.click("Start a new register, in place of {in_place_of}") }
  tab.type(css(".domain input"), domain)
  tab.type("Pages to add", page)
  tab.click("Start the register")
  tab.click("Copy out")
}

fn offered(tab: BrowserTab) -> List<Text> { tab.texts(css(".replaced b")) }

test "a register that's replaced can be downloaded after a reload, and opened again" {
  set_time_limit(120s)
  tab = open_tab("/")
  start_register(tab, "example.org", "/a")
  expect offered(tab).is_empty()
  start_register(tab, "example.net", "/b", in_place_of: "example.org")

  // A paste that adds to the register replaces nothing.
  tab.click("Paste in")
  tab.type("Pages to add", "/c")
  for button in ["Add to the register", "Copy out"] { tab.click(button) }
  tab.reload()
  expect offered(tab) == ["example.org"]
  open_backup(tab, fetch(tab, download_replaced))
  expect offered(tab) == ["example.net"]
  saved = json.decode<Saved>(fetch(tab, "Download a backup"))
  expect saved.domain == "example.org" and saved.pages.keys() == ["/a"]
}

test "a register that couldn't be read can be downloaded as it stood" {
  set_time_limit(120s)
  tab = open_tab("/?view=copy_out")
  expect not tab.is_visible(download_unreadable)
  tab.store(:local, "register", `{"domain":`)
  tab.reload()
  expect fetch(tab, download_unreadable) == `{"domain":`
  start_register(tab, "example.org", "/a")
  tab.reload()
  expect fetch(tab, download_unreadable) == `{"domain":` and offered(tab).is_empty()
}

table Owner | domain: Str {
  sample    | "harbormuseum.example"
  org       | "example.org"
  net       | "example.net"
}

type Step = open(Owner) | reload | swap_tabs

const steps: List<Step> = Owner.all.map(owner => Step.open(owner)) + [:reload, :swap_tabs]

test "Backup always has the last register that was replaced, apart from the sample" {
  set_time_limit(120s)
  var rng = random.new(each(0..3))
  var tabs = [open_tab("/?view=copy_out"), open_tab("/?view=copy_out")]
  var current: Saved? = none, kept: Saved? = none
  for i in 0..20 {
    match steps[rng.below(steps.size)] {
      :reload => tabs[0].reload()
      :swap_tabs => tabs.reverse()
      :open(owner) => {
        var site = Site(owner.domain)
        site.add_page("/{i}", "Page {i}")
        open_backup(tabs[0], json.encode(Saved(site)))
        if current is not none { kept = current }
        current = if owner is :sample { none } else { Saved(site) }
      }
    }

    expect offered(tabs[0]).first() == kept?.domain
  }

  if kept is some(saved) {
    expect fetch(tabs[0], download_replaced) == json.encode(saved)
  }
}

test "each text that couldn't be read can be downloaded, before the next save and after it" {
  texts: List<Text> = each(["[]"], [" é\r\n", "\{"], ["a", "b", "c", "d"])
  tab = open_tab("/?view=copy_out")
  for i, text in texts {
    tab.store(:local, "register", text)
    expect fetch_unreadable(tab) == texts[..=i]
    open_backup(tab, empty_backup("site{i}.example"))
    tab.reload()
    expect fetch_unreadable(tab) == texts[..=i]
  }
}

fn fetch_unreadable(tab: BrowserTab) -> List<Text> {
  tab.texts(css(".unreadable button")).map(button => fetch(tab, button))
}

test "a replaced register that the browser has no room for is still offered, with a warning" {
  tab = open_tab("/?view=copy_out")
  first = empty_backup("example.org")
  open_backup(tab, first)
  tab.set_storage_full(true)
  open_backup(tab, empty_backup("example.net"))
  expect tab.has_text(css("main"), "couldn't keep the register that you replaced")
  expect fetch(tab, download_replaced) == first

  tab.set_storage_full(false)
  for button in ["Undo", "Redo"] { tab.click(button) }
  tab.reload()
  expect tab.browser_messages() == ["Leave site?"]
}

test "each list and backup is downloaded under its own name" {
  tab = open_register(site_of(pages: "/\n/work"))
  open_backup(tab, empty_backup("example.net"))
  for format in ["CSV", "Apache", "nginx", "Netlify"] {
    tab.click(format)
    _ = fetch(tab, "Download")
  }

  for button in ["Download a backup", download_replaced] { _ = fetch(tab, button) }
  expect tab.downloads().map(file => file.name) == [
    "forwards.csv", "htaccess.txt", "forwards.conf", "_redirects", "example.net.json",
    "example.org-replaced.json",
  ]
}

test "a backup that's opened twice becomes the replaced register, but Undo has the earlier one" {
  tab = open_register(site_of(pages: "/\n/work"))
  for _ in 0..2 { open_backup(tab, empty_backup("example.net")) }
  expect offered(tab) == ["example.net"]
  for button in ["Undo", "Undo", "Overview"] { tab.click(button) }
  expect tab.texts(css("h1")) == ["example.org"] and listed(tab, "Pages") == ["/", "/work"]
}

test "a saved register that's overwritten with an unreadable text isn't offered" {
  tab = open_register(site_of(pages: "/\n/work"))
  tab.store(:local, "register", "[]")
  expect tab.texts(css("h1")) == [Owner.sample.domain]
  expect tab.has_text(css(".alert.danger"), "can't be read, so this is the sample.")
  tab.click("Copy out")
  expect fetch_unreadable(tab) == ["[]"]
  expect offered(tab).is_empty() and tab.count(css(".dropped")) == 0
}
