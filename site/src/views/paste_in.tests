import test_tabs { BrowserTab, css, open_tab, role }

with test_tabs

fn fill(tab: BrowserTab, list: Str, text: Str) {
  tab.click(role(:tab, list))
  tab.type("{list} to add", text)
}

fn bakery() -> BrowserTab {
  tab = open_tab("/")
  tab.click("Start with your own site")
  fill(tab, "Pages", "https://www.bakery.example/\tHome\nhttps://www.bakery.example/bread/\tBread")
  tab
}

test "a pasted site replaces the sample, without the lines that break a rule" {
  tab = bakery()
  fill(tab, "Redirects", "/a /b\n/b /a\n/bread /\n/loaf /bread\n/bun /loaf")
  fill(tab, "Links between pages", "/ /loaf")
  fill(tab, "Printed short links", "/bag /bread Paper bags")
  expect tab.texts(css(".stats dd")) == ["+2", "+4", "+1", "+1"]
  expect tab.is_visible("2 lines will be left out.")
  expect tab.is_visible("Redirects, line 2: Forwarding /b to /a would make a loop.")
  expect tab.is_visible("Redirects, line 3: A forward would hide the live page at /bread.")
  tab.click("Start the register")
  expect tab.texts(css("h1")) == ["bakery.example"]
  expect tab.texts(css(".stats dd")) == ["2", "2", "1", "2"]
}

test "a later paste adds to the register, unless it's asked to start over" {
  tab = bakery()
  tab.click("Start the register")
  tab.click("Paste in")
  fill(tab, "Pages", "/bread")
  expect tab.is_disabled("Add to the register")
  fill(tab, "Pages", "/bread\n/cake")
  tab.click("Add to the register")
  expect tab.texts(css(".stats dd"))[0] == "3"

  tab.click("Paste in")
  tab.click("Start a new register, in place of bakery.example")
  fill(tab, "Pages", "/tulips")
  expect tab.is_disabled("Start the register") and tab.is_visible("Give your site's domain first.")
  tab.type(css(".domain input"), "florist.example")
  tab.click("Start the register")
  expect tab.texts(css(".stats dd"))[0] == "1"
  tab.click("Undo")
  expect tab.texts(css("h1")) == ["bakery.example"]
}

test "what has been pasted outlasts a look at another screen" {
  tab = bakery()
  tab.click("Forwards")
  tab.click("Paste in")
  expect tab.texts(css(".stats dd"))[0] == "+2"
}
