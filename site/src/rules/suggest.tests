import ./helpers { site_of }

fn suggested(path: Str, leaving: [Text] = []) -> List<Text> {
  site = site_of(
    pages: "/\n/visit\n/visit/opening-hours\n/visit/prices Tickets and prices\n/shop/gifts\n/learn/gifts",
    redirects: "/plan /visit",
  )
  Finder(site, Set.of(leaving)).suggest(site, path).map(it => "{it.page}: {it.reason.label}")
}

expect suggested("/old/Opening_Hours.html") == ["/visit/opening-hours: same name"]
expect suggested("/opening-hours/index.php") == ["/visit/opening-hours: same name"]

expect suggested("/visit/openning-hour")
  == ["/visit/opening-hours: similar name", "/visit: its section"]

expect suggested("/pricse") == ["/visit/prices: similar name"]

test "a page is suggested for its title as well as for its address" {
  expect suggested("/tickets") == ["/visit/prices: similar name"]
}

test "of two pages that are equally alike, the one in the same section comes first" {
  expect suggested("/shop/gift") == ["/shop/gifts: similar name", "/learn/gifts: similar name"]
}

test "with no namesake, the section is offered under its new name, or else the home page" {
  expect suggested("/plan/2019/parking") == ["/visit: its section"]
  expect suggested("/zebra") == ["/: the home page"]
}

test "a page that's leaving isn't suggested" {
  expect suggested("/visit/prices", ["/visit/prices", "/visit", "/"]).is_empty()
}
