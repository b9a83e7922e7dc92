// Pasting redirects, and leaving out the lines that are some other kind of rule.
import ../paste { Lists }
import ./helpers { pasted, remarks_of, sections_of }

test "a redirect is read in its usual forms, and may be pasted twice" {
  redirect = each(
    "/a /b",
    "/a -> /b",
    "/a,/b,301",
    "/a, /b",
    "/a\t/b\tmoved in May",
    "Redirect 301 /a https://example.org/b/",
  )
  reading = pasted(Lists { redirects: "# Old rules\n{redirect}\n\n{redirect}" })
  expect reading.site.forwards.journey("/a") == ["/a", "/b"]
  expect sections_of(reading.site).join("")
    == if redirect.starts_with("Redirect") { "/a/* /b/*" } else { "" }
  expect reading.remarks.is_empty()
}

test "a redirect that can't be kept as written gets a remark, and the rest are read" {
  redirects = "/a /b\n/b /a\n/home /a\n/a /c\n/old/*.html /new\n/p?id=4 /home\n/annual report /home\n/q /home?from=q\n/t /home 302\nFrom,To"
  reading = pasted(Lists { pages: "/home", redirects })
  expect reading.site.forwards.targets.keys() == ["/a", "/q", "/t"]
  expect remarks_of(reading) == [
    "2 out: Forwarding /b to /a would make a loop.",
    "3 out: A forward would hide the live page at /home.",
    "4 out: /a already forwards to /b.",
    "5 out: A pattern can't be registered. Give each address a line.",
    "6 out: An address with ? or # can't be registered, since only paths are told apart.",
    "7 out: A redirect is an old address and then a new one.",
    "8 kept: This forwards to /home, without the part after ? or #.",
    "9 kept: This temporary redirect is kept as a permanent one.",
    "10 out: There's no address here. One starts with / or https://.",
  ]
}

test "a redirect from part of a page isn't taken for one from the whole page" {
  expect pasted(Lists { redirects: "/a#part /b" }).site.forwards.targets.is_empty()
}

test "a rule that isn't a plain redirect is left out, with a remark that says why" {
  (redirects, why) = each(
    ("/app/*\t/index.html\t200", "Status 200 says that this isn't a redirect."),
    ("/lost\t/index.html\t404", "Status 404 says that this isn't a redirect."),
    ("ProxyPass\t/svc\thttps://svc.example/", "ProxyPass isn't a redirect."),
    (`"/news/(.+)","/blog/$1",1,301`, "This looks like a regular expression"),
    (`"/p/(\d+)","/blog",1,301`, "This looks like a regular expression"),
    ("/q/* https://find.example/?q=*", "The rest of an address can't go after a ?"),
  )
  reading = pasted(Lists { pages: "/index.html\n/blog\n/new", redirects })
  expect reading.site.forwards.count() == 0
  expect remarks_of(reading) is [only] and only.starts_with("1 out: {why}")
}

test "a count or a bracket doesn't stop a line from being a plain redirect" {
  redirects = each(
    "/a\t/new\t301",
    "/b\t/new\t57",
    "/c,/new,410",
    "/r(1).pdf /new",
    "from\tto\thits\tcode\n/d\t/new\t404\t301",
  )
  reading = pasted(Lists { pages: "/index.html\n/blog\n/new", redirects })
  expect reading.site.forwards.targets.values() == ["/new"] and reading.remarks.is_empty()
}

test "a line that could be left out for several reasons is given just one" {
  (redirects, why) = each(
    ("ProxyPass\t/a$\t/new\t200", "Status 200 says that this isn't a redirect."),
    ("Alias\t/b$\t/new", "Alias isn't a redirect."),
    ("/c$ /new extra", "A redirect is an old address and then a new one."),
    (
      "/d/*\thttps://find.example/$1?q=*",
      "This looks like a regular expression, which can't be registered. Keep that rule on your server.",
    ),
  )
  reading = pasted(Lists { pages: "/new", redirects })
  expect reading.site.forwards.count() == 0 and remarks_of(reading) == ["1 out: {why}"]
}
