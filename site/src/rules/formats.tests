import ./helpers { renamed_news, site_of }

fn exported() -> Site {
  var site = site_of(
    pages: "/café\n/sale",
    redirects: "/tea.html /café\n/shop https://shop.example/?a=1,2\n/old /tea.html",
  )
  site.delete_page("/sale")
  site
}

test "each format has every forward, in order" {
  expect write(exported(), :csv).lines() == [
    "from,to,status",
    "/old,/tea.html,301",
    `/shop,"https://shop.example/?a=1,2",301`,
    "/tea.html,/café,301",
  ]
  expect write(exported(), :netlify).lines()
    == ["/old /tea.html 301", "/shop https://shop.example/?a=1,2 301", "/tea.html /caf%C3%A9 301"]
  expect write(exported(), :apache).lines() == [
    "RewriteEngine On",
    `RewriteRule ^/?old/?$ /tea.html [R=301,NE,L]`,
    `RewriteRule ^/?shop/?$ https://shop.example/?a=1,2 [R=301,NE,L]`,
    `RewriteRule ^/?tea\.html/?$ /caf\%C3\%A9 [R=301,NE,L]`,
    `RewriteRule ^/?sale/?$ - [G]`,
  ]
  expect write(exported(), :nginx).lines() == [
    `location ~ ^/old/?$ { return 301 "/tea.html$is_args$args"; }`,
    `location ~ ^/shop/?$ { return 301 "https://shop.example/?a=1,2"; }`,
    `location ~ ^/tea\.html/?$ { return 301 "/caf%C3%A9$is_args$args"; }`,
    `location ~ ^/sale/?$ { return 410; }`,
  ]
}

test "an index file is forwarded only when a visitor asks for it by name" {
  site = site_of(pages: "/", redirects: "/index.html /")
  expect write(site, :apache).lines()[1..]
    == [`RewriteCond %{THE_REQUEST} \s/index\.html/?[?\s]`, `RewriteRule ^ / [R=301,NE,L]`]
  expect write(site, :nginx).lines()
    == [`if ($request_uri ~ "^/index\.html/?(\?|$)") { return 301 "/$is_args$args"; }`]
}

test "a final slash goes on pages, but not on files, the home page or other sites" {
  expect ["/a/b", "/a.pdf", "/", "https://shop.example/a"].map(to => with_slash(to))
    == ["/a/b/", "/a.pdf", "/", "https://shop.example/a"]
}

test "a list that's copied out can be pasted back in" (a: Text, b: Text) {
  var site = Site("example.org")
  from = address.parse("/a{a.percent_encode()}", site.domain) else panic("it's a path")
  site.add_forward(
    from,
    address.parse("/b{b.percent_encode()}", site.domain) else panic("it's a path"),
  )
  back = site_of(redirects: write(site, each(Format.csv, Format.netlify))).forwards.targets

  // That's taken for a regular expression.
  expect back == if from.contains(".+") { Map() } else { site.forwards.targets }
}

test "a renamed section takes two rules, except in CSV" {
  expect write(renamed_news(), :csv).lines()[1..]
    == ["/news,/stories,301", "/news/a,/stories/a,301", "/news/*,/stories/*,301"]
  expect write(renamed_news(), :netlify).lines()
    == ["/news /stories 301", "/news/* /stories/:splat 301"]
  expect write(renamed_news(), :apache).lines()[1..] == [
    `RewriteRule ^/?news/?$ /stories [R=301,NE,L]`,
    `RewriteCond %{THE_REQUEST} \s/news/old/?[?\s]`,
    `RewriteRule ^ - [G]`,
    `RewriteCond %{THE_REQUEST} \s/news/+([^?\s]*[^/?\s])`,
    `RewriteRule ^ /stories/%1 [R=301,NE,L]`,
  ]
  expect write(renamed_news(), :nginx).lines() == [
    `location ~ ^/news/?$ { return 301 "/stories$is_args$args"; }`,
    `if ($request_uri ~ "^/news/old/?(\?|$)") { return 410; }`,
    `if ($request_uri ~ "^/news/+([^?\s]*[^/?\s])") { return 301 "/stories/$1$is_args$args"; }`,
  ]
}

test "section forwards come last and deepest first, and only the deepest can stand in for a forward" {
  redirects =
    "/z /b\n/n/t/a /s/t/a\n/n/t/b /é\n/z/* /é\n/n/t/* /é\n/n/* /s/*\n/é/* https://b.example/*"
  site = site_of(redirects: redirects)
  expect write(site, :netlify, ends_in_slash: true).lines() == [
    "/n/t/a /s/t/a/ 301",
    "/z /b/ 301",
    "/n/t/* /%C3%A9/ 301",
    "/n/* /s/:splat 301",
    "/z/* /%C3%A9/ 301",
    "/%C3%A9/* https://b.example/:splat 301",
  ]
  back = site_of(redirects: write(site, each(Format.csv, Format.netlify)))
  expect back.forwards.sections == site.forwards.sections
}
