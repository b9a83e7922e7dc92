import ./helpers { site_of }

test "moving a page back adds, repoints and removes a forward" {
  before = site_of(pages: "/new", redirects: "/old /new\n/go /new\n/x /lost", printed: "/go\n/x")
  after = changes.apply(before, :move([Forward { from: "/new", to: "/old" }]))
  expect Impact(before, after) == Impact {
    added: [Forward { from: "/new", to: "/old" }],
    repointed: [Forward { from: "/go", to: "/old" }],
    removed: [Forward { from: "/old", to: "/new" }],
    printed: [Forward { from: "/go", to: "/old" }],
  }
}

test "a deleted page is a new dead end only if something still leads there" {
  before = site_of(pages: "/a\n/b\n/c", links: "/a /b\n/b /c\n/a /lost")
  retirements = ["/b", "/c"].map(page => changes.Retirement { page, replacement: none })
  expect Impact(before, changes.apply(before, :retire(retirements))).new_dead_ends == ["/b"]
}
