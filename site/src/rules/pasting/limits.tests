// Lines that are misread, as README.md says in its limits on pasting. If one is mended, change that
// too.
import ../paste { Lists }
import ./helpers { forwards_of, pasted, remarks_of, titles_of }

test "a space ends an address in plain text, but is part of it in a line that has a tab" {
  pages = "/files/Annual Report.pdf\n/files/Annual Plan.pdf\tPlan"
  reading = pasted(Lists { pages, redirects: "/shop\thttps://shop.example/mugs 301" })
  expect titles_of(reading.site)
    == ["/files/Annual (Report.pdf)", "/files/Annual%20Plan.pdf (Plan)"]
  expect forwards_of(reading.site) == ["/shop https://shop.example/mugs%20301"]
  expect reading.remarks.is_empty()
}

test "with no tab, a comma in a redirect's old address divides the line, which is left out" {
  reading = pasted(Lists { redirects: "/news,2019.html {each("/a,b", "/a")}" })
  expect reading.site.forwards.count() == 0
  expect remarks_of(reading) == ["1 out: A redirect is an old address and then a new one."]
}

test "a row that starts with # is a comment, and an unknown heading or a word is no status" {
  pages = "Title,Address,Response Code\nHome,/,200\n#MeToo,/metoo,200\nLost,/lost,404"
  reading = pasted(Lists { pages, redirects: "source,target,code,status\n/sale,/,301,disabled" })
  expect reading.site.pages.keys() == ["/", "/lost"] and forwards_of(reading.site) == ["/sale /"]
  expect reading.remarks.is_empty()
}
