fn site_of(text: Str, home: Str? = none) -> Site { Site.of(listing.parse(text), home) }

test "links keep their order and repeats, and only lead to other listed pages" {
  site = site_of("""
    https://example.com/
      b/ /a #top https://other.org/ mailto:a@example.com /missing /b
    /a
    http://www.example.com/b/
      ../a c
    """)
  expect site.pages.map(page => page.links) == [[2, 1, 2], [], [1]]
  expect site.unlisted.map(place => place.text("example.com")) == ["/missing", "/b/c"]
}

test "a page that's listed twice is one page, with the links of both" {
  site = site_of("/\n  /a\n/a\n/b\n/index.html Welcome\n  /a /b")
  expect site.pages.size == 3
  expect site.pages[0].title == "Welcome" and site.pages[0].links == [1, 2]
}

test "the home page is the first with the shortest address, unless one is chosen" {
  expect site_of("/a\n/?page=2\n/").home == 2
  expect site_of("/en/a\n/en\n/fr").home == 1
  expect site_of("https://example.com/en\n/fr", home: "/fr/").home == 1
}

test "a list that names no site is refused" {
  expect site_of("") fails InvalidSite.no_pages
  expect site_of("/\nabout") fails InvalidSite.bad_address(line: 2, address: "about")
  expect site_of("/", home: "/a") fails InvalidSite.unknown_home("/a")
}
