import ./helpers/samples { corrected, framed_site, page_at, parent_path, paths, site_of }

const forum = "/: /f /a\n/f: /f/x /b\n/f/x: /y\n/y\n/a: /b\n/b\n/lost: /gone /y\n/gone"

test "a skip that takes no page is refused" {
  second = each("skip /nothing", "skip /n*", "skip /f/", "skip /f/x")
  expect corrected(site_of(forum), "skip /f*\n{second}") fails Refusal {
    line: 2,
    reason: :skips_no_page,
  }
}

test "a skip may take a page that another would have cut off" {
  map = corrected(site_of(forum), "skip /f\nskip /y")
  expect paths(map.site, map.deck.skipped) == "/f /f/x /y"
  expect paths(map.site, map.matched_by_skips.keys()) == "/f /y"
}

test "an orphan is only skipped if a skip matches it" {
  map = corrected(site_of(forum), "skip /lost")
  expect paths(map.site, map.deck.skipped) == "/lost"
    and paths(map.site, map.deck.orphans) == "/gone"
}

test "a page below a skipped one takes another parent, by the footer if need be" {
  expect parent_path(corrected(site_of(forum), ""), "/b") == "/f"
  expect parent_path(corrected(site_of(forum), "skip /f"), "/b") == "/a"

  framed = framed_site("/ /a /b", "/x /y", "/: /offer\n/offer\n/a: /a/c /y\n/a/c\n/b\n/x\n/y")
  expect parent_path(corrected(framed, ""), "/y") == "/a"
  map = corrected(framed, "skip /a")
  expect parent_path(map, "/y") == "/" and map.tree.is_footer_only(page_at(framed, "/y"))
  expect map.navigation == corrected(framed, "").navigation
}

test "clicks from the home page aren't counted through a skipped page" {
  ways = site_of("/: /s /a\n/s: /near\n/near: /p\n/a: /b\n/b: /far /c\n/far: /p\n/c: /near\n/p")
  expect parent_path(corrected(ways, ""), "/p") == "/near"
  expect parent_path(corrected(ways, "skip /s"), "/p") == "/far"
}

test "a list keeps its other pages when some are skipped" {
  shop = site_of("/: /p/a /mugs\n/mugs: /p/a /p/b /p/c\n/p/a\n/p/b\n/p/c")
  expect parent_path(corrected(shop, "skip /p/c"), "/p/a") == "/mugs"
}
