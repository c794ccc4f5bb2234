import ./corrections
import ./helpers/samples { page_at, paths, site_of }

const shop = "/: /sale /shop\n/sale: /p/a\n/shop: /p/a\n/p/a\n/lost"

// `skipped` are paths.
fn leaves_of(site: Site, fixes: Str, skipped: Str = "") -> Map<PageId, Leaf> {
  left_out = Set.of(skipped.words().map(path => page_at(site, path)))
  taken_pages(site, left_out, corrections.parse(fixes))
}

test "the first line to take a page keeps it, and may take an orphan or a page with no links" {
  site = site_of(shop)
  leaves = leaves_of(site, "leaf /shop/\nleaf /s*\nleaf /lost\nleaf /p/*")
  expect leaves.map((page, leaf) => "{site.path(page)} {leaf.line}")
    == ["/shop 1", "/sale 2", "/lost 3", "/p/a 4"]
}

test "a leaf line that takes no page is refused" {
  second = each("leaf /nothing", "leaf /n*", "leaf /sale", "leaf /s*", "leaf /p/a")
  expect leaves_of(site_of(shop), "leaf /s*\n{second}", skipped: "/p/a") fails Refusal {
    line: 2,
    reason: :makes_no_leaf,
  }
}

test "a leaf line that takes the home page is refused" {
  expect leaves_of(site_of(shop), each("leaf /", "leaf /*", "leaf /index.html")) fails Refusal {
    line: 1,
    reason: :makes_home_a_leaf,
  }
}

test "a leaf can only hold the numbered pages of its own list" {
  pages = "/s /s?page=2 /s/page/3 /s?by=size /s?by=size&page=2 /s/x /s/x?page=2 /t?page=2 /?page=2"
  site = site_of("/\n{pages.words().map(page => "{page}: {pages}").join("\n")}")
  leaves = leaves_of(site, "leaf /s*")
  for (leaf, held) in [
    ("/s", "/s?page=2 /s/page/3"),
    ("/s?page=2", "/s/page/3"),
    ("/s?by=size", "/s?by=size&page=2"),
    ("/s/x?page=2", ""),
  ] {
    expect paths(site, site.page_ids().filter(page => can_hold(leaves, page_at(site, leaf), page)))
      == held
  }
}
