import ./corrections { Refusal }
import ./helpers/samples { corrected, framed_site, page_at, parent_path, parents, site_of }

test "a page can go under its own child, if that has another way in" {
  site = site_of("/: /shop /sale\n/shop: /shop/x\n/sale: /shop/x\n/shop/x: /shop")
  expect parents(site, "move /shop under /shop/x", "/shop /shop/x") == "/shop/x /sale"
}

// The footer has /x, /y and /z. `text` gives the links in the text of those pages and of /a/c.
fn with_footer(text: Str) -> Site {
  framed_site("/ /a /b", "/x /y /z", "/: /offer\n/offer\n/a: /a/c\n/b: /b/c\n/b/c\n{text}")
}

test "a page with no other way in can go under another footer, and take pages with it" {
  site = with_footer("/a/c\n/x: /a/c /x/c\n/x/c: /x\n/y\n/z")
  expect parents(site, "move /x under /b\nmove /a/c under /x", "/x /x/c /a/c") == "/b /x /x"
}

test "a move can't leave some other page hanging from the footer" {
  site = with_footer("/a/c: /y\n/x\n/y: /a/c\n/z")
  expect corrected(site, "move /a/c under /y") fails Refusal {
    line: 1,
    reason: :needs_footer("/y"),
  }
}

test "a mention on a footer's page is another way in" {
  site = with_footer(each("/a/c\n/x: /z\n/y\n/z", "/a/c\n/x: /z\n/y\n/z: /x"))
  expect corrected(site, each("move /z under /", "move /x under /z")) fails Refusal {
    line: 1,
    reason: :needs_footer("/z"),
  }
}

test "a mention is another way in once another move takes its page out of the branch" {
  site = with_footer("/a/c\n/x: /x/c\n/x/c: /x\n/y: /x/c\n/z")
  expect parents(site, "move /x/c under /y", "/x/c /x") == "/y /x/c"
  expect corrected(site, "move /x/c under /y\nmove /x under /") fails Refusal {
    line: 2,
    reason: :needs_footer("/x"),
  }
}

test "a move isn't refused for a footer link that the map can do without" {
  site = with_footer("/a/c: /y/c\n/x: /a/c\n/y: /y/c\n/y/c: /y\n/z")
  map = corrected(site, "move /a/c under /x")
  expect parent_path(map, "/y") == "/y/c" and not map.tree.is_footer_only(page_at(site, "/y"))
}

test "clicks from the home page are still counted through a leaf" {
  ways = site_of("/: /s /a\n/s: /near\n/near: /p\n/a: /b\n/b: /far /c\n/far: /p\n/c: /near\n/p")
  expect parents(ways, "leaf /s", "/near /p") == "/c /near"
}

test "a leaf's mention of a footer's page is still a way in, so it needs another" {
  expect corrected(with_footer("/a/c: /y\n/x\n/y\n/z"), "leaf /a/c") fails Refusal {
    line: 1,
    reason: :needs_footer("/y"),
  }

  expect parents(with_footer("/a/c: /y\n/x: /y\n/y\n/z"), "leaf /a/c", "/y") == "/x"
}

test "a leaf can't swap two footer pages, or help a move to" {
  site = with_footer("/a/c\n/x: /z\n/y\n/z: /x")
  expect corrected(site, each("leaf /x", "leaf /x\nmove /x under /z")) fails Refusal {
    line: 1,
    reason: :needs_footer("/z"),
  }
}

test "a page that hangs from a leaf's footer goes to another page's" {
  site =
    framed_site("/ /a /b", "/x /b/terms", "/: /offer\n/offer\n/a: /a/c\n/a/c\n/b\n/x\n/b/terms")
  expect parents(site, "", "/b/terms") == "/b" and parents(site, "leaf /b", "/b/terms") == "/"
}

test "a leaf that had no children doesn't tip two pages that link to each other" {
  site = site_of("/: /x /sitemap /y\n/b: /a\n/a: /b\n/c: /b\n/l: /b\n/x: /l\n/sitemap: /a\n/y: /c")
  expect parents(site, each("", "leaf /l"), "/a /b") == "/b /c"
}

test "a page that a leaf and a move leave with only its footer link isn't called cut off" {
  site = with_footer("/a/c\n/x: /c\n/c: /y\n/y: /x\n/z: /c")
  expect parents(site, "move /x under /y", "/x /y /c") == "/y /c /z"
  expect corrected(site, "leaf /z\nmove /x under /y") fails Refusal {
    line: 2,
    reason: :needs_footer("/y"),
  }
}
