import ./helpers/samples { corrected, framed_site, page_at, parent_path, site_of }

const shop = """
  /: /sale /shop /b
  /sale: /p/a /p/b
  /shop: / /shop/x
  /shop/x: /shop /p/a /p/b
  /b: /c
  /c: /p/a
  /p/a: /p/a
  /p/b
  /lost: /p/a /gone
  /gone
  """

fn parents(site: Site, fixes: Str, pages: Str) -> Text {
  map = corrected(site, fixes)
  pages.words().map(path => parent_path(map, path)).join(" ")
}

test "a page hangs from the best of the pages that match and link to it" {
  expect parents(site_of(shop), "", "/p/a /p/b") == "/sale /sale"
  expect parents(site_of(shop), "move /p/* under /c", "/p/a /p/b") == "/c /sale"
  expect parents(site_of(shop), "move /p/* under /s*", "/p/a /p/b") == "/sale /sale"
  expect parents(site_of(shop), "move /p/* under /s*\nskip /sale", "/p/a") == "/shop/x"
}

test "the first line to take a page keeps it, and one that only matches it doesn't" {
  expect parents(site_of(shop), "move /p/* under /c\nmove /p/* under /shop/x", "/p/a /p/b")
    == "/c /shop/x"
}

test "the home page, orphans, skipped pages and links to the page itself take no part" {
  line = each(
    "move / under /shop",
    "move /gone under /lost",
    "move /p/a under /lost",
    "move /p/a under /p/a",
    "move /p/a under /c",
    "move /c under /b",
    "move /p/b under /shop/x",
    "move /p/a under /shop",
    "move /p/a under /nothing",
  )
  expect corrected(site_of(shop), "move /p/b under /sale\n{line}\nskip /b") fails Refusal {
    line: 2,
    reason: :moves_no_page,
  }
}

test "a page can go under its own child, if that has another way in" {
  site = site_of("/: /shop /sale\n/shop: /shop/x\n/sale: /shop/x\n/shop/x: /shop")
  expect parents(site, "move /shop under /shop/x", "/shop /shop/x") == "/shop/x /sale"
}

test "the line that closes a circle is refused, and not one that leads into it" {
  site = site_of("/: /x /y /a /b\n/x\n/y\n/a: /b /x /y\n/b: /a")
  fixes = "move /x under /a\nmove /a under /b\n\nmove /b under /a\nmove /y under /a"
  expect corrected(site, fixes) fails Refusal { line: 4, reason: :cuts_off("/b") }
}

// The footer has /x, /y and /z. `text` gives the links in the text of those pages and of /a/c.
fn with_footer(text: Str) -> Site {
  framed_site("/ /a /b", "/x /y /z", "/: /offer\n/offer\n/a: /a/c\n/b: /b/c\n/b/c\n{text}")
}

test "a page with no other way in can go under another footer, and take pages with it" {
  site = with_footer("/a/c\n/x: /a/c /x/c\n/x/c: /x\n/y\n/z")
  expect parents(site, "move /x under /b\nmove /a/c under /x", "/x /x/c /a/c") == "/b /x /x"
}

test "a move can't leave some other page hanging from the footer" {
  site = with_footer("/a/c: /y\n/x\n/y: /a/c\n/z")
  expect corrected(site, "move /a/c under /y") fails Refusal {
    line: 1,
    reason: :needs_footer("/y"),
  }
}

test "a mention on a footer's page is another way in" {
  site = with_footer(each("/a/c\n/x: /z\n/y\n/z", "/a/c\n/x: /z\n/y\n/z: /x"))
  expect corrected(site, each("move /z under /", "move /x under /z")) fails Refusal {
    line: 1,
    reason: :needs_footer("/z"),
  }
}

test "a mention is another way in once another move takes its page out of the branch" {
  site = with_footer("/a/c\n/x: /x/c\n/x/c: /x\n/y: /x/c\n/z")
  expect parents(site, "move /x/c under /y", "/x/c /x") == "/y /x/c"
  expect corrected(site, "move /x/c under /y\nmove /x under /") fails Refusal {
    line: 2,
    reason: :needs_footer("/x"),
  }
}

test "a move isn't refused for a footer link that the map can do without" {
  site = with_footer("/a/c: /y/c\n/x: /a/c\n/y: /y/c\n/y/c: /y\n/z")
  map = corrected(site, "move /a/c under /x")
  expect parent_path(map, "/y") == "/y/c" and not map.tree.is_footer_only(page_at(site, "/y"))
}

test "a page under a leaf takes its best other parent, and a leaf can be moved" {
  expect parents(site_of(shop), "leaf /sale", "/p/a /p/b") == "/shop/x /shop/x"
  expect parents(site_of(shop), "leaf /p/a\nmove /p/a under /c", "/p/a") == "/c"
}

test "a move passes over a leaf, and leaves a page that only leaves link to for a later line" {
  expect parents(site_of(shop), "move /p/* under /s*\nleaf /sale", "/p/a") == "/shop/x"
  site =
    site_of("/: /sale /soon /b /c\n/sale: /p/a /p/b\n/soon: /p/a\n/b: /p/b\n/c: /p/b\n/p/a\n/p/b")
  expect parents(site, "move /p/* under /s*\nmove /p/* under /c\nleaf /sale", "/p/a /p/b")
    == "/soon /c"
}

test "a numbered page can be moved under a leaf of its own list, but its first page can't" {
  site = site_of("/: /s /s?page=2\n/s: /s?page=2 /s?page=3\n/s?page=2: /s /s?page=3\n/s?page=3")
  expect parents(site, "leaf /s*\nmove /s?page=3 under /s?*", "/s?page=2 /s?page=3")
    == "/s /s?page=2"
  expect corrected(site, "leaf /s?*\nmove /s under /s?*") fails Refusal {
    line: 2,
    reason: :moves_no_page,
  }
}

test "clicks from the home page are still counted through a leaf" {
  ways = site_of("/: /s /a\n/s: /near\n/near: /p\n/a: /b\n/b: /far /c\n/far: /p\n/c: /near\n/p")
  expect parents(ways, "leaf /s", "/near /p") == "/c /near"
}

test "a leaf can't take a page's last way in, and the message names the top of what's cut off" {
  site = site_of("/: /a /b /c /d\n/y\n/x: /y\n/a: /x\n/b: /x\n/c\n/d: /z\n/z")
  (fixes, line) = each(("leaf /a\nleaf /c\nleaf /b\nleaf /d", 3), ("leaf /a\nskip /b", 1))
  expect corrected(site, fixes) fails Refusal { line, reason: :cuts_off("/x") }
}

test "a leaf that does harm by itself is blamed, and else the move that needs its link" {
  site = site_of("/: /sale /shop\n/sale: /b\n/shop: /a\n/a: /b\n/b: /a")
  expect corrected(site, "move /a under /b\nleaf /sale") fails Refusal {
    line: 1,
    reason: :cuts_off("/a"),
  }

  expect corrected(site, "move /a under /b\nleaf /s*") fails Refusal {
    line: 2,
    reason: :cuts_off("/a"),
  }
}

test "a leaf's mention of a footer's page is still a way in, so it needs another" {
  expect corrected(with_footer("/a/c: /y\n/x\n/y\n/z"), "leaf /a/c") fails Refusal {
    line: 1,
    reason: :needs_footer("/y"),
  }

  expect parents(with_footer("/a/c: /y\n/x: /y\n/y\n/z"), "leaf /a/c", "/y") == "/x"
}

test "a leaf can't swap two footer pages, or help a move to" {
  site = with_footer("/a/c\n/x: /z\n/y\n/z: /x")
  expect corrected(site, each("leaf /x", "leaf /x\nmove /x under /z")) fails Refusal {
    line: 1,
    reason: :needs_footer("/z"),
  }
}

test "a page that hangs from a leaf's footer goes to another page's" {
  site =
    framed_site("/ /a /b", "/x /b/terms", "/: /offer\n/offer\n/a: /a/c\n/a/c\n/b\n/x\n/b/terms")
  expect parents(site, "", "/b/terms") == "/b" and parents(site, "leaf /b", "/b/terms") == "/"
}

test "a leaf that had no children doesn't tip two pages that link to each other" {
  site = site_of("/: /x /sitemap /y\n/b: /a\n/a: /b\n/c: /b\n/l: /b\n/x: /l\n/sitemap: /a\n/y: /c")
  expect parents(site, each("", "leaf /l"), "/a /b") == "/b /c"
}

test "a page that a leaf and a move leave with only its footer link isn't called cut off" {
  site = with_footer("/a/c\n/x: /c\n/c: /y\n/y: /x\n/z: /c")
  expect parents(site, "move /x under /y", "/x /y /c") == "/y /c /z"
  expect corrected(site, "leaf /z\nmove /x under /y") fails Refusal {
    line: 2,
    reason: :needs_footer("/y"),
  }
}
