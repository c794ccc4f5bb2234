import ./helpers/samples { corrected, parents, site_of }

const shop = """
  /: /sale /shop /b
  /sale: /p/a /p/b
  /shop: / /shop/x
  /shop/x: /shop /p/a /p/b
  /b: /c
  /c: /p/a
  /p/a: /p/a
  /p/b
  /lost: /p/a /gone
  /gone
  """

test "a page hangs from the best of the pages that match and link to it" {
  expect parents(site_of(shop), "", "/p/a /p/b") == "/sale /sale"
  expect parents(site_of(shop), "move /p/* under /c", "/p/a /p/b") == "/c /sale"
  expect parents(site_of(shop), "move /p/* under /s*", "/p/a /p/b") == "/sale /sale"
  expect parents(site_of(shop), "move /p/* under /s*\nskip /sale", "/p/a") == "/shop/x"
}

test "the first line to take a page keeps it, and one that only matches it doesn't" {
  expect parents(site_of(shop), "move /p/* under /c\nmove /p/* under /shop/x", "/p/a /p/b")
    == "/c /shop/x"
}

test "the home page, orphans, skipped pages and links to the page itself take no part" {
  line = each(
    "move / under /shop",
    "move /gone under /lost",
    "move /p/a under /lost",
    "move /p/a under /p/a",
    "move /p/a under /c",
    "move /c under /b",
    "move /p/b under /shop/x",
    "move /p/a under /shop",
    "move /p/a under /nothing",
  )
  expect corrected(site_of(shop), "move /p/b under /sale\n{line}\nskip /b") fails Refusal {
    line: 2,
    reason: :moves_no_page,
  }
}

test "a page under a leaf takes its best other parent, and a leaf can be moved" {
  expect parents(site_of(shop), "leaf /sale", "/p/a /p/b") == "/shop/x /shop/x"
  expect parents(site_of(shop), "leaf /p/a\nmove /p/a under /c", "/p/a") == "/c"
}

test "a move passes over a leaf, and leaves a page that only leaves link to for a later line" {
  expect parents(site_of(shop), "move /p/* under /s*\nleaf /sale", "/p/a") == "/shop/x"
  site =
    site_of("/: /sale /soon /b /c\n/sale: /p/a /p/b\n/soon: /p/a\n/b: /p/b\n/c: /p/b\n/p/a\n/p/b")
  expect parents(site, "move /p/* under /s*\nmove /p/* under /c\nleaf /sale", "/p/a /p/b")
    == "/soon /c"
}

test "a numbered page can be moved under a leaf of its own list, but its first page can't" {
  site = site_of("/: /s /s?page=2\n/s: /s?page=2 /s?page=3\n/s?page=2: /s /s?page=3\n/s?page=3")
  expect parents(site, "leaf /s*\nmove /s?page=3 under /s?*", "/s?page=2 /s?page=3")
    == "/s /s?page=2"
  expect corrected(site, "leaf /s?*\nmove /s under /s?*") fails Refusal {
    line: 2,
    reason: :moves_no_page,
  }
}
