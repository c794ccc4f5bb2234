import ./samples { corrected, framed_site, page_at, parent_path, site_of }

const shop = """
  /: /sale /shop /b
  /sale: /p/a /p/b
  /shop: / /shop/x
  /shop/x: /shop /p/a /p/b
  /b: /c
  /c: /p/a
  /p/a: /p/a
  /p/b
  /lost: /p/a /gone
  /gone
  """

fn parents(site: Site, fixes: Str, pages: Str) -> Text {
  map = corrected(site, fixes)
  pages.words().map(path => parent_path(map, path)).join(" ")
}

test "a page hangs from the best of the pages that match and link to it" {
  expect parents(site_of(shop), "", "/p/a /p/b") == "/sale /sale"
  expect parents(site_of(shop), "move /p/* under /c", "/p/a /p/b") == "/c /sale"
  expect parents(site_of(shop), "move /p/* under /s*", "/p/a /p/b") == "/sale /sale"
  expect parents(site_of(shop), "move /p/* under /s*\nskip /sale", "/p/a") == "/shop/x"
}

test "the first line to take a page keeps it, and one that only matches it doesn't" {
  expect parents(site_of(shop), "move /p/* under /c\nmove /p/* under /shop/x", "/p/a /p/b")
    == "/c /shop/x"
}

test "the home page, orphans, skipped pages and links to the page itself take no part" {
  line = each(
    "move / under /shop",
    "move /gone under /lost",
    "move /p/a under /lost",
    "move /p/a under /p/a",
    "move /p/a under /c",
    "move /c under /b",
    "move /p/b under /shop/x",
    "move /p/a under /shop",
    "move /p/a under /nothing",
  )
  expect corrected(site_of(shop), "move /p/b under /sale\n{line}\nskip /b") fails Refusal {
    line: 2,
    reason: :moves_no_page,
  }
}

test "a page can go under its own child, if that has another way in" {
  site = site_of("/: /shop /sale\n/shop: /shop/x\n/sale: /shop/x\n/shop/x: /shop")
  expect parents(site, "move /shop under /shop/x", "/shop /shop/x") == "/shop/x /sale"
}

test "the line that closes a circle is refused, and not one that leads into it" {
  site = site_of("/: /x /y /a /b\n/x\n/y\n/a: /b /x /y\n/b: /a")
  fixes = "move /x under /a\nmove /a under /b\n\nmove /b under /a\nmove /y under /a"
  expect corrected(site, fixes) fails Refusal { line: 4, reason: :cuts_off("/b") }
}

// The footer has /x, /y and /z. `text` gives the links in the text of those pages and of /a/c.
fn with_footer(text: Str) -> Site {
  framed_site("/ /a /b", "/x /y /z", "/: /offer\n/offer\n/a: /a/c\n/b: /b/c\n/b/c\n{text}")
}

test "a page with no other way in can go under another footer, and take pages with it" {
  site = with_footer("/a/c\n/x: /a/c /x/c\n/x/c: /x\n/y\n/z")
  expect parents(site, "move /x under /b\nmove /a/c under /x", "/x /x/c /a/c") == "/b /x /x"
}

test "a move can't leave some other page hanging from the footer" {
  site = with_footer("/a/c: /y\n/x\n/y: /a/c\n/z")
  expect corrected(site, "move /a/c under /y") fails Refusal {
    line: 1,
    reason: :needs_footer("/y"),
  }
}

test "a mention on a footer's page is another way in" {
  site = with_footer(each("/a/c\n/x: /z\n/y\n/z", "/a/c\n/x: /z\n/y\n/z: /x"))
  expect corrected(site, each("move /z under /", "move /x under /z")) fails Refusal {
    line: 1,
    reason: :needs_footer("/z"),
  }
}

test "so is one on a page that another move takes out of the branch" {
  site = with_footer("/a/c\n/x: /x/c\n/x/c: /x\n/y: /x/c\n/z")
  expect parents(site, "move /x/c under /y", "/x/c /x") == "/y /x/c"
  expect corrected(site, "move /x/c under /y\nmove /x under /") fails Refusal {
    line: 2,
    reason: :needs_footer("/x"),
  }
}

test "a move isn't refused for a footer link that the map can do without" {
  site = with_footer("/a/c: /y/c\n/x: /a/c\n/y: /y/c\n/y/c: /y\n/z")
  map = corrected(site, "move /a/c under /x")
  expect parent_path(map, "/y") == "/y/c" and not map.tree.is_footer_only(page_at(site, "/y"))
}
