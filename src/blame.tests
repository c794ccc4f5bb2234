import ./helpers/samples { corrected, site_of }

test "the line that closes a circle is refused, and not one that leads into it" {
  site = site_of("/: /x /y /a /b\n/x\n/y\n/a: /b /x /y\n/b: /a")
  fixes = "move /x under /a\nmove /a under /b\n\nmove /b under /a\nmove /y under /a"
  expect corrected(site, fixes) fails Refusal { line: 4, reason: :cuts_off("/b") }
}

test "a leaf can't take a page's last way in, and the message names the top of what's cut off" {
  site = site_of("/: /a /b /c /d\n/y\n/x: /y\n/a: /x\n/b: /x\n/c\n/d: /z\n/z")
  (fixes, line) = each(("leaf /a\nleaf /c\nleaf /b\nleaf /d", 3), ("leaf /a\nskip /b", 1))
  expect corrected(site, fixes) fails Refusal { line, reason: :cuts_off("/x") }
}

test "a leaf that does harm by itself is blamed, and else the move that needs its link" {
  site = site_of("/: /sale /shop\n/sale: /b\n/shop: /a\n/a: /b\n/b: /a")
  expect corrected(site, "move /a under /b\nleaf /sale") fails Refusal {
    line: 1,
    reason: :cuts_off("/a"),
  }

  expect corrected(site, "move /a under /b\nleaf /s*") fails Refusal {
    line: 2,
    reason: :cuts_off("/a"),
  }
}
