import ./helpers/samples { corrected, framed_site, site_of, stacks_in, stacks_of }
import ./site_map { SiteMap }

const unlike = "/: /s\n/s: /s/a /b /c?id=1 /s/d\n/s/a: /s/a/x\n/s/a/x\n/b: /\n/c?id=1: /b\n/s/d"

test "pages of one design are stacked however they link, if there are enough" {
  fixes = "design /s/a Item\ndesign /b Item\ndesign /c* Item"
  expect stacks_in(unlike, "") == [] and stacks_in(unlike, fixes) == ["/s/a /b /c?id=1"]
  expect stacks_of(SiteMap.of(site_of(unlike), 4, corrections.parse(fixes))) == []
  expect stacks_in(unlike, "design /s/* Item\ndesign /b Item\nskip /s/d") == []
}

test "pages of one design never share a stack with other pages, however alike" {
  pages = "/a1 /a2 /a3 /b1 /b2 /c1 /c2 /c3"
  expect stacks_in("/: {pages}\n{pages.replace(" ", "\n")}", "design /a* A\ndesign /b* B")
    == ["/a1 /a2 /a3", "/c1 /c2 /c3"]
}

test "a design for one page leaves the rest of its stack together, strays and all" {
  pages = "/b/a /b/b /b/c /b/d /b/e /b/f"
  blog: Text = "/: /b\n/b: {pages}\n{pages.replace(" ", "\n")}: /"
  expect stacks_in(blog, "design /b/a Special") == ["/b/b /b/c /b/d /b/e /b/f"]
}

test "orphans and the main menu's pages aren't stacked, and the footer's are stacked apart" {
  others = "/a /b /c /d /e /f /x /y /z /lost1 /lost2 /lost3".replace(" ", "\n")
  map = corrected(framed_site("/a /b /c", "/x /y /z", "/: /d /e /f\n{others}"), "design * Page")
  expect stacks_of(map) == ["/d /e /f", "/x /y /z"] and map.deck.orphans.size == 3
}

fn blog(page_count: Size) -> Text {
  later = List.filled_by(page_count - 1, n => "/b/page/{n + 2}: /b/page/{n + 3}")
  "/: /b\n/b: /b/a /b/page/2\n/b/a\n{later.join("\n")}"
}

test "numbered pages that lead one to the next stack together, within their design" {
  expect stacks_in(blog(3), "design /b/* Blog") == ["/b/a /b/page/2 /b/page/3"]
  expect stacks_in(blog(8), "design /b/page/5 Odd{each("", "\ndesign /b/page/* List")}")
    == ["/b/page/2 /b/page/3 /b/page/4", "/b/page/6 /b/page/7 /b/page/8"]
  expect stacks_in("/: /page/1\n/page/1: /page/2\n/page/2: /page/3\n/page/3", "design /page/* List")
    == ["/page/1 /page/2 /page/3"]
}

test "moved pages are stacked with their new siblings of that design" {
  shop = "/: /sale /s\n/sale: /p/a\n/s: /s/x\n/s/x: /p/a /b /c\n/p/a: /sale\n/b\n/c"
  fixes = "design /p/a Item\ndesign /b Item\ndesign /c Item"
  expect stacks_in(shop, fixes) == []
    and stacks_in(shop, "{fixes}\nmove /p/a under /s/x") == ["/p/a /b /c"]
}

test "a design that takes no page is refused, wherever the skip is written" {
  second = each("design /nothing B", "design /s/d B", "design /s/d A", "design /s/a/* B")
  expect corrected(site_of(unlike), "design /s/d* A\n{second}\nskip /s/a") fails Refusal {
    line: 2,
    reason: :designs_no_page,
  }
}
