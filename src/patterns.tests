import ./helpers/samples { framed_site, page_at, paths, site_of, stacks_in }
import ./plausibility

// Returns the groups among a page's children.
fn groups_under(site: Site, path: Str, min_stack: StackSize = 3) -> List<Text> {
  links = Navigation.of(site)
  hierarchy = Tree.of(plausibility.offers(site, links), site.home)
  designs = Map<PageId, Text>()
  judged_links = JudgedLinks.of(site, links, Set())
  context = Context { site, navigation: links, judged_links, tree: hierarchy, designs, min_stack }

  context.group(hierarchy.children()[page_at(site, path)]).map(pages => paths(site, pages))
}

test "siblings that link alike are stacked, and one that doesn't is left out" {
  site = site_of("""
    /: /s /help
    /s: /s/a /s/faq /s/b /s/c
    /s/a: /s /s/b
    /s/b: /s /s/c
    /s/c: /s/a /s
    /s/faq: /help
    /help
    """)
  expect groups_under(site, "/s") == ["/s/a /s/b /s/c", "/s/faq"]
  expect groups_under(site, "/s", min_stack: 4) == ["/s/a", "/s/faq", "/s/b", "/s/c"]
}

test "pages in different folders aren't alike, but different dates are one folder" {
  pages = "/b/2025/01/x /b/2026/02/y /b/2026/03/z /b/tag/p /b/tag/q /b/tag/r"
  site = site_of("/: /b\n/b: {pages}\n{pages.replace(" ", "\n")}")
  expect groups_under(site, "/b")
    == ["/b/2025/01/x /b/2026/02/y /b/2026/03/z", "/b/tag/p /b/tag/q /b/tag/r"]
}

test "a stray link doesn't take a post out of its stack, but a child or three strays do" {
  site = site_of("""
    /: /b /x/1 /y/1 /z/1
    /b: /b/a /b/b /b/c /b/d /b/e /b/f /b/g /b/h /b/i /b/j /b/k
    /b/a: /x/1 /y/1
    /b/b: /x/1 /y/1 /z/1
    /b/c: /extra
    {"/b/d /b/e /b/f /b/g /b/h /b/i /b/j /b/k /x/1 /y/1 /z/1 /extra".replace(" ", "\n")}
    """)
  expect groups_under(site, "/b")
    == ["/b/a /b/d /b/e /b/f /b/g /b/h /b/i /b/j /b/k", "/b/b", "/b/c"]
}

test "the main menu's pages keep their own cards, and the footer's are stacked apart" {
  site = framed_site("/ /a /b /c", "/x /y /z", "/: /offer\n/a\n/b\n/c\n/offer\n/x\n/y\n/z")
  expect groups_under(site, "/") == ["/a", "/b", "/c", "/offer", "/x /y /z"]
}

fn site_with_subsections(count: Size, child: fn(Int) -> Text) -> Site {
  parents = List.filled_by(count, n => "/s/n{n}")
  lines = List.filled_by(count, n => "{parents[n]}: {child(n)}\n{child(n)}")
  site_of("/: /s\n/s: {parents.join(" ")}\n{lines.join("\n")}")
}

test "pages that list the same folder are stacked" {
  expect groups_under(site_with_subsections(3, n => "/items/i{n}"), "/s").size == 1
}

test "pages with folders of their own are stacked only if there are eight" {
  expect groups_under(site_with_subsections(7, n => "/s/n{n}/more"), "/s").size == 7
  expect groups_under(site_with_subsections(8, n => "/s/n{n}/more"), "/s").size == 1
}

test "siblings that all lead to one page are alike, whichever is its parent" {
  site = site_of("/: /s\n/s: /s/a /s/b /s/c\n/s/a: /book\n/s/b: /book\n/s/c: /book\n/book")
  expect groups_under(site, "/s") == ["/s/a /s/b /s/c"]
}

test "a link to a neighbor with another parent is like one to a sibling" {
  site = site_of("""
    /: /s /t
    /s: /p/a /p/b /p/c
    /t: /p/d
    /p/a: /p/b
    /p/b: /p/c
    /p/c: /p/d
    /p/d
    """)
  expect groups_under(site, "/s") == ["/p/a /p/b /p/c"]
}

test "a link to a sibling is just that, even if many lists make a menu of some siblings" {
  lists = List.filled_by(9, n => "/s{n}/x: /p/a /p/b").join("\n")
  site = site_of(
    "/: /s\n/s: /p/a /p/b /p/c /p/d\n/p/a: /p/b\n/p/b: /p/a\n/p/c: /p/d\n/p/d: /p/c\n{lists}"
  )
  expect Navigation.of(site).bars.size == 1
  expect groups_under(site, "/s") == ["/p/a /p/b /p/c /p/d"]
}

test "a rare link to a sibling's child is overlooked on its parent too" {
  products = List.filled_by(12, n => "/p/n{n}")
  lines = List.filled_by(12, n => "{products[n]}: {if n < 2 { "/help/sizes" } else { "" }}")
  site = site_of("/: /s\n/s: {products.join(" ")}\n{lines.join("\n")}\n/help/sizes")
  expect groups_under(site, "/s") == [products.join(" ")]
}

test "a product that all link to is stacked with the rest, if it links to itself too" {
  site = site_of("/: /s\n/s: /p/a /p/b /p/c /p/d\n/p/a: /p/a\n/p/b: /p/a\n/p/c: /p/a\n/p/d: /p/a")
  expect groups_under(site, "/s") == ["/p/a /p/b /p/c /p/d"]
}

test "a subsection keeps its card, though all its siblings' menus have its pages" {
  pages = "/d/a /d/a/x /d/b /d/c /d/d"
  lines: Text = "/d {pages}".words().map(page => "{page}: {pages}").join("\n")
  with_sidebar = site_of("/: /d\n{lines}")
  with_drop_down = framed_site("/ /d {pages}", "", "/\n/d\n{pages.replace(" ", "\n")}")
  for site in [with_sidebar, with_drop_down] {
    expect groups_under(site, "/d") == ["/d/a", "/d/b /d/c /d/d"]
  }
}

test "numbered pages that a page merely mentions have to link alike to be stacked" {
  expect stacks_in("""
    /: /about /shop
    /shop
    /about: /view?id=1&page=2 /view?id=2&page=5 /view?id=3&page=9
    /view?id=1&page=2: /about
    /view?id=2&page=5: /shop
    /view?id=3&page=9
    """)
    == []
}

test "a list with no address of its own gets a card for its first page, and a stack" {
  pages = List.filled_by(4, n => "/log/page/{n + 1}: /log/page/{n + 2}")
  expect stacks_in("/: /log/page/1\n{pages.join("\n")}") == ["/log/page/2 /log/page/3 /log/page/4"]
}

fn stacks_among(pages: Str) -> List<Text> {
  stacks_in("//example.com/: {pages}\n{pages.replace(" ", "\n")}")
}

test "pages on different hosts aren't alike, and nor is a numbered page like any other" {
  expect stacks_among("//a.example/x //b.example/x //c.example/x") == []
  expect stacks_among("/s?id=1 /s?id=2 /s?id=3&page=2 /s?id=4") == ["/s?id=1 /s?id=2 /s?id=4"]
}
