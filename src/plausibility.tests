import ./generators/random_sites { Spurts, random_site }
import ./helpers/samples { framed_site, page_at, parent_path, site_of }
import ./site_map { SiteMap }

test "the nearest address above a page beats the home page" {
  site = site_of("/: /a/b/c /a\n/a: /a/b/c /a/b\n/a/b: /a/b/c\n/a/b/c")
  expect parent_path(SiteMap.of(site), "/a/b/c") == "/a/b"
}

test "an address above a page isn't its parent unless it links to it" {
  expect parent_path(SiteMap.of(site_of("/: /a /b\n/a\n/b: /a/x\n/a/x")), "/a/x") == "/b"
}

test "a drop-down menu's pages go under their section" {
  site = framed_site("/ /a /a/x /a/y /b", "", "/\n/a\n/a/x\n/a/y\n/b")
  map = SiteMap.of(site)
  expect parent_path(map, "/a/y") == "/a" and parent_path(map, "/b") == "/"
}

test "a page in the main menu stays at the top, though another page's text links to it" {
  site = framed_site("/ /a /b /c /d", "", "/\n/a: /b /c /d\n/b\n/c\n/d")
  expect parent_path(SiteMap.of(site), "/b") == "/"
}

test "a featured product goes under the category that it links back to" {
  site = site_of("""
    /: /p/1 /shop
    /shop: /mugs /p/1 /p/2 /p/3
    /mugs: /p/1 /p/2 /p/3
    /p/1: /mugs
    /p/2
    /p/3
    """)
  map = SiteMap.of(site)
  expect parent_path(map, "/p/1") == "/mugs" and parent_path(map, "/p/2") == "/shop"
  expect parent_path(map, "/mugs") == "/shop"
}

test "a blog's index holds its posts even if all addresses are flat" {
  site = framed_site("/ /blog", "", "/: /one\n/blog: /one /two /three\n/one: /two\n/two\n/three")
  map = SiteMap.of(site)
  expect parent_path(map, "/one") == "/blog" and parent_path(map, "/two") == "/blog"
}

test "a page that indexes the site is a last resort, but comes before the footer" {
  site = framed_site(
    "/ /a",
    "/legal",
    """
      /: /sitemap.html
      /sitemap.html: /c /legal /d
      /a: /b
      /b: /c
      /c
      /d
      /legal
      """,
  )
  map = SiteMap.of(site)
  expect parent_path(map, "/c") == "/b" and parent_path(map, "/legal") == "/sitemap.html"
}

test "a page that's only in the footer hangs from the home page or the address above it" {
  site = framed_site("/ /a", "/legal /a/terms", "/b\n/: /b\n/a\n/legal\n/a/terms")
  map = SiteMap.of(site)
  expect parent_path(map, "/legal") == "/" and parent_path(map, "/a/terms") == "/a"
}

test "a page of the archive holds its posts, though a nearer post mentions them" {
  for posts in ["/2025/01/a /2025/02/b /2026/03/c", "/a /b /c /d /e"] {
    first = posts.cut(' ').0
    pages = "/: /new /blog\n/new: {first}\n/blog: /blog/page/2\n/blog/page/2: {posts}"
    expect parent_path(SiteMap.of(site_of("{pages}\n{posts.replace(" ", "\n")}")), first)
      == "/blog/page/2"
  }
}

test "a blog's sidebar hangs from the blog, and not from a post that the home page features" {
  posts = List.filled_by(9, n => "/p/n{n}")
  sidebar = "/p/n0 /p/n1 /news /tips"
  pages = """
    /: /p/n0 /p/n1
    /p/n0: /news {sidebar}
    {posts[1..].map(post => "{post}: {sidebar}").join("\n")}
    /blog: {posts[2..].join(" ")} {sidebar}
    {"/about /legal /news /tips".replace(" ", "\n")}
    """
  site = framed_site("/ /blog /about", "/legal", pages)
  map = SiteMap.of(site)
  expect parent_path(map, "/p/n0") == "/blog" and parent_path(map, "/news") == "/blog"
}

test "a page doesn't list what's only in its footer" {
  site = framed_site("/ /s", "/legal", "/\n/s: /a /b /c\n/a\n/b\n/c\n/legal")
  expect parent_path(SiteMap.of(site), "/legal") == "/"
}

test "a page above the chosen home page doesn't take its sections" {
  site = framed_site("/ /en/a /en/b", "", "/\n/en\n/en/a\n/en/b")
  expect parent_path(SiteMap.of(Site { ..site, home: page_at(site, "/en") }), "/en/a") == "/en"
}

test "a section in the footer stays above its pages, whichever is listed first" {
  site = framed_site("/ /a", "/help /help/faq", "/\n/a: /b\n/b\n/help/faq: /help\n/help: /help/faq")
  map = SiteMap.of(site)
  expect parent_path(map, "/help") == "/" and parent_path(map, "/help/faq") == "/help"
}

test "a category doesn't hang from its own product, though the home page features that" {
  site = site_of("""
    /: /p/1 /shop
    /shop: /kitchen
    /kitchen: /mugs
    /mugs: /p/1 /p/2 /p/3
    /p/1: /mugs
    /p/2: /mugs
    /p/3: /mugs
    """)
  map = SiteMap.of(site)
  expect parent_path(map, "/mugs") == "/kitchen" and parent_path(map, "/p/1") == "/mugs"
}

test "a tag that only its own posts lead to doesn't take them from their blog" {
  pages =
    "/: /blog\n/blog: /p/a /p/b /p/c\n/p/a: /tag\n/p/b: /tag\n/p/c: /tag\n/tag: /p/a /p/b /p/c"
  expect parent_path(SiteMap.of(site_of(pages)), "/p/b") == "/blog"
}

test "a page in the main menu stays at the top, though the home page's text links to it too" {
  site = framed_site("/ /blog /about", "", "/: /about\n/blog: /a /b /c\n/about\n/a\n/b\n/c")
  expect parent_path(SiteMap.of(site), "/about") == "/"
}

// Returns the pages whose links to `to` rank above the last one from `from`.
fn better_parents(site: Site, navigation: Navigation, from: PageId, to: PageId) -> List<Int> {
  places = offers(site, navigation).map(links => links.last_where(offer => offer.to == to)?.rank)
  own = places[from] else panic("it has the link")
  List
    .filled_by(places.size, page => page)
    .filter(page => places[page] is some(rank) and rank < own)
}

fn expect_ranks_like_first_pages(site: Site) {
  found = Navigation.of(site)
  is_numbered = site.pages.map(page => page.address.paged_list() is not none)
  for from, links in found.links {
    list = site.pages[from].address.paged_list() else continue
    first = site.pages.find_where(page => page.address == list) else continue
    if is_numbered[first] { continue }

    for link in links {
      if is_numbered[link.to] or link.to == first { continue }

      // This is the same site, except that the first page has the link too.
      var other_site = copy site, other_links = copy found
      other_site.pages[first].links.push(link.to)
      other_links.links[first].push(link)
      allowed = better_parents(other_site, other_links, first, link.to)
      for rival in better_parents(site, found, from, link.to) {
        expect rival == first
          or site.pages[rival].address.paged_list() == list
          or allowed.has(rival)
      }
    }
  }
}

test "no page outranks a numbered page, unless it would outrank the list's first page too" (
  seed: u32,
  spurts: Spurts,
) {
  expect_ranks_like_first_pages(random_site(seed, spurts))
}

test "a numbered page ranks like its first, whose text has a link from the later pages' footer" {
  expect_ranks_like_first_pages(random_site(33, 9))
}

test "of the pages of one list that have a link, the first keeps it, or else the nearest" {
  for list in ["/s", "/"] {
    pages = "{list}?page=3: /s/a /s/b\n{list}?page=2: /s/a /s/b {list}?page=3\n/s/a\n/s/b"
    site = framed_site("/ /s /t", "", "{pages}\n/\n/s\n/t\n{list}: /s/a {list}?page=2")
    map = SiteMap.of(site)
    expect parent_path(map, "/s/a") == list and parent_path(map, "/s/b") == "{list}?page=2"
    expect parent_path(map, "/t") == "/"
  }
}

test "a list's later page doesn't take its first by standing in for it" {
  site = site_of("""
    /: /sitemap /a
    /sitemap: /s
    /a: /b
    /b: /s /s?page=2
    /s?page=2: /s
    /s
    """)
  expect parent_path(SiteMap.of(site), "/s") == "/b"
}

test "a list's last page keeps its product, though that's another way in to it" {
  site = framed_site(
    "/ /s",
    "",
    """
      /: /all
      /all: /p/a /p/b /p/c
      /s: /p/a /s/page/2
      /s/page/2: /p/b /s/page/3
      /s/page/4: /s/page/3 /p/c
      /s/page/3: /s/page/2 /s/page/4
      /p/a
      /p/b
      /p/c: /s/page/4
      """,
  )
  map = SiteMap.of(site)
  expect parent_path(map, "/p/c") == "/s/page/4" and parent_path(map, "/s/page/3") == "/s/page/2"
}

test "a first page keeps what's in its menu, though a later page's text links to that too" {
  pages = "/: /page/2\n/page/2: /about\n/about\n/s: /s?page=2\n/s?page=2: /s/sale\n/s/sale"
  site = framed_site("/ /about /s /s/sale", "", pages)
  map = SiteMap.of(site)
  expect parent_path(map, "/about") == "/" and parent_path(map, "/s/sale") == "/s"
}

test "a featured product doesn't take the only other one of its category" {
  site = site_of("/: /p/a /shop\n/shop: /mugs\n/mugs: /p/a /p/b\n/p/a: /p/b\n/p/b")
  expect parent_path(SiteMap.of(site), "/p/b") == "/mugs"
}

test "a page keeps the next in its folder, though a post mentions that one, or two at the top" {
  for (a, b, post) in [("/d/a", "/d/b", "/d/b"), ("/a", "/b", "/a /b")] {
    site = site_of("/: {a} /blog\n/blog: /blog/x\n/blog/x: {post}\n{a}: {b}\n{b}")
    expect parent_path(SiteMap.of(site), b) == a
  }
}

test "a second page's link back to its category doesn't make a list of two others beside it" {
  pages = """
    /: /c/mugs /c/jugs
    /shop
    /c/pots: /c/mugs /c/jugs /c/pots?page=2
    /c/pots?page=2: /c/pots /c/pots /c/mugs /c/jugs
    /c/mugs
    /c/jugs
    """
  expect parent_path(SiteMap.of(framed_site("/ /shop /c/pots", "", pages)), "/c/mugs") == "/"
}

test "a sorted page stands in for its category if only it has a product, or the other is skipped" {
  pages =
    "/: /news /c\n/news: /p/c\n/c: /p/a /p/b /c?sort=new\n/c?sort=new: /p/b /p/c\n/p/a\n/p/b\n/p/c"
  expect parent_path(SiteMap.of(site_of(pages)), "/p/b") == "/c"
  expect parent_path(SiteMap.of(site_of(pages)), "/p/c") == "/c?sort=new"

  paged = site_of(pages.replace("/c: /p/a", "/c?page=2: /p/c\n/c: /c?page=2 /p/a"))
  expect parent_path(SiteMap.of(paged), "/p/c") == "/c?page=2"
  expect parent_path(samples.corrected(paged, "skip *page=*"), "/p/c") == "/c?sort=new"
}

test "related products at the top level stay in their category, though the home page has most" {
  pages = """
    /: /a /b /c
    /shop: /shop/mugs
    /shop/mugs: /a /b /c /d /e
    {"/a /b /c /d /e".words().map(page => "{page}: /a /b /c /d /e").join("\n")}
    /about
    /terms
    /privacy
    """
  expect parent_path(SiteMap.of(framed_site("/ /shop /about", "/terms /privacy", pages)), "/d")
    == "/shop/mugs"
}
