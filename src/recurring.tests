import ./helpers/samples { framed_site, paths, site_of }

fn described(site: Site) -> List<Text> {
  find_sets(site).0.map(set => {
    "{if set.is_site_wide { "site" } else { "local" }}: {paths(site, set.targets)}"
  })
}

test "links on nearly every page are one set, though a landing page lacks them" {
  site = site_of("""
    /: /a /b /offer /legal
    /a: / /b /legal
    /b: / /a /legal
    /legal: / /a /b
    /offer: /b
    """)
  expect described(site) == ["site: / /a /b /legal"]
}

test "a section's own menu is a set, even if each page leaves itself out" {
  site = framed_site(
    "/ /docs /about",
    "",
    """
      /
      /about
      /docs: /one /two /three
      /one: /two /three
      /two: /one /three
      /three: /one /two
      """,
  )
  expect described(site) == ["site: / /docs /about", "local: /one /two /three"]
}

test "the sidebar of a blog that's most of the site isn't site-wide" {
  posts = List.filled_by(20, n => "/post{n}: /news /tips").join("\n")
  site = framed_site("/ /blog", "", "/\n/news\n/tips\n/blog: /news /tips\n{posts}")
  expect described(site) == ["site: / /blog", "local: /news /tips"]
}

test "a catalog that's listed in several orders isn't a set" {
  products = List.filled_by(30, n => "/p{n}")
  lists = List.filled_by(8, n => "/shop?by={n}: {products.join(" ")}")
  expect described(site_of((["/: /shop?by=0"] + lists + products).join("\n"))) == []
}

test "links that two pages share don't recur" {
  expect described(site_of("/: /a /b /c\n/a: /b /c\n/b\n/c")) == []
}

test "one popular link isn't a set" {
  expect described(site_of("/: /a /b /c\n/a: /c\n/b: /c\n/c")) == []
}

test "a sidebar's recent posts aren't site-wide, though the home page features them" {
  posts = List.filled_by(20, n => "/post{n}: /post0 /post1").join("\n")
  pages = "/: /post0 /post1\n/about\n/legal\n/blog: /post0 /post1\n{posts}"
  expect described(framed_site("/ /blog /about", "/legal", pages))
    == ["site: / /blog /about /legal", "local: /post0 /post1"]
}

test "the links to a list's orders are a set, though only its own pages have them" {
  pages =
    ["", "?sort=a", "?sort=b", "?sort=c"].map(query => "/c{query}: /c?sort=a /c?sort=b /c?sort=c")
  expect described(site_of("/: /c\n{pages.join("\n")}")) == ["local: /c?sort=a /c?sort=b /c?sort=c"]
}

test "a sidebar is still a set if its own pages only link to their neighbors" {
  products = List.filled_by(9, n => "/p/n{n}: /help/a /help/b /help/c").join("\n")
  help = "/help/a: /help/b\n/help/b: /help/a /help/c\n/help/c: /help/b"
  expect described(site_of("/\n{products}\n{help}")) == ["local: /help/a /help/b /help/c"]
}
