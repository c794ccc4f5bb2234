import ./helpers/samples { framed_site, page_at }

fn is_related(pages: Str, from: Str, to: Str) -> Bool {
  site = framed_site("/ /shop /about", "/terms", "{pages}\n/\n/shop\n/about\n/terms")
  (sets, links_in) = recurring.find_sets(site)
  RelatedLinks.of(site, sets, links_in).has(page_at(site, from), page_at(site, to))
}

// Returns a line for each of `pages`, with the same links on all.
fn each_with(pages: Str, links: Str) -> Text {
  pages.words().map(page => "{page}: {links}").join("\n")
}

fn numbered(stem: Str, count: Size) -> Text { List.filled_by(count, n => "{stem}{n}").join(" ") }

test "links between products are related ones, and so are their category's" {
  pages: Text = "/shop: /mugs\n{each_with("/mugs /p/a /p/b /p/c", "/p/a /p/b /p/c")}"
  expect is_related(pages, "/mugs", "/p/a") and is_related(pages, "/p/b", "/p/a")
}

test "a sidebar that recurs outside its own folder is only a menu" {
  for count in [Size(3), 30] {
    products = numbered("/p/n", count)
    pages: Text = "/c/a: {products}\n{each_with("/c/b /c/c {products}", "/c/a /c/b /c/c")}"
    expect not is_related("/about: /c/a /c/b /c/c\n{pages}", "/p/n0", "/c/b")
  }
}

test "a sidebar of recent posts is a menu on a page that doesn't list the posts that have it" {
  posts = numbered("/p/n", 9)
  pages: Text =
    "/about: /all /news\n/all: {posts}\n{each_with("/news {posts}", "/p/n0 /p/n1 /p/n2")}"
  expect is_related(pages, "/all", "/p/n0") and not is_related(pages, "/news", "/p/n0")
}

test "a section's sidebar is a menu on a page that only the section's pages lead to" {
  pages: Text =
    "/s/a: /people/ann\n{each_with("/about /s/a /s/b /s/c /people/ann", "/s/a /s/b /s/c")}"
  expect is_related(pages, "/about", "/s/b") and not is_related(pages, "/people/ann", "/s/b")
}

test "the home page's links to pages just below it are only a menu if they outnumber the frame's" {
  for (links, is_menu) in [("/a /b /c", false), ("/a /b /c /d /e", true)] {
    pages: Text =
      "/about: /x/y\n{each_with("/ {links} /x/y", links)}\n{each_with(numbered("/z", 9), "/")}"
    expect is_related(pages, "/x/y", "/b") != is_menu
  }
}
