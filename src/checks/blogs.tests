// Everyday blogs, whose posts link to their neighbors and are listed in several places.
import ../helpers/samples { framed_site, paths }
import ../site_map { SiteMap }

type PostCount = Int where 3 <= it <= 30
type Few = Int where 0 <= it <= 5
type ListCount = Int where 0 <= it <= 3

table Folder | stem: Str {
  under_blog | "/blog/"
  apart      | "/posts/"
  dated      | "/2026/05/"
}

data Blog {
  folder: Folder,
  post_count: PostCount,
  on_home_page: Few,
  archive_count: ListCount,  // Other pages that list every post.
}

fn Blog.posts(self) -> List<Text> { List.filled_by(Size(@post_count), n => "{@folder.stem}n{n}") }

// `sidebar` is on the blog's own page and on each post.
fn Blog.map(self, sidebar: Str) -> SiteMap {
  posts = @posts()
  archives: List<Text> = List.filled_by(Size(@archive_count), n => "/by{n}/all")
  var lines: List<Text> = [
    "/: {posts.first_items(@on_home_page).join(" ")}",
    "/blog: {(archives + posts).join(" ")} {sidebar}",
    "/about\n/terms\n/privacy",
  ]

  for archive in archives { lines.push("{archive}: {posts.join(" ")}") }
  for at, post in posts {
    neighbors = posts[..at].last_items(1) + posts[at + 1..].first_items(1)
    lines.push("{post}: {neighbors.join(" ")} {sidebar}")
  }

  SiteMap.of(framed_site("/ /blog /about", "/terms /privacy", lines.join("\n")))
}

fn section_menus(map: SiteMap) -> List<Text> {
  map.navigation.bars.filter(bar => not bar.is_site_wide).map(bar => paths(map.site, bar.targets))
}

fn expect_one_stack(blog: Blog, map: SiteMap) {
  expect map.deck.cards.map(card => paths(map.site, card.pages)).has(blog.posts().join(" "))
  expect blog.posts().all(post => samples.parent_path(map, post) == "/blog")
}

test "posts that link to their neighbors are one stack and no menu, whatever lists them" (
  blog: Blog,
) {
  map = blog.map(sidebar: "")
  expect section_menus(map) == []
  expect_one_stack(blog, map)
}

test "a sidebar of recent posts is still a menu" (blog: Blog) {
  recent = blog.posts().first_items(3).join(" ")
  map = blog.map(sidebar: recent)
  expect section_menus(map).any(menu => menu.starts_with(recent))
  expect_one_stack(blog, map)
}
