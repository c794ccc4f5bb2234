// Checks the stacks and menus of generated blogs.
import ../generators/blogs { Blog }
import ../helpers/samples { paths }
import ../site_map { SiteMap }

fn section_menus(map: SiteMap) -> List<Text> {
  map.navigation.bars.filter(bar => not bar.is_site_wide).map(bar => paths(map.site, bar.targets))
}

fn expect_one_stack(blog: Blog, map: SiteMap) {
  expect map.deck.cards.map(card => paths(map.site, card.pages)).has(blog.posts().join(" "))
  expect blog.posts().all(post => samples.parent_path(map, post) == "/blog")
}

test "posts that link to their neighbors are one stack and no menu, whatever lists them" (
  blog: Blog,
) {
  map = SiteMap.of(blog.site(sidebar: ""))
  expect section_menus(map) == []
  expect_one_stack(blog, map)
}

test "a sidebar of recent posts is still a menu" (blog: Blog) {
  recent = blog.posts().first_items(3).join(" ")
  map = SiteMap.of(blog.site(sidebar: recent))
  expect section_menus(map).any(menu => menu.starts_with(recent))
  expect_one_stack(blog, map)
}
