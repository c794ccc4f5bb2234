// Generates everyday blogs, whose posts link to their neighbors and are listed in several places.
import random
import ../helpers/samples { framed_site }
import ../site { Site }

pub type PostCount = Int where 3 <= it <= 30
pub type Few = Int where 0 <= it <= 5
pub type ListCount = Int where 0 <= it <= 3

pub table Folder | stem: Str {
  under_blog     | "/blog/"
  apart          | "/posts/"
  dated          | "/2026/05/"
}

pub data Blog {
  folder: Folder,
  post_count: PostCount,
  on_home_page: Few,
  archive_count: ListCount,  // Other pages that list every post.
}

pub fn Blog.posts(self) -> List<Text> {
  List.filled_by(Size(@post_count), n => "{@folder.stem}n{n}")
}

// `sidebar` is on the blog's own page and on each post.
pub fn Blog.site(self, sidebar: Str) -> Site {
  posts = @posts()
  archives: List<Text> = List.filled_by(Size(@archive_count), n => "/by{n}/all")
  var lines: List<Text> = [
    "/: {posts.first_items(@on_home_page).join(" ")}",
    "/blog: {(archives + posts).join(" ")} {sidebar}",
    "/about\n/terms\n/privacy",
  ]

  for archive in archives { lines.push("{archive}: {posts.join(" ")}") }
  for at, post in posts {
    neighbors = posts[..at].last_items(1) + posts[at + 1..].first_items(1)
    lines.push("{post}: {neighbors.join(" ")} {sidebar}")
  }

  framed_site("/ /blog /about", "/terms /privacy", lines.join("\n"))
}

pub data TaggedBlog { seed: u32, has_frame: Bool, has_neighbors: Bool, has_byline: Bool }

// The posts' tags stand in their bylines, and each tag lists its posts.
pub fn TaggedBlog.site(self, tag_count: Size) -> Site {
  var rng = random.new(@seed), tagged = Map<Text, Text>()
  posts = List.filled_by(rng.between(3, 45), n => "/blog/n{n}")
  var lines: List<Text> = ["/: /blog", "/blog: {posts.join(" ")}", "/about", "/legal", "/terms"]
  for n, post in posts {
    tags = rng.sample(List.filled_by(tag_count, t => "/tag/t{t}"), rng.below(min(tag_count, 3) + 1))
    for tag in tags { tagged.get_or_insert(tag, "").add(" {post}") }
    neighbors = if @has_neighbors { posts[max(n - 1, 0)..].first_items(3) } else { posts[..0] }
    (author, feed) = if @has_byline { ("/by/ann", "/feeds/all") } else { ("", "") }
    lines.push("{post}: {neighbors.join(" ")} {author} {tags.join(" ")} {feed}")
  }

  lines.append(["/by/ann", "/feeds/all"] + tagged.map((tag, links) => "{tag}:{links}"))
  (menu, footer) = if @has_frame { ("/ /blog /about", "/legal /terms") } else { ("", "") }
  framed_site(menu, footer, lines.join("\n"))
}
