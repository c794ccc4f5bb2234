import ./helpers/samples { stacks_in }

test "a tag doesn't make a section of the page that it hangs from" {
  expect stacks_in("/: /a /b /c\n/a: /old/tagged/x/y\n/b\n/c\n/old/tagged/x/y") == ["/a /b /c"]
}

test "a tag with numbered pages is stacked with the other tags" {
  pages = "/tag/x: /tag/x/page/2\n/tag/y\n/tag/z\n/tag/x/page/2"
  expect stacks_in("/: /tag/x /tag/y /tag/z\n{pages}") == ["/tag/x /tag/y /tag/z"]
}

test "an index of tags is judged by its links to them, and a link to it counts" {
  expect stacks_in("/: /a /b /c /tags\n/a\n/b\n/c\n/tags: /tags/x\n/tags/x") == ["/a /b /c"]
  expect stacks_in("/: /s /tags\n/s: /s/a /s/b /s/c\n/s/a: /tags\n/s/b\n/s/c\n/tags") == []
}

test "a tag doesn't make a menu of the link beside it" {
  posts = List.filled_by(12, n => "/b/n{n}")
  lines = List.filled_by(12, n => "{posts[n]}: /by/n{n % 2} /tag/n{n % 2}")
  others = "/by/n0\n/by/n1\n/tag/n0\n/tag/n1"
  expect stacks_in("/: /b\n/b: {posts.join(" ")}\n{lines.join("\n")}\n{others}")
    == [posts.join(" ")]
}

test "a tag doesn't make a menu of the posts that it lists" {
  expect stacks_in("""
    /: /b
    /b: /b/a /b/b /b/c /b/d
    /b/a: /b/b /tag/x
    /b/b: /b/a /b/c /tag/x
    /b/c: /b/b /b/d
    /b/d: /b/c
    /tag/x: /b/a /b/b
    """)
    == ["/b/a /b/b /b/c /b/d"]
}

test "a tag's list still shows that two featured posts aren't a menu" {
  posts = List.filled_by(12, n => "/b/n{n}").join(" ")
  lines = List.filled_by(12, n => "/b/n{n}: /b/n{n - 1} /b/n{n + 1} /tag/x").join("\n")
  expect stacks_in("/: /b /b/n0 /b/n1\n/b: {posts}\n{lines}\n/tag/x: /b/n0") == [posts]
}

test "a link to a skipped page doesn't split a stack" {
  text = "/: /b /f\n/b: /b/a /b/b /b/c\n/b/a: /f\n/b/b\n/b/c\n/f: /f/x\n/f/x"
  expect stacks_in(text) == [] and stacks_in(text, "skip /f") == ["/b/a /b/b /b/c"]
}

test "a skipped page doesn't make a menu of the link beside it" {
  posts = List.filled_by(12, n => "/b/n{n}")
  lines = List.filled_by(12, n => "{posts[n]}: /by/n{n % 2} /ad/n{n % 2}")
  text: Text = "/: /b\n/b: {posts.join(" ")}\n{lines.join("\n")}\n/by/n0\n/by/n1\n/ad/n0\n/ad/n1"
  expect stacks_in(text).size == 2 and stacks_in(text, "skip /ad/*") == [posts.join(" ")]
}
