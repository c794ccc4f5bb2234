import ./listing
import ./samples { site_of }
import ./site { Site }

test "a chain that's too deep to indent names its parents" {
  chain = List.filled_by(9, n => "/p{n}: /p{n + 1}").join("\n")
  lines = write(SiteMap.of(site_of(chain))).lines().map(line => "{line}")
  expect lines[8..11]
    == ["            /p6", "            /p7  [under /p6]", "            /p8  [under /p7]"]
}

test "an address or a title can't add a line or control the terminal" {
  text = write(SiteMap.of(Site.of(listing.parse("/a%0Ab Red\u{1b}[31m"))))
  expect text.lines().size == 3 and not text.contains("\u{1b}")
}

test "numbered pages that lead one to the next are one stack, and so is what they list" {
  site = site_of("""
    /: /blog
    /blog: /blog/page/2
    /blog/page/2: /p/a /blog/page/3
    /blog/page/3: /p/b /blog/page/2 /blog/page/4
    /blog/page/4: /p/c
    {"/p/a /p/b /p/c".replace(" ", "\n")}
    """)
  expect write(SiteMap.of(site)) == """
    8 pages = 2 cards + 6 in 2 stacks + 0 orphans

    /
      /blog
        /blog/page/*  [stack of 3]
        | /blog/page/2
        | /blog/page/3  [under /blog/page/2]
        | /blog/page/4  [under /blog/page/3]
          /p/*  [stack of 3]
          | /p/a  [under /blog/page/2]
          | /p/b  [under /blog/page/3]
          | /p/c  [under /blog/page/4]

    """
  expect SiteMap.of(site, min_stack: 4).deck.cards.size == 8
}
