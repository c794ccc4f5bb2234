// The stacks that the command makes.
import server/scenarios { CommandResult, run_command }
import ../helpers/samples { framed_list }
import ../main { expect_outline, with_tool }

test "tags don't split a blog" with scenarios {
  list = """
    /
      /blog
    /blog
      /blog/one /blog/two /blog/three /blog/four /blog/five
    /blog/one
      /blog /tag/clay
    /blog/two
      /blog
    /blog/three
      /blog /tag/kiln
    /blog/four
      /blog
    /blog/five
      /blog
    /tag/clay
      /blog/one
    /tag/kiln
      /blog/three
    """
  outline = """
    9 pages = 4 cards + 5 in 1 stack + 0 orphans

    /
      /blog
        /blog/*  [stack of 5]
        | /blog/one
        | /blog/two
        | /blog/three
        | /blog/four
        | /blog/five
          /tag/clay  [under /blog/one]
          /tag/kiln  [under /blog/three]

    """
  expect_outline(list, outline)
}

test "a blog's newest posts stay in its stack, though the home page shows them" with scenarios {
  pages = """
    /: /blog/a /blog/b /blog/c
    /blog: /blog/a /blog/b /blog/c /blog/d /blog/e
    /blog/a: /blog/b
    /blog/b: /blog/a /blog/c
    /blog/c: /blog/b /blog/d
    /blog/d: /blog/c /blog/e
    /blog/e: /blog/d
    /about
    /terms
    /privacy
    """
  stdout = """
    10 pages = 5 cards + 5 in 1 stack + 0 orphans

    /
      /blog
        /blog/*  [stack of 5]
        | /blog/a
        | /blog/b
        | /blog/c
        | /blog/d
        | /blog/e
      /about
      /terms  [footer only]
      /privacy  [footer only]

    Repeated navigation:
      Main menu, on 10 pages: / /blog /about
      Footer, on 10 pages: /terms /privacy

    """
  expect_outline(framed_list("/ /blog /about", "/terms /privacy", pages), stdout)
}

test "products are one stack, whichever of each other they link to" with scenarios {
  pages = """
    /
    /shop: /shop/mugs
    /shop/mugs: /p/a /p/b /p/c /p/d /p/e /p/f
    /p/a: /p/b /p/c
    /p/b: /p/a /p/c
    /p/c: /p/a /p/b
    /p/d: /p/e
    /p/e: /p/f
    /p/f: /p/d
    /about
    /terms
    /privacy
    """
  stdout = """
    12 pages = 6 cards + 6 in 1 stack + 0 orphans

    /
      /shop
        /shop/mugs
          /p/*  [stack of 6]
          | /p/a
          | /p/b
          | /p/c
          | /p/d
          | /p/e
          | /p/f
      /about
      /terms  [footer only]
      /privacy  [footer only]

    Repeated navigation:
      Main menu, on 12 pages: / /shop /about
      Footer, on 12 pages: /terms /privacy
      Section menu, on 4 pages: /p/a /p/b /p/c

    """
  expect_outline(framed_list("/ /shop /about", "/terms /privacy", pages), stdout)
}

test "products with just the same links are one stack, though one holds those pages"
    with scenarios {
  pages = """
    /
    /shop: /p/a /p/b /p/c /p/d /p/e /p/f
    /p/a: /delivery /returns
    /p/b: /delivery /returns
    /p/c: /delivery /returns
    /p/d: /delivery /returns
    /p/e: /delivery /returns
    /p/f: /delivery /returns
    /about
    /delivery
    /returns
    /terms
    /privacy
    """
  stdout = """
    13 pages = 7 cards + 6 in 1 stack + 0 orphans

    /
      /shop
        /p/*  [stack of 6]
        | /p/a
        | /p/b
        | /p/c
        | /p/d
        | /p/e
        | /p/f
          /delivery  [under /p/a]
          /returns  [under /p/a]
      /about
      /terms  [footer only]
      /privacy  [footer only]

    Repeated navigation:
      Main menu, on 13 pages: / /shop /about
      Footer, on 13 pages: /terms /privacy
      Section menu, on 6 pages: /delivery /returns

    """
  expect_outline(framed_list("/ /shop /about", "/terms /privacy", pages), stdout)
}

test "a rare link is overlooked on one post of six, but not on one of five" with scenarios {
  list = """
    /
      /blog /news /about
    /blog
      /blog/a /blog/b /blog/c /blog/d /blog/e /blog/f
    /news
      /news/a /news/b /news/c /news/d /news/e
    /about
    /blog/a
      /about
    /blog/b
    /blog/c
    /blog/d
    /blog/e
    /blog/f
    /news/a
      /about
    /news/b
    /news/c
    /news/d
    /news/e
    """
  stdout = """
    15 pages = 5 cards + 10 in 2 stacks + 0 orphans

    /
      /blog
        /blog/*  [stack of 6]
        | /blog/a
        | /blog/b
        | /blog/c
        | /blog/d
        | /blog/e
        | /blog/f
      /news
        /news/a
        /news/*  [stack of 4]
        | /news/b
        | /news/c
        | /news/d
        | /news/e
      /about

    """
  expect_outline(list, stdout)
}

test "with --min-stack 2, a pair is stacked and so are its children" with scenarios {
  list = """
    /
      /team
    /team
      /team/ann /team/bob
    /team/ann
      /cv/ann
    /team/bob
      /cv/bob
    /cv/ann
    /cv/bob
    """
  stdout = """
    6 pages = 2 cards + 4 in 2 stacks + 0 orphans

    /
      /team
        /team/*  [stack of 2]
        | /team/ann
        | /team/bob
          /cv/*  [stack of 2]
          | /cv/ann  [under /team/ann]
          | /cv/bob  [under /team/bob]

    """
  with_tool(() => {
    expect run_command("--format text --min-stack 2", input: list) == CommandResult { stdout }
  })
}
