// The command's maps and messages with leaves.
import server/scenarios { CommandResult }
import ../helpers/samples { framed_list }
import ../main { expect_corrected, refusal }

const near_sale = """
  /
    /sale /shop
  /sale Sale
    /p/red /p/blue /p/green /p/hat
  /shop
    /shop/shirts /shop/hats
  /shop/shirts
    /p/red /p/blue /p/green
  /shop/hats
    /p/hat
  /p/red
  /p/blue
  /p/green
  /p/hat
  """

test "a leaf's pages take their best other parents, and are stacked there" with scenarios {
  stdout = """
    9 pages = 6 cards + 3 in 1 stack + 0 orphans

    /
      /sale  Sale
      /shop
        /shop/shirts
          /p/*  [stack of 3]
          | /p/red
          | /p/blue
          | /p/green
        /shop/hats
          /p/hat

    """
  expect_corrected(near_sale, "leaf /sale\n", CommandResult { stdout })
}

test "a leaf keeps its own numbered pages" with scenarios {
  list = """
    /
      /sale /shop
    /sale
      /p/red /p/blue /sale?page=2
    /sale?page=2
      /p/green /p/hat
    /shop
      /shop/all
    /shop/all
      /p/red /p/blue /p/green /p/hat
    /p/red
    /p/blue
    /p/green
    /p/hat
    """
  stdout = """
    9 pages = 5 cards + 4 in 1 stack + 0 orphans

    /
      /sale
        /sale?page=2
      /shop
        /shop/all
          /p/*  [stack of 4]
          | /p/red
          | /p/blue
          | /p/green
          | /p/hat

    """
  expect_corrected(list, "leaf /sale*\n", CommandResult { stdout })
}

test "a leaf gives related products back to their category" with scenarios {
  pages = """
    /: /sale
    /sale: /p/a
    /shop: /shop/mugs
    /shop/mugs: /p/a /p/b /p/c
    /p/a: /p/b /p/c
    /p/b: /p/a /p/c
    /p/c: /p/a /p/b
    /about
    /terms
    /privacy
    """
  stdout = """
    10 pages = 7 cards + 3 in 1 stack + 0 orphans

    /
      /shop
        /shop/mugs
          /p/*  [stack of 3]
          | /p/a
          | /p/b
          | /p/c
      /about
      /sale
      /terms  [footer only]
      /privacy  [footer only]

    Repeated navigation:
      Main menu, on 10 pages: / /shop /about
      Footer, on 10 pages: /terms /privacy
      Section menu, on 4 pages: /p/a /p/b /p/c

    """
  expect_corrected(
    framed_list("/ /shop /about", "/terms /privacy", pages),
    "leaf /sale\n",
    CommandResult { stdout },
  )
}

test "a post that's a leaf can have a design, and its links still show the menus" with scenarios {
  list = """
    /
      /news /about /news/fair /terms /privacy
    /news
      /news /about /news/fair /news/kiln /news/prize /terms /privacy
    /news/fair
      /news /about /jobs /terms /privacy
    /news/kiln
      /news /about /terms /privacy
    /news/prize
      /news /about /terms /privacy
    /about
      /news /about /about/team /terms /privacy
    /about/team
      /news /about /about/team/join /terms /privacy
    /about/team/join
      /news /about /jobs /terms /privacy
    /jobs
      /news /about /terms /privacy
    /terms
      /news /about /terms /privacy
    /privacy
      /news /about /terms /privacy
    """
  stdout = """
    11 pages = 8 cards + 3 in 1 stack + 0 orphans
    9 designs = 1 named + 8 unnamed

    /
      /news
        /news/*  [stack of 3]  [design: Story]
        | /news/fair
        | /news/kiln
        | /news/prize
      /about
        /about/team
          /about/team/join
            /jobs
      /terms  [footer only]
      /privacy  [footer only]

    Designs:
      Story: 3 pages

    Repeated navigation:
      Main menu, on 11 pages: /news /about
      Footer, on 11 pages: /terms /privacy

    """
  expect_corrected(list, "leaf /news/*\ndesign /news/* Story\n", CommandResult { stdout })
}

test "a move never chooses a leaf, even one that's written after it" with scenarios {
  reason = "it takes no page, since none that's free to move matches the first pattern and is linked from a page on the map that matches the second and isn't a leaf"
  expect_corrected(
    near_sale,
    "move /p/hat under /sale\nleaf /sale\n",
    refusal(1, "corrections, line 1: {reason}"),
  )
}

test "the home page can't be a leaf" with scenarios {
  expect_corrected(
    near_sale,
    "leaf /sale\n\nleaf /\n",
    refusal(1, "corrections, line 3: the home page can't be a leaf"),
  )
}

const promotions = """
  /
    /sale /gifts /shop
  /sale
    /p/red /p/blue /p/hat
  /gifts
    /p/red /p/hat
  /shop
    /shop/shirts /shop/hats
  /shop/shirts
    /p/red /p/blue /p/green
  /shop/hats
    /p/hat
  /p/red
  /p/blue
    /shop/hats
  /p/green
  /p/hat
  /thanks
  """

test "leaves work with skips and designs, and may be orphans" with scenarios {
  stdout = """
    11 pages = 6 cards + 3 in 1 stack + 1 orphan + 1 skipped
    7 designs = 1 named + 6 unnamed

    /
      /sale
      /shop
        /shop/shirts
          /p/*  [stack of 3]  [design: Product]
          | /p/red
          | /p/blue
          | /p/green
        /shop/hats
          /p/hat  [design: Product]

    Orphans:
      /thanks

    Skipped:
      /gifts

    Designs:
      Product: 4 pages

    """
  expect_corrected(
    promotions,
    "design /p/* Product\nleaf /sale\nleaf /thanks\nskip /gifts\n",
    CommandResult { stdout },
  )
}

test "a skipped page can't be a leaf" with scenarios {
  reason = "it takes no page, since none matches that isn't skipped or already a leaf"
  expect_corrected(
    promotions,
    "# Promotions\nleaf /gifts\nskip /gifts\n",
    refusal(1, "corrections, line 2: {reason}"),
  )
}
