// The command's maps with named designs.
import server/scenarios { CommandResult }
import ../main { expect_corrected }

test "named designs are stacked, marked and counted" with scenarios {
  list = """
    / Home
      /shirts /coats /about /info/terms /info/privacy /info/cookies
    /shirts
      /shirts /coats /about /p/red /p/blue /p/green /p/pink /p/gift-card /info/terms /info/privacy /info/cookies
    /coats
      /shirts /coats /about /p/wool /p/rain /info/terms /info/privacy /info/cookies
    /about
      /shirts /coats /about /info/terms /info/privacy /info/cookies
    /p/red
      /shirts /coats /about /shirts /info/terms /info/privacy /info/cookies
    /p/blue Blue shirt
      /shirts /coats /about /p/red /info/terms /info/privacy /info/cookies
    /p/green
      /shirts /coats /about /info/terms /info/privacy /info/cookies
    /p/pink
      /shirts /coats /about /info/terms /info/privacy /info/cookies
    /p/gift-card
      /shirts /coats /about /info/terms /info/privacy /info/cookies
    /p/wool
      /shirts /coats /about /info/terms /info/privacy /info/cookies
    /p/rain
      /shirts /coats /about /info/terms /info/privacy /info/cookies
    /p/old Old shirt
    /thanks
    /info/terms
      /shirts /coats /about /info/terms /info/privacy /info/cookies
    /info/privacy
      /shirts /coats /about /info/terms /info/privacy /info/cookies
    /info/cookies
      /shirts /coats /about /info/terms /info/privacy /info/cookies
    """
  fixes = """
    design /p/gift-card Gift card
    design /p/* Product
    design /shirts Section
    design /coats Section
    design /about Section

    """
  stdout = """
    16 pages = 7 cards + 7 in 2 stacks + 2 orphans
    6 designs = 3 named + 3 unnamed

    /  Home
      /shirts  [design: Section]
        /p/*  [stack of 4]  [design: Product]
        | /p/red
        | /p/blue  Blue shirt
        | /p/green
        | /p/pink
        /p/gift-card  [design: Gift card]
      /coats  [design: Section]
        /p/wool  [design: Product]
        /p/rain  [design: Product]
      /about  [design: Section]
      /info/*  [stack of 3]
      | /info/terms  [footer only]
      | /info/privacy  [footer only]
      | /info/cookies  [footer only]

    Orphans:
      /p/old  Old shirt  [design: Product]
      /thanks

    Designs:
      Gift card: 1 page
      Product: 7 pages
      Section: 3 pages

    Repeated navigation:
      Main menu, on 14 pages: /shirts /coats /about
      Footer, on 14 pages: /info/terms /info/privacy /info/cookies

    """
  expect_corrected(list, fixes, CommandResult { stdout })
}

test "corrections may have comments, CRLF and any spelling, and lines may share a name"
    with scenarios {
  list = """
    page,link
    https://example.com/,/blog
    /blog,/blog/a
    /blog,/blog/b
    /blog,/blog/c
    /blog,/blog/page/2
    /blog/a,/ads/x
    /blog/b,/ads/x
    /blog/c,
    /blog/page/2,/blog/page/3
    /blog/page/3,/blog/page/4
    /blog/page/4,
    /ads/x,
    """
  fixes = """
    # Agreed with the client
    design https://www.example.com/blog/ Blog list

    design /blog/page/* Blog list
    skip /ads/*

    """
  stdout = """
    9 pages = 2 cards + 6 in 2 stacks + 0 orphans + 1 skipped
    3 designs = 1 named + 2 unnamed

    /
      /blog  [design: Blog list]
        /blog/*  [stack of 3]
        | /blog/a
        | /blog/b
        | /blog/c
        /blog/page/*  [stack of 3]  [design: Blog list]
        | /blog/page/2
        | /blog/page/3  [under /blog/page/2]
        | /blog/page/4  [under /blog/page/3]

    Skipped:
      /ads/x

    Designs:
      Blog list: 4 pages

    """
  expect_corrected(list, fixes.replace("\n", "\r\n"), CommandResult { stdout })
}
