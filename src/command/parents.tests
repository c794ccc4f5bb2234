// The parents that the command chooses.
import server/scenarios { CommandResult, run_command, write_file }
import ../helpers/samples { framed_list }
import ../main { expect_corrected, expect_outline, with_tool }

test "a category keeps the products on its later pages" with scenarios {
  list = """
    /
      /shirts /about /all
    /shirts
      /shirts /about /p/red /p/blue /p/green /shirts?page=2
    /shirts?page=2
      /shirts /about /p/pink /p/grey /p/tan
    /about
      /shirts /about
    /all
      /shirts /about /p/red /p/blue /p/green /p/pink /p/grey /p/tan
    /p/red
    /p/blue
    /p/green
    /p/pink
    /p/grey
    /p/tan
    """
  outline = """
    11 pages = 5 cards + 6 in 2 stacks + 0 orphans

    /
      /shirts
        /p/*  [stack of 3]
        | /p/red
        | /p/blue
        | /p/green
        /shirts?page=2
          /p/*  [stack of 3]
          | /p/pink
          | /p/grey
          | /p/tan
      /about
      /all

    Repeated navigation:
      Main menu, on 5 pages: /shirts /about

    """
  expect_outline(list, outline)
}

test "a category with a second page doesn't take the others by its sidebar" with scenarios {
  pages = """
    /
    /shop: /c/mugs /c/jugs /c/pots
    /c/mugs: /c/mugs /c/jugs /c/pots /p/m1 /p/m2 /p/m3
    /c/jugs: /c/mugs /c/jugs /c/pots /p/j1 /p/j2 /p/j3
    /c/pots: /c/mugs /c/jugs /c/pots /p/p1 /p/p2 /p/p3 /c/pots?page=2
    /c/pots?page=2: /c/mugs /c/jugs /c/pots /p/p4
    /p/m1: /c/mugs
    /p/m2: /c/mugs
    /p/m3: /c/mugs
    /p/j1: /c/jugs
    /p/j2: /c/jugs
    /p/j3: /c/jugs
    /p/p1: /c/pots
    /p/p2: /c/pots
    /p/p3: /c/pots
    /p/p4: /c/pots
    /about
    /terms
    /privacy
    """
  stdout = """
    19 pages = 10 cards + 9 in 3 stacks + 0 orphans

    /
      /shop
        /c/mugs
          /p/*  [stack of 3]
          | /p/m1
          | /p/m2
          | /p/m3
        /c/jugs
          /p/*  [stack of 3]
          | /p/j1
          | /p/j2
          | /p/j3
        /c/pots
          /p/*  [stack of 3]
          | /p/p1
          | /p/p2
          | /p/p3
          /c/pots?page=2
            /p/p4
      /about
      /terms  [footer only]
      /privacy  [footer only]

    Repeated navigation:
      Main menu, on 19 pages: / /shop /about
      Footer, on 19 pages: /terms /privacy

    """
  expect_outline(framed_list("/ /shop /about", "/terms /privacy", pages), stdout)
}

test "related products stay in their category, though the home page features one" with scenarios {
  pages = """
    /: /p/a
    /shop: /shop/mugs
    /shop/mugs: /p/a /p/b /p/c
    /p/a: /p/b /p/c
    /p/b: /p/a /p/c
    /p/c: /p/a /p/b
    /about
    /terms
    /privacy
    """
  stdout = """
    9 pages = 6 cards + 3 in 1 stack + 0 orphans

    /
      /shop
        /shop/mugs
          /p/*  [stack of 3]
          | /p/a
          | /p/b
          | /p/c
      /about
      /terms  [footer only]
      /privacy  [footer only]

    Repeated navigation:
      Main menu, on 9 pages: / /shop /about
      Footer, on 9 pages: /terms /privacy
      Section menu, on 4 pages: /p/a /p/b /p/c

    """
  expect_outline(framed_list("/ /shop /about", "/terms /privacy", pages), stdout)
}

test "a category keeps its products if it can be sorted, even with the sorted page skipped"
    with scenarios {
  pages = """
    /: /news
    /news: /p/b
    /shop: /shop/mugs
    /shop/mugs: /shop/mugs?sort=name /p/a /p/b /p/c /p/d
    /shop/mugs?sort=name: /p/a /p/b /p/c /p/d
    /p/a: /p/b
    /p/b: /p/a /p/c
    /p/c: /p/b /p/d
    /p/d: /p/c
    /about
    /terms
    /privacy
    """
  stdout = """
    12 pages = 8 cards + 4 in 1 stack + 0 orphans

    /
      /shop
        /shop/mugs
          /shop/mugs?sort=name
          /p/*  [stack of 4]
          | /p/a
          | /p/b
          | /p/c
          | /p/d
      /about
      /news
      /terms  [footer only]
      /privacy  [footer only]

    Repeated navigation:
      Main menu, on 12 pages: / /shop /about
      Footer, on 12 pages: /terms /privacy

    """
  expect_outline(framed_list("/ /shop /about", "/terms /privacy", pages), stdout)

  skipped = stdout
    .replace("8 cards + 4 in 1 stack + 0 orphans", "7 cards + 4 in 1 stack + 0 orphans + 1 skipped")
    .replace("      /shop/mugs?sort=name\n", "")
    .replace("Repeated", "Skipped:\n  /shop/mugs?sort=name\n\nRepeated")
  expect_corrected(
    framed_list("/ /shop /about", "/terms /privacy", pages),
    "skip *?sort=*\n",
    CommandResult { stdout: skipped },
  )
}

test "a product that only a sorted page lists hangs from that page" with scenarios {
  list = """
    /
      /news /mugs
    /news
      /p/d
    /mugs
      /p/a /p/b /p/c /mugs?orderby=price
    /mugs?orderby=price
      /p/d /p/c /p/b
    /p/a
    /p/b
    /p/c
    /p/d
    """
  stdout = """
    8 pages = 5 cards + 3 in 1 stack + 0 orphans

    /
      /news
      /mugs
        /p/*  [stack of 3]
        | /p/a
        | /p/b
        | /p/c
        /mugs?orderby=price
          /p/d

    """
  expect_outline(list, stdout)
}

test "the home page that's chosen holds the page above it" with scenarios {
  list = """
    /
      /en /fr
    /en English
      /en/about /fr /
    /en/about
    /fr
    """
  stdout = """
    4 pages = 4 cards + 0 in 0 stacks + 0 orphans

    /en  English
      /en/about
      /fr
      /

    """
  with_tool(() => {
    write_file("pages.txt", list)
    expect run_command("pages.txt --home /en/ --format text") == CommandResult { stdout }
  })
}
