// Runs the real main on a simulated machine, to test its options and files. The tests in command/
// use these helpers to check whole maps, with a file for each subject.
import server/scenarios { CommandResult, read_file, run_command, write_file }
import ./samples { framed_list }

pub const bakery = """
  / Bakery
    / /breads /about /about/story /privacy /terms
  /breads
    / /breads /about /breads/rye /breads/spelt /breads/white /privacy /terms
  /breads/rye
    / /breads /about /privacy /terms
  /breads/spelt
    / /breads /about /privacy /terms
  /breads/white
    / /breads /about /privacy /terms
  /about
    / /breads /about /about/story /jobs /terms /privacy /terms
  /about/story Our story
    / /breads /about /privacy /terms
  /privacy
    / /breads /about /privacy /terms
  /terms
    / /breads /about /privacy /terms
  /sale-2019
    / /breads /about /privacy /terms
  """

pub const bakery_outline = """
  10 pages = 6 cards + 3 in 1 stack + 1 orphan

  /  Bakery
    /breads
      /breads/*  [stack of 3]
      | /breads/rye
      | /breads/spelt
      | /breads/white
    /about
      /about/story  Our story
      /terms
    /privacy  [footer only]

  Orphans:
    /sale-2019

  Repeated navigation:
    Main menu, on 10 pages: / /breads /about
    Footer, on 10 pages: /privacy /terms

  Linked to, but not in the list:
    /jobs

  """

pub fn with_tool(scene: fn()) {
  scenarios.run(main, autostart: false, files: [("pages.txt", bakery)], scene)
}

pub fn refusal(exit_code: u8, message: Str) -> CommandResult {
  CommandResult { exit_code, stderr: "sitemap: {message}\n" }
}

pub fn expect_outline(list: Str, stdout: Str) {
  with_tool(() => {
    expect run_command("--format text", input: list) == CommandResult { stdout }
  })
}

pub fn expect_corrected(list: Str, fixes: Str, expected: CommandResult) {
  with_tool(() => {
    write_file("fixes.txt", fixes)
    expect run_command("--format text --corrections fixes.txt", input: list) == expected
  })
}

test "the list comes from a file or standard input" with scenarios {
  with_tool(() => {
    expect run_command("pages.txt --format text") == CommandResult { stdout: bakery_outline }
    expect run_command("", input: bakery) == run_command("pages.txt")
  })
}

test "a mistake is reported, and nothing is printed" with scenarios {
  with_tool(() => {
    expect run_command("x") == refusal(2, "\"x\": no such file or folder")
    expect run_command("", input: "") == refusal(1, "the list has no pages")
    expect run_command("", input: " /a")
      == refusal(1, "line 1: an indented link needs a page above it")
    expect run_command("pages.txt --home /b") == refusal(1, "the home page /b isn't in the list")
  })
}

test "--min-stack sets the size of the smallest stack" with scenarios {
  with_tool(() => {
    expect run_command("pages.txt --min-stack 4").stdout.contains("10 pages = 9 cards + 0 in")
    expect run_command("pages.txt --min-stack 1").exit_code == 2
  })
}

test "the picture is printed or saved, but never over the list" with scenarios {
  with_tool(() => {
    printed = run_command("pages.txt").stdout
    expect printed.starts_with("<svg ") and printed.ends_with("</svg>\n")
    expect run_command("pages.txt -o map.svg") == CommandResult {}
    expect read_file("map.svg") == printed

    expect run_command("pages.txt -o ./pages.txt") == refusal(2, "--out would replace the list")
    expect run_command("-o map.svg", input: "oops").exit_code == 1
    expect read_file("pages.txt") == bakery and read_file("map.svg") == printed
  })
}

const pottery: [u8] = embed "../examples/pottery.txt"
const pottery_corrections: [u8] = embed "../examples/pottery-corrections.txt"

test "the example adds up as README.md says" with scenarios {
  scenarios.run(main, autostart: false, () => {
    write_file("pottery.txt", pottery)
    expect run_command("pottery.txt").stdout
      .contains("60 pages = 20 cards + 37 in 6 stacks + 3 orphans")

    write_file("fixes.txt", pottery_corrections)
    corrected = run_command("pottery.txt --corrections fixes.txt").stdout
    expect corrected.contains(">60 pages = 16 cards + 39 in 6 stacks + 2 orphans + 3 skipped<")
    expect corrected.contains(">22 designs = 4 named + 18 unnamed<")
  })
}

test "a category keeps the products on its later pages" with scenarios {
  list = """
    /
      /shirts /about /all
    /shirts
      /shirts /about /p/red /p/blue /p/green /shirts?page=2
    /shirts?page=2
      /shirts /about /p/pink /p/grey /p/tan
    /about
      /shirts /about
    /all
      /shirts /about /p/red /p/blue /p/green /p/pink /p/grey /p/tan
    /p/red
    /p/blue
    /p/green
    /p/pink
    /p/grey
    /p/tan
    """
  outline = """
    11 pages = 5 cards + 6 in 2 stacks + 0 orphans

    /
      /shirts
        /p/*  [stack of 3]
        | /p/red
        | /p/blue
        | /p/green
        /shirts?page=2
          /p/*  [stack of 3]
          | /p/pink
          | /p/grey
          | /p/tan
      /about
      /all

    Repeated navigation:
      Main menu, on 5 pages: /shirts /about

    """
  expect_outline(list, outline)
}

test "tags don't split a blog" with scenarios {
  list = """
    /
      /blog
    /blog
      /blog/one /blog/two /blog/three /blog/four /blog/five
    /blog/one
      /blog /tag/clay
    /blog/two
      /blog
    /blog/three
      /blog /tag/kiln
    /blog/four
      /blog
    /blog/five
      /blog
    /tag/clay
      /blog/one
    /tag/kiln
      /blog/three
    """
  outline = """
    9 pages = 4 cards + 5 in 1 stack + 0 orphans

    /
      /blog
        /blog/*  [stack of 5]
        | /blog/one
        | /blog/two
        | /blog/three
        | /blog/four
        | /blog/five
          /tag/clay  [under /blog/one]
          /tag/kiln  [under /blog/three]

    """
  expect_outline(list, outline)
}

test "a file with no corrections changes nothing" with scenarios {
  expect_corrected(bakery, each("", "# None yet\n\n"), CommandResult { stdout: bakery_outline })
}

test "the corrections have to be readable, and are never saved over" with scenarios {
  with_tool(() => {
    expect run_command("pages.txt --corrections x") == refusal(2, "\"x\": no such file or folder")
    write_file("fixes.txt", "skip /x")
    expect run_command("pages.txt --corrections fixes.txt -o ./fixes.txt")
      == refusal(2, "--out would replace the corrections")
    expect run_command("pages.txt --corrections fixes.txt -o map.svg").exit_code == 1
    expect read_file("fixes.txt") == "skip /x" and read_file("map.svg") is none
  })
}

test "related products stay in their category, though the home page features one" with scenarios {
  pages = """
    /: /p/a
    /shop: /shop/mugs
    /shop/mugs: /p/a /p/b /p/c
    /p/a: /p/b /p/c
    /p/b: /p/a /p/c
    /p/c: /p/a /p/b
    /about
    /terms
    /privacy
    """
  stdout = """
    9 pages = 6 cards + 3 in 1 stack + 0 orphans

    /
      /shop
        /shop/mugs
          /p/*  [stack of 3]
          | /p/a
          | /p/b
          | /p/c
      /about
      /terms  [footer only]
      /privacy  [footer only]

    Repeated navigation:
      Main menu, on 9 pages: / /shop /about
      Footer, on 9 pages: /terms /privacy
      Section menu, on 4 pages: /p/a /p/b /p/c

    """
  expect_outline(framed_list("/ /shop /about", "/terms /privacy", pages), stdout)
}

test "products are one stack, whichever of each other they link to" with scenarios {
  pages = """
    /
    /shop: /shop/mugs
    /shop/mugs: /p/a /p/b /p/c /p/d /p/e /p/f
    /p/a: /p/b /p/c
    /p/b: /p/a /p/c
    /p/c: /p/a /p/b
    /p/d: /p/e
    /p/e: /p/f
    /p/f: /p/d
    /about
    /terms
    /privacy
    """
  stdout = """
    12 pages = 6 cards + 6 in 1 stack + 0 orphans

    /
      /shop
        /shop/mugs
          /p/*  [stack of 6]
          | /p/a
          | /p/b
          | /p/c
          | /p/d
          | /p/e
          | /p/f
      /about
      /terms  [footer only]
      /privacy  [footer only]

    Repeated navigation:
      Main menu, on 12 pages: / /shop /about
      Footer, on 12 pages: /terms /privacy
      Section menu, on 4 pages: /p/a /p/b /p/c

    """
  expect_outline(framed_list("/ /shop /about", "/terms /privacy", pages), stdout)
}

test "a category with a second page doesn't take the others by its sidebar" with scenarios {
  pages = """
    /
    /shop: /c/mugs /c/jugs /c/pots
    /c/mugs: /c/mugs /c/jugs /c/pots /p/m1 /p/m2 /p/m3
    /c/jugs: /c/mugs /c/jugs /c/pots /p/j1 /p/j2 /p/j3
    /c/pots: /c/mugs /c/jugs /c/pots /p/p1 /p/p2 /p/p3 /c/pots?page=2
    /c/pots?page=2: /c/mugs /c/jugs /c/pots /p/p4
    /p/m1: /c/mugs
    /p/m2: /c/mugs
    /p/m3: /c/mugs
    /p/j1: /c/jugs
    /p/j2: /c/jugs
    /p/j3: /c/jugs
    /p/p1: /c/pots
    /p/p2: /c/pots
    /p/p3: /c/pots
    /p/p4: /c/pots
    /about
    /terms
    /privacy
    """
  stdout = """
    19 pages = 10 cards + 9 in 3 stacks + 0 orphans

    /
      /shop
        /c/mugs
          /p/*  [stack of 3]
          | /p/m1
          | /p/m2
          | /p/m3
        /c/jugs
          /p/*  [stack of 3]
          | /p/j1
          | /p/j2
          | /p/j3
        /c/pots
          /p/*  [stack of 3]
          | /p/p1
          | /p/p2
          | /p/p3
          /c/pots?page=2
            /p/p4
      /about
      /terms  [footer only]
      /privacy  [footer only]

    Repeated navigation:
      Main menu, on 19 pages: / /shop /about
      Footer, on 19 pages: /terms /privacy

    """
  expect_outline(framed_list("/ /shop /about", "/terms /privacy", pages), stdout)
}

test "a category keeps its products if it can be sorted, even with the sorted page skipped"
    with scenarios {
  pages = """
    /: /news
    /news: /p/b
    /shop: /shop/mugs
    /shop/mugs: /shop/mugs?sort=name /p/a /p/b /p/c /p/d
    /shop/mugs?sort=name: /p/a /p/b /p/c /p/d
    /p/a: /p/b
    /p/b: /p/a /p/c
    /p/c: /p/b /p/d
    /p/d: /p/c
    /about
    /terms
    /privacy
    """
  stdout = """
    12 pages = 8 cards + 4 in 1 stack + 0 orphans

    /
      /shop
        /shop/mugs
          /shop/mugs?sort=name
          /p/*  [stack of 4]
          | /p/a
          | /p/b
          | /p/c
          | /p/d
      /about
      /news
      /terms  [footer only]
      /privacy  [footer only]

    Repeated navigation:
      Main menu, on 12 pages: / /shop /about
      Footer, on 12 pages: /terms /privacy

    """
  expect_outline(framed_list("/ /shop /about", "/terms /privacy", pages), stdout)

  skipped = stdout
    .replace("8 cards + 4 in 1 stack + 0 orphans", "7 cards + 4 in 1 stack + 0 orphans + 1 skipped")
    .replace("      /shop/mugs?sort=name\n", "")
    .replace("Repeated", "Skipped:\n  /shop/mugs?sort=name\n\nRepeated")
  expect_corrected(
    framed_list("/ /shop /about", "/terms /privacy", pages),
    "skip *?sort=*\n",
    CommandResult { stdout: skipped },
  )
}

test "a blog's newest posts stay in its stack, though the home page shows them" with scenarios {
  pages = """
    /: /blog/a /blog/b /blog/c
    /blog: /blog/a /blog/b /blog/c /blog/d /blog/e
    /blog/a: /blog/b
    /blog/b: /blog/a /blog/c
    /blog/c: /blog/b /blog/d
    /blog/d: /blog/c /blog/e
    /blog/e: /blog/d
    /about
    /terms
    /privacy
    """
  stdout = """
    10 pages = 5 cards + 5 in 1 stack + 0 orphans

    /
      /blog
        /blog/*  [stack of 5]
        | /blog/a
        | /blog/b
        | /blog/c
        | /blog/d
        | /blog/e
      /about
      /terms  [footer only]
      /privacy  [footer only]

    Repeated navigation:
      Main menu, on 10 pages: / /blog /about
      Footer, on 10 pages: /terms /privacy

    """
  expect_outline(framed_list("/ /blog /about", "/terms /privacy", pages), stdout)
}

test "products with just the same links are one stack, though one holds those pages"
    with scenarios {
  pages = """
    /
    /shop: /p/a /p/b /p/c /p/d /p/e /p/f
    /p/a: /delivery /returns
    /p/b: /delivery /returns
    /p/c: /delivery /returns
    /p/d: /delivery /returns
    /p/e: /delivery /returns
    /p/f: /delivery /returns
    /about
    /delivery
    /returns
    /terms
    /privacy
    """
  stdout = """
    13 pages = 7 cards + 6 in 1 stack + 0 orphans

    /
      /shop
        /p/*  [stack of 6]
        | /p/a
        | /p/b
        | /p/c
        | /p/d
        | /p/e
        | /p/f
          /delivery  [under /p/a]
          /returns  [under /p/a]
      /about
      /terms  [footer only]
      /privacy  [footer only]

    Repeated navigation:
      Main menu, on 13 pages: / /shop /about
      Footer, on 13 pages: /terms /privacy
      Section menu, on 6 pages: /delivery /returns

    """
  expect_outline(framed_list("/ /shop /about", "/terms /privacy", pages), stdout)
}
