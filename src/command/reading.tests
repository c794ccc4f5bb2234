// How the command reads a list, and which lists it refuses.
import server/scenarios { read_file, run_command }
import ../main { expect_outline, refusal, with_tool }

test "a CSV gives the same map as an indented list" with scenarios {
  with_tool(() => {
    expect run_command("", input: "page,link,title\r\n/,/a,Start\r\n/a,,\r\n")
      == run_command("", input: "/ Start\n  /a\n/a\n")
    expect run_command("", input: "page,link\n/,\"/a").exit_code == 1
  })
}

test "a commented-out page takes its links with it" with scenarios {
  list = """
    # /draft
      /secret
    / Home
      /about
    #  /secret
    # added by hand
      /old /shop
    /about
      /
    #/old Old offer
      /secret
    # still the old offer
      /secret
    /secret
    /shop
    # https://example.com/winter
      /secret
    """
  outline = """
    4 pages = 3 cards + 0 in 0 stacks + 1 orphan

    /  Home
      /about
      /shop

    Orphans:
      /secret

    Linked to, but not in the list:
      /old

    """
  expect_outline(list, outline)
}

test "an escaped / or ? in a path is shown escaped" with scenarios {
  list = """
    /
      /a%2fb /a/b /c%3Fd /c?d
    /a%2fb
    /a/b
    /c%3Fd
    /c?d

    """
  stdout = """
    5 pages = 5 cards + 0 in 0 stacks + 0 orphans

    /
      /a%2Fb
      /a/b
      /c%3Fd
      /c?d

    """
  expect_outline(list, stdout)
  with_tool(() => {
    picture = run_command("", input: list).stdout
    expect ["/a%2Fb", "/a/b", "/c%3Fd", "/c?d"].all(path => picture.count(">{path}</text>") == 1)
  })
}

// Nothing is printed or saved.
fn expect_refused(list: Str, message: Str) {
  with_tool(() => {
    expect run_command("--format text", input: list) == refusal(1, message)
    expect run_command("-o map.svg", input: list) == refusal(1, message)
    expect read_file("map.svg") is none
  })
}

test "a whole URL is refused after a first page that's given by its path" with scenarios {
  list = """
    / Home
      /about https://shop.example.com/
    /about
      /
    https://shop.example.com/ Shop
      /cart
    https://shop.example.com/cart
    """
  advice = "names a host, but the first page doesn't, so give the first page by its whole URL"
  expect_refused(list, "line 5: https://shop.example.com/ {advice}")
  expect_refused(
    "page,link\n/,/a\n/,/b\nhttp://example.com/a,\n",
    "line 4: http://example.com/a {advice}",
  )
}

test "a site that routes by # is refused" with scenarios {
  list = """
    / Home
      /#/about /#/shop
    /#/about About
      /
    /#/shop Shop
      /
    """
  advice = "routes by #, so write it as a path, such as /about for /#/about, here and in links"
  expect_refused(list, "line 3: /#/about {advice}")
  expect_refused("page,link\n/,/#!shop\n/#!shop,\n", "line 3: /#!shop {advice}")
}

test "a CSV with no header is refused" with scenarios {
  expect_refused(
    "/,/about\n/,/blog\n/about,/\n/blog,/\n",
    "line 1: this looks like a CSV, which needs a header, such as page,link",
  )
}

test "a list whose lines end in CR alone is refused" with scenarios {
  expect_refused(
    "/ Home\r  /about\r/about About\r  /\r",
    "line 1: a CR isn't followed by an LF, so save the list with lines that end in LF or CRLF",
  )
}

test "lists that are only like the refused ones are read" with scenarios {
  list = """
    https://example.com/ Home
      /about#! #/ /a,/b https://shop.example.com/
    /about#! About, /more
    /a,/b
    https://shop.example.com/ Shop
      /cart
    https://shop.example.com/cart

    """
  outline = """
    5 pages = 5 cards + 0 in 0 stacks + 0 orphans

    /  Home
      /about  About, /more
      /a,/b
      shop.example.com/  Shop
        shop.example.com/cart

    """
  expect_outline(list.replace("\n", "\r\n"), outline)
}

test "a crawler's CSV is read with its semicolons, spellings and other hosts" with scenarios {
  list = """
    Type;Source;Destination;Title
    Hyperlink;https://example.com/;/caf%C3%A9/?utm_source=x;"Home;  at last"
    Hyperlink;https://example.com/;https://shop.example.com/cart;
    Hyperlink;https://example.com/;/gone%2fold;
    Hyperlink;http://www.example.com/café/index.html;a%09b%20%20c;Café
    Hyperlink;/café/a%09b%20%20c;;
    Hyperlink;https://shop.example.com/cart;https://other.example/;
    """
  stdout = """
    4 pages = 4 cards + 0 in 0 stacks + 0 orphans

    /  Home; at last
      /café  Café
        /café/a%09b %20c
      shop.example.com/cart

    Linked to, but not in the list:
      /gone%2Fold

    """
  expect_outline("{list}\n".replace("\n", "\r\n"), stdout)
}

test "pages that are numbered twice over are counted" with scenarios {
  list = """
    /
      /?page=2 /?page=3 /?page=4
    /?page=2
    /?page=3
    /?page=4
    /page/4?page=2
      /p/a /p/b
    /page/4?page=3
      /p/a /p/b
    /page/4?page=4
      /p/a /p/b
    /p/a
    /p/b
    /s/a
      /s/b /s/c
    /s/b
      /s/a /s/c
    /s/c
      /s/a /s/b
    /s/d
      /s/a /s/b /s/c
    """
  with_tool(() => {
    result = run_command("--format text", input: list)
    expect result.exit_code == 0
    expect result.stdout.starts_with("13 pages = 1 card + 3 in 1 stack + 9 orphans\n")
  })
}
