// The menus and footers that the command finds on small sites.
import server/scenarios
import ../main { expect_outline }

const brochure = """
  /
    / /about /services /contact /services /about /terms /privacy /cookies
  /about
    / /about /services /contact /services /terms /privacy /cookies
  /services
    / /about /services /contact /contact /terms /privacy /cookies
  /contact
    / /about /services /contact /terms /privacy /cookies
  /terms
    / /about /services /contact /terms /privacy /cookies
  /privacy
    / /about /services /contact /terms /privacy /cookies
  /cookies
    / /about /services /contact /terms /privacy /cookies

  """

test "a brochure's footer is found from its text's links to the menu's pages" with scenarios {
  outline = """
    7 pages = 4 cards + 3 in 1 stack + 0 orphans

    /
      /about
      /services
      /contact
      /*  [stack of 3]
      | /terms  [footer only]
      | /privacy  [footer only]
      | /cookies  [footer only]

    Repeated navigation:
      Main menu, on 7 pages: / /about /services /contact
      Footer, on 7 pages: /terms /privacy /cookies

    """
  expect_outline(brochure, outline)
}

const outline_with_mention = """
  7 pages = 7 cards + 0 in 0 stacks + 0 orphans

  /
    /about
    /services
    /contact
      /privacy
    /terms  [footer only]
    /cookies  [footer only]

  Repeated navigation:
    Main menu, on 7 pages: / /about /services /contact
    Footer, on 7 pages: /terms /privacy /cookies

  """

test "a brochure's privacy page hangs from the contact form that mentions it" with scenarios {
  contact = "/contact\n  / /about /services /contact"
  expect_outline(brochure.replace(contact, "{contact} /privacy"), outline_with_mention)
}

test "a brochure's privacy page hangs from its mention, though the footer repeats some of the menu"
    with scenarios {
  texts = [
    ("/", "/services /about"),
    ("/about", "/services"),
    ("/services", "/contact"),
    ("/contact", "/privacy"),
    ("/terms", ""),
    ("/privacy", ""),
    ("/cookies", ""),
  ]

  var list = "page,link\n"
  for (page, text) in texts {
    links: Text = "/ / /about /services /contact {text} /about /contact /terms /privacy /cookies"
    for link in links.words() { list.add("{page},{link}\n") }
  }

  expect_outline(list, outline_with_mention)
}

test "a small site with no footer has none" with scenarios {
  list = """
    /
      / /about /services /contact /services /about
    /about
      / /about /services /contact /services
    /services
      / /about /services /contact /contact
    /contact
      / /about /services /contact

    """
  outline = """
    4 pages = 4 cards + 0 in 0 stacks + 0 orphans

    /
      /about
      /services
      /contact

    Repeated navigation:
      Main menu, on 4 pages: / /about /services /contact

    """
  expect_outline(list, outline)
}

test "pages that all have just the same links have one main menu" with scenarios {
  links = "/ /about /services /contact /terms /privacy /cookies"
  outline = """
    7 pages = 7 cards + 0 in 0 stacks + 0 orphans

    /
      /about
      /services
      /contact
      /terms
      /privacy
      /cookies

    Repeated navigation:
      Main menu, on 7 pages: {links}

    """
  expect_outline(links.words().map(page => "{page}\n  {links}\n").join(""), outline)
}

test "a mention after a page's own link leaves a footer's page in the footer" with scenarios {
  list = """
    /
      /shop /about /terms /privacy
    /shop
      /shop /about /shop/mugs /privacy /terms /privacy
    /shop/mugs
      /shop /about /terms /privacy
    /about
      /shop /about /terms /privacy
    /terms
      /shop /about /terms /privacy
    /privacy
      /shop /about /terms /privacy

    """
  outline = """
    6 pages = 6 cards + 0 in 0 stacks + 0 orphans

    /
      /shop
        /shop/mugs
        /privacy
      /about
      /terms  [footer only]

    Repeated navigation:
      Main menu, on 6 pages: /shop /about
      Footer, on 6 pages: /terms /privacy

    """
  expect_outline(list, outline)
}
