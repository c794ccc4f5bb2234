// The command's maps and messages with moves.
import server/scenarios { CommandResult }
import ../main { expect_corrected, refusal }

const sale = """
  /
    /sale /shop
  /sale
    /p/red /p/blue /p/pink /p/hat
  /shop
    /shop/shirts
  /shop/shirts
    /p/red /p/blue /p/green /shop/shirts?page=2
  /shop/shirts?page=2
    /p/pink
  /p/red
  /p/blue
  /p/green
  /p/pink
  /p/hat
  """

test "a moved page hangs from a page that links to it, and is stacked there" with scenarios {
  stdout = """
    10 pages = 7 cards + 3 in 1 stack + 0 orphans

    /
      /sale
        /p/hat
      /shop
        /shop/shirts
          /p/*  [stack of 3]
          | /p/red
          | /p/blue
          | /p/green
          /shop/shirts?page=2
            /p/pink

    """
  expect_corrected(sale, "move /p/* under /shop/shirts*\n", CommandResult { stdout })
}

test "a page isn't moved under one that doesn't link to it" with scenarios {
  reason = "it takes no page, since none that's free to move matches the first pattern and is linked from a page on the map that matches the second and isn't a leaf"
  expect_corrected(
    sale,
    "skip /p/green\nmove /p/hat under /shop/shirts\n",
    refusal(1, "corrections, line 2: {reason}"),
  )
}

test "a page isn't moved to a needless footer link" with scenarios {
  list = """
    /
      /shop /about /terms /privacy
    /shop
      /shop /about /shop/mugs /privacy /terms /privacy
    /shop/mugs
      /shop /about /terms /privacy
    /about
      /shop /about /terms /privacy
    /terms
      /shop /about /terms /privacy
    /privacy
      /shop /about /terms /privacy
    """
  reason = "it would hang /privacy from a footer link, though that page has another way in"
  expect_corrected(list, "move /privacy under /\n", refusal(1, "corrections, line 1: {reason}"))
}

test "a page isn't moved into a circle" with scenarios {
  expect_corrected(
    "/\n  /shop\n/shop\n  /mugs\n/mugs\n  /shop\n",
    "# A circle\n\nmove /shop under /mugs\n",
    refusal(1, "corrections, line 3: it would cut /shop off from the home page"),
  )
}
