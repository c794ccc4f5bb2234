// How the command shows a map.
import server/scenarios { CommandResult, run_command, write_file }
import ../main { expect_outline, with_tool }

test "the outline stops indenting at six levels, and names the parents below" with scenarios {
  list = """
    /
      /step-a
    /step-a
      /step-b
    /step-b
      /step-c
    /step-c
      /step-d
    /step-d
      /step-e
    /step-e
      /step-f
    /step-f
      /step-g
    /step-g
      /step-h
    /step-h
    """
  stdout = """
    9 pages = 9 cards + 0 in 0 stacks + 0 orphans

    /
      /step-a
        /step-b
          /step-c
            /step-d
              /step-e
                /step-f
                /step-g  [under /step-f]
                /step-h  [under /step-g]

    """
  expect_outline(list, stdout)
}

const kiln_picture: [u8] = embed "kiln.svg"

test "a picture with every kind of card is kiln.svg, byte for byte" with scenarios {
  list = """
    / Kiln & Co
      / /shop /sale /terms
    /shop
      / /shop /shop/mug /shop/jug /shop/pot /terms
    /shop/mug
      / /shop /terms
    /shop/jug
      / /shop /terms
    /shop/pot
      / /shop /terms
    /sale
      / /shop /terms
    /terms
      / /shop /terms
    /old <Offer>
      / /shop /terms
    """
  stdout = kiln_picture.utf8() else panic("the picture is UTF-8")
  with_tool(() => {
    write_file("fixes.txt", "design /shop/* Product\n")
    expect run_command("--corrections fixes.txt", input: list) == CommandResult { stdout }
  })
}
