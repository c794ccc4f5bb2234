import ./samples { Feature, page_count, site_of, site_with }

test "every page is on the map once, below a card that holds a page linking to it" (
  features: List<Feature>,
  stacks_pairs: Bool,
) {
  map = SiteMap.of(site_with(features), if stacks_pairs { 2 } else { 3 })
  (cards, pages) = (map.deck.cards, map.site.pages)
  expect (cards.flat_map(card => card.pages) + map.deck.orphans).sorted()
    == List.filled_by(page_count, page => page)
  expect cards[0] == Card { pages: [0], parent: none, depth: 0 }

  for at, card in cards {
    expect card.pages.size != 0 and (stacks_pairs or card.pages.size != 2)
    for page in card.pages {
      expect not pages[page].links.any(to => map.deck.orphans.has(to))
    }

    if at == 0 { continue }

    // The drawing relies on a card's parent being the nearest one before it that's less deep.
    parent = cards[..at].find_last_where(other => other.depth < card.depth) else panic("home is")
    expect card.parent == parent and card.depth == cards[parent].depth + 1
    for page in card.pages {
      from = (map.tree.parents[page] else panic("it's on a card")).from
      expect cards[parent].pages.has(from) and pages[from].links.has(page)
    }
  }
}

test "the children of a stack's pages are stacked together" {
  map = SiteMap.of(site_of("""
    /: /shop
    /shop: /shop/a /shop/b /shop/c
    /shop/a: /p/one /p/two
    /shop/b: /p/three
    /shop/c: /p/four
    {"/p/one /p/two /p/three /p/four /lost".replace(" ", "\n")}
    """))
  expect map.deck.cards.map(card => map.card_path(card)) == ["/", "/shop", "/shop/*", "/p/*"]
  expect map.summary() == "10 pages = 2 cards + 7 in 2 stacks + 1 orphan"
}
