import ./samples { framed_site, site_of }

const page_count = 14

type Page = Int where 0 <= it < page_count

// A site is made of single links, of a page that lists a run of others, and of a shared frame.
type Feature = link(Page, Page) | list(Page, Page, Page) | menu(Page) | footer(Page)

fn path_of(page: Page) -> Text {
  if page == 0 { "/" } else if page < 4 { "/s{page}" } else { "/s{1 + page / 9}/p{page}" }
}

fn site_with(features: [Feature]) -> Site {
  var content = List<Text>.filled(page_count, ""), menu = "", footer = ""
  for feature in features {
    match feature {
      :link(from, to) => content[from].add(" {path_of(to)}")
      :list(from, a, b) => for to in min(a, b)..=max(a, b) { content[from].add(" {path_of(to)}") }
      :menu(to) => menu.add(" {path_of(to)}")
      :footer(to) => footer.add(" {path_of(to)}")
    }
  }

  lines = List.filled_by(page_count, page => "{path_of(page)}:{content[page]}")
  framed_site(menu, footer, lines.join("\n"))
}

test "every page is on the map once, below a card that holds a page linking to it" (
  features: List<Feature>,
  stacks_pairs: Bool,
) {
  map = SiteMap.of(site_with(features), if stacks_pairs { 2 } else { 3 })
  (cards, pages) = (map.deck.cards, map.site.pages)
  expect (cards.flat_map(card => card.pages) + map.deck.orphans).sorted()
    == List.filled_by(page_count, page => page)
  expect cards[0] == Card { pages: [0], parent: none, depth: 0 }

  for at, card in cards {
    expect card.pages.size != 0 and (stacks_pairs or card.pages.size != 2)
    for page in card.pages {
      expect not pages[page].links.any(to => map.deck.orphans.has(to))
    }

    if at == 0 { continue }

    // The drawing relies on a card's parent being the nearest one before it that's less deep.
    parent = cards[..at].find_last_where(other => other.depth < card.depth) else panic("home is")
    expect card.parent == parent and card.depth == cards[parent].depth + 1
    for page in card.pages {
      from = (map.tree.parents[page] else panic("it's on a card")).from
      expect cards[parent].pages.has(from) and pages[from].links.has(page)
    }
  }
}

test "the children of a stack's pages are stacked together" {
  map = SiteMap.of(site_of("""
    /: /shop
    /shop: /shop/a /shop/b /shop/c
    /shop/a: /p/one /p/two
    /shop/b: /p/three
    /shop/c: /p/four
    {"/p/one /p/two /p/three /p/four /lost".replace(" ", "\n")}
    """))
  expect map.deck.cards.map(card => map.card_path(card)) == ["/", "/shop", "/shop/*", "/p/*"]
  expect map.summary() == "10 pages = 2 cards + 7 in 2 stacks + 1 orphan"
}
