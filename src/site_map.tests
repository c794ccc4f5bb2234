import random
import ./crawl
import ./generators/brochures { Brochure, Style }
import ./generators/dense_sites { Feature, dense_site, page_count }
import ./generators/known_parents { Brief, KnownParents }
import ./generators/planted_footers { Plan, Planted }
import ./generators/random_sites { Spurts, random_list, random_site }
import ./helpers/samples { page_at, site_from, site_of }
import ./helpers/viewer { View }
import ./outline
import ./phrases
import ./picture

test "every page is on the map once, below a card that holds a page linking to it" (
  features: List<Feature>,
  stacks_pairs: Bool,
) {
  map = SiteMap.of(dense_site(features), if stacks_pairs { 2 } else { 3 })
  (cards, pages) = (map.deck.cards, map.site.pages)
  expect (cards.flat_map(card => card.pages) + map.deck.orphans).sorted()
    == List.filled_by(page_count, page => page)
  expect cards[0] == Card { pages: [0], parent: none, depth: 0 }

  for at, card in cards {
    expect card.pages.size != 0 and (stacks_pairs or card.pages.size != 2)
    for page in card.pages {
      expect not pages[page].links.any(to => map.deck.orphans.has(to))
    }

    if at == 0 { continue }

    // The drawing relies on a card's parent being the nearest one before it that's less deep.
    parent = cards[..at].find_last_where(other => other.depth < card.depth) else panic("home is")
    expect card.parent == parent and card.depth == cards[parent].depth + 1
    for page in card.pages {
      from = (map.tree.parents[page] else panic("it's on a card")).from
      expect cards[parent].pages.has(from) and pages[from].links.has(page)
    }
  }
}

test "on a random site, each page's parent is on the card above and lists a link to it" (
  seed: u32,
  spurts: Spurts,
  stacks_pairs: Bool,
) {
  list = random_list(seed, spurts)
  map = SiteMap.of(site_from(list), if stacks_pairs { 2 } else { 3 })
  cards = map.deck.cards
  expect List.filled_by(map.site.pages.size, page => map.site.path(page))
    == list.map(entry => entry.address)
  expect cards[0] == Card { pages: [map.site.home], parent: none, depth: 0 }

  for at in 1..cards.size {
    card = cards[at]
    parent = cards[..at].find_last_where(other => other.depth < card.depth) else panic("home is")
    expect card.parent == parent and card.depth == cards[parent].depth + 1
    expect card.pages.size == 1 or card.pages.size >= if stacks_pairs { 2 } else { 3 }
    for page in card.pages {
      from = map.tree.parent(page)
      expect list[from].links.has(list[page].address)
      expect cards[parent].pages.has(from)
        or (card.pages.has(from) and list[page].address.contains("page"))
    }
  }
}

// A test on random sites shows little unless they have all of these.
test "random sites have every kind of card" {
  var kinds = Set<Text>()
  for seed in 0..20 {
    map = SiteMap.of(random_site(u32(seed), 10))
    if map.deck.orphans.size > 1 { kinds.add("orphans") }
    if map.deck.cards.count(card => card.depth == 1) > 7 { kinds.add("many sections") }
    for at, card in map.deck.cards {
      above = card.parent else continue
      if card.pages.any(page => map.tree.is_footer_only(page)) { kinds.add("footer") }
      if card.is_past_last_indent() and above != at - 1 { kinds.add("deep branch") }
      if map.deck.cards[above].is_stack() { kinds.add("below a stack") }
      if card.pages.any(page => card.pages.has(map.tree.parent(page))) { kinds.add("series") }
      if phrases.card_path(map, card).ends_with("?*") { kinds.add("stack of queries") }
    }
  }

  expect kinds.keys().sorted().join(", ")
    == "below a stack, deep branch, footer, many sections, orphans, series, stack of queries"
}

test "the children of a stack's pages are stacked together" {
  map = SiteMap.of(site_of("""
    /: /shop
    /shop: /shop/a /shop/b /shop/c
    /shop/a: /p/one /p/two
    /shop/b: /p/three
    /shop/c: /p/four
    {"/p/one /p/two /p/three /p/four /lost".replace(" ", "\n")}
    """))
  expect map.deck.cards.map(card => phrases.card_path(map, card))
    == ["/", "/shop", "/shop/*", "/p/*"]
  expect phrases.summary(map) == "10 pages = 2 cards + 7 in 2 stacks + 1 orphan"
}

test "a footer's page hangs from the footer only if no page's text links to it" (plan: Plan) {
  truth = Planted.of(plan)
  tree = SiteMap.of(site_from(truth.list)).tree
  for page in 1..truth.list.size {
    is_mentioned = truth.mentions.any(pair => pair.1 == page)
    expect tree.is_footer_only(page) == (truth.footer.has(page) and not is_mentioned)
    if is_mentioned { expect truth.mentions.has((tree.parent(page), page)) }
  }
}

test "a site that was linked up from a hierarchy gets that hierarchy's parents" (brief: Brief) {
  KnownParents { site, parents } = KnownParents.of(brief)
  tree = SiteMap.of(site).tree
  for path, parent in parents {
    expect "{path} under {site.path(tree.parent(page_at(site, path)))}" == "{path} under {parent}"
  }
}

test "a brochure's page hangs from its footer link only if there's no other way in" (style: Style) {
  truth = Brochure.of(style)
  SiteMap { site, tree, .. } = SiteMap.of(site_from(truth.list()))

  var reached = Set.of(truth.menu)
  for _ in 0..truth.texts.size {
    reached.extend(reached.keys().flat_map(page => truth.texts[page]))
  }

  for path in truth.clear_footer() {
    page = page_at(site, path)
    if reached.has(path) {
      expect truth.texts[site.path(tree.parent(page))].has(path) and not tree.is_footer_only(page)
    } else if not truth.texts.any((_, text) => text.has(path)) {
      expect tree.is_footer_only(page)
    }
  }
}

// What the drawn addresses are made of: all that has a meaning in one, or can't be shown as it is.
const address_parts: List<Text> = [
  "a", "/", "%2F", "%2f", "?", "%3F", "&", "%26", "=", "%23", "%", "%25", "2F", "01", "%20", "%01",
  "%02", "%09", "%0A", "%7F", "%E9", "%EF%BF%BD", "%EF%BF%BF", "%E2%80%8F", "%E2%80%AE",
]

const odd_hosts: List<Text> = ["b.example", "unnamed.invalid", "b\u{7f}", "b%7F", "b\u{202e}", "b"]

// A reader can't count spaces, or see one at the end.
fn as_read(text: Str) -> Text { text.words().list().join(" ") }

test "no two pages show the same address, in the outline or the picture" (seed: u32) {
  var rng = random.new(seed), list: Text = "https://example.com/\n"
  for host in odd_hosts { list.add("https://{host}/\n") }
  for _ in 0..300 {
    parts =
      List.filled_by(rng.between(1, 4), _ => rng.choice(address_parts) else panic("it has some"))
    list.add("/a{parts.join("")}\n")
  }

  map = SiteMap.of(Site.of(crawl.parse(list)))
  orphans = outline.write(map).cut_text("Orphans:\n").1 else panic("all but the home page are")
  in_outline = orphans.lines().map(as_read) + ["/"]
  in_picture = View.of(picture.draw(map)).shapes.flat_map(shape => shape.pages).map(as_read)
  expect Set.of(in_outline).size == map.site.pages.size
  expect Set.of(in_picture).size == map.site.pages.size
}
