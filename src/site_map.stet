// Everything that's inferred about a site, and the claims that hold for every map.
import ./cards { Card, Deck }
import ./corrections { Correction }
import ./designs
import ./judged_links { JudgedLinks }
import ./leaves { Leaf, is_own_page }
import ./moves
import ./navigation { Navigation }
import ./patterns { Context, StackSize }
import ./plausibility
import ./rehang
import ./site { PageId, Site }
import ./skips
import ./tree { Offer, Tree, avoids_footers, is_route }

part proofs/site_map

pub const default_min_stack: StackSize = 3

// `matched_by_skips` are the skipped pages that a skip matches. Only they lead to the others.
// `designs` are in the order of the lines that name them.
pub data SiteMap {
  site: Site,
  navigation: Navigation,
  tree: Tree,
  deck: Deck,
  matched_by_skips: Set<PageId>,
  leaves: Map<PageId, Leaf>,
  designs: Map<PageId, Text>,
}

// Says whether a visitor can click through these pages, from the home page.
spec fn is_route_on(site: Site, route: [Int]) -> Bool {
  route.size > 0
    and route[0] == site.home
    and (every page in route { 0 <= page < site.pages.size })
    and every step in 1..route.size {
      any to in site.pages[route[step - 1]].links { to == route[step] }
    }
}

spec fn is_route_without_footers(navigation: Navigation, home: Int, route: [Int]) -> Bool {
  route.size > 0
    and route[0] == home
    and (every page in route { 0 <= page < navigation.links.size })
    and every step in 1..route.size {
      any link in navigation.links[route[step - 1]] {
        link.to == route[step] and link.role is not :footer(_)
      }
    }
}

// Says whether each page's parent links to it, and whether the tree's footer links are the very
// links that were found to be in footers.
spec fn has_real_parents(site: Site, navigation: Navigation, tree: Tree) -> Bool {
  tree.home == site.home
    and tree.offers.size == site.pages.size
    and navigation.links.size == site.pages.size
    and every page, parent in tree.parents {
      if parent is some(way) {
        site.pages[way.from].links.has(page) and any link in navigation.links[way.from] {
          link.to == page and way.offer.is_footer == (link.role is :footer(_))
        }
      }
    }
}

// Says whether no page hangs from a footer link if it can be reached without one, and without
// passing any of `matched`.
spec fn spares_footers(navigation: Navigation, tree: Tree, matched: Set<PageId>) -> Bool {
  navigation.links.size == tree.offers.size and every route: [Int] {
    if is_route_without_footers(navigation, tree.home, route)
        and (every page in route { not matched.has(page) }) {
      not tree.is_footer_only(route[route.size - 1])
    }
  }
}

// Says whether all links to a page that hangs from a footer are in footers, off the map or in its
// own branch.
spec fn has_no_other_way_in(navigation: Navigation, tree: Tree) -> Bool {
  every from, links in navigation.links {
    every link in links {
      link.to < tree.parents.size
        and if tree.holds(from) and link.role is not :footer(_) and tree.is_footer_only(link.to) {
          tree.is_below(from, link.to)
        }
    }
  }
}

// Says whether pages on the map only link to others on it, and to those in `matched`.
spec fn stops_only_at(site: Site, tree: Tree, matched: Set<PageId>) -> Bool {
  every from, page in site.pages {
    every to in page.links {
      if tree.holds(from) { tree.holds(to) or matched.has(to) }
    }
  }
}

// Says whether nothing hangs from a leaf but the numbered pages of its own list.
spec fn spares_leaves(site: Site, tree: Tree, taken: Map<PageId, Leaf>) -> Bool {
  not taken.has(site.home) and every page, parent in tree.parents {
    if parent is some(way) and taken.has(way.from) { is_own_page(site, way.from, page) }
  }
}

pub fn SiteMap.of(
  take site: Site,
  min_stack: StackSize = default_min_stack,
  corrections: [Correction] = [],
) -> SiteMap {
  claim if corrections.is_empty() {
    succeeds
      and result.matched_by_skips.is_empty()
      and every page in 0..result.site.pages.size { not result.deck.skipped.has(page) }
  }

  claim if succeeds { identical(result.site, old site) }

  // Every page is counted exactly once, and nothing else is.
  claim if succeeds {
    every page in 0..result.site.pages.size { result.deck.times_counted(page) == 1 }
  }

  claim if succeeds {
    result.deck.cards.sum(card => card.pages.size)
        + result.deck.orphans.size
        + result.deck.skipped.size
      == result.site.pages.size
  }

  // Every page on the map but the home page has a parent, which really links to it.
  claim if succeeds {
    has_real_parents(result.site, result.navigation, result.tree)
  }

  // The cards show those parents, both by the card that each names and by its depth.
  claim if succeeds {
    every at, card in result.deck.cards {
      cards.is_nested(result.deck.cards, at, card)
        and cards.holds_children(result.site, result.tree, result.deck.cards, card)
    }
  }

  // No card or stack mixes designs, or pages with and without one.
  claim if succeeds {
    every card in result.deck.cards { patterns.share_design(result.designs, card.pages) }
  }

  // Nothing that a visitor can click through to is an orphan, even by way of skipped pages.
  claim if succeeds { not result.deck.orphans.has(result.site.home) }
  claim if succeeds {
    every route: [Int] {
      if is_route_on(result.site, route) { not result.deck.orphans.has(route[route.size - 1]) }
    }
  }

  // What a skip matches is skipped, and any other page that the map's pages link to is on the map.
  claim if succeeds {
    stops_only_at(result.site, result.tree, result.matched_by_skips)
      and every page in 0..result.site.pages.size {
        result.tree.holds(page)
            == (not result.deck.orphans.has(page) and not result.deck.skipped.has(page))
          and (if result.matched_by_skips.has(page) { result.deck.skipped.has(page) })
      }
  }

  // No page hangs from a footer link that it doesn't need.
  claim if succeeds {
    spares_footers(result.navigation, result.tree, result.matched_by_skips)
      and has_no_other_way_in(result.navigation, result.tree)
  }

  // No page hangs from a leaf, apart from its own list's numbered pages.
  claim if succeeds { spares_leaves(result.site, result.tree, result.leaves) }

  matched_by_skips = skips.matched_pages(site, corrections)
  navigation = Navigation.of(site)
  (tree, skipped, childless) = corrected_tree(site, navigation, matched_by_skips, corrections)
  named = designs.by_page(site, skipped, corrections)
  judged_links = JudgedLinks.of(site, navigation, skipped)
  deck =
    Deck.of(Context { site, navigation, judged_links, tree, designs: named, min_stack }, skipped)
  SiteMap { site, navigation, tree, deck, matched_by_skips, leaves: childless, designs: named }
}

// Returns the tree after all skips, leaves and moves, the pages that are skipped, and the leaves.
fn corrected_tree(
  site: Site,
  navigation: Navigation,
  matched: Set<PageId>,
  corrections: [Correction],
) -> (Tree, Set<PageId>, Map<PageId, Leaf>) {
  proved require not matched.has(site.home) and has_links_of(site, navigation)
  claim if corrections.is_empty() and matched.is_empty() { succeeds and result.1.is_empty() }
  claim if succeeds { has_real_parents(site, navigation, result.0) }
  claim if succeeds { spares_footers(navigation, result.0, matched) }
  claim if succeeds { has_no_other_way_in(navigation, result.0) }
  claim if succeeds { stops_only_at(site, result.0, matched) }
  claim if succeeds { spares_leaves(site, result.0, result.2) }
  claim if succeeds {
    every page in 0..site.pages.size {
      if matched.has(page) { result.1.has(page) and not result.0.holds(page) }
    }
  }

  claim if succeeds {
    every route: [Int] {
      if is_route_on(site, route) {
        result.0.holds(route[route.size - 1]) or result.1.has(route[route.size - 1])
      }
    }
  }

  offers = plausibility.offers(site, navigation, matched)
  spec all_offers = offers
  (unmoved, skipped) = skips.tree_without(matched, offers, site.home)
  childless = leaves.taken_pages(site, skipped, corrections)
  moved = moves.taken_pages(site, unmoved, childless, corrections)
  tree = rehang.apply(site, unmoved, childless, moved)

  prove has_real_parents(site, navigation, tree) by {
    parents_link(site, navigation, all_offers, tree)
  }

  proof routes_carry_over(site, navigation, all_offers)
  (tree, skipped, childless)
}

// Returns how many pages have each design, in the order in which the corrections name them.
pub fn SiteMap.design_counts(self) -> Map<Text, Int> {
  var counts = Map<Text, Int>()
  for _, name in @designs { counts.increment(name) }
  counts
}

// A stack's pages all have the same design, or none.
pub fn SiteMap.design_of(self, card: Card) -> Text? { @designs.get(card.pages[0]) }
