// Everything that's inferred about a site, and the words that each kind of output uses for it.
import ./cards { Card, Deck }
import ./corrections { Correction }
import ./designs
import ./moves
import ./navigation { Link, Navigation }
import ./patterns { Context, StackSize }
import ./plausibility
import ./site { PageId, Site }
import ./skips
import ./tags
import ./tree { Tree }

pub const default_min_stack: StackSize = 3

// `matched_by_skips` are the skipped pages that a skip matches. Only they lead to the others.
// `designs` are in the order of the lines that name them.
pub data SiteMap {
  site: Site,
  navigation: Navigation,
  tree: Tree,
  deck: Deck,
  matched_by_skips: Set<PageId>,
  designs: Map<PageId, Text>,
}

pub fn SiteMap.of(
  take site: Site,
  min_stack: StackSize = default_min_stack,
  corrections: [Correction] = [],
) -> SiteMap {
  claim if corrections.is_empty() { succeeds and result.deck.skipped.is_empty() }
  claim if succeeds { identical(result.site, old site) }

  // Every page is counted exactly once, and nothing else is.
  claim if succeeds {
    every page in 0..result.site.pages.size { result.deck.times_counted(page) == 1 }
  }

  claim if succeeds {
    result.deck.cards.sum(card => card.pages.size)
        + result.deck.orphans.size
        + result.deck.skipped.size
      == result.site.pages.size
  }

  // Every page on the map but the home page has a parent, which really links to it.
  claim if succeeds {
    every page in 0..result.site.pages.size {
      if result.tree.parents[page] is some(link) {
        result.site.pages[link.from].links.has(page)
      } else {
        page == result.site.home or result.deck.orphans.has(page) or result.deck.skipped.has(page)
      }
    }
  }

  // The cards show those parents, both by the card that each names and by its depth.
  claim if succeeds {
    every at, card in result.deck.cards {
      cards.is_nested(result.deck.cards, at, card)
        and cards.holds_children(result.site, result.tree, result.deck.cards, card)
    }
  }

  // The tree's rules about footers are about the very links that were found to be in footers.
  claim if succeeds {
    result.tree.home == result.site.home and result.tree.offers.size == result.navigation.links.size
  }

  claim if corrections.is_empty() {
    succeeds and every from, links in result.navigation.links {
      result.tree.offers[from].size == links.size and every at, link in links {
        result.tree.offers[from][at].to == link.to
          and result.tree.offers[from][at].is_footer == (link.kind == :footer)
      }
    }
  }

  // Nothing that a visitor can click through to is an orphan.
  claim if succeeds { not result.deck.orphans.has(result.site.home) }
  claim if succeeds {
    every from, page in result.site.pages {
      every to in page.links {
        if result.deck.orphans.has(to) {
          result.deck.orphans.has(from) or result.deck.skipped.has(from)
        }
      }
    }
  }

  matched_by_skips = skips.matched_pages(site, corrections)
  navigation = Navigation.of(site)
  offers = plausibility.offers(site, navigation, matched_by_skips)
  (unmoved, skipped) = skips.tree_without(matched_by_skips, offers, site.home)
  moved = moves.taken_pages(site, unmoved, corrections)
  tree = moves.apply(site, unmoved, moved)
  named = designs.by_page(site, skipped, corrections)
  fewer = links_to_judge(site, navigation, skipped)
  judged_links = if fewer is some(links) { links[..] } else { navigation.links[..] }
  deck =
    Deck.of(Context { site, navigation, judged_links, tree, designs: named, min_stack }, skipped)
  SiteMap { site, navigation, tree, deck, matched_by_skips, designs: named }
}

// Returns each page's links without those that mustn't split a stack, or none if the site has no
// tags or skipped pages. Like a tag, a skipped page can make a menu of the link beside it.
fn links_to_judge(site: Site, navigation: Navigation, skipped: Set<PageId>) -> List<List<Link>>? {
  if skipped.is_empty() { return tags.links_without_tags(site, navigation) }

  var left = copy site
  for edit page in left.pages { page.drop_links(to => skipped.has(to)) }
  found = Navigation.of(left)
  tags.links_without_tags(left, found) else found.links
}

// The sum that a quote rests on.
pub fn SiteMap.summary(self) -> Text {
  stacks = @deck.cards.filter(card => card.is_stack())
  singles = (@deck.cards.size - stacks.size).with_noun("card", "cards")
  stacked = stacks.sum(stack => stack.pages.size).with_commas()
  orphans = @deck.orphans.size.with_noun("orphan", "orphans")
  total = @site.pages.size.with_noun("page", "pages")
  var sum: Text =
    "{total} = {singles} + {stacked} in {stacks.size.with_noun("stack", "stacks")} + {orphans}"
  if not @deck.skipped.is_empty() { sum.add(" + {@deck.skipped.size.with_commas()} skipped") }
  sum
}

// The other sum that a quote rests on, or none if no design is named.
pub fn SiteMap.design_summary(self) -> Text? {
  if @designs.is_empty() { return none }
  named = @design_counts().size
  unnamed = @deck.cards.count(card => @design_of(card) is none)
    + @deck.orphans.count(page => not @designs.has(page))
  total = (named + unnamed).with_noun("design", "designs")
  "{total} = {named.with_commas()} named + {unnamed.with_commas()} unnamed"
}

// Returns how many pages have each design, in the order in which the corrections name them.
pub fn SiteMap.design_counts(self) -> Map<Text, Int> {
  var counts = Map<Text, Int>()
  for _, name in @designs { counts.increment(name) }
  counts
}

// A stack's pages all have the same design, or none.
pub fn SiteMap.design_of(self, card: Card) -> Text? { @designs.get(card.pages[0]) }

// Returns a page's address, or a stack's with * for each step in which its pages differ.
pub fn SiteMap.card_path(self, card: Card) -> Text {
  first = @site.pages[card.pages[0]].address
  if not card.is_stack() { return first.text(@site.host()) }

  var shared = copy first
  for page in card.pages { shared = shared.generalized(@site.pages[page].address) }
  shared.text(@site.host())
}

// A card's position shows a page's parent, unless that's in a stack or the indent has run out.
pub fn SiteMap.hides_parent(self, card: Card, page: PageId) -> Bool {
  above = @deck.cards[card.parent else return false]
  card.is_past_last_indent() or above.is_stack() or above.pages[0] != @tree.parent(page)
}
