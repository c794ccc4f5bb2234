// What the outline and the picture both say, so that they say it in the same words.
import ./bars { BarKind }
import ./cards { Card }
import ./site { PageId }
import ./site_map { SiteMap }

// The sum that a quote rests on.
pub fn summary(map: SiteMap) -> Text {
  stacks = map.deck.cards.filter(card => card.is_stack())
  singles = (map.deck.cards.size - stacks.size).with_noun("card", "cards")
  stacked = stacks.sum(stack => stack.pages.size).with_commas()
  orphans = map.deck.orphans.size.with_noun("orphan", "orphans")
  total = map.site.pages.size.with_noun("page", "pages")
  var sum: Text =
    "{total} = {singles} + {stacked} in {stacks.size.with_noun("stack", "stacks")} + {orphans}"
  if not map.deck.skipped.is_empty() { sum.add(" + {map.deck.skipped.size.with_commas()} skipped") }
  sum
}

// The other sum that a quote rests on, or none if no design is named.
pub fn design_summary(map: SiteMap) -> Text? {
  if map.designs.is_empty() { return none }
  named = map.design_counts().size
  unnamed = map.deck.cards.count(card => map.design_of(card) is none)
    + map.deck.orphans.count(page => not map.designs.has(page))
  total = (named + unnamed).with_noun("design", "designs")
  "{total} = {named.with_commas()} named + {unnamed.with_commas()} unnamed"
}

// Returns a page's address, or a stack's with * for each step in which its pages differ.
pub fn card_path(map: SiteMap, card: Card) -> Text {
  first = map.site.pages[card.pages[0]].address
  if not card.is_stack() { return first.text(map.site.host()) }

  var shared = copy first
  for page in card.pages { shared = shared.generalized(map.site.pages[page].address) }
  shared.text(map.site.host())
}

// A card's position shows a page's parent, unless that's in a stack or the indent has run out.
pub fn hides_parent(map: SiteMap, card: Card, page: PageId) -> Bool {
  above = map.deck.cards[card.parent else return false]
  card.is_past_last_indent() or above.is_stack() or above.pages[0] != map.tree.parent(page)
}

pub table bar_name(kind: BarKind, is_site_wide: Bool) -> Str {
  :footer | true  => "Footer"
  :footer | false => "Section footer"
  :menu   | true  => "Main menu"
  :menu   | false => "Section menu"
}
