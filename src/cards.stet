// Deals every page onto a card, into a stack or among the orphans.
import ./patterns { Context }
import ./site { PageId }
import ./tree { Tree }

// A card with several pages is a stack. `parent` is the position of the card that holds the parents
// of all its pages, except that a numbered page may share a stack with its parent. `depth` is 0 for
// the home page's card.
pub data Card { pages: List<PageId> = [], parent: Size?, depth: Int }

// The home page's card is first, and each card is followed by all those below it.
pub data Deck { cards: List<Card>, orphans: List<PageId> }

// How many times a page is on a card, in a stack or among the orphans.
pub spec fn Deck.times_counted(self, page: Int) -> Int {
  @cards.sum(card => card.pages.count(each => each == page)) + @orphans.count(each => each == page)
}

pub fn Deck.of(context: Context) -> Deck {
  claim every page in 0..context.tree.offers.size { result.times_counted(page) == 1 }
  claim result.cards.sum(card => card.pages.size) + result.orphans.size == context.tree.offers.size
  claim every page in 0..context.tree.offers.size {
    result.orphans.has(page) == not context.tree.holds(page)
  }

  (blanks, card_of) = plan(context)
  deal(context.tree, blanks, card_of)
}

// Returns the cards, still empty, and which of them each placed page belongs on. The children of a
// stack's pages are grouped together, so that 20 categories' products make one stack and not 20.
fn plan(context: Context) -> (List<Card>, Map<PageId, Size>) {
  children = context.tree.children()
  var blanks = List<Card>(), card_of = Map<PageId, Size>()
  var pending: List<Card> = [Card { pages: [context.tree.home], parent: none, depth: 0 }]
  while pending.pop() is some(card) {
    for page in card.pages { card_of[page] = blanks.size }
    below = card.pages.flat_map(page => children[page]).filter(page => not card_of.has(page))
    groups = context.group(below)
    for pages in reverse groups {
      pending.push(Card { pages, parent: blanks.size, depth: card.depth + 1 })
    }

    blanks.push(Card { parent: card.parent, depth: card.depth })
  }

  (blanks, card_of)
}

// Each page is handled once, so no mistake in a plan can count it twice or leave it out.
fn deal(tree: Tree, take blanks: List<Card>, card_of: Map<PageId, Size>) -> Deck {
  require blanks.all(card => card.pages.is_empty())
  claim every page in 0..tree.offers.size { result.times_counted(page) == 1 }
  claim result.cards.sum(card => card.pages.size) + result.orphans.size == tree.offers.size
  claim every page in 0..tree.offers.size { result.orphans.has(page) == not tree.holds(page) }

  var cards = blanks, orphans = List<PageId>()
  for page in 0..tree.parents.size {
    invariant every other: Int {
      cards.sum(card => card.pages.count(each => each == other))
          + orphans.count(each => each == other)
        == if 0 <= other < page { 1 } else { 0 }
    }

    invariant cards.sum(card => card.pages.size) + orphans.size == page
    invariant every other in 0..tree.offers.size {
      orphans.has(other) == (other < page and not tree.holds(other))
    }

    if tree.is_placed(page) { cards[card_of[page]].pages.push(page) } else { orphans.push(page) }
  }

  Deck { cards, orphans }
}

pub fn Card.is_stack(self) -> Bool { @pages.size > 1 }

// A chain of "next" links can be thousands deep. Below this, cards name their parents instead.
const max_indent = 6

pub fn Card.indent(self) -> Int { min(@depth, max_indent) }

pub fn Card.is_past_last_indent(self) -> Bool { @depth > max_indent }
