// Deals every page onto a card, into a stack or among the orphans.
import ./patterns { Context }
import ./site { PageId }
import ./tree { Tree }

// A card with several pages is a stack. `parent` is the position of the card that holds the parents
// of all its pages, and `depth` is 0 for the home page's card.
pub data Card { pages: List<PageId> = [], parent: Size?, depth: Int }

// The home page's card is first, and each card is followed by all those below it.
pub data Deck { cards: List<Card>, orphans: List<PageId> }

pub fn Deck.of(context: Context) -> Deck {
  (blanks, card_of) = plan(context)
  deal(context.tree, blanks, card_of)
}

// Returns the cards, still empty, and which of them each placed page belongs on. The children of a
// stack's pages are grouped together, so that 20 categories' products make one stack and not 20.
fn plan(context: Context) -> (List<Card>, Map<PageId, Size>) {
  children = context.tree.children()
  var blanks = List<Card>(), card_of = Map<PageId, Size>()
  var pending: List<Card> = [Card { pages: [context.tree.home], parent: none, depth: 0 }]
  while pending.pop() is some(card) {
    for page in card.pages { card_of[page] = blanks.size }
    groups = context.group(card.pages.flat_map(page => children[page]))
    for pages in reverse groups {
      pending.push(Card { pages, parent: blanks.size, depth: card.depth + 1 })
    }

    blanks.push(Card { parent: card.parent, depth: card.depth })
  }

  (blanks, card_of)
}

// Each page is handled once, so no mistake in a plan can count it twice or leave it out.
fn deal(tree: Tree, take blanks: List<Card>, card_of: Map<PageId, Size>) -> Deck {
  require blanks.all(card => card.pages.is_empty())

  var cards = blanks, orphans = List<PageId>()
  for page in 0..tree.parents.size {
    if tree.is_placed(page) { cards[card_of[page]].pages.push(page) } else { orphans.push(page) }
  }

  Deck { cards, orphans }
}

pub fn Card.is_stack(self) -> Bool { @pages.size > 1 }

// A chain of "next" links can be thousands deep. Below this, cards name their parents instead.
const max_indent = 6

pub fn Card.indent(self) -> Int { min(@depth, max_indent) }

pub fn Card.is_past_last_indent(self) -> Bool { @depth > max_indent }
