// Deals every page onto a card, into a stack, among the orphans or among the skipped.
import ./patterns { Context, follows_on, share_design }
import ./site { PageId, Site }
import ./tree { Tree }

// A card with several pages is a stack. `parent` is the position of the card that holds the parents
// of all its pages, except that a numbered page may share a stack with its parent. `depth` is 0 for
// the home page's card.
pub data Card { pages: List<PageId> = [], parent: Size?, depth: Int }

// The home page's card is first, and each card is followed by all those below it.
pub data Deck { cards: List<Card>, orphans: List<PageId>, skipped: List<PageId> }

// How many times a page is on a card, in a stack, among the orphans or among the skipped.
pub spec fn Deck.times_counted(self, page: Int) -> Int {
  @cards.sum(card => card.pages.count(each => each == page))
    + @orphans.count(each => each == page)
    + @skipped.count(each => each == page)
}

// Says whether a card's depth is right for position `at`. Both outputs show a card below the
// nearest one before it that's less deep, so that has to be its parent.
pub spec fn is_nested(cards: [Card], at: Int, card: Card) -> Bool {
  above = card.parent else return at == 0 and card.depth == 0
  above < at <= cards.size
    and card.depth == cards[above].depth + 1
    and every between in above + 1..at { cards[between].depth >= card.depth }
}

// Says whether the parent of each of a card's pages is on the card's parent. The one exception is a
// numbered page, whose parent may be a page of the same list in the same stack.
pub spec fn holds_children(site: Site, tree: Tree, cards: [Card], card: Card) -> Bool {
  card.pages.size > 0 and every page in card.pages {
    if card.parent is some(above) {
      above < cards.size
        and (tree.has_parent_in(page, cards[above].pages)
          or follows_on(site, tree, page, card.pages))
    } else {
      page == tree.home
    }
  }
}

pub fn Deck.of(context: Context, skipped: Set<PageId>) -> Deck {
  claim every page in 0..context.tree.offers.size { result.times_counted(page) == 1 }
  claim result.cards.sum(card => card.pages.size) + result.orphans.size + result.skipped.size
    == context.tree.offers.size
  claim every page in 0..context.tree.offers.size {
    result.orphans.has(page) == (not context.tree.holds(page) and not skipped.has(page))
      and result.skipped.has(page) == (not context.tree.holds(page) and skipped.has(page))
  }

  claim every at, card in result.cards { is_nested(result.cards, at, card) }
  claim every card in result.cards {
    holds_children(context.site, context.tree, result.cards, card)
  }

  claim every card in result.cards { share_design(context.designs, card.pages) }

  deal(context.tree, plan(context), skipped)
}

// The children of a stack's pages are grouped together, so that 20 categories' products make one
// stack and not 20.
fn plan(context: Context) -> List<Card> {
  claim every at, card in result { is_nested(result, at, card) }
  claim every card in result { holds_children(context.site, context.tree, result, card) }
  claim every card in result { share_design(context.designs, card.pages) }

  children = context.tree.children()
  var cards = List<Card>()
  var pending: List<Card> = [Card { pages: [context.tree.home], parent: none, depth: 0 }]
  while not pending.is_empty() {
    // Any pending card could come next. The deepest is taken first, so the rest still can.
    invariant cards.size > 0 or pending.size == 1
    invariant every card in pending { is_nested(cards, cards.size, card) }
    invariant every a in 0..pending.size {
      every b in a..pending.size { pending[a].depth <= pending[b].depth }
    }

    invariant every card in pending { holds_children(context.site, context.tree, cards, card) }
    invariant every card in pending { share_design(context.designs, card.pages) }

    card = pending.pop() else panic("it isn't empty")
    below = cards_below(context, children, card, cards.size)
    cards.push(card)
    pending.append(below.reversed())
  }

  cards
}

// `at` is the position of `card`.
fn cards_below(context: Context, children: [List<PageId>], card: Card, at: Size) -> List<Card> {
  proved require every from, pages in children {
    every page in pages { context.tree.is_parent(from, page) }
  }

  claim every below in result {
    below.parent == at and below.depth == card.depth + 1 and below.pages.size > 0
  }

  claim every below in result {
    every page in below.pages {
      context.tree.has_parent_in(page, card.pages)
        or follows_on(context.site, context.tree, page, below.pages)
    }
  }

  claim every below in result { share_design(context.designs, below.pages) }

  own = Set.of(card.pages)
  siblings = card.pages.flat_map(page => children[page]).filter(page => not own.has(page))
  prove every page in siblings { context.tree.has_parent_in(page, card.pages) }
  context.group(siblings).map(pages => Card { pages, parent: at, depth: card.depth + 1 })
}

// Returns the planned cards with their pages in the list's order. Each page is handled once, so no
// mistake in a plan can count it twice or leave it out.
fn deal(tree: Tree, planned: [Card], skipped: Set<PageId>) -> Deck {
  proved require every card in planned {
    every page in card.pages { tree.holds(page) }
  }

  claim every page in 0..tree.offers.size { result.times_counted(page) == 1 }
  claim result.cards.sum(card => card.pages.size) + result.orphans.size + result.skipped.size
    == tree.offers.size
  claim every page in 0..tree.offers.size {
    result.orphans.has(page) == (not tree.holds(page) and not skipped.has(page))
      and result.skipped.has(page) == (not tree.holds(page) and skipped.has(page))
  }

  claim result.cards.size == planned.size and every at, card in result.cards {
    card.parent == planned[at].parent and card.depth == planned[at].depth
  }

  claim every at, card in result.cards {
    every page in card.pages { planned[at].pages.has(page) }
  }

  claim every at, card in planned {
    every page in card.pages { result.cards[at].pages.has(page) }
  }

  card_of = positions(planned)
  var cards = planned.map(card => Card { parent: card.parent, depth: card.depth })
  var orphans = List<PageId>(), left_out = List<PageId>()
  for page in 0..tree.parents.size {
    invariant every other: Int {
      cards.sum(card => card.pages.count(each => each == other))
          + orphans.count(each => each == other)
          + left_out.count(each => each == other)
        == if 0 <= other < page { 1 } else { 0 }
    }

    invariant every at, card in planned {
      every other in card.pages { other >= page or cards[at].pages.has(other) }
    }

    if tree.is_placed(page) {
      cards[card_of[page]].pages.push(page)
    } else if skipped.has(page) {
      left_out.push(page)
    } else {
      orphans.push(page)
    }
  }

  Deck { cards, orphans, skipped: left_out }
}

// Returns the position of each page's card.
fn positions(cards: [Card]) -> Map<PageId, Size> {
  claim every page, at in result { at < cards.size and cards[at].pages.has(page) }
  claim every at, card in cards {
    every page in card.pages { result.get(page) == at }
  }

  var card_of = Map<PageId, Size>()
  for at, card in cards {
    for page in card.pages {
      if card_of.has(page) { panic("no page is planned twice") }
      card_of[page] = at
    }
  }

  card_of
}

pub fn Card.is_stack(self) -> Bool { @pages.size > 1 }

// A chain of "next" links can be thousands deep. Below this, cards name their parents instead.
const max_indent = 6

pub fn Card.indent(self) -> Int { min(@depth, max_indent) }

pub fn Card.is_past_last_indent(self) -> Bool { @depth > max_indent }
