// Finds the pages that the corrections move, and the parents that each may then have.
import ./corrections { Correction, Refusal }
import ./finder { Finder }
import ./leaves { Leaf, can_hold }
import ./site { PageId, Site }
import ./tree { Tree }

// The line that takes a page, and the pages that it may then hang from unless they're leaves.
pub data Move { line: Int, parents: Set<PageId> }

// `unmoved` is the tree without any moves or leaves. Only the pages in it take part.
pub fn taken_pages(
  site: Site,
  unmoved: Tree,
  leaves: Map<PageId, Leaf>,
  corrections: [Correction],
) -> Map<PageId, Move> {
  claim if corrections.is_empty() { succeeds and result.is_empty() }

  var moves = Map<PageId, Move>()
  if not corrections.any(correction => correction.action is :move(_)) { return moves }

  (finder, sources) = (Finder.of(site), sources_by_target(unmoved))
  for Correction { line, pattern, action } in corrections {
    :move(under) = action else continue
    (wanted, earlier_count) = (finder.pattern(under), moves.size)
    for page in finder.pages(pattern) {
      if page == site.home or moves.has(page) { continue }
      parents = Set.of(sources[page].filter(from => finder.matches(wanted, from)))
      if parents.any(from => can_hold(leaves, from, page)) { moves[page] = Move { line, parents } }
    }

    if moves.size == earlier_count { fail Refusal { line, reason: :moves_no_page } }
  }

  moves
}

// Returns the pages on the map that link to each page.
fn sources_by_target(tree: Tree) -> List<List<PageId>> {
  var sources = List.filled(tree.offers.size, List<PageId>())
  for from, links in tree.offers {
    if not tree.is_placed(from) { continue }
    for offer in links { sources[offer.to].push(from) }
  }

  sources
}

// Says whether each page that a move takes hangs from one of the pages that it allows.
pub spec fn obeys(tree: Tree, moves: Map<PageId, Move>) -> Bool {
  every page, parent in tree.parents {
    if parent is some(link) and moves.get(page) is some(move) { move.parents.has(link.from) }
  }
}

pub fn can_hang(moves: Map<PageId, Move>, parent: PageId, page: PageId) -> Bool {
  (moves.get(page) else return true).parents.has(parent)
}
