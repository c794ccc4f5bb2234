// Hangs pages where the moves say and away from the leaves, unless that would harm the map.
import ./blame { Harm }
import ./leaves { Leaf, avoids, can_hold }
import ./moves { Move, can_hang, obeys }
import ./site { PageId, Site }
import ./tree { Offer, Tree, holds_no_more }

// Says whether `tree` has the same pages as `unmoved`, by the same links, and none newly by a
// footer.
pub spec fn is_harmless(unmoved: Tree, tree: Tree) -> Bool {
  tree.home == unmoved.home
    and tree.is_drawn_from(unmoved.offers)
    and tree.needs_its_footers(unmoved.offers)
    and every page in 0..tree.offers.size {
      tree.holds(page) == unmoved.holds(page)
        and (if tree.is_footer_only(page) { unmoved.is_footer_only(page) })
    }
}

pub fn apply(
  site: Site,
  take unmoved: Tree,
  leaves: Map<PageId, Leaf>,
  moves: Map<PageId, Move>,
) -> Tree {
  proved require unmoved.needs_its_footers(unmoved.offers) and unmoved.is_closed()
  claim if leaves.is_empty() and moves.is_empty() { succeeds }
  claim if succeeds {
    is_harmless(old unmoved, result) and obeys(result, moves) and avoids(result, leaves)
  }

  if leaves.is_empty() and moves.is_empty() { return unmoved }
  tree_with(unmoved, leaves, moves) catch harm {
    fail blame.refusal(site, leaves, moves, harm, (some_leaves, some_moves) => {
      tree_with(unmoved, some_leaves, some_moves)
    })
  }
}

// All the lines are obeyed at once, since one may rely on another.
fn tree_with(unmoved: Tree, leaves: Map<PageId, Leaf>, moves: Map<PageId, Move>) -> Tree {
  proved require unmoved.is_closed()
  claim if succeeds {
    is_harmless(unmoved, result) and obeys(result, moves) and avoids(result, leaves)
  }

  var tree = narrowed(unmoved, (from, offer) => can_hang(moves, from, offer.to))
  if not leaves.is_empty() { tree = with_leaves(unmoved, tree, leaves, moves) }

  prove every page in 0..tree.offers.size {
    if tree.holds(page) { unmoved.holds(page) }
  } by {
    holds_no_more(tree, unmoved, page)
  }

  // The new tree only knows of the links that the leaves and moves allow.
  for from, links in unmoved.offers {
    if not tree.is_placed(from) { continue }
    for offer in links {
      if not offer.is_footer
          and tree.is_footer_only(offer.to)
          and not tree.is_in_branch(from, offer.to) {
        fail Harm { is_cut_off: false, pages: [offer.to] }
      }
    }
  }

  tree
}

// Of two pages that link to each other, the first to be reached may take the other, so even a link
// that nothing hangs from can tip them. Pages that aren't below a leaf in `moved` are therefore
// held in place, unless they can now have a better parent.
fn with_leaves(
  unmoved: Tree,
  moved: Tree,
  leaves: Map<PageId, Leaf>,
  moves: Map<PageId, Move>,
) -> Tree {
  claim if succeeds {
    is_narrowed(unmoved, result) and obeys(result, moves) and avoids(result, leaves)
  }

  settled = regrown(moved, (from, offer) => {
    moved.parents[offer.to]?.from == from and can_hold(leaves, from, offer.to)
  })

  narrowed(unmoved, (from, offer) => {
    is_worse = settled.parents[offer.to] is some(link) and link.offer.beats(offer)
    can_hang(moves, from, offer.to) and can_hold(leaves, from, offer.to) and not is_worse
  })
}

// Says whether `tree` has every page of `unmoved`, by its links, and none newly by a footer.
spec fn is_narrowed(unmoved: Tree, tree: Tree) -> Bool {
  tree.home == unmoved.home
    and tree.is_drawn_from(unmoved.offers)
    and every page in 0..tree.offers.size {
      (if unmoved.holds(page) { tree.holds(page) })
        and (if tree.is_footer_only(page) { unmoved.is_footer_only(page) })
    }
}

// Regrows the tree from the links that are allowed, or fails if that strands a page.
fn narrowed(unmoved: Tree, is_allowed: fn(PageId, Offer) -> Bool) -> Tree {
  claim if succeeds { is_narrowed(unmoved, result) }
  claim if succeeds {
    every from, links in result.offers {
      every offer in links { is_allowed(from, offer) }
    }
  }

  var tree = regrown(unmoved, is_allowed)
  cut_off = lost_pages(unmoved, tree)
  if not cut_off.is_empty() { fail Harm { is_cut_off: true, pages: cut_off } }

  // A page that has fallen back on a footer may have just taken the page that it could hang from.
  fallen = pages_where(tree, page => tree.is_footer_only(page) and not unmoved.is_footer_only(page))
  if not fallen.is_empty() {
    tree = regrown(tree, (_, offer) => not offer.is_footer or unmoved.is_footer_only(offer.to))
    if not lost_pages(unmoved, tree).is_empty() {
      fail Harm { is_cut_off: false, pages: fallen.filter(page => not tree.is_placed(page)) }
    }
  }

  tree
}

fn regrown(tree: Tree, is_allowed: fn(PageId, Offer) -> Bool) -> Tree {
  claim result.home == tree.home and result.is_drawn_from(tree.offers)
  claim every from, links in result.offers {
    every offer in links { is_allowed(from, offer) }
  }

  offers = List.filled_by(
    tree.offers.size,
    from => tree.offers[from].filter(offer => is_allowed(from, offer)),
  )
  Tree.of(offers, tree.home)
}

fn lost_pages(before: Tree, after: Tree) -> List<PageId> {
  proved require before.offers.size == after.offers.size
  claim every page in 0..before.offers.size {
    if before.holds(page) and not after.holds(page) { result.has(page) }
  }

  pages_where(before, page => before.is_placed(page) and not after.is_placed(page))
}

fn pages_where(tree: Tree, is_wanted: fn(PageId) -> Bool) -> List<PageId> {
  List<PageId>.filled_by(tree.offers.size, page => page).filter(is_wanted)
}
