// Hangs pages where the moves say and away from leaves, or finds the line that can't be obeyed.
import ./corrections { Correction, Refusal }
import ./finder { Finder }
import ./leaves { Leaf, can_hold }
import ./site { PageId, Site }
import ./tree { Offer, Tree, holds_no_more }

// The line that takes a page, and the pages that it may then hang from unless they're leaves.
pub data Move { line: Int, parents: Set<PageId> }

// `unmoved` is the tree without any moves or leaves. Only the pages in it take part.
pub fn taken_pages(
  site: Site,
  unmoved: Tree,
  leaves: Map<PageId, Leaf>,
  corrections: [Correction],
) -> Map<PageId, Move> {
  claim if corrections.is_empty() { succeeds and result.is_empty() }

  var moves = Map<PageId, Move>()
  if not corrections.any(correction => correction.action is :move(_)) { return moves }

  (finder, sources) = (Finder.of(site), sources_by_target(unmoved))
  for Correction { line, pattern, action } in corrections {
    :move(under) = action else continue
    (wanted, earlier_count) = (finder.pattern(under), moves.size)
    for page in finder.pages(pattern) {
      if page == site.home or moves.has(page) { continue }
      parents = Set.of(sources[page].filter(from => finder.matches(wanted, from)))
      if parents.any(from => can_hold(leaves, from, page)) { moves[page] = Move { line, parents } }
    }

    if moves.size == earlier_count { fail Refusal { line, reason: :moves_no_page } }
  }

  moves
}

// Returns the pages on the map that link to each page.
fn sources_by_target(tree: Tree) -> List<List<PageId>> {
  var sources = List.filled(tree.offers.size, List<PageId>())
  for from, links in tree.offers {
    if not tree.is_placed(from) { continue }
    for offer in links { sources[offer.to].push(from) }
  }

  sources
}

// What some leaves and moves would do to `pages`. If it doesn't cut them off, it hangs them from
// footer links that they don't need.
data Harm { is_cut_off: Bool, pages: List<PageId> }

// Says whether `tree` has the same pages as `unmoved`, by the same links, and none newly by a
// footer.
pub spec fn is_harmless(unmoved: Tree, tree: Tree) -> Bool {
  tree.home == unmoved.home
    and tree.is_drawn_from(unmoved.offers)
    and tree.needs_its_footers(unmoved.offers)
    and every page in 0..tree.offers.size {
      tree.holds(page) == unmoved.holds(page)
        and (if tree.is_footer_only(page) { unmoved.is_footer_only(page) })
    }
}

// Says whether each page that a move takes hangs from one of the pages that it allows.
pub spec fn obeys(tree: Tree, moves: Map<PageId, Move>) -> Bool {
  every page, parent in tree.parents {
    if parent is some(link) and moves.get(page) is some(move) { move.parents.has(link.from) }
  }
}

// Says whether each page that hangs from a leaf is one of the numbered pages that it allows.
pub spec fn avoids(tree: Tree, leaves: Map<PageId, Leaf>) -> Bool {
  every page, parent in tree.parents {
    if parent is some(link) and leaves.get(link.from) is some(leaf) {
      leaf.numbered_pages.has(page)
    }
  }
}

pub fn apply(
  site: Site,
  take unmoved: Tree,
  leaves: Map<PageId, Leaf>,
  moves: Map<PageId, Move>,
) -> Tree {
  proved require unmoved.needs_its_footers(unmoved.offers) and unmoved.is_closed()
  claim if leaves.is_empty() and moves.is_empty() { succeeds }
  claim if succeeds {
    is_harmless(old unmoved, result) and obeys(result, moves) and avoids(result, leaves)
  }

  if leaves.is_empty() and moves.is_empty() { return unmoved }
  tree_with(unmoved, leaves, moves) catch harm { fail refusal(site, unmoved, leaves, moves, harm) }
}

// All the lines are obeyed at once, since one may rely on another.
fn tree_with(unmoved: Tree, leaves: Map<PageId, Leaf>, moves: Map<PageId, Move>) -> Tree {
  proved require unmoved.is_closed()
  claim if succeeds {
    is_harmless(unmoved, result) and obeys(result, moves) and avoids(result, leaves)
  }

  var tree = narrowed(unmoved, (from, offer) => can_hang(moves, from, offer.to))
  if not leaves.is_empty() { tree = with_leaves(unmoved, tree, leaves, moves) }

  prove every page in 0..tree.offers.size {
    if tree.holds(page) { unmoved.holds(page) }
  } by {
    holds_no_more(tree, unmoved, page)
  }

  // The new tree only knows of the links that the leaves and moves allow.
  for from, links in unmoved.offers {
    if not tree.is_placed(from) { continue }
    for offer in links {
      if not offer.is_footer
          and tree.is_footer_only(offer.to)
          and not tree.is_in_branch(from, offer.to) {
        fail Harm { is_cut_off: false, pages: [offer.to] }
      }
    }
  }

  tree
}

fn can_hang(moves: Map<PageId, Move>, parent: PageId, page: PageId) -> Bool {
  (moves.get(page) else return true).parents.has(parent)
}

// Of two pages that link to each other, the first to be reached may take the other, so even a link
// that nothing hangs from can tip them. Pages that aren't below a leaf in `moved` are therefore
// held in place, unless they can now have a better parent.
fn with_leaves(
  unmoved: Tree,
  moved: Tree,
  leaves: Map<PageId, Leaf>,
  moves: Map<PageId, Move>,
) -> Tree {
  claim if succeeds {
    is_narrowed(unmoved, result) and obeys(result, moves) and avoids(result, leaves)
  }

  settled = regrown(moved, (from, offer) => {
    moved.parents[offer.to]?.from == from and can_hold(leaves, from, offer.to)
  })

  narrowed(unmoved, (from, offer) => {
    is_worse = settled.parents[offer.to] is some(link) and link.offer.beats(offer)
    can_hang(moves, from, offer.to) and can_hold(leaves, from, offer.to) and not is_worse
  })
}

// Says whether `tree` has every page of `unmoved`, by its links, and none newly by a footer.
spec fn is_narrowed(unmoved: Tree, tree: Tree) -> Bool {
  tree.home == unmoved.home
    and tree.is_drawn_from(unmoved.offers)
    and every page in 0..tree.offers.size {
      (if unmoved.holds(page) { tree.holds(page) })
        and (if tree.is_footer_only(page) { unmoved.is_footer_only(page) })
    }
}

// Regrows the tree from the links that are allowed, or fails if that strands a page.
fn narrowed(unmoved: Tree, is_allowed: fn(PageId, Offer) -> Bool) -> Tree {
  claim if succeeds { is_narrowed(unmoved, result) }
  claim if succeeds {
    every from, links in result.offers {
      every offer in links { is_allowed(from, offer) }
    }
  }

  var tree = regrown(unmoved, is_allowed)
  cut_off = lost_pages(unmoved, tree)
  if not cut_off.is_empty() { fail Harm { is_cut_off: true, pages: cut_off } }

  // A page that has fallen back on a footer may have just taken the page that it could hang from.
  fallen = pages_where(tree, page => tree.is_footer_only(page) and not unmoved.is_footer_only(page))
  if not fallen.is_empty() {
    tree = regrown(tree, (_, offer) => not offer.is_footer or unmoved.is_footer_only(offer.to))
    if not lost_pages(unmoved, tree).is_empty() {
      fail Harm { is_cut_off: false, pages: fallen.filter(page => not tree.is_placed(page)) }
    }
  }

  tree
}

fn regrown(tree: Tree, is_allowed: fn(PageId, Offer) -> Bool) -> Tree {
  claim result.home == tree.home and result.is_drawn_from(tree.offers)
  claim every from, links in result.offers {
    every offer in links { is_allowed(from, offer) }
  }

  offers = List.filled_by(
    tree.offers.size,
    from => tree.offers[from].filter(offer => is_allowed(from, offer)),
  )
  Tree.of(offers, tree.home)
}

fn lost_pages(before: Tree, after: Tree) -> List<PageId> {
  proved require before.offers.size == after.offers.size
  claim every page in 0..before.offers.size {
    if before.holds(page) and not after.holds(page) { result.has(page) }
  }

  pages_where(before, page => before.is_placed(page) and not after.is_placed(page))
}

fn pages_where(tree: Tree, is_wanted: fn(PageId) -> Bool) -> List<PageId> {
  List<PageId>.filled_by(tree.offers.size, page => page).filter(is_wanted)
}

// Leaves apply wherever they're written, so they're judged before any move. `harm` is what all the
// lines do.
fn refusal(
  site: Site,
  unmoved: Tree,
  leaves: Map<PageId, Leaf>,
  moves: Map<PageId, Move>,
  take harm: Harm,
) -> Refusal {
  proved require unmoved.is_closed()

  if moves.is_empty() { return leaf_refusal(site, unmoved, leaves, harm) }
  if not leaves.is_empty() {
    _ = tree_with(unmoved, leaves, Map()) catch own {
      return leaf_refusal(site, unmoved, leaves, own)
    }
  }

  (line, found) = harmful_line(moves.map((_, move) => move.line), harm, last => {
    var above = copy moves
    above.retain((_, move) => move.line <= last)
    tree_with(unmoved, leaves, above)
  })

  found.refusal(site, line, page => moves.get(page)?.line == line)
}

fn leaf_refusal(site: Site, unmoved: Tree, leaves: Map<PageId, Leaf>, take harm: Harm) -> Refusal {
  proved require unmoved.is_closed()

  (line, found) = harmful_line(leaves.map((_, leaf) => leaf.line), harm, last => {
    var above = copy leaves
    above.retain((_, leaf) => leaf.line <= last)
    tree_with(unmoved, above, Map())
  })

  taken = leaves.keys().filter(page => leaves[page].line == line)
  linked = Set.of(taken.flat_map(page => site.pages[page].links))
  found.refusal(site, line, page => linked.has(page))
}

// A harmless line can put a page below one that's cut off. So this blames a line that does harm
// along with those above it, where those alone do none. `harm` is what all of `lines` do.
fn harmful_line(
  lines: [Int],
  take harm: Harm,
  tree_up_to: fn(Int) -> Tree fails Harm,
) -> (Int, Harm) {
  var harmless = 0, line = lines.max() else panic("there's a line")
  var found = harm
  while line - harmless > 1 {
    middle = (harmless + line) / 2
    _ = tree_up_to(middle) catch earlier {
      (line, found) = (middle, earlier)
      continue
    }

    harmless = middle
  }

  (line, found)
}

// Names a page that the line acts on directly, if there is one.
fn Harm.refusal(self, site: Site, line: Int, acts_on: fn(PageId) -> Bool) -> Refusal {
  path = site.path(@pages.first_where(acts_on) else @pages[0])
  Refusal { line, reason: if @is_cut_off { :cuts_off(path) } else { :needs_footer(path) } }
}
