// Lemmas for the claims in tree.stet.
part of tree

proof fn route_stays_on_map(tree: Tree, route: [Int], step: Int) {
  require avoids_footers(tree.offers, tree.home, route) and 0 <= step < route.size
  require every page in 0..tree.offers.size {
    if tree.holds(page) { tree.is_explored(page, false) }
  }

  claim tree.holds(route[step])
  decreases step

  if step > 0 { route_stays_on_map(tree, route, step - 1) }
}

proof fn only_placed_pages_have_branches(tree: Tree, page: PageId, top: PageId) {
  require page < tree.offers.size and tree.holds(page) and not tree.holds(top)
  claim not tree.is_below(page, top)
  decreases tree.levels.of[page]

  if tree.parents[page] is some(link) { only_placed_pages_have_branches(tree, link.from, top) }
}
