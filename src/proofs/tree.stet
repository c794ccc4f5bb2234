// Lemmas for the claims in tree.stet.
part of tree

proof fn route_stays_on_map(tree: Tree, route: [Int], step: Int) {
  require avoids_footers(tree.offers, tree.home, route) and 0 <= step < route.size
  require every page in 0..tree.offers.size {
    if tree.holds(page) { tree.is_explored(page, false) }
  }

  claim tree.holds(route[step])
  decreases step

  if step > 0 { route_stays_on_map(tree, route, step - 1) }
}

proof fn only_placed_pages_have_branches(tree: Tree, page: PageId, top: PageId) {
  require page < tree.offers.size and tree.holds(page) and not tree.holds(top)
  claim not tree.is_below(page, top)
  decreases tree.levels.of[page]

  if tree.parents[page] is some(link) { only_placed_pages_have_branches(tree, link.from, top) }
}

pub proof fn holds_every_route(tree: Tree) {
  require tree.is_closed()
  claim every route: [Int] {
    if is_route(tree.offers, tree.home, route) { tree.holds(route[route.size - 1]) }
  } by {
    if is_route(tree.offers, tree.home, route) { holds_step(tree, route, route.size - 1) }
  }
}

proof fn holds_step(tree: Tree, route: [Int], step: Int) {
  require is_route(tree.offers, tree.home, route) and 0 <= step < route.size
  require tree.is_closed()
  claim tree.holds(route[step])
  decreases step

  if step > 0 { holds_step(tree, route, step - 1) }
}

// Fewer links can't put another page on the map.
pub proof fn holds_no_more(tree: Tree, whole: Tree, page: Int) {
  require whole.is_closed() and tree.home == whole.home and tree.is_drawn_from(whole.offers)
  require 0 <= page < tree.offers.size
  claim if tree.holds(page) { whole.holds(page) }
  decreases tree.levels.of[page]

  if tree.parents[page] is some(link) { holds_no_more(tree, whole, link.from) }
}
