// Gives each page one parent, from among the links that lead to it.
import ./site { PageId }

part proofs/tree

// A link that could make its page the parent of `to`. A lower rank is more plausible. A last
// resort, such as a breadcrumb, is a link that more likely leads up the site than down it.
pub data Offer { to: PageId, is_footer: Bool, rank: Int, is_last_resort: Bool = false }

pub data ParentLink { from: PageId, offer: Offer }

// A number for each page that falls with each step up, which shows that parents never form a
// circle.
spec data Levels { of: List<Int> }

// `offers` has each page's links. The home page and the orphans have no parent link.
pub type Tree {
  pub readonly offers: List<List<Offer>>,
  pub readonly home: PageId,
  pub readonly parents: List<ParentLink?>,
  levels: ProofOnly<Levels>,
}
  claim @home < @offers.size and @parents.size == @offers.size and @levels.of.size == @offers.size
  claim every links in @offers {
    every offer in links { offer.to < @offers.size }
  }
  claim every level in @levels.of { level >= 0 }
  claim @parents[@home] is none

  // A page's parent really links to it.
  claim every page, parent in @parents {
    if parent is some(link) {
      link.from < @offers.size and link.offer.to == page and @offers[link.from].has(link.offer)
    }
  }

  // A parent is on the map too, and is nearer to the home page.
  claim every page, parent in @parents {
    if parent is some(link) {
      (link.from == @home or @parents[link.from] is not none)
        and @levels.of[link.from] < @levels.of[page]
    }
  }

// Says whether `page` is `top` or is somewhere below it.
spec fn descends(parents: [ParentLink?], levels: [Int], page: Int, top: Int) -> Bool {
  decreases max(levels.get(page) else 0, 0)

  if page == top { return true }
  if not (0 <= page < parents.size and parents.size == levels.size) { return false }
  link = parents[page] else return false
  link.from < levels.size
    and 0 <= levels[link.from] < levels[page]
    and descends(parents, levels, link.from, top)
}

pub spec fn Tree.is_below(self, page: Int, top: Int) -> Bool {
  descends(@parents, @levels.of, page, top)
}

// The same as `is_placed`, for any number.
pub spec fn Tree.holds(self, page: Int) -> Bool {
  page == @home or (0 <= page < @parents.size and @parents[page] is not none)
}

pub spec fn Tree.is_parent(self, from: Int, page: Int) -> Bool {
  0 <= page < @parents.size and @parents[page] is some(link) and link.from == from
}

pub spec fn Tree.has_parent_in(self, page: Int, pages: [PageId]) -> Bool {
  0 <= page < @parents.size and @parents[page] is some(link) and pages.has(link.from)
}

// Says whether a page's links all lead to pages on the map.
spec fn Tree.is_explored(self, page: Int, follows_footers: Bool) -> Bool {
  0 <= page < @offers.size and every offer in @offers[page] {
    if follows_footers or not offer.is_footer { @holds(offer.to) }
  }
}

// Says whether no page on the map links to one that's off it.
pub spec fn Tree.is_closed(self) -> Bool {
  every page in 0..@offers.size {
    if @holds(page) { @is_explored(page, true) }
  }
}

// Says whether a visitor can click through these pages, from the home page.
pub spec fn is_route(offers: [List<Offer>], home: Int, route: [Int]) -> Bool {
  route.size > 0
    and route[0] == home
    and (every page in route { 0 <= page < offers.size })
    and every step in 1..route.size {
      any offer in offers[route[step - 1]] { offer.to == route[step] }
    }
}

// Says whether a visitor can click through these pages, from the home page, without using a footer.
pub spec fn avoids_footers(offers: [List<Offer>], home: Int, route: [Int]) -> Bool {
  route.size > 0
    and route[0] == home
    and (every page in route { 0 <= page < offers.size })
    and every step in 1..route.size {
      any offer in offers[route[step - 1]] { offer.to == route[step] and not offer.is_footer }
    }
}

// Says whether the tree's links are all among `offers`.
pub spec fn Tree.is_drawn_from(self, offers: [List<Offer>]) -> Bool {
  @offers.size == offers.size and every from, links in @offers {
    every offer in links { offers[from].has(offer) }
  }
}

// Says whether each of `offers` to a page that hangs from a footer link is in a footer, on a page
// that's off the map or in that page's own branch.
pub spec fn Tree.needs_its_footers(self, offers: [List<Offer>]) -> Bool {
  every from, links in offers {
    every offer in links {
      if @holds(from)
          and not offer.is_footer
          and offer.to < @parents.size
          and @is_footer_only(offer.to) {
        @is_below(from, offer.to)
      }
    }
  }
}

pub fn Tree.of(take offers: List<List<Offer>>, home: PageId) -> Tree {
  require home < offers.size
  require every links in offers {
    every offer in links { offer.to < offers.size }
  }

  claim result.offers == old offers and result.home == home

  // No page on the map links to an orphan.
  claim every page in 0..result.offers.size {
    if result.holds(page) { result.is_explored(page, true) }
  }

  // A page that can be reached without a footer never hangs from a footer link.
  claim every route: [Int] {
    if avoids_footers(result.offers, home, route) {
      not result.is_footer_only(route[route.size - 1])
    }
  }

  // If a page hangs from a footer link, all other links to it are in footers, on orphans or in its
  // own branch.
  claim every from, links in result.offers {
    every offer in links {
      if result.holds(from) and not offer.is_footer and result.is_footer_only(offer.to) {
        result.is_below(from, offer.to)
      }
    }
  }

  spec flat = Levels { of: range_list(0, offers.size).map(_ => 0) }
  var tree = Tree {
    parents: List.filled(offers.size, none),
    offers,
    home,
    levels: proof_only(flat),
  }

  tree.spread(follows_footers: false)
  spec without_footers = tree
  prove every route: [Int] {
    if avoids_footers(tree.offers, home, route) { without_footers.holds(route[route.size - 1]) }
  } by {
    if avoids_footers(tree.offers, home, route) {
      route_stays_on_map(without_footers, route, route.size - 1)
    }
  }

  tree.spread(follows_footers: true)

  // Of two pages that link to each other, the first to take the other stays its parent.
  while tree.improve(takes_last_resorts: false) {}
  loop {
    if not tree.improve(takes_last_resorts: true) { return tree }
  }
}

pub fn Tree.is_placed(self, page: PageId) -> Bool { page == @home or @parents[page] is not none }

pub fn Tree.parent(self, page: PageId) -> PageId {
  (@parents[page] else panic("the home page and the orphans have no parent")).from
}

pub fn Tree.hangs_from(self, page: PageId, parent: PageId) -> Bool {
  @parents[page]?.from == parent
}

pub fn Tree.is_footer_only(self, page: PageId) -> Bool {
  @parents[page] is some(link) and link.offer.is_footer
}

// Places every page that can be reached from those already placed, breadth first.
fn Tree.spread(edit self, follows_footers: Bool) {
  claim @offers == old @offers and @home == old @home
  claim every page in 0..@offers.size {
    if @holds(page) { @is_explored(page, follows_footers) }
  }

  claim every page in 0..@offers.size {
    if (old self).holds(page) { @parents[page] == (old @parents)[page] }
  }

  claim every page in 0..@offers.size {
    if @is_footer_only(page) { follows_footers or (old self).holds(page) }
  }

  var queue = List<PageId>(), next = 0
  for page in 0..@parents.size {
    if @is_placed(page) { queue.push(page) }
  }

  while next < queue.size {
    invariant every queued in queue { queued < @offers.size and @holds(queued) }
    invariant every page in 0..@offers.size {
      if @holds(page) { queue.has(page) }
    }

    invariant every done in 0..next { @is_explored(queue[done], follows_footers) }

    queue.append(@adopt_unplaced(queue[next], follows_footers))
    next += 1
  }
}

// Makes a page the parent of those it links to that aren't placed yet, and returns them.
fn Tree.adopt_unplaced(edit self, from: PageId, follows_footers: Bool) -> List<PageId> {
  proved require from < @offers.size and @holds(from)
  claim @offers == old @offers and @home == old @home
  claim @is_explored(from, follows_footers)
  claim every page in result {
    page < @offers.size and @holds(page) and not (old self).holds(page)
  }

  claim every page in result { follows_footers or not @is_footer_only(page) }
  claim every page in 0..@offers.size { result.has(page) or @parents[page] == (old @parents)[page] }

  var adopted = List<PageId>()
  for at in 0..@offers[from].size {
    invariant every page in 0..@offers.size {
      adopted.has(page) or @parents[page] == (old @parents)[page]
    }

    offer = @offers[from][at]
    if (follows_footers or not offer.is_footer) and not @is_placed(offer.to) {
      proof only_placed_pages_have_branches(self, from, offer.to)
      @attach(from, offer)
      adopted.push(offer.to)
    }
  }

  adopted
}

// Moves a page, with its whole branch, under a page that links to it.
fn Tree.attach(edit self, from: PageId, offer: Offer) {
  proved require from < @offers.size and @holds(from) and @offers[from].has(offer)
  proved require offer.to != @home and not @is_below(from, offer.to)
  claim @offers == old @offers and @home == old @home
  claim @parents == (old @parents).with_item_at(offer.to, some(ParentLink { from, offer }))

  // The whole branch sinks below its new parent.
  spec (parents, levels) = (@parents, @levels.of)
  @levels = proof_only(
    Levels {
      of: range_list(0, levels.size).map(page => {
        levels[page] + if descends(parents, levels, page, offer.to) { levels[from] + 1 } else { 0 }
      }),
    }
  )
  @parents[offer.to] = ParentLink { from, offer }
}

// Goes over every link once, and takes each that's better than its page's parent link. Returns
// whether any page moved.
fn Tree.improve(edit self, takes_last_resorts: Bool) -> Bool {
  claim @offers == old @offers and @home == old @home
  claim every page in 0..@offers.size { @holds(page) == (old self).holds(page) }
  claim every page in 0..@offers.size {
    if @is_footer_only(page) { (old self).is_footer_only(page) }
  }

  claim result or not takes_last_resorts or every from in 0..@offers.size {
    every offer in @offers[from] { not @is_improvement(from, offer) }
  }

  var has_moved = false
  for from in 0..@offers.size {
    for at in 0..@offers[from].size {
      invariant every page in 0..@offers.size { @holds(page) == (old self).holds(page) }
      invariant every page in 0..@offers.size {
        if @is_footer_only(page) { (old self).is_footer_only(page) }
      }

      invariant has_moved or not takes_last_resorts or every done in 0..from {
        every offer in @offers[done] { not @is_improvement(done, offer) }
      }

      invariant has_moved
        or not takes_last_resorts
        or every done in 0..at { not @is_improvement(from, @offers[from][done]) }

      offer = @offers[from][at]
      if (takes_last_resorts or not offer.is_last_resort) and @would_improve(from, offer) {
        @attach(from, offer)
        has_moved = true
      }
    }
  }

  has_moved
}

spec fn Tree.is_improvement(self, from: Int, offer: Offer) -> Bool {
  offer.to < @parents.size
    and @parents[offer.to] is some(current)
    and @holds(from)
    and offer.beats(current.offer)
    and not @is_below(from, offer.to)
}

// A link from a page's own branch is no way in, since a visitor has to pass the page to get there.
fn Tree.would_improve(self, from: PageId, offer: Offer) -> Bool {
  claim result == @is_improvement(from, offer)

  current = @parents[offer.to] else return false
  @is_placed(from) and offer.beats(current.offer) and not @is_in_branch(from, offer.to)
}

pub fn Offer.beats(self, other: Offer) -> Bool {
  if @is_footer == other.is_footer { @rank < other.rank } else { other.is_footer }
}

pub fn Tree.is_in_branch(self, page: PageId, top: PageId) -> Bool {
  claim result == @is_below(page, top)

  var at = page
  while at != top { at = (@parents[at] else return false).from }
  true
}

// Following parents from any page on the map leads to the home page.
pub proof fn leads_home(tree: Tree, page: PageId) {
  require page < tree.offers.size and tree.holds(page)
  claim tree.is_below(page, tree.home)
  decreases tree.levels.of[page]

  if tree.parents[page] is some(link) { leads_home(tree, link.from) }
}

// Returns each page's children, in the order in which it links to them.
pub fn Tree.children(self) -> List<List<PageId>> {
  claim every from, pages in result {
    every page in pages { @is_parent(from, page) }
  }

  List.filled_by(@offers.size, from => {
    @offers[from].map(offer => offer.to).filter(to => @parents[to]?.from == from)
  })
}
