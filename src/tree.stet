// Gives each page one parent, from among the links that lead to it.
import ./site { PageId }

// A link that could make its page the parent of `to`. A lower rank is more plausible.
pub data Offer { to: PageId, is_footer: Bool, rank: Int }

pub data ParentLink { from: PageId, offer: Offer }

// `offers` has each page's links. The home page and the orphans have no parent link.
pub type Tree {
  pub readonly offers: List<List<Offer>>,
  pub readonly home: PageId,
  pub readonly parents: List<ParentLink?>,
}

pub fn Tree.of(take offers: List<List<Offer>>, home: PageId) -> Tree {
  require home < offers.size
  require every links in offers {
    every offer in links { offer.to < offers.size }
  }

  var tree = Tree { parents: List.filled(offers.size, none), offers, home }
  tree.spread(follows_footers: false)
  tree.spread(follows_footers: true)
  while tree.improve() {}
  tree
}

pub fn Tree.is_placed(self, page: PageId) -> Bool { page == @home or @parents[page] is not none }

pub fn Tree.parent(self, page: PageId) -> PageId {
  (@parents[page] else panic("the home page and the orphans have no parent")).from
}

pub fn Tree.is_footer_only(self, page: PageId) -> Bool {
  @parents[page] is some(link) and link.offer.is_footer
}

// Places every page that can be reached from those already placed, breadth first.
fn Tree.spread(edit self, follows_footers: Bool) {
  var queue = List<PageId>(), next = 0
  for page in 0..@parents.size {
    if @is_placed(page) { queue.push(page) }
  }

  while next < queue.size {
    from = queue[next]
    for at in 0..@offers[from].size {
      offer = @offers[from][at]
      if (follows_footers or not offer.is_footer) and not @is_placed(offer.to) {
        @parents[offer.to] = ParentLink { from, offer }
        queue.push(offer.to)
      }
    }

    next += 1
  }
}

// Goes over every link once, and takes each that's better than its page's parent link. Returns
// whether any page moved.
fn Tree.improve(edit self) -> Bool {
  var has_moved = false
  for from in 0..@offers.size {
    for at in 0..@offers[from].size {
      offer = @offers[from][at]
      if @would_improve(from, offer) {
        @parents[offer.to] = ParentLink { from, offer }
        has_moved = true
      }
    }
  }

  has_moved
}

// A link from a page's own branch is no way in, since a visitor has to pass the page to get there.
fn Tree.would_improve(self, from: PageId, offer: Offer) -> Bool {
  current = @parents[offer.to] else return false
  @is_placed(from) and offer.beats(current.offer) and not @is_in_branch(from, offer.to)
}

fn Offer.beats(self, other: Offer) -> Bool {
  if @is_footer == other.is_footer { @rank < other.rank } else { other.is_footer }
}

// Says whether `page` is `top` or is somewhere below it.
fn Tree.is_in_branch(self, page: PageId, top: PageId) -> Bool {
  var at = page
  while at != top { at = (@parents[at] else return false).from }
  true
}

// Returns each page's children, in the order in which it links to them.
pub fn Tree.children(self) -> List<List<PageId>> {
  List.filled_by(@offers.size, from => {
    @offers[from].map(offer => offer.to).filter(to => @parents[to]?.from == from)
  })
}
