const page_count = 7

type Page = Int where 0 <= it < page_count

data Edge {
  from: Page,
  to: Page,
  is_footer: Bool = false,
  rank: u8 = 0,
  is_last_resort: Bool = false,
}

fn tree_of(edges: [Edge]) -> Tree {
  var offers = List.filled(page_count, List<Offer>())
  for edge in edges {
    Edge { from, to, is_footer, rank, is_last_resort } = edge
    offers[from].push(Offer { to, is_footer, rank, is_last_resort })
  }

  Tree.of(offers, 0)
}

fn parent_of(tree: Tree, page: PageId) -> PageId? { tree.parents[page]?.from }

// The pages that a visitor can click through to, by the slowest method.
fn reachable(edges: [Edge]) -> Set<Int> {
  var pages = Set.of([0])
  for _ in 0..page_count {
    for edge in edges {
      if pages.has(edge.from) { pages.add(edge.to) }
    }
  }

  pages
}

// A page and those above it, or an endless line cut short if the parents go in a circle.
fn line_of(tree: Tree, page: PageId) -> List<PageId> {
  var line: List<PageId> = [page]
  while line.size <= page_count and parent_of(tree, line[line.size - 1]) is some(parent) {
    line.push(parent)
  }

  line
}

test "any links give a tree that keeps the rules" (edges: List<Edge>) {
  tree = tree_of(edges)
  without_footers = reachable(edges.filter(edge => not edge.is_footer))
  for page in 0..page_count {
    expect tree.is_placed(page) == reachable(edges).has(page)
    link = tree.parents[page] else continue
    expect line_of(tree, page).last() == 0
    expect edges.any(edge => edge.from == link.from and edge.to == page)
    if link.offer.is_footer { expect not without_footers.has(page) }

    for edge in edges {
      if edge.to != page or not tree.is_placed(edge.from) { continue }
      if line_of(tree, edge.from).has(page) { continue }
      expect (link.offer.is_footer, link.offer.rank) <= (edge.is_footer, Int(edge.rank))
    }
  }
}

test "a long way through content beats a short one through the footer" {
  tree = tree_of([
    Edge { from: 0, to: 3, is_footer: true },
    Edge { from: 0, to: 1, rank: 9 },
    Edge { from: 1, to: 2, rank: 9 },
    Edge { from: 2, to: 3, rank: 9 },
  ])
  expect line_of(tree, 3) == [3, 2, 1, 0]
}

test "of two footer pages that link to each other, only one hangs from the footer" {
  tree = tree_of([
    Edge { from: 0, to: 1, is_footer: true },
    Edge { from: 0, to: 2, is_footer: true },
    Edge { from: 1, to: 2 },
    Edge { from: 2, to: 1 },
  ])
  expect line_of(tree, 2) == [2, 1, 0]
}

test "a link from an orphan is no way in" {
  tree = tree_of([
    Edge { from: 0, to: 1, is_footer: true },
    Edge { from: 2, to: 1 },
    Edge { from: 2, to: 3 },
  ])
  expect parent_of(tree, 1) == 0 and not tree.is_placed(2) and not tree.is_placed(3)
}

test "children are in the order of their parent's links" {
  tree = tree_of([Edge { from: 0, to: 2 }, Edge { from: 0, to: 1 }, Edge { from: 2, to: 1 }])
  expect tree.children()[0] == [2, 1] and tree.children()[2] == []
}
