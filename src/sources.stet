// The pages that link to each page, and whether two links are on the same ones.
import ./address { Address }
import ./lists
import ./site { PageId, Site }

// Two pages that share some links may do so by chance.
pub const min_pages = 3

// Each page's sources, in rising order. A sorted page only repeats its list's links, so it isn't
// `counted`, except for a link to a numbered or sorted page. `peers` are the sources in the page's
// own folder, and `outside` has the first page of each other list. A site-wide link just has `all`.
pub data Sources {
  all: List<List<PageId>>,
  counted: List<List<PageId>>,
  peers: List<List<PageId>>,
  outside: List<List<PageId>>,
  first_pages: List<PageId>,
  shelves: List<Address>,  // A list's pages all count as being on its first page's.
  frame: Set<PageId>,  // The home page and the site-wide links' pages, which are no one's peers.
}

// `all` is what `by_target` gives.
pub fn Sources.of(site: Site, take all: List<List<PageId>>, site_wide: Set<PageId>) -> Sources {
  first_pages = lists.first_pages_in_any_order(site)
  shelves = first_pages.map(first => site.pages[first].address.shelf())
  are_sorted = List.filled_by(all.size, page => lists.is_sorted(site, page, first_pages[page]))
  frame = site_wide.union(Set.of([site.home]))
  var counted = List.filled(all.size, List<PageId>()), peers = copy counted, outside = copy counted
  for to, pages in all {
    if site_wide.has(to) { continue }
    counted[to] = pages.filter(from => not are_sorted[from] or first_pages[to] != to)
    for from in pages {
      if shelves[from] == shelves[to] and not frame.has(first_pages[from]) {
        peers[to].push(from)
      } else {
        outside[to].push(first_pages[from])
      }
    }

    outside[to].sort()
    outside[to].dedup()
  }

  Sources { all, counted, peers, outside, first_pages, shelves, frame }
}

// Says whether two links belong to one set. Neighbors in a folder have each other's links, so a few
// pages that list them both would make them one. They have to recur without their peers.
pub fn Sources.recur_together(self, a: PageId, b: PageId) -> Bool {
  are_on_same_pages(a, b, @counted)
    and (not @are_neighbors(a, b) or are_on_same_pages(a, b, @outside))
}

// Says whether two pages' folder links to them, but too few of its pages to both for a menu.
fn Sources.are_neighbors(self, a: PageId, b: PageId) -> Bool {
  @shelves[a] == @shelves[b]
    and (@peers[a].any(page => page != b) or @peers[b].any(page => page != a))
    and pages_with_both(a, b, @peers) < min_pages
}

// Returns the pages that link to each page, in rising order.
pub fn by_target(site: Site) -> List<List<PageId>> {
  var sources = List.filled(site.pages.size, List<PageId>())
  for from, page in site.pages {
    for to in page.links {
      if sources[to].last() != from { sources[to].push(from) }
    }
  }

  sources
}

// Says whether three quarters of the pages with either link have both.
pub fn are_on_same_pages(a: PageId, b: PageId, sources: [List<PageId>]) -> Bool {
  both = pages_with_both(a, b, sources)
  either = sources[a].size + sources[b].size + 2 - both
  4 * both >= 3 * either
}

// A page counts as having the link to itself, since many menus leave that out.
fn pages_with_both(a: PageId, b: PageId, sources: [List<PageId>]) -> Int {
  (few, many) = if sources[a].size <= sources[b].size { (a, b) } else { (b, a) }
  sources[few].count(page => page == many or has_sorted(sources[many], page))
    + if has_sorted(sources[many], few) { 1 } else { 0 }
}

pub fn has_sorted(pages: [PageId], page: PageId) -> Bool {
  pages.get(pages.partition_point(other => other < page)) == page
}
