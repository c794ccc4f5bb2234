// Products that link to each other look just like a section's menu, with their category as one more
// page that has it. This finds the links that could be either, so that they can count as content.
import ./address { Address }
import ./recurring { LinkSet }
import ./site { PageId, Site }
import ./sources { Sources, are_on_same_pages, has_sorted, min_pages }

// Links to `targets` may be related ones, except for those in `menu_links`.
pub type RelatedLinks { targets: Set<PageId> = Set(), menu_links: Set<(PageId, PageId)> = Set() }

pub fn RelatedLinks.has(self, from: PageId, to: PageId) -> Bool {
  @targets.has(to) and not @menu_links.has((from, to))
}

pub fn RelatedLinks.of(site: Site, sets: [LinkSet], links_in: Sources) -> RelatedLinks {
  var found = RelatedLinks {}
  if sets.all(set => set.is_site_wide) { return found }

  site_wide_count = sets.first_where(set => set.is_site_wide)?.targets.size else 0
  (firm, sections) = (recurring_outside(site, links_in), sections_on_home_page(site))
  for set in sets {
    // A site's languages may share little more than a switch, and then one's menu is a section's.
    on_home_page = set.targets.count(to => sections.has(to))
    is_home_menu = 2 * on_home_page > set.targets.size and on_home_page > site_wide_count
    if set.is_site_wide or is_home_menu { continue }

    // Links to a list's numbered or sorted pages are its pager.
    targets = Set.of(set.targets.filter(to => not firm.has(to) and links_in.first_pages[to] == to))
    with_menu = lists_with_menu(set, targets, links_in)
    for to in targets {
      found.targets.add(to)
      for from in links_in.all[to] {
        if with_menu.has(links_in.first_pages[from]) { found.menu_links.add((from, to)) }
      }
    }
  }

  found
}

fn sections_on_home_page(site: Site) -> Set<PageId> {
  home = site.pages[site.home]
  Set.of(home.links.filter(to => site.pages[to].address.folder() == home.address))
}

// Returns the links that would still be in a set if no page linked to its own folder.
fn recurring_outside(site: Site, links_in: Sources) -> Set<PageId> {
  var shelf_sizes = Map<Address, Int>()
  for page, first in links_in.first_pages {
    if page == first and not links_in.frame.has(page) {
      shelf_sizes.increment(links_in.shelves[page])
    }
  }

  groups = recurring.group_links(
    site,
    to => links_in.outside[to].size >= min_pages,
    (a, b) => {
      are_on_same_pages(a, b, links_in.outside) or fill_a_shelf(a, b, links_in, shelf_sizes)
    },
  )

  Set.of(groups.flat_map(targets => targets))
}

// A small blog has too few posts for its sidebar to recur by those alone. So it's enough that three
// quarters of a shelf's pages have two links to another.
fn fill_a_shelf(a: PageId, b: PageId, links_in: Sources, shelf_sizes: Map<Address, Int>) -> Bool {
  if links_in.shelves[a] != links_in.shelves[b] { return false }
  with_both = links_in.outside[a].filter(list => {
    has_sorted(links_in.outside[b], list) and not links_in.frame.has(list)
  })

  with_both.group_by(list => links_in.shelves[list]).any((shelf, lists) => {
    // A shelf may only have the frame's pages. /page/4?page=2 makes a list of /?page=2, on the home
    // page's shelf, and like the home page that list shows nothing.
    size = shelf_sizes.get(shelf) else return false
    lists.size >= min_pages and 4 * lists.size >= 3 * size
  })
}

// Returns the lists that have most of a set, but can't be the category of `targets`. A category
// lists the pages that link among themselves, and can be reached without them.
fn lists_with_menu(set: LinkSet, targets: Set<PageId>, links_in: Sources) -> Set<PageId> {
  peers = Set.of(targets.keys().flat_map(to => {
    links_in.peers[to].map(from => links_in.first_pages[from]).filter(from => from != to)
  }))

  (carried, listed) = (count_by_list(set.targets, links_in), count_by_list(peers.keys(), links_in))
  Set.of(carried.keys().filter(list => {
    if 2 * carried[list] <= set.targets.size or peers.has(list) or targets.has(list) {
      return false
    }

    4 * (listed.get(list) else 0) < 3 * peers.size
      or links_in.all[list].all(from => links_in.first_pages[from] == list or targets.has(from))
  }))
}

// Returns how many of `pages` each list outside their folders links to.
fn count_by_list(pages: [PageId], links_in: Sources) -> Map<PageId, Int> {
  var counts = Map<PageId, Int>()
  for page in pages {
    for list in links_in.outside[page] { counts.increment(list) }
  }

  counts
}
