// Finds the sets of links that recur together from page to page.
import graph
import ./site { PageId, Site }
import ./sources { Sources, by_target, has_sorted, min_pages }

// One link that's on many pages is just a popular page.
const min_links = 2

// No page is a target of two sets.
pub data LinkSet { targets: List<PageId>, is_site_wide: Bool }

// Returns the sets, with any site-wide one first, and the sources that they were found from.
pub fn find_sets(site: Site) -> (List<LinkSet>, Sources) {
  all = by_target(site)
  site_wide = site_wide_targets(site, all)

  var sets = List<LinkSet>()
  if not site_wide.is_empty() {
    sets.push(LinkSet { targets: site_wide.keys(), is_site_wide: true })
  }

  links_in = Sources.of(site, all, site_wide)
  groups = group_links(
    site,
    to => links_in.counted[to].size >= min_pages,
    (a, b) => links_in.recur_together(a, b),
  )

  for targets in groups {
    if recurs_enough(targets, links_in.counted) {
      sets.push(LinkSet { targets, is_site_wide: false })
    }
  }

  (sets, links_in)
}

// Returns the position of each recurring link's set.
pub fn set_of_each_target(sets: [LinkSet]) -> Map<PageId, Size> {
  var set_of = Map<PageId, Size>()
  for at, set in sets {
    for target in set.targets { set_of[target] = at }
  }

  set_of
}

// Returns what the home page and two thirds of all pages link to, and three quarters of each other.
// That last test keeps out the sidebar of a blog that outnumbers the rest of its site.
fn site_wide_targets(site: Site, sources: [List<PageId>]) -> Set<PageId> {
  linking_pages = site.pages.count(page => not page.links.is_empty())
  popular = Set.of([site.home] + site.pages[site.home].links).filter(target => {
    other_pages = linking_pages - if site.pages[target].links.is_empty() { 0 } else { 1 }
    sources[target].size >= min_pages and 3 * sources[target].size >= 2 * other_pages
  })

  voters = popular.filter(page => not site.pages[page].links.is_empty())
  targets = popular.filter(target => {
    4 * voters.count(page => page == target or has_sorted(sources[target], page)) >= 3 * voters.size
  })

  if targets.size >= min_links { targets } else { Set() }
}

// Groups the wanted links that stand next to each other somewhere and recur together.
pub fn group_links(
  site: Site,
  is_wanted: fn(PageId) -> Bool,
  recur_together: fn(PageId, PageId) -> Bool,
) -> List<List<PageId>> {
  var groups = graph.UnionFind.new(), compared = Set<(PageId, PageId)>(), seen = Set<PageId>()
  for page in site.pages {
    links = page.links.filter(is_wanted)
    seen.extend(links)
    for at in 1..links.size {
      (a, b) = (links[at - 1], links[at])
      if groups.find(a) == groups.find(b) or compared.has((a, b)) { continue }
      compared.add((a, b))
      if recur_together(a, b) { _ = groups.union(a, b) }
    }
  }

  seen.keys()
    .group_by(target => groups.find(target))
    .values()
    .filter(targets => targets.size >= min_links)
}

// A long list on a few pages, such as one catalog in several views, is content and not a menu.
fn recurs_enough(targets: [PageId], sources: [List<PageId>]) -> Bool {
  targets.all(target => 2 * sources[target].size >= targets.size)
}
