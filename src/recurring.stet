// Finds the sets of links that recur together from page to page.
import graph
import ./site { PageId, Site }

// Two pages that share some links may do so by chance.
const min_pages = 3

// One link that's on many pages is just a popular page.
const min_links = 2

// No page is a target of two sets.
pub data LinkSet { targets: List<PageId>, is_site_wide: Bool }

pub fn find_sets(site: Site) -> List<LinkSet> {
  sources = sources_by_target(site)
  site_wide = site_wide_targets(site, sources)

  var sets = List<LinkSet>()
  if not site_wide.is_empty() {
    sets.push(LinkSet { targets: site_wide.keys(), is_site_wide: true })
  }

  for targets in local_groups(site, sources, site_wide) {
    if recurs_enough(targets, sources) { sets.push(LinkSet { targets, is_site_wide: false }) }
  }

  sets
}

// Returns the pages that link to each page, in rising order.
fn sources_by_target(site: Site) -> List<List<PageId>> {
  var sources = List.filled(site.pages.size, List<PageId>())
  for from, page in site.pages {
    for to in page.links {
      if sources[to].last() != from { sources[to].push(from) }
    }
  }

  sources
}

// Returns what the home page and two thirds of all pages link to, and three quarters of each other.
// That last test keeps out the sidebar of a blog that outnumbers the rest of its site.
fn site_wide_targets(site: Site, sources: [List<PageId>]) -> Set<PageId> {
  linking_pages = site.pages.count(page => not page.links.is_empty())
  popular = Set.of([site.home] + site.pages[site.home].links).filter(target => {
    other_pages = linking_pages - if site.pages[target].links.is_empty() { 0 } else { 1 }
    sources[target].size >= min_pages and 3 * sources[target].size >= 2 * other_pages
  })

  voters = popular.filter(page => not site.pages[page].links.is_empty())
  targets = popular.filter(target => {
    4 * voters.count(page => page == target or has_sorted(sources[target], page)) >= 3 * voters.size
  })

  if targets.size >= min_links { targets } else { Set() }
}

// Groups links that stand next to each other somewhere and are on nearly the same pages.
fn local_groups(site: Site, sources: [List<PageId>], site_wide: Set<PageId>) -> List<List<PageId>> {
  var groups = graph.UnionFind.new(), compared = Set<(PageId, PageId)>(), seen = Set<PageId>()
  for page in site.pages {
    links = page.links.filter(to => sources[to].size >= min_pages and not site_wide.has(to))
    seen.extend(links)
    for at in 1..links.size {
      (a, b) = (links[at - 1], links[at])
      if groups.find(a) == groups.find(b) or compared.has((a, b)) { continue }
      compared.add((a, b))
      if are_on_same_pages(a, b, sources) { _ = groups.union(a, b) }
    }
  }

  seen.keys().group_by(target => groups.find(target)).values()
}

// Says whether three quarters of the pages with either link have both. A page counts as having the
// link to itself, since many menus leave that out.
fn are_on_same_pages(a: PageId, b: PageId, sources: [List<PageId>]) -> Bool {
  (few, many) = if sources[a].size <= sources[b].size { (a, b) } else { (b, a) }
  both = sources[few].count(page => page == many or has_sorted(sources[many], page))
    + if has_sorted(sources[many], few) { 1 } else { 0 }
  either = sources[a].size + sources[b].size + 2 - both
  4 * both >= 3 * either
}

fn has_sorted(pages: [PageId], page: PageId) -> Bool {
  pages.get(pages.partition_point(other => other < page)) == page
}

// A long list on a few pages, such as one catalog in several orders, is content and not a menu.
fn recurs_enough(targets: [PageId], sources: [List<PageId>]) -> Bool {
  targets.size >= min_links and targets.all(target => 2 * sources[target].size >= targets.size)
}
