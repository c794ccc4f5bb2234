// Finds the links that only repeat one of a category's, so that they don't take its products.
import ./items { content_targets, min_listed }
import ./link { Link }
import ./lists
import ./navigation { Navigation }
import ./reasons { Evidence }
import ./site { PageId }

// Returns the page and the target of each such link.
pub fn find(evidence: Evidence, navigation: Navigation) -> Set<(PageId, PageId)> {
  var repeats = Set<(PageId, PageId)>()
  for list, parts in evidence.facts.parts_by_list {
    repeats.extend(links_in_other_orders(evidence, navigation, list, parts))
    repeats.extend(links_within_short_lists(evidence, navigation, list, parts))
  }

  repeats
}

// Returns the links on a list's sorted pages that it also has in its usual order.
fn links_in_other_orders(
  evidence: Evidence,
  navigation: Navigation,
  list: PageId,
  parts: [PageId],
) -> List<(PageId, PageId)> {
  site = evidence.facts.site
  sorted = Set.of(parts.filter(part => lists.is_sorted(site, part, list)))
  if sorted.is_empty() { return [] }

  usual = parts.filter(part => not sorted.has(part) and evidence.clicks[part] is not none)
  links = usual.flat_map(part => navigation.links[part].filter(link => not link.is_footer()))
  targets = Set.of(links.map(link => link.to))
  sorted.keys().flat_map(part => {
    site.pages[part].links.filter(to => targets.has(to)).map(to => (part, to))
  })
}

// Two products are too few for their category to list them, but neither should take the other from
// it. Returns each pair of such pages.
fn links_within_short_lists(
  evidence: Evidence,
  navigation: Navigation,
  list: PageId,
  parts: [PageId],
) -> List<(PageId, PageId)> {
  facts = evidence.facts
  if evidence.clicks[list] is none or facts.is_overview[list] { return [] }

  // The category's own link is never taken for a repeat here. Otherwise what's found for one list
  // would depend on which lists came before it.
  mentioned = content_targets(navigation, parts).filter(to => {
    (facts.shelves[to] != facts.shelves[list] or facts.main_menu.has(list))
      and facts.first_pages[to] == to
      and not facts.is_numbered[to]
      and not facts.main_menu.has(to)
      and evidence.reason(list, Link { to }, is_repeat: false) == :mentioned
  })

  // Any page may mention two top-level ones.
  mentioned.keys()
    .group_by(to => facts.shelves[to])
    .values()
    .filter(pages => facts.shelves[pages[0]].depth() > 0 or pages.size >= min_listed)
    .flat_map(pages => pages.flat_map(from => pages.map(to => (from, to))))
}
