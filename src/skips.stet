// Takes pages out of the job: those that a skip matches, and those that only they lead to.
import ./corrections { Correction, Refusal }
import ./finder { Finder }
import ./site { PageId, Site }
import ./tree { Offer, Tree, avoids_footers, holds_every_route, is_route }

pub fn matched_pages(site: Site, corrections: [Correction]) -> Set<PageId> {
  claim if succeeds { not result.has(site.home) }
  claim if corrections.is_empty() { succeeds and result.is_empty() }

  var matched = Set<PageId>()
  skips = corrections.filter(correction => correction.action is :skip)
  if skips.is_empty() { return matched }

  finder = Finder.of(site)
  for Correction { line, pattern, .. } in skips {
    taken = finder.pages(pattern).filter(page => not matched.has(page))
    if taken.is_empty() { fail Refusal { line, reason: :skips_no_page } }
    if taken.has(site.home) { fail Refusal { line, reason: :skips_home } }
    matched.extend(taken)
  }

  matched
}

// Returns the tree of the pages that are left, and all the pages that are skipped.
pub fn tree_without(
  matched: Set<PageId>,
  take offers: List<List<Offer>>,
  home: PageId,
) -> (Tree, Set<PageId>) {
  proved require not matched.has(home)
  claim result.0.home == home and result.0.is_closed() and result.0.is_drawn_from(old offers)
  claim every links in old offers {
    every offer in links { offer.to < (old offers).size }
  }

  claim if matched.is_empty() { result.1.is_empty() }
  claim every page in 0..result.0.offers.size {
    (if matched.has(page) { result.1.has(page) })
      and (if result.1.has(page) { not result.0.holds(page) })
  }

  claim every from, links in old offers {
    every offer in links { matched.has(offer.to) or result.0.offers[from].has(offer) }
  }

  // A page on the map only links to others on it, and to those that a skip matches.
  claim every from, links in old offers {
    every offer in links {
      if result.0.holds(from) { result.0.holds(offer.to) or matched.has(offer.to) }
    }
  }

  // No page becomes an orphan.
  claim every route: [Int] {
    if is_route(old offers, home, route) {
      result.0.holds(route[route.size - 1]) or result.1.has(route[route.size - 1])
    }
  }

  // The rules about footers hold for all the links but those to matched pages.
  claim result.0.needs_its_footers(old offers)
  claim every route: [Int] {
    if avoids_footers(old offers, home, route) and (every page in route { not matched.has(page) }) {
      not result.0.is_footer_only(route[route.size - 1])
    }
  }

  whole = Tree.of(offers, home)
  proof holds_every_route(whole)
  if matched.is_empty() { return (whole, Set()) }

  left = Tree.of(whole.offers.map(links => links.filter(offer => not matched.has(offer.to))), home)
  var skipped = Set<PageId>()
  for page in 0..whole.parents.size {
    if matched.has(page) or (whole.is_placed(page) and not left.is_placed(page)) {
      skipped.add(page)
    }
  }

  (left, skipped)
}
