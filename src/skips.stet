// Takes pages out of the job: those that a skip matches, and those that only they lead to.
import ./corrections { Correction, Refusal }
import ./finder { Finder }
import ./site { PageId, Site }
import ./tree { Offer, Tree }

pub fn matched_pages(site: Site, corrections: [Correction]) -> Set<PageId> {
  claim if succeeds { not result.has(site.home) }

  var matched = Set<PageId>()
  skips = corrections.filter(correction => correction.action is :skip)
  if skips.is_empty() { return matched }

  finder = Finder.of(site)
  for Correction { line, pattern, .. } in skips {
    taken = finder.pages(pattern).filter(page => not matched.has(page))
    if taken.is_empty() { fail Refusal { line, reason: :skips_no_page } }
    if taken.has(site.home) { fail Refusal { line, reason: :skips_home } }
    matched.extend(taken)
  }

  matched
}

// Returns the tree of the pages that are left, and all the pages that are skipped.
pub fn tree_without(
  matched: Set<PageId>,
  take offers: List<List<Offer>>,
  home: PageId,
) -> (Tree, Set<PageId>) {
  if matched.is_empty() { return (Tree.of(offers, home), Set()) }

  left = Tree.of(offers.map(links => links.filter(offer => not matched.has(offer.to))), home)
  whole = Tree.of(offers, home)
  var skipped = Set<PageId>()
  for page in 0..whole.parents.size {
    if matched.has(page) or (whole.is_placed(page) and not left.is_placed(page)) {
      skipped.add(page)
    }
  }

  (left, skipped)
}
