// Finds the pages that the corrections say nothing may hang from.
import ./corrections { Correction, Refusal }
import ./finder { Finder }
import ./site { PageId, Site }

// The line that takes a page, and the numbered pages of its list that may still hang from it.
pub data Leaf { line: Int, numbered_pages: Set<PageId> }

pub fn taken_pages(
  site: Site,
  skipped: Set<PageId>,
  corrections: [Correction],
) -> Map<PageId, Leaf> {
  claim if corrections.is_empty() { succeeds and result.is_empty() }

  var leaves = Map<PageId, Leaf>()
  lines = corrections.filter(correction => correction.action is :leaf)
  if lines.is_empty() { return leaves }

  finder = Finder.of(site)
  for Correction { line, pattern, .. } in lines {
    taken = finder.pages(pattern).filter(page => not skipped.has(page) and not leaves.has(page))
    if taken.is_empty() { fail Refusal { line, reason: :makes_no_leaf } }
    if taken.has(site.home) { fail Refusal { line, reason: :makes_home_a_leaf } }
    for page in taken {
      numbered_pages = Set.of(site.pages[page].links.filter(to => site.continues_list(page, to)))
      leaves[page] = Leaf { line, numbered_pages }
    }
  }

  leaves
}

pub fn can_hold(leaves: Map<PageId, Leaf>, parent: PageId, page: PageId) -> Bool {
  (leaves.get(parent) else return true).numbered_pages.has(page)
}
