// Gives pages the designs that the corrections name.
import ./corrections { Correction, Refusal }
import ./finder { Finder }
import ./site { PageId, Site }

// Returns the name of each page's design, for those that have one, in the order of the lines.
pub fn by_page(site: Site, skipped: Set<PageId>, corrections: [Correction]) -> Map<PageId, Text> {
  claim if corrections.is_empty() { succeeds }

  var designs = Map<PageId, Text>()
  if not corrections.any(correction => correction.action is :design(_)) { return designs }

  finder = Finder.of(site)
  for Correction { line, pattern, action } in corrections {
    :design(name) = action else continue
    taken = finder.pages(pattern).filter(page => not skipped.has(page) and not designs.has(page))
    if taken.is_empty() { fail Refusal { line, reason: :designs_no_page } }
    for page in taken { designs[page] = name }
  }

  designs
}
