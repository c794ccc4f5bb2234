// Finds the pages that the corrections say nothing may hang from.
import ./corrections { Correction, Refusal }
import ./finder { Finder }
import ./lists
import ./site { PageId, Site }
import ./tree { Tree }

// The line that takes a page, and the numbered pages of its list that may still hang from it.
pub data Leaf { line: Int, numbered_pages: Set<PageId> }

// Says whether `page` is a numbered page of a list, and `leaf` is that list or is numbered in it
// too.
pub spec fn is_own_page(site: Site, leaf: PageId, page: PageId) -> Bool {
  max(leaf, page) < site.pages.size
    and site.pages[page].address.paged_list() is some(list)
    and (list == site.pages[leaf].address or list == site.pages[leaf].address.paged_list())
}

pub spec fn allow_only_own_pages(site: Site, leaves: Map<PageId, Leaf>) -> Bool {
  every from, leaf in leaves {
    every page in leaf.numbered_pages { is_own_page(site, from, page) }
  }
}

pub fn taken_pages(
  site: Site,
  skipped: Set<PageId>,
  corrections: [Correction],
) -> Map<PageId, Leaf> {
  claim if corrections.is_empty() { succeeds and result.is_empty() }
  claim if succeeds {
    not result.has(site.home) and allow_only_own_pages(site, result)
  }

  var leaves = Map<PageId, Leaf>()
  lines = corrections.filter(correction => correction.action is :leaf)
  if lines.is_empty() { return leaves }

  finder = Finder.of(site)
  for Correction { line, pattern, .. } in lines {
    taken = finder.pages(pattern).filter(page => not skipped.has(page) and not leaves.has(page))
    if taken.is_empty() { fail Refusal { line, reason: :makes_no_leaf } }
    if taken.has(site.home) { fail Refusal { line, reason: :makes_home_a_leaf } }
    for page in taken {
      own = site.pages[page].links.filter(to => lists.continues_in_same_order(site, page, to))
      leaves[page] = Leaf { line, numbered_pages: Set.of(own) }
    }
  }

  leaves
}

pub fn can_hold(leaves: Map<PageId, Leaf>, parent: PageId, page: PageId) -> Bool {
  (leaves.get(parent) else return true).numbered_pages.has(page)
}

// Says whether each page that hangs from a leaf is one of the numbered pages that it allows.
pub spec fn avoids(tree: Tree, leaves: Map<PageId, Leaf>) -> Bool {
  every page, parent in tree.parents {
    if parent is some(link) and leaves.get(link.from) is some(leaf) {
      leaf.numbered_pages.has(page)
    }
  }
}
