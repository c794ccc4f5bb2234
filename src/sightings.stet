// Records where each link stands on its page, among the page's other links.
import ./margins { Margins }
import ./recurring { LinkSet }
import ./site { PageId }

// How one page shows its link to one target. `before` and `after` count the links from outside the
// target's set that come before and after its first appearance, and `within` those between the
// set's first link and it. `site_wide_after` is how many of those after it are site-wide.
pub data Sighting {
  to: PageId,
  placement: Placement,
  is_recurring: Bool = false,  // It's in a set, and isn't in a margin.
  before: Int = 0,
  within: Int = 0,
  after: Int = 0,
  site_wide_after: Int = 0,
}

// A link is amid content if a link of the page's own comes between it and the end of its set, and
// before content if one comes anywhere after it.
pub data Placement {
  times: Int = 1,
  is_amid_content: Bool = false,
  is_before_content: Bool = false,
}

pub Placement is Ordered

// Returns one for each of a page's targets, in page order.
pub fn on_page(
  links: [PageId],
  sets: [LinkSet],
  set_of: Map<PageId, Size>,
  margins: Margins,
) -> List<Sighting> {
  claim every one in result { links.has(one.to) }
  claim every to in links {
    any one in result { one.to == to }
  }

  inner = margins.inside(links)

  // For each set: how many of its links the page has, and the page's last own link before its end.
  var totals = Map<Size, Int>(), last_content_within = Map<Size, Int>(), last_content = -1
  for at, to in inner {
    if set_of.get(to) is some(set) {
      totals.increment(set)
      last_content_within[set] = last_content
    } else {
      last_content = at
    }
  }

  var seen = Map<PageId, Sighting>(), passed = Map<Size, Int>(), site_wide_passed = 0
  var starts = Map<Size, Int>()
  site_wide_count = inner.count(to => set_of.get(to) is some(set) and sets[set].is_site_wide)
  for index, to in links {
    invariant every key, one in seen { one.to == key and links.has(key) }

    var sighting = Sighting { to, placement: Placement {} }
    at = index - margins.top
    if 0 <= at < inner.size and set_of.get(to) is some(set) {
      sighting.is_recurring = true
      others_passed = at - (passed.get(set) else 0)
      sighting.placement.is_amid_content = at < last_content_within[set]
      sighting.placement.is_before_content = at < last_content
      sighting.within = others_passed - starts.get_or_insert(set, at)
      sighting.after = inner.size - totals[set] - others_passed

      // Every section menu follows the main menu, so that says nothing about where it stands.
      sighting.before = others_passed - if sets[set].is_site_wide { 0 } else { site_wide_passed }
      passed.increment(set)
      if sets[set].is_site_wide {
        site_wide_passed += 1
      } else {
        sighting.site_wide_after = site_wide_count - site_wide_passed
      }
    }

    if edit seen.get(to) is some(first) { first.placement.times += 1 } else { seen[to] = sighting }
  }

  seen.values()
}
