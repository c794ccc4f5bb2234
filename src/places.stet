// Where a page's address is, apart from its own name.
import ./site { PageId, Site }

// `steps` start at a page above it if `is_relative`, and else at the host. Numbers are blanked, so
// that all dates are one place.
pub data Place { is_relative: Bool, steps: List<Text>, has_query: Bool }

pub fn Place.of(site: Site, page: PageId) -> Place {
  address = site.pages[page].address
  var steps: List<Text> = [address.host]
  steps.append(address.shelf().segments)
  Place { is_relative: false, steps, has_query: not address.query.is_empty() }
}

// The place is relative if the page's address is below its parent's.
pub fn Place.under(site: Site, parent: PageId, page: PageId) -> Place {
  (above, below) = (site.pages[parent].address, site.pages[page].address)
  place = Place.of(site, page)
  if not above.is_above(below) { return place }
  Place { ..place, is_relative: true, steps: place.steps[1 + above.segments.size..] }
}

// Says whether `Place.of` gives the same for both pages. It's asked of most links, so it makes
// neither.
pub fn are_in_one_place(site: Site, page: PageId, other: PageId) -> Bool {
  (a, b) = (site.pages[page].address, site.pages[other].address)
  a.query.is_empty() == b.query.is_empty() and a.shares_shelf(b)
}
