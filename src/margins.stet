// Finds the links that pages have above all their menus or below their footers, which aren't
// content.
import ./site { PageId, Site }
import ./votes { majority }

// How many links of its own a page has above its first bar, and below its last.
pub data Margins { top: Int = 0, bottom: Int = 0 }

// Returns the part of each page's margins that's no content. Content varies in length, so a margin
// that doesn't is part of the frame, such as a link to each page's translation.
pub fn fixed_margins(site: Site, set_of: Map<PageId, Size>) -> List<Margins> {
  claim result.size == site.pages.size

  own = List.filled_by(site.pages.size, page => Margins.of(page, site.pages[page].links, set_of))
  everywhere = own.filter_map(margins => margins)
  on_targets = set_of.keys().filter_map(page => own[page])
  top = usual_margin(everywhere.map(each => each.top), on_targets.map(each => each.top))
  bottom = usual_margin(everywhere.map(each => each.bottom), on_targets.map(each => each.bottom))
  own.map(each => Margins {
    top: min(each?.top else 0, top),
    bottom: min(each?.bottom else 0, bottom),
  })
}

// A lone link from a set isn't that set's bar. A language switch may lead to another menu's page.
fn Margins.of(page: PageId, links: [PageId], set_of: Map<PageId, Size>) -> Margins? {
  var counts = Map<Size, Int>()
  for to in links + [page] {
    if set_of.get(to) is some(set) { counts.increment(set) }
  }

  top = try links.find_where(to => set_of.get(to) is some(set) and counts[set] > 1)
  last = try links.find_last_where(to => set_of.get(to) is some(set) and counts[set] > 1)
  Margins { top, bottom: links.size - 1 - last }
}

// As in a `Survey`, the pages that recurring links lead to are the best guide.
fn usual_margin(everywhere: [Int], on_targets: [Int]) -> Int {
  usual = majority(on_targets) else return 0
  if 2 * everywhere.count(margin => margin >= usual) > everywhere.size { usual } else { 0 }
}

pub fn Margins.inside(self, links: [PageId]) -> [PageId] { links[@top..links.size - @bottom] }
