// A page's text can mention something that's in a bar too. This tells such links from the bar's
// own.
import ./bars { BarItem, Bars }
import ./sightings { Sighting }
import ./site { PageId }
import ./votes { majority }

pub type Mentions { bars: read Bars, jumped: Set<(PageId, PageId)> }

pub fn Mentions.of(bars: Bars, by_page: [List<Sighting>]) -> Mentions {
  Mentions { bars, jumped: jumped_links(bars, by_page) }
}

// A mention shows as one more appearance than usual or, if the list leaves out repeats, as a footer
// link that has moved up. `item` is the bar's own link to the same target.
pub fn Mentions.has(self, page: PageId, sighting: Sighting, item: BarItem) -> Bool {
  (bar, placement, usual) = (@bars.all[item.bar], sighting.placement, item.usual)
  if placement.times > usual.times { return true }
  if bar.kind != :footer { return false }
  has_moved_up = placement.is_amid_content and not usual.is_amid_content

  // Some pages have links of their own below the footer, so that alone doesn't show a mention. It
  // does on a page that has no more than half of the footer's other links, such as a landing page.
  stands_alone = placement.is_before_content
    and not usual.is_before_content
    and 2 * (@bars.carried[page][item.bar] - 1) <= bar.targets.size - 1

  has_moved_up or stands_alone or @jumped.has((page, sighting.to))
}

// If the list leaves out repeats, a mention at the end of a page's text shows only as a link that
// has jumped ahead in the site's footer. Returns each such page and target.
fn jumped_links(bars: Bars, by_page: [List<Sighting>]) -> Set<(PageId, PageId)> {
  if by_page.any(seen => seen.any(one => one.placement.times > 1)) { return Set() }
  footer = bars.all.first_where(bar => bar.is_site_wide and bar.kind == :footer) else return Set()
  order = usual_order(Set.of(footer.targets), by_page, bars.main_menu()) else return Set()
  positions = Map.of_pairs(List.filled_by(order.size, at => (order[at], at)))

  var jumped = Set<(PageId, PageId)>()
  for page, seen in by_page {
    var earliest_after = order.size
    for one in reverse seen {
      position = positions.get(one.to) else continue
      if position > earliest_after { jumped.add((page, one.to)) } else { earliest_after = position }
    }
  }

  jumped
}

// Returns the order that most whole footers have, unless the main menu's pages mostly disagree.
fn usual_order(
  footer: Set<PageId>,
  by_page: [List<Sighting>],
  main_menu: Set<PageId>,
) -> List<PageId>? {
  orders = by_page.map(seen => {
    seen.filter(one => footer.has(one.to) and not one.placement.is_amid_content).map(one => one.to)
  })

  usual = try majority(orders.filter(order => order.size == footer.size))
  in_menu = main_menu.map(page => orders[page]).filter(order => order.size == footer.size)
  if 2 * in_menu.count(order => order == usual) < in_menu.size { none } else { usual }
}
