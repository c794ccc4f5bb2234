// Separates menus and footers from content, by where on their pages the recurring links stand.
import ./frame { links_below_text }
import ./link { Link, Role }
import ./margins { fixed_margins }
import ./recurring { LinkSet }
import ./related { RelatedLinks }
import ./sightings { Placement, Sighting }
import ./site { PageId, Site }
import ./surveys { survey }
import ./votes { majority }

pub type BarKind = menu | footer

// A menu or a footer. `page_count` is how many pages have most of its links.
pub data Bar { kind: BarKind, is_site_wide: Bool, targets: List<PageId>, page_count: Int = 0 }

fn Bar.is_main_menu(self) -> Bool { @is_site_wide and @kind == :menu }

// `at` is the bar's own position.
pub fn Bar.role(self, at: Size) -> Role {
  match @kind {
    :footer => :footer(at)
    :menu => if @is_site_wide { :main_menu(at) } else { :section_menu(at) }
  }
}

// `links` has each page's links in page order, with one for each target.
pub data Navigation { bars: List<Bar>, links: List<List<Link>>, main_menu: Set<PageId> }

// A recurring link: its bar, and how a page shows it if its text doesn't.
data Habit { bar: Size, usual: Placement }

pub fn Navigation.of(site: Site) -> Navigation {
  // No link is lost or made up.
  claim result.links.size == site.pages.size
  claim every from, links in result.links {
    (every link in links { site.pages[from].links.has(link.to) })
      and every to in site.pages[from].links {
        any link in links { link.to == to }
      }
  }

  (sets, links_in) = recurring.find_sets(site)
  related_links = RelatedLinks.of(site, sets, links_in)
  var set_of = Map<PageId, Size>()
  for index, set in sets {
    for target in set.targets { set_of[target] = index }
  }

  margins = fixed_margins(site, set_of)
  by_page = List.filled_by(site.pages.size, page => {
    sightings.on_page(site.pages[page].links, sets, set_of, margins[page])
  })

  surveys = survey(by_page, set_of)
  below_text = links_below_text(site, sets, margins, by_page, surveys)

  var bars = List<Bar>(), habits = Map<PageId, Habit>()
  for set in sets {
    // The site-wide set comes first, and makes two bars at most.
    has_main_menu = bars.first_items(2).any(bar => bar.is_main_menu())
    by_kind = set.targets.group_by(to => {
      is_in_footer = below_text.has(to) or surveys[to].is_in_footer(set, has_main_menu)
      if is_in_footer { BarKind.footer } else { BarKind.menu }
    })

    for kind, targets in by_kind {
      for to in targets {
        usual = if kind == :footer {
          surveys[to].footer_placement()
        } else {
          surveys[to].usual_placement()
        }

        habits[to] = Habit { bar: bars.size, usual }
      }

      bars.push(Bar { kind, is_site_wide: set.is_site_wide, targets })
    }
  }

  carried = List.filled_by(by_page.size, page => links_per_bar(page, by_page[page], habits))
  count_pages(edit bars, carried)
  main_menu = Set.of(bars.filter(bar => bar.is_main_menu()).flat_map(bar => bar.targets))
  jumped = jumped_links(bars, by_page, main_menu)
  links = List.filled_by(by_page.size, page => by_page[page].map(one => {
    habit = if jumped.has((page, one.to)) { none } else { habits.get(one.to) }
    link = classify(one, habit, bars, carried[page])
    is_related = link.role is :section_menu(_) and related_links.has(page, link.to)
    if is_related { Link { ..link, role: :related } } else { link }
  }))

  Navigation { bars, links, main_menu }
}

// If the list leaves out repeats, a mention at the end of a page's text shows only as a link that
// has jumped ahead in the site's footer. Returns each such page and target.
fn jumped_links(
  bars: [Bar],
  by_page: [List<Sighting>],
  main_menu: Set<PageId>,
) -> Set<(PageId, PageId)> {
  if by_page.any(seen => seen.any(one => one.placement.times > 1)) { return Set() }
  footer = bars.first_where(bar => bar.is_site_wide and bar.kind == :footer) else return Set()
  order = usual_order(Set.of(footer.targets), by_page, main_menu) else return Set()
  positions = Map.of_pairs(List.filled_by(order.size, at => (order[at], at)))

  var jumped = Set<(PageId, PageId)>()
  for page, seen in by_page {
    var earliest_after = order.size
    for one in reverse seen {
      position = positions.get(one.to) else continue
      if position > earliest_after { jumped.add((page, one.to)) } else { earliest_after = position }
    }
  }

  jumped
}

// Returns the order that most whole footers have, unless the main menu's pages mostly disagree.
fn usual_order(
  footer: Set<PageId>,
  by_page: [List<Sighting>],
  main_menu: Set<PageId>,
) -> List<PageId>? {
  orders = by_page.map(seen => {
    seen.filter(one => footer.has(one.to) and not one.placement.is_amid_content).map(one => one.to)
  })

  usual = try majority(orders.filter(order => order.size == footer.size))
  in_menu = main_menu.map(page => orders[page]).filter(order => order.size == footer.size)
  if 2 * in_menu.count(order => order == usual) < in_menu.size { none } else { usual }
}

// A page counts as having the link to itself, since many menus leave that out.
fn links_per_bar(page: PageId, seen: [Sighting], habits: Map<PageId, Habit>) -> Map<Size, Int> {
  var counts = Map<Size, Int>()
  if seen.is_empty() { return counts }

  for to in seen.map(one => one.to) + [page] {
    if habits.get(to) is some(habit) { counts.increment(habit.bar) }
  }

  counts
}

fn count_pages(edit bars: [Bar], carried: [Map<Size, Int>]) {
  for counts in carried {
    for bar, count in counts {
      if 2 * count > bars[bar].targets.size { bars[bar].page_count += 1 }
    }
  }
}

// A page's text can link to something that's in a bar too. That shows as one more appearance than
// usual or, if the list leaves out repeats, as a footer link that has moved up into the content.
fn classify(sighting: Sighting, habit: Habit?, bars: [Bar], carried: Map<Size, Int>) -> Link {
  Habit { bar, usual } = habit else return Link { to: sighting.to }
  (kind, placement) = (bars[bar].kind, sighting.placement)
  has_moved_up = placement.is_amid_content and not usual.is_amid_content

  // Some pages have links of their own below the footer, so that alone doesn't show a mention. It
  // does on a page that has no more than half of the footer's other links, such as a landing page.
  stands_alone = placement.is_before_content
    and not usual.is_before_content
    and 2 * (carried[bar] - 1) <= bars[bar].targets.size - 1

  is_mention = placement.times > usual.times or (kind == :footer and (has_moved_up or stands_alone))
  if is_mention { return Link { to: sighting.to } }
  Link { to: sighting.to, role: bars[bar].role(bar) }
}

pub table bar_name(kind: BarKind, is_site_wide: Bool) -> Str {
  :footer | true  => "Footer"
  :footer | false => "Section footer"
  :menu   | true  => "Main menu"
  :menu   | false => "Section menu"
}
