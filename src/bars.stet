// Parts each set of recurring links into a menu and a footer. Either is called a bar.
import ./link { Role }
import ./recurring { LinkSet }
import ./sightings { Placement, Sighting }
import ./site { PageId }
import ./surveys { Survey }

pub type BarKind = menu | footer

// `page_count` is how many pages have most of its links.
pub data Bar { kind: BarKind, is_site_wide: Bool, targets: List<PageId>, page_count: Int = 0 }

fn Bar.is_main_menu(self) -> Bool { @is_site_wide and @kind == :menu }

// `at` is the bar's own position.
pub fn Bar.role(self, at: Size) -> Role {
  match @kind {
    :footer => :footer(at)
    :menu => if @is_site_wide { :main_menu(at) } else { :section_menu(at) }
  }
}

// A recurring link: its bar's position, and how a page shows it if its text doesn't.
pub data BarItem { bar: Size, usual: Placement }

// `items` are by their targets. `carried` has how many of each bar's links each page has.
pub data Bars { all: List<Bar>, items: Map<PageId, BarItem>, carried: List<Map<Size, Int>> }

// `below_text` are links that are known to be in the footer, whatever their surveys say.
pub fn Bars.of(
  sets: [LinkSet],
  by_page: [List<Sighting>],
  surveys: Map<PageId, Survey>,
  below_text: Set<PageId>,
) -> Bars {
  var all = List<Bar>(), items = Map<PageId, BarItem>()
  for set in sets {
    // The site-wide set comes first, and makes two bars at most.
    has_main_menu = all.first_items(2).any(bar => bar.is_main_menu())
    by_kind = set.targets.group_by(to => {
      is_in_footer = below_text.has(to) or surveys[to].is_in_footer(set, has_main_menu)
      if is_in_footer { BarKind.footer } else { BarKind.menu }
    })

    for kind, targets in by_kind {
      for to in targets {
        usual = match kind {
          :footer => surveys[to].footer_placement()
          :menu => surveys[to].usual_placement()
        }

        items[to] = BarItem { bar: all.size, usual }
      }

      all.push(Bar { kind, is_site_wide: set.is_site_wide, targets })
    }
  }

  carried = List.filled_by(by_page.size, page => links_per_bar(page, by_page[page], items))
  count_pages(edit all, carried)
  Bars { all, items, carried }
}

pub fn Bars.main_menu(self) -> Set<PageId> {
  Set.of(@all.filter(bar => bar.is_main_menu()).flat_map(bar => bar.targets))
}

// A page counts as having the link to itself, since many menus leave that out.
fn links_per_bar(page: PageId, seen: [Sighting], items: Map<PageId, BarItem>) -> Map<Size, Int> {
  var counts = Map<Size, Int>()
  if seen.is_empty() { return counts }

  for to in seen.map(one => one.to) + [page] {
    if items.get(to) is some(item) { counts.increment(item.bar) }
  }

  counts
}

fn count_pages(edit bars: [Bar], carried: [Map<Size, Int>]) {
  for counts in carried {
    for bar, count in counts {
      if 2 * count > bars[bar].targets.size { bars[bar].page_count += 1 }
    }
  }
}
