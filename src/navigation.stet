// Separates menus and footers from content, by where on their pages the recurring links stand.
import ./bars { Bar, Bars }
import ./frame
import ./link { Link, Role }
import ./margins { fixed_margins }
import ./mentions { Mentions }
import ./recurring
import ./related { RelatedLinks }
import ./sightings { Sighting }
import ./site { PageId, Site }
import ./surveys { survey }

// `links` has each page's links in page order, with one for each target.
pub data Navigation { bars: List<Bar>, links: List<List<Link>>, main_menu: Set<PageId> }

pub fn Navigation.of(site: Site) -> Navigation {
  // No link is lost or made up.
  claim result.links.size == site.pages.size
  claim every from, links in result.links {
    (every link in links { site.pages[from].links.has(link.to) })
      and every to in site.pages[from].links {
        any link in links { link.to == to }
      }
  }

  (sets, links_in) = recurring.find_sets(site)
  related = RelatedLinks.of(site, sets, links_in)

  set_of = recurring.set_of_each_target(sets)
  margins = fixed_margins(site, set_of)
  by_page = List.filled_by(site.pages.size, page => {
    sightings.on_page(site.pages[page].links, sets, set_of, margins[page])
  })

  surveys = survey(by_page, set_of)
  below_text = frame.links_below_text(site, sets, margins, by_page, surveys)
  bars = Bars.of(sets, by_page, surveys, below_text)
  mentions = Mentions.of(bars, by_page)
  links = List.filled_by(by_page.size, page => by_page[page].map(one => {
    Link { to: one.to, role: role_of(page, one, bars, mentions, related) }
  }))

  Navigation { bars: bars.all, links, main_menu: bars.main_menu() }
}

fn role_of(
  page: PageId,
  sighting: Sighting,
  bars: Bars,
  mentions: Mentions,
  related: RelatedLinks,
) -> Role {
  item = bars.items.get(sighting.to) else return :text
  if mentions.has(page, sighting, item) { return :text }
  role = bars.all[item.bar].role(item.bar)
  if role is :section_menu(_) and related.has(page, sighting.to) { :related } else { role }
}
