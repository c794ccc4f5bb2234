// What the addresses and the main menu say about each page, before any link is judged.
import ./address { Address }
import ./lists
import ./navigation { Navigation }
import ./site { PageId, Site }

// `first_pages` has the first page of each page's list, in any order, and a list goes by that page.
// `parts_by_list` has all of each list's pages, apart from overviews.
pub data PageFacts {
  site: read Site,
  main_menu: read Set<PageId>,
  shelves: List<Address>,
  is_overview: List<Bool>,
  is_numbered: List<Bool>,
  first_pages: List<PageId>,
  parts_by_list: Map<PageId, List<PageId>>,
}

pub fn PageFacts.of(site: Site, navigation: Navigation) -> PageFacts {
  is_overview = site.pages.map(page => links_anywhere(page.address, site.pages[site.home].address))
  first_pages = lists.first_pages_in_any_order(site)
  parts = site.page_ids().filter(page => not is_overview[page])
  parts_by_list = parts.group_by(page => first_pages[page])
  PageFacts {
    site,
    main_menu: navigation.main_menu,
    shelves: site.pages.map(page => page.address.shelf()),
    is_overview,
    is_numbered: site.pages.map(page => page.address.paged_list() is not none),
    first_pages,
    parts_by_list,
  }
}

// An overview is a page that may link to any other, wherever that belongs.
fn links_anywhere(place: Address, home: Address) -> Bool {
  place == home or place.is_above(home) or is_site_index(place)
}

fn is_site_index(place: Address) -> Bool {
  name = place.segments.last() else return false
  name.lower_ascii().cut('.').0 is "sitemap" | "site-map" | "site_map"
}

pub fn PageFacts.is_folder_of(self, page: PageId, other: PageId) -> Bool {
  @site.pages[page].address.is_above(@site.pages[other].address) and not @is_overview[page]
}
