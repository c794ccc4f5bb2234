// Finds the pages that make up one list: its first, and its numbered and sorted pages.
import ./site { PageId, Site }

// Returns the first page of each page's list, which for most pages is the page itself. A list's
// first page has the list's own address or, if that isn't listed, the number 1.
pub fn first_pages(site: Site) -> List<PageId> {
  var ids = Map.of_pairs(List.filled_by(site.pages.size, page => (site.pages[page].address, page)))
  for id, page in site.pages {
    if page.address.numbering() is some((list, "1")) and not ids.has(list) { ids[list] = id }
  }

  List.filled_by(site.pages.size, page => {
    place = site.pages[page].address
    if place.unsorted() is some(usual) and ids.get(usual.paged_list() else usual) is some(first) {
      return first
    }

    list = place.paged_list() else return page
    ids.get(list) else page
  })
}

// Says whether a page shows the list that starts at `first` in another order.
pub fn is_sorted(site: Site, page: PageId, first: PageId) -> Bool {
  page != first and site.pages[page].address.unsorted() is not none
}
