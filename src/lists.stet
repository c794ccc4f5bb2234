// Finds the pages that make up one list.
import ./site { PageId, Site }

// Returns the first page of each page's list, which for most pages is the page itself. A list's
// first page has the list's own address or, if that isn't listed, the number 1.
pub fn first_pages(site: Site) -> List<PageId> {
  var ids = Map.of_pairs(List.filled_by(site.pages.size, page => (site.pages[page].address, page)))
  for id, page in site.pages {
    if page.address.numbering() is some((list, "1")) and not ids.has(list) { ids[list] = id }
  }

  List.filled_by(site.pages.size, page => {
    list = site.pages[page].address.paged_list() else return page
    ids.get(list) else page
  })
}
