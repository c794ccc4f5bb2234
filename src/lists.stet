// Finds the pages that make up one list, such as a category or a blog. There are two ways to count
// them, and each function's name says which it uses:
// - In any order, /mugs, /mugs?page=2 and /mugs?sort=name are one list. They show the same items,
//   so that's how menus are found and parents are ranked.
// - In the same order, only /mugs and /mugs?page=2 are. A sorted page doesn't follow on from the
//   others, so that's how stacks are made, and what a leaf may still hold.
import ./site { PageId, Site }

// Returns the first page of each page's list, which for most pages is the page itself. A list's
// first page has the list's own address or, if that isn't listed, the number 1.
pub fn first_pages_in_any_order(site: Site) -> List<PageId> {
  var ids = Map.of_pairs(List.filled_by(site.pages.size, page => (site.pages[page].address, page)))
  for id, page in site.pages {
    if page.address.numbering() is some((list, "1")) and not ids.has(list) { ids[list] = id }
  }

  List.filled_by(site.pages.size, page => {
    place = site.pages[page].address
    if place.unsorted() is some(usual) and ids.get(usual.paged_list() else usual) is some(first) {
      return first
    }

    list = place.paged_list() else return page
    ids.get(list) else page
  })
}

// Says whether a page shows the list that starts at `first` in another order.
pub fn is_sorted(site: Site, page: PageId, first: PageId) -> Bool {
  page != first and site.pages[page].address.unsorted() is not none
}

// Says whether `page` is a numbered page of `parent`, or of the list that `parent` is numbered in.
pub fn continues_in_same_order(site: Site, parent: PageId, page: PageId) -> Bool {
  list = site.pages[page].address.paged_list() else return false
  site.pages[parent].address == list or site.pages[parent].address.paged_list() == list
}

// Says whether both are numbered pages of one list.
pub fn are_numbered_in_same_order(site: Site, page: PageId, other: PageId) -> Bool {
  list = site.pages[page].address.paged_list() else return false
  site.pages[other].address.paged_list() == list
}
