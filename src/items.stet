// Finds the items of each list, such as a category's products or a blog's posts.
import ./address { Address }
import ./first_page { FirstPage }
import ./navigation { Navigation }
import ./page_facts { PageFacts }
import ./site { PageId }

// A page lists a shelf if its content links to this many of the pages on it.
pub const min_listed = 3
const min_listed_at_top = 5

// A list's first page and one of its items give how many items it has on that one's shelf.
pub type Items { facts: read PageFacts, lengths: Map<(PageId, PageId), Int> }

pub fn Items.of(facts: PageFacts, navigation: Navigation) -> Items {
  var lengths = Map<(PageId, PageId), Int>()
  for list, parts in facts.parts_by_list {
    // A list's pages are counted together, since the last may be short.
    var counts = Map<Address, Int>()
    for to in content_targets(navigation, parts) {
      if to != list { counts.increment(facts.shelves[to]) }
    }

    first = FirstPage.of(facts, navigation, list)
    for part in parts {
      for link in navigation.links[part] {
        if link.is_footer() or facts.main_menu.has(link.to) { continue }
        length = counts.get(facts.shelves[link.to]) else 0
        if first.admits(part, link.to, page => would_list(facts, page, link.to, length)) {
          lengths[(list, link.to)] = length
        }
      }
    }
  }

  Items { facts, lengths }
}

pub fn content_targets(navigation: Navigation, parts: [PageId]) -> Set<PageId> {
  links = parts.flat_map(part => navigation.links[part].filter(link => link.counts_as_content()))
  Set.of(links.map(link => link.to))
}

// `length` is how many pages on the target's shelf the list's content links to.
// Pages on one shelf often point to a few related ones, and any page may mention a few top-level
// ones. Neither makes it their index, unless it's in the main menu.
fn would_list(facts: PageFacts, from: PageId, to: PageId, length: Int) -> Bool {
  if facts.main_menu.has(from) { return length >= min_listed }
  needed = if facts.shelves[to].depth() == 0 { min_listed_at_top } else { min_listed }
  facts.shelves[from] != facts.shelves[to] and length >= needed
}

// Returns the length of the list on `from` that has `to`, or 0 if none has.
pub fn Items.length(self, from: PageId, to: PageId) -> Int {
  if @facts.is_overview[from] { 0 } else { @lengths.get((@facts.first_pages[from], to)) else 0 }
}

pub fn Items.is_listed(self, from: PageId, to: PageId) -> Bool { @length(from, to) > 0 }

pub fn Items.on_any_list(self) -> Set<PageId> { Set.of(@lengths.keys().map(pair => pair.1)) }

// Says whether a link leads from a page back to its list. If each lists the other, as a product in
// several categories does, the longer list is the real one. A list's pages only lead back to its
// first.
pub fn Items.is_link_back(self, from: PageId, to: PageId) -> Bool {
  first = @facts.first_pages[to]
  turns_page = first == @facts.first_pages[from] and first != to
  @length(to, from) > @length(from, to) and not turns_page
}
