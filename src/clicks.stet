// Counts the clicks from the home page to each page.
import ./items { Items }
import ./page_facts { PageFacts }
import ./site { PageId }

// A featured product is no nearer than its category. So a link that skips a page's list is a
// shortcut, which is only taken when there's no other way on. A page has no count if it's an
// orphan, or can't be reached without a `skipped` page.
pub fn clicks_from_home(facts: PageFacts, items: Items, skipped: Set<PageId>) -> List<Int?> {
  on_lists = items.on_any_list()
  var clicks = List<Int?>.filled(facts.site.pages.size, none)
  var queue = Deque<(PageId, Int)>(), shortcuts = Deque<(PageId, Int)>()
  queue.push_back((facts.site.home, 0))
  while (queue.pop_front() else shortcuts.pop_front()) is some((from, count)) {
    if clicks[from] is not none or skipped.has(from) { continue }
    clicks[from] = count
    for to in facts.site.pages[from].links {
      if clicks[to] is not none { continue }
      is_shortcut =
        on_lists.has(to) and not items.is_listed(from, to) and not facts.is_folder_of(from, to)
      edit waiting = if is_shortcut { shortcuts } else { queue }
      waiting.push_back((to, count + 1))
    }
  }

  clicks
}
