// A list's first page speaks for its other pages, so that splitting a category into pages doesn't
// change its place on the map. That rule is all here. It affects which items a list has, and how
// its links rank.
import ./navigation { Navigation }
import ./page_facts { PageFacts }
import ./rivals { Rival, Score }
import ./site { PageId }

// Returns the first page that speaks for a link. Only a later page's link has one, and not if it
// leads back to that page or to a numbered page.
fn speaker_for(facts: PageFacts, from: PageId, to: PageId) -> PageId? {
  first = facts.first_pages[from]
  if first == from or first == to or facts.is_numbered[to] { none } else { first }
}

// A later page is in a folder of its own, so a sidebar of its list's neighbors would look like a
// list there. So the first page alone decides about the `reserved` targets, which are itself and
// those that it links to.
pub type FirstPage { facts: read PageFacts, page: PageId, reserved: Set<PageId> }

pub fn FirstPage.of(facts: PageFacts, navigation: Navigation, page: PageId) -> FirstPage {
  var reserved = Set<PageId>()
  if facts.parts_by_list[page].size > 1 and not facts.is_overview[page] {
    reserved.extend(navigation.links[page].map(link => link.to) + [page])
  }

  FirstPage { facts, page, reserved }
}

// Says whether a link on one of the list's pages leads to one of its items. `would_list` says
// whether a page would list that target, if it were judged by itself.
pub fn FirstPage.admits(self, part: PageId, to: PageId, would_list: fn(PageId) -> Bool) -> Bool {
  can_speak = speaker_for(@facts, part, to) is not none and not @facts.is_overview[@page]
  if can_speak and would_list(@page) { return true }
  (part == @page or not @reserved.has(to)) and would_list(part)
}

// Has each link rank at least as well as it would on its list's first page, unless it's one of
// `repeats`. `rivals` are the links to `to`, and are best first both before and after.
pub fn lend_scores(
  facts: PageFacts,
  repeats: Set<(PageId, PageId)>,
  to: PageId,
  edit rivals: [Rival],
  score_on: fn(PageId, Rival) -> Score,
) {
  var has_lent = false
  for edit rival in rivals {
    first = speaker_for(facts, rival.from, to) else continue
    if repeats.has((rival.from, to)) { continue }
    rival.score = min(rival.score, score_on(first, rival))
    has_lent = true
  }

  if not has_lent { return }

  // The sort is stable, so pages of one list that now share a score keep their own order. A
  // borrowed score is for beating other pages, so it yields to the first page's own link unless
  // another comes between them.
  rivals.sort_by(rival => rival.score)
  for at in reverse 1..rivals.size {
    if rivals[at].from == rivals[at - 1].score.from { rivals.swap(at - 1, at) }
  }
}
