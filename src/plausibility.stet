// Ranks the links into each page by how likely each is to come from its parent.
import ./address { Address }
import ./lists
import ./navigation { Link, Navigation }
import ./page_facts { PageFacts }
import ./site { PageId, Site }
import ./tree { Offer }

// A page lists a shelf if its content links to this many of the pages on it.
const min_listed = 3
const min_listed_at_top = 5

// Why a page might be the parent of one that it links to, from the best reason to the worst.
type Reason =
  | address_above          // /services to /services/design
  | home_menu              // the home page's menu to one of its items
  | listed_and_links_back  // a category to a product whose breadcrumb names it
  | listed                 // a category to one of its products
  | tagged                 // a tag to a post, if only its posts lead to it
  | mentioned              // any other link
  | repeated               // a sorted page or a product to a product that its category has
  | incidental             // a link back up, from above the home page or from a site index

// What's known about the whole site before any one link is judged.
data Evidence {
  facts: read PageFacts,
  items: Map<(PageId, PageId), Int> = Map(),  // A list and a page on it give the list's length.
  links_back: Set<(PageId, PageId)> = Set(),  // Content links to a page that lists their own.
  lists_with_way_in: Set<PageId> = Set(),     // Some page that isn't on the list leads to it.
  clicks: List<Int?> = [],
  repeats: Set<(PageId, PageId)> = Set(),  // Links that only repeat one of a category's.
}

// Lower scores are better, and their fields are compared in order. So a tie goes to the page that's
// listed first.
data Score {
  reason: Int,
  steps_above: Int,
  clicks: Int,
  is_outside_main_menu: Bool,
  is_navigation: Bool,
  steps_not_shared: Int,
  minus_listed: Int,
  from: PageId,
}

Score is Ordered

// How a link compares with the others to the same page.
data Standing { rank: Int = 0, is_last_resort: Bool = false }

// Returns each page's links in their order, ranked among the other links to the same target.
// `skipped` pages are no way in to any other.
pub fn offers(
  site: Site,
  navigation: Navigation,
  skipped: Set<PageId> = Set(),
) -> List<List<Offer>> {
  claim result.size == navigation.links.size
  claim every from, links in navigation.links {
    result[from].size == links.size and every at, link in links {
      result[from][at].to == link.to and result[from][at].is_footer == (link.kind == :footer)
    }
  }

  ranked = ranks(site, navigation, skipped)
  List.filled_by(navigation.links.size, from => List.filled_by(navigation.links[from].size, at => {
    link = navigation.links[from][at]
    Standing { rank, is_last_resort } = ranked[from][at]
    Offer { to: link.to, is_footer: link.kind == :footer, rank, is_last_resort }
  }))
}

fn ranks(site: Site, navigation: Navigation, skipped: Set<PageId>) -> List<List<Standing>> {
  facts = PageFacts.of(site, navigation)
  evidence = Evidence.of(facts, navigation, skipped)
  var rivals = List.filled(site.pages.size, List<(Score, PageId, Size)>())
  for from, links in navigation.links {
    for at, link in links { rivals[link.to].push((evidence.score(from, link), from, at)) }
  }

  var ranked = navigation.links.map(links => List.filled(links.size, Standing {}))
  for to, edit links in rivals {
    links.sort()
    var has_changed = false
    for edit (score, from, at) in links {
      first = evidence.first_page_for(from, to) else continue
      score = min(score, evidence.score(first, navigation.links[from][at]))
      has_changed = true
    }

    if has_changed { sort_with_borrowed_scores(edit links) }
    for rank, (score, from, at) in links {
      ranked[from][at] = Standing { rank, is_last_resort: score.reason == Int(Reason.incidental) }
    }
  }

  ranked
}

// The sort is stable, so pages of one list that now share a score keep their own order. A score
// that's borrowed from a first page is for beating other pages, so it yields to that page's own
// link unless another comes between them.
fn sort_with_borrowed_scores(edit rivals: [(Score, PageId, Size)]) {
  rivals.sort_by(rival => rival.0)
  for at in reverse 1..rivals.size {
    if rivals[at].1 == rivals[at - 1].0.from { rivals.swap(at - 1, at) }
  }
}

fn Evidence.of(facts: PageFacts, navigation: Navigation, skipped: Set<PageId>) -> Evidence {
  var evidence = Evidence { facts }
  for list, parts in facts.parts_by_list { evidence.add_items(navigation, list, parts) }

  for from, links in navigation.links {
    for link in links {
      if link.counts_as_content() and evidence.listed(link.to, from) > 0 {
        evidence.links_back.add((from, link.to))
      }
    }
  }

  evidence.clicks = evidence.clicks_from_home(skipped)
  evidence.lists_with_way_in = evidence.find_ways_in()

  var repeats = Set<(PageId, PageId)>()
  for list, parts in facts.parts_by_list {
    repeats.extend(evidence.links_in_other_orders(navigation, list, parts))
    repeats.extend(evidence.links_within_short_lists(navigation, list, parts))
  }

  evidence.repeats = repeats
  evidence
}

// A later page's link to an unnumbered one counts for at least as much as it would on its list's
// first page, unless it's a repeat. Returns that page, or none for any other link.
fn Evidence.first_page_for(self, from: PageId, to: PageId) -> PageId? {
  first = @facts.first_pages[from]
  if first == from or first == to or @facts.is_numbered[to] or @repeats.has((from, to)) {
    return none
  }

  first
}

// `parts` are all of the list's pages. They're counted together, since the last may be short.
fn Evidence.add_items(edit self, navigation: Navigation, list: PageId, parts: [PageId]) {
  var counts = Map<Address, Int>()
  for to in content_targets(navigation, parts) {
    if to != list { counts.increment(@facts.shelves[to]) }
  }

  // A later page is in a folder of its own, so a sidebar of its list's neighbors would look like a
  // list there. The first page decides about any link that it has too.
  var left_to_first = Set<PageId>()
  if parts.size > 1 and not @facts.is_overview[list] {
    left_to_first.extend(navigation.links[list].map(link => link.to) + [list])
  }

  for part in parts {
    for link in navigation.links[part] {
      if link.kind == :footer or @facts.main_menu.has(link.to) { continue }
      listed = counts.get(@facts.shelves[link.to]) else 0
      first_would_list = @first_page_for(part, link.to) is some(first)
        and not @facts.is_overview[first]
        and @is_listing(first, link.to, listed)
      can_list = part == list or not left_to_first.has(link.to)
      if first_would_list or (can_list and @is_listing(part, link.to, listed)) {
        @items[(list, link.to)] = listed
      }
    }
  }
}

// Returns the links on a list's sorted pages that it also has in its usual order.
fn Evidence.links_in_other_orders(
  self,
  navigation: Navigation,
  list: PageId,
  parts: [PageId],
) -> List<(PageId, PageId)> {
  sorted = Set.of(parts.filter(part => lists.is_sorted(@facts.site, part, list)))
  if sorted.is_empty() { return [] }

  usual = parts.filter(part => not sorted.has(part) and @clicks[part] is not none)
  links = usual.flat_map(part => navigation.links[part].filter(link => link.kind != :footer))
  targets = Set.of(links.map(link => link.to))
  sorted.keys().flat_map(part => {
    @facts.site.pages[part].links.filter(to => targets.has(to)).map(to => (part, to))
  })
}

// Two products are too few for their category to list them, but neither should take the other from
// it. Returns each pair of such pages.
fn Evidence.links_within_short_lists(
  self,
  navigation: Navigation,
  list: PageId,
  parts: [PageId],
) -> List<(PageId, PageId)> {
  if @clicks[list] is none or @facts.is_overview[list] { return [] }
  mentioned = content_targets(navigation, parts).filter(to => {
    (@facts.shelves[to] != @facts.shelves[list] or @facts.main_menu.has(list))
      and @facts.first_pages[to] == to
      and not @facts.is_numbered[to]
      and not @facts.main_menu.has(to)
      and @reason(list, Link { to }) == :mentioned
  })

  // Any page may mention two top-level ones.
  mentioned.keys()
    .group_by(to => @facts.shelves[to])
    .values()
    .filter(pages => @facts.shelves[pages[0]].depth() > 0 or pages.size >= min_listed)
    .flat_map(pages => pages.flat_map(from => pages.map(to => (from, to))))
}

fn content_targets(navigation: Navigation, parts: [PageId]) -> Set<PageId> {
  links = parts.flat_map(part => navigation.links[part].filter(link => link.counts_as_content()))
  Set.of(links.map(link => link.to))
}

// Returns the length of the list on `from` that has `to`, or 0 if none has.
fn Evidence.listed(self, from: PageId, to: PageId) -> Int {
  if @facts.is_overview[from] { 0 } else { @items.get((@facts.first_pages[from], to)) else 0 }
}

// Says whether a link leads from a page back to its list. If each lists the other, as a product in
// several categories does, the longer list is the real one. A list's pages only lead back to its
// first.
fn Evidence.is_link_back(self, from: PageId, to: PageId) -> Bool {
  turns_page = @facts.first_pages[to] == @facts.first_pages[from] and @facts.first_pages[to] != to
  @listed(to, from) > @listed(from, to) and not turns_page
}

fn Evidence.find_ways_in(self) -> Set<PageId> {
  var lists = Set.of([@facts.site.home])
  for from, page in @facts.site.pages {
    if @clicks[from] is none { continue }
    for to in page.links {
      list = @facts.first_pages[to]
      if lists.has(list) or @facts.first_pages[from] == list { continue }
      if @listed(to, from) == 0 or @facts.is_folder_of(from, to) { lists.add(list) }
    }
  }

  lists
}

// A featured product is no nearer than its category. So a link that skips a page's list is a
// shortcut, which is only taken when there's no other way on.
fn Evidence.clicks_from_home(self, skipped: Set<PageId>) -> List<Int?> {
  on_lists = Set.of(@items.keys().map(pair => pair.1))
  var clicks = List<Int?>.filled(@facts.site.pages.size, none)
  var queue = Deque<(PageId, Int)>(), shortcuts = Deque<(PageId, Int)>()
  queue.push_back((@facts.site.home, 0))
  while (queue.pop_front() else shortcuts.pop_front()) is some((from, count)) {
    if clicks[from] is not none or skipped.has(from) { continue }
    clicks[from] = count
    for to in @facts.site.pages[from].links {
      if clicks[to] is not none { continue }
      is_shortcut =
        on_lists.has(to) and @listed(from, to) == 0 and not @facts.is_folder_of(from, to)
      edit waiting = if is_shortcut { shortcuts } else { queue }
      waiting.push_back((to, count + 1))
    }
  }

  clicks
}

fn Evidence.score(self, from: PageId, link: Link) -> Score {
  (source, target) = (@facts.site.pages[from].address, @facts.site.pages[link.to].address)
  reason = @reason(from, link)
  steps_above = if reason == :address_above { target.depth() - source.depth() } else { 0 }

  // An orphan or a skipped page is never a parent, so its place among the rivals doesn't matter.
  clicks = @clicks[from] else @facts.site.pages.size
  Score {
    reason: Int(reason),
    steps_above,
    clicks,
    is_outside_main_menu: not @facts.main_menu.has(from),
    is_navigation: link.kind != :content,
    steps_not_shared: 1 + target.depth() - source.shared_steps(target),
    minus_listed: -@listed(from, link.to),
    from,
  }
}

fn Evidence.reason(self, from: PageId, link: Link) -> Reason {
  if from == @facts.site.home {
    // On a site that has a main menu, any other menu on the home page is a sidebar.
    is_menu = link.kind == :menu and not link.counts_as_content()
    is_main = if @facts.main_menu.is_empty() { is_menu } else { @facts.main_menu.has(link.to) }
    return if is_main { :home_menu } else { :mentioned }
  }

  (source, target) = (@facts.site.pages[from].address, @facts.site.pages[link.to].address)
  if source.is_above(@facts.site.pages[@facts.site.home].address) { return :incidental }
  if source.is_above(target) { return :address_above }
  if target.is_above(source) or @facts.is_overview[from] or @is_link_back(from, link.to) {
    return :incidental
  }

  if @repeats.has((from, link.to)) { return :repeated }
  if link.kind == :footer or @listed(from, link.to) == 0 { return :mentioned }
  if not @lists_with_way_in.has(@facts.first_pages[from]) { return :tagged }

  if @links_back.has((link.to, from)) { :listed_and_links_back } else { :listed }
}

// `listed` is how many pages on the target's shelf the list's content links to.
// Pages on one shelf often point to a few related ones, and any page may mention a few top-level
// ones. Neither makes it their index, unless it's in the main menu.
fn Evidence.is_listing(self, from: PageId, to: PageId, listed: Int) -> Bool {
  if @facts.main_menu.has(from) { return listed >= min_listed }
  needed = if @facts.shelves[to].depth() == 0 { min_listed_at_top } else { min_listed }
  @facts.shelves[from] != @facts.shelves[to] and listed >= needed
}
