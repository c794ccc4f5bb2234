// Ranks the links into each page by how likely each is to come from its parent.
import ./address { Address }
import ./first_page { FirstPage }
import ./lists
import ./navigation { Link, Navigation }
import ./page_facts { PageFacts }
import ./rivals { Rival, Score }
import ./site { PageId, Site }
import ./tree { Offer }

// A page lists a shelf if its content links to this many of the pages on it.
const min_listed = 3
const min_listed_at_top = 5

// Why a page might be the parent of one that it links to, from the best reason to the worst.
type Reason =
  | address_above          // /services to /services/design
  | home_menu              // the home page's menu to one of its items
  | listed_and_links_back  // a category to a product whose breadcrumb names it
  | listed                 // a category to one of its products
  | tagged                 // a tag to a post, if only its posts lead to it
  | mentioned              // any other link
  | repeated               // a sorted page or a product to a product that its category has
  | incidental             // a link back up, from above the home page or from a site index

// What's known about the whole site before any one link is judged.
data Evidence {
  facts: read PageFacts,
  items: Map<(PageId, PageId), Int> = Map(),  // A list and a page on it give the list's length.
  links_back: Set<(PageId, PageId)> = Set(),  // Content links to a page that lists their own.
  lists_with_way_in: Set<PageId> = Set(),     // Some page that isn't on the list leads to it.
  clicks: List<Int?> = [],
  repeats: Set<(PageId, PageId)> = Set(),  // Links that only repeat one of a category's.
}

// How a link compares with the others to the same page.
data Standing { rank: Int = 0, is_last_resort: Bool = false }

// Returns each page's links in their order, ranked among the other links to the same target.
// `skipped` pages are no way in to any other.
pub fn offers(
  site: Site,
  navigation: Navigation,
  skipped: Set<PageId> = Set(),
) -> List<List<Offer>> {
  claim result.size == navigation.links.size
  claim every from, links in navigation.links {
    result[from].size == links.size and every at, link in links {
      result[from][at].to == link.to and result[from][at].is_footer == (link.kind == :footer)
    }
  }

  ranked = ranks(site, navigation, skipped)
  List.filled_by(navigation.links.size, from => List.filled_by(navigation.links[from].size, at => {
    link = navigation.links[from][at]
    Standing { rank, is_last_resort } = ranked[from][at]
    Offer { to: link.to, is_footer: link.kind == :footer, rank, is_last_resort }
  }))
}

fn ranks(site: Site, navigation: Navigation, skipped: Set<PageId>) -> List<List<Standing>> {
  facts = PageFacts.of(site, navigation)
  evidence = Evidence.of(facts, navigation, skipped)
  var by_target = List.filled(site.pages.size, List<Rival>())
  for from, links in navigation.links {
    for at, link in links {
      by_target[link.to].push(Rival { score: evidence.score(from, link), from, at })
    }
  }

  var ranked = navigation.links.map(links => List.filled(links.size, Standing {}))
  for to, edit links in by_target {
    links.sort()
    first_page.lend_scores(facts, evidence.repeats, to, edit links, (first, rival) => {
      evidence.score(first, navigation.links[rival.from][rival.at])
    })

    for rank, Rival { score, from, at } in links {
      ranked[from][at] = Standing { rank, is_last_resort: score.reason == Int(Reason.incidental) }
    }
  }

  ranked
}

fn Evidence.of(facts: PageFacts, navigation: Navigation, skipped: Set<PageId>) -> Evidence {
  var evidence = Evidence { facts }
  for list, parts in facts.parts_by_list { evidence.add_items(navigation, list, parts) }

  for from, links in navigation.links {
    for link in links {
      if link.counts_as_content() and evidence.listed(link.to, from) > 0 {
        evidence.links_back.add((from, link.to))
      }
    }
  }

  evidence.clicks = evidence.clicks_from_home(skipped)
  evidence.lists_with_way_in = evidence.find_ways_in()

  var repeats = Set<(PageId, PageId)>()
  for list, parts in facts.parts_by_list {
    repeats.extend(evidence.links_in_other_orders(navigation, list, parts))
    repeats.extend(evidence.links_within_short_lists(navigation, list, parts))
  }

  evidence.repeats = repeats
  evidence
}

// `parts` are all of the list's pages. They're counted together, since the last may be short.
fn Evidence.add_items(edit self, navigation: Navigation, list: PageId, parts: [PageId]) {
  var counts = Map<Address, Int>()
  for to in content_targets(navigation, parts) {
    if to != list { counts.increment(@facts.shelves[to]) }
  }

  first = FirstPage.of(@facts, navigation, list)
  for part in parts {
    for link in navigation.links[part] {
      if link.kind == :footer or @facts.main_menu.has(link.to) { continue }
      listed = counts.get(@facts.shelves[link.to]) else 0
      if first.admits(part, link.to, page => @is_listing(page, link.to, listed)) {
        @items[(list, link.to)] = listed
      }
    }
  }
}

// Returns the links on a list's sorted pages that it also has in its usual order.
fn Evidence.links_in_other_orders(
  self,
  navigation: Navigation,
  list: PageId,
  parts: [PageId],
) -> List<(PageId, PageId)> {
  sorted = Set.of(parts.filter(part => lists.is_sorted(@facts.site, part, list)))
  if sorted.is_empty() { return [] }

  usual = parts.filter(part => not sorted.has(part) and @clicks[part] is not none)
  links = usual.flat_map(part => navigation.links[part].filter(link => link.kind != :footer))
  targets = Set.of(links.map(link => link.to))
  sorted.keys().flat_map(part => {
    @facts.site.pages[part].links.filter(to => targets.has(to)).map(to => (part, to))
  })
}

// Two products are too few for their category to list them, but neither should take the other from
// it. Returns each pair of such pages.
fn Evidence.links_within_short_lists(
  self,
  navigation: Navigation,
  list: PageId,
  parts: [PageId],
) -> List<(PageId, PageId)> {
  if @clicks[list] is none or @facts.is_overview[list] { return [] }
  mentioned = content_targets(navigation, parts).filter(to => {
    (@facts.shelves[to] != @facts.shelves[list] or @facts.main_menu.has(list))
      and @facts.first_pages[to] == to
      and not @facts.is_numbered[to]
      and not @facts.main_menu.has(to)
      and @reason(list, Link { to }) == :mentioned
  })

  // Any page may mention two top-level ones.
  mentioned.keys()
    .group_by(to => @facts.shelves[to])
    .values()
    .filter(pages => @facts.shelves[pages[0]].depth() > 0 or pages.size >= min_listed)
    .flat_map(pages => pages.flat_map(from => pages.map(to => (from, to))))
}

fn content_targets(navigation: Navigation, parts: [PageId]) -> Set<PageId> {
  links = parts.flat_map(part => navigation.links[part].filter(link => link.counts_as_content()))
  Set.of(links.map(link => link.to))
}

// Returns the length of the list on `from` that has `to`, or 0 if none has.
fn Evidence.listed(self, from: PageId, to: PageId) -> Int {
  if @facts.is_overview[from] { 0 } else { @items.get((@facts.first_pages[from], to)) else 0 }
}

// Says whether a link leads from a page back to its list. If each lists the other, as a product in
// several categories does, the longer list is the real one. A list's pages only lead back to its
// first.
fn Evidence.is_link_back(self, from: PageId, to: PageId) -> Bool {
  turns_page = @facts.first_pages[to] == @facts.first_pages[from] and @facts.first_pages[to] != to
  @listed(to, from) > @listed(from, to) and not turns_page
}

fn Evidence.find_ways_in(self) -> Set<PageId> {
  var lists = Set.of([@facts.site.home])
  for from, page in @facts.site.pages {
    if @clicks[from] is none { continue }
    for to in page.links {
      list = @facts.first_pages[to]
      if lists.has(list) or @facts.first_pages[from] == list { continue }
      if @listed(to, from) == 0 or @facts.is_folder_of(from, to) { lists.add(list) }
    }
  }

  lists
}

// A featured product is no nearer than its category. So a link that skips a page's list is a
// shortcut, which is only taken when there's no other way on.
fn Evidence.clicks_from_home(self, skipped: Set<PageId>) -> List<Int?> {
  on_lists = Set.of(@items.keys().map(pair => pair.1))
  var clicks = List<Int?>.filled(@facts.site.pages.size, none)
  var queue = Deque<(PageId, Int)>(), shortcuts = Deque<(PageId, Int)>()
  queue.push_back((@facts.site.home, 0))
  while (queue.pop_front() else shortcuts.pop_front()) is some((from, count)) {
    if clicks[from] is not none or skipped.has(from) { continue }
    clicks[from] = count
    for to in @facts.site.pages[from].links {
      if clicks[to] is not none { continue }
      is_shortcut =
        on_lists.has(to) and @listed(from, to) == 0 and not @facts.is_folder_of(from, to)
      edit waiting = if is_shortcut { shortcuts } else { queue }
      waiting.push_back((to, count + 1))
    }
  }

  clicks
}

fn Evidence.score(self, from: PageId, link: Link) -> Score {
  (source, target) = (@facts.site.pages[from].address, @facts.site.pages[link.to].address)
  reason = @reason(from, link)
  steps_above = if reason == :address_above { target.depth() - source.depth() } else { 0 }

  // An orphan or a skipped page is never a parent, so its place among the rivals doesn't matter.
  clicks = @clicks[from] else @facts.site.pages.size
  Score {
    reason: Int(reason),
    steps_above,
    clicks,
    is_outside_main_menu: not @facts.main_menu.has(from),
    is_outside_text: link.kind != :content,
    steps_not_shared: 1 + target.depth() - source.shared_steps(target),
    minus_listed: -@listed(from, link.to),
    from,
  }
}

fn Evidence.reason(self, from: PageId, link: Link) -> Reason {
  if from == @facts.site.home {
    // On a site that has a main menu, any other menu on the home page is a sidebar.
    is_menu = link.kind == :menu and not link.counts_as_content()
    is_main = if @facts.main_menu.is_empty() { is_menu } else { @facts.main_menu.has(link.to) }
    return if is_main { :home_menu } else { :mentioned }
  }

  (source, target) = (@facts.site.pages[from].address, @facts.site.pages[link.to].address)
  if source.is_above(@facts.site.pages[@facts.site.home].address) { return :incidental }
  if source.is_above(target) { return :address_above }
  if target.is_above(source) or @facts.is_overview[from] or @is_link_back(from, link.to) {
    return :incidental
  }

  if @repeats.has((from, link.to)) { return :repeated }
  if link.kind == :footer or @listed(from, link.to) == 0 { return :mentioned }
  if not @lists_with_way_in.has(@facts.first_pages[from]) { return :tagged }

  if @links_back.has((link.to, from)) { :listed_and_links_back } else { :listed }
}

// `listed` is how many pages on the target's shelf the list's content links to.
// Pages on one shelf often point to a few related ones, and any page may mention a few top-level
// ones. Neither makes it their index, unless it's in the main menu.
fn Evidence.is_listing(self, from: PageId, to: PageId, listed: Int) -> Bool {
  if @facts.main_menu.has(from) { return listed >= min_listed }
  needed = if @facts.shelves[to].depth() == 0 { min_listed_at_top } else { min_listed }
  @facts.shelves[from] != @facts.shelves[to] and listed >= needed
}
