// Ranks the links into each page by how likely each is to come from its parent.
import ./clicks { clicks_from_home }
import ./first_page
import ./items { Items, content_targets, min_listed }
import ./lists
import ./navigation { Link, Navigation }
import ./page_facts { PageFacts }
import ./rivals { Rival, Score }
import ./site { PageId, Site }
import ./tree { Offer }

// Why a page might be the parent of one that it links to, from the best reason to the worst.
type Reason =
  | address_above          // /services to /services/design
  | home_menu              // the home page's menu to one of its items
  | listed_and_links_back  // a category to a product whose breadcrumb names it
  | listed                 // a category to one of its products
  | tagged                 // a tag to a post, if only its posts lead to it
  | mentioned              // any other link
  | repeated               // a sorted page or a product to a product that its category has
  | incidental             // a link back up, from above the home page or from a site index

// What's known about the whole site before any one link is judged.
data Evidence {
  facts: read PageFacts,
  items: Items,
  links_back: Set<(PageId, PageId)> = Set(),  // Content links to a page that lists their own.
  lists_with_way_in: Set<PageId> = Set(),     // Some page that isn't on the list leads to it.
  clicks: List<Int?>,
  repeats: Set<(PageId, PageId)> = Set(),  // Links that only repeat one of a category's.
}

// How a link compares with the others to the same page.
data Standing { rank: Int = 0, is_last_resort: Bool = false }

// Returns each page's links in their order, ranked among the other links to the same target.
// `skipped` pages are no way in to any other.
pub fn offers(
  site: Site,
  navigation: Navigation,
  skipped: Set<PageId> = Set(),
) -> List<List<Offer>> {
  claim result.size == navigation.links.size
  claim every from, links in navigation.links {
    result[from].size == links.size and every at, link in links {
      result[from][at].to == link.to and result[from][at].is_footer == (link.kind == :footer)
    }
  }

  ranked = ranks(site, navigation, skipped)
  List.filled_by(navigation.links.size, from => List.filled_by(navigation.links[from].size, at => {
    link = navigation.links[from][at]
    Standing { rank, is_last_resort } = ranked[from][at]
    Offer { to: link.to, is_footer: link.kind == :footer, rank, is_last_resort }
  }))
}

fn ranks(site: Site, navigation: Navigation, skipped: Set<PageId>) -> List<List<Standing>> {
  facts = PageFacts.of(site, navigation)
  evidence = Evidence.of(facts, navigation, skipped)
  var by_target = List.filled(site.pages.size, List<Rival>())
  for from, links in navigation.links {
    for at, link in links {
      by_target[link.to].push(Rival { score: evidence.score(from, link), from, at })
    }
  }

  var ranked = navigation.links.map(links => List.filled(links.size, Standing {}))
  for to, edit links in by_target {
    links.sort()
    first_page.lend_scores(facts, evidence.repeats, to, edit links, (first, rival) => {
      evidence.score(first, navigation.links[rival.from][rival.at])
    })

    for rank, Rival { score, from, at } in links {
      ranked[from][at] = Standing { rank, is_last_resort: score.reason == Int(Reason.incidental) }
    }
  }

  ranked
}

fn Evidence.of(facts: PageFacts, navigation: Navigation, skipped: Set<PageId>) -> Evidence {
  items = Items.of(facts, navigation)
  var evidence = Evidence { facts, items, clicks: clicks_from_home(facts, items, skipped) }
  for from, links in navigation.links {
    for link in links {
      if link.counts_as_content() and evidence.items.is_listed(link.to, from) {
        evidence.links_back.add((from, link.to))
      }
    }
  }

  evidence.lists_with_way_in = evidence.find_ways_in()

  var repeats = Set<(PageId, PageId)>()
  for list, parts in facts.parts_by_list {
    repeats.extend(evidence.links_in_other_orders(navigation, list, parts))
    repeats.extend(evidence.links_within_short_lists(navigation, list, parts))
  }

  evidence.repeats = repeats
  evidence
}

// Returns the links on a list's sorted pages that it also has in its usual order.
fn Evidence.links_in_other_orders(
  self,
  navigation: Navigation,
  list: PageId,
  parts: [PageId],
) -> List<(PageId, PageId)> {
  sorted = Set.of(parts.filter(part => lists.is_sorted(@facts.site, part, list)))
  if sorted.is_empty() { return [] }

  usual = parts.filter(part => not sorted.has(part) and @clicks[part] is not none)
  links = usual.flat_map(part => navigation.links[part].filter(link => link.kind != :footer))
  targets = Set.of(links.map(link => link.to))
  sorted.keys().flat_map(part => {
    @facts.site.pages[part].links.filter(to => targets.has(to)).map(to => (part, to))
  })
}

// Two products are too few for their category to list them, but neither should take the other from
// it. Returns each pair of such pages.
fn Evidence.links_within_short_lists(
  self,
  navigation: Navigation,
  list: PageId,
  parts: [PageId],
) -> List<(PageId, PageId)> {
  if @clicks[list] is none or @facts.is_overview[list] { return [] }
  mentioned = content_targets(navigation, parts).filter(to => {
    (@facts.shelves[to] != @facts.shelves[list] or @facts.main_menu.has(list))
      and @facts.first_pages[to] == to
      and not @facts.is_numbered[to]
      and not @facts.main_menu.has(to)
      and @reason(list, Link { to }) == :mentioned
  })

  // Any page may mention two top-level ones.
  mentioned.keys()
    .group_by(to => @facts.shelves[to])
    .values()
    .filter(pages => @facts.shelves[pages[0]].depth() > 0 or pages.size >= min_listed)
    .flat_map(pages => pages.flat_map(from => pages.map(to => (from, to))))
}

fn Evidence.find_ways_in(self) -> Set<PageId> {
  var lists = Set.of([@facts.site.home])
  for from, page in @facts.site.pages {
    if @clicks[from] is none { continue }
    for to in page.links {
      list = @facts.first_pages[to]
      if lists.has(list) or @facts.first_pages[from] == list { continue }
      if not @items.is_listed(to, from) or @facts.is_folder_of(from, to) { lists.add(list) }
    }
  }

  lists
}

fn Evidence.score(self, from: PageId, link: Link) -> Score {
  (source, target) = (@facts.site.pages[from].address, @facts.site.pages[link.to].address)
  reason = @reason(from, link)
  steps_above = if reason == :address_above { target.depth() - source.depth() } else { 0 }

  // An orphan or a skipped page is never a parent, so its place among the rivals doesn't matter.
  clicks = @clicks[from] else @facts.site.pages.size
  Score {
    reason: Int(reason),
    steps_above,
    clicks,
    is_outside_main_menu: not @facts.main_menu.has(from),
    is_outside_text: link.kind != :content,
    steps_not_shared: 1 + target.depth() - source.shared_steps(target),
    minus_listed: -@items.length(from, link.to),
    from,
  }
}

fn Evidence.reason(self, from: PageId, link: Link) -> Reason {
  if from == @facts.site.home {
    // On a site that has a main menu, any other menu on the home page is a sidebar.
    is_menu = link.kind == :menu and not link.counts_as_content()
    is_main = if @facts.main_menu.is_empty() { is_menu } else { @facts.main_menu.has(link.to) }
    return if is_main { :home_menu } else { :mentioned }
  }

  (source, target) = (@facts.site.pages[from].address, @facts.site.pages[link.to].address)
  if source.is_above(@facts.site.pages[@facts.site.home].address) { return :incidental }
  if source.is_above(target) { return :address_above }
  if target.is_above(source) or @facts.is_overview[from] or @items.is_link_back(from, link.to) {
    return :incidental
  }

  if @repeats.has((from, link.to)) { return :repeated }
  if link.kind == :footer or not @items.is_listed(from, link.to) { return :mentioned }
  if not @lists_with_way_in.has(@facts.first_pages[from]) { return :tagged }

  if @links_back.has((link.to, from)) { :listed_and_links_back } else { :listed }
}
