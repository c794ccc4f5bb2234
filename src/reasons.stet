// Says why a page might be the parent of one that it links to.
import ./clicks { clicks_from_home }
import ./items { Items }
import ./link { Link }
import ./navigation { Navigation }
import ./page_facts { PageFacts }
import ./site { PageId }

// These are in order, from the best reason to the worst.
pub type Reason =
  | address_above          // /services to /services/design
  | home_menu              // the home page's menu to one of its items
  | listed_and_links_back  // a category to a product whose breadcrumb names it
  | listed                 // a category to one of its products
  | tagged                 // a tag to a post, if only its posts lead to it
  | mentioned              // any other link
  | repeated               // a sorted page or a product to a product that its category has
  | incidental             // a link back up, from above the home page or from a site index

// What's known about the whole site before any one link is judged.
pub data Evidence {
  facts: read PageFacts,
  items: Items,
  clicks: List<Int?>,
  links_back: Set<(PageId, PageId)>,  // Content links to a page that lists their own.
  lists_with_way_in: Set<PageId>,     // Some page that isn't on the list leads to it.
}

pub fn Evidence.of(facts: PageFacts, navigation: Navigation, skipped: Set<PageId>) -> Evidence {
  items = Items.of(facts, navigation)
  clicks = clicks_from_home(facts, items, skipped)
  links_back = find_links_back(navigation, items)
  lists_with_way_in = find_ways_in(facts, items, clicks)
  Evidence { facts, items, clicks, links_back, lists_with_way_in }
}

fn find_links_back(navigation: Navigation, items: Items) -> Set<(PageId, PageId)> {
  var found = Set<(PageId, PageId)>()
  for from, links in navigation.links {
    for link in links {
      if link.counts_as_content() and items.is_listed(link.to, from) { found.add((from, link.to)) }
    }
  }

  found
}

fn find_ways_in(facts: PageFacts, items: Items, clicks: [Int?]) -> Set<PageId> {
  var lists = Set.of([facts.site.home])
  for from, page in facts.site.pages {
    if clicks[from] is none { continue }
    for to in page.links {
      list = facts.first_pages[to]
      if lists.has(list) or facts.first_pages[from] == list { continue }
      if not items.is_listed(to, from) or facts.is_folder_of(from, to) { lists.add(list) }
    }
  }

  lists
}

// The caller says whether the link repeats a category's, since reasons are needed to find that out.
pub fn Evidence.reason(self, from: PageId, link: Link, is_repeat: Bool) -> Reason {
  site = @facts.site
  if from == site.home {
    // On a site that has a main menu, any other menu on the home page is a sidebar.
    is_menu = link.looks_like_menu() and not link.counts_as_content()
    is_main = if @facts.main_menu.is_empty() { is_menu } else { @facts.main_menu.has(link.to) }
    return if is_main { :home_menu } else { :mentioned }
  }

  (source, target) = (site.pages[from].address, site.pages[link.to].address)
  if source.is_above(site.pages[site.home].address) { return :incidental }
  if source.is_above(target) { return :address_above }
  if target.is_above(source) or @facts.is_overview[from] or @items.is_link_back(from, link.to) {
    return :incidental
  }

  if is_repeat { return :repeated }
  if link.is_footer() or not @items.is_listed(from, link.to) { return :mentioned }
  if not @lists_with_way_in.has(@facts.first_pages[from]) { return :tagged }

  if @links_back.has((link.to, from)) { :listed_and_links_back } else { :listed }
}
