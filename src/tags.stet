// Leaves tags out of the links that pages are compared by, so that tags can't split a stack.
import ./address { Address }
import ./bars { Bar }
import ./link { Link }
import ./navigation { Navigation }
import ./recurring
import ./site { Page, PageId, Site }

// Returns each page's links without those to tags, or none if the site has no tags.
// Menus and footers are found afresh, since a tag can make a menu of the link beside it, or of the
// posts that it lists.
pub fn links_without_tags(site: Site, navigation: Navigation) -> List<List<Link>>? {
  are_tags = site.pages.map(page => is_tag(page.address))
  if not are_tags.has(true) { return none }

  var untagged = copy site
  for id, page in site.pages {
    if not is_tag_index(site, page) { untagged.pages[id].drop_links(to => are_tags[to]) }
  }

  // The tags' lists may show that some posts aren't a menu, but can't make them one.
  still_recurring = Set.of(recurring.find_sets(untagged).0.flat_map(set => set.targets))
  for id, edit page in untagged.pages {
    if are_tags[id] { page.drop_links(_ => true) }
  }

  found = Navigation.of(untagged)
  in_bars = bar_links(found.bars, still_recurring)
  List.filled_by(site.pages.size, id => {
    // A tag's own links are only in the whole site's navigation, whose bars have other numbers.
    links = if are_tags[id] { navigation.links[id][..] } else { found.links[id][..] }
    links.filter_map(link => {
      if are_tags[id] and are_tags[link.to] { return none }
      if link.counts_as_content() { link } else { in_bars.get(link.to) else Link { to: link.to } }
    })
  })
}

// Returns the link to each target of the bars that have any of `wanted`.
fn bar_links(bars: [Bar], wanted: Set<PageId>) -> Map<PageId, Link> {
  var links = Map<PageId, Link>()
  for at, bar in bars {
    if not bar.targets.any(to => wanted.has(to)) { continue }
    for to in bar.targets { links[to] = Link { to, role: bar.role(at) } }
  }

  links
}

fn is_tag(place: Address) -> Bool {
  place.folder().segments.any(name => name is "tag" | "tags" | "tagged")
}

// A page such as /tags is there to list the tags below it, so its links to them do count.
fn is_tag_index(site: Site, page: Page) -> Bool {
  not is_tag(page.address) and page.links.any(to => {
    page.address.is_above(site.pages[to].address) and is_tag(site.pages[to].address)
  })
}
