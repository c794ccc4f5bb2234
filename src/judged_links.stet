// The links that pages are compared by. Links to tags and to skipped pages mustn't split a stack,
// so they're dropped. Either can make a menu of the link beside it, so the menus and footers are
// then found afresh.
import ./bars { Bar }
import ./link { Link }
import ./navigation { Navigation }
import ./recurring
import ./site { PageId, Site }
import ./tags { is_tag, is_tag_index }

// A site with nothing to drop is judged by its own navigation's links, which are too many to copy.
pub type JudgedLinks = unchanged([List<Link>]) | found_afresh(List<List<Link>>)

pub fn JudgedLinks.of(site: Site, navigation: Navigation, skipped: Set<PageId>) -> JudgedLinks {
  are_tags = site.pages.map(page => is_tag(page.address))
  has_tags = are_tags.has(true)
  if skipped.is_empty() {
    if not has_tags { return :unchanged(navigation.links) }
    return :found_afresh(without_tags(site, navigation, are_tags))
  }

  var left = copy site
  for edit page in left.pages { page.drop_links(to => skipped.has(to)) }
  found = Navigation.of(left)
  :found_afresh(if has_tags { without_tags(left, found, are_tags) } else { take found.links })
}

pub fn JudgedLinks.on(self, page: PageId) -> [Link] {
  match self {
    :unchanged(links) => links[page]
    :found_afresh(links) => links[page]
  }
}

// A tag can also make a menu of the posts that it lists, so its own links are dropped too.
fn without_tags(site: Site, navigation: Navigation, are_tags: [Bool]) -> List<List<Link>> {
  var untagged = copy site
  for id, page in site.pages {
    if not is_tag_index(site, page) { untagged.pages[id].drop_links(to => are_tags[to]) }
  }

  // The tags' lists may show that some posts aren't a menu, but can't make them one.
  still_recurring = Set.of(recurring.find_sets(untagged).0.flat_map(set => set.targets))
  for id, edit page in untagged.pages {
    if are_tags[id] { page.drop_links(_ => true) }
  }

  found = Navigation.of(untagged)
  in_bars = bar_links(found.bars, still_recurring)
  List.filled_by(site.pages.size, id => {
    // A tag's own links are only in the whole site's navigation, whose bars have other numbers.
    links = if are_tags[id] { navigation.links[id][..] } else { found.links[id][..] }
    links.filter_map(link => {
      if are_tags[id] and are_tags[link.to] { return none }
      if link.counts_as_content() { link } else { in_bars.get(link.to) else Link { to: link.to } }
    })
  })
}

// Returns the link to each target of the bars that have any of `wanted`.
fn bar_links(bars: [Bar], wanted: Set<PageId>) -> Map<PageId, Link> {
  var links = Map<PageId, Link>()
  for at, bar in bars {
    if not bar.targets.any(to => wanted.has(to)) { continue }
    for to in bar.targets { links[to] = Link { to, role: bar.role(at) } }
  }

  links
}
