// A site's pages, and which of them link to which.
import ./address { Address }
import ./crawl { CrawledPage }

// A position in `Site.pages`.
pub type PageId = Size

// `links` are in page order and may repeat. They leave out the page itself and anything unlisted.
// `self_links` are the places among them where it links to itself, other than by a # part.
pub data Page {
  address: Address,
  title: Text,
  links: List<PageId> = [],
  self_links: List<Size> = [],
}

pub fn Page.drop_links(edit self, is_dropped: fn(PageId) -> Bool) {
  var dropped = List<Size>()
  for at, to in @links {
    if is_dropped(to) { dropped.push(at) }
  }

  for edit place in @self_links { place -= dropped.partition_point(at => at < place) }
  @links.retain(to => not is_dropped(to))
}

// `unlisted` has the addresses on the site's own hosts that are linked to but aren't in the list.
pub data Site { pages: List<Page>, home: PageId, unlisted: List<Address> } where home < pages.size

pub type InvalidSite =
  | no_pages
  | bad_address(line: Int, address: Text)
  | url_after_path(line: Int, address: Text)
  | routed_by_hash(line: Int, address: Text)
  | unknown_home(Text)

pub fn InvalidSite.message(self) -> Text {
  match self {
    :no_pages => "the list has no pages"
    :bad_address(line, text) =>
      "line {line}: {text} isn't a page's address, such as /about or https://example.com/about"
    :url_after_path(line, text) => "line {line}: {text} names a host, but the first page doesn't, so give the first page by its whole URL"
    :routed_by_hash(line, text) => "line {line}: {text} routes by #, so write it as a path, such as /about for /#/about, here and in links"
    :unknown_home(text) => "the home page {text} isn't in the list"
  }
}

// A crawled page whose address has been understood.
data Located { page: PageId, url: Text, links: [Text] }

pub fn Site.of(crawled: [CrawledPage], chosen_home: Str? = none) -> Site {
  host = first_host(crawled)
  var pages = List<Page>(), ids = Map<Address, PageId>(), located = List<Located>()
  for entry in crawled {
    (url, place) = locate(entry.address, host)
      else fail InvalidSite.bad_address(line: entry.line, address: entry.address)
    if host.is_empty() and not place.host.is_empty() {
      fail InvalidSite.url_after_path(line: entry.line, address: entry.address)
    }

    if address.is_routed_by_hash(entry.address) {
      fail InvalidSite.routed_by_hash(line: entry.line, address: entry.address)
    }

    page = copy ids.get_or_insert(place, pages.size)
    if page == pages.size { pages.push(Page { address: place, title: "" }) }
    if pages[page].title.is_empty() { pages[page].title = entry.title }
    located.push(Located { page, url, links: entry.links })
  }

  hosts = Set.of(pages.map(page => page.address.host))
  var unlisted = Set<Address>()
  for page, entries in located.group_by(entry => entry.page) {
    // When a page is listed twice, its footer mustn't seem to be on it twice.
    var known = Set<PageId>()
    for entry in entries {
      earlier_count = pages[page].links.size
      for link in entry.links {
        target = address.follow(entry.url, link) else continue
        if ids.get(target) is some(to) {
          if to != page {
            if not known.has(to) { pages[page].links.push(to) }
          } else if earlier_count == 0 and not link.has('#') {
            pages[page].self_links.push(pages[page].links.size)
          }
        } else if hosts.has(target.host) {
          unlisted.add(target)
        }
      }

      known.extend(pages[page].links[earlier_count..])
    }
  }

  home = if chosen_home is some(text) {
    (_, place) = locate(text, host) else fail InvalidSite.unknown_home(text)
    ids.get(place) else fail InvalidSite.unknown_home(text)
  } else {
    pages.find_min_by(page => page.address.depth()) else fail InvalidSite.no_pages
  }

  Site { pages, home, unlisted: unlisted.keys() }
}

// Returns the host that pages listed by their paths are on, which is empty if the first names none.
fn first_host(crawled: [CrawledPage]) -> Text {
  first = crawled.first() else return ""
  (_, place) = locate(first.address, "") else return ""
  place.host
}

pub fn locate(text: Str, host: Str) -> (Text, Address)? {
  url = try address.page_url(text, host)
  (url, try Address.of(url))
}

pub fn Site.page_ids(self) -> List<PageId> { List.filled_by(@pages.size, page => page) }

pub fn Site.host(self) -> Str { @pages[@home].address.host }

pub fn Site.path(self, page: PageId) -> Text { @pages[page].address.text(@host()) }
