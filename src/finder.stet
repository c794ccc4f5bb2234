// Finds the pages that a correction's pattern stands for.
import ./address
import ./site { PageId, Site }

// A pattern that has been looked up. `parts` are the texts around its stars.
pub type Pattern = no_page | page(PageId) | wildcard(parts: List<Text>)

// `shown` has each page's address as the outline shows it.
pub type Finder {
  site: read Site,
  shown: List<Text>,
  by_shown: Map<Text, PageId>,
  by_address: Map<address.Address, PageId>,
}

pub fn Finder.of(site: Site) -> Finder {
  pages = site.page_ids()
  shown = pages.map(page => site.path(page))
  by_shown = Map.of(pages, page => (shown[page], page))
  by_address = Map.of(pages, page => (site.pages[page].address, page))
  Finder { site, shown, by_shown, by_address }
}

pub fn Finder.pattern(self, text: Str) -> Pattern {
  if text.has('*') {
    return :wildcard(parts: text.split('*').map(part => "{part}"))
  }

  :page(@page_at(text) else return :no_page)
}

// What the outline shows comes first, since its /c# is the page /c%23 and not a part of /c.
fn Finder.page_at(self, text: Str) -> PageId? {
  @by_shown.get(text)
    else @spelled(text, @site.host())
    else @spelled(text, @site.pages[0].address.host)
}

fn Finder.spelled(self, text: Str, host: Str) -> PageId? {
  if address.is_page_address(text) { return @by_address.get((try site.locate(text, host)).1) }

  // It may begin with its host, as the outline shows a page on another.
  (_, place) = try site.locate("//{text}", host)
  if place.host.is_empty() { none } else { @by_address.get(place) }
}

pub fn Finder.matches(self, pattern: Pattern, page: PageId) -> Bool {
  match pattern {
    :no_page => false
    :page(only) => page == only
    :wildcard(parts) => fits(@shown[page], parts)
  }
}

// Returns them in the list's order.
pub fn Finder.pages(self, text: Str) -> List<PageId> {
  pattern = @pattern(text)
  if pattern is :page(only) { return [only] }
  @site.page_ids().filter(page => @matches(pattern, page))
}

// The earliest place for each part leaves the most room for the rest, so no other is tried.
fn fits(text: Str, parts: [Text]) -> Bool {
  var rest = text.strip_prefix(parts[0]) else return false
  for part in parts[1..parts.size - 1] {
    if not part.is_empty() { rest = rest.cut_text(part).1 else return false }
  }

  rest.ends_with(parts[parts.size - 1])
}
