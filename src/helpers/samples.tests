// Helps tests to write small sites by hand, and to read their maps.
import ../corrections
import ../crawl { CrawledPage }
import ../site { PageId, Site }
import ../site_map { SiteMap }

pub fn site_from(list: [CrawledPage]) -> Site {
  Site.of(list) catch _ { panic("a valid site") }
}

// Returns the list for pages that are written one to a line, as "/page: /link /link". Each page has
// `menu` before those links and `footer` after them.
pub fn framed_list(menu: Str, footer: Str, pages: Str) -> Text {
  entries = pages.lines().map(line => {
    (page, links) = line.cut(':')
    "{page}\n  {menu} {links else ""} {footer}\n"
  })

  entries.join("")
}

pub fn framed_site(menu: Str, footer: Str, pages: Str) -> Site {
  site_from(crawl.parse(framed_list(menu, footer, pages)) catch _ { panic("a valid list") })
}

// Reads pages that are written in that way, and have no menu or footer.
pub fn site_of(pages: Str) -> Site { framed_site("", "", pages) }

pub fn paths(site: Site, pages: [PageId]) -> Text { pages.map(page => site.path(page)).join(" ") }

pub fn page_at(site: Site, path: Str) -> PageId {
  site.pages.find_where(page => page.address.text(site.host()) == path) else panic("a listed page")
}

pub fn corrected(site: Site, fixes: Str) -> SiteMap {
  SiteMap.of(site, corrections: corrections.parse(fixes))
}

pub fn parent_path(map: SiteMap, path: Str) -> Text {
  map.site.path(map.tree.parent(page_at(map.site, path)))
}

// Returns the parents of some pages, once the site is corrected.
pub fn parents(site: Site, fixes: Str, pages: Str) -> Text {
  map = corrected(site, fixes)
  pages.words().map(path => parent_path(map, path)).join(" ")
}

// Returns the pages of each stack.
pub fn stacks_of(map: SiteMap) -> List<Text> {
  map.deck.cards.filter(card => card.is_stack()).map(card => paths(map.site, card.pages))
}

// The same, for pages that are written as for `site_of`.
pub fn stacks_in(pages: Str, fixes: Str = "") -> List<Text> {
  stacks_of(corrected(site_of(pages), fixes))
}

// Returns the list that a numbered page belongs to. It shares no code with address.stet.
pub fn list_of(path: Str) -> Text? {
  (steps, query) = path.cut('?')
  if steps.cut_last('/') is (folder, some(name)) and name.to_u64() is not none {
    if folder.strip_suffix("/page") is some(list) {
      return "{if list.is_empty() { "/" } else { list }}{path[steps.size..]}"
    }
  }

  if query is none { return none }
  (list, number) = if path.contains("&") {
    path.cut_text("&page=")
  } else {
    path.cut_text("?page=")
  }

  if number is none { none } else { list }
}
