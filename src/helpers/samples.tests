// Small sites for other modules' tests.
import ../corrections
import ../listing
import ../site { PageId, Site }
import ../site_map { SiteMap }

// Returns the list for pages that are written one to a line, as "/page: /link /link". Each page has
// `menu` before those links and `footer` after them.
pub fn framed_list(menu: Str, footer: Str, pages: Str) -> Text {
  entries = pages.lines().map(line => {
    (page, links) = line.cut(':')
    "{page}\n  {menu} {links else ""} {footer}\n"
  })

  entries.join("")
}

pub fn framed_site(menu: Str, footer: Str, pages: Str) -> Site {
  list = listing.parse(framed_list(menu, footer, pages)) catch _ { panic("a valid list") }
  Site.of(list) catch _ { panic("a valid site") }
}

// Reads pages that are written in that way, and have no menu or footer.
pub fn site_of(pages: Str) -> Site { framed_site("", "", pages) }

pub fn paths(site: Site, pages: [PageId]) -> Text { pages.map(page => site.path(page)).join(" ") }

pub fn page_at(site: Site, path: Str) -> PageId {
  site.pages.find_where(page => page.address.text(site.host()) == path) else panic("a listed page")
}

pub fn corrected(site: Site, fixes: Str) -> SiteMap {
  SiteMap.of(site, corrections: corrections.parse(fixes))
}

pub fn parent_path(map: SiteMap, path: Str) -> Text {
  map.site.path(map.tree.parent(page_at(map.site, path)))
}

// Returns the list that a numbered page belongs to. It shares no code with address.stet.
pub fn list_of(path: Str) -> Text? {
  (steps, query) = path.cut('?')
  if steps.cut_last('/') is (folder, some(name)) and name.to_u64() is not none {
    if folder.strip_suffix("/page") is some(list) {
      return "{if list.is_empty() { "/" } else { list }}{path[steps.size..]}"
    }
  }

  if query is none { return none }
  (list, number) = if path.contains("&") {
    path.cut_text("&page=")
  } else {
    path.cut_text("?page=")
  }

  if number is none { none } else { list }
}

pub const page_count = 14

pub type Page = Int where 0 <= it < page_count

// A generated site is made of single links, of a page that lists a run of others, and of a shared
// frame.
pub type Feature = link(Page, Page) | list(Page, Page, Page) | menu(Page) | footer(Page)

fn path_of(page: Page) -> Text {
  if page == 0 { "/" } else if page < 4 { "/s{page}" } else { "/s{1 + page / 9}/p{page}" }
}

pub fn site_with(features: [Feature]) -> Site {
  var content = List<Text>.filled(page_count, ""), menu = "", footer = ""
  for feature in features {
    match feature {
      :link(from, to) => content[from].add(" {path_of(to)}")
      :list(from, a, b) => for to in min(a, b)..=max(a, b) { content[from].add(" {path_of(to)}") }
      :menu(to) => menu.add(" {path_of(to)}")
      :footer(to) => footer.add(" {path_of(to)}")
    }
  }

  lines = List.filled_by(page_count, page => "{path_of(page)}:{content[page]}")
  framed_site(menu, footer, lines.join("\n"))
}
