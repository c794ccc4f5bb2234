// Small sites for other modules' tests.
import ./listing
import ./site { PageId, Site }

// Reads pages written one to a line, as "/page: /link /link".
pub fn site_of(text: Str) -> Site {
  Site.of(listing.parse(text.replace(":", "\n ")) catch _ { panic("a valid list") }) catch _ {
    panic("a valid site")
  }
}

// The same, with `menu` before each page's links and `footer` after them.
pub fn framed_site(menu: Str, footer: Str, text: Str) -> Site {
  site_of(
    text.lines()
      .map(line => {
        (page, links) = line.cut(':')
        "{page}: {menu} {links else ""} {footer}"
      })
      .join("\n")
  )
}

pub fn paths(site: Site, pages: [PageId]) -> Text { pages.map(page => site.path(page)).join(" ") }

pub fn page_at(site: Site, path: Str) -> PageId {
  site.pages.find_where(page => page.address.text(site.host()) == path) else panic("a listed page")
}
