// Tells which pages are tags, and which are there to list them.
import ./address { Address }
import ./site { Page, Site }

pub fn is_tag(place: Address) -> Bool {
  place.folder().segments.any(name => name is "tag" | "tags" | "tagged")
}

// A page such as /tags is there to list the tags below it, so its links to them do count.
pub fn is_tag_index(site: Site, page: Page) -> Bool {
  not is_tag(page.address) and page.links.any(to => {
    page.address.is_above(site.pages[to].address) and is_tag(site.pages[to].address)
  })
}
