// Says what each of a page's links counts as, when the page is compared with its siblings. Each of
// the rules in NOTES.md for that has a function here.
import ./judged_links { JudgedLinks }
import ./link { Link }
import ./lists
import ./places { Place, are_in_one_place }
import ./site { PageId, Site }
import ./tree { Tree }

// One way in which a page links.
pub type Habit = bar(Size) | parent | sibling | child(Place) | elsewhere(Place)

// Some siblings that are compared with each other. `family` has all the pages that hang from their
// card.
pub type Peers {
  site: read Site,
  tree: read Tree,
  links: read JudgedLinks,
  family: read Set<PageId>,
  shared: Set<Link>,
  self_linked: Set<PageId>,
}

pub fn Peers.of(
  site: Site,
  tree: Tree,
  links: JudgedLinks,
  family: Set<PageId>,
  pages: [PageId],
) -> Peers {
  shared = links_to_others_children(tree, links, family, pages)
    .filter(link => { not shows_subsection(site, tree, links, link) })

  Peers { site, tree, links, family, shared, self_linked: self_linked(site, links, pages) }
}

// Returns the links that `pages` have to their siblings' children. Only one of the pages with such
// a link can be the parent, so it's shared, and mustn't set that one apart.
fn links_to_others_children(
  tree: Tree,
  links: JudgedLinks,
  family: Set<PageId>,
  pages: [PageId],
) -> Set<Link> {
  Set.of(pages.flat_map(page => links.on(page).filter(link => {
    tree.parents[link.to] is some(way) and way.from != page and family.has(way.from)
  })))
}

// A menu that all of a section's pages have may go into some of them, which then are different.
fn shows_subsection(site: Site, tree: Tree, links: JudgedLinks, link: Link) -> Bool {
  parent = tree.parent(link.to)
  has_parent_too = site.pages[parent].address.is_above(site.pages[link.to].address)
    and links.on(link.to).any(back => back.to == parent and back.looks_like_menu())
  link.is_in_main_menu() or (link.looks_like_menu() and has_parent_too)
}

// If every product links to one of them, that one links to itself where the others link to a
// sibling. Returns such pages. It's different if all link to themselves, as by a breadcrumb.
fn self_linked(site: Site, links: JudgedLinks, pages: [PageId]) -> Set<PageId> {
  candidates = Set.of(pages.filter(page => not site.pages[page].self_links.is_empty()))
  if candidates.is_empty() { return candidates }

  var linked = Set<PageId>(), in_frame = Set<PageId>()
  for page in pages {
    for link in links.on(page) {
      if not candidates.has(link.to) { continue }
      if link.is_in_main_menu() or link.is_footer() {
        in_frame.add(link.to)
      } else if not candidates.has(page) {
        linked.add(link.to)
      }
    }
  }

  linked.difference(in_frame)
}

// Returns the links that a page is compared by, which may include one to itself.
pub fn Peers.links_of(self, page: PageId) -> List<Link> {
  var links = copy @links.on(page)
  if @self_linked.has(page) { links.push(Link { to: page }) }
  links
}

// The first rule that fits decides.
pub fn Peers.habit(self, page: PageId, link: Link) -> Habit {
  if link.bar() is some(bar) and @counts_as_bar(page, link) { return :bar(bar) }
  if @counts_as_parent(page, link) { return :parent }
  if @counts_as_sibling(page, link.to) { return :sibling }
  if @child_place(page, link) is some(place) { return :child(place) }
  :elsewhere(Place.of(@site, link.to))
}

// A menu's link to the page's own child sets the page apart from the others with that menu.
fn Peers.counts_as_bar(self, page: PageId, link: Link) -> Bool {
  link.is_footer() or not (@is_menu_of_siblings(link) or @is_own_child(page, link))
}

// If a page's parent is a numbered page, any other of that list is as good.
fn Peers.counts_as_parent(self, page: PageId, link: Link) -> Bool {
  parent = @tree.parent(page)
  (link.to == parent or lists.are_numbered_in_same_order(@site, parent, link.to))
    and not @is_menu_of_siblings(link)
}

// Some siblings may recur as a section's menu, but a link to a sibling is still just that.
fn Peers.is_menu_of_siblings(self, link: Link) -> Bool {
  link.looks_like_menu() and not link.is_in_main_menu() and @family.has(link.to)
}

// A neighbor in the page's own folder is like a sibling, unless it's at the top level or is the
// family's child. A post on a later page of the archive is both a child and a neighbor, and counts.
fn Peers.counts_as_sibling(self, page: PageId, to: PageId) -> Bool {
  if @family.has(to) { return true }
  is_top_level = to == @site.home or @tree.hangs_from(to, @site.home)
  is_child =
    @parent_in_family(to) is some(parent) and @site.pages[parent].address.paged_list() is none
  not is_top_level and not is_child and are_in_one_place(@site, page, to)
}

// Siblings that all link to one page are alike, though only one of them can be its parent. So a
// shared link is placed from that one. Returns none if the link isn't to the family's child.
fn Peers.child_place(self, page: PageId, link: Link) -> Place? {
  parent = try @parent_in_family(link.to)
  Place.under(@site, if @shared.has(link) { parent } else { page }, link.to)
}

fn Peers.parent_in_family(self, page: PageId) -> PageId? {
  parent = (try @tree.parents[page]).from
  if @family.has(parent) { parent } else { none }
}

// Says whether a link is to the page's child, and isn't one that it shares with a peer.
pub fn Peers.is_own_child(self, page: PageId, link: Link) -> Bool {
  @tree.hangs_from(link.to, page) and not @shared.has(link)
}
