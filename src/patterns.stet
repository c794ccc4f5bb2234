// Decides which sibling pages look alike, from their designs or the ways in which they link.
import ./address { Address }
import ./judged_links { JudgedLinks }
import ./link { Link }
import ./lists
import ./navigation { Navigation }
import ./site { PageId, Site }
import ./tree { Tree }

pub type StackSize = Int where it >= 2

// A few subsections are worth seeing one by one, however alike they are.
const min_stack_of_sections = 8

// A kind of link is a stray if under a fifth of the siblings have it. A page may have this many
// and still be stacked, so that a passing mention doesn't take a post out of its blog.
const max_strays = 2

// Where a page's address is, apart from its own name. `steps` start at the page that links to it
// if `is_relative`, and else at the host. Numbers are blanked, so that all dates are one place.
data Place { is_relative: Bool, steps: List<Text>, has_query: Bool }

// How a page is reached. Look-alikes agree in all of this.
data Entry { place: Place, is_by_footer: Bool, is_numbered: Bool, continues_in_same_order: Bool }

// One way in which a page links. Its pattern is the set of these.
type Habit = bar(Size) | parent | sibling | child(Place) | elsewhere(Place)

// Pages are compared by their `judged_links`, which leave out tags and skipped pages.
pub data Context {
  site: read Site,
  navigation: read Navigation,
  judged_links: read JudgedLinks,
  tree: read Tree,
  designs: read Map<PageId, Text>,
  min_stack: StackSize,
}

// Says whether a page and its parent are numbered pages of one list, and the parent is in `pages`.
pub spec fn follows_on(site: Site, tree: Tree, page: PageId, pages: [PageId]) -> Bool {
  tree.has_parent_in(page, pages)
    and tree.parents[page] is some(link)
    and max(page, link.from) < site.pages.size
    and site.pages[page].address.paged_list() is not none
    and site.pages[page].address.paged_list() == site.pages[link.from].address.paged_list()
}

// Says whether all of `pages` have the same design, or all have none.
pub spec fn share_design(designs: Map<PageId, Text>, pages: [PageId]) -> Bool {
  every page in pages {
    every other in pages { designs.get(page) == designs.get(other) }
  }
}

// Says whether `pages` are some of the siblings, with any numbered pages that follow on from them.
pub spec fn Context.is_group(self, siblings: [PageId], pages: [PageId]) -> Bool {
  pages.size > 0
    and share_design(@designs, pages)
    and every page in pages { siblings.has(page) or follows_on(@site, @tree, page, pages) }
}

// Splits pages that hang from one card into stacks and single pages, in order of first appearance.
// A stack of numbered pages also gets those that follow on from them.
pub fn Context.group(self, siblings: [PageId]) -> List<List<PageId>> {
  claim every pages in result { @is_group(siblings, pages) }

  family = Set.of(siblings)
  stackable = siblings.filter(page => not @is_main_section(page))
  var stacks = List<List<PageId>>()
  for _, peers in stackable
      .filter(page => @designs.has(page))
      .group_by(page => (@designs[page], @tree.is_footer_only(page))) {
    invariant every pages in stacks { @is_group(siblings, pages) }

    series = @with_next_pages(peers)
    if series.size >= @min_stack { stacks.push(series) }
  }

  for entry, peers in stackable.group_by(page => @entry(page)) {
    invariant every pages in stacks { @is_group(siblings, pages) }

    if entry.continues_in_same_order {
      series = @with_next_pages(@without_designs(peers))
      if series.size >= @min_stack { stacks.push(series) }
    } else {
      // Pages with a design still show what's usual, so that naming one doesn't part the others.
      for pages in @by_pattern(peers, family) {
        invariant every stack in stacks { @is_group(siblings, stack) }

        alike = @without_designs(pages)
        if not alike.is_empty() and alike.all(page => alike.size >= @min_stack_like(page)) {
          stacks.push(alike)
        }
      }
    }
  }

  stacked = Set.of(stacks.flat_map(pages => pages))
  led_by = Map.of(stacks, pages => (pages[0], pages))
  siblings.filter_map(page => if stacked.has(page) { led_by.get(page) } else { [page] })
}

fn Context.without_designs(self, pages: [PageId]) -> List<PageId> {
  pages.filter(page => not @designs.has(page))
}

// Each page of a long list is often linked only from the one before, but they're all one design,
// unless the corrections say otherwise.
fn Context.with_next_pages(self, first_pages: [PageId]) -> List<PageId> {
  proved require share_design(@designs, first_pages)
  claim share_design(@designs, result)
  claim every page in result {
    first_pages.has(page) or follows_on(@site, @tree, page, result)
  }

  var series = copy first_pages, next = 0
  while next < series.size {
    page = series[next]
    for link in @navigation.links[page] {
      is_next = @is_child(page, link.to) and lists.are_numbered_in_same_order(@site, page, link.to)
      if is_next and @designs.get(link.to) == @designs.get(page) { series.push(link.to) }
    }

    next += 1
  }

  series
}

fn Context.is_main_section(self, page: PageId) -> Bool {
  @tree.parent(page) == @site.home and @navigation.main_menu.has(page)
}

fn Context.entry(self, page: PageId) -> Entry {
  Entry {
    place: @place_under(@tree.parent(page), page),
    is_by_footer: @tree.is_footer_only(page),
    is_numbered: @site.pages[page].address.paged_list() is not none,
    continues_in_same_order: lists.continues_in_same_order(@site, @tree.parent(page), page),
  }
}

fn Context.min_stack_like(self, page: PageId) -> Int {
  is_section = @judged_links.on(page).any(link => {
    @is_child(page, link.to)
      and (@tree.parent(page) == @site.home or @place_under(page, link.to).is_relative)
  })

  if is_section { max(@min_stack, min_stack_of_sections) } else { @min_stack }
}

fn Context.is_child(self, page: PageId, other: PageId) -> Bool {
  @tree.parents[other]?.from == page
}

fn Context.by_pattern(self, peers: [PageId], family: Set<PageId>) -> List<List<PageId>> {
  claim every alike in result {
    alike.size > 0 and every page in alike { peers.has(page) }
  }

  // Habits are numbered, so that a pattern can be a sorted list.
  var numbers = Map<Habit, Size>(), holders = Map<Size, Int>()
  var patterns = Map<PageId, List<Size>>(), never_strays = Set<(PageId, Size)>()
  (shared, self_linked) = (@shared_links(peers, family), @self_linked(peers))
  for page in peers {
    var pattern = Set<Size>()
    for link in @judged_links.on(page) {
      number = copy numbers.get_or_insert(@habit(page, link, family, shared), numbers.size)
      pattern.add(number)
      if @is_own_child(page, link, shared) { never_strays.add((page, number)) }
    }

    if self_linked.has(page) {
      pattern.add(copy numbers.get_or_insert(:sibling, numbers.size))
    }

    for number in pattern { holders.increment(number) }
    patterns[page] = pattern.keys().sorted()
  }

  groups = peers.group_by(page => {
    usual = patterns[page].filter(habit => {
      5 * holders[habit] >= peers.size or never_strays.has((page, habit))
    })

    if patterns[page].size - usual.size <= max_strays { usual } else { patterns[page] }
  })

  groups.values()
}

// Returns the links that peers have to each other's children. Only one of the pages with such a
// link can be the parent, so that mustn't set it apart.
fn Context.shared_links(self, peers: [PageId], family: Set<PageId>) -> Set<Link> {
  links = peers.flat_map(page => @judged_links.on(page).filter(link => {
    @tree.parents[link.to] is some(way) and way.from != page and family.has(way.from)
  }))

  Set.of(links).filter(link => not @shows_subsection(link))
}

// A menu that all of a section's pages have may go into some of them, which then are different.
fn Context.shows_subsection(self, link: Link) -> Bool {
  parent = @tree.parent(link.to)
  has_parent_too = @site.pages[parent].address.is_above(@site.pages[link.to].address)
    and @judged_links.on(link.to).any(back => back.to == parent and back.looks_like_menu())
  link.looks_like_menu() and (has_parent_too or link.is_in_main_menu())
}

fn Context.is_own_child(self, page: PageId, link: Link, shared: Set<Link>) -> Bool {
  @is_child(page, link.to) and not shared.has(link)
}

// If every product links to one of them, that one links to itself where the others link to a
// sibling. Returns such pages. It's different if all link to themselves, as by a breadcrumb.
fn Context.self_linked(self, peers: [PageId]) -> Set<PageId> {
  pages = Set.of(peers.filter(page => not @site.pages[page].self_links.is_empty()))
  if pages.is_empty() { return pages }

  var linked = Set<PageId>(), in_frame = Set<PageId>()
  for page in peers {
    for link in @judged_links.on(page) {
      if not pages.has(link.to) { continue }
      if link.is_in_main_menu() or link.is_footer() {
        in_frame.add(link.to)
      } else if not pages.has(page) {
        linked.add(link.to)
      }
    }
  }

  linked.difference(in_frame)
}

fn Context.habit(self, page: PageId, link: Link, family: Set<PageId>, shared: Set<Link>) -> Habit {
  // Some siblings may recur as a section's menu, but it makes no difference which a page links to.
  if link.looks_like_menu() and not link.is_in_main_menu() and family.has(link.to) {
    return :sibling
  }

  if link.bar() is some(bar) and (link.is_footer() or not @is_own_child(page, link, shared)) {
    return :bar(bar)
  }

  parent = @tree.parent(page)
  if link.to == parent or lists.are_numbered_in_same_order(@site, parent, link.to) {
    return :parent
  }

  if family.has(link.to) { return :sibling }

  // A post's neighbor is like a sibling, even if it's listed on another page of the archive.
  place = Place.of(@site.pages[link.to].address)
  is_top_level = link.to == @site.home or @is_child(@site.home, link.to)
  is_neighbor = place == Place.of(@site.pages[page].address) and not is_top_level

  // Siblings that all link to one page are alike, though only one of them can be its parent.
  if @tree.parents[link.to] is some(way) and family.has(way.from) {
    is_on_later_page = is_neighbor and @site.pages[way.from].address.paged_list() is not none
    above = if shared.has(link) { way.from } else { page }
    if not is_on_later_page { return :child(@place_under(above, link.to)) }
  }

  if is_neighbor { :sibling } else { :elsewhere(place) }
}

fn Context.place_under(self, parent: PageId, page: PageId) -> Place {
  (above, below) = (@site.pages[parent].address, @site.pages[page].address)
  place = Place.of(below)
  if not above.is_above(below) { return place }
  Place { ..place, is_relative: true, steps: place.steps[1 + above.segments.size..] }
}

fn Place.of(address: Address) -> Place {
  var steps: List<Text> = [address.host]
  steps.append(address.shelf().segments)
  Place { is_relative: false, steps, has_query: not address.query.is_empty() }
}
