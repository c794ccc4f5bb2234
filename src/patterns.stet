// Decides which sibling pages look alike, from their designs or the ways in which they link.
// habits.stet says what each link counts as.
import ./habits { Habit, Peers }
import ./judged_links { JudgedLinks }
import ./lists
import ./navigation { Navigation }
import ./places { Place }
import ./site { PageId, Site }
import ./sources { has_sorted }
import ./tree { Tree }

pub type StackSize = Int where it >= 2

// A few subsections are worth seeing one by one, however alike they are.
const min_stack_of_sections = 8

// How a page is reached. Look-alikes agree in all of this.
data Entry { place: Place, is_by_footer: Bool, is_numbered: Bool, continues_in_same_order: Bool }

// Pages are compared by their `judged_links`, which leave out tags and skipped pages.
pub data Context {
  site: read Site,
  navigation: read Navigation,
  judged_links: read JudgedLinks,
  tree: read Tree,
  designs: read Map<PageId, Text>,
  min_stack: StackSize,
}

// Says whether a page and its parent are numbered pages of one list, and the parent is in `pages`.
pub spec fn follows_on(site: Site, tree: Tree, page: PageId, pages: [PageId]) -> Bool {
  tree.has_parent_in(page, pages)
    and tree.parents[page] is some(link)
    and max(page, link.from) < site.pages.size
    and site.pages[page].address.paged_list() is not none
    and site.pages[page].address.paged_list() == site.pages[link.from].address.paged_list()
}

// Says whether all of `pages` have the same design, or all have none.
pub spec fn share_design(designs: Map<PageId, Text>, pages: [PageId]) -> Bool {
  every page in pages {
    every other in pages { designs.get(page) == designs.get(other) }
  }
}

// Says whether `pages` are some of the siblings, with any numbered pages that follow on from them.
pub spec fn Context.is_group(self, siblings: [PageId], pages: [PageId]) -> Bool {
  pages.size > 0
    and share_design(@designs, pages)
    and every page in pages { siblings.has(page) or follows_on(@site, @tree, page, pages) }
}

// Splits pages that hang from one card into stacks and single pages, in order of first appearance.
// A stack of numbered pages also gets those that follow on from them.
pub fn Context.group(self, siblings: [PageId]) -> List<List<PageId>> {
  claim every pages in result { @is_group(siblings, pages) }

  family = Set.of(siblings)
  stackable = siblings.filter(page => not @is_main_section(page))
  var stacks = List<List<PageId>>()
  for _, peers in stackable
      .filter(page => @designs.has(page))
      .group_by(page => (@designs[page], @tree.is_footer_only(page))) {
    invariant every pages in stacks { @is_group(siblings, pages) }

    series = @with_next_pages(peers)
    if series.size >= @min_stack { stacks.push(series) }
  }

  for entry, peers in stackable.group_by(page => @entry(page)) {
    invariant every pages in stacks { @is_group(siblings, pages) }

    if entry.continues_in_same_order {
      series = @with_next_pages(@without_designs(peers))
      if series.size >= @min_stack { stacks.push(series) }
    } else {
      // Pages with a design still show what's usual, so that naming one doesn't part the others.
      for pages in @by_pattern(peers, family) {
        invariant every stack in stacks { @is_group(siblings, stack) }

        alike = @without_designs(pages)
        if not alike.is_empty() and alike.all(page => alike.size >= @min_stack_like(page)) {
          stacks.push(alike)
        }
      }
    }
  }

  stacked = Set.of(stacks.flat_map(pages => pages))
  led_by = Map.of(stacks, pages => (pages[0], pages))
  siblings.filter_map(page => if stacked.has(page) { led_by.get(page) } else { [page] })
}

fn Context.without_designs(self, pages: [PageId]) -> List<PageId> {
  pages.filter(page => not @designs.has(page))
}

// Each page of a long list is often linked only from the one before, but they're all one design,
// unless the corrections say otherwise.
fn Context.with_next_pages(self, first_pages: [PageId]) -> List<PageId> {
  proved require share_design(@designs, first_pages)
  claim share_design(@designs, result)
  claim every page in result {
    first_pages.has(page) or follows_on(@site, @tree, page, result)
  }

  var series = copy first_pages, next = 0
  while next < series.size {
    page = series[next]
    for link in @navigation.links[page] {
      is_next =
        @tree.hangs_from(link.to, page) and lists.are_numbered_in_same_order(@site, page, link.to)
      if is_next and @designs.get(link.to) == @designs.get(page) { series.push(link.to) }
    }

    next += 1
  }

  series
}

fn Context.is_main_section(self, page: PageId) -> Bool {
  @tree.parent(page) == @site.home and @navigation.main_menu.has(page)
}

fn Context.entry(self, page: PageId) -> Entry {
  Entry {
    place: Place.under(@site, @tree.parent(page), page),
    is_by_footer: @tree.is_footer_only(page),
    is_numbered: @site.pages[page].address.paged_list() is not none,
    continues_in_same_order: lists.continues_in_same_order(@site, @tree.parent(page), page),
  }
}

fn Context.min_stack_like(self, page: PageId) -> Int {
  is_section = @judged_links.on(page).any(link => {
    @tree.hangs_from(link.to, page)
      and (@tree.parent(page) == @site.home or Place.under(@site, page, link.to).is_relative)
  })

  if is_section { max(@min_stack, min_stack_of_sections) } else { @min_stack }
}

// Groups peers that link in the same ways, apart from their strays.
fn Context.by_pattern(self, pages: [PageId], family: Set<PageId>) -> List<List<PageId>> {
  claim every alike in result {
    alike.size > 0 and every page in alike { pages.has(page) }
  }

  peers = Peers.of(@site, @tree, @judged_links, family, pages)
  var numbers = Map<Habit, Size>(), holders = Map<Size, Int>(), patterns = Map<PageId, Pattern>()
  for page in pages {
    pattern = Pattern.of(peers, page, edit numbers)
    for habit in pattern.habits { holders.increment(habit) }
    patterns[page] = pattern
  }

  pages.group_by(page => patterns[page].without_strays(holders, pages.size)).values()
}

// The ways in which one page links. Habits are numbered, so that they can be sorted lists.
data Pattern { habits: List<Size>, to_own_children: List<Size> }

// `numbers` has each habit that has been seen so far.
fn Pattern.of(peers: Peers, page: PageId, edit numbers: Map<Habit, Size>) -> Pattern {
  var habits = Set<Size>(), to_own_children = Set<Size>()
  for link in peers.links_of(page) {
    number = copy numbers.get_or_insert(peers.habit(page, link), numbers.size)
    habits.add(number)
    if peers.is_own_child(page, link) { to_own_children.add(number) }
  }

  Pattern { habits: habits.keys().sorted(), to_own_children: to_own_children.keys().sorted() }
}

// A page may have this many strays and still be stacked, so that a passing mention doesn't take a
// post out of its blog.
const max_strays = 2

// A habit is a stray if under a fifth of the peers have it, unless it leads to the page's own
// child. `holders` has how many peers have each.
fn Pattern.without_strays(self, holders: Map<Size, Int>, peer_count: Int) -> List<Size> {
  usual =
    @habits.filter(habit => 5 * holders[habit] >= peer_count or has_sorted(@to_own_children, habit))
  if @habits.size - usual.size <= max_strays { usual } else { @habits }
}
