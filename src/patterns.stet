// Decides which sibling pages look alike, from the ways in which they link.
import ./address { Address }
import ./navigation { Link, Navigation }
import ./site { PageId, Site }
import ./tree { Tree }

pub type StackSize = Int where it >= 2

// A few subsections are worth seeing one by one, however alike they are.
const min_stack_of_sections = 8

// A kind of link is a stray if under a fifth of the siblings have it. A page may have this many
// and still be stacked, so that a passing mention doesn't take a post out of its blog.
const max_strays = 2

// Where a page's address is, apart from its own name. `steps` start at the page that links to it
// if `is_relative`, and else at the host. Numbers are blanked, so that all dates are one place.
data Place { is_relative: Bool, steps: List<Text>, has_query: Bool }

// One way in which a page links. Its pattern is the set of these.
type Habit = bar(Size) | parent | sibling | child(Place) | elsewhere(Place)

pub data Context {
  site: read Site,
  navigation: read Navigation,
  tree: read Tree,
  min_stack: StackSize,
}

// Splits pages that hang from one card into stacks and single pages, in order of first appearance.
pub fn Context.group(self, siblings: [PageId]) -> List<List<PageId>> {
  family = Set.of(siblings)
  var stack_leader = Map<PageId, PageId>()
  for _, peers in siblings
      .filter(page => not @is_main_section(page))
      .group_by(page => @entry(page)) {
    for alike in @by_pattern(peers, family) {
      if alike.any(page => alike.size < @min_stack_like(page)) { continue }
      for page in alike { stack_leader[page] = alike[0] }
    }
  }

  siblings.group_by(page => stack_leader.get(page) else page).values()
}

fn Context.is_main_section(self, page: PageId) -> Bool {
  @tree.parent(page) == @site.home and @navigation.main_menu.has(page)
}

// Look-alikes are at the same place, and either all or none of them are reached by the footer.
fn Context.entry(self, page: PageId) -> (Place, Bool) {
  (@place_under(@tree.parent(page), page), @tree.is_footer_only(page))
}

fn Context.min_stack_like(self, page: PageId) -> Int {
  is_section = @navigation.links[page].any(link => {
    @is_child(page, link.to)
      and (@tree.parent(page) == @site.home or @place_under(page, link.to).is_relative)
  })

  if is_section { max(@min_stack, min_stack_of_sections) } else { @min_stack }
}

fn Context.is_child(self, page: PageId, other: PageId) -> Bool {
  @tree.parents[other]?.from == page
}

fn Context.by_pattern(self, peers: [PageId], family: Set<PageId>) -> List<List<PageId>> {
  // Habits are numbered, so that a pattern can be a sorted list.
  var numbers = Map<Habit, Size>(), holders = Map<Size, Int>()
  var patterns = Map<PageId, List<Size>>(), never_strays = Set<(PageId, Size)>()
  for page in peers {
    var pattern = Set<Size>()
    for link in @navigation.links[page] {
      number = copy numbers.get_or_insert(@habit(page, link, family), numbers.size)
      pattern.add(number)
      if @is_child(page, link.to) { never_strays.add((page, number)) }
    }

    for number in pattern { holders.increment(number) }
    patterns[page] = pattern.keys().sorted()
  }

  groups = peers.group_by(page => {
    usual = patterns[page].filter(habit => {
      5 * holders[habit] >= peers.size or never_strays.has((page, habit))
    })

    if patterns[page].size - usual.size <= max_strays { usual } else { patterns[page] }
  })

  groups.values()
}

fn Context.habit(self, page: PageId, link: Link, family: Set<PageId>) -> Habit {
  if link.bar is some(bar) and (link.kind == :footer or not @is_child(page, link.to)) {
    return :bar(bar)
  }

  if link.to == @tree.parent(page) { return :parent }
  if family.has(link.to) { return :sibling }

  // Siblings that all link to one page are alike, though only one of them can be its parent.
  if @tree.parents[link.to] is some(way) and family.has(way.from) {
    return :child(@place_under(page, link.to))
  }

  // A post's neighbor is like a sibling, even if it's listed on another page of the archive.
  place = Place.of(@site.pages[link.to].address)
  is_top_level = link.to == @site.home or @is_child(@site.home, link.to)
  if place == Place.of(@site.pages[page].address) and not is_top_level {
    :sibling
  } else {
    :elsewhere(place)
  }
}

fn Context.place_under(self, parent: PageId, page: PageId) -> Place {
  (above, below) = (@site.pages[parent].address, @site.pages[page].address)
  place = Place.of(below)
  if not above.is_above(below) { return place }
  Place { ..place, is_relative: true, steps: place.steps[1 + above.segments.size..] }
}

fn Place.of(address: Address) -> Place {
  var steps: List<Text> = [address.host]
  steps.append(address.shelf().segments)
  Place { is_relative: false, steps, has_query: not address.query.is_empty() }
}
