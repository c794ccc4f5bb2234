// Generates sites from a hierarchy, so that a test knows each page's real parent.
import random
import ../crawl { CrawledPage }
import ../site { Site }

pub data Brief {
  seed: u32,
  has_breadcrumbs: Bool,  // Each page links to those above it.
  has_own_home: Bool,  // The home page is /en, and the root is a copy of it.
  has_footer_section: Bool,  // Only the footer leads to one section, and it names several pages.
  has_shop: Bool,  // Its addresses don't show its hierarchy, and the home page features products.
  has_blog: Bool,  // It has numbered pages, and tags that only its posts lead to.
  has_listed_peers: Bool,  // A section lists pages whose addresses are beside its own.
  // A section lists its items on numbered pages, and another page has them all.
  has_split_list: Bool,
}

// `parents` has each page by its address, except the home page, tags, which any post may hold, and
// pages that the rules leave tied.
pub data KnownParents { site: Site, parents: Map<Text, Text> }

// `texts` has each page's own links.
type Draft {
  brief: Brief,
  rng: random.Rng,
  home: Text,
  menu: List<Text> = ["/"],
  footer: List<Text> = [],
  texts: Map<Text, List<Text>> = Map(),
  parents: Map<Text, Text> = Map(),
}

pub fn KnownParents.of(brief: Brief) -> KnownParents {
  home: Text = if brief.has_own_home { "/en" } else { "/" }
  var draft = Draft { brief, rng: random.new(brief.seed), home }
  draft.texts[home] = []
  for _ in 0..draft.rng.between(2, 4) { draft.menu.push(draft.add_section()[0]) }
  if brief.has_footer_section {
    pages = draft.add_section()
    draft.footer = pages[..1] + draft.rng.sample(pages[1..], draft.rng.below(pages.size))
  }

  if brief.has_shop { draft.add_shop() }
  if brief.has_blog { draft.add_blog() }
  if brief.has_listed_peers { draft.add_listed_peers() }
  if brief.has_split_list { draft.add_split_list() }

  // A home page's text often repeats some of its menu.
  draft.texts[home].append(draft.rng.sample(draft.menu, draft.rng.below(3)))
  draft.footer.push(draft.add_page(home, draft.address_in(home)))
  if brief.has_own_home {
    draft.texts["/"] = draft.texts[home]
    draft.parents["/"] = home
  }

  site = Site.of(draft.crawled_pages(), home) catch _ { panic("a valid site") }
  KnownParents { site, parents: draft.parents }
}

fn Draft.address_in(self, folder: Str) -> Text { "{folder.trim_suffix("/")}/p{@texts.size}" }

// The home page's children are left for its menu or its footer to link to.
fn Draft.add_page(edit self, parent: Str, take page: Text) -> Text {
  var trail = List<Text>(), above: Text = parent
  while @brief.has_breadcrumbs and above != @home {
    trail.insert(0, above)
    above = @parents[above]
  }

  @texts[page] = trail
  @parents[page] = parent
  if parent != @home { @texts[parent].push(page) }
  page
}

// Adds pages whose addresses follow their parents', and returns them with the top one first.
fn Draft.add_section(edit self) -> List<Text> {
  var pages: List<Text> = [@add_page(@home, @address_in(@home))]
  for _ in 0..@rng.between(1, 6) {
    parent = @rng.choice(pages) else panic("there's a top page")
    pages.push(@add_page(parent, @address_in(parent)))
  }

  pages
}

// Each product links back to its category, and may name others too.
fn Draft.add_shop(edit self) {
  var aisle = @add_page(@home, @address_in(@home))
  @menu.push(aisle)
  for _ in 0..@rng.below(3) { aisle = @add_page(aisle, @address_in("/aisles")) }

  categories = List.filled_by(@rng.between(1, 4), _ => @add_page(aisle, @address_in("/ranges")))
  for category in categories {
    for _ in 0..@rng.between(5, 9) {
      product = @add_page(category, @address_in("/products"))
      if not @brief.has_breadcrumbs { @texts[product].push(category) }
      if @rng.chance(0.15) {
        @texts[product].append(categories.filter(other => other != category))
      }

      if @rng.chance(0.15) { @texts[@home].push(product) }
    }
  }
}

fn Draft.add_blog(edit self) {
  blog = @add_page(@home, @address_in(@home))
  @menu.push(blog)

  var posts = List<Text>(), page: Text = blog
  for number in 1..=@rng.between(2, 5) {
    if number > 1 { page = @add_page(page, "{blog}/page/{number}") }
    for _ in 0..4 { posts.push(@add_page(page, @address_in("/2026/{number}"))) }
  }

  for _ in 0..@rng.between(1, 5) {
    tag = @address_in("/tag")
    for at, tagged in @rng.sample(posts, @rng.between(1, 8)).chunks(4).list() {
      part: Text = if at == 0 { tag } else { "{tag}/page/{at + 1}" }
      @texts[part] = tagged
      if at > 0 { @texts[tag].push(part) }
      for post in tagged { @texts[post].push(tag) }
    }
  }
}

fn Draft.add_listed_peers(edit self) {
  section = @add_page(@home, @address_in(@home))
  @menu.push(section)
  for _ in 0..@rng.between(3, 6) { _ = @add_page(section, @address_in(@home)) }
}

// The list's first page is in the main menu. Its address is the list's own, or has the number 1.
fn Draft.add_split_list(edit self) {
  list = @address_in(@home)
  stem: Text = if @rng.chance(0.5) { "{list}?page=" } else { "{list}/page/" }
  folder: Text = @rng.choice([list, "/wares", @home]) else panic("there are three")
  var page = @add_page(@home, if @rng.chance(0.7) { list } else { "{stem}1" })
  @menu.push(page)

  var items = List<Text>()
  page_count = @rng.between(3, 4)
  for number in 1..=page_count {
    if number > 1 { page = @add_page(page, "{stem}{number}") }
    for _ in 0..@rng.between(1, 3) { items.push(@add_page(page, @address_in(folder))) }
  }

  // The last item's breadcrumbs then list as many pages as the list has items, and no rule says
  // which of two such lists is above.
  if @brief.has_breadcrumbs and items.size == page_count {
    @parents.retain((path, _) => {
      path != items[items.size - 1] and not List.filled_by(3, n => "{stem}{n + 2}").has(path)
    })
  }

  catalog = @add_page(@home, @address_in(@home))
  @texts[@home].push(catalog)
  @texts[catalog] = items
}

// Neither the list nor the footer is in any useful order.
fn Draft.crawled_pages(edit self) -> List<CrawledPage> {
  var pages = @texts.keys()
  @rng.shuffle(edit pages)
  @rng.shuffle(edit @footer)
  pages.map(page => CrawledPage { line: 1, address: page, links: @menu + @texts[page] + @footer })
}
