// Generates sites that grow from a seed. Unlike those in dense_sites.tests, they have numbered
// pages, queries, dates, deep chains and titles, and are listed in no useful order.
import random
import ../crawl { CrawledPage }
import ../helpers/samples { site_from }
import ../site { Site }

// How many times a site grows. Each time adds up to about 20 pages.
pub type Spurts = Int where 0 <= it <= 12

// Each page's own links, by its address.
type Seedling { rng: random.Rng, links: Map<Text, List<Text>> = Map() }

// Addresses are spelled as the outputs spell them, so a test can compare the two as text.
pub fn random_list(seed: u32, spurts: Spurts) -> List<CrawledPage> {
  var seedling = Seedling { rng: random.new(seed) }
  seedling.links["/"] = []
  for _ in 0..spurts { seedling.grow() }
  seedling.crawled_pages()
}

pub fn random_site(seed: u32, spurts: Spurts) -> Site { site_from(random_list(seed, spurts)) }

fn Seedling.grow(edit self) {
  parent: Text = if @rng.chance(0.3) { "/" } else { @any_page() }
  match @rng.below(8) {
    0..=2 => @add_family(parent)
    3 | 4 => @add_numbered_pages(parent)
    5 => @add_chain(parent)
    6 => for _ in 0..3 { @link(@any_page(), @any_page()) }
    else => @link("/lost{@links.size}", parent)
  }
}

fn Seedling.any_page(edit self) -> Text { @rng.choice(@links.keys()) else panic("there's a home") }

// Adds either page if it's new.
fn Seedling.link(edit self, from: Str, to: Str) {
  @links.get_or_insert(from, []).push(to)
  if not @links.has(to) { @links[to] = [] }
}

fn folder_of(page: Str) -> Str { page.cut('?').0.trim_suffix("/") }

fn Seedling.new_address(self, parent: Str, style: Int) -> Text {
  number = @links.size
  match style {
    0 => "{folder_of(parent)}/p{number}"
    1 => "/items/p{number}"
    2 => "/2025/{number % 3}/p{number}"
    3 => "{parent.cut('?').0}?id={number}"
    else => "/p{number}"
  }
}

// Adds siblings that mostly link in one way.
fn Seedling.add_family(edit self, parent: Str) {
  (style, child_style, shared_page) = (@rng.below(5), @rng.below(5), @any_page())
  habits = List.filled_by(4, _ => @rng.choice([0.0, 0.0, 0.15, 1.0]) else panic("there are four"))
  var previous: Text = parent
  for _ in 0..@rng.between(1, 10) {
    page = @new_address(parent, style)
    @link(parent, page)
    if @rng.chance(habits[0]) { @link(page, parent) }
    if @rng.chance(habits[1]) { @link(page, previous) }
    if @rng.chance(habits[2]) { @link(page, shared_page) }
    if @rng.chance(habits[3]) { @link(page, @new_address(page, child_style)) }
    if @rng.chance(0.15) {
      for _ in 0..@rng.between(1, 6) { @link(page, @any_page()) }
    }

    previous = page
  }
}

// Adds the later pages of a long list, which is usually the parent itself.
fn Seedling.add_numbered_pages(edit self, parent: Str) {
  list: Text = if @rng.chance(0.75) { parent } else { @any_page() }
  (is_in_query, is_chain) = (@rng.chance(0.5), @rng.chance(0.6))
  var previous: Text = parent
  for number in 2..@rng.between(3, 7) {
    page: Text = match list.cut('?') {
      _ if not is_in_query => "{folder_of(list)}/page/{number}"
      (_, some(query)) if not query.contains("page=") => "{list}&page={number}"
      (path, _) => "{path}?page={number}"
    }

    @link(if is_chain { previous[..] } else { parent }, page)
    for _ in 0..@rng.below(3) { @link(page, @new_address(page, 1)) }
    previous = page
  }
}

// Adds pages that lead one to the next, and a few that branch off.
fn Seedling.add_chain(edit self, parent: Str) {
  var previous: Text = parent
  for _ in 0..@rng.between(1, 9) {
    page: Text = "/documentation/step{@links.size}"
    @link(previous, page)
    if @rng.chance(0.3) { @link(previous, @new_address(previous, 4)) }
    previous = page
  }
}

// Puts one menu and one footer, which may be empty, on every page.
fn Seedling.crawled_pages(edit self) -> List<CrawledPage> {
  var pages = @links.keys()
  menu = @rng.sample(pages, @rng.below(min(pages.size, 9)))
  footer = @rng.sample(pages, @rng.below(min(pages.size, 4)))
  @rng.shuffle(edit pages)
  List.filled_by(pages.size, at => CrawledPage {
    line: at + 1,
    address: pages[at],
    title: "T{at}",
    links: menu + @links[pages[at]] + footer,
  })
}

// Returns the list with some tags added at its end, which nothing links to yet. Each lists a few of
// the pages.
pub fn with_unused_tags(list: [CrawledPage], seed: u32) -> List<CrawledPage> {
  var rng = random.new(seed)
  tags = ["/tag/a", "/tag/b", "/tags/c/d", "/old/tagged/e", "/tag?name=f"].map(tag => CrawledPage {
    line: 1,
    address: tag,
    links: rng.sample(list, rng.below(min(list.size, 4))).map(entry => entry.address),
  })

  list + tags
}

// Puts links to its tags anywhere on the other pages.
pub fn with_links_to_tags(list: [CrawledPage], seed: u32) -> List<CrawledPage> {
  var rng = random.new(seed), tagged = copy list
  tags = list.map(entry => entry.address).filter(path => path.contains("/tag"))
  for edit entry in tagged {
    if tags.has(entry.address) { continue }
    for tag in rng.sample(tags, rng.below(3)) {
      entry.links.insert(rng.below(entry.links.size + 1), tag)
    }
  }

  tagged
}
