// Generates small sites that have few pages, or none, outside their menu and their footer.
import random
import ../crawl { CrawledPage }

pub data Style {
  seed: u32,
  has_logo: Bool,      // It's one more link to the home page, above the menu.
  repeats_menu: Bool,  // The footer has some of the menu's links too.
  has_subpages: Bool,  // Otherwise, the text only links to the menu's and the footer's pages.
  omits_self: Bool,    // No page links to itself.
}

// Each page has `menu`, then its own links from `texts`, and then `footer`, which may be empty.
pub data Brochure {
  menu: List<Text>,
  footer: List<Text>,
  texts: Map<Text, List<Text>>,
  omits_self: Bool,
}

pub fn Brochure.of(style: Style) -> Brochure {
  var rng = random.new(style.seed)
  sections = List.filled_by(rng.between(2, 6), n => if n == 0 { "/" } else { "/m{n}" })

  // A link only recurs if it's on three other pages.
  legal: List<Text> = List.filled_by(rng.between(max(4 - sections.size, 0), 4), n => "/f{n}")
  subpages: List<Text> = List.filled_by(if style.has_subpages { 2 } else { 0 }, n => "/s{n}")

  var menu: List<Text> = sections, footer = copy legal
  if style.has_logo { menu.insert(0, "/") }
  if style.repeats_menu {
    for to in rng.sample(sections, rng.between(1, sections.size)) {
      footer.insert(rng.below(footer.size + 1), to)
    }
  }

  pages = sections + legal + subpages
  var texts = Map.of(pages, page => (page, List<Text>()))
  for to in subpages { texts[sections[rng.below(sections.size)]].push(to) }
  for to in rng.sample(sections + legal, rng.below(4)) {
    for from in rng.sample(
      pages.filter(page => page != to),
      rng.between(1, max_mentions(pages.size)),
    ) {
      texts[from].insert(rng.below(texts[from].size + 1), to)
    }
  }

  Brochure { menu, footer, texts, omits_self: style.omits_self }
}

pub fn Brochure.list(self) -> List<CrawledPage> {
  @texts.map((page, text) => {
    links = (@menu + text + @footer).filter(to => not (@omits_self and to == page))
    CrawledPage { line: 1, address: page, links }
  })
}

// Returns the footer's pages that the list shows not to be in the menu. Any links that every page
// begins with could as well be the menu's.
pub fn Brochure.clear_footer(self) -> List<Text> {
  in_doubt = @shared_openings(@list().map(entry => (entry.address, entry.links)))
  @footer.filter(to => not in_doubt.has(to))
}

// Takes each page with the rest of its links.
fn Brochure.shared_openings(self, pages: [(Text, List<Text>)]) -> Set<Text> {
  var found = Set<Text>()
  for next in Set.of(pages.filter_map(((_, links)) => links.first())) {
    omitted_on: Str? = if @omits_self { next } else { none }
    if not pages.all(((page, links)) => omitted_on == page or links.first() == next) { continue }
    found.add(next)
    found.add_all(@shared_openings(pages.map(((page, links)) => {
      (page, if omitted_on == page { links } else { links[1..] })
    })))
  }

  found
}

// What three quarters of the other pages have is part of the frame, and isn't a mention.
fn max_mentions(page_count: Int) -> Int { (3 * (page_count - 1) - 1) / 4 }

// Says whether one more page can mention `to`.
pub fn Brochure.has_few_mentions(self, to: Str) -> Bool {
  @texts.count((_, text) => text.has(to)) < max_mentions(@texts.size)
}
