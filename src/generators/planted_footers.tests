// Generates sites whose menu, footer and mentions are planted, so that a test knows the truth.
import random
import ../crawl { CrawledPage }
import ../site { PageId }

// Where each page links to its own translation.
pub type Switch = nowhere | above_menu | below_footer

pub data Plan {
  seed: u32,
  drops_repeats: Bool = false,       // The crawler lists each of a page's links once.
  has_index: Bool = false,           // One page's text links to every ordinary page.
  has_landing_page: Bool = false,    // One page has neither the menu nor the footer.
  has_common_mention: Bool = false,  // Most pages' text links to one of the footer's pages.
  has_last_mention: Bool = false,    // Otherwise, one page's text ends with such a link.
  switch: Switch = :nowhere,
}

// `footer` has the pages that are in the footer and not in the menu. `mentions` are the links to
// them from a page's text.
pub data Planted {
  list: List<CrawledPage>,
  menu: List<PageId>,
  footer: List<PageId>,
  mentions: Set<(PageId, PageId)>,
}

fn path_of(page: PageId) -> Text {
  if page == 0 { "/" } else { "/p{page}" }
}

pub fn Planted.of(plan: Plan) -> Planted {
  var rng = random.new(plan.seed)
  (menu_size, footer_size) = (2 + rng.below(4), 1 + rng.below(5))
  ordinary = menu_size + 12 + rng.below(30)
  menu: List<PageId> = List.filled_by(menu_size, page => page)
  footer: List<PageId> = List.filled_by(footer_size, at => ordinary + at)

  // The ordinary pages form a tree. At least four of them have links of their own.
  var texts = List.filled(ordinary + footer_size, List<PageId>())
  for page in menu_size..ordinary {
    texts[if page < menu_size + 4 { page - 1 } else { rng.below(page) }].push(page)
  }

  (index, landing_page) = (menu_size + 4, menu_size + 5)
  if plan.has_index {
    texts[index] = List.filled_by(ordinary - menu_size, at => menu_size + at)
  }

  if plan.has_landing_page { texts[landing_page].push(menu_size) }

  // These mentions have one of the page's own links after them.
  var mentions = Set<(PageId, PageId)>()
  for from in rng.sample([0, index, landing_page, rng.below(ordinary)], rng.below(3)) {
    if texts[from].all(to => to == from) or mentions.any(pair => pair.0 == from) { continue }
    to = footer[rng.below(footer_size)]
    texts[from].insert(rng.below(texts[from].size), to)
    mentions.add((from, to))
  }

  if plan.has_common_mention and rng.choice(footer) is some(to) {
    for from in menu_size..ordinary {
      if mentions.any(pair => pair.0 == from or (pair.0 < menu_size and pair.1 == to)) { continue }
      texts[from].insert(0, to)
      texts[from].push(if from == menu_size { from + 1 } else { from - 1 })
      mentions.add((from, to))
    }
  } else if plan.has_last_mention {
    // Without repeats, a mention of the footer's first page would give the same list as none.
    targets = if plan.drops_repeats { footer[1..] } else { footer[..] }
    from = menu_size + rng.below(4)
    if rng.choice(targets) is some(to) and not mentions.any(pair => pair.0 == from) {
      texts[from].push(to)
      mentions.add((from, to))
    }
  }

  // Many footers repeat an item of the menu.
  repeated = rng.sample(menu, rng.below(2))
  var list = List.filled_by(texts.size, page => {
    is_bare = plan.has_landing_page and page == landing_page
    links = if is_bare { texts[page] } else { menu + texts[page] + repeated + footer }
    listed = if plan.drops_repeats { Set.of(links).keys() } else { links }
    CrawledPage { line: page + 1, address: path_of(page), links: listed.map(path_of) }
  })

  if plan.switch != :nowhere {
    for page in 0..texts.size {
      translation: Text = "/fr/p{page}"
      at = if plan.switch == :above_menu { 0 } else { list[page].links.size }
      list[page].links.insert(at, translation)
      list.push(CrawledPage { line: list.size + 1, address: translation })
    }
  }

  Planted { list, menu, footer, mentions }
}
