// Checks which pages share a stack against a plain model of the rules in NOTES.md. The model works
// on addresses as text, and shares no code with patterns.stet, habits.stet or address.stet.
import ../corrections { Correction }
import ../crawl
import ../generators/dense_sites { Feature, dense_site }
import ../generators/random_corrections { accepted_corrections }
import ../generators/random_sites {
  Spurts, random_list, random_site, with_links_to_tags, with_unused_tags,
}
import ../helpers/samples { list_of, site_from }
import ../link { Link, Role }
import ../navigation { Navigation }
import ../patterns
import ../site { Page, PageId, Site }
import ../site_map { SiteMap }

// Returns an address without its own name or query, and with # for each number.
fn folder_of(path: Str) -> Text {
  (steps, query) = path.cut('?')
  folder = if query is none { steps.cut_last('/').0 } else { steps.trim_suffix("/") }
  names = folder.split('/').map(name => if name.to_u64() is none { name } else { "#" })
  "{names.join("/")}{if query is none { "/" } else { "?" }}"
}

// The same, but starting from the page `above` if the address is below that page's.
fn folder_from(above: Str, path: Str) -> Text {
  if not above.contains("?") and path.strip_prefix(above.trim_suffix("/")) is some(rest) {
    if rest.starts_with("/") and not rest.starts_with("/?") { return ".{folder_of(rest)}" }
    if rest.trim_prefix("/").starts_with("?") { return ".?" }
  }

  folder_of(path)
}

// `entry` is where a page is and how it's reached. `kinds` are the ways in which it links.
data Look { page: PageId, entry: Text, kinds: Set<Text>, has_children: Bool }

fn is_tag(path: Str) -> Bool {
  ["/tag", "/tags", "/tagged"].any(name => path.contains("{name}/") or path.contains("{name}?"))
}

fn is_tag_index(site: Site, page: PageId) -> Bool {
  path = site.path(page)
  not is_tag(path) and site.pages[page].links.map(to => site.path(to)).any(target => {
    is_tag(target) and folder_from(path, target).starts_with(".")
  })
}

// Returns the links that count: none to a tag unless from an index, and only the bars that the site
// has both with the tags' lists and without them.
fn links_that_count(site: Site) -> List<List<Link>> {
  var with_lists = copy site, without_lists = copy site
  for id, page in site.pages {
    kept = page.links.filter(to => not is_tag(site.path(to)) or is_tag_index(site, id))
    self_links: List<Size> = page.self_links.map(at => page.links[..at].count(to => kept.has(to)))
    with_lists.pages[id] = Page { ..page, links: kept, self_links }
    without_lists.pages[id] = if is_tag(site.path(id)) {
      Page { ..page, links: [], self_links: [] }
    } else {
      with_lists.pages[id]
    }
  }

  (whole, bare) = (Navigation.of(site), Navigation.of(without_lists))
  allowed = Navigation.of(with_lists).bars.flat_map(bar => bar.targets)
  List.filled_by(site.pages.size, id => {
    found = if is_tag(site.path(id)) { whole.links[id] } else { bare.links[id] }
    found.filter(link => with_lists.pages[id].links.has(link.to)).map(link => {
      at = bare.bars.find_where(bar => bar.targets.has(link.to)) else return Link { to: link.to }
      is_allowed = bare.bars[at].targets.any(to => allowed.has(to))
      if link.role is :text | :related or not is_allowed { return Link { to: link.to } }
      role: Role = match (bare.bars[at].kind, bare.bars[at].is_site_wide) {
        (:footer, _) => :footer(at)
        (:menu, true) => :main_menu(at)
        (:menu, false) => :section_menu(at)
      }

      Link { to: link.to, role }
    })
  })
}

// Says whether a link is in the main menu, or in a menu with a page and one below its address.
fn shows_subsection(map: SiteMap, links: [List<Link>], link: Link, holder: PageId) -> Bool {
  is_below = folder_from(map.site.path(holder), map.site.path(link.to)).starts_with(".")
  has_holder = links[link.to].any(back => back.to == holder and back.role is not :text | :footer(_))
  link.role is :main_menu(_)
    or (link.role is :related | :section_menu(_) and is_below and has_holder)
}

fn entry_of(map: SiteMap, page: PageId) -> Text {
  folder = folder_from(map.site.path(map.tree.parent(page)), map.site.path(page))
  "{folder} {map.tree.is_footer_only(page)} {list_of(map.site.path(page)) is none}"
}

// `peers` are the siblings that are stacked by how they link, and have the page's entry.
fn look_of(
  map: SiteMap,
  page: PageId,
  links: [List<Link>],
  siblings: [PageId],
  peers: [PageId],
) -> Look {
  (path, parent, home) = (map.site.path(page), map.tree.parent(page), map.site.home)
  var kinds = Set<Text>(), has_children = false
  for link in links[page] {
    (target, holder) = (map.site.path(link.to), map.tree.parents[link.to]?.from)
    has_children = has_children or holder == page
    is_neighbor = folder_of(target) == folder_of(path) and link.to != home and holder != home
    is_on_later_page = holder is some(from) and list_of(map.site.path(from)) is not none
    is_in_section_menu = link.role is :related | :section_menu(_)
    is_shared = holder is some(from)
      and peers.any(peer => peer != from and links[peer].has(link))
      and not shows_subsection(map, links, link, from)
    above = map.site.path(if is_shared { holder else page } else { page })
    kinds.add(match link.role {
      _ if is_in_section_menu and siblings.has(link.to) => "sibling"
      :footer(bar) => "bar {bar}"
      :main_menu(bar) | :section_menu(bar) if holder != page or is_shared => "bar {bar}"
      _ if link.to == parent => "parent"
      _ if list_of(target) is some(list) and list_of(map.site.path(parent)) == list => "parent"
      _ if siblings.has(link.to) or (is_neighbor and is_on_later_page) => "sibling"
      _ if siblings.any(sibling => holder == sibling) => "child in {folder_from(above, target)}"
      _ if is_neighbor => "sibling"
      else => "folder {folder_of(target)}"
    })
  }

  // A link to itself is one to a sibling, if a peer has it that doesn't link to itself.
  links_in = peers.flat_map(peer => links[peer].filter(link => link.to == page))
  is_pointed_at = peers.any(peer => {
    map.site.pages[peer].self_links.is_empty() and links[peer].any(link => link.to == page)
  })

  is_in_frame = links_in.any(link => link.role is :main_menu(_) | :footer(_))
  if not map.site.pages[page].self_links.is_empty() and is_pointed_at and not is_in_frame {
    kinds.add("sibling")
  }

  Look { page, entry: entry_of(map, page), kinds, has_children }
}

fn expect_alike(stack: [Look], siblings: [Look]) {
  peers = siblings.filter(look => look.entry == stack[0].entry)
  for look in stack {
    expect look.entry == stack[0].entry
    strays = look.kinds.filter(kind => not stack.all(other => other.kinds.has(kind)))
    expect strays.size <= 2
    expect strays.all(kind => 5 * peers.count(peer => peer.kinds.has(kind)) < peers.size)
  }
}

pub fn is_main_section(map: SiteMap, page: PageId) -> Bool {
  map.tree.parent(page) == map.site.home and map.navigation.main_menu.has(page)
}

fn continues_parent(map: SiteMap, page: PageId) -> Bool {
  (path, parent) = (map.site.path(page), map.site.path(map.tree.parent(page)))
  list_of(path) is some(list) and (list == parent or list_of(parent) == list)
}

fn expect_stacks_below(map: SiteMap, links: [List<Link>], at: Size, min_stack: Int) {
  above = map.deck.cards[at].pages
  below = map.deck.cards.filter(card => card.parent == at)
  siblings = below.flat_map(card => card.pages).filter(page => above.has(map.tree.parent(page)))
  lists = above.map(page => list_of(map.site.path(page)) else map.site.path(page))
    + above.map(page => map.site.path(page))

  // These are the pages that can only be stacked by how they link.
  judged =
    siblings.filter(page => not continues_parent(map, page) and not is_main_section(map, page))
  by_entry = judged.group_by(page => entry_of(map, page))
  looks = judged.map(page => look_of(map, page, links, siblings, by_entry[entry_of(map, page)]))

  for card in below.filter(card => card.pages.size > 1) {
    expect not card.pages.any(page => is_main_section(map, page))
    expect card.pages.all(page => map.designs.get(page) == map.designs.get(card.pages[0]))
    if map.designs.has(card.pages[0]) { continue }
    if card.pages.all(page => lists.any(list => list_of(map.site.path(page)) == list)) { continue }

    stack = looks.filter(look => card.pages.has(look.page))
    expect stack.size == card.pages.size
    expect_alike(stack, looks)
  }

  // A program that never stacked anything would keep that rule too. Pages that are like one with
  // children may have to be eight.
  leaves = looks.filter(look => not look.has_children and not map.designs.has(look.page))
  for _, twins in leaves.group_by(look => (look.entry, look.kinds.keys().sorted())) {
    is_like_section = looks.any(look => look.has_children and look.entry == twins[0].entry)
    if twins.size >= if is_like_section { 8 } else { min_stack } {
      expect below.any(card => twins.all(twin => card.pages.has(twin.page)))
    }
  }

  designed = siblings.filter(page => map.designs.has(page) and not is_main_section(map, page))
  for _, peers in designed.group_by(page => (map.designs[page], map.tree.is_footer_only(page))) {
    series = map.site.page_ids().filter(page => follows_from(map, page, peers))
    wanted: List<List<PageId>> = if series.size >= min_stack {
      [series]
    } else {
      peers.map(page => [page])
    }

    expect wanted.all(pages => below.any(card => card.pages == pages))
  }
}

// Says whether a page is one of `firsts`, or is led to from one by pages of its list and design.
fn follows_from(map: SiteMap, page: PageId, firsts: [PageId]) -> Bool {
  if firsts.has(page) { return true }
  parent = map.tree.parents[page]?.from else return false
  list = list_of(map.site.path(page)) else return false
  list_of(map.site.path(parent)) == list
    and map.designs.get(parent) == map.designs.get(page)
    and follows_from(map, parent, firsts)
}

fn without_links_to(site: Site, skipped: [PageId]) -> Site {
  Site {
    ..site,
    pages: site.pages.map(page => Page {
      ..page,
      links: page.links.filter(to => not skipped.has(to)),
      self_links: page.self_links.map(at => page.links[..at].count(to => not skipped.has(to))),
    }),
  }
}

fn expect_right_stacks(site: Site, min_stack: patterns.StackSize, lines: [Correction] = []) {
  map = SiteMap.of(site, min_stack, lines)
  links = links_that_count(without_links_to(site, map.deck.skipped))
  for at in 0..map.deck.cards.size { expect_stacks_below(map, links, at, min_stack) }
}

test "pages share a stack only if they link alike, or continue a list on the card above" (
  seed: u32,
  spurts: Spurts,
) {
  for min_stack in 2..=3 { expect_right_stacks(random_site(seed, spurts), min_stack) }
}

test "stacks follow the model on sites with tags, and an index of some" (
  seed: u32,
  spurts: Spurts,
) {
  var list = with_links_to_tags(with_unused_tags(random_list(seed, spurts), seed), seed)
  list[0].links.push("/tags")
  list.push(crawl.CrawledPage { line: 1, address: "/tags", links: ["/tags/c/d", "/tag/a"] })
  expect_right_stacks(site_from(list), min_stack: 2)
}

test "stacks follow the model on small sites with many links" (features: List<Feature>) {
  for min_stack in 2..=3 { expect_right_stacks(dense_site(features), min_stack) }
}

test "stacks follow the model on corrected sites, with their designs" (seed: u32, spurts: Spurts) {
  site = site_from(with_links_to_tags(with_unused_tags(random_list(seed, spurts), seed), seed))
  for min_stack in 2..=3 {
    expect_right_stacks(site, min_stack, accepted_corrections(site, seed))
  }
}
