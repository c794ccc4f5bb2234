// Checks which pages share a stack against a plain model of the rules in NOTES.md. The model works
// on addresses as text, and shares no code with patterns.stet or address.stet.
import ./corrections { Correction }
import ./generators/blogs { TaggedBlog }
import ./generators/dense_sites { Feature, dense_site }
import ./generators/random_corrections { accepted_corrections }
import ./generators/random_sites {
  Spurts, random_list, random_site, with_links_to_tags, with_unused_tags,
}
import ./helpers/samples { list_of, site_from, stacks_in }
import ./listing
import ./navigation { Link, Navigation }
import ./site { Page, Site }
import ./site_map { SiteMap }

// Returns an address without its own name or query, and with # for each number.
fn folder_of(path: Str) -> Text {
  (steps, query) = path.cut('?')
  folder = if query is none { steps.cut_last('/').0 } else { steps.trim_suffix("/") }
  names = folder.split('/').map(name => if name.to_u64() is none { name } else { "#" })
  "{names.join("/")}{if query is none { "/" } else { "?" }}"
}

// The same, but starting from the page `above` if the address is below that page's.
fn folder_from(above: Str, path: Str) -> Text {
  if not above.contains("?") and path.strip_prefix(above.trim_suffix("/")) is some(rest) {
    if rest.starts_with("/") and not rest.starts_with("/?") { return ".{folder_of(rest)}" }
    if rest.trim_prefix("/").starts_with("?") { return ".?" }
  }

  folder_of(path)
}

// `entry` is where a page is and how it's reached. `kinds` are the ways in which it links.
data Look { page: PageId, entry: Text, kinds: Set<Text>, has_children: Bool }

fn is_tag(path: Str) -> Bool {
  ["/tag", "/tags", "/tagged"].any(name => path.contains("{name}/") or path.contains("{name}?"))
}

fn is_tag_index(site: Site, page: PageId) -> Bool {
  path = site.path(page)
  not is_tag(path) and site.pages[page].links.map(to => site.path(to)).any(target => {
    is_tag(target) and folder_from(path, target).starts_with(".")
  })
}

// Returns the links that count: none to a tag unless from an index, and only the bars that the site
// has both with the tags' lists and without them.
fn links_that_count(site: Site) -> List<List<Link>> {
  var with_lists = copy site, without_lists = copy site
  for id, page in site.pages {
    kept = page.links.filter(to => not is_tag(site.path(to)) or is_tag_index(site, id))
    self_links: List<Size> = page.self_links.map(at => page.links[..at].count(to => kept.has(to)))
    with_lists.pages[id] = Page { ..page, links: kept, self_links }
    without_lists.pages[id] = if is_tag(site.path(id)) {
      Page { ..page, links: [], self_links: [] }
    } else {
      with_lists.pages[id]
    }
  }

  (whole, bare) = (Navigation.of(site), Navigation.of(without_lists))
  allowed = Navigation.of(with_lists).bars.flat_map(bar => bar.targets)
  List.filled_by(site.pages.size, id => {
    found = if is_tag(site.path(id)) { whole.links[id] } else { bare.links[id] }
    found.filter(link => with_lists.pages[id].links.has(link.to)).map(link => {
      at = bare.bars.find_where(bar => bar.targets.has(link.to)) else return Link { to: link.to }
      is_allowed = bare.bars[at].targets.any(to => allowed.has(to))
      if link.bar is none or not is_allowed { return Link { to: link.to } }
      found_bar = bare.bars[at]
      Link { to: link.to, kind: found_bar.kind, bar: at, is_site_wide: found_bar.is_site_wide }
    })
  })
}

// Says whether a link is in the main menu, or in a menu with a page and one below its address.
fn shows_subsection(map: SiteMap, links: [List<Link>], link: Link, holder: PageId) -> Bool {
  is_below = folder_from(map.site.path(holder), map.site.path(link.to)).starts_with(".")
  has_holder = links[link.to].any(back => back.to == holder and back.kind == :menu)
  link.kind == :menu and (link.is_site_wide or (is_below and has_holder))
}

fn entry_of(map: SiteMap, page: PageId) -> Text {
  folder = folder_from(map.site.path(map.tree.parent(page)), map.site.path(page))
  "{folder} {map.tree.is_footer_only(page)} {list_of(map.site.path(page)) is none}"
}

// `peers` are the siblings that are stacked by how they link, and have the page's entry.
fn look_of(
  map: SiteMap,
  page: PageId,
  links: [List<Link>],
  siblings: [PageId],
  peers: [PageId],
) -> Look {
  (path, parent, home) = (map.site.path(page), map.tree.parent(page), map.site.home)
  var kinds = Set<Text>(), has_children = false
  for link in links[page] {
    (target, holder) = (map.site.path(link.to), map.tree.parents[link.to]?.from)
    has_children = has_children or holder == page
    is_neighbor = folder_of(target) == folder_of(path) and link.to != home and holder != home
    is_on_later_page = holder is some(from) and list_of(map.site.path(from)) is not none
    is_in_section_menu = link.kind == :menu and not link.is_site_wide
    is_shared = holder is some(from)
      and peers.any(peer => peer != from and links[peer].has(link))
      and not shows_subsection(map, links, link, from)
    above = map.site.path(if is_shared { holder else page } else { page })
    kinds.add(match link.bar {
      _ if is_in_section_menu and siblings.has(link.to) => "sibling"
      some(bar) if link.kind == :footer or holder != page or is_shared => "bar {bar}"
      _ if link.to == parent => "parent"
      _ if list_of(target) is some(list) and list_of(map.site.path(parent)) == list => "parent"
      _ if siblings.has(link.to) or (is_neighbor and is_on_later_page) => "sibling"
      _ if siblings.any(sibling => holder == sibling) => "child in {folder_from(above, target)}"
      _ if is_neighbor => "sibling"
      else => "folder {folder_of(target)}"
    })
  }

  // A link to itself is one to a sibling, if a peer has it that doesn't link to itself.
  links_in = peers.flat_map(peer => links[peer].filter(link => link.to == page))
  is_pointed_at = peers.any(peer => {
    map.site.pages[peer].self_links.is_empty() and links[peer].any(link => link.to == page)
  })

  is_in_frame = links_in.any(link => link.is_site_wide or link.kind == :footer)
  if not map.site.pages[page].self_links.is_empty() and is_pointed_at and not is_in_frame {
    kinds.add("sibling")
  }

  Look { page, entry: entry_of(map, page), kinds, has_children }
}

fn expect_alike(stack: [Look], siblings: [Look]) {
  peers = siblings.filter(look => look.entry == stack[0].entry)
  for look in stack {
    expect look.entry == stack[0].entry
    strays = look.kinds.filter(kind => not stack.all(other => other.kinds.has(kind)))
    expect strays.size <= 2
    expect strays.all(kind => 5 * peers.count(peer => peer.kinds.has(kind)) < peers.size)
  }
}

fn is_main_section(map: SiteMap, page: PageId) -> Bool {
  map.tree.parent(page) == map.site.home and map.navigation.main_menu.has(page)
}

fn continues_parent(map: SiteMap, page: PageId) -> Bool {
  (path, parent) = (map.site.path(page), map.site.path(map.tree.parent(page)))
  list_of(path) is some(list) and (list == parent or list_of(parent) == list)
}

fn expect_stacks_below(map: SiteMap, links: [List<Link>], at: Size, min_stack: Int) {
  above = map.deck.cards[at].pages
  below = map.deck.cards.filter(card => card.parent == at)
  siblings = below.flat_map(card => card.pages).filter(page => above.has(map.tree.parent(page)))
  lists = above.map(page => list_of(map.site.path(page)) else map.site.path(page))
    + above.map(page => map.site.path(page))

  // These are the pages that can only be stacked by how they link.
  judged =
    siblings.filter(page => not continues_parent(map, page) and not is_main_section(map, page))
  by_entry = judged.group_by(page => entry_of(map, page))
  looks = judged.map(page => look_of(map, page, links, siblings, by_entry[entry_of(map, page)]))

  for card in below.filter(card => card.pages.size > 1) {
    expect not card.pages.any(page => is_main_section(map, page))
    expect card.pages.all(page => map.designs.get(page) == map.designs.get(card.pages[0]))
    if map.designs.has(card.pages[0]) { continue }
    if card.pages.all(page => lists.any(list => list_of(map.site.path(page)) == list)) { continue }

    stack = looks.filter(look => card.pages.has(look.page))
    expect stack.size == card.pages.size
    expect_alike(stack, looks)
  }

  // A program that never stacked anything would keep that rule too. Pages that are like one with
  // children may have to be eight.
  leaves = looks.filter(look => not look.has_children and not map.designs.has(look.page))
  for _, twins in leaves.group_by(look => (look.entry, look.kinds.keys().sorted())) {
    is_like_section = looks.any(look => look.has_children and look.entry == twins[0].entry)
    if twins.size >= if is_like_section { 8 } else { min_stack } {
      expect below.any(card => twins.all(twin => card.pages.has(twin.page)))
    }
  }

  designed = siblings.filter(page => map.designs.has(page) and not is_main_section(map, page))
  for _, peers in designed.group_by(page => (map.designs[page], map.tree.is_footer_only(page))) {
    series = map.site.page_ids().filter(page => follows_from(map, page, peers))
    wanted: List<List<PageId>> = if series.size >= min_stack {
      [series]
    } else {
      peers.map(page => [page])
    }

    expect wanted.all(pages => below.any(card => card.pages == pages))
  }
}

// Says whether a page is one of `firsts`, or is led to from one by pages of its list and design.
fn follows_from(map: SiteMap, page: PageId, firsts: [PageId]) -> Bool {
  if firsts.has(page) { return true }
  parent = map.tree.parents[page]?.from else return false
  list = list_of(map.site.path(page)) else return false
  list_of(map.site.path(parent)) == list
    and map.designs.get(parent) == map.designs.get(page)
    and follows_from(map, parent, firsts)
}

fn without_links_to(site: Site, skipped: [PageId]) -> Site {
  Site {
    ..site,
    pages: site.pages.map(page => Page {
      ..page,
      links: page.links.filter(to => not skipped.has(to)),
      self_links: page.self_links.map(at => page.links[..at].count(to => not skipped.has(to))),
    }),
  }
}

fn expect_right_stacks(site: Site, min_stack: patterns.StackSize, lines: [Correction] = []) {
  map = SiteMap.of(site, min_stack, lines)
  links = links_that_count(without_links_to(site, map.deck.skipped))
  for at in 0..map.deck.cards.size { expect_stacks_below(map, links, at, min_stack) }
}

test "pages share a stack only if they link alike, or continue a list on the card above" (
  seed: u32,
  spurts: Spurts,
) {
  for min_stack in 2..=3 { expect_right_stacks(random_site(seed, spurts), min_stack) }
}

test "so they do on sites with tags, and an index of some" (seed: u32, spurts: Spurts) {
  var list = with_links_to_tags(with_unused_tags(random_list(seed, spurts), seed), seed)
  list[0].links.push("/tags")
  list.push(listing.Listing { line: 1, address: "/tags", links: ["/tags/c/d", "/tag/a"] })
  expect_right_stacks(site_from(list), min_stack: 2)
}

test "so they do on small sites with many links" (features: List<Feature>) {
  for min_stack in 2..=3 { expect_right_stacks(dense_site(features), min_stack) }
}

test "so they do on corrected sites, unless they have a design" (seed: u32, spurts: Spurts) {
  site = site_from(with_links_to_tags(with_unused_tags(random_list(seed, spurts), seed), seed))
  for min_stack in 2..=3 {
    expect_right_stacks(site, min_stack, accepted_corrections(site, seed))
  }
}

test "numbered pages that a page merely mentions have to link alike to be stacked" {
  expect stacks_in("""
    /: /about /shop
    /shop
    /about: /view?id=1&page=2 /view?id=2&page=5 /view?id=3&page=9
    /view?id=1&page=2: /about
    /view?id=2&page=5: /shop
    /view?id=3&page=9
    """)
    == []
}

test "a list with no address of its own gets a card for its first page, and a stack" {
  pages = List.filled_by(4, n => "/log/page/{n + 1}: /log/page/{n + 2}")
  expect stacks_in("/: /log/page/1\n{pages.join("\n")}") == ["/log/page/2 /log/page/3 /log/page/4"]
}

fn stacks_among(pages: Str) -> List<Text> {
  stacks_in("//example.com/: {pages}\n{pages.replace(" ", "\n")}")
}

test "pages on different hosts aren't alike, and nor is a numbered page like any other" {
  expect stacks_among("//a.example/x //b.example/x //c.example/x") == []
  expect stacks_among("/s?id=1 /s?id=2 /s?id=3&page=2 /s?id=4") == ["/s?id=1 /s?id=2 /s?id=4"]
}

test "a tag doesn't make a section of the page that it hangs from" {
  expect stacks_in("/: /a /b /c\n/a: /old/tagged/x/y\n/b\n/c\n/old/tagged/x/y") == ["/a /b /c"]
}

test "a tag with numbered pages is stacked with the other tags" {
  pages = "/tag/x: /tag/x/page/2\n/tag/y\n/tag/z\n/tag/x/page/2"
  expect stacks_in("/: /tag/x /tag/y /tag/z\n{pages}") == ["/tag/x /tag/y /tag/z"]
}

test "an index of tags is judged by its links to them, and a link to it counts" {
  expect stacks_in("/: /a /b /c /tags\n/a\n/b\n/c\n/tags: /tags/x\n/tags/x") == ["/a /b /c"]
  expect stacks_in("/: /s /tags\n/s: /s/a /s/b /s/c\n/s/a: /tags\n/s/b\n/s/c\n/tags") == []
}

test "a tag doesn't make a menu of the link beside it" {
  posts = List.filled_by(12, n => "/b/n{n}")
  lines = List.filled_by(12, n => "{posts[n]}: /by/n{n % 2} /tag/n{n % 2}")
  others = "/by/n0\n/by/n1\n/tag/n0\n/tag/n1"
  expect stacks_in("/: /b\n/b: {posts.join(" ")}\n{lines.join("\n")}\n{others}")
    == [posts.join(" ")]
}

test "a tag doesn't make a menu of the posts that it lists" {
  expect stacks_in("""
    /: /b
    /b: /b/a /b/b /b/c /b/d
    /b/a: /b/b /tag/x
    /b/b: /b/a /b/c /tag/x
    /b/c: /b/b /b/d
    /b/d: /b/c
    /tag/x: /b/a /b/b
    """)
    == ["/b/a /b/b /b/c /b/d"]
}

test "a tag's list still shows that two featured posts aren't a menu" {
  posts = List.filled_by(12, n => "/b/n{n}").join(" ")
  lines = List.filled_by(12, n => "/b/n{n}: /b/n{n - 1} /b/n{n + 1} /tag/x").join("\n")
  expect stacks_in("/: /b /b/n0 /b/n1\n/b: {posts}\n{lines}\n/tag/x: /b/n0") == [posts]
}

// Returns the cards that have any of the first `count` pages.
fn cards_with_first(map: SiteMap, count: Int) -> List<List<PageId>> {
  map.deck.cards.map(card => card.pages).filter(pages => pages.any(page => page < count)).sorted()
}

fn is_placed_alike(a: SiteMap, b: SiteMap, page: PageId) -> Bool {
  (one, other) = (a.tree.parents[page], b.tree.parents[page])
  one?.from == other?.from
    and a.tree.is_footer_only(page) == b.tree.is_footer_only(page)
    and (one is none or is_main_section(a, page) == is_main_section(b, page))
}

fn expect_stacked_despite_tags(seed: u32, spurts: Spurts) {
  list = random_list(seed, spurts)
  unused = with_unused_tags(list, seed)
  before = SiteMap.of(site_from(unused))
  after = SiteMap.of(site_from(with_links_to_tags(unused, seed)))
  for page in 0..list.size {
    if not is_placed_alike(before, after, page) { return }
  }

  expect cards_with_first(after, list.size) == cards_with_first(before, list.size)
}

test "pages that keep their places are stacked the same, whichever tags they link to" (
  seed: u32,
  spurts: Spurts,
) {
  expect_stacked_despite_tags(seed, spurts)
}

test "so they are where tags move a sibling from the main menu to the footer" {
  expect_stacked_despite_tags(27, 5)
}

test "a link to a skipped page doesn't split a stack" {
  text = "/: /b /f\n/b: /b/a /b/b /b/c\n/b/a: /f\n/b/b\n/b/c\n/f: /f/x\n/f/x"
  expect stacks_in(text) == [] and stacks_in(text, "skip /f") == ["/b/a /b/b /b/c"]
}

test "a skipped page doesn't make a menu of the link beside it" {
  posts = List.filled_by(12, n => "/b/n{n}")
  lines = List.filled_by(12, n => "{posts[n]}: /by/n{n % 2} /ad/n{n % 2}")
  text: Text = "/: /b\n/b: {posts.join(" ")}\n{lines.join("\n")}\n/by/n0\n/by/n1\n/ad/n0\n/ad/n1"
  expect stacks_in(text).size == 2 and stacks_in(text, "skip /ad/*") == [posts.join(" ")]
}

test "pages that keep their places are stacked the same, whichever skipped pages they link to" (
  seed: u32,
  spurts: Spurts,
) {
  list = random_list(seed, spurts)
  unused = with_unused_tags(list, seed)

  // Three of the tags become adverts, so that the site has both.
  [before, after] = [unused, with_links_to_tags(unused, seed)].map(tagged => {
    var site = site_from(tagged)
    for at in 0..3 {
      site.pages[list.size + at].address.segments = ["ad", "n{at}"]
    }

    samples.corrected(site, "skip /ad/*")
  }) else panic("there are two")

  for page in 0..list.size {
    if not is_placed_alike(before, after, page) { return }
  }

  expect cards_with_first(after, list.size) == cards_with_first(before, list.size)
}

test "posts that share a stack still do once they're tagged, if they're still siblings" (
  blog: TaggedBlog,
) {
  plain = SiteMap.of(blog.site(tag_count: 0))
  posts = plain.site.pages[samples.page_at(plain.site, "/blog")].links.filter(
    page => plain.site.path(page).starts_with("/blog/")
  )
  stacks = plain.deck.cards.filter(card => plain.card_path(card) == "/blog/*")
  for tag_count in [1, 3, 12] {
    tagged = SiteMap.of(blog.site(Size(tag_count)))
    if not posts.all(post => is_placed_alike(plain, tagged, post)) { continue }
    for stack in stacks {
      expect tagged.deck.cards.any(card => stack.pages.all(page => card.pages.has(page)))
    }
  }
}
