// Checks corrected maps and refusals against a plain model of the rules for corrections. The model
// only takes the kinds and ranks of links from the program, and which pages hang from footers
// without moves or leaves.
import random
import ../corrections { Correction, Refusal }
import ../generators/dense_sites { Feature, dense_site }
import ../generators/random_corrections { accepted_corrections, drafts }
import ../generators/random_sites { Spurts, random_site }
import ../helpers/samples { list_of, page_at }
import ../link { Link }
import ../navigation { Navigation }
import ../outline
import ../picture
import ../plausibility
import ../site { PageId, Site }
import ../site_map { SiteMap }

const last_line = Int.max_value()

// `leaves` and `takers` have the leaf line and the move that take each page. `bad_lines` take no
// page, or take the home page.
data Model {
  site: Site,
  links: List<List<Link>>,
  matched: Set<PageId> = Set(),
  on_map: Set<PageId> = Set(),
  skipped: Set<PageId> = Set(),
  leaves: Map<PageId, Int> = Map(),
  takers: Map<PageId, Correction> = Map(),
  designs: Map<PageId, Text> = Map(),
  bad_lines: Set<Int> = Set(),
}

fn Model.matches(self, pattern: Str, page: PageId) -> Bool {
  start = pattern.strip_suffix("*") else return @site.path(page) == pattern
  @site.path(page).starts_with(start)
}

fn Model.reachable(self, can_follow: fn(PageId, Link) -> Bool) -> Set<PageId> {
  var pages = Set.of([@site.home]), count = 0
  while pages.size > count {
    count = pages.size
    for from in pages.keys() {
      pages.extend(@links[from].filter(link => can_follow(from, link)).map(link => link.to))
    }
  }

  pages
}

fn Model.can_hang(self, page: PageId, from: PageId, move: Correction) -> Bool {
  move.action is :move(under) and @matches(under, from) and @site.pages[from].links.has(page)
}

// Says whether the leaves up to a line keep a page from hanging from `from`.
fn Model.is_barred(self, page: PageId, from: PageId, line: Int = last_line) -> Bool {
  (list, above) = (list_of(@site.path(page)), @site.path(from))
  is_own_page = list is some(name) and (name == above or list_of(above) == name)
  @leaves.get(from) is some(taken_at) and taken_at <= line and not is_own_page
}

fn Model.of(site: Site, lines: [Correction]) -> Model {
  var model = Model { site, links: Navigation.of(site).links }
  for skip in lines.filter(each => each.action is :skip) {
    taken = site.page_ids()
      .filter(page => model.matches(skip.pattern, page) and not model.matched.has(page))
    if taken.is_empty() or taken.has(site.home) { model.bad_lines.add(skip.line) }
    model.matched.extend(taken)
  }

  model.on_map = model.reachable((_, link) => not model.matched.has(link.to))
  model.skipped = model.matched.union(model.reachable((_, _) => true).difference(model.on_map))

  for leaf in lines.filter(each => each.action is :leaf) {
    taken = site.page_ids().filter(page => {
      model.matches(leaf.pattern, page)
        and not model.skipped.has(page)
        and not model.leaves.has(page)
    })

    if taken.is_empty() or taken.has(site.home) { model.bad_lines.add(leaf.line) }
    for page in taken { model.leaves[page] = leaf.line }
  }

  for each in lines.filter(each => each.action is :move(_) | :design(_)) {
    count = model.takers.size + model.designs.size
    for page in site.page_ids() {
      if model.skipped.has(page) or not model.matches(each.pattern, page) { continue }
      if each.action is :design(name) {
        if not model.designs.has(page) { model.designs[page] = name }
      } else if page != site.home and not model.takers.has(page) {
        if model.on_map.any(
          from => model.can_hang(page, from, each) and not model.is_barred(page, from)
        ) {
          model.takers[page] = each
        }
      }
    }

    if model.takers.size + model.designs.size == count { model.bad_lines.add(each.line) }
  }

  model
}

// The last leaf line and the last move that are obeyed.
data UpTo { leaf: Int, move: Int }

// Returns the pages that some lines leave with no way in, or none but by footer links to
// `off_footer`.
fn Model.stranded(self, up_to: UpTo, off_footer: Set<PageId>) -> Set<PageId> {
  @on_map.difference(@reachable((from, link) => {
    if @skipped.has(link.to) or (link.role is :footer(_) and off_footer.has(link.to)) {
      return false
    }

    if @is_barred(link.to, from, up_to.leaf) { return false }
    move = @takers.get(link.to) else return true
    move.line > up_to.move or @can_hang(link.to, from, move)
  }))
}

fn off_footer(site: Site, lines: [Correction]) -> Set<PageId> {
  unmoved = SiteMap.of(site, corrections: lines.filter(each => each.action is :skip)).tree
  Set.of(site.page_ids().filter(page => not unmoved.is_footer_only(page)))
}

fn expect_fair_refusal(model: Model, lines: [Correction], refusal: Refusal) {
  is_leaf = lines.any(each => each.line == refusal.line and each.action is :leaf)
  [before, after] = [refusal.line - 1, refusal.line].map(line => {
    if is_leaf { UpTo { leaf: line, move: 0 } } else { UpTo { leaf: last_line, move: line } }
  }) else panic("there are two")

  match refusal.reason {
    :cuts_off(path) => {
      expect model.stranded(after, Set()).has(page_at(model.site, path))
      expect model.stranded(before, Set()).is_empty()
    }
    :needs_footer(path) => {
      (page, kept_off) = (page_at(model.site, path), off_footer(model.site, lines))
      expect model.stranded(before, kept_off).is_empty()
      expect model.on_map.any(
        from => model.links[from].any(link => link.to == page and link.role is not :footer(_))
      )
      expect if kept_off.has(page) {
        model.stranded(after, kept_off).has(page)
      } else {
        model.takers.has(page) or model.on_map.any(from => {
          model.is_barred(page, from, after.leaf)
            and model.links[from].any(link => link.to == page and link.role is not :footer(_))
        })
      }
    }
    else => expect model.bad_lines.has(refusal.line)
  }
}

fn is_below(map: SiteMap, page: PageId, top: PageId) -> Bool {
  page == top or (page != map.site.home and is_below(map, map.tree.parent(page), top))
}

fn expect_obeyed(model: Model, lines: [Correction], map: SiteMap) {
  (site, deck) = (model.site, map.deck)
  expect model.bad_lines.is_empty()
  expect deck.cards.flat_map(card => card.pages).sorted() == model.on_map.keys().sorted()
  expect deck.skipped == model.skipped.keys().sorted() and map.matched_by_skips == model.matched
  expect deck.orphans == SiteMap.of(site).deck.orphans.filter(page => not model.matched.has(page))
  expect map.navigation == Navigation.of(site) and map.designs == model.designs
  expect Map.of_pairs(map.leaves.map((page, leaf) => (page, leaf.line))) == model.leaves

  kept_off = off_footer(site, lines)
  for page in model.on_map.filter(page => page != site.home) {
    from = map.tree.parent(page)
    link = model.links[from].first_where(link => link.to == page) else panic("its parent links")
    expect model.on_map.has(from) and map.tree.is_footer_only(page) == (link.role is :footer(_))
    expect not model.is_barred(page, from)
    if model.takers.get(page) is some(move) { expect model.can_hang(page, from, move) }
    if link.role is not :footer(_) { continue }

    expect not kept_off.has(page)
    for other in model.on_map {
      if model.links[other].any(way => way.to == page and way.role is not :footer(_)) {
        expect is_below(map, other, page)
      }
    }
  }
}

// Lower is better.
fn standing(map: SiteMap, page: PageId) -> (Bool, Int) {
  offer = (map.tree.parents[page] else panic("it has a parent")).offer
  (offer.is_footer, offer.rank)
}

// Any better link to a page is one that a line rules out, or is in that page's own branch.
fn expect_best_parents(model: Model, map: SiteMap) {
  for from, offers in plausibility.offers(model.site, map.navigation, model.matched) {
    if not model.on_map.has(from) { continue }
    for offer in offers {
      page = offer.to
      if model.skipped.has(page) or model.is_barred(page, from) or is_below(map, from, page) {
        continue
      }

      if model.takers.get(page) is some(move) and not model.can_hang(page, from, move) { continue }
      expect standing(map, page) <= (offer.is_footer, offer.rank)
    }
  }
}

// The sum of designs is counted again from the outline's own lines.
fn expect_designs_counted(model: Model, text: Str) {
  sections = text.split_text("\n\n").map(section => section.lines())
  orphans = sections.filter(lines => lines[0] == "Orphans:").flat_map(lines => lines[1..])
  shapes = sections[1].filter(line => not line.trim_start().starts_with("| ")) + orphans
  (named, unnamed) =
    (Set.of(model.designs.values()).size, shapes.count(line => not line.contains("[design: ")))
  expect sections[0][1..].flat_map(sum => sum.words().filter_map(word => word.to_int()))
    == if named == 0 { [] } else { [named + unnamed, named, unnamed] }
}

// Returns what became of each draft.
fn check_drafts(site: Site, seed: u32) -> List<Text> {
  drafts(site, seed).map(lines => {
    model = Model.of(site, lines)
    map = SiteMap.of(site, corrections: lines) catch refusal {
      expect_fair_refusal(model, lines, refusal)
      return "{"{refusal.reason}".cut('(').0}"
    }

    expect_obeyed(model, lines, map)
    expect_best_parents(model, map)
    expect_designs_counted(model, outline.write(map))
    is_mixed = model.skipped.size > model.matched.size
      and model.takers.size > 0
      and model.designs.size > 0
      and model.leaves.size > 0
    if is_mixed { "all four obeyed" } else { "obeyed" }
  })
}

test "corrections are obeyed in full, or refused by a line that's at fault" (
  seed: u32,
  spurts: Spurts,
) {
  _ = check_drafts(random_site(seed, spurts), seed)
}

test "corrections to a dense site are obeyed in full, or refused by a line that's at fault" (
  seed: u32,
  features: List<Feature>,
) {
  _ = check_drafts(dense_site(features), seed)
}

test "the drafts meet every kind of refusal" {
  var outcomes = Set<Text>()
  for seed in 0..60 {
    outcomes.extend(check_drafts(random_site(u32(seed), 4), u32(seed)))
  }

  expect outcomes.keys().sorted().join(", ")
    == "all four obeyed, cuts_off, designs_no_page, makes_home_a_leaf, makes_no_leaf, moves_no_page, needs_footer, obeyed, skips_home, skips_no_page"
}

// Returns both outputs, or none if the lines are refused.
fn outputs(site: Site, lines: [Correction]) -> (Text, Text)? {
  numbered = List.filled_by(lines.size, at => Correction { ..lines[at], line: at + 1 })
  map = SiteMap.of(site, corrections: numbered) catch _ { return none }
  (outline.write(map), picture.draw(map))
}

// Deals the leaf lines among the others. Each keeps its order.
fn with_leaves_anywhere(lines: [Correction], edit rng: random.Rng) -> List<Correction> {
  var dealt = lines.filter(each => each.action is not :leaf), at = 0
  for leaf in lines.filter(each => each.action is :leaf) {
    at = rng.between(at, dealt.size)
    dealt.insert(at, leaf)
    at += 1
  }

  dealt
}

test "the map is the same wherever the leaf lines stand" (
  seed: u32,
  spurts: Spurts,
  features: List<Feature>,
) {
  var rng = random.new(seed)
  for site in [random_site(seed, spurts), dense_site(features)] {
    for lines in drafts(site, seed).last_items(3) {
      expect outputs(site, with_leaves_anywhere(lines, edit rng)) == outputs(site, lines)
    }
  }
}

fn leaf_line(site: Site, page: PageId) -> Correction {
  Correction { line: 99, pattern: site.path(page), action: :leaf }
}

test "making leaves of all the pages with no children changes nothing" (
  seed: u32,
  spurts: Spurts,
  features: List<Feature>,
) {
  for site in [random_site(seed, spurts), dense_site(features)] {
    lines = accepted_corrections(site, seed).filter(each => each.action is not :leaf)
    map = SiteMap.of(site, corrections: lines) catch _ { continue }
    children = map.tree.children()
    childless = site.page_ids().filter(
      page => page != site.home and children[page].is_empty() and not map.deck.skipped.has(page)
    )
    expect outputs(site, lines + childless.map(page => leaf_line(site, page)))
      == outputs(site, lines)
  }
}

test "a page that wasn't below a leaf only takes a better parent, from its old branch" (
  features: List<Feature>,
) {
  site = dense_site(features)
  before = SiteMap.of(site)
  for leaf in 1..site.pages.size {
    after = SiteMap.of(site, corrections: [leaf_line(site, leaf)]) catch _ { continue }
    for page in 1..site.pages.size {
      from = before.tree.parents[page]?.from else continue
      if is_below(before, from, leaf) or after.tree.parent(page) == from { continue }
      expect standing(after, page) < standing(before, page)
        and is_below(before, after.tree.parent(page), page)
    }
  }
}
