// Checks corrected maps and refusals against a plain model of the rules for corrections. The model
// only takes the kinds of link from the program, and which pages hang from footers without moves.
import ./amended { drafts }
import ./corrections { Correction, Refusal }
import ./grown { Spurts, grown_site }
import ./navigation { Link, Navigation }
import ./outline
import ./samples { Feature, page_at, site_with }
import ./site { PageId, Site }
import ./site_map { SiteMap }

// `takers` has the move that takes each page, and `bad_lines` those that take no page or skip home.
data Model {
  site: Site,
  links: List<List<Link>>,
  matched: Set<PageId> = Set(),
  on_map: Set<PageId> = Set(),
  skipped: Set<PageId> = Set(),
  takers: Map<PageId, Correction> = Map(),
  designs: Map<PageId, Text> = Map(),
  bad_lines: Set<Int> = Set(),
}

fn Model.matches(self, pattern: Str, page: PageId) -> Bool {
  start = pattern.strip_suffix("*") else return @site.path(page) == pattern
  @site.path(page).starts_with(start)
}

fn Model.reachable(self, can_follow: fn(PageId, Link) -> Bool) -> Set<PageId> {
  var pages = Set.of([@site.home]), count = 0
  while pages.size > count {
    count = pages.size
    for from in pages.keys() {
      pages.extend(@links[from].filter(link => can_follow(from, link)).map(link => link.to))
    }
  }

  pages
}

fn Model.can_hang(self, page: PageId, from: PageId, move: Correction) -> Bool {
  move.action is :move(under) and @matches(under, from) and @site.pages[from].links.has(page)
}

fn Model.of(site: Site, lines: [Correction]) -> Model {
  var model = Model { site, links: Navigation.of(site).links }
  for skip in lines.filter(each => each.action is :skip) {
    taken = site.page_ids()
      .filter(page => model.matches(skip.pattern, page) and not model.matched.has(page))
    if taken.is_empty() or taken.has(site.home) { model.bad_lines.add(skip.line) }
    model.matched.extend(taken)
  }

  model.on_map = model.reachable((_, link) => not model.matched.has(link.to))
  model.skipped = model.matched.union(model.reachable((_, _) => true).difference(model.on_map))

  for each in lines.filter(each => each.action is not :skip) {
    count = model.takers.size + model.designs.size
    for page in site.page_ids() {
      if model.skipped.has(page) or not model.matches(each.pattern, page) { continue }
      if each.action is :design(name) {
        if not model.designs.has(page) { model.designs[page] = name }
      } else if page != site.home and not model.takers.has(page) {
        if model.on_map.any(from => model.can_hang(page, from, each)) { model.takers[page] = each }
      }
    }

    if model.takers.size + model.designs.size == count { model.bad_lines.add(each.line) }
  }

  model
}

// Returns the pages that the moves up to a line leave with no way in, or none but by footer links
// to `off_footer`.
fn Model.stranded(self, line: Int, off_footer: Set<PageId>) -> Set<PageId> {
  @on_map.difference(@reachable((from, link) => {
    if @skipped.has(link.to) or (link.kind == :footer and off_footer.has(link.to)) { return false }
    move = @takers.get(link.to) else return true
    move.line > line or @can_hang(link.to, from, move)
  }))
}

fn off_footer(site: Site, lines: [Correction]) -> Set<PageId> {
  unmoved = SiteMap.of(site, corrections: lines.filter(each => each.action is :skip)).tree
  Set.of(site.page_ids().filter(page => not unmoved.is_footer_only(page)))
}

fn expect_fair_refusal(model: Model, lines: [Correction], refusal: Refusal) {
  match refusal.reason {
    :cuts_off(path) => {
      expect model.stranded(refusal.line, Set()).has(page_at(model.site, path))
      expect model.stranded(refusal.line - 1, Set()).is_empty()
    }
    :needs_footer(path) => {
      (page, kept_off) = (page_at(model.site, path), off_footer(model.site, lines))
      expect model.stranded(refusal.line - 1, kept_off).is_empty()
      expect model.on_map.any(
        from => model.links[from].any(link => link.to == page and link.kind != :footer)
      )
      expect if kept_off.has(page) {
        model.stranded(refusal.line, kept_off).has(page)
      } else {
        model.takers.has(page)
      }
    }
    else => expect model.bad_lines.has(refusal.line)
  }
}

fn is_below(map: SiteMap, page: PageId, top: PageId) -> Bool {
  page == top or (page != map.site.home and is_below(map, map.tree.parent(page), top))
}

fn expect_obeyed(model: Model, lines: [Correction], map: SiteMap) {
  (site, deck) = (model.site, map.deck)
  expect model.bad_lines.is_empty()
  expect deck.cards.flat_map(card => card.pages).sorted() == model.on_map.keys().sorted()
  expect deck.skipped == model.skipped.keys().sorted() and map.matched_by_skips == model.matched
  expect deck.orphans == SiteMap.of(site).deck.orphans.filter(page => not model.matched.has(page))
  expect map.navigation == Navigation.of(site) and map.designs == model.designs

  kept_off = off_footer(site, lines)
  for page in model.on_map.filter(page => page != site.home) {
    from = map.tree.parent(page)
    link = model.links[from].first_where(link => link.to == page) else panic("its parent links")
    expect model.on_map.has(from) and map.tree.is_footer_only(page) == (link.kind == :footer)
    if model.takers.get(page) is some(move) { expect model.can_hang(page, from, move) }
    if link.kind != :footer { continue }

    expect not kept_off.has(page)
    for other in model.on_map {
      if model.links[other].any(way => way.to == page and way.kind != :footer) {
        expect is_below(map, other, page)
      }
    }
  }
}

// The sum of designs is counted again from the outline's own lines.
fn expect_designs_counted(model: Model, text: Str) {
  sections = text.split_text("\n\n").map(section => section.lines())
  orphans = sections.filter(lines => lines[0] == "Orphans:").flat_map(lines => lines[1..])
  shapes = sections[1].filter(line => not line.trim_start().starts_with("| ")) + orphans
  (named, unnamed) =
    (Set.of(model.designs.values()).size, shapes.count(line => not line.contains("[design: ")))
  expect sections[0][1..].flat_map(sum => sum.words().filter_map(word => word.to_int()))
    == if named == 0 { [] } else { [named + unnamed, named, unnamed] }
}

// Returns what became of each draft.
fn check_drafts(site: Site, seed: u32) -> List<Text> {
  drafts(site, seed).map(lines => {
    model = Model.of(site, lines)
    map = SiteMap.of(site, corrections: lines) catch refusal {
      expect_fair_refusal(model, lines, refusal)
      return "{"{refusal.reason}".cut('(').0}"
    }

    expect_obeyed(model, lines, map)
    expect_designs_counted(model, outline.write(map))
    is_mixed =
      model.skipped.size > model.matched.size and model.takers.size > 0 and model.designs.size > 0
    if is_mixed { "all three obeyed" } else { "obeyed" }
  })
}

test "corrections are obeyed in full, or refused by a line that's at fault" (
  seed: u32,
  spurts: Spurts,
) {
  _ = check_drafts(grown_site(seed, spurts), seed)
}

test "so they are on small sites with many links" (seed: u32, features: List<Feature>) {
  _ = check_drafts(site_with(features), seed)
}

test "the drafts meet every kind of refusal" {
  var outcomes = Set<Text>()
  for seed in 0..60 {
    outcomes.extend(check_drafts(grown_site(u32(seed), 4), u32(seed)))
  }

  expect outcomes.keys().sorted().join(", ")
    == "all three obeyed, cuts_off, designs_no_page, moves_no_page, needs_footer, obeyed, skips_home, skips_no_page"
}
