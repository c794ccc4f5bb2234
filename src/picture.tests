import ./grown { Spurts, grown_list, grown_site, site_from }
import ./listing
import ./samples { Feature, framed_site, page_at, site_of, site_with }
import ./site { Site }
import ./viewer { View }

// Returns the addresses in the tooltips of one kind of group.
fn drawn(svg: Str, kind: Str) -> List<List<Text>> {
  svg.split_text("<g class=\"{kind}\"><title>")
    .list()[1..]
    .map(group => { group.cut('<').0.lines().map(line => "{line}") })
}

test "every page is drawn once, and each stack shows its count" (features: List<Feature>) {
  map = SiteMap.of(site_with(features))
  svg = draw(map)
  groups = drawn(svg, "card") + drawn(svg, "stack") + drawn(svg, "orphan")
  expect groups.flat_map(paths => paths).sorted()
    == List.filled_by(map.site.pages.size, page => map.site.path(page)).sorted()

  badges = svg.split_text("×").list()[1..].map(rest => rest.cut('<').0.to_int())
  expect badges == drawn(svg, "stack").map(paths => some(Int(paths.size)))
}

fn expect_lines_from_parents(site: Site) {
  map = SiteMap.of(site)
  view = View.of(draw(map))
  var shape_of = Map<Text, Size>()
  for at, shape in view.shapes {
    for path in shape.pages { shape_of[path] = at }
  }

  var depths = Map<Size, Int>()
  for at, lines in view.parents_by_line() {
    shape = view.shapes[at]
    if shape.kind == "orphan" or shape.pages == [site.path(site.home)] {
      expect lines == []
      depths[at] = 0
      continue
    }

    holders = shape.pages.map(path => shape_of[site.path(map.tree.parent(page_at(site, path)))])
    parents = Set.of(holders.filter(holder => holder != at)).keys()
    expect parents.size == 1
    depths[at] = depths[parents[0]] + 1

    // Where the indent has run out, a line to any but the next card would cross those between.
    is_deep = depths[at] > 6
    expect lines == if is_deep and parents[0] != at - 1 { [] } else { parents }

    is_unclear = is_deep or (shape.kind == "card" and view.shapes[parents[0]].kind == "stack")
    named = shape.texts.filter_map(text => text.strip_prefix("(under ")?.trim_suffix(")"))
    expect named.size == if is_unclear { 1 } else { 0 }
    if is_unclear and shape.kind == "card" {
      expect is_shown_as(site.path(map.tree.parent(page_at(site, shape.pages[0]))), named[0], 10)
    } else if is_unclear {
      above = map.deck.cards.first_where(card => {
        card.pages.has(page_at(site, view.shapes[parents[0]].pages[0]))
      })

      expect is_shown_as(map.card_path(above else panic("it's on a card")), named[0], 9)
    }
  }
}

test "each card has one line, from its parent's card" (seed: u32, spurts: Spurts) {
  expect_lines_from_parents(grown_site(seed, spurts))
}

test "so it does in a deep chain, on a deep stack, and in a third row of columns" {
  expect_lines_from_parents(grown_site(2950120, 10))

  chain = List.filled_by(12, n => "/p{n}: /p{n + 1} /q{n}\n/q{n}")
  expect_lines_from_parents(site_of(chain.join("\n")))

  sections = List.filled_by(17, n => "/s{n}")
  pages = "/: /offer\n/offer\n/legal\n/lost\n{sections.join("\n")}"
  expect_lines_from_parents(framed_site(sections.join(" "), "/legal", pages))
}

test "a parent's long address keeps the end that tells it from its neighbors" {
  chain = List.filled_by(9, n => "/documentation/chapter-{n}: /documentation/chapter-{n + 1}")
  view = View.of(draw(SiteMap.of(site_of(chain.join("\n")))))
  expect view.shapes[8].texts.last() == "(under …ion/chapter-7)"
}

// A long address may lose its start. The narrowest card has room for 10 letters of a parent's,
// and the narrowest stack for 9.
fn is_shown_as(path: Str, shown: Str, min_kept: Int = 12) -> Bool {
  shown == path
    or (shown.strip_prefix("…") is some(end) and path.ends_with(end) and end.size >= min_kept)
}

test "each card, stack and orphan shows its own pages" (seed: u32, spurts: Spurts) {
  list = grown_list(seed, spurts)
  titles = Map.of(list, entry => (entry.address, entry.title))
  map = SiteMap.of(site_from(list))
  view = View.of(draw(map))
  expect view.shapes.flat_map(shape => shape.pages).sorted() == titles.keys().sorted()

  for shape in view.shapes {
    if shape.kind != "stack" {
      expect shape.pages.size == 1 and shape.texts[0] == titles[shape.pages[0]]
      expect is_shown_as(shape.pages[0], shape.texts[1])
      continue
    }

    var examples = shape.pages.map(path => titles[path])
    if examples.size > 4 { examples = examples[..3] + ["and {examples.size - 3} more"] }
    expect shape.texts[0] == "×{shape.pages.size}" and shape.texts[3..][..examples.size] == examples
  }

  (stacks, orphans) = (drawn_as(view, "stack"), drawn_as(view, "orphan"))
  expect orphans.map(pages => pages[0]) == map.deck.orphans.map(page => list[page].address)

  // The sum in the heading counts what's drawn.
  expect view.texts[1].words().filter_map(word => word.to_int()) == [
    list.size,
    drawn_as(view, "card").size,
    stacks.sum(pages => pages.size),
    stacks.size,
    orphans.size,
  ]
}

fn drawn_as(view: View, kind: Str) -> List<List<Text>> {
  view.shapes.filter(shape => shape.kind == kind).map(shape => shape.pages)
}

test "a title or an address is only ever text" {
  list = "/ <script>&\u{1}\n  /%3C/title%3E%3Cb%3E\n/%3C/title%3E%3Cb%3E"
  svg = draw(SiteMap.of(Site.of(listing.parse(list))))
  expect svg.contains("&lt;script&gt;&amp;") and svg.contains("/&lt;/title&gt;&lt;b&gt;")
  expect not svg.contains("<script") and not svg.contains("<b>") and not svg.contains("\u{1}")
}
