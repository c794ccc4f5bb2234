import ./corrections
import ./crawl
import ./generators/dense_sites { Feature, dense_site }
import ./generators/random_corrections { accepted_corrections }
import ./generators/random_sites { Spurts, random_list, random_site }
import ./helpers/samples { framed_site, page_at, site_from, site_of }
import ./helpers/viewer { View }
import ./phrases
import ./site { Site }

// Returns the addresses in the tooltips of one kind of shape.
fn drawn_as(view: View, kind: Str) -> List<List<Text>> {
  view.shapes.filter(shape => shape.kind == kind).map(shape => shape.pages)
}

test "every page is drawn once, and each stack shows its count" (features: List<Feature>) {
  map = SiteMap.of(dense_site(features))
  svg = draw(map)
  view = View.of(svg)
  groups = drawn_as(view, "card") + drawn_as(view, "stack") + drawn_as(view, "orphan")
  expect groups.flat_map(paths => paths).sorted()
    == List.filled_by(map.site.pages.size, page => map.site.path(page)).sorted()

  badges = svg.split_text("×").list()[1..].map(rest => rest.cut('<').0.to_int())
  expect badges == drawn_as(view, "stack").map(paths => some(Int(paths.size)))
}

fn expect_lines_from_parents(site: Site, fixes: [corrections.Correction] = []) {
  map = SiteMap.of(site, corrections: fixes)
  view = View.of(draw(map))
  var shape_of = Map<Text, Size>()
  for at, shape in view.shapes {
    for path in shape.pages { shape_of[path] = at }
  }

  var depths = Map<Size, Int>()
  for at, lines in view.parents_by_line() {
    shape = view.shapes[at]
    if shape.kind == "orphan" or shape.pages == [site.path(site.home)] {
      expect lines == []
      depths[at] = 0
      continue
    }

    holders = shape.pages.map(path => shape_of[site.path(map.tree.parent(page_at(site, path)))])
    parents = Set.of(holders.filter(holder => holder != at)).keys()
    expect parents.size == 1
    depths[at] = depths[parents[0]] + 1

    // Where the indent has run out, a line to any but the next card would cross those between.
    is_deep = depths[at] > 6
    expect lines == if is_deep and parents[0] != at - 1 { [] } else { parents }

    is_unclear = is_deep or (shape.kind == "card" and view.shapes[parents[0]].kind == "stack")
    named = shape.texts.filter_map(text => text.strip_prefix("(under ")?.trim_suffix(")"))
    expect named.size == if is_unclear { 1 } else { 0 }
    if is_unclear and shape.kind == "card" {
      expect is_shown_as(site.path(map.tree.parent(page_at(site, shape.pages[0]))), named[0], 10)
    } else if is_unclear {
      above = map.deck.cards.first_where(card => {
        card.pages.has(page_at(site, view.shapes[parents[0]].pages[0]))
      })

      expect is_shown_as(phrases.card_path(map, above else panic("it's on a card")), named[0], 9)
    }
  }
}

test "each card has one line, from its parent's card" (seed: u32, spurts: Spurts) {
  expect_lines_from_parents(random_site(seed, spurts))
}

test "each card of a corrected map has one line, from its parent's card" (
  seed: u32,
  spurts: Spurts,
) {
  site = random_site(seed, spurts)
  expect_lines_from_parents(site, accepted_corrections(site, seed))
}

test "lines come from parents in a deep chain, on a deep stack and in a third row of columns" {
  expect_lines_from_parents(random_site(2950120, 10))

  chain = List.filled_by(12, n => "/p{n}: /p{n + 1} /q{n}\n/q{n}")
  expect_lines_from_parents(site_of(chain.join("\n")))

  sections = List.filled_by(17, n => "/s{n}")
  pages = "/: /offer\n/offer\n/legal\n/lost\n{sections.join("\n")}"
  expect_lines_from_parents(framed_site(sections.join(" "), "/legal", pages))
}

test "a parent's long address keeps the end that tells it from its neighbors" {
  chain = List.filled_by(9, n => "/documentation/chapter-{n}: /documentation/chapter-{n + 1}")
  view = View.of(draw(SiteMap.of(site_of(chain.join("\n")))))
  expect view.shapes[8].texts.last() == "(under …ion/chapter-7)"
}

// A long address may lose its start. The narrowest card has room for 10 letters of a parent's,
// and the narrowest stack for 9.
fn is_shown_as(path: Str, shown: Str, min_kept: Int = 12) -> Bool {
  shown == path
    or (shown.strip_prefix("…") is some(end) and path.ends_with(end) and end.size >= min_kept)
}

test "each card, stack and orphan shows its own pages" (seed: u32, spurts: Spurts) {
  list = random_list(seed, spurts)
  titles = Map.of(list, entry => (entry.address, entry.title))
  map = SiteMap.of(site_from(list))
  view = View.of(draw(map))
  expect view.shapes.flat_map(shape => shape.pages).sorted() == titles.keys().sorted()

  for shape in view.shapes {
    if shape.kind != "stack" {
      expect shape.pages.size == 1 and shape.texts[0] == titles[shape.pages[0]]
      expect is_shown_as(shape.pages[0], shape.texts[1])
      continue
    }

    var examples = shape.pages.map(path => titles[path])
    if examples.size > 4 { examples = examples[..3] + ["and {examples.size - 3} more"] }
    expect shape.texts[0] == "×{shape.pages.size}" and shape.texts[3..][..examples.size] == examples
  }

  (stacks, orphans) = (drawn_as(view, "stack"), drawn_as(view, "orphan"))
  expect orphans.map(pages => pages[0]) == map.deck.orphans.map(page => list[page].address)

  // The sum in the heading counts what's drawn.
  expect view.texts[1].words().filter_map(word => word.to_int()) == [
    list.size,
    drawn_as(view, "card").size,
    stacks.sum(pages => pages.size),
    stacks.size,
    orphans.size,
  ]
}

test "the picture has both sums, every design's count, and its name on each of its shapes" {
  site = site_of("/: /s /f /x\n/s: /p/a /p/b /p/c\n/p/a\n/p/b\n/p/c\n/p/old\n/f\n/x\n/lost")
  view = View.of(draw(samples.corrected(site, "design /p/* Product\nskip /f\ndesign /s List")))
  expect view.texts[1..3] == [
    "9 pages = 3 cards + 3 in 1 stack + 2 orphans + 1 skipped",
    "5 designs = 2 named + 3 unnamed",
  ]
  expect view.texts.last_items(3) == ["Designs", "Product: 4 pages", "List: 1 page"]
  expect view.shapes.map(shape => "{shape.pages[0]} {shape.texts[shape.texts.size - 1]}")
    == ["/ /", "/s List", "/p/a Product", "/x /x", "/p/old Product", "/lost /lost"]
}

test "a corrected map draws all but the skipped pages, each with its own design" (
  seed: u32,
  spurts: Spurts,
) {
  site = random_site(seed, spurts)
  map = SiteMap.of(site, corrections: accepted_corrections(site, seed))
  shapes = View.of(draw(map)).shapes
  expect shapes.flat_map(shape => shape.pages.map(path => page_at(site, path))).sorted()
    == site.page_ids().filter(page => not map.deck.skipped.has(page))

  for shape in shapes {
    name = shape.texts.first_where(text => text is "D0" | "D1" | "D2")
    expect shape.pages.all(path => map.designs.get(page_at(site, path)) == name)
  }
}

test "no design is left out of the list, and a long name leaves room for its count" {
  site = site_of(List.filled_by(40, n => "/p{n}").join("\n"))
  fixes = List.filled_by(40, n => "design /p{n} {n} {"long ".repeat(100)}").join("\n")
  for n, text in View.of(draw(samples.corrected(site, fixes))).texts.last_items(40) {
    expect text.starts_with("{n} long") and text.ends_with("…: 1 page")
  }
}

test "a title or an address is only ever text" {
  list = "/ <script>&\u{1}\n  /%3C/title%3E%3Cb%3E\n/%3C/title%3E%3Cb%3E"
  svg = draw(SiteMap.of(Site.of(crawl.parse(list))))
  expect svg.contains("&lt;script&gt;&amp;") and svg.contains("/&lt;/title&gt;&lt;b&gt;")
  expect not svg.contains("<script") and not svg.contains("<b>") and not svg.contains("\u{1}")
}

table Piece | text: Str {
  script    | "<script>alert(1)</script>"
  closing   | "</title></text></g></svg>"
  handler   | "\" onload=\"alert(1)' onclick='"
  entities  | "&amp;&x;&#0;&"
  sections  | "]]><!--<![CDATA[<?x"
  controls  | "\u{0}\u{1}\u{b}\u{1b}\u{7f}\u{85}"
  breaks    | "\r\n\t\u{2028}"
  forbidden | "\u{fffe}\u{ffff}"
  backward  | "\u{202e}\u{2067}"
  wide      | "界😀W"
}

type Pieces = List<(Piece, u8)> where it.size <= 4

// A site with `words` in its host and in every title and address: on cards, in a stack, in a
// parent's name, on orphans, and in the menu and the footer.
fn site_saying(words: Str) -> Site {
  var site = framed_site(
    "/ /s /t",
    "/f /g",
    """
      /: /offer
      /s: /s/a /s/b /s/c
      /s/a: /p/x
      /s/b: /p/y
      /s/c: /p/z
      /p/x: /offer
      {"/p/y /p/z /t /f /g /offer /lost /gone".replace(" ", "\n")}
      """,
  )

  for at, edit page in site.pages {
    page.address.host = "h{words}"
    for edit name in page.address.segments { name.add(words) }
    if at % 2 == 0 { page.title = "T{words}" }
  }

  site
}

fn tags_of(svg: Str) -> List<Text> { svg.split('<').map(part => "{part.cut('>').0}") }

// The same site, where every page has a design with `words` in its name.
fn designed_saying(words: Str) -> SiteMap {
  named = corrections.Correction { line: 1, pattern: "*", action: :design(name: "D{words}") }
  SiteMap.of(site_saying(words), corrections: [named])
}

fn expect_harmless(words: Str) {
  expect_like(SiteMap.of(site_saying(words)), SiteMap.of(site_saying("x")))
  expect_like(designed_saying(words), designed_saying("x"))
}

fn expect_like(map: SiteMap, plain_map: SiteMap) {
  (svg, plain) = (draw(map), draw(plain_map))
  expect tags_of(svg) == tags_of(plain) and svg.count(">") == plain.count(">")
  expect svg.count("\n") == plain.count("\n")
  for rest in svg.split('&').list()[1..] {
    expect rest.cut(';').0 is "lt" | "gt" | "amp" | "quot" | "#39"
  }

  for c in svg.chars {
    expect c is not '\u{0}'..='\u{9}' | '\u{b}'..='\u{1f}' | '\u{fffe}' | '\u{ffff}' | '\u{202e}'
  }

  // What's drawn has to fit, and not just what it was made from.
  view = View.of(svg)
  for shape in view.shapes {
    expect shape.texts.all(text => small_font.width(text) <= shape.rect.width)
  }

  expect view.texts.all(text => body_font.width(text) <= Layout.of(plain_map).width)
}

test "nothing that a client wrote changes the markup or runs off its card" (pieces: Pieces) {
  expect_harmless(pieces.map(((piece, times)) => piece.text.repeat(1 + Int(times))).join(""))
}

test "arbitrary text changes no markup and stays on its card" (words: Text) {
  expect_harmless("x{words}")
}

test "the hostile site has client text in every place that shows any" {
  view = View.of(draw(SiteMap.of(site_saying("<"))))
  expect view.texts.filter(text => text.contains("<"))
    == ["Site map of h<", "T< · S< · T<", "F< · T<"]
  expect view.shapes.any(shape => shape.kind == "stack" and shape.texts.has("/s</*"))
  expect view.shapes.any(shape => shape.texts.has("(under /s</c<)"))
  expect drawn_as(view, "orphan") == [["/lost<"], ["/gone<"]]
}
