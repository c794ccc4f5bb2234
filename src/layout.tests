import ./generators/dense_sites { Feature, dense_site }
import ./generators/random_sites { Spurts, random_site }
import ./helpers/samples { framed_site, site_of }
import ./phrases
import ./site { Site }

fn overlap(a: Rect, b: Rect) -> Bool {
  a.x < b.right() and b.x < a.right() and a.y < b.bottom() and b.y < a.bottom()
}

fn expect_tidy(site: Site, fixes: Str = "") {
  map = samples.corrected(site, fixes)
  layout = Layout.of(map)
  expect layout.cards.map(placed => placed.card).sorted()
    == List.filled_by(map.deck.cards.size, at => at)
  expect layout.orphans.size == map.deck.orphans.size

  on_map = layout.cards.map(placed => placed.rect) + layout.labels.map(label => label.rect)
  rects = on_map + layout.orphans
  for at, rect in rects {
    expect rect.x >= 0 and rect.right() <= layout.width and rect.bottom() <= layout.bottom
    expect rect.width >= 120 and not rects[..at].any(other => overlap(rect, other))
  }

  if layout.orphan_area is some(area) { expect not on_map.any(rect => overlap(rect, area)) }

  // A line that crossed a card would seem to lead to it.
  for connector in layout.connectors {
    for at in 1..connector.points.size {
      (a, b) = (connector.points[at - 1], connector.points[at])
      line = Rect {
        x: min(a.x, b.x),
        y: min(a.y, b.y),
        width: (a.x - b.x).abs(),
        height: (a.y - b.y).abs(),
      }

      expect not rects.any(rect => overlap(line, rect))
    }
  }
}

test "every card of a dense site has a place of its own" (features: List<Feature>) {
  expect_tidy(dense_site(features))
}

test "every card of a random site has a place of its own" (seed: u32, spurts: Spurts) {
  expect_tidy(random_site(seed, spurts))
}

test "a lone page, a deep chain and many sections are laid out with no overlap" {
  expect_tidy(site_of("/"))
  expect_tidy(site_of(List.filled_by(30, n => "/p{n}: /p{n + 1} /q{n}\n/q{n}").join("\n")))

  sections = List.filled_by(17, n => "/s{n}")
  expect_tidy(framed_site(sections.join(" "), "", "/\n/lost\n{sections.join("\n")}"))
}

test "cards and orphans that are taller for their designs don't overlap" (
  seed: u32,
  spurts: Spurts,
) {
  lost = List.filled_by(15, n => "/lost{n}").join("\n")
  expect_tidy(site_of("/: /a /b\n/a\n/b\n{lost}"), "design /lost*2 A\ndesign /a B")
  expect_tidy(random_site(seed, spurts), "design * A")
}

test "each section has a column, and the home page's slighter children share two" {
  site = framed_site("/ /a /b", "/x /y", "/: /offer /c\n/a\n/b\n/c: /c/d\n/c/d\n/offer\n/x\n/y")
  map = SiteMap.of(site)
  paths = columns(map)
    .map(column => column.cards.map(at => phrases.card_path(map, map.deck.cards[at])).join(" "))
  expect paths == ["/a", "/b", "/c /c/d", "/offer", "/x /y"]
}
