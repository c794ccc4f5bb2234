import ./helpers/samples { site_of }

fn captions(text: Str) -> List<Caption> {
  map = SiteMap.of(site_of(text))
  map.deck.cards.map(card => card_caption(map, card))
}

test "a page with no title is named from its address" {
  titles = captions(
    "/\n/ Start: /écoles_d-art.html /page/2 /a?id=7\n/écoles_d-art.html\n/page/2\n/a?id=7"
  ).map(caption => caption.title)
  expect titles == ["Start", "Écoles d art", "Page 2", "id=7"]
}

test "a stack is named for its folder, and gives examples" {
  posts = "/blog/a /blog/b /blog/c /blog/d /blog/e"
  expect captions("/: {posts}\n{posts.replace(" ", "\n")}")[1]
    == Caption { title: "Blog pages", path: "/blog/*", notes: ["A", "B", "C", "and 2 more"] }
  expect captions("/: /news/a /news/b /news/c\n/news/a\n/news/b\n/news/c")[1]
    == Caption { title: "News", path: "/news/*", notes: ["A", "B", "C"] }
}

test "a stack is only called numbered pages if they all are" {
  site = site_of("/: /b\n/b: /b/page/2 /b/x /b/y\n/b/page/2\n/b/x\n/b/y")
  map = samples.corrected(site, "design /b/* Post")
  expect card_caption(map, map.deck.cards[2]).title == "B pages"
}

test "a card below a stack says which of its pages it's under" {
  text = "/: /s\n/s: /s/a /s/b /s/c\n/s/a: /p/x\n/s/b: /p/y\n/s/c: /p/z\n/p/x: /\n/p/y\n/p/z"
  expect captions(text).last()?.fitted_notes(Font { size: 10 }, 100) == ["(under /s/c)"]
}

test "text is cut to fit, at the end of a title and the start of an address" {
  font = Font { size: 10 }
  expect font.fit("short", 40) == "short"
  expect font.fit("one two three", 50) == "one two…"
  expect font.fit_end("/one/two/three", 50) == "…o/three"
}

test "control characters are measured as what's drawn for them" {
  font = Font { size: 10 }
  expect font.fit("\u{1}".repeat(150), 40) == "\u{fffd}\u{fffd}\u{fffd}…"
  expect font.fit_end("\u{1}".repeat(150), 40) == "…\u{fffd}\u{fffd}\u{fffd}"
}

test "text can't mirror what follows it, but keeps the marks that Hebrew and Arabic need" {
  expect legible("a\u{202e}b\u{2067}") == "ab" and legible("שלום!\u{200f}") == "שלום!\u{200f}"
}

test "cut text is never too wide" (text: Text, extra_width: u8, is_bold: Bool) {
  (font, width) = (Font { size: 12, is_bold }, 20 + Int(extra_width))
  expect font.width(font.fit(text, width)) <= width
  expect font.width(font.fit_end(text, width)) <= width
}

test "a long run of invisible characters is cut in one pass" {
  padding = "\u{200b}".repeat(100_000)
  expect Font { size: 10 }.fit("{padding}one two three", 50) == "{padding}one two…"
}
