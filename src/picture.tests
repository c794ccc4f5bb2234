import ./listing
import ./samples { Feature, site_with }
import ./site { Site }

// Returns the addresses in the tooltips of one kind of group.
fn drawn(svg: Str, kind: Str) -> List<List<Text>> {
  svg.split_text("<g class=\"{kind}\"><title>")
    .list()[1..]
    .map(group => { group.cut('<').0.lines().map(line => "{line}") })
}

test "every page is drawn once, and each stack shows its count" (features: List<Feature>) {
  map = SiteMap.of(site_with(features))
  svg = draw(map)
  groups = drawn(svg, "card") + drawn(svg, "stack") + drawn(svg, "orphan")
  expect groups.flat_map(paths => paths).sorted()
    == List.filled_by(map.site.pages.size, page => map.site.path(page)).sorted()

  badges = svg.split_text("×").list()[1..].map(rest => rest.cut('<').0.to_int())
  expect badges == drawn(svg, "stack").map(paths => some(Int(paths.size)))
}

test "a title or an address is only ever text" {
  list = "/ <script>&\u{1}\n  /%3C/title%3E%3Cb%3E\n/%3C/title%3E%3Cb%3E"
  svg = draw(SiteMap.of(Site.of(listing.parse(list))))
  expect svg.contains("&lt;script&gt;&amp;") and svg.contains("/&lt;/title&gt;&lt;b&gt;")
  expect not svg.contains("<script") and not svg.contains("<b>") and not svg.contains("\u{1}")
}
