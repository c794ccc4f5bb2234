// The site map as text, which names every page.
import printf
import ./cards { Card }
import ./phrases { bar_name }
import ./site { PageId }
import ./site_map { SiteMap }

pub fn write(map: SiteMap) -> Text {
  var lines: List<Text> = [phrases.summary(map)]
  if phrases.design_summary(map) is some(sum) { lines.push(sum) }
  lines.push("")
  for card in map.deck.cards { lines.append(card_lines(map, card)) }

  add_section(
    edit lines,
    "Orphans",
    map.deck.orphans.map(page => with_design(page_line(map, page), map.designs.get(page))),
  )
  add_section(edit lines, "Skipped", map.deck.skipped.map(page => skipped_line(map, page)))
  add_section(edit lines, "Designs", map.design_counts()
    .map((name, count) => { "{name}: {count.with_noun("page", "pages")}" }))

  add_section(edit lines, "Repeated navigation", map.navigation.bars.map(bar => {
    paths = bar.targets.map(page => map.site.path(page)).join(" ")
    "{bar_name(bar.kind, bar.is_site_wide)}, on {bar.page_count.with_noun("page", "pages")}: {paths}"
  }))

  add_section(
    edit lines,
    "Linked to, but not in the list",
    map.site.unlisted.map(place => place.text(map.site.host())),
  )

  lines.map(line => "{printable(line)}\n").join("")
}

fn printable(text: Str) -> Text { printf.replace_control_chars(text.replace("\n", " ")) }

fn card_lines(map: SiteMap, card: Card) -> List<Text> {
  (indent, design) = ("  ".repeat(card.indent()), map.design_of(card))
  if not card.is_stack() {
    return [with_design("{indent}{placed_line(map, card, card.pages[0])}", design)]
  }

  heading: Text =
    "{indent}{phrases.card_path(map, card)}  [stack of {card.pages.size.with_commas()}]"
  [with_design(heading, design)]
    + card.pages.map(page => "{indent}| {placed_line(map, card, page)}")
}

fn with_design(line: Str, design: Str?) -> Text {
  if design is some(name) { "{line}  [design: {name}]" } else { line }
}

fn placed_line(map: SiteMap, card: Card, page: PageId) -> Text {
  var line = page_line(map, page)
  if map.tree.is_footer_only(page) { line.add("  [footer only]") }
  if phrases.hides_parent(map, card, page) {
    line.add("  [under {map.site.path(map.tree.parent(page))}]")
  }

  line
}

fn skipped_line(map: SiteMap, page: PageId) -> Text {
  line = page_line(map, page)
  if map.matched_by_skips.has(page) { line } else { "{line}  [only through skipped pages]" }
}

fn page_line(map: SiteMap, page: PageId) -> Text {
  title = map.site.pages[page].title
  if title.is_empty() { map.site.path(page) } else { "{map.site.path(page)}  {title}" }
}

fn add_section(edit lines: List<Text>, heading: Str, items: [Text]) {
  if items.is_empty() { return }
  lines.append(["", "{heading}:"])
  for item in items { lines.push("  {item}") }
}
