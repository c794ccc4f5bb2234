// Draws the site map as SVG. It uses no style sheet, so that design tools show it as browsers do.
import markup
import ./layout { ColumnLabel, Connector, Rect, Layout, PlacedCard, Theme, margin }
import ./phrases { bar_name }
import ./site { PageId }
import ./site_map { SiteMap }
import ./wording { Caption, Font, legible }

const ink = "#1d2433"
const muted = "#5d6679"
const paper = "#fbfaf7"
const white = "#ffffff"
const orphan_ink = "#a4442a"
const design_fill = "#fdf0b8"

const heading_font = Font { size: 26, is_bold: true }
const subheading_font = Font { size: 15, is_bold: true }
const title_font = Font { size: 13, is_bold: true }
const body_font = Font { size: 13 }
const small_font = Font { size: 11 }

const card_padding = 12
const line_height = 20

// The outline lists every menu. The picture only has room for the first few.
const max_bars = 8

table Palette | strong: Str | light: Str {
  blue        | "#2b63b8"   | "#e4edfa"
  green       | "#1f7a5c"   | "#e0f2ea"
  amber       | "#a8630c"   | "#fbeed9"
  violet      | "#7048b0"   | "#eee7f9"
  teal        | "#14758a"   | "#dff1f5"
  rose        | "#b23a68"   | "#fbe5ed"
  olive       | "#66751c"   | "#eff3d9"
  slate       | "#667085"   | "#eceef2"
  night       | "#1d2433"   | "#aab1bf"
}

const section_palettes: List<Palette> = [:blue, :green, :amber, :violet, :teal, :rose, :olive]

fn palette(theme: Theme) -> Palette {
  match theme {
    :home => :night
    :section(number) => section_palettes[number % section_palettes.size]
    :loose | :footer => :slate
  }
}

pub fn draw(map: SiteMap) -> Text {
  plan = Layout.of(map)
  (designs, designs_bottom) = design_notes(map, plan)
  (notes, notes_bottom) = navigation_notes(map, plan, designs_bottom)
  (width, height) = (plan.width, notes_bottom + margin)
  name: Text = if map.site.host().is_empty() { "Site map" } else { "Site map of {map.site.host()}" }

  svg: Html = """
    <svg xmlns="http://www.w3.org/2000/svg" width="{width}" height="{height}" viewBox="0 0 {width} {height}" font-family="Arial, Helvetica, sans-serif">
    <title>{legible(name)}</title>
    <rect width="{width}" height="{height}" fill="{paper}"/>
    {text(heading_font.fit(name, width - 2 * margin), margin, 56, heading_font, ink)}
    {sums(map)}
    {plan.connectors.map(connector)}{plan.labels.map(column_label)}
    {plan.cards.map(placed => card(map, placed))}{orphans(map, plan)}{designs}{notes}</svg>

    """
  svg.xml()
}

fn sums(map: SiteMap) -> List<Html> {
  var lines: List<Html> = [text(phrases.summary(map), margin, 80, body_font, muted)]
  if phrases.design_summary(map) is some(sum) {
    lines.push(text(sum, margin, 98, body_font, muted))
  }

  lines
}

fn text(words: Str, x: Int, y: Int, font: Font, color: Str, anchor: Str = "start") -> Html {
  weight = if font.is_bold { "bold" } else { "normal" }
  """
    <text x="{x}" y="{y}" font-size="{font.size}" font-weight="{weight}" fill="{color}" text-anchor="{anchor}">{words}</text>
    """
}

fn box(rect: Rect, fill: Str, stroke: Str, is_dashed: Bool = false) -> Html {
  dashes = if is_dashed { "5 3" } else { "none" }
  """
    <rect x="{rect.x}" y="{rect.y}" width="{rect.width}" height="{rect.height}" rx="6" fill="{fill}" stroke="{stroke}" stroke-dasharray="{dashes}"/>
    """
}

fn connector(line: Connector) -> Html {
  points = line.points.map(point => "{point.x},{point.y}").join(" ")
  color = if line.theme == :home { Palette.night.light } else { palette(line.theme).strong }
  "<polyline points=\"{points}\" fill=\"none\" stroke=\"{color}\" stroke-width=\"1.5\"/>\n"
}

fn column_label(label: ColumnLabel) -> Html {
  (rect, colors) = (label.rect, Palette.slate)
  words = text(label.text, rect.center_x(), rect.y + 17, small_font, muted, "middle")
  "{box(rect, colors.light, colors.light)}{words}\n"
}

fn card(map: SiteMap, placed: PlacedCard) -> Html {
  (shown, rect, colors) = (map.deck.cards[placed.card], placed.rect, palette(placed.theme))
  if shown.is_stack() { return stack(map, placed) }

  is_heading = shown.depth == 0 or (shown.depth == 1 and placed.theme is :section(_))
  body = if is_heading {
    [box(rect, colors.strong, colors.strong), caption(placed.caption, rect, white, white)]
  } else {
    [box(rect, white, colors.strong), caption(placed.caption, rect, ink, muted)]
  }

  group("card", map, shown.pages, body)
}

fn stack(map: SiteMap, placed: PlacedCard) -> Html {
  (pages, rect, colors) = (map.deck.cards[placed.card].pages, placed.rect, palette(placed.theme))
  var body = List<Html>()
  for sheet in reverse 0..3 {
    offset = sheet * layout.sheet_offset
    body.push(
      box(Rect { ..rect, x: rect.x + offset, y: rect.y + offset }, colors.light, colors.strong)
    )
  }

  count: Text = "×{pages.size.with_commas()}"
  width = title_font.width(count) + 12
  badge = Rect { x: rect.right() - width - 6, y: rect.y + 6, width, height: 19 }
  body.push(box(badge, colors.strong, colors.strong))
  body.push(text(count, badge.center_x(), badge.y + 14, title_font, white, "middle"))
  body.push(caption(placed.caption, rect, ink, muted, title_inset: width))
  group("stack", map, pages, body)
}

// `title_inset` is the room that's taken at the right of the title.
fn caption(words: Caption, rect: Rect, color: Str, small_color: Str, title_inset: Int = 0) -> Html {
  (x, width) = (rect.x + card_padding, rect.width - 2 * card_padding)
  title = text(title_font.fit(words.title, width - title_inset), x, rect.y + 20, title_font, color)
  path = text(small_font.fit_end(words.path, width), x, rect.y + 36, small_font, small_color)
  lines = words.fitted_notes(small_font, width)
  notes = List.filled_by(lines.size, at => {
    text(lines[at], x, rect.y + 37 + (at + 1) * layout.note_height, small_font, color)
  })

  "{title}{path}{notes}{design_band(words.design, rect)}"
}

fn design_band(design: Str?, card_rect: Rect) -> List<Html> {
  name = design else return []
  band = Rect {
    x: card_rect.x + 4,
    y: card_rect.bottom() - layout.design_height,
    width: card_rect.width - 8,
    height: layout.design_height - 4,
  }

  fitted = small_font.fit(name, card_rect.width - 2 * card_padding)
  [
    box(band, design_fill, design_fill),
    text(fitted, card_rect.x + card_padding, band.y + 13, small_font, ink),
  ]
}

// The tooltip has the whole address of every page that the group stands for.
fn group(kind: Str, map: SiteMap, pages: [PageId], body: [Html]) -> Html {
  tooltip = pages.map(page => map.site.path(page)).join("\n")
  "<g class=\"{kind}\"><title>{tooltip}</title>{Html.join(body)}</g>\n"
}

fn orphans(map: SiteMap, plan: Layout) -> List<Html> {
  area = plan.orphan_area else return []
  heading = map.deck.orphans.size.with_noun("orphan page", "orphan pages")
  var parts: List<Html> = [
    box(area, "#fbf0ea", "#f0d9cf"),
    text(heading, margin, area.y + 29, subheading_font, orphan_ink),
    text("No chain of links leads here from the home page.", margin, area.y + 48, body_font, muted),
  ]

  for at, page in map.deck.orphans {
    rect = plan.orphans[at]
    words = caption(wording.page_caption(map, page), rect, ink, muted)
    parts.push(group("orphan", map, [page], [box(rect, white, orphan_ink, is_dashed: true), words]))
  }

  parts
}

// Lists every named design below the map. Returns the list, and where it ends.
fn design_notes(map: SiteMap, plan: Layout) -> (List<Html>, Int) {
  if map.designs.is_empty() { return ([], plan.bottom) }

  var y = plan.bottom + margin
  var parts: List<Html> = [text("Designs", margin, y, subheading_font, ink)]
  y += 6
  for name, count in map.design_counts() {
    y += line_height
    pages: Text = ": {count.with_noun("page", "pages")}"
    fitted = body_font.fit(name, plan.width - 2 * margin - body_font.width(pages))
    parts.push(text("{fitted}{pages}", margin, y, body_font, ink))
  }

  (parts, y)
}

// Lists the menus and footers below `top`. Returns the list, and where it ends.
fn navigation_notes(map: SiteMap, plan: Layout, top: Int) -> (List<Html>, Int) {
  bars = map.navigation.bars
  if bars.is_empty() { return ([], top) }

  var y = top + margin
  var parts: List<Html> = [text("Repeated navigation", margin, y, subheading_font, ink)]
  y += 6
  for bar in bars.first_items(max_bars) {
    y += line_height
    parts.push(text(bar_name(bar.kind, bar.is_site_wide), margin, y, title_font, ink))
    parts.push(
      text("on {bar.page_count.with_noun("page", "pages")}", margin + 112, y, body_font, muted)
    )
    titles = bar.targets.map(page => wording.page_title(map, page)).join(" · ")
    left = margin + 252
    parts.push(text(body_font.fit(titles, plan.width - margin - left), left, y, body_font, ink))
  }

  if bars.size > max_bars {
    y += line_height
    parts.push(text("and {(bars.size - max_bars).with_commas()} more", margin, y, body_font, muted))
  }

  (parts, y)
}
