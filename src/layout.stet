// Places the cards in section columns below the home page, and the orphans in a grid below those.
import ./cards { Card }
import ./site_map { SiteMap }
import ./wording { Caption }

// All lengths are in pixels.
pub const margin = 48
pub const note_height = 15
pub const design_height = 22
pub const sheet_offset = 4  // A stack shows two more sheets, each this far right and down.

const header_height = 112
const column_width = 224
const column_gap = 28
const row_gap = 56
const card_height = 46
const card_gap = 10
const indent_width = 16
const label_height = 26
const orphan_heading_height = 64
const min_columns = 4
const max_columns = 7

pub data Point { x: Int, y: Int }
pub data Rect { x: Int, y: Int, width: Int, height: Int }

pub fn Rect.right(self) -> Int { @x + @width }
pub fn Rect.bottom(self) -> Int { @y + @height }
pub fn Rect.center_x(self) -> Int { @x + @width / 2 }

// What a column holds: one section, or the home page's children that are too slight for one each.
pub type Theme = home | section(number: Size) | loose | footer

// `rect` is the front sheet of a stack.
pub data PlacedCard { card: Size, rect: Rect, caption: Caption, theme: Theme }

pub data Connector { points: List<Point>, theme: Theme }
pub data ColumnLabel { text: Text, rect: Rect }

// `orphans` are in the order of the deck's, inside `orphan_area`, which is none if there are none.
pub data Layout {
  width: Int,
  bottom: Int = 0,
  cards: List<PlacedCard> = [],
  connectors: List<Connector> = [],
  labels: List<ColumnLabel> = [],
  orphan_area: Rect? = none,
  orphans: List<Rect> = [],
}

data Column { theme: Theme, cards: List<Size> }

pub fn Layout.of(map: SiteMap) -> Layout {
  all_columns = columns(map)
  row_count = max(all_columns.size.ceil_div(max_columns), 1)
  per_row = max(all_columns.size.ceil_div(row_count), 1)
  var layout = Layout { width: 2 * margin + span(max(per_row, min_columns)) }

  home = layout.add_card(map, 0, :home, (layout.width - column_width) / 2, header_height)
  layout.bottom = home.bottom()
  left = (layout.width - span(per_row)) / 2
  for row, row_columns in all_columns.chunks(per_row).list() {
    top = layout.bottom + row_gap
    layout.connect_row(home, is_first: row == 0, left, top, row_columns.size)
    for at, column in row_columns {
      layout.add_column(map, column, left + at * (column_width + column_gap), top)
    }
  }

  layout.add_orphans(map, max(per_row, min_columns))
  layout
}

fn span(column_count: Int) -> Int { column_count * (column_width + column_gap) - column_gap }

fn columns(map: SiteMap) -> List<Column> {
  cards = map.deck.cards
  var sections = List<Column>(), loose = List<Size>(), in_footer = List<Size>()
  for at in 1..cards.size {
    page = cards[at].pages[0]
    if cards[at].depth > 1 {
      sections[sections.size - 1].cards.push(at)
    } else if cards.get(at + 1)?.parent == at or map.navigation.main_menu.has(page) {
      sections.push(Column { theme: :section(number: sections.size), cards: [at] })
    } else if cards[at].pages.all(each => map.tree.is_footer_only(each)) {
      in_footer.push(at)
    } else {
      loose.push(at)
    }
  }

  if not loose.is_empty() { sections.push(Column { theme: :loose, cards: loose }) }
  if not in_footer.is_empty() { sections.push(Column { theme: :footer, cards: in_footer }) }
  sections
}

// Joins the home page to the top of each column. Later rows are reached down the left margin.
fn Layout.connect_row(edit self, home: Rect, is_first: Bool, left: Int, top: Int, count: Int) {
  (rail, first_rail) = (top - row_gap / 2, home.bottom() + row_gap / 2)
  var lead: List<Point> = [
    Point { x: home.center_x(), y: home.bottom() },
    Point { x: home.center_x(), y: first_rail },
  ]
  if not is_first {
    lead.append([Point { x: margin / 2, y: first_rail }, Point { x: margin / 2, y: rail }])
  }

  for at in 0..count {
    x = left + at * (column_width + column_gap) + column_width / 2
    points = lead + [Point { x, y: rail }, Point { x, y: top }]
    @connectors.push(Connector { points, theme: :home })
  }
}

fn Layout.add_column(edit self, map: SiteMap, column: Column, x: Int, top: Int) {
  // For each card that may yet get a child, where the line down to its children has got to.
  var line_ends = Map<Size, Point>(), y = top, outer_indent = 1
  if column_label(column.theme) is some(text) {
    rect = Rect { x, y, width: column_width, height: label_height }
    @labels.push(ColumnLabel { text, rect })
    line_ends[0] = Point { x: x + indent_width / 2, y: rect.bottom() }
    y = rect.bottom() + card_gap
    outer_indent = 0
  }

  for at in column.cards {
    card = map.deck.cards[at]
    inset = (card.indent() - outer_indent) * indent_width
    rect = @add_card(map, at, column.theme, x + inset, y, inset)
    parent = card.parent else panic("only the home page's card has no parent")
    if line_ends.get(parent) is some(start) {
      if not card.is_past_last_indent() {
        corner = Point { x: start.x, y: y + card_height / 2 }
        @connectors.push(Connector {
          points: [start, corner, Point { ..corner, x: rect.x }],
          theme: column.theme,
        })

        line_ends[parent] = corner
      } else if parent == at - 1 {
        @connectors.push(Connector {
          points: [start, Point { x: start.x, y }],
          theme: column.theme,
        })
      }
    }

    line_ends[at] = Point { x: rect.x + indent_width / 2, y: rect.bottom() }
    @bottom = max(@bottom, rect.bottom() + overhang(card))
    y = rect.bottom() + overhang(card) + card_gap
  }
}

table column_label(theme: Theme) -> Str? {
  :loose  => "Also on the home page"
  :footer => "Via the footer"
  else    => none
}

fn overhang(card: Card) -> Int {
  if card.is_stack() { 2 * sheet_offset } else { 0 }
}

fn Layout.add_card(
  edit self,
  map: SiteMap,
  at: Size,
  theme: Theme,
  x: Int,
  y: Int,
  inset: Int = 0,
) -> Rect {
  card = map.deck.cards[at]
  caption = wording.card_caption(map, card)
  width = column_width - inset - overhang(card)
  rect = Rect { x, y, width, height: height_for(caption) }
  @cards.push(PlacedCard { card: at, rect, caption, theme })
  rect
}

fn height_for(caption: Caption) -> Int {
  card_height
    + caption.note_count() * note_height
    + if caption.design is none { 0 } else { design_height }
}

fn Layout.add_orphans(edit self, map: SiteMap, per_row: Int) {
  if map.deck.orphans.is_empty() { return }

  (top, padding) = (@bottom + row_gap, margin / 3)
  var y = top + orphan_heading_height
  for row in map.deck.orphans.chunks(per_row) {
    var row_bottom = y
    for at, page in row {
      x = margin + at * (column_width + column_gap)
      height = card_height + if map.designs.has(page) { design_height } else { 0 }
      @orphans.push(Rect { x, y, width: column_width, height })
      row_bottom = max(row_bottom, y + height)
    }

    @bottom = row_bottom + padding
    y = row_bottom + card_gap
  }

  width = @width - 2 * (margin - padding)
  @orphan_area = Rect { x: margin - padding, y: top, width, height: @bottom - top }
}
